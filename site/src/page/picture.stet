// The canvas, and the GPU that draws on it.
import browser
import gpu
import graphics
import shading { Camera2d, vec2 }
import ../draw/scene { Outlook, Scene }
import ../life/shapes { map_size }
import ./game

var screen: HTMLCanvasElement? = none
var has_gpu: Bool? = none

// A browser may take its GPU away, as after a long sleep, and then have none for a while.
task find_gpu {
  loop {
    @has_gpu = await gpu.start()
    if @has_gpu == true {
      await gpu.lost()
      @has_gpu = none
    }

    await sleep(2s)
  }
}

task paint {
  run while @has_gpu == true and @screen is some(canvas)

  var scene = Scene()
  loop {
    _ = await Window.next_frame()
    graphics.resize_to_display(canvas, most_pixels: 2_500_000)
    pixels = vec2(F32(canvas.width), F32(canvas.height))
    size = pixels * max(map_size.x / pixels.x, map_size.y / pixels.y)
    scene.draw(canvas, game.wetland, Outlook {
      camera: Camera2d { top_left: (map_size - size) / 2, size },
      trail_season: game.trail_season else game.wetland.season(),
    })
  }
}

pub view Picture() {
  <canvas
    role="img"
    aria-label="A wetland from above, where eleven ponds drain by creeks and channels to the sea."
    on.mount={@screen = element}
  ></canvas>
  if @has_gpu == false {
    <p class="no-gpu">"This browser has no WebGPU, so it can't draw the wetland."</p>
  }
}
