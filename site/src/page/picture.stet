// The canvas, and the GPU that draws on it.
import browser
import gpu
import graphics
import ../draw/scene { Outlook, Scene }
import ./game

var screen: HTMLCanvasElement? = none
var has_gpu: Bool? = none

// A browser may take its GPU away, as after a long sleep, and then have none for a while.
task find_gpu {
  loop {
    @has_gpu = await gpu.start()
    if @has_gpu == true {
      await gpu.lost()
      @has_gpu = none
    }

    await sleep(2s)
  }
}

pub view Picture(outlook: Outlook, ...canvas) {
  task paint {
    run while @has_gpu == true and @screen is some(canvas)

    var scene = Scene()
    loop {
      _ = await Window.next_frame()
      graphics.resize_to_display(canvas, most_pixels: 2_500_000)
      scene.draw(canvas, game.lesson.world, outlook)
    }
  }

  <canvas
    role="img"
    aria-label="A wetland from above, where eleven ponds drain by creeks and channels to the sea."
    on.mount={@screen = element}
    ...
  ></canvas>
  if @has_gpu == false {
    <p class="no-gpu">"This browser has no WebGPU, so it can't draw the wetland."</p>
  }
}
