// Draws the world, from the ground up. A Scene holds only what can be made again if the GPU is
// lost.
import browser
import graphics as g
import shading { Camera2d, black, transparent }
import ../life/world { World }
import ../rules/places { RouteId }
import ../rules/water { Season }
import ../rules/works { Channel }
import ./baskets
import ./camp
import ./eels
import ./guides
import ./marks
import ./plants { Plants }
import ./relief
import ./sky { Sky }
import ./stones
import ./swans
import ./terrain
import ./trails { Trails }

// What the viewer has chosen to see. With no `trail_season`, the trails are those of this one.
pub data Outlook { camera: Camera2d, trail_season: Season?, shows_sites: Bool, pointed: RouteId? }

// All that the relief depends on.
data Survey { camera: Camera2d, width: g.Extent, height: g.Extent, channels: List<Channel> }

// The rules move the water once a day, and `level` follows them smoothly.
pub type Scene {
  plants: Plants,
  relief: g.Texture? = none,
  survey: Survey? = none,
  trails: Trails = Trails(),
  level: F32 = 0,
  seconds: F64 = -1,
}

pub fn Scene.new() -> Scene { Scene { plants: Plants() } }

pub fn Scene.draw(edit self, canvas: HTMLCanvasElement, world: World, outlook: Outlook) {
  // The rings go round the ponds that the rules mark for this year, and no others.
  claim marks.draw called
  claim before marks.draw(ponds: ringed) { ringed == world.works.marked_in(world.year()) }

  @follow_water(world)
  @trails.follow(world.traffic.during(outlook.trail_season else world.season()), 0.15)

  var frame = g.Frame.new(canvas)
  camera = outlook.camera
  sky = Sky.over(world, @level, camera.size.y / F32(frame.height))
  ground = @relief_for(
    Survey { camera, width: frame.width, height: frame.height, channels: world.works.channels },
    sky,
  )

  frame.render_to_screen(black, (edit pass) => {
    pass.camera = camera
    terrain.draw(edit pass, ground, sky)
    @draw_wetland(edit pass, world, sky)
    if outlook.trail_season is not none { @trails.draw_by_night(edit pass, sky) }
    guides.draw(edit pass, world.works, outlook.shows_sites, outlook.pointed, sky)
    marks.draw(edit pass, world.works.marked_in(world.year()), sky)
  })
}

fn Scene.draw_wetland(self, edit pass: g.RenderPass, world: World, sky: Sky) {
  @trails.draw(edit pass, sky)
  stones.draw(edit pass, stones.of_works(world), sky)
  eels.draw(edit pass, eels.swimming_in(world), sky)
  baskets.draw(edit pass, world.stock, sky)
  swans.draw(edit pass, sky)
  @plants.draw(edit pass, sky)
  camp.draw(edit pass, world.this_year.kilograms(), sky)
}

fn Scene.follow_water(edit self, world: World) {
  elapsed = F32((world.seconds - @seconds).abs())
  @level = shading.mix(@level, F32(world.level()) / 100, min(elapsed * 4, 1))
  @seconds = world.seconds
}

fn Scene.relief_for(edit self, survey: Survey, sky: Sky) -> g.Texture {
  texture = if @relief is some(kept)
      and kept.width == survey.width
      and kept.height == survey.height {
    kept
  } else {
    g.create_writable_texture(survey.width, survey.height)
  }

  if @survey != survey {
    texture.redraw(
      transparent,
      (edit pass) => relief.draw(edit pass, survey.camera, survey.channels, sky.pixel),
    )
    (@relief, @survey) = (texture, survey)
  }

  texture
}
