// The shape of the ground. It's costly to work out, so it's kept in a texture until the view moves
// or a channel changes.
import gpu
import graphics as g
import shading { Camera2d, Rgba, Vec2, abs, exp, noise, rgba, saturate, smoothstep, sqrt, vec2 }
import ../life/shapes { Basin, Curve }
import ../rules/places
import ../rules/works { Channel }

// One pixel of the texture. `height` is in metres, and `light` is near 1 on level ground. `patch`
// varies the plants, and `rock` is 1 where the lava shows through.
pub data Ground { height: F32, light: F32, patch: F32, rock: F32 }

pub fn Ground.from_texel(texel: Rgba) -> Ground {
  Ground { height: texel.r, light: texel.g, patch: texel.b, rock: texel.a }
}

data Ditch { curve: Curve, bed: F32 }

pub fn draw(edit pass: g.RenderPass, camera: Camera2d, channels: [Channel], pixel_size: F32) {
  basins = gpu.Buffer.of(places.ponds.map(shapes.basin_of))
  ditches = gpu.Buffer.of(ditches_of(channels))
  pass.camera = camera
  pass.fill_with_alpha(:replace, pixel => {
    at = pixel.position_2d()
    natural = natural_height(at, basins.items())
    rock = smoothstep(2.75, 3.2, natural + (noise(at * 0.5) - 0.5) * 0.5)
    var height = natural + rock * boulders(at)
    roughness = noise(at * 0.45)
    for ditch in ditches.items() { height = ditch.carve(at, height, roughness) }

    slope = pixel.derivative(_ => height) / pixel_size
    sunward = shading.tanh(slope.dot(vec2(0.8, 1.1)))
    grain = noise(at * vec2(3.1, 1.3)) * 0.12 + noise(at * 6.3) * 0.08
    rgba(
      height,
      0.9 + sunward * 0.42 + grain,
      clouds(at * 0.09 + 40),
      rock * smoothstep(2, 2.4, height),
    )
  })
}

fn ditches_of(channels: [Channel]) -> List<Ditch> {
  var ditches = List<Ditch>()
  for id, channel in channels {
    bed = channel.bed else continue
    ditches.push(Ditch { curve: shapes.curves[id], bed: F32(bed) / 100 })
  }

  ditches
}

// The ground before any channel is cut. Between the ponds it's over two metres high, which no flood
// reaches, so water only ever joins them through a channel.
pub fn natural_height(at: Vec2, basins: [Basin]) -> F32 {
  var hollow = (shapes.coast_y(at.x) - at.y) * 0.55 + 1
  for basin in basins {
    away = at - basin.center
    hollow = min(hollow, shapes.metres_at(away.length() / basin.reach(away.y.atan2(away.x))))
  }

  hollow += (clouds(at * 0.28) - 0.6) * 0.75
  if hollow < 2 { return hollow }
  hills = 0.1 + smoothstep(0.3, 0.8, clouds(at * 0.05 + 11)) * 1.5
  2 + hills * (1 - exp((2 - hollow) * 0.6))
}

// The ground's height once the channel is cut. Its bed is level through the middle, and slopes away
// to the ponds at its ends. Only the banks and those slopes are rounded, so the sill stays true.
fn Ditch.carve(self, at: Vec2, ground: F32, roughness: F32) -> F32 {
  (along, distance) = @curve.locate(at)
  bank = max(distance - 0.9, 0)
  dip = smoothstep(0.12, 0.45, abs(along - 0.5)) * 0.5
  soft_min(ground, @bed - dip + bank * bank * (0.4 + roughness * 0.5), saturate(bank + dip * 4))
}

// The lower of two heights, with the crease between them rounded off.
fn soft_min(a: F32, b: F32, softness: F32) -> F32 {
  closeness = saturate(1 - abs(a - b) / 0.5)
  min(a, b) - closeness * closeness * 0.125 * softness
}

// Each square of a grid has one boulder, somewhere inside it.
fn boulders(at: Vec2) -> F32 {
  spot = at.rotate(vec2(0.42, 0.25))
  var nearest: F32 = 1
  for k in 0..9 {
    square = spot.map(shading.floor) + vec2(F32(k % 3 - 1), F32(k / 3 - 1))
    center = square + vec2(noise(square), noise(square + 50))
    nearest = min(nearest, (spot - center).length_squared())
  }

  (1 - nearest) * 0.9
}

// Noise at three scales, each turned so that the grid under it doesn't show.
fn clouds(at: Vec2) -> F32 {
  turn = vec2(1.7, 1.2)
  noise(at) * 0.55 + noise(at.rotate(turn)) * 0.3 + noise(at.rotate(turn).rotate(turn)) * 0.15
}
