// The basalt that lines a channel, makes a wall, or guides eels into a trap.
import gpu
import graphics as g
import shading { Quad, Rgba, Vec2, black, noise, random, rgb, sin, smoothstep, vec2 }
import ../life/jobs
import ../life/shapes { Curve, curves, sill_along, trap_along }
import ../life/world { World }
import ./sky { Sky }

// `top` is a height in metres. Only a wall is low enough for the water to cover it.
pub data Stone { at: Vec2, radius: F32, top: F32 = 3 }

pub fn of_works(world: World) -> List<Stone> {
  var stones = List<Stone>()
  for id, channel in world.works.channels {
    pieces = jobs.pieces_on(id, world.works, world.stock)
    if pieces.has(:channel) { stones.append(lining(curves[id])) }
    if pieces.has(:trap) { stones.append(wings(curves[id])) }
    if channel.wall is some(top) { stones.append(wall(curves[id], F32(top) / 100)) }
  }

  stones
}

fn side(k: Int) -> F32 { F32(k % 2 * 2 - 1) }

fn lining(curve: Curve) -> List<Stone> {
  count = (curve.span() * 0.8).to_int_clamped(0, 100)
  List.filled_by(count, k => Stone {
    at: curve.point(0.24 + 0.52 * F32(k) / F32(count), side(k) * (2.8 + random(k) * 0.3)),
    radius: 0.6 + random(k + 100) * 0.3,
  })
}

fn wall(curve: Curve, top: F32) -> List<Stone> {
  (center, heading) = (curve.point(sill_along), curve.heading(sill_along))
  List.filled_by(12, k => Stone {
    at: center + vec2(side(k) * 0.55, (F32(k) - 5.5) * 0.68).rotate(heading),
    radius: 0.8 + random(k) * 0.25,
    top,
  })
}

fn wings(curve: Curve) -> List<Stone> {
  (center, heading) = (curve.point(trap_along), curve.heading(trap_along))
  List.filled_by(6, k => {
    out = F32(k / 2) * 0.75
    Stone { at: center + vec2(-2.6 - out, side(k) * (2.6 + out)).rotate(heading), radius: 0.7 }
  })
}

pub fn draw(edit pass: g.RenderPass, stones: [Stone], sky: Sky) {
  pass.draw_quads(
    gpu.Buffer.of(stones),
    :alpha,
    stone => Quad.square(stone.at, stone.radius * 1.7),
    (pixel, stone) => stone.color_at(pixel.position_2d(), sky),
  )
}

fn Stone.color_at(self, at: Vec2, sky: Sky) -> Rgba {
  away = (at - @at) / @radius
  own = noise(@at * 7)
  edge = 0.8 + noise(away * 1.1 + @at * 3) * 0.35
  body = sky.cover((edge - away.length()) * @radius)
  sunward = smoothstep(0.9, -0.7, away.dot(vec2(0.6, 0.8)))
  basalt = rgb(0.15, 0.145, 0.16) * (0.2 + sunward * (0.7 + own) + noise(at * 4) * 0.25)
  shadow = smoothstep(1.3, 0.8, (away - vec2(0.2, 0.3)).length()) * 0.5

  // Once the water is over a wall, it shows dimly through, with a broken ripple on top.
  drowned = smoothstep(-0.01, 0.06, sky.level - @top)
  ripple = smoothstep(0.6, 0.9, noise(at * 1.6 + sin(sky.time * 2 + own * 6) * 0.5))
  color = basalt.mix(basalt * 0.4 + rgb(0.01, 0.08, 0.09) + rgb(0.3, 0.4, 0.4) * ripple, drowned)
  black.mix(color * sky.light_at(at), body).with_alpha(max(body, shadow) * (1 - drowned * 0.25))
}
