// The woven traps, and the eels inside them.
import gpu
import graphics as g
import shading { Quad, Rgba, Vec2, abs, exp, fract, mix, rgb, saturate, smoothstep, sqrt, vec2 }
import ../life/shapes { curves, trap_along }
import ../rules/stock { Stock }
import ./eels { Figure }
import ./sky { Sky }

const half_length: F32 = 3.8

// `gap` is the distance between two strands, in the map's units.
data Basket { at: Vec2, heading: Vec2, gap: F32 }

pub fn draw(edit pass: g.RenderPass, stock: Stock, sky: Sky) {
  var baskets = List<Basket>(), captives = List<Figure>()
  for id, trap in stock.traps {
    heading = curves[id].heading(trap_along)
    at = curves[id].point(trap_along) + heading
    baskets.push(Basket { at, heading, gap: 0.35 + F32(trap.weave) * 0.018 })
    for eel in trap.held {
      place = vec2(fract(eel.quirk * 13) * 3.4 - 1.2, (eel.quirk - 0.5) * 1.3)
      captives.push(Figure { ..Figure.of(eel), head: at + place.rotate(heading), heading })
    }
  }

  buffer = gpu.Buffer.of(baskets)
  pass.draw_quads(buffer, :alpha, basket => basket.quad(), (pixel, _) => inside(pixel.uv))
  eels.draw(edit pass, captives, sky)
  pass.draw_quads(
    buffer,
    :alpha,
    basket => basket.quad(),
    (pixel, basket) => basket.strands(pixel.uv, sky),
  )
}

fn Basket.quad(self) -> Quad {
  Quad { center: @at, across: @heading * 5, down: @heading.perpendicular() * 5 }
}

// A basket has a flared mouth at one end, and tapers to the other.
fn half_width(x: F32) -> F32 { 1.1 - x * 0.14 + exp((x + half_length) * -1.3) * 0.9 }

// How far a point is inside the basket's outline.
fn depth_at(at: Vec2) -> F32 {
  min(half_width(max(at.x, -half_length)) - abs(at.y), half_length - abs(at.x))
}

fn inside(uv: Vec2) -> Rgba {
  rgb(0.025, 0.012, 0.004).with_alpha(smoothstep(-0.7, 0.1, depth_at((uv - 0.5) * 10)) * 0.8)
}

fn Basket.strands(self, uv: Vec2, sky: Sky) -> Rgba {
  at = (uv - 0.5) * 10
  around = at.y / half_width(max(at.x, -half_length))
  hoop = 0.14 - abs(fract((at.x + around * around * 0.3) / @gap) - 0.5) * @gap
  rib = 0.07 - abs(fract(around * 1.2 / @gap) - 0.5) * @gap
  rim = max(0.2 - depth_at(at), 0.55 - half_length - at.x)
  roundness = sqrt(saturate(1 - around * around))
  reed = rgb(0.85, 0.47, 0.15) * mix(0.55, 1.1, roundness) * sky.light_at(@at)
  reed.with_alpha(sky.cover(max(max(hoop, rib), rim)) * sky.cover(depth_at(at)))
}
