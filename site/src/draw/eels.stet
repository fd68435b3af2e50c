// The eels: pale when they're young, gold as they grow, and silver when they're ready for the sea.
import gpu
import graphics as g
import shading { Quad, Rgb, Rgba, Vec2, abs, rgb, saturate, sin, smoothstep, sqrt }
import ../life/world { World }
import ../rules/eel { Eel, Stage }
import ./sky { Sky }

// `length` is in the map's units, which makes an eel far larger than life. `beat` is how fast its
// tail goes.
pub data Figure { head: Vec2, heading: Vec2, length: F32, color: Rgb, phase: F32, beat: F32 }

table color_of(stage: Stage) -> Rgb {
  :young   => rgb(0.3, 0.85, 0.62)
  :growing => rgb(0.62, 0.42, 0.08)
  :silver  => rgb(0.78, 0.84, 0.95)
}

// `lag` is how much of the eel's last step to leave out.
pub fn Figure.of(eel: Eel, lag: F32 = 0) -> Figure {
  is_travelling = eel.course is :in_channel(_)
  Figure {
    head: eel.at - eel.moved * lag,
    heading: eel.heading - eel.turned * lag,
    length: 0.7 + F32(eel.length) * 0.0025,
    color: color_of(eel.stage()),
    phase: eel.quirk * 977,
    beat: if is_travelling { 16 } else { 5 },
  }
}

pub fn swimming_in(world: World) -> List<Figure> {
  lag = world.lag()
  world.stock.swimming.map(eel => Figure.of(eel, lag: lag))
}

pub fn draw(edit pass: g.RenderPass, figures: [Figure], sky: Sky) {
  pass.draw_quads(
    gpu.Buffer.of(figures),
    :alpha,
    figure => figure.quad(),
    (pixel, figure) => figure.color_at(pixel.uv, sky),
  )
}

fn Figure.quad(self) -> Quad {
  across = @heading.normalize_or_zero() * (@length / 2)
  Quad { center: @head - across * 0.5, across, down: across.perpendicular() * 0.4 }
}

fn Figure.color_at(self, uv: Vec2, sky: Sky) -> Rgba {
  // A wave runs down the body, and grows toward the tail, where uv.x is 0.
  spine = sin(uv.x * 9 + sky.time * @beat + @phase) * (0.085 - uv.x * 0.06)
  off_spine = abs((uv.y - 0.5) * 0.4 - spine)

  // The young are drawn stouter than they are, or they'd be thinner than a pixel.
  half_width = (0.02 + 0.075 / @length) * sqrt(saturate(uv.x * 1.8) * saturate((1 - uv.x) * 9))
  body = sky.cover((half_width - off_spine) * @length)

  // Eels in a pond rise and sink, so that a crowd has depth.
  nearness = max(smoothstep(-0.6, 1, sin(@phase * 3 + sky.time * 0.3)), saturate(@beat - 10))
  sheen = 0.7 + 0.5 * smoothstep(0.04, 0, off_spine)
  (@color * sheen).with_alpha(body * (0.12 + nearness * 0.8))
}
