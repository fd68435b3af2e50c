// The silver trails of one season. A busier route has more threads, and a gleam runs along each the
// way that its eels went.
import gpu
import graphics as g
import shading { Vec2, abs, fract, rgb, saturate, sin, smoothstep, sqrt }
import ../life/shapes { Curve, curves }
import ../life/swimming
import ../life/traffic { Crossings }
import ./sky { Sky }

const most_threads = 8
const silver = rgb(0.8, 0.86, 1)

// `down` and `up` count threads. They're fractions, so that a thread can fade in and out.
data Braid { curve: Curve, down: F32 = 0, up: F32 = 0 }

pub type Trails { braids: List<Braid> }

pub fn Trails.new() -> Trails { Trails { braids: curves.map(curve => Braid { curve }) } }

// Goes this share of the way toward showing these crossings.
pub fn Trails.follow(edit self, crossings: [Crossings], share: F32) {
  for id, edit braid in @braids {
    braid.down = shading.mix(braid.down, threads_for(crossings[id].down), share)
    braid.up = shading.mix(braid.up, threads_for(crossings[id].up), share)
  }
}

fn threads_for(eels: Int) -> F32 { sqrt(F32(eels)) * 0.5 }

// By day they're faint, so as not to hide the eels.
pub fn Trails.draw(self, edit pass: g.RenderPass, sky: Sky, strength: F32 = 0.55) {
  pass.draw_quads(
    gpu.Buffer.of(@braids.filter(braid => braid.down + braid.up > 0.01)),
    :alpha,
    braid => braid.curve.quad(),
    (pixel, braid) => silver.with_alpha(braid.cover_at(pixel.position_2d(), sky) * strength),
  )
}

// Darkens all that has been drawn so far, so that the trails stand out.
pub fn Trails.draw_by_night(self, edit pass: g.RenderPass, sky: Sky) {
  pass.fill_with_alpha(:multiply, _ => rgb(0.1, 0.14, 0.26).opaque())
  @draw(edit pass, sky, strength: 1)
}

fn Braid.cover_at(self, at: Vec2, sky: Sky) -> F32 {
  (along, aside) = @curve.straighten(at)
  var cover: F32 = 0
  for k in 0..2 * most_threads {
    (threads, way) = if k % 2 == 0 { (@down, along) } else { (@up, 1 - along) }
    quirk = F32(k) * 0.2113
    line = swimming.lane(quirk, along) * 1.3 + sin(along * 11 + F32(k) * 2.4) * 0.45
    gleam = fract(way * 1.3 - sky.time * 0.3 + quirk * 5).powi(3)
    cover += sky.cover(0.06 - abs(aside - line)) * saturate(threads - F32(k / 2))
      * (0.3 + gleam * 0.9)
  }

  saturate(cover) * smoothstep(0.56, 0.36, abs(along - 0.5))
}
