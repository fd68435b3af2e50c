// Black swans, which paddle round the larger ponds in pairs and leave the eels alone.
import gpu
import graphics as g
import shading { Quad, Rgba, Vec2, abs, rgb, smoothstep, vec2 }
import ../life/shapes { basin_of }
import ../rules/places { Place }
import ./sky { Sky }

const homes: [Place; _] = [:swan, :moon, :swamp, :frog]

pub data Swan { at: Vec2, heading: Vec2 }

// They have no state, since the time and the water's level say where each one is.
pub fn flock(time: F32, level: F32) -> List<Swan> {
  List.filled_by(2 * homes.size, k => {
    basin = basin_of(homes[k / 2])
    angle = F32(k / 2) * 2 + (F32(k % 2) * 3.5 - time * 0.6) / basin.radius
    share = shapes.share_at(level) * (0.76 + F32(k % 2) * 0.12)
    at = basin.point(angle, share)
    Swan { at, heading: (basin.point(angle - 0.1, share) - at).normalize_or_zero() }
  })
}

pub fn draw(edit pass: g.RenderPass, sky: Sky) {
  pass.draw_quads(
    gpu.Buffer.of(flock(sky.time, sky.level)),
    :alpha,
    swan => Quad {
      center: swan.at,
      across: swan.heading * 3,
      down: swan.heading.perpendicular() * 3,
    },
    (pixel, _) => color_at((pixel.uv - 0.5) * 6, sky),
  )
}

// The swan faces along x.
fn color_at(at: Vec2, sky: Sky) -> Rgba {
  body = 0.62 - (at * vec2(0.6, 1)).length()
  neck = min(0.16 - abs(at.y), 0.9 - abs(at.x - 0.9))
  bill = sky.cover(0.15 - ((at - vec2(1.9, 0)) * vec2(0.6, 1)).length())
  bird = max(sky.cover(max(body, neck)), bill)
  wake = sky.cover(0.05 - abs(abs(at.y) - (1.7 - at.x) * 0.45)) * smoothstep(-3, 1, at.x) * 0.4
  feathers = rgb(0.006, 0.006, 0.008) * (1 + smoothstep(0.2, 0, abs(body - 0.3)) * 4)
  rgb(0.7, 0.85, 0.85)
    .mix(feathers.mix(rgb(0.9, 0.03, 0.02), bill), bird)
    .with_alpha(max(bird, wake))
}
