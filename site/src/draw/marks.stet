// A dashed orange ring round each pond that will be cut off before the next rain.
import gpu
import graphics as g
import shading { Quad, Rgba, Vec2, abs, rgb, round, sin, smoothstep }
import ../life/shapes { Basin, basin_of }
import ../rules/places { Place }
import ./sky { Sky }

// The ring lies just outside the highest flood.
pub const ring_share: F32 = 1.34

pub fn draw(edit pass: g.RenderPass, ponds: [Place], sky: Sky) {
  pass.draw_quads(
    gpu.Buffer.of(ponds.map(basin_of)),
    :alpha,
    basin => Quad.square(basin.center, basin.radius * 1.8),
    (pixel, basin) => ring(basin, pixel.position_2d(), sky),
  )
}

fn ring(basin: Basin, at: Vec2, sky: Sky) -> Rgba {
  away = at - basin.center
  angle = away.y.atan2(away.x)
  outside = away.length() - basin.reach(angle) * ring_share
  dash = sin(angle * round(basin.radius * 2) - sky.time * 1.5) * 0.7 + 0.4
  inside_dash = min(0.3 - abs(outside), dash)

  // A dark edge keeps the ring clear against straw as well as grass.
  color = rgb(0.08, 0.02, 0).mix(rgb(1, 0.3, 0.04), sky.cover(inside_dash))
  color.with_alpha(smoothstep(-0.35, 0, inside_dash))
}
