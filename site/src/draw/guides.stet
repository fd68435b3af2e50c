// Dotted lines where a channel could be cut, and a glow along the route that's pointed at.
import gpu
import graphics as g
import shading { Rgba, Vec2, abs, fract, rgb, smoothstep, vec2 }
import ../life/shapes { Curve, curves }
import ../rules/places { RouteId }
import ../rules/works { Works }
import ./sky { Sky }

data Guide { curve: Curve, is_dotted: Bool, is_lit: Bool }

pub fn draw(edit pass: g.RenderPass, works: Works, shows_sites: Bool, pointed: RouteId?, sky: Sky) {
  guides = List.filled_by(curves.size, id => Guide {
    curve: curves[id],
    is_dotted: shows_sites and works.channels[id].bed is none,
    is_lit: pointed == id,
  })

  pass.draw_quads(
    gpu.Buffer.of(guides.filter(guide => guide.is_dotted or guide.is_lit)),
    :alpha,
    guide => guide.curve.quad(),
    (pixel, guide) => guide.color_at(pixel.position_2d(), sky),
  )
}

fn Guide.color_at(self, at: Vec2, sky: Sky) -> Rgba {
  (along, aside) = @curve.straighten(at)
  from_dot = vec2((fract(along * @curve.span() / 1.5) - 0.5) * 1.5, aside).length()
  dots = if @is_dotted { sky.cover(0.3 - from_dot) * 0.85 } else { 0 }
  glow = if @is_lit {
    sky.cover(0.12 - abs(abs(aside) - 4)) * 0.8 + sky.cover(4 - abs(aside)) * 0.08
  } else {
    0
  }

  rgb(1, 0.95, 0.8).with_alpha(max(dots, glow) * smoothstep(0.38, 0.28, abs(along - 0.5)))
}
