// The camp on the stony rise. Its fire smokes the catch, and so smokes more in a good year.
import gpu
import graphics as g
import shading { Quad, Rgba, Vec2, direction, exp, noise, rgb, saturate, smoothstep, vec2 }
import ../life/shapes { camp_at }
import ./sky { Sky }
import ./stones { Stone }

pub const huts: List<Vec2> =
  List.filled_by(5, k => camp_at + direction(F32(k) * 1.05 + 0.1) * vec2(8, 5.8))

// Each hut stands on a ring of stones, with a gap that faces the fire.
const footings: List<Stone> = huts.flat_map(hut => {
  to_fire = (camp_at - hut).normalize_or_zero()
  List.filled_by(11, k => Stone {
    at: hut + to_fire.rotate(direction(F32(k) * 0.5 + 0.64)) * 2.1,
    radius: 0.55,
  })
})

pub fn draw(edit pass: g.RenderPass, kilograms: Int, sky: Sky) {
  stones.draw(edit pass, footings, sky)
  pass.draw_quads(
    gpu.Buffer.of(huts),
    :alpha,
    hut => Quad.square(hut, 2.2),
    (pixel, hut) => thatch(pixel.position_2d() - hut, sky),
  )

  thickness = 0.3 + saturate(F32(kilograms) / 400) * 0.7
  pass.draw_quads(
    gpu.Buffer.of([camp_at]),
    :alpha,
    fire => Quad.square(fire + vec2(6, -6), 12),
    (pixel, fire) => fire_and_smoke(pixel.position_2d() - fire, thickness, sky),
  )
}

fn thatch(away: Vec2, sky: Sky) -> Rgba {
  straws = noise(away.normalize_or_zero() * 9 + 20) * 0.4
  sunward = smoothstep(2, -1.4, away.dot(vec2(0.6, 0.8)))
  color = rgb(0.42, 0.25, 0.1) * (0.2 + sunward * (0.7 + straws)) * sky.light_at(camp_at)
  color.with_alpha(sky.cover(1.65 + straws * 0.5 - away.length()))
}

fn fire_and_smoke(away: Vec2, thickness: F32, sky: Sky) -> Rgba {
  flame = smoothstep(0.9 + noise(away * 2 + sky.time * 5) * 0.8, 0.3, away.length())

  // The plume leans to the north-east, and `plume.x` runs along it.
  plume = away.rotate(direction(0.85))
  billows = noise(vec2(plume.x * 0.45 - sky.time * 0.9, plume.y * 0.5))
  spread = (plume.y + (billows - 0.5) * plume.x * 0.35) / (0.6 + plume.x.abs() * 0.16)
  smoke = exp(-spread * spread) * smoothstep(0, 2, plume.x) * smoothstep(18, 2, plume.x)
  color = rgb(0.7, 0.7, 0.72).mix(rgb(1, 0.15 + flame * 0.4, 0.02), saturate(flame * 3))
  color.with_alpha(max(flame, smoke * (0.4 + billows * 0.6) * thickness))
}
