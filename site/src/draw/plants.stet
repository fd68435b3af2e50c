// Gum trees on the rises, and reeds round the ponds.
import gpu
import graphics as g
import math { tau }
import shading { Quad, Rgba, Vec2, black, floor, fract, noise, random, rgb, sin, smoothstep, vec2 }
import ../life/shapes { basin_of, camp_at, curves }
import ../rules/places { ponds }
import ./sky { Sky }

pub data Plant { at: Vec2, radius: F32 }

pub type Plants { trees: gpu.Buffer<Plant>, reeds: gpu.Buffer<Plant> }

pub fn Plants.new() -> Plants {
  Plants { trees: gpu.Buffer.of(trees()), reeds: gpu.Buffer.of(reeds()) }
}

// Trees stand in groves, and go on past the map's edges to fill a wide or a tall window.
pub fn trees() -> List<Plant> {
  saplings = List.filled_by(2400, k => Plant {
    at: vec2(random(3 * k) * 340 - 68, random(3 * k + 1) * 152 - 30),
    radius: 1.3 + random(3 * k + 2).powi(2) * 2.4,
  })

  saplings
    .filter(tree => noise(tree.at * 0.06 + 3) + noise(tree.at) * 0.3 > 0.6 and has_room(tree))
    .sorted_by(tree => (tree.radius * 100).to_int_clamped())
}

fn has_room(tree: Plant) -> Bool {
  is_off_routes(tree.at, tree.radius + 5)
    and (tree.at - camp_at).length() > 14
    and ponds.all(
      pond => (tree.at - basin_of(pond).center).length() > basin_of(pond).radius * 1.55 + 2
    )
}

fn reeds() -> List<Plant> {
  tufts = List.filled_by(2200, k => Plant {
    at: basin_of(ponds[k % ponds.size]).point(random(3 * k) * tau, 1.04 + random(3 * k + 1) * 0.24),
    radius: 1.2 + random(3 * k + 2),
  })

  tufts.filter(tuft => noise(tuft.at * 0.17) > 0.52 and is_off_routes(tuft.at, 4.4))
}

fn is_off_routes(at: Vec2, margin: F32) -> Bool { curves.all(curve => curve.locate(at).1 > margin) }

pub fn Plants.draw(self, edit pass: g.RenderPass, sky: Sky) {
  pass.draw_quads(
    @reeds,
    :alpha,
    tuft => Quad.square(tuft.at, tuft.radius * 1.4),
    (pixel, tuft) => reed_color(tuft, pixel.position_2d(), sky),
  )
  pass.draw_quads(
    @trees,
    :alpha,
    tree => Quad.square(tree.at, tree.radius * 1.9),
    (pixel, tree) => tree_color(tree, pixel.position_2d(), sky),
  )
}

// Gusts cross the map from the west, and blow harder in the rain.
fn wind_at(at: Vec2, sky: Sky) -> Vec2 {
  vec2(1, 0.3) * (sin(at.x * 0.12 + at.y * 0.05 - sky.time * 1.4) * (0.1 + sky.rain * 0.12))
}

fn reed_color(tuft: Plant, at: Vec2, sky: Sky) -> Rgba {
  upright = (at - tuft.at) / tuft.radius
  away = upright - wind_at(tuft.at, sky) * upright.length_squared()
  blade = (away.y.atan2(away.x) / tau + tuft.radius) * 11
  reach = 0.6 + noise(tuft.at + floor(blade)) * 0.5
  inside = (reach - away.length()) * 0.13 - (fract(blade) - 0.5).abs() * away.length() * 0.55
  tip = rgb(0.5, 0.36, 0.1).mix(rgb(0.36, 0.5, 0.1), sky.green)
  color = rgb(0.03, 0.08, 0.02).mix(tip, away.length()) * sky.light_at(tuft.at)
  color.with_alpha(sky.cover(inside * tuft.radius) * smoothstep(reach, reach - 0.2, away.length()))
}

fn tree_color(tree: Plant, at: Vec2, sky: Sky) -> Rgba {
  swayed = at - wind_at(tree.at, sky)
  away = (swayed - tree.at) / tree.radius
  (boughs, leaves) = (noise(swayed * 1.1 + tree.radius * 40), noise(swayed * 3.7))
  edge = 0.68 + boughs * 0.38 + leaves * 0.14
  crown = sky.cover((edge - away.length()) * tree.radius)
  shadow = smoothstep(edge + 0.2, edge - 0.25, (away - vec2(0.32, 0.45)).length()) * 0.5

  sunward = smoothstep(-0.7, 1.3, boughs * 0.9 + leaves * 0.5 - away.dot(vec2(0.5, 0.7)) - 0.45)
  lit = rgb(0.12, 0.22, 0.11).mix(rgb(0.24, 0.28, 0.08), noise(tree.at))
  color = rgb(0.008, 0.03, 0.022).mix(lit, sunward * sunward) * sky.light_at(tree.at)
  black.mix(color, crown).with_alpha(max(crown, shadow))
}
