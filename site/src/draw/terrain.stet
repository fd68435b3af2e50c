// The colors of the land and the water.
import graphics as g
import shading { Rgb, Vec2, abs, exp, floor, fract, noise, rgb, sin, smoothstep, vec2 }
import ../life/shapes
import ./relief { Ground }
import ./sky { Sky }

const foam = rgb(0.75, 0.85, 0.82)

pub fn draw(edit pass: g.RenderPass, ground: g.Texture, sky: Sky) {
  pass.fill(pixel => {
    texel = ground.load(pixel.column(), pixel.row())
    color_at(pixel.position_2d(), Ground.from_texel(texel), sky)
  })
}

fn color_at(at: Vec2, ground: Ground, sky: Sky) -> Rgb {
  depth = sky.level - ground.height
  land = land_color(at, ground, sky)
  color = if depth > 0 {
    land.mix(water_color(at, depth, ground, sky), smoothstep(0, 0.04, depth))
  } else {
    land
  }

  color * sky.light_at(at)
}

fn land_color(at: Vec2, ground: Ground, sky: Sky) -> Rgb {
  patch = smoothstep(0.3, 0.7, ground.patch)
  lush = rgb(0.085, 0.17, 0.045).mix(rgb(0.22, 0.3, 0.075), patch)
  straw = rgb(0.36, 0.27, 0.08).mix(rgb(0.56, 0.42, 0.15), patch)

  // The hollows stay green for longest.
  damp = smoothstep(2.25, 1.9, ground.height)
  grass = straw.mix(lush, smoothstep(0, 1, sky.green * 1.2 + damp * 0.45 - patch * 0.25))
  lava = rgb(0.1, 0.095, 0.1).mix(rgb(0.24, 0.2, 0.17), patch)
  upland = grass.mix(lava, ground.rock * 0.85)

  // The water leaves dark mud behind it, which pales as it dries.
  dryness = smoothstep(0.02, 0.6, ground.height - sky.level)
  mud = rgb(0.1, 0.075, 0.04).mix(rgb(0.43, 0.32, 0.19), dryness)
  inland = mud.mix(upland, smoothstep(1.35, 1.95, ground.height + (patch - 0.5) * 0.3))
  sand = rgb(0.42, 0.34, 0.2).mix(rgb(0.72, 0.6, 0.38), dryness)
  beach = smoothstep(-6, -4, at.y - shapes.coast_y(at.x) + (patch - 0.5) * 2.5)
  inland.mix(sand, beach) * ground.light
}

fn water_color(at: Vec2, depth: F32, ground: Ground, sky: Sky) -> Rgb {
  saltiness = smoothstep(-5, 1, at.y - shapes.coast_y(at.x))
  shallow = rgb(0.06, 0.3, 0.27).mix(rgb(0.08, 0.42, 0.44), saltiness)
  deep = rgb(0.003, 0.04, 0.075).mix(rgb(0.004, 0.055, 0.17), saltiness)
  murk = 1 - exp(depth * (saltiness * 0.6 - 1.15))
  body = (shallow * (0.5 + ground.light * 0.5)).mix(deep, murk)

  // Two drifting ripples make a net of light wherever they're level with each other.
  drift = vec2(sky.time * 0.22, sky.time * 0.13)
  ripples = noise(at * 0.55 + drift) - noise(at.rotate(vec2(0.5, 0.45)) - drift)
  net = smoothstep(0.13, 0, abs(ripples)) * (0.07 - murk * 0.06)

  lap = smoothstep(0.14, 0.03, depth + ripples * 0.08) * 0.14
  body.mix(foam, net + lap + surf(at, ripples, sky) * saltiness + raindrops(at, sky))
}

fn surf(at: Vec2, ripples: F32, sky: Sky) -> F32 {
  offshore = at.y - shapes.coast_y(at.x)
  wave = fract(offshore * 0.22 + sky.time * 0.16 + sin(at.x * 0.11) * 0.25 + ripples * 0.12)
  smoothstep(0, 0.05, wave) * exp(wave * -7) * smoothstep(11, 0, offshore) * (0.7 + ripples * 0.6)
}

// Each square of a grid has one ring, which spreads from a new spot each time.
fn raindrops(at: Vec2, sky: Sky) -> F32 {
  if sky.rain <= 0 { return 0 }
  square = (at / 3.5).map(floor)
  beat = sky.time * 1.2 + noise(square) * 9
  spot = vec2(noise(square + floor(beat)), noise(square - floor(beat))) * 0.4 + 0.3
  ring = abs((at / 3.5 - square - spot).length() - fract(beat) * 0.28) * 3.5
  sky.cover(0.04 - ring) * (1 - fract(beat)) * sky.rain * 0.22
}
