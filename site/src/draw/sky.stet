// The light and weather of one frame, which every shader shares.
import shading { Rgb, Vec2, noise, rgb, sin, smoothstep, vec2, white }
import ../life/world { World, days_a_second }
import ../rules/water { year_days }

// `level` is the water's height in metres, and `pixel` is a pixel's width in the map's units.
// `green` and `rain` run from 0 to 1.
pub data Sky { time: F32, level: F32, green: F32, rain: F32, pixel: F32 }

pub fn Sky.over(world: World, level: F32, pixel: F32) -> Sky {
  day = F32(world.seconds * days_a_second - F64(world.year_number() * year_days))
  showers = smoothstep(-0.7, 0.4, sin(day * 0.19))
  Sky {
    // An F32 would grow too coarse in a long lesson, so the time starts again each hour.
    time: F32(world.seconds % 3600),
    level,
    green: smoothstep(0, 55, day) * smoothstep(310, 180, day),
    rain: smoothstep(0, 5, day) * smoothstep(92, 78, day) * showers,
    pixel,
  }
}

// The daylight at a place. It's golden in the dry, and cool where a cloud passes over.
pub fn Sky.light_at(self, at: Vec2) -> Rgb {
  cloud = noise(at * 0.017 + vec2(@time * -0.035, @time * 0.012))
  shade = smoothstep(0.55, 0.85, cloud) * 0.45 * @green + @rain * 0.4
  rgb(1.08, 1, 0.9).mix(white, @green).mix(rgb(0.5, 0.6, 0.76), shade)
}

// How much of a pixel a shape covers, given how far inside the shape the pixel's center is.
pub fn Sky.cover(self, inside: F32) -> F32 { smoothstep(@pixel * -0.7, @pixel * 0.7, inside) }
