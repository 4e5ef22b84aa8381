// The light and the mist. Everything is colored by the same air, which makes it look like one
// place.
import math { tau }
import shading { Rgb, Vec2, cos, exp, noise, rgb, sin, smoothstep, vec2 }
import ../life/world { day_seconds }

pub data Lamp { at: Vec2 = Vec2.zero(), power: F32 = 0 }

// Any more than this are still drawn, but light nothing.
const most_lamps = 10

// `sun` is a place in the sky, and `pixel` is the size of one pixel in meters. `night` and `mist`
// run from 0 to 1.
pub data Air {
  time: F32,
  pixel: F32,
  sun: Vec2,
  night: F32,
  mist: F32,
  zenith: Rgb,
  haze: Rgb,
  sunlight: Rgb,
  skylight: Rgb,
  lamps: [Lamp; most_lamps] = [Lamp {}; most_lamps],
}

pub fn Air.new(seconds: F64, pixel: F32) -> Air {
  // An F32 is too coarse for a long visit, so the shaders' clock starts over now and then.
  time = F32(seconds % (day_seconds * 100.0))
  hour = (time / F32(day_seconds) + 0.02) * tau

  // It's summer, so the sun is up for most of the day.
  elevation = sin(hour) + 0.5
  night = smoothstep(0.1, -0.35, elevation)
  glow = smoothstep(1.05, 0.1, elevation)
  Air {
    time,
    pixel,
    sun: vec2(5 - cos(hour) * 3.6, 1.9 + elevation * 2.9),
    night,
    mist: 0.5 + 0.4 * sin(time * 0.033 + 3.3),
    zenith: rgb(0.2, 0.36, 0.55)
      .mix(rgb(0.16, 0.19, 0.36), glow)
      .mix(rgb(0.006, 0.012, 0.035), night),
    haze: rgb(0.68, 0.75, 0.79).mix(rgb(0.86, 0.54, 0.38), glow).mix(rgb(0.04, 0.062, 0.11), night),
    sunlight: rgb(0.8, 0.75, 0.62).mix(rgb(1, 0.52, 0.24), glow).mix(rgb(0.12, 0.16, 0.26), night),
    skylight: rgb(0.52, 0.58, 0.66)
      .mix(rgb(0.38, 0.36, 0.46), glow)
      .mix(rgb(0.08, 0.11, 0.2), night),
  }
}

// How a surface looks when it catches that share of the sun.
pub fn Air.light(self, color: Rgb, exposure: F32) -> Rgb {
  color * (@skylight + @sunlight * exposure)
}

// The same for a surface that's near enough for the lamps to reach.
pub fn Air.light_at(self, at: Vec2, color: Rgb, exposure: F32) -> Rgb {
  var glow: F32 = 0
  for lamp in @lamps {
    spread = 1 + (at - lamp.at).length_squared() * 0.9
    glow += lamp.power / (spread * spread)
  }

  @light(color, exposure) + color * rgb(1, 0.52, 0.2) * (glow / (1 + glow * 0.6))
}

pub fn Air.kindle(edit self, lamps: [Lamp]) {
  for k in 0..min(lamps.size, most_lamps) { @lamps[k] = lamps[k] }
}

// The mist is brighter toward the sun.
pub fn Air.haze_at(self, at: Vec2) -> Rgb {
  @haze + @sunlight * (exp(-(at - @sun).length() * 0.5) * 0.4 * (1 - @night))
}

// Wisps, from 0 to 1, that the wind draws through the pass. Nearer layers move faster.
pub fn Air.wisps(self, at: Vec2, layer: F32) -> F32 {
  drift = vec2(at.x * 0.3 - @time * (0.015 + layer * 0.012), at.y * 1.1 + layer * 17)
  smoothstep(
    0.6 - @mist * 0.35,
    0.9 - @mist * 0.2,
    clouds(drift + vec2(0, sin(drift.x * 2 + @time * 0.05) * 0.2)),
  )
}

// How much of a pixel is covered by a shape whose edge is that far away. Inside is negative.
pub fn Air.coverage(self, distance: F32) -> F32 {
  smoothstep(@pixel * 0.7, -@pixel * 0.7, distance)
}

// Noise with detail at three scales.
pub fn clouds(at: Vec2) -> F32 {
  turned = vec2(at.x * 1.6 - at.y * 1.2, at.x * 1.2 + at.y * 1.6)
  noise(at) * 0.55 + noise(turned + 7) * 0.3 + noise(at * 4.3 + 3) * 0.15
}
