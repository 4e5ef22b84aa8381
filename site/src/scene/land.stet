// The sky, the mountains, and the turf and path of the pass itself.
import shading {
  Rgb, Rgba, Vec2, abs, exp, floor, fract, mix, noise, rgb, saturate, sin, smoothstep, vec2, white,
}
import ./air { Air, clouds }

pub fn color_at(at: Vec2, air: Air) -> Rgb {
  above_turf = at.y - brow(at.x)
  if above_turf < -air.pixel { return turf(at, air) }
  var color = sky(at, air)
  for layer in 0..4 { color = with_ridge(color, at, F32(layer), air) }
  if above_turf > air.pixel { color } else { color.mix(turf(at, air), air.coverage(above_turf)) }
}

// The thin mist that passes in front of everything.
pub fn veil(at: Vec2, air: Air) -> Rgba {
  air.haze.with_alpha(air.wisps(at, 5) * exp(-abs(at.y - 0.3) * 0.8) * (0.06 + air.mist * 0.2))
}

fn sky(at: Vec2, air: Air) -> Rgb {
  from_sun = (at - air.sun).length()
  sun = (smoothstep(0.24, 0.17, from_sun) * 0.7 + exp(-from_sun * 1.3) * 0.55) * (1 - air.night)
  clear = air.haze_at(at).mix(air.zenith, 1 - exp(-max(at.y - 2.2, 0) * 0.42))
    + air.sunlight * sun
    + rgb(0.7, 0.78, 0.9) * (night_lights(at, air) * air.night)
  clear.mix(air.haze_at(at) * 1.08, air.wisps(at, 0) * 0.6)
}

fn night_lights(at: Vec2, air: Air) -> F32 {
  from_moon = at - vec2(3.4, 3.7)
  crescent =
    air.coverage(max(from_moon.length() - 0.2, 0.19 - (from_moon - vec2(0.09, 0.04)).length()))
  cell = (at * 4).map(floor)
  luck = noise(cell * 7)
  from_star = (at * 4 - cell - 0.15 - vec2(fract(luck * 91), fract(luck * 57)) * 0.7).length() / 4
  twinkle = smoothstep(0.6, 1, luck) * (0.7 + 0.3 * sin(air.time * 2 + luck * 400))
  crescent
    + exp(-from_moon.length() * 2) * 0.09
    + smoothstep(0.006 + air.pixel, 0, from_star) * twinkle
}

// Noise that has sharp crests.
fn crags(at: Vec2) -> F32 { 1 - abs(noise(at) * 2 - 1) }

// Paints one range of mountains over a color. Layer 0 is the farthest. Each dips toward the pass,
// and stands in mist.
fn with_ridge(behind: Rgb, at: Vec2, layer: F32, air: Air) -> Rgb {
  x = at.x + layer * 31
  flank = min(abs(at.x - 5.4 + sin(layer * 2.4) * 1.1), 9)
  crest = 2.15
    - layer * 0.72
    + flank * (0.1 + layer * 0.075)
    + crags(vec2(x * 0.42, 2)) * (0.95 - layer * 0.17)
    + crags(vec2(x * 1.3, 5)) * 0.2
    + clouds(vec2(x * 5, 1)) * 0.09
  depth = crest - at.y
  if depth < -air.pixel { return behind }

  // Gullies run down the slopes, and the far peaks keep snow in them.
  gullies =
    clouds(vec2(x * 1.7 + noise(vec2(x, at.y) * 1.4) * 2.2 + at.y * sin(x * 0.7), at.y * 1.3))
  grain = clouds(vec2(x, at.y) * 7)
  snow = smoothstep(0, 0.07, at.y * 0.45 + gullies + grain * 0.3 - 2.02 - layer * 0.16)
  rock = rgb(0.06, 0.1, 0.17).mix(rgb(0.045, 0.085, 0.06), layer / 3) * (0.7 + grain * 0.6)
  lit = air.light(rock.mix(white * 0.7, snow), smoothstep(0.5, 0.8, gullies + grain * 0.25) * 0.7)
  distance = 0.46 - layer * 0.115
  pooled = smoothstep(0, 1.5 + layer * 0.25, depth) * (0.6 + air.mist * 0.3)
    + air.wisps(at, layer + 1) * 0.55
  behind.mix(
    lit
      .mix(air.haze_at(at).mix(air.zenith, 0.25), distance)
      .mix(air.haze_at(at), saturate(pooled) * 0.85),
    air.coverage(-depth),
  )
}

// Where the turf falls away behind the plot.
pub fn brow(x: F32) -> F32 {
  0.16 + clouds(vec2(x * 0.7, 9)) * 0.2 + smoothstep(4, 9, abs(x - 5)) * 0.9
}

fn turf(at: Vec2, air: Air) -> Rgb {
  // The ground is seen at a slant, so its patches are wider than they're tall.
  patches = clouds(vec2(at.x * 0.8, at.y * 3))
  blades = noise(vec2(at.x * 60 + noise(at * 9) * 3, at.y * 22))
  tussocks = clouds(vec2(at.x * 4, at.y * 11))
  grass = rgb(0.06, 0.105, 0.035).mix(rgb(0.17, 0.175, 0.06), smoothstep(0.3, 0.75, patches))
  heather =
    smoothstep(0.58, 0.7, clouds(vec2(at.x * 0.9 + 40, at.y * 2.6)) + (tussocks - 0.5) * 0.4)
  growth = grass.mix(rgb(0.09, 0.06, 0.06), heather * 0.55) * (0.55 + tussocks * 0.6 + blades * 0.3)

  from_path =
    abs(at.y + 0.58 + sin(at.x * 0.6) * 0.05) + (tussocks - 0.5) * 0.25 + (blades - 0.5) * 0.05
  grit = noise(vec2(at.x * 30, at.y * 55))
  gravel = rgb(0.25, 0.21, 0.16)
    * (0.62 + patches * 0.45 + grit * 0.15 + smoothstep(0.78, 0.88, grit) * 0.15)
  ground = growth.mix(gravel, smoothstep(0.29, 0.21, from_path))
  lit = air.light_at(at, ground, mix(0.1, 0.8, smoothstep(-2.6, 0, at.y)))
  lit.mix(air.haze, smoothstep(-0.3, 0.9, at.y) * 0.25)
}
