// Grass, flowers, sheep and ravens. They have no state, since the time alone says where each is.
import shading { Rgb, Vec2, black, mix, modulo, noise, random, rgb, sin, smoothstep, vec2 }
import ../life/heap
import ./air { Air }
import ./dabs { Dab, dot, line, taper }
import ./land

// All that's beyond the stonework.
pub fn beyond(air: Air) -> List<Dab> {
  var parts = List<Dab>()
  for k in 0..3 { parts.append(raven(k, air)) }
  for k in 0..60 {
    x = random(k + 100) * 16 - 3
    parts.append(tuft(vec2(x, land.brow(x) - 0.03), 0.1, k, air))
  }

  parts
}

// The grass at the foot of the stonework.
pub fn verge(air: Air) -> List<Dab> {
  var parts = List<Dab>()
  for k in 200..270 {
    parts.append(
      tuft(vec2(random(k) * 14 - 2, -0.02 - random(k + 100).powi(2) * 0.2), 0.11, k, air)
    )
  }

  parts
}

// All that's in front of the path. The lamb keeps off the heap's bank, however far that has spread.
pub fn meadow(spread: F32, air: Air) -> List<Dab> {
  var parts = List<Dab>()
  for k in 400..540 {
    nearness = F32(k - 400) / 140
    root = vec2(random(k) * 14 - 2, -0.95 - nearness * 1.3 - nearness.powi(8) * 5)
    if not heap.contains(root, spread: spread) {
      parts.append(tuft(root, 0.13 + nearness * 0.2, k, air))
    }
  }

  parts + sheep(ewe_place, -1, air) + sheep(vec2(min(0.6, 1.4 - spread), -1.75), 0.85, air)
}

pub const ewe_place = vec2(9.75, -1.42)
pub const fleece = rgb(0.68, 0.64, 0.55)
const petals = [rgb(0.85, 0.85, 0.8), rgb(0.8, 0.6, 0.05), rgb(0.3, 0.25, 0.7)]

fn tuft(root: Vec2, height: F32, seed: Int, air: Air) -> List<Dab> {
  gust = noise(vec2(root.x * 0.5 - air.time * 0.8, root.y)) * 0.6
  green =
    air.light_at(root, rgb(0.08, 0.14, 0.035).mix(rgb(0.26, 0.25, 0.09), random(seed + 900)), 0.5)
  var parts = List.filled_by(5, k => {
    (spread, length) = (F32(k - 2), height * (0.55 + random(seed * 5 + k) * 0.6))
    taper(
      root + vec2(spread * 0.012, 0),
      root + vec2(spread * 0.24 + gust - 0.15, 1) * length,
      height * 0.045,
      0,
      green * (0.7 + F32(k % 3) * 0.25),
    )
  })

  if seed % 4 == 0 {
    parts.push(dot(parts[2].to, height * 0.085, air.light_at(root, petals[seed % 3], 0.5)))
  }

  parts
}

// A negative size faces left. Now and then a sheep looks up from its grazing.
fn sheep(at: Vec2, size: F32, air: Air) -> List<Dab> {
  (wool, dark) = (air.light_at(at, fleece, 0.5), air.light_at(at, rgb(0.025, 0.022, 0.02), 0.5))
  alert = smoothstep(0.55, 0.65, noise(vec2(air.time * 0.15, at.x)))
  head = vec2(0.36, mix(0.19, 0.5, alert) + sin(air.time * 7) * 0.004)
  var parts: List<Dab> = [line(vec2(-0.2, 0), vec2(0.25, 0), 0.12, black).blurred().faded(0.4)]
  for x in [F32(-0.22), -0.14, 0.11, 0.18] {
    parts.push(taper(vec2(x, 0.25), vec2(x, 0.01), 0.03, 0.017, dark))
  }

  for k in 0..10 {
    around = shading.direction(F32(k) * 0.628)
    parts.push(
      dot(vec2(-0.02, 0.35) + around * vec2(0.22, 0.08), 0.1, wool * (0.85 + around.y * 0.2))
    )
  }

  parts.extend([
    line(vec2(-0.16, 0.38), vec2(0.12, 0.38), 0.115, wool),
    taper(vec2(0.17, 0.38), head, 0.11, 0.065, wool),
    taper(head, head + vec2(0.05 + alert * 0.07, alert * 0.08 - 0.12), 0.062, 0.034, dark),
    taper(head, head + vec2(-0.12, 0.03), 0.028, 0.012, dark),
  ])

  for edit part in parts {
    (part.from, part.to) =
      (at + part.from * vec2(size, size.abs()), at + part.to * vec2(size, size.abs()))
    (part.from_radius, part.to_radius) =
      (part.from_radius * size.abs(), part.to_radius * size.abs())
  }

  parts
}

fn raven(number: Int, air: Air) -> List<Dab> {
  time = air.time + F32(number) * 2.3
  at = vec2(modulo(time * 0.3 + 16, 34) - 12, 3.7 + sin(time * 0.31 + F32(number)) * 0.35)
  flap = sin(time * 7) * smoothstep(0, 0.6, sin(time * 0.7)) * 0.05
  color = air.haze * 0.12
  [F32(-1), 1]
    .flat_map(side => [
      taper(at, at + vec2(side * 0.05, 0.025 + flap * 0.4), 0.012, 0.009, color),
      taper(
        at + vec2(side * 0.05, 0.025 + flap * 0.4),
        at + vec2(side * 0.12, 0.015 + flap),
        0.009,
        0,
        color,
      ),
    ])
    .map(part => part.faded(1 - air.night))
}
