// The walkers' lanterns, and the fire that burns wherever the stones make a roof.
import shading { Vec2, fract, noise, rgb, sin, smoothstep, vec2 }
import ../life/walker { Walker }
import ../life/world { World }
import ./air { Air, Lamp }
import ./dabs { Dab, dot, line, taper }
import ./figures { Figure }

pub const flame_color = rgb(1, 0.72, 0.2)
const ember_color = rgb(1, 0.22, 0.02)

fn hearths(world: World) -> List<Vec2> { world.yard.hearths.map(x => vec2(F32(x) / 1000, 0.04)) }

// It hangs from the bottom of their pack.
pub fn lantern_place(passer: Walker, air: Air) -> Vec2 {
  figure = Figure(passer, air)
  figure.hip + vec2(-figure.facing * 0.22 + sin(figure.phase * 2) * 0.02 * figure.pace, -0.02)
}

pub fn lamps(world: World, air: Air) -> List<Lamp> {
  flicker = 0.8 + noise(vec2(air.time * 7, 0)) * 0.4
  fires = hearths(world)
    .map(at => Lamp { at: at + vec2(0, 0.2), power: flicker * (0.4 + air.night * 2.6) })
  fires + world.walkers.map(passer => Lamp {
    at: lantern_place(passer, air),
    power: air.night * 1.3 * figures.presence(passer.at.x),
  })
}

pub fn lantern(passer: Walker, air: Air) -> List<Dab> {
  at = lantern_place(passer, air)
  [
    dot(at, 0.4, flame_color).blurred().faded(0.12),
    line(at, at + vec2(0, 0.1), 0.008, rgb(0.02, 0.02, 0.02)),
    taper(at - vec2(0, 0.03), at + vec2(0, 0.02), 0.036, 0.028, flame_color),
  ].map(part => part.faded(smoothstep(0.1, 0.5, air.night) * figures.presence(passer.at.x)))
}

pub fn fires(world: World, air: Air) -> List<Dab> {
  hearths(world).flat_map(at => smoke(at, air) + tongues(at, air) + logs(at, air))
}

fn smoke(at: Vec2, air: Air) -> List<Dab> {
  List.filled_by(7, k => {
    age = fract(air.time * 0.2 + F32(k) / 7)
    drift = vec2(sin(age * 5 + F32(k)) * 0.1 * age, 0.25 + age * 0.9)
    dot(at + drift, 0.1 + age * 0.22, air.haze).blurred().faded(age * (1 - age) * 1.2)
  })
}

// The outer flames are red and tall, and the inner ones are yellow.
fn tongues(at: Vec2, air: Air) -> List<Dab> {
  var parts: List<Dab> = [
    dot(at + vec2(0, 0.15), 0.7, ember_color).blurred().faded(0.1 + air.night * 0.15),
  ]
  for color in [ember_color, flame_color] {
    size: F32 = if color == ember_color { 1 } else { 0.62 }
    for k in -2..=2 {
      lick = noise(vec2(air.time * 5, F32(k) * 3 + size))
      root = at + vec2(F32(k) * 0.045 * size, 0.06)
      tip = root
        + vec2((lick - 0.5) * 0.1 - F32(k) * 0.01, (0.2 + lick * 0.2 - F32(k.abs()) * 0.07) * size)
      parts.push(taper(root, tip, 0.055 * size, 0.003, color))
    }
  }

  parts
}

fn logs(at: Vec2, air: Air) -> List<Dab> {
  bark = air.light(rgb(0.05, 0.025, 0.012), 0.3)
  [
    line(at + vec2(-0.18, -0.02), at + vec2(0.1, 0.03), 0.026, bark),
    line(at + vec2(0.18, -0.02), at + vec2(-0.1, 0.03), 0.026, bark),
  ]
}
