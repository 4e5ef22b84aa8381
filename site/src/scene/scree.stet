// The bank of chips that the heap lies on, and that the wedges come from.
import shading { Rgba, Vec2, floor, fract, noise, rgb, smoothstep, transparent, vec2 }
import ../life/heap
import ./air { Air }

pub fn color_at(at: Vec2, spread: F32, air: Air) -> Rgba {
  if distance_out(at, spread) > 1.4 { return transparent }
  (chip, luck) = nearest_chip(at * chips_a_meter)
  center = chip / chips_a_meter
  within = at * chips_a_meter - chip

  // Toward the edge the chips thin out, and the turf shows between them.
  if distance_out(center, spread) > 0.8 + luck * 0.28 {
    return rgb(0, 0, 0).with_alpha(smoothstep(1.25, 0.8, distance_out(at, spread)) * 0.5)
  }

  color =
    rgb(0.15, 0.14, 0.115) * (0.6 + fract(luck * 13) * 0.8) * smoothstep(1.25, 0.2, within.length())
  air.light_at(at, color, 0.3 + within.y * 0.8).opaque()
}

const chips_a_meter = vec2(11, 20)

// This is 0 at the middle of the bank's foot, and 1 at its edge.
fn distance_out(at: Vec2, spread: F32) -> F32 {
  offset = heap.on_bank(at, spread)
  vec2(offset.x, max(offset.y, offset.y * -4)).length()
}

// Each cell of a grid has a chip somewhere in it. Returns the nearest, and a number for its looks.
fn nearest_chip(at: Vec2) -> (Vec2, F32) {
  var nearest = at + 9, its_luck: F32 = 0
  for k in 0..9 {
    cell = at.map(floor) + vec2(F32(k % 3 - 1), F32(k / 3 - 1))
    luck = noise(cell)
    chip = cell + vec2(fract(luck * 71), fract(luck * 37))
    if (chip - at).length_squared() < (nearest - at).length_squared() {
      (nearest, its_luck) = (chip, luck)
    }
  }

  (nearest, its_luck)
}
