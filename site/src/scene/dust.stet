// The puff of dust that a stone raises as it's set.
import shading { random, rgb, sqrt, vec2 }
import ../life/placement { meters }
import ../life/yard { Setting }
import ./air { Air }
import ./dabs { Dab, dot }

const lasting_seconds = 1.1

pub fn puffs(settings: [Setting], now: F64, air: Air) -> List<Dab> {
  var motes = List<Dab>()
  for setting in reverse settings {
    age = F32((now - setting.time) / lasting_seconds)
    if age >= 1 { break }
    for k in 0..10 {
      (support, outward) = if k < 5 {
        (setting.seat.stone.left, F32(-1))
      } else {
        (setting.seat.stone.right, F32(1))
      }

      luck = setting.stone * 20 + k
      at = meters(support)
        + vec2(outward * random(luck) * 0.25, random(luck + 10) * 0.14) * sqrt(age)
      color = air.light_at(at, rgb(0.7, 0.65, 0.55), 0.6)
      motes.push(dot(at, 0.04 + age * 0.09, color).blurred().faded((1 - age) * 0.6))
    }
  }

  motes
}
