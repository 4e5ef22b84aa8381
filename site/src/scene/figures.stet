// Draws the walkers, as jointed figures in their own clothes.
import shading { Rgb, Vec2, black, cos, rgb, sin, smoothstep, sqrt, vec2 }
import ../life/walker { Walker, quirk }
import ./air { Air }
import ./dabs { Dab, dot, line, taper }

const coats = [
  rgb(0.55, 0.07, 0.04), rgb(0.7, 0.4, 0.03), rgb(0.03, 0.22, 0.27), rgb(0.05, 0.12, 0.38),
  rgb(0.62, 0.19, 0.03), rgb(0.22, 0.06, 0.2), rgb(0.55, 0.5, 0.38),
]

const skins = [
  rgb(0.72, 0.46, 0.33), rgb(0.52, 0.29, 0.17), rgb(0.3, 0.15, 0.08), rgb(0.15, 0.075, 0.045),
]

const hairs = [
  rgb(0.015, 0.012, 0.01), rgb(0.09, 0.04, 0.015), rgb(0.36, 0.13, 0.03), rgb(0.5, 0.5, 0.48),
]

const canvases = [
  rgb(0.17, 0.1, 0.04), rgb(0.06, 0.09, 0.04), rgb(0.03, 0.045, 0.08), rgb(0.07, 0.06, 0.055),
]

const leather = rgb(0.045, 0.025, 0.015)
pub const wood = rgb(0.3, 0.18, 0.07)

fn pick(colors: [Rgb], number: Int, question: Int) -> Rgb {
  colors[(quirk(number, question) * F32(colors.size)).to_int_clamped(0, colors.size - 1)]
}

pub fn coat_of(number: Int) -> Rgb { pick(coats, number, 10) }

// From 0 to 1. Walkers come out of the mist, and go back into it.
pub fn presence(x: F32) -> F32 {
  smoothstep(walker.farthest, walker.farthest - 1.2, (x - walker.middle).abs())
}

// One walker's joints at this moment. `phase` is the angle that their stride has reached.
pub data Figure {
  number: Int,
  feet: Vec2,
  hip: Vec2,
  neck: Vec2,
  facing: F32,
  pace: F32,
  phase: F32,
  air: Air,
}

pub fn Figure.new(passer: Walker, air: Air) -> Figure {
  phase = passer.walked * 5.6
  feet = passer.at + vec2(0, passer.climb)
  bob = (cos(phase * 2) - 1) * 0.016 * passer.pace
  hip = feet + vec2(-passer.facing * passer.stoop * 0.2, 0.76 - passer.stoop * 0.3 + bob)
  lean = 0.05 + passer.pace * 0.08 + passer.stoop * 0.65
  neck = hip + vec2(sin(lean) * passer.facing, cos(lean)) * (0.4 + quirk(passer.number, 11) * 0.1)
  Figure {
    number: passer.number,
    feet,
    hip,
    neck,
    facing: passer.facing,
    pace: passer.pace,
    phase,
    air,
  }
}

fn Figure.ahead(self, forward: F32, up: F32) -> Vec2 { vec2(forward * @facing, up) }

// `side` is 1 for the limbs that are nearer the viewer, and -1 for those in the body's shade.
fn Figure.lit(self, color: Rgb, side: F32) -> Rgb {
  @air.light_at(@neck, color, 0.4) * (0.85 + side * 0.2)
}

// Everything but the near arm, which goes in front of the stone that they may hold.
pub fn Figure.body(self, stone: Vec2?) -> List<Dab> {
  girth = 0.115 + quirk(@number, 12) * 0.03
  torso =
    taper(@hip + vec2(0, 0.04), @neck.mix(@hip, 0.17), girth, 0.115, @lit(coat_of(@number), 0))
  @in_mist(@arm(-1, stone) + @leg(-1) + @leg(1) + @pack() + [torso] + @head())
}

pub fn Figure.near_arm(self, stone: Vec2?) -> List<Dab> { @in_mist(@arm(1, stone)) }

fn Figure.in_mist(self, parts: [Dab]) -> List<Dab> {
  parts.map(part => part.faded(presence(@feet.x)))
}

// The knee or elbow of a limb whose halves are each that long. The sign of `bend` picks the side.
fn joint(from: Vec2, to: Vec2, half: F32, bend: F32) -> Vec2 {
  slack = sqrt(max(half * half - (to - from).length_squared() / 4, 0))
  from.mix(to, 0.5) + (to - from).normalize_or_zero().perpendicular() * (slack * bend)
}

fn Figure.leg(self, side: F32) -> List<Dab> {
  ankle = @feet + @ahead(
    side * (sin(@phase) * 0.26 * @pace + 0.1 * (1 - @pace)),
    0.06 + max(cos(@phase) * side, 0) * 0.1 * @pace,
  )
  knee = joint(@hip, ankle, 0.36, @facing)
  cloth = @lit(pick(canvases, @number, 13) * 0.7, side)
  [
    taper(@hip, knee, 0.085, 0.06, cloth),
    taper(knee, ankle, 0.06, 0.042, cloth),
    taper(ankle, ankle + @ahead(0.11, -0.02), 0.055, 0.036, @lit(leather, side)),
  ]
}

fn Figure.arm(self, side: F32, stone: Vec2?) -> List<Dab> {
  shoulder = @neck.mix(@hip, 0.15)
  swinging = shoulder + @ahead(0.05 - sin(@phase) * side * 0.18 * @pace, -0.49)
  reach = (stone.map(held => held + @ahead(-0.05, -0.04 * side)) else swinging) - shoulder
  hand = shoulder + reach.normalize_or_zero() * min(reach.length(), 0.6)
  elbow = joint(shoulder, hand, 0.26, -@facing)
  sleeve = @lit(coat_of(@number), side * 1.4)
  [
    dot(hand, 0.04, @lit(pick(skins, @number, 14), side)),
    taper(shoulder, elbow, 0.058, 0.048, sleeve),
    taper(elbow, hand.mix(elbow, 0.22), 0.048, 0.038, sleeve),
  ]
}

fn Figure.pack(self) -> List<Dab> {
  spine = (@neck - @hip).normalize_or_zero()
  back = spine.perpendicular() * (0.18 * @facing)
  (top, bottom) =
    (@neck + back - spine * (0.05 + quirk(@number, 15) * 0.1), @hip + back + spine * 0.17)
  canvas = pick(canvases, @number, 16) * 1.6
  var parts: List<Dab> = [
    line(bottom + back * 0.5, bottom.mix(top, 0.4) + back * 0.5, 0.06, @lit(canvas, -1)),
    taper(bottom, top, 0.115, 0.1, @lit(canvas, 1)),
  ]

  if quirk(@number, 17) < 0.5 {
    blanket = pick(coats, @number, 18)
    parts.push(dot(top + spine * 0.14, 0.075, @lit(blanket, 0)))
    parts.push(dot(top + spine * 0.14, 0.03, @lit(blanket * 0.4, 0)))
  }

  parts
}

fn Figure.head(self) -> List<Dab> {
  at = @neck + (@neck - @hip).normalize_or_zero() * 0.14 + @ahead(0.015, 0)
  (skin, hair) = (@lit(pick(skins, @number, 14), 1), @lit(pick(hairs, @number, 19), 1))
  hair_end = at + @ahead(-0.08, -quirk(@number, 20).powi(3) * 0.2)
  [
    taper(at + @ahead(-0.015, 0.02), hair_end, 0.1, 0.04, hair),
    dot(at + @ahead(0.02, -0.012), 0.082, skin),
    dot(at + @ahead(0.1, -0.018), 0.018, skin),
    dot(at + @ahead(0.06, 0.005), 0.009, black),
  ] + @hat(at)
}

// A brimmed hat, a bobble hat or none.
fn Figure.hat(self, head: Vec2) -> List<Dab> {
  style = quirk(@number, 21)
  if style < 0.35 {
    felt = @lit(pick(canvases, @number, 22), 1)
    [
      line(head + @ahead(-0.03, 0.1), head + @ahead(0.02, 0.1), 0.062, felt),
      line(head + @ahead(-0.15, 0.04), head + @ahead(0.16, 0.065), 0.015, felt),
    ]
  } else if style < 0.75 {
    wool = pick(coats, @number, 22)
    [
      dot(head + @ahead(-0.05, 0.18), 0.035, @lit(rgb(0.7, 0.66, 0.58), 1)),
      line(head + @ahead(-0.04, 0.08), head + @ahead(0.005, 0.095), 0.068, @lit(wool, 1)),
      line(head + @ahead(-0.095, 0.025), head + @ahead(0.07, 0.065), 0.026, @lit(wool, -1)),
    ]
  } else {
    []
  }
}

// A walker's shadow, and the ladder that they're on.
pub fn footing(passer: Walker, air: Air) -> List<Dab> {
  (at, half) = (passer.at, vec2(0.17, 0))
  var parts: List<Dab> = [
    line(at - half, at + half, 0.13, black).blurred().faded(0.4 * presence(at.x)),
  ]
  if passer.climb <= 0 { return parts }

  (color, height) = (air.light_at(at + vec2(0, passer.climb), wood, 0.5), passer.climb + 0.3)
  for rung in 1..=(height / 0.22).to_int_clamped() {
    level = at + vec2(0, F32(rung) * 0.22)
    parts.push(line(level - half, level + half, 0.014, color * 0.7))
  }

  for rail in [at - half, at + half] { parts.push(line(rail, rail + vec2(0, height), 0.02, color)) }
  parts
}
