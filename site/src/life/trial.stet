// Acts out an attempt. The stone is turned over in the air, offered to a few of the lesser seats
// that were tried, and then lowered into the best.
import math { tau }
import shading { smoothstep, vec2 }
import ../craft/spans { Span }
import ../rules/seat { Seat }
import ./placement { Placement }
import ./yard { Attempt }

const turning_seconds: F32 = 1
const offering_seconds: F32 = 0.75

// `offers` ends with the seat that will be used.
pub type Trial { pub readonly attempt: Attempt, offers: List<Seat> }

pub fn Trial.new(attempt: Attempt) -> Trial {
  best = attempt.seat()
  var offers: List<Seat> = [best]
  for seat in attempt.tried.sorted_by(seat => -seat.merit.score()) {
    is_in_reach =
      (seat.pose.x - best.pose.x).abs() < 450 and (seat.pose.y - best.pose.y).abs() < 300
    if is_in_reach and offers.size < 4 and offers.all(other => look_different(seat, other)) {
      offers.push(seat)
    }
  }

  Trial { attempt, offers: offers.reversed() }
}

fn look_different(a: Seat, b: Seat) -> Bool {
  a.pose.is_flipped != b.pose.is_flipped
    or (a.pose.angle - b.pose.angle).abs() > 100
    or (a.pose.x - b.pose.x).abs() > 100
}

pub fn Trial.seconds(self) -> F32 { turning_seconds + F32(@offers.size) * offering_seconds }

pub fn Trial.goal(self) -> Placement { Placement.of_pose(@attempt.seat().pose) }

// The stretch that nobody else may build on meanwhile.
pub fn Trial.span(self) -> Span {
  bounds = @attempt.seat().stone.shape.bounds()
  Span { left: bounds.left - 60, right: bounds.right + 60 }
}

// The seat that the stone is being offered to, that long after the trial began.
pub fn Trial.offer(self, seconds: F32) -> Seat? {
  if seconds < turning_seconds { none } else { @offers[@offer_number(seconds)] }
}

fn Trial.offer_number(self, seconds: F32) -> Int {
  ((seconds - turning_seconds) / offering_seconds).floor().to_int_clamped(0, @offers.size - 1)
}

// Where the stone should be, that long after the trial began.
pub fn Trial.placement(self, seconds: F32) -> Placement {
  if seconds < turning_seconds {
    return Placement { at: @goal().at + vec2(0, 0.33), angle: seconds / turning_seconds * tau / 2 }
  }

  progress = (seconds - turning_seconds) / offering_seconds
  turn = @offer_number(seconds)
  offered = Placement.of_pose(@offers[turn].pose)
  Placement {
    ..offered,
    at: offered.at + vec2(0, smoothstep(0.5, 0.3, progress - F32(turn)) * 0.3),
  }
}
