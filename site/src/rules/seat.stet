// A seat is one way to set a stone. This module says which seats are allowed, and which is best.
import ./pose { Pose }
import ./shape { Shape }
import ./structure { Bearing, is_flat_or_flanked }

// What a waller looks for, in points. More is always better, so a fault is negative.
pub data Merit {
  firmness: Int = 0,   // The supports are well to each side of the weight.
  closeness: Int = 0,  // The gaps below and beside the stone are small.
  bond: Int = 0,       // The stone covers a joint.
  coursing: Int = 0,   // The stone lies low, and leaves a level bed for the next.
}

pub fn Merit.score(self) -> Int { @firmness + @closeness + @bond + @coursing }

// A wedge goes in first, and is then one of the stone's supports.
pub data Seat { pose: Pose, stone: Bearing, wedge: Bearing? = none, merit: Merit = Merit {} }

// The pieces that the seat would add to the structure.
pub fn Seat.pieces(self) -> List<Bearing> {
  if @wedge is some(wedge) { [wedge, @stone] } else { [@stone] }
}

// Whether two seats differ in nothing but their scores.
pub fn Seat.is_same_as(self, other: Seat) -> Bool {
  @pose == other.pose and @stone == other.stone and @wedge == other.wedge
}

// Whether this is a seat for a stone of that shape, and it and its wedge both keep the rules.
pub fn Seat.is_allowed(self, shape: Shape, pieces: [Bearing]) -> Bool {
  if @stone.shape != @pose.applied_to(shape) { return false }
  if not is_flat_or_flanked(@stone.shape, pieces) { return false }
  wedge = @wedge else return @stone.is_sound_on(pieces)
  wedge.is_sound_on(pieces) and @stone.is_sound_on(pieces + [wedge])
}

// The position of the allowed seat that has the highest score. A tie goes to the first.
pub fn best(seats: [Seat], shape: Shape, pieces: [Bearing]) -> Size? {
  claim (result is none) == every seat in seats { not seat.is_allowed(shape, pieces) }
  claim if result is some(chosen) {
    chosen < seats.size and seats[chosen].is_allowed(shape, pieces) and every seat in seats {
      if seat.is_allowed(shape, pieces) { seat.merit.score() <= seats[chosen].merit.score() }
    }
  }

  claim if result is some(chosen) {
    every earlier in seats[..chosen] {
      if earlier.is_allowed(shape, pieces) { earlier.merit.score() < seats[chosen].merit.score() }
    }
  }

  var leader: Size? = none
  for k, seat in seats {
    if leader is some(at) and seat.merit.score() <= seats[at].merit.score() { continue }
    if seat.is_allowed(shape, pieces) { leader = k }
  }

  leader
}
