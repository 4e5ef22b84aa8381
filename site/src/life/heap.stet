// Where the rejected stones and the old ones lie: on a bank of scree in front of the path.
import shading { Vec2, random, vec2 }
import ../rules/works { StoneId }
import ./placement { Placement }

// With more new stones than this, the next walker carries the oldest on down the valley.
pub const capacity = 16

// The middle of the bank's foot, and how far it reaches to each side and up, in meters.
pub const foot = vec2(3.3, -1.72)
const reach = vec2(1.5, 0.78)

// Each stone keeps its slot for as long as it waits, unless it has to share a spot, and one comes
// free.
pub type Layout { pub readonly slots: List<StoneId?> = [] }

pub fn Layout.new() -> Layout { Layout {} }

pub fn Layout.arrange(edit self, stones: [StoneId]) {
  var unplaced = Set.of(stones)
  for edit slot in @slots {
    if slot is some(stone) and not unplaced.swap_remove(stone) { slot = none }
  }

  for stone in stones {
    if not unplaced.has(stone) { continue }
    if @slots.find(none) is some(free) { @slots[free] = stone } else { @slots.push(stone) }
  }

  while @slots.size > most_shown and @slots.find(none) is some(free) {
    _ = @slots.swap_remove(free)
  }
}

// How many meters the bank has spread to the left, to make room for the stones that are on it.
pub fn Layout.spread(self) -> F32 {
  var needed: F32 = 0
  for slot, occupant in @slots {
    if occupant is not none {
      needed = max(needed, spot(slot).y * 0.7 - spot(slot).x - 1.2)
    }
  }

  needed
}

// These fill from the middle of the bottom row, so a heap of any size is a mound.
const mound = [
  (-1, 0), (1, 0), (0, 1), (-3, 0), (3, 0), (-2, 1), (2, 1), (-1, 2), (1, 2), (5, 0),
  (-5, 0), (4, 1), (-4, 1), (3, 2), (0, 3), (-3, 2), (2, 3), (-2, 3),
]

// The path is behind the mound, and the toolbar is to its right. So more stones go in a row in
// front of it, and then in a long ridge to its left. These are in millimeters from the bank's foot.
const ridge = ridge_spots()

fn ridge_spots() -> List<(Int, Int)> {
  var found = List.filled_by(14, k => (900 - k * 300, -10))
  for row in 0..5 {
    for k in 0..7 { found.push((row * 150 - 1350 - k * 300, 100 + row * 125)) }
  }

  found.sorted_by(((x, y)) => x.abs() + y * 2)
}

// Beyond this many, stones share spots, and hide each other.
pub const most_shown = mound.size + ridge.size

fn spot(slot: Size) -> Vec2 {
  if mound.get(slot % most_shown) is some((across, row)) {
    return vec2(F32(across) * 0.21, 0.1 + F32(row) * 0.17)
  }

  (x, y) = ridge[slot % most_shown - mound.size]
  vec2(F32(x), F32(y)) / 1000
}

// A stone on the mound leans with its slope. One on the ridge lies flatter, clear of the path.
pub fn place(slot: Size, stone: StoneId) -> Placement {
  luck = random(stone + 77) - 0.5
  angle = mound.get(slot % most_shown).map(((across, row)) => luck * 0.5 - F32(across * row) * 0.06)
  Placement { at: foot + spot(slot), angle: angle else luck * 0.3 }
}

// Where a place is on a bank that has spread that far, in shares of its reach.
pub fn on_bank(at: Vec2, spread: F32) -> Vec2 {
  (at - vec2(at.x.clamp(foot.x - spread, foot.x), foot.y)) / reach
}

pub fn contains(at: Vec2, spread: F32 = 0) -> Bool {
  at.y > foot.y - 0.15 and on_bank(at, spread).length() < 1
}
