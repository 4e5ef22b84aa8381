// Where the rejected stones lie: on a bank of scree in front of the path.
import shading { Vec2, random, vec2 }
import ../rules/works { StoneId }
import ./placement { Placement }

// With more stones than this, the next walker carries the oldest on down the valley.
pub const capacity = 16

// The middle of the bank's foot, and how far it reaches to each side and up, in meters.
pub const foot = vec2(3.3, -1.72)
pub const reach = vec2(1.5, 0.78)

// Each stone keeps its slot for as long as it waits.
pub type Layout { pub readonly slots: List<StoneId?> = [] }

pub fn Layout.new() -> Layout { Layout {} }

pub fn Layout.arrange(edit self, stones: [StoneId]) {
  for edit slot in @slots {
    if slot is some(stone) and not stones.has(stone) { slot = none }
  }

  for stone in stones {
    if @slots.has(stone) { continue }
    if @slots.find(none) is some(free) { @slots[free] = stone } else { @slots.push(stone) }
  }
}

// These fill from the middle of the bottom row, so a heap of any size is a mound.
const spots = [
  (-1, 0), (1, 0), (0, 1), (-3, 0), (3, 0), (-2, 1), (2, 1), (-1, 2), (1, 2), (5, 0),
  (-5, 0), (4, 1), (-4, 1), (3, 2), (0, 3), (-3, 2), (2, 3), (-2, 3),
]

pub fn place(slot: Size, stone: StoneId) -> Placement {
  (across, row) = spots[slot % spots.size]
  Placement {
    at: foot + vec2(F32(across) * 0.21, 0.1 + F32(row) * 0.17),
    angle: (random(stone + 77) - 0.5) * 0.5 - F32(across * row) * 0.06,
  }
}

pub fn contains(at: Vec2) -> Bool { at.y > foot.y - 0.15 and ((at - foot) / reach).length() < 1 }
