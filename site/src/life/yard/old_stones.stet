// An old stone is one that has come down. It keeps its past, and is never carried on.
part of yard

// What an old stone keeps of its earlier seats: how many seconds it spent in them, and how it lay
// when its moss began.
pub data Past { seconds: F64, first_pose: Pose }

// The past that a stone would have if it came down at that time.
pub fn Yard.past_of(self, setting: Setting, time: F64) -> Past {
  earlier = @pasts.get(setting.stone) else Past { seconds: 0.0, first_pose: setting.seat.pose }
  Past { ..earlier, seconds: earlier.seconds + (time - setting.time) }
}

pub fn Yard.is_old(self, stone: StoneId) -> Bool { @pasts.has(stone) }

pub fn Yard.old_in_heap(self) -> List<StoneId> { @works.heap.filter(stone => @is_old(stone)) }
pub fn Yard.new_in_heap(self) -> List<StoneId> { @works.heap.filter(stone => not @is_old(stone)) }

// If the heap has too many new stones, this person takes the one that has waited longest, and keeps
// it.
pub fn Yard.relieve_heap(edit self, person: Person) {
  claim others_keep_theirs(old @works, @works, person)
  claim if @works.held_by(person) is some(stone) and @is_old(stone) {
    old @works.held_by(person) == stone
  }

  waiting = @new_in_heap()
  if waiting.size > heap.capacity { _ = @take_from_heap(person, waiting[0]) }
}
