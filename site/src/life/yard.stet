// The works, the outline, and the story of each stone that's set. Only `set` and `lift` move a
// stone into the structure or out of it. The parts in yard/ choose a seat, say how choosy walkers
// are, and look after the old stones.
import ../craft/mason
import ../craft/outline { Outline }
import ../craft/scoring
import ../craft/skyline { Skyline }
import ../craft/spans { Span, free_parts, whole_plot }
import ../rules/marks { pieces_in }
import ../rules/pose { Pose }
import ../rules/seat { Seat }
import ../rules/shape { Point, Shape }
import ../rules/works { Person, StoneId, Works, others_keep_theirs }
import ./heap
import ./hearths { sheltered_places }

part yard/seats, yard/choosiness, yard/old_stones

// The story of a stone in the structure. `time` is when it was set, in seconds.
pub data Setting { stone: StoneId, seat: Seat, seats_tried: Int, setter: Person, time: F64 }

pub fn Setting.span(self) -> Span {
  bounds = @seat.stone.shape.bounds()
  Span { left: bounds.left, right: bounds.right }
}

// `misses` counts the stones that have been turned down since the work last changed.
pub type Yard {
  pub readonly works: Works = Works(),
  pub readonly wanted: Outline,
  pub readonly sky: Skyline,
  pub readonly settings: List<Setting> = [],
  pub readonly hearths: List<Int> = [],
  pub readonly pasts: Map<StoneId, Past> = Map(),
  misses: Int = 0,
}
  // The skyline that seats are scored against is never out of date.
  claim @sky == Skyline(@works.structure.pieces, @wanted)
  // The picture and the stories come from the settings, which have just the structure's pieces.
  claim @settings.flat_map(setting => pieces_in(setting.seat)) == @works.structure.pieces
  // Each names the stone that was laid there, and has the pose that puts it there.
  claim @settings.size == @works.laid.size and every k, setting in @settings {
    setting.stone == @works.laid[k].stone and setting.seat == @works.laid[k].seat
  }
  claim every setting in @settings {
    setting.stone < @works.stones.size
      and setting.seat.stone.shape == setting.seat.pose.applied_to(@works.stones[setting.stone])
  }
  // Nothing but `set` and `lift` moves a stone in or out, or touches a story, so their claims cover
  // every stone.
  claim every method except [set, lift] { identical(@settings, old @settings) }

pub fn Yard.new(wanted: Outline) -> Yard { Yard { wanted, sky: Skyline([], wanted) } }

// Stones that are already set stay where they are.
pub fn Yard.change_outline(edit self, wanted: Outline) {
  @wanted = wanted
  @sky = Skyline(@works.structure.pieces, @wanted)
  @take_stock()
}

fn Yard.take_stock(edit self) {
  @hearths = sheltered_places(@works.structure.pieces, @sky)
  @misses = 0
}

// ## Hands and the heap

pub fn Yard.bring(edit self, person: Person, shape: Shape) {
  claim others_keep_theirs(old @works, @works, person)

  @works.bring(person, shape)
}

pub fn Yard.put_on_heap(edit self, person: Person) {
  claim others_keep_theirs(old @works, @works, person)

  @works.put_on_heap(person)
}

pub fn Yard.take_from_heap(edit self, person: Person, stone: StoneId) -> Bool {
  claim others_keep_theirs(old @works, @works, person)

  @works.take_from_heap(person, stone)
}

// ## Setting

// Returns false, and changes nothing, if the attempt isn't for the stone in hand, or if the
// structure, its marks or the outline have since changed so that none of its seats will do.
pub fn Yard.set(edit self, setter: Person, attempt: Attempt, time: F64) -> Bool {
  spec was = old self
  claim result
    == (was.works.held_by(setter) == attempt.stone
      and any tried in attempt.tried { was.admits(attempt.stone, tried) })
  claim if not result { identical(self, was) }
  claim if result {
    @settings.last() is some(latest)
      and identical(@settings[..@settings.size - 1], was.settings)
      and was.is_best(attempt, latest.seat)
      and latest.seat.merit == scoring.merit(latest.seat, was.sky)
      and (if was.is_best(attempt, attempt.seat()) { latest.seat.is_same_as(attempt.seat()) })
      and latest.stone == attempt.stone
      and latest.seats_tried == attempt.tried.size
      and latest.setter == setter
      and identical(latest.time, time)
  }

  claim others_keep_theirs(was.works, @works, setter) and @works.heap == was.works.heap

  if @works.held_by(setter) != attempt.stone { return false }
  seats = @contenders(attempt)
  chosen = @works.set(setter, seats) else return false
  @settings.push(Setting {
    stone: attempt.stone,
    seat: seats[chosen],
    seats_tried: attempt.tried.size,
    setter,
    time,
  })

  @sky = Skyline(@works.structure.pieces, @wanted)
  @take_stock()
  true
}

pub fn Yard.setting_at(self, at: Point) -> Setting? {
  @settings.first_where(setting => setting.seat.stone.shape.covers(at))
}

// ## Taking down

pub fn Yard.mark(edit self, chosen: [StoneId]) {
  @works.mark(chosen)
  @misses = 0
}

pub fn Yard.keep_marks(edit self, kept: [StoneId]) {
  if not @works.has_marks() { return }
  @works.keep_marks(kept)
  @misses = 0
}

pub fn Yard.marked_settings(self) -> List<Setting> {
  var found = List<Setting>()
  for k, setting in @settings {
    if @works.laid[k].is_marked { found.push(setting) }
  }

  found
}

// Returns false, and changes nothing, unless the person's hands are free and they may lift the
// stone.
pub fn Yard.lift(edit self, person: Person, stone: StoneId, time: F64) -> Bool {
  spec was = old self
  claim result == (was.works.held_by(person) is none and was.works.can_lift(person, stone))
  claim if not result { identical(self, was) }
  claim if result {
    @works.held_by(person) == stone and @is_old(stone) and any k in 0..was.settings.size {
      was.settings[k].stone == stone
        and (person == :viewer or was.works.laid[k].is_marked)
        and identical(@settings, was.settings.without(k))
        and @works.laid == was.works.laid.without(k)
    }
  }

  claim others_keep_theirs(was.works, @works, person) and @works.heap == was.works.heap

  k = @works.lift(person, stone) else return false
  setting = @settings.remove(k)
  proof flat_map_same(
    @settings,
    other => pieces_in(other.seat),
    @works.laid,
    entry => pieces_in(entry.seat),
  )
  @sky = Skyline(@works.structure.pieces, @wanted)
  @pasts[stone] = @past_of(setting, time)
  @take_stock()
  true
}
