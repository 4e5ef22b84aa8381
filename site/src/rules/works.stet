// Where every stone is. Other modules can't write these fields, so a stone moves only as it does
// here, whatever the walkers or the viewer get up to.
import ./marks { Laid, are_same_stones, marked_stones, pieces_of }
import ./seat { Seat }
import ./shape { Shape }
import ./structure { Structure }

// A stone is known by its position in `Works.stones`.
pub type StoneId = Size
pub type Person = viewer | walker(Int)

pub type Works {
  pub readonly stones: List<Shape> = [],
  pub readonly hands: Map<Person, StoneId> = Map(),
  pub readonly heap: List<StoneId> = [],
  pub readonly laid: List<Laid> = [],
  pub readonly structure: Structure = Structure(),
}
  // Every stone that was brought is in exactly one place, and there are no others.
  claim every id: StoneId {
    @laid.count(entry => entry.stone == id)
        + @heap.count(stone => stone == id)
        + @hands.values().count(stone => stone == id)
      == (if id < @stones.size { 1 } else { 0 })
  }
  claim @laid.size + @heap.size + @hands.size == @stones.size
  // The structure is made of the stones that are laid, and their wedges.
  claim pieces_of(@laid) == @structure.pieces
  // A stone that's on end has earlier stonework on both sides.
  claim marks.are_flanked(@laid)
  // No stone was set under an earlier one.
  claim marks.are_set_from_above(@laid)
  // No unmarked stone needs a marked one, or lies above it.
  claim marks.have_spread(@laid)
  // No move changes a stone's shape, and only `lift` disturbs anything that has been set.
  claim every method except [lift] { keeps_the_past(old self, self) }

spec fn keeps_the_past(was: Works, now: Works) -> Bool {
  now.stones.starts_with(was.stones)
    and now.laid.size >= was.laid.size
    and are_same_stones(was.laid, now.laid[..was.laid.size])
    and now.structure.pieces.starts_with(was.structure.pieces)
}

// Whether everyone but one person holds the stone that they held before, or still holds none.
pub spec fn others_keep_theirs(was: Works, now: Works, person: Person) -> Bool {
  every other: Person {
    other == person or now.hands.get(other) == was.hands.get(other)
  }
}

pub fn Works.new() -> Works { Works {} }

pub fn Works.held_by(self, person: Person) -> StoneId? { @hands.get(person) }

pub fn Works.wedge_count(self) -> Int { @structure.pieces.size - @laid.size }

// A new stone comes to the pass. Nobody can hold two, so nothing happens if their hands are full.
pub fn Works.bring(edit self, person: Person, shape: Shape) {
  claim others_keep_theirs(old self, self, person)
  claim identical(self, Works { ..old self, hands: @hands, stones: @stones })
  claim if (old @hands).has(person) {
    identical(self, old self)
  } else {
    @stones == old @stones + [shape] and @hands.get(person) == old @stones.size
  }

  if @hands.has(person) { return }
  @hands[person] = @stones.size
  @stones.push(shape)
}

pub fn Works.put_on_heap(edit self, person: Person) {
  claim others_keep_theirs(old self, self, person)
  claim not @hands.has(person)
  claim identical(self, Works { ..old self, hands: @hands, heap: @heap })
  claim if (old @hands).get(person) is some(stone) {
    @heap == old @heap + [stone]
  } else {
    identical(self, old self)
  }

  stone = @hands.swap_remove(person) else return
  @heap.push(stone)
}

pub fn Works.take_from_heap(edit self, person: Person, stone: StoneId) -> Bool {
  claim others_keep_theirs(old self, self, person)
  claim result == ((old @heap).has(stone) and not (old @hands).has(person))
  claim identical(self, Works { ..old self, hands: @hands, heap: @heap })
  claim if result { @hands.get(person) == stone } else { identical(self, old self) }

  if @hands.has(person) { return false }
  position = @heap.find(stone) else return false
  @hands[person] = @heap.remove(position)
  true
}

pub fn Works.is_covered(self, place: Seat) -> Bool { marks.is_covered(place, @laid) }

// Sets the stone that a person holds in the best of the seats that were tried, and returns that
// seat's position. A tie goes to the first. If none is allowed, they keep the stone.
pub fn Works.set(edit self, person: Person, tried: [Seat]) -> Size? {
  proved require every place in tried { not @is_covered(place) and not @would_be_marked(place) }
  spec before = old @structure.pieces
  claim others_keep_theirs(old self, self, person)
  claim @stones == old @stones and @heap == old @heap
  claim if result is none { identical(self, old self) } else { not @hands.has(person) }
  claim match (old @hands).get(person) {
    none => result is none
    some(stone) => match result {
      none => every other in tried { not other.is_allowed(@stones[stone], before) }
      some(chosen) => chosen < tried.size
        and tried[chosen].is_allowed(@stones[stone], before)
        and @structure.pieces == before + tried[chosen].pieces()
        and @laid == old @laid + [Laid { stone, seat: tried[chosen] }]
        and every other in tried {
          if other.is_allowed(@stones[stone], before) {
            other.merit.score() <= tried[chosen].merit.score()
          }
        }
        and every earlier in tried[..chosen] {
          if earlier.is_allowed(@stones[stone], before) {
            earlier.merit.score() < tried[chosen].merit.score()
          }
        }
    }
  }

  stone = try @held_by(person)
  chosen = try seat.best(tried, @stones[stone], @structure.pieces)
  proof marks.setting_keeps_sides(@laid, Laid { stone, seat: tried[chosen] })
  if tried[chosen].wedge is some(wedge) { @structure.add(wedge) }
  @structure.add(tried[chosen].stone)
  @laid.push(Laid { stone, seat: tried[chosen] })
  _ = @hands.swap_remove(person)
  chosen
}

// ## Taking down

pub fn Works.marked(self) -> List<StoneId> { marked_stones(@laid) }

pub fn Works.has_marks(self) -> Bool { @laid.any(entry => entry.is_marked) }

// Whether a stone that was set in that seat would at once be marked.
pub fn Works.would_be_marked(self, place: Seat) -> Bool { marks.spread_to(place, @laid) }

// Marks those stones too, and the ones that their marks spread to.
pub fn Works.mark(edit self, chosen: [StoneId]) {
  claim identical(self, Works { ..old self, laid: @laid }) and are_same_stones(old @laid, @laid)
  claim every k, entry in @laid {
    entry.is_marked
      == ((old @laid)[k].is_marked
        or chosen.has(entry.stone)
        or marks.spread_to(entry.seat, @laid[..k]))
  }

  @laid = marks.with_marks(@laid, @marked() + chosen)
  proof marks.same_stones_have_same_pieces(old @laid, @laid)
}

// The stones that `mark` would add to the marked ones.
pub fn Works.new_marks_from(self, chosen: [StoneId]) -> List<StoneId> {
  if chosen.is_empty() { return [] }
  already = @marked()
  marked_stones(marks.with_marks(@laid, already + chosen)).filter(stone => not already.has(stone))
}

// Rubs out every mark but those on the kept stones, and the ones that theirs spread to.
pub fn Works.keep_marks(edit self, kept: [StoneId]) {
  claim identical(self, Works { ..old self, laid: @laid }) and are_same_stones(old @laid, @laid)
  claim every k, entry in @laid {
    entry.is_marked
      == ((old @laid)[k].is_marked
        and (kept.has(entry.stone) or marks.spread_to(entry.seat, @laid[..k])))
  }

  claim if kept.is_empty() { not @has_marks() }

  proof marks.marked_stones_are_marked(@laid)
  @laid = marks.with_marks(@laid, @marked().filter(stone => kept.has(stone)))
  proof marks.same_stones_have_same_pieces(old @laid, @laid)
  proof marks.respreading_marks_nothing(old @laid, @laid, @laid.size)
}

// Whether that person can lift stone k. The viewer needs no mark, and can draw a stone out from
// under one that doesn't rest on it.
fn can_lift_at(person: Person, laid: [Laid], k: Size) -> Bool {
  require k < laid.size

  if person == :viewer { marks.can_spare(laid, k) } else { marks.walker_can_lift(laid, k) }
}

pub fn Works.can_lift(self, person: Person, stone: StoneId) -> Bool {
  @laid.find_where(entry => entry.stone == stone) is some(k) and can_lift_at(person, @laid, k)
}

// Takes a stone out of the structure, into a person's hands, and returns its position among those
// that were laid. Its wedge goes back to the scree.
pub fn Works.lift(edit self, person: Person, stone: StoneId) -> Size? {
  spec was = old self
  claim others_keep_theirs(was, self, person)
  claim @stones == was.stones and @heap == was.heap
  claim (result is not none)
    == (not was.hands.has(person) and any k in 0..was.laid.size {
      was.laid[k].stone == stone and can_lift_at(person, was.laid, k)
    })

  claim match result {
    none => identical(self, was)
    some(k) => k < was.laid.size
      and was.laid[k].stone == stone
      and (person == :viewer or was.laid[k].is_marked)
      and @laid == was.laid.without(k)
      and @hands.get(person) == stone
  }

  if @hands.has(person) { return none }
  k = try @laid.find_where(entry => entry.stone == stone)
  if not can_lift_at(person, @laid, k) { return none }

  // Its pieces lie together, no later piece rests on them, and the others keep their sides and
  // marks.
  proof marks.pieces_around(@laid, k)
  proof marks.lifting_leaves_supports(@laid, k)
  proof marks.lifting_leaves_sides(@laid, k)
  proof marks.lifting_marks_nothing(@laid, k)
  first = marks.piece_count(@laid[..k])
  @structure.remove(first, first + @laid[k].seat.pieces().size)
  _ = @laid.remove(k)
  @hands[person] = stone
  k
}
