// The building site as a whole: the works, the outline, how choosy people are, and what's
// remembered about each stone.
import ../craft/mason
import ../craft/outline { Outline }
import ../craft/scoring
import ../craft/skyline { Skyline }
import ../craft/spans { Span, free_parts, whole_plot }
import ../rules/marks { pieces_in }
import ../rules/pose { Pose }
import ../rules/seat { Seat }
import ../rules/shape { Point, Shape }
import ../rules/works { Person, StoneId, Works, others_keep_theirs }
import ./heap

// The work has stopped once this many stones in a row have found no seat.
const misses_when_stopped = 70

// The seats that were tried for a stone, and the one that was best when they were last scored.
// Other modules can't make or change one, so no seat is dropped or added on its way to `set`.
pub type Attempt { pub readonly stone: StoneId, pub readonly tried: List<Seat>, chosen: Seat }
  claim @tried.any(tried => tried.is_same_as(@chosen))

pub fn Attempt.seat(self) -> read Seat { @chosen }

// The story of a stone in the structure. `time` is when it was set, in seconds.
pub data Setting { stone: StoneId, seat: Seat, seats_tried: Int, setter: Person, time: F64 }

pub fn Setting.span(self) -> Span {
  bounds = @seat.stone.shape.bounds()
  Span { left: bounds.left, right: bounds.right }
}

// What an old stone, which is one that has come down, keeps of its earlier seats: how many seconds
// it spent in them, and how it lay when its moss began.
pub data Past { seconds: F64, first_pose: Pose }

// `misses` counts the stones that have been turned down since the work last changed.
pub type Yard {
  pub readonly works: Works = Works(),
  pub readonly wanted: Outline,
  pub readonly sky: Skyline,
  pub readonly settings: List<Setting> = [],
  pub readonly hearths: List<Int> = [],
  pub readonly pasts: Map<StoneId, Past> = Map(),
  misses: Int = 0,
}
  // The skyline that seats are scored against is never out of date.
  claim @sky == Skyline(@works.structure.pieces, @wanted)
  // The picture and the stories come from the settings, which have just the structure's pieces.
  claim @settings.flat_map(setting => pieces_in(setting.seat)) == @works.structure.pieces
  // Each names the stone that was laid there, and has the pose that puts it there.
  claim @settings.size == @works.laid.size and every k, setting in @settings {
    setting.stone == @works.laid[k].stone and setting.seat == @works.laid[k].seat
  }
  claim every setting in @settings {
    setting.stone < @works.stones.size
      and setting.seat.stone.shape == setting.seat.pose.applied_to(@works.stones[setting.stone])
  }
  // Nothing but `set` and `lift` moves a stone in or out, or touches a story, so their claims cover
  // every stone.
  claim every method except [set, lift] { identical(@settings, old @settings) }

pub fn Yard.new(wanted: Outline) -> Yard { Yard { wanted, sky: Skyline([], wanted) } }

// Stones that are already set stay where they are.
pub fn Yard.change_outline(edit self, wanted: Outline) {
  @wanted = wanted
  @sky = Skyline(@works.structure.pieces, @wanted)
  @take_stock()
}

fn Yard.take_stock(edit self) {
  @hearths = @sheltered_places()
  @misses = 0
}

// The middle of each space on the ground that has a roof, and room for a fire.
fn Yard.sheltered_places(self) -> List<Int> {
  (headroom, elbow_room) = (650, 450)
  walls = @works.structure.pieces
    .map(piece => piece.shape.bounds())
    .filter(bounds => bounds.bottom < headroom)
    .map(bounds => Span { left: bounds.left, right: bounds.right })
  free_parts(whole_plot, walls)
    .filter(space => space.right - space.left >= elbow_room)
    .map(space => (space.left + space.right) / 2)
    .filter(x => @sky.columns[x / skyline.column_width].top > headroom)
}

pub fn Yard.bring(edit self, person: Person, shape: Shape) {
  claim others_keep_theirs(old @works, @works, person)

  @works.bring(person, shape)
}

pub fn Yard.put_on_heap(edit self, person: Person) {
  claim others_keep_theirs(old @works, @works, person)

  @works.put_on_heap(person)
}

pub fn Yard.take_from_heap(edit self, person: Person, stone: StoneId) -> Bool {
  claim others_keep_theirs(old @works, @works, person)

  @works.take_from_heap(person, stone)
}

pub fn Yard.is_old(self, stone: StoneId) -> Bool { @pasts.has(stone) }

pub fn Yard.old_in_heap(self) -> List<StoneId> { @works.heap.filter(stone => @is_old(stone)) }
pub fn Yard.new_in_heap(self) -> List<StoneId> { @works.heap.filter(stone => not @is_old(stone)) }

// If the heap has too many new stones, this person takes the one that has waited longest, and keeps
// it.
pub fn Yard.relieve_heap(edit self, person: Person) {
  claim others_keep_theirs(old @works, @works, person)
  claim if @works.held_by(person) is some(stone) and @is_old(stone) {
    old @works.held_by(person) == stone
  }

  waiting = @new_in_heap()
  if waiting.size > heap.capacity { _ = @take_from_heap(person, waiting[0]) }
}

// Tries a stone within the spans. There's no attempt if the rules allow none of its seats.
pub fn Yard.try_stone(self, stone: StoneId, spans: [Span]) -> Attempt? {
  require stone < @works.stones.size
  spec found = mason.seats_for(@works.stones[stone], spans, @works.structure.pieces, @wanted, @sky)
  claim (result is none) == every other in found { not @admits(stone, other) }
  claim if result is some(attempt) {
    attempt.stone == stone
      and attempt.tried == found
      and attempt.tried.all(tried => tried.merit == scoring.merit(tried, @sky))
      and attempt.tried.has(attempt.seat())
  }

  claim if result is some(attempt) { @is_best(attempt, attempt.seat()) }

  pieces = @works.structure.pieces
  tried = mason.seats_for(@works.stones[stone], spans, pieces, @wanted, @sky)
  seats = tried.filter(place => not @works.is_covered(place) and not @works.would_mark(place))
  chosen = try seat.best(seats, @works.stones[stone], pieces)
  Attempt { stone, tried, chosen: seats[chosen] }
}

// Chooses again among the seats that were tried, as the work now stands. There's no attempt if
// none of them will do any longer.
pub fn Yard.reconsider(self, attempt: Attempt) -> Attempt? {
  require attempt.stone < @works.stones.size
  claim if result is some(fresh) {
    fresh.stone == attempt.stone
      and fresh.tried == attempt.tried
      and @is_best(attempt, fresh.seat())
  }

  // A tie is no reason to move.
  claim @is_best(attempt, attempt.seat())
    == (result is some(fresh) and fresh.seat().is_same_as(attempt.seat()))

  seats = @contenders(attempt)
  chosen = try seat.best(seats, @works.stones[attempt.stone], @works.structure.pieces)
  Attempt { ..attempt, chosen: seats[chosen] }
}

// Whether a seat is within the outline, open from above, and out of the way of what's to come down.
fn Yard.is_open(self, place: Seat) -> Bool {
  @wanted.holds_seat(place) and not @works.is_covered(place) and not @works.would_mark(place)
}

// The seats that are still open, scored afresh. The one that was chosen is put first, where it wins
// a tie.
fn Yard.contenders(self, attempt: Attempt) -> List<Seat> {
  claim every place in result {
    @is_open(place)
      and place.merit == scoring.merit(place, @sky)
      and attempt.tried.any(tried => tried.is_same_as(place) and @is_open(tried))
  }

  claim every tried in attempt.tried {
    if @is_open(tried) {
      result.has(Seat { ..tried, merit: scoring.merit(tried, @sky) })
    }
  }

  claim if @is_open(attempt.seat()) {
    result.first() == Seat { ..attempt.seat(), merit: scoring.merit(attempt.seat(), @sky) }
  }

  // A seat's score has no bearing on whether it's open.
  prove every tried in [attempt.seat()] + attempt.tried {
    @is_open(Seat { ..tried, merit: scoring.merit(tried, @sky) }) == @is_open(tried)
  }

  ([attempt.seat()] + attempt.tried)
    .filter(tried => @is_open(tried))
    .map(tried => Seat { ..tried, merit: scoring.merit(tried, @sky) })
}

// Whether a stone could be set in that seat now.
spec fn Yard.admits(self, stone: StoneId, place: Seat) -> Bool {
  stone < @works.stones.size
    and @wanted.holds_seat(place)
    and not @works.is_covered(place)
    and not @works.would_mark(place)
    and place.is_allowed(@works.stones[stone], @works.structure.pieces)
}

// Whether a seat was tried, can be used, and scores at least as well as any other such seat. This
// works out the scores against the work as it now stands, and doesn't read them off the seats.
spec fn Yard.is_best(self, attempt: Attempt, place: Seat) -> Bool {
  attempt.tried.any(tried => tried.is_same_as(place))
    and @admits(attempt.stone, place)
    and every other in attempt.tried {
      if @admits(attempt.stone, other) {
        scoring.merit(other, @sky).score() <= scoring.merit(place, @sky).score()
      }
    }
}

// The least score that a walker will settle for. It falls as new stones fill the heap, and as the
// work stalls.
pub fn Yard.standard(self) -> Int { max(45 - 3 * @new_in_heap().size - 6 * @misses, -150) }

// The same as `try_stone`, but only if the best seat is up to the standard.
pub fn Yard.find_good_seat(self, stone: StoneId, spans: [Span]) -> Attempt? {
  require stone < @works.stones.size
  claim result is none or identical(result, @try_stone(stone, spans))

  attempt = try @try_stone(stone, spans)
  if attempt.seat().merit.score() >= @standard() { attempt } else { none }
}

// Whether others have their eye on much of the room that's left.
pub fn Yard.is_crowded(self, taken: [Span]) -> Bool {
  room = @sky.columns.count(column => column.room > 0) * skyline.column_width
  taken.sum(span => span.right - span.left) * 3 > room
}

// A stone that was crowded out says nothing about the work, so it doesn't lower the standard.
pub fn Yard.note_miss(edit self, taken: [Span]) {
  if not @is_crowded(taken) { @misses += 1 }
}

pub fn Yard.has_stopped(self) -> Bool {
  (@misses >= misses_when_stopped or @sky.columns.all(column => column.room == 0))
    and not @works.has_marks()
}

pub fn Yard.is_finished(self) -> Bool { @has_stopped() and not @sky.has_breach() }

// Returns false, and changes nothing, if the attempt isn't for the stone in hand, or if the
// structure, its marks or the outline have since changed so that none of its seats will do.
pub fn Yard.set(edit self, setter: Person, attempt: Attempt, time: F64) -> Bool {
  spec was = old self
  claim result
    == (was.works.held_by(setter) == attempt.stone
      and any tried in attempt.tried { was.admits(attempt.stone, tried) })
  claim if not result { identical(self, was) }
  claim if result {
    @settings.last() is some(latest)
      and identical(@settings[..@settings.size - 1], was.settings)
      and was.is_best(attempt, latest.seat)
      and latest.seat.merit == scoring.merit(latest.seat, was.sky)
      and (if was.is_best(attempt, attempt.seat()) { latest.seat.is_same_as(attempt.seat()) })
      and latest.stone == attempt.stone
      and latest.seats_tried == attempt.tried.size
      and latest.setter == setter
      and identical(latest.time, time)
  }

  claim others_keep_theirs(was.works, @works, setter) and @works.heap == was.works.heap

  if @works.held_by(setter) != attempt.stone { return false }
  seats = @contenders(attempt)
  chosen = @works.set(setter, seats) else return false
  @settings.push(Setting {
    stone: attempt.stone,
    seat: seats[chosen],
    seats_tried: attempt.tried.size,
    setter,
    time,
  })

  @sky = Skyline(@works.structure.pieces, @wanted)
  @take_stock()
  true
}

pub fn Yard.setting_at(self, at: Point) -> Setting? {
  @settings.first_where(setting => setting.seat.stone.shape.covers(at))
}

// ## Taking down

pub fn Yard.mark(edit self, chosen: [StoneId]) {
  @works.mark(chosen)
  @misses = 0
}

pub fn Yard.keep_marks(edit self, kept: [StoneId]) {
  if not @works.has_marks() { return }
  @works.keep_marks(kept)
  @misses = 0
}

pub fn Yard.marked_settings(self) -> List<Setting> {
  var found = List<Setting>()
  for k, setting in @settings {
    if @works.laid[k].is_marked { found.push(setting) }
  }

  found
}

// Where a walker looks for a seat: not where others are at work, nor on what's to come down.
pub fn Yard.free_spans(self, taken: [Span]) -> List<Span> {
  free_parts(whole_plot, taken + @marked_settings().map(setting => setting.span()))
}

// The highest marked stone that they may lift, of those whose middles nobody has their eye on.
pub fn Yard.next_to_lift(self, person: Person, taken: [Span]) -> Setting? {
  @marked_settings()
    .filter(setting => taken.all(span => not span.has(setting.seat.stone.shape.center_x())))
    .sorted_by(setting => -setting.seat.pose.y)
    .first_where(setting => @works.can_lift(person, setting.stone))
}

// Returns false, and changes nothing, unless the person's hands are free and they may lift the
// stone.
pub fn Yard.lift(edit self, person: Person, stone: StoneId, time: F64) -> Bool {
  spec was = old self
  claim result == (was.works.held_by(person) is none and was.works.can_lift(person, stone))
  claim if not result { identical(self, was) }
  claim if result {
    @works.held_by(person) == stone and @is_old(stone) and any k in 0..was.settings.size {
      was.settings[k].stone == stone
        and (person == :viewer or was.works.laid[k].is_marked)
        and identical(@settings, was.settings.without(k))
        and @works.laid == was.works.laid.without(k)
    }
  }

  claim others_keep_theirs(was.works, @works, person) and @works.heap == was.works.heap

  k = @works.lift(person, stone) else return false
  setting = @settings.remove(k)
  proof flat_map_same(
    @settings,
    other => pieces_in(other.seat),
    @works.laid,
    entry => pieces_in(entry.seat),
  )
  @sky = Skyline(@works.structure.pieces, @wanted)
  @pasts[stone] = @past_of(setting, time)
  @take_stock()
  true
}

// The past that a stone would have if it came down at that time.
pub fn Yard.past_of(self, setting: Setting, time: F64) -> Past {
  earlier = @pasts.get(setting.stone) else Past { seconds: 0.0, first_pose: setting.seat.pose }
  Past { ..earlier, seconds: earlier.seconds + (time - setting.time) }
}

pub fn Yard.stones_touched_by(self, line: [Point]) -> List<StoneId> {
  @works.laid.filter(entry => entry.seat.stone.shape.is_touched_by(line)).map(entry => entry.stone)
}

// The stones that reach into an opening by more than an outline allows.
fn Yard.stones_in(self, opening: [Point]) -> List<StoneId> {
  if opening.is_empty() { return [] }
  rest = Outline.around(Shape { corners: opening })
  @works.laid.filter(entry => not rest.holds(entry.seat.stone.shape)).map(entry => entry.stone)
}

// An opening clears this many millimeters to each side, which is room to lay an ordinary block. On
// a narrower ledge, a jamb steps back as it rises, until no lintel can reach it.
const jamb_width = 400

// The stones that reach into an opening, and if there are any, those of its jambs. A stone that's
// outside the outline is no jamb, since nothing would be built in its place.
pub fn Yard.stones_in_way_of(self, opening: [Point]) -> List<StoneId> {
  spec reached = @stones_in(opening)
  claim result.is_empty() == reached.is_empty()
  claim every stone in reached { result.has(stone) }
  claim every stone in result {
    reached.has(stone) or any entry in @works.laid {
      entry.stone == stone and @wanted.holds(entry.seat.stone.shape)
    }
  }

  inside = @stones_in(opening)
  if inside.is_empty() { return [] }
  edge = opening + [opening[0]]
  inside
    + @works.laid
      .filter(entry => not inside.has(entry.stone))
      .filter(entry => entry.seat.stone.shape.widened(jamb_width).is_touched_by(edge))
      .filter(entry => @wanted.holds(entry.seat.stone.shape))
      .map(entry => entry.stone)
}
