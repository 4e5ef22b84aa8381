// Where walkers look for work, what they'll settle for, and when they give up.
part of yard

// The work has stopped once this many stones in a row have found no seat.
const misses_when_stopped = 70

// Where a walker looks for a seat: not where others are at work, nor on what's to come down.
pub fn Yard.free_spans(self, taken: [Span]) -> List<Span> {
  free_parts(whole_plot, taken + @marked_settings().map(setting => setting.span()))
}

// The highest marked stone that they may lift, of those whose middles nobody has their eye on.
pub fn Yard.next_to_lift(self, person: Person, taken: [Span]) -> Setting? {
  @marked_settings()
    .filter(setting => taken.all(span => not span.has(setting.seat.stone.shape.center_x())))
    .sorted_by(setting => -setting.seat.pose.y)
    .first_where(setting => @works.can_lift(person, setting.stone))
}

// The least score that a walker will settle for. It falls as new stones fill the heap, and as the
// work stalls.
pub fn Yard.standard(self) -> Int { max(45 - 3 * @new_in_heap().size - 6 * @misses, -150) }

// The same as `try_stone`, but only if the best seat is up to the standard.
pub fn Yard.find_good_seat(self, stone: StoneId, spans: [Span]) -> Attempt? {
  require stone < @works.stones.size
  claim result is none or identical(result, @try_stone(stone, spans))

  attempt = try @try_stone(stone, spans)
  if attempt.seat().merit.score() >= @standard() { attempt } else { none }
}

// Whether others have their eye on much of the room that's left.
pub fn Yard.is_crowded(self, taken: [Span]) -> Bool {
  room = @sky.columns.count(column => column.room > 0) * skyline.column_width
  taken.sum(span => span.right - span.left) * 3 > room
}

// A stone that was crowded out says nothing about the work, so it doesn't lower the standard.
pub fn Yard.note_miss(edit self, taken: [Span]) {
  if not @is_crowded(taken) { @misses += 1 }
}

pub fn Yard.has_stopped(self) -> Bool {
  (@misses >= misses_when_stopped or @sky.columns.all(column => column.room == 0))
    and not @works.has_marks()
}

pub fn Yard.is_finished(self) -> Bool { @has_stopped() and not @sky.has_breach() }
