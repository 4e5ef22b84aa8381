// The proved choice of a seat: which of those that were tried will do, and which is best.
part of yard

// The seats that were tried for a stone, and the one that was best when they were last scored.
// Other modules can't make or change one, so no seat is dropped or added on its way to `set`.
pub type Attempt { pub readonly stone: StoneId, pub readonly tried: List<Seat>, chosen: Seat }
  claim @tried.any(tried => tried.is_same_as(@chosen))

pub fn Attempt.seat(self) -> read Seat { @chosen }

// Tries a stone within the spans. There's no attempt if the rules allow none of its seats.
pub fn Yard.try_stone(self, stone: StoneId, spans: [Span]) -> Attempt? {
  require stone < @works.stones.size
  spec found = mason.seats_for(@works.stones[stone], spans, @works.structure.pieces, @wanted, @sky)
  claim (result is none) == every other in found { not @admits(stone, other) }
  claim if result is some(attempt) {
    attempt.stone == stone
      and attempt.tried == found
      and attempt.tried.all(tried => tried.merit == scoring.merit(tried, @sky))
      and attempt.tried.has(attempt.seat())
  }

  claim if result is some(attempt) { @is_best(attempt, attempt.seat()) }

  pieces = @works.structure.pieces
  tried = mason.seats_for(@works.stones[stone], spans, pieces, @wanted, @sky)

  // The mason claims that these are all within the outline, so that slow check isn't made again.
  seats = tried.filter(place => @is_clear(place))
  chosen = try seat.best(seats, @works.stones[stone], pieces)
  Attempt { stone, tried, chosen: seats[chosen] }
}

// Chooses again among the seats that were tried, as the work now stands. There's no attempt if
// none of them will do any longer.
pub fn Yard.reconsider(self, attempt: Attempt) -> Attempt? {
  require attempt.stone < @works.stones.size
  claim if result is some(fresh) {
    fresh.stone == attempt.stone
      and fresh.tried == attempt.tried
      and @is_best(attempt, fresh.seat())
  }

  // A tie is no reason to move.
  claim @is_best(attempt, attempt.seat())
    == (result is some(fresh) and fresh.seat().is_same_as(attempt.seat()))

  seats = @contenders(attempt)
  chosen = try seat.best(seats, @works.stones[attempt.stone], @works.structure.pieces)
  Attempt { ..attempt, chosen: seats[chosen] }
}

// Whether no stone lies above a seat, and it's out of the way of what's to come down.
fn Yard.is_clear(self, place: Seat) -> Bool {
  not @works.is_covered(place) and not @works.would_be_marked(place)
}

// Whether it's within the outline too, which may have changed since the seat was tried.
fn Yard.is_open(self, place: Seat) -> Bool { @wanted.holds_seat(place) and @is_clear(place) }

// The seats that are still open, scored afresh. The one that was chosen is put first, where it wins
// a tie.
fn Yard.contenders(self, attempt: Attempt) -> List<Seat> {
  claim every place in result {
    @is_open(place)
      and place.merit == scoring.merit(place, @sky)
      and attempt.tried.any(tried => tried.is_same_as(place) and @is_open(tried))
  }

  claim every tried in attempt.tried {
    if @is_open(tried) {
      result.has(Seat { ..tried, merit: scoring.merit(tried, @sky) })
    }
  }

  claim if @is_open(attempt.seat()) {
    result.first() == Seat { ..attempt.seat(), merit: scoring.merit(attempt.seat(), @sky) }
  }

  // A seat's score has no bearing on whether it's open.
  prove every tried in [attempt.seat()] + attempt.tried {
    @is_open(Seat { ..tried, merit: scoring.merit(tried, @sky) }) == @is_open(tried)
  }

  ([attempt.seat()] + attempt.tried)
    .filter(tried => @is_open(tried))
    .map(tried => Seat { ..tried, merit: scoring.merit(tried, @sky) })
}

// Whether a stone could be set in that seat now. The claims hold `is_open` to this, so it's written
// out afresh.
spec fn Yard.admits(self, stone: StoneId, place: Seat) -> Bool {
  stone < @works.stones.size
    and @wanted.holds_seat(place)
    and not @works.is_covered(place)
    and not @works.would_be_marked(place)
    and place.is_allowed(@works.stones[stone], @works.structure.pieces)
}

// Whether a seat was tried, can be used, and scores at least as well as any other such seat. This
// works out the scores against the work as it now stands, and doesn't read them off the seats.
spec fn Yard.is_best(self, attempt: Attempt, place: Seat) -> Bool {
  attempt.tried.any(tried => tried.is_same_as(place))
    and @admits(attempt.stone, place)
    and every other in attempt.tried {
      if @admits(attempt.stone, other) {
        scoring.merit(other, @sky).score() <= scoring.merit(place, @sky).score()
      }
    }
}
