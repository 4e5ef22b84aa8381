// Which stones lie above others, which have to come down with the ones that are marked, and which
// may come down first.
import ./seat { Seat }
import ./shape { Shape }
import ./structure { Bearing, Side, flanks, is_on_end }
import ./works { StoneId }

// A stone in the structure. If it's marked, it's to come down.
pub data Laid { stone: StoneId, seat: Seat, is_marked: Bool = false }

pub spec fn pieces_in(place: Seat) -> [Bearing] {
  if place.wedge is some(wedge) { [wedge, place.stone] } else { [place.stone] }
}

pub spec fn pieces_of(laid: [Laid]) -> [Bearing] { laid.flat_map(entry => pieces_in(entry.seat)) }

pub fn piece_count(laid: [Laid]) -> Int {
  claim result == pieces_of(laid).size

  laid.size + laid.count(entry => entry.seat.wedge is not none)
}

pub fn marked_stones(laid: [Laid]) -> List<StoneId> {
  laid.filter(entry => entry.is_marked).map(entry => entry.stone)
}

// A stone can be slid out from under one that overhangs it by this many millimeters.
const most_overhang = 100

fn lies_above(upper: Shape, lower: Shape) -> Bool {
  (a, b) = (upper.bounds(), lower.bounds())
  min(a.right, b.right) - max(a.left, b.left) > most_overhang and upper.is_over(lower)
}

fn bears(place: Seat, piece: Bearing) -> Bool {
  piece.rests_on(place.stone.shape) or (place.wedge is some(wedge) and piece.rests_on(wedge.shape))
}

// Whether a later stone rests on an earlier one, wedges and all.
fn rests_on(later: Seat, earlier: Seat) -> Bool {
  bears(earlier, later.stone) or (later.wedge is some(wedge) and bears(earlier, wedge))
}

fn pins(later: Seat, earlier: Seat) -> Bool {
  rests_on(later, earlier) or lies_above(later.stone.shape, earlier.stone.shape)
}

// Whether an earlier stone, or its wedge, is stonework on that side of a later one.
fn is_side_of(later: Seat, earlier: Seat, side: Side) -> Bool {
  flanks(earlier.stone.shape, later.stone.shape, side)
    or (earlier.wedge is some(wedge) and flanks(wedge.shape, later.stone.shape, side))
}

// Whether the marks on the earlier stones spread to one in that seat.
pub fn spread_to(place: Seat, earlier: [Laid]) -> Bool {
  earlier.any(entry => entry.is_marked and pins(place, entry.seat))
    or (is_on_end(place.stone.shape)
      and not (keeps_side(place, earlier, :left) and keeps_side(place, earlier, :right)))
}

fn keeps_side(place: Seat, earlier: [Laid], side: Side) -> Bool {
  earlier.any(entry => not entry.is_marked and is_side_of(place, entry.seat, side))
}

// Whether every stone on end has earlier stonework on both sides.
pub spec fn are_flanked(laid: [Laid]) -> Bool {
  every k in 0..laid.size {
    if is_on_end(laid[k].seat.stone.shape) {
      (any j in 0..k { is_side_of(laid[k].seat, laid[j].seat, :left) })
        and (any j in 0..k { is_side_of(laid[k].seat, laid[j].seat, :right) })
    }
  }
}

// Whether an earlier stone lies above that seat. Stones are set from above, so it then won't do.
pub fn is_covered(place: Seat, earlier: [Laid]) -> Bool {
  earlier.any(entry => lies_above(entry.seat.stone.shape, place.stone.shape))
}

// Whether no stone lies under one that was set before it.
pub spec fn are_set_from_above(laid: [Laid]) -> Bool {
  every k in 0..laid.size {
    every j in 0..k {
      not lies_above(laid[j].seat.stone.shape, laid[k].seat.stone.shape)
    }
  }
}

// Whether no stone is left unmarked that the marks spread to.
pub spec fn have_spread(laid: [Laid]) -> Bool {
  every k in 0..laid.size { laid[k].is_marked or not spread_to(laid[k].seat, laid[..k]) }
}

// Whether the same stones are in the same seats, whatever their marks.
pub spec fn are_same_stones(was: [Laid], now: [Laid]) -> Bool {
  now.size == was.size
    and every k in 0..now.size { now[k].stone == was[k].stone and now[k].seat == was[k].seat }
}

// The same stones, with marks on the chosen ones, on those that the marks spread to, and on no
// other.
pub fn with_marks(laid: [Laid], chosen: [StoneId]) -> List<Laid> {
  claim are_same_stones(laid, result)
  claim every k in 0..result.size {
    result[k].is_marked == (chosen.has(result[k].stone) or spread_to(result[k].seat, result[..k]))
  }

  var done = List<Laid>()
  for entry in laid {
    is_marked = chosen.has(entry.stone) or spread_to(entry.seat, done)
    done.push(Laid { ..entry, is_marked })
  }

  done
}

// Whether no other stone needs stone k, as a support or as a side.
pub fn can_spare(laid: [Laid], k: Size) -> Bool {
  require k < laid.size

  every later in k + 1..laid.size {
    not rests_on(laid[later].seat, laid[k].seat)
      and (not is_on_end(laid[later].seat.stone.shape)
        or (can_spare_side(laid, later, k, :left) and can_spare_side(laid, later, k, :right)))
  }
}

// An unmarked stone on end can't make do with a marked side, since the mark would spread to it.
fn can_spare_side(laid: [Laid], later: Size, gone: Size, side: Side) -> Bool {
  require gone < later < laid.size

  not is_side_of(laid[later].seat, laid[gone].seat, side) or any j in 0..later {
    j != gone
      and (laid[later].is_marked or not laid[j].is_marked)
      and is_side_of(laid[later].seat, laid[j].seat, side)
  }
}

// Whether stone k is marked, and no other stone needs it or lies above it.
pub fn walker_can_lift(laid: [Laid], k: Size) -> Bool {
  require k < laid.size

  laid[k].is_marked and can_spare(laid, k) and every later in k + 1..laid.size {
    not lies_above(laid[later].seat.stone.shape, laid[k].seat.stone.shape)
  }
}

// So the taking down is never stuck while a mark is left.
pub proof fn the_last_marked_stone_can_be_lifted(laid: [Laid], k: Size) {
  require have_spread(laid) and k < laid.size and laid[k].is_marked
  require every later in laid[k + 1..] { not later.is_marked }
  claim walker_can_lift(laid, k)
}

// ## Lemmas

pub proof fn same_stones_have_same_pieces(was: [Laid], now: [Laid]) {
  require are_same_stones(was, now)
  claim pieces_of(now) == pieces_of(was)
}

pub proof fn pieces_around(laid: [Laid], k: Size) {
  require k < laid.size
  claim pieces_of(laid) == pieces_of(laid[..k]) + pieces_in(laid[k].seat) + pieces_of(laid[k + 1..])
  claim pieces_of(laid.without(k)) == pieces_of(laid[..k]) + pieces_of(laid[k + 1..])
}

pub proof fn lifting_leaves_supports(laid: [Laid], k: Size) {
  require k < laid.size and can_spare(laid, k)
  claim every later in pieces_of(laid[k + 1..]) {
    every gone in pieces_in(laid[k].seat) { not later.rests_on(gone.shape) }
  }
}

pub proof fn lifting_leaves_sides(laid: [Laid], k: Size) {
  require k < laid.size and can_spare(laid, k) and are_flanked(laid)
  claim are_flanked(laid.without(k))
}

pub proof fn lifting_marks_nothing(laid: [Laid], k: Size) {
  require k < laid.size and can_spare(laid, k) and have_spread(laid)
  claim have_spread(laid.without(k))
}

// Starting from stones that were marked, the marks reach none that weren't.
pub proof fn respreading_marks_nothing(was: [Laid], now: [Laid], count: Size) {
  require are_same_stones(was, now) and have_spread(was) and count <= now.size
  require every k in 0..now.size {
    if now[k].is_marked { was[k].is_marked or spread_to(now[k].seat, now[..k]) }
  }

  claim every k in 0..count { was[k].is_marked or not now[k].is_marked }
  claim every k in 0..count { was[k].is_marked or not spread_to(now[k].seat, now[..k]) }

  if count > 0 {
    last = count - 1
    respreading_marks_nothing(was, now, last)
  }
}

pub proof fn setting_keeps_sides(laid: [Laid], entry: Laid) {
  require are_flanked(laid) and not spread_to(entry.seat, laid)
  claim are_flanked(laid + [entry])
}

pub proof fn marked_stones_are_marked(laid: [Laid]) {
  require every id: StoneId { laid.count(entry => entry.stone == id) <= 1 }
  claim every k in 0..laid.size { marked_stones(laid).has(laid[k].stone) == laid[k].is_marked }
}
