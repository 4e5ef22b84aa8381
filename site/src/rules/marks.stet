// Which stones have to come down with the ones that are marked, and which may come down first.
import ./seat { Seat }
import ./shape { Shape }
import ./structure { Bearing, is_flat_or_flanked, is_on_end }
import ./works { StoneId }

// A stone in the structure. If it's marked, it's to come down.
pub data Laid { stone: StoneId, seat: Seat, is_marked: Bool = false }

pub fn pieces_of(laid: [Laid]) -> List<Bearing> { laid.flat_map(entry => entry.seat.pieces()) }

pub fn marked_stones(laid: [Laid]) -> List<StoneId> {
  laid.filter(entry => entry.is_marked).map(entry => entry.stone)
}

// A stone can be slid out from under one that overhangs it by this many millimeters.
const most_overhang = 100

fn lies_above(upper: Shape, lower: Shape) -> Bool {
  (a, b) = (upper.bounds(), lower.bounds())
  min(a.right, b.right) - max(a.left, b.left) > most_overhang and upper.is_over(lower)
}

fn bears(place: Seat, piece: Bearing) -> Bool {
  piece.rests_on(place.stone.shape) or (place.wedge is some(wedge) and piece.rests_on(wedge.shape))
}

// Whether a later stone rests on an earlier one, wedges and all, or lies above it.
fn pins(later: Seat, earlier: Seat) -> Bool {
  bears(earlier, later.stone)
    or (later.wedge is some(wedge) and bears(earlier, wedge))
    or lies_above(later.stone.shape, earlier.stone.shape)
}

// Whether the marks on the earlier stones spread to one in that seat.
pub fn spread_to(place: Seat, earlier: [Laid]) -> Bool {
  earlier.any(entry => entry.is_marked and pins(place, entry.seat))
    or (is_on_end(place.stone.shape)
      and not is_flat_or_flanked(
        place.stone.shape,
        pieces_of(earlier.filter(entry => not entry.is_marked)),
      ))
}

// Whether no stone is left unmarked that the marks spread to.
pub spec fn have_spread(laid: [Laid]) -> Bool {
  every k in 0..laid.size { laid[k].is_marked or not spread_to(laid[k].seat, laid[..k]) }
}

// Whether the same stones are in the same seats, whatever their marks.
pub spec fn are_same_stones(was: [Laid], now: [Laid]) -> Bool {
  now.size == was.size
    and every k in 0..now.size { now[k].stone == was[k].stone and now[k].seat == was[k].seat }
}

// The same stones, with marks on the chosen ones, on those that the marks spread to, and on no
// other.
pub fn with_marks(laid: [Laid], chosen: [StoneId]) -> List<Laid> {
  claim are_same_stones(laid, result)
  claim every k in 0..result.size {
    result[k].is_marked == (chosen.has(result[k].stone) or spread_to(result[k].seat, result[..k]))
  }

  var done = List<Laid>()
  for entry in laid {
    is_marked = chosen.has(entry.stone) or spread_to(entry.seat, done)
    done.push(Laid { ..entry, is_marked })
  }

  done
}

// Whether stone k is marked, and no other stone needs it or lies above it.
pub fn can_lift(laid: [Laid], k: Size) -> Bool {
  require k < laid.size

  laid[k].is_marked
    and laid[k + 1..].all(later => not pins(later.seat, laid[k].seat))
    and every later in k + 1..laid.size {
      not is_on_end(laid[later].seat.stone.shape)
        or is_flat_or_flanked(
          laid[later].seat.stone.shape,
          pieces_of(laid[..k] + laid[k + 1..later]),
        )
    }
}

// So the taking down is never stuck while a mark is left.
pub proof fn the_last_marked_stone_can_be_lifted(laid: [Laid], k: Size) {
  require have_spread(laid) and k < laid.size and laid[k].is_marked
  require every later in laid[k + 1..] { not later.is_marked }
  claim can_lift(laid, k)
}
