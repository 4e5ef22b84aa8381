// Everything that happens on the pass. Nothing here draws, so it outlasts the loss of the GPU.
import random { Rng }
import shading { Vec2 }
import ../craft/designs
import ../craft/outline { Outline }
import ../craft/quarry
import ../craft/spans { Span, free_parts }
import ../rules/works { Person, StoneId }
import ./heap
import ./history
import ./placement { Placement }
import ./walker { Walker }
import ./yard { Attempt, Setting, Yard }

pub const day_seconds = 300.0
const longest_step = 0.05

// Nobody new comes while this many have yet to finish with their stones.
const most_busy_walkers = 5

// `time` is in seconds since the viewer came. `loose` has the stones that are in sight but aren't
// in the structure.
pub type World {
  pub readonly yard: Yard,
  pub readonly walkers: List<Walker> = [],
  pub readonly layout: heap.Layout = heap.Layout(),
  pub readonly loose: Map<StoneId, Placement> = Map(),
  pub readonly time: F64 = 0.0,
  viewer_grip: Placement = Placement { at: heap.foot },
  next_arrival: F64 = 1.0,
  rng: Rng,
}

// A pass with nothing built or sketched.
pub fn World.bare(seed: Int) -> World { World { yard: Yard(Outline()), rng: random.new(seed) } }

// A pass on which a cairn, a wall and a shelter have been begun.
pub fn World.new(seed: Int) -> World {
  var world = World.bare(seed)
  world.change_outline(designs.first_outline())
  history.lay_first_courses(edit world.yard, edit world.rng)
  world.welcome(1, 4.9)
  world.welcome(-1, 4.9)
  world
}

pub fn World.change_outline(edit self, wanted: Outline) {
  @yard.change_outline(wanted)
  for edit passer in @walkers { passer.think_again() }
  @call_walkers()
}

pub fn World.mark(edit self, stones: [StoneId]) {
  @yard.mark(stones)
  @call_walkers()
}

pub fn World.keep_marks(edit self, kept: [StoneId]) { @yard.keep_marks(kept) }

fn World.call_walkers(edit self) { @next_arrival = min(@next_arrival, @time + 1.0) }

pub fn World.is_on_the_pass(self, person: Person) -> Bool {
  person == :viewer or @walkers.any(passer => passer.person() == person)
}

// ## The heap, as it's seen

// The lower stones are nearer.
pub fn World.heap_from_back_to_front(self) -> List<StoneId> {
  @yard.works.heap.sorted_by(stone => (@lying(stone).at.y * -20).to_int_clamped())
}

// A stone that has only just been put there has no place until the next step.
fn World.lying(self, stone: StoneId) -> Placement {
  @loose.get(stone) else Placement { at: heap.foot }
}

// The stone that shows at a place, or on the bare scree, the nearest.
fn World.heap_stone_at(self, at: Vec2) -> StoneId? {
  stones = @heap_from_back_to_front()
  shown =
    stones.last_where(stone => @yard.works.stones[stone].covers(@lying(stone).point_under(at)))
  if shown is not none or not heap.contains(at, spread: @layout.spread()) { return shown }
  stones.min_by(stone => ((@lying(stone).at - at).length() * 1000).to_int_clamped())
}

// ## The viewer's own hands

// Takes a stone from the heap, or pries a new one out of the turf. The viewer is no different from
// a walker, and gets the heap's oldest stone if it's too full.
pub fn World.take_from_heap_or_turf(edit self, at: Vec2) {
  if @heap_stone_at(at) is some(stone) {
    _ = @yard.take_from_heap(:viewer, stone)
  } else {
    @yard.relieve_heap(:viewer)
    @yard.bring(:viewer, quarry.any_stone(edit @rng))
  }
}

// Whether the viewer may pick a set stone up, or else what keeps it in its seat.
pub type Standing = free | needed | spoken_for

pub fn World.standing_of(self, stone: StoneId) -> Standing {
  if @walkers.any(passer => passer.has_gone_for(stone)) { return :spoken_for }
  if @yard.works.can_lift(:viewer, stone) { :free } else { :needed }
}

// Picks a set stone up, if it's free. It's seen to leave its seat.
pub fn World.lift_by_hand(edit self, setting: Setting) {
  claim if old @standing_of(setting.stone) == :free and old @yard.works.held_by(:viewer) is none {
    is_lifted_by_hand(setting.stone, old self, self)
  } else {
    identical(self, old self)
  }

  if @standing_of(setting.stone) != :free { return }
  if not @yard.lift(:viewer, setting.stone, @time) { return }
  @loose[setting.stone] = Placement.of_pose(setting.seat.pose)
  @call_walkers()
}

// Whether a stone that no walker had gone for is now an old stone in the viewer's hand, and every
// other has kept its seat, its story, and its mark or lack of one.
pub spec fn is_lifted_by_hand(stone: StoneId, was: World, now: World) -> Bool {
  was.walkers.all(passer => not (passer.errand is :going_to_lift(target) and target.stone == stone))
    and was.yard.works.held_by(:viewer) is none
    and now.yard.works.held_by(:viewer) == stone
    and now.yard.is_old(stone)
    and any k in 0..was.yard.settings.size {
      was.yard.settings[k].stone == stone
        and identical(now.yard.settings, was.yard.settings.without(k))
        and now.yard.works.laid == was.yard.works.laid.without(k)
    }
}

pub fn World.hold_at(edit self, grip: Placement) { @viewer_grip = grip }

pub fn World.put_back(edit self) { @yard.put_on_heap(:viewer) }

// Tries the viewer's stone near x, though not where a walker is at work.
pub fn World.try_near(self, x: Int) -> Attempt? {
  stone = try @yard.works.held_by(:viewer)
  reach = @yard.works.stones[stone].bounds().width() / 2 + 220
  @yard.try_stone(stone, free_parts(Span { left: x - reach, right: x + reach }, @taken_spans()))
}

pub fn World.set_by_hand(edit self, attempt: Attempt) { _ = @yard.set(:viewer, attempt, @time) }

// ## The passing of time

pub fn World.step(edit self, seconds: F64) {
  steps = (seconds / longest_step).ceil().to_int_clamped()
  for _ in 0..steps { @advance(seconds / F64(steps)) }
}

fn World.advance(edit self, seconds: F64) {
  @time += seconds
  @admit_walkers()
  for k in 0..@walkers.size {
    taken = @taken_spans()
    @walkers[k].step(edit @yard, taken, @time, F32(seconds), edit @rng)
  }

  @walkers.retain(passer => not passer.is_gone())
  @move_loose_stones(F32(seconds))
}

fn World.taken_spans(self) -> List<Span> { @walkers.filter_map(passer => passer.span()) }

// The path is quieter when there's nothing to build or take down.
fn World.admit_walkers(edit self) {
  busy = @walkers.count(passer => passer.errand is not :leaving)
  if @time < @next_arrival or busy >= most_busy_walkers { return }
  heading: F32 = if @rng.chance(0.5) { 1 } else { -1 }
  @welcome(heading, walker.farthest)
  @next_arrival = @time + (if @yard.has_stopped() { 8.0 } else { 1.5 }) + @rng.float() * 2.5
}

// A walker has the same number as the stone that they bring.
fn World.welcome(edit self, heading: F32, distance: F32) {
  newcomer = Walker(@yard.works.stones.size, heading, distance)
  @yard.bring(newcomer.person(), quarry.any_stone(edit @rng))
  @walkers.push(newcomer)
}

// Each stone glides to wherever the works say that it is.
fn World.move_loose_stones(edit self, seconds: F32) {
  @layout.arrange(@yard.works.heap)
  var goals = Map<StoneId, Placement>()
  for slot, occupant in @layout.slots {
    if occupant is some(stone) { goals[stone] = heap.place(slot, stone) }
  }

  for passer in @walkers {
    if @yard.works.held_by(passer.person()) is some(stone) { goals[stone] = passer.grip() }
  }

  if @yard.works.held_by(:viewer) is some(stone) { goals[stone] = @viewer_grip }
  @loose.retain((stone, _) => goals.has(stone))
  for stone, goal in goals { @loose.get_or_insert(stone, goal).glide(goal, 11, seconds) }
}
