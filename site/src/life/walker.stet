// One passerby, from the moment that they come over the pass until they've gone down the far side.
import random { Rng }
import shading { Vec2, exp, mix, sign, smoothstep, vec2 }
import ../craft/spans { Span }
import ../rules/seat { Seat }
import ../rules/works { Person, StoneId }
import ./heap
import ./placement { Placement }
import ./trial { Trial }
import ./yard { Attempt, Setting, Yard }

// Walkers come out of the mist this many meters from the middle of the plot.
pub const middle: F32 = 5
pub const farthest: F32 = 7.2

pub type Errand =
  | arriving
  | looking(waits_left: Int)
  | going_to_seat(Trial)
  | seating(Trial)
  | admiring(StoneId)
  | going_to_lift(Setting)
  | lifting(Setting)
  | going_to_heap
  | rummaging(tries_left: Int)
  | leaving

// Someone who finds no seat while the work is crowded pauses and looks again, since others will
// soon have moved on. After this many pauses they give up, and go to the heap.
const most_waits = 3
const seconds_to_wait: F32 = 2
const first_look = Errand.looking(most_waits)

// The heap may have no stone that fits, so someone who rummages goes on their way after this many
// tries. Each try takes in only a few of the old stones, since there can be hundreds.
const most_tries = 3
const old_stones_per_try = 3
const first_rummage = Errand.rummaging(most_tries)

// A heap that has more stones than this is worth a stop on the way past.
const small_heap = 3

// `at` is on the ground, and `climb` is how far they are up a ladder. `heading` is 1 for someone
// who's crossing to the right, and otherwise -1. `clock` is the time spent on the errand, and
// counts up to 0 during a pause before it.
pub type Walker {
  pub readonly number: Int,
  pub readonly at: Vec2,
  pub readonly errand: Errand = :arriving,
  pub readonly facing: F32,
  pub readonly climb: F32 = 0,
  pub readonly walked: F32 = 0,
  pub readonly pace: F32 = 1,
  pub readonly stoop: F32 = 0,
  heading: F32,
  clock: F32 = 0,
}

pub fn Walker.new(number: Int, heading: F32, distance: F32) -> Walker {
  Walker { number, at: vec2(middle - heading * distance, lane(number)), facing: heading, heading }
}

// A number from 0 to 1 that's always the same for one walker and one question.
pub fn quirk(number: Int, question: Int) -> F32 { shading.random(number * 32 + question) }

fn lane(number: Int) -> F32 { -0.42 - quirk(number, 0) * 0.3 }

pub fn Walker.person(self) -> Person { :walker(@number) }

pub fn Walker.trial(self) -> read Trial? {
  match @errand {
    :going_to_seat(plan) | :seating(plan) => plan
    else => none
  }
}

// The stretch of the work that they have their eye on.
pub fn Walker.span(self) -> Span? {
  if @errand is :going_to_lift(target) { target.span() } else { @trial()?.span() }
}

pub fn Walker.has_gone_for(self, stone: StoneId) -> Bool {
  @errand is :going_to_lift(target) and target.stone == stone
}

pub fn Walker.is_gone(self) -> Bool { @errand is :leaving and (@at.x - middle).abs() >= farthest }

// The outline has changed, so the seat that they had in mind may be outside it.
pub fn Walker.think_again(edit self) {
  if @trial() is not none { @begin(first_look) }
}

// The seat that they're trying at this moment.
pub fn Walker.offer(self) -> Seat? {
  if @errand is :seating(plan) { plan.offer(@clock) } else { none }
}

// Where they hold their stone, if they have one.
pub fn Walker.grip(self) -> Placement {
  if @errand is :seating(plan) { return plan.placement(@clock) }
  if @errand is :lifting(target) {
    seated = Placement.of_pose(target.seat.pose)
    return Placement { ..seated, at: seated.at + vec2(0, smoothstep(0.2, 0.8, @clock) * 0.33) }
  }

  Placement {
    at: @at + vec2(@facing * (0.27 + @pace * 0.08), @climb + 0.86),
    angle: @facing * 0.15,
  }
}

// `taken` has the spans that walkers have their eye on.
pub fn Walker.step(
  edit self,
  edit yard: Yard,
  taken: [Span],
  time: F64,
  seconds: F32,
  edit rng: Rng,
) {
  // A walker sets a stone only in the seat that their trial ended in, and lifts only the one that
  // they went for.
  claim identical(yard.settings, old yard.settings) or match old @errand {
    :seating(plan) =>
      yard.settings.last() is some(latest) and latest.seat.is_same_as(plan.attempt.seat())
    :going_to_lift(target) => yard.works.held_by(@person()) == target.stone
    else => false
  }

  if @errand is :going_to_lift(target) and not yard.works.marked().has(target.stone) {
    return @begin(@lift_or(:going_to_heap, yard, taken))
  }

  if not @move(seconds) { return }
  @clock += seconds
  match @errand {
    :arriving => @begin(first_look)
    :looking(waits_left) if @clock > 0.3 => @look(edit yard, taken, waits_left, edit rng)
    :going_to_seat(plan) => @begin(change_of_plan(plan, yard, taken) else :seating(plan))
    :seating(plan) if @clock > plan.seconds() => {
      if change_of_plan(plan, yard, taken) is some(errand) { return @begin(errand) }
      is_set = yard.set(@person(), plan.attempt, time)
      @begin(if is_set { :admiring(plan.attempt.stone) } else { first_look })
    }
    :admiring(stone) if @clock > 0.6 => @begin(@lift_or(@errand_after(stone, yard), yard, taken))
    :going_to_lift(target) if @clock > 0.5 => @begin(
      if yard.lift(@person(), target.stone, time) { :lifting(target) } else { :going_to_heap }
    )
    :lifting(_) if @clock > 1 => @begin(:going_to_heap)
    :going_to_heap => {
      // One trip is their share of the taking down, so that building goes on meanwhile.
      has_done_a_share = yard.works.held_by(@person()) is some(stone) and yard.is_old(stone)
      yard.put_on_heap(@person())
      @begin(if has_done_a_share { first_rummage } else { @lift_or(first_rummage, yard, taken) })
    }
    :rummaging(tries_left) if @clock > 0.35 => @rummage(edit yard, taken, tries_left, edit rng)
    else => {}
  }
}

fn Walker.begin(edit self, take errand: Errand) { (@errand, @clock) = (errand, 0) }

fn Walker.begin_after_pause(edit self, take errand: Errand) {
  (@errand, @clock) = (errand, -seconds_to_wait)
}

// ## Deciding

fn Walker.look(edit self, edit yard: Yard, taken: [Span], waits_left: Int, edit rng: Rng) {
  stone = yard.works.held_by(@person()) else panic("a walker came to the work with no stone")
  if not yard.is_old(stone) and try_old_stones(yard, taken, edit rng) is not none {
    // Their own stone can wait, since there's a place for an old one.
    @begin(:going_to_heap)
  } else if yard.find_good_seat(stone, yard.free_spans(taken)) is some(attempt) {
    @begin(:going_to_seat(Trial(attempt)))
  } else if waits_left > 0 and yard.is_crowded(taken) {
    @begin_after_pause(:looking(waits_left - 1))
  } else {
    if not yard.is_old(stone) { yard.note_miss(taken) }
    @begin(:going_to_heap)
  }
}

// What to do instead, if a stone that has been set meanwhile has made another seat the best.
fn change_of_plan(plan: Trial, yard: Yard, taken: [Span]) -> Errand? {
  attempt = yard.reconsider(plan.attempt) else return first_look
  if attempt.seat().is_same_as(plan.attempt.seat()) { return none }
  better = attempt.seat().stone.shape.bounds()
  is_free =
    taken.all(span => span == plan.span() or span.right <= better.left or better.right <= span.left)
  if is_free { :going_to_seat(Trial(attempt)) } else { first_look }
}

// Someone who has set an old stone left their own on the heap, so they always go back. There may
// be another old one to set, or one too many new ones.
fn Walker.errand_after(self, just_set: StoneId, yard: Yard) -> Errand {
  is_on_the_way = (heap.foot.x - @at.x) * @heading > -1
  if yard.is_old(just_set) or (is_on_the_way and yard.works.heap.size > small_heap) {
    :going_to_heap
  } else {
    :leaving
  }
}

// For someone whose hands are free.
fn Walker.lift_or(self, take otherwise: Errand, yard: Yard, taken: [Span]) -> Errand {
  if yard.next_to_lift(@person(), taken) is some(target) {
    :going_to_lift(target)
  } else {
    otherwise
  }
}

// A stone that had no seat when it came may have one by now.
fn Walker.rummage(edit self, edit yard: Yard, taken: [Span], tries_left: Int, edit rng: Rng) {
  if tries_left == 0 {
    yard.relieve_heap(@person())
    return @begin(:leaving)
  }

  var found = try_old_stones(yard, taken, edit rng)
  if found is none {
    stone = rng.choice(yard.new_in_heap()) else return @begin(:leaving)
    found = yard.find_good_seat(stone, yard.free_spans(taken))
  }

  if found is some(attempt) and yard.take_from_heap(@person(), attempt.stone) {
    @begin(:going_to_seat(Trial(attempt)))
  } else {
    yard.note_miss(taken)
    @begin(:rummaging(tries_left - 1))
  }
}

// Looks over a few of the old stones in the heap. One that has no good seat isn't a miss.
fn try_old_stones(yard: Yard, taken: [Span], edit rng: Rng) -> Attempt? {
  waiting = yard.old_in_heap()
  for stone in rng.sample(waiting, min(waiting.size, old_stones_per_try)) {
    if yard.find_good_seat(stone, yard.free_spans(taken)) is some(attempt) { return attempt }
  }

  none
}

// ## Moving

// Where to be for an errand, which way to face there, and how low to bend, from 0 to 1.
data Stance { at: Vec2, facing: F32, climb: F32 = 0, stoop: F32 = 0 }

fn Walker.stance(self) -> Stance {
  match @errand {
    :arriving => Stance {
      at: vec2(middle - @heading * (3 + quirk(@number, 1) * 1.8), lane(@number)),
      facing: @heading,
    }
    :looking(_) | :admiring(_) => Stance { at: @at, facing: sign(@facing) }
    :going_to_seat(plan) | :seating(plan) => @stance_to_reach(plan.goal().at)
    :going_to_lift(target) | :lifting(target) =>
      @stance_to_reach(Placement.of_pose(target.seat.pose).at)
    :going_to_heap | :rummaging(_) => Stance {
      at: vec2(
        heap.foot.x - @heading * (0.5 + quirk(@number, 2) * 0.9),
        -0.95 - quirk(@number, 2) * 0.3,
      ),
      facing: @heading,
      stoop: 0.9,
    }
    :leaving => Stance {
      at: vec2(middle + @heading * (farthest + 1), lane(@number)),
      facing: @heading,
    }
  }
}

fn Walker.stance_to_reach(self, seat: Vec2) -> Stance {
  Stance {
    at: vec2(seat.x - @heading * 0.52, -0.14 - quirk(@number, 0) * 0.06),
    facing: @heading,
    climb: if seat.y > 1.25 { seat.y - 0.8 } else { 0 },
    stoop: smoothstep(0.8, 0, seat.y),
  }
}

// Returns true once they're in place. They come down a ladder before they walk anywhere.
fn Walker.move(edit self, seconds: F32) -> Bool {
  goal = @stance()
  (way, stride) = (goal.at - @at, (1.05 + quirk(@number, 3) * 0.35) * seconds)
  is_there = way.length() < 0.001
  is_walking = not is_there and @climb < 0.001
  rise = ((if is_there { goal.climb } else { 0 }) - @climb).clamp(-stride, stride)
  if is_walking {
    @at += vec2(way.x.clamp(-stride, stride), way.y.clamp(-stride * 0.4, stride * 0.4))
  }

  @climb += rise

  is_moving = not is_there or rise.abs() > 0.0001
  if is_moving { @walked += stride }
  ease = 1 - exp(-9 * seconds)
  @pace = mix(@pace, if is_moving { 1 } else { 0 }, ease)
  @stoop = mix(@stoop, if is_moving { 0 } else { goal.stoop }, ease * 0.6)
  @facing =
    mix(@facing, if is_walking and way.x.abs() > 0.01 { sign(way.x) } else { goal.facing }, ease)
  not is_moving
}
