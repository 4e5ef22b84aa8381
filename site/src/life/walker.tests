import random
import ../craft/quarry
import ../craft/sample_outlines { wall_with_a_door }
import ../craft/scoring
import ../craft/spans { free_parts, whole_plot }
import ../rules/samples { block }
import ./sample_passes { set_new, try_new }
import ./yard { Attempt }

// One walker at the wall. `others` has the spans that anyone else has their eye on.
data Scene { yard: Yard, passer: Walker, others: List<Span> = [] }

// A few stones have been set, and the walker has just chosen a seat for theirs.
fn Scene.new(seed: Int) -> Scene {
  var yard = Yard(wall_with_a_door()), rng = random.new(seed)
  for _ in 0..6 {
    set_new(quarry.stone(:block, edit rng), whole_plot, edit yard)
  }

  lower_standard(edit yard)
  var scene = Scene { yard, passer: Walker(6, 1, 4) }
  scene.yard.bring(scene.passer.person(), block(-150, -50, 300, 100))
  while scene.passer.trial() is none { scene.step() }
  scene
}

fn lower_standard(edit yard: Yard) {
  while yard.standard() > -100 { yard.note_miss([]) }
}

fn Scene.step(edit self) {
  expect @passer.errand is not :going_to_heap
  var rng = random.new(1)
  taken = @others + [@passer.trial()?.span()].filter_map(span => span)
  @passer.step(edit @yard, taken, 0.0, 0.05, edit rng)
}

fn Scene.plan(self) -> Trial { @passer.trial() else panic("no plan") }

fn Scene.is_about_to_let_go(self) -> Bool {
  @passer.errand is :seating(plan) and @passer.clock + 0.05 > plan.seconds()
}

// The viewer sets a small stone just right of x, if it has a seat there that isn't the walker's.
fn Scene.with_neighbor(self, x: Int) -> Scene? {
  var scene = copy self
  spans = free_parts(Span { left: x, right: x + 220 }, [@plan().span()])
  attempt = try try_new(:viewer, block(-100, -50, 200, 100), spans, edit scene.yard)
  expect scene.yard.set(:viewer, attempt, 0.0)
  scene
}

// Goes on until the walker has set their stone, and returns its seat. That has to be the one that
// they were last seen to try, with the score that it had just then.
fn Scene.finish(edit self) -> Seat {
  sky = copy @yard.sky
  var last_offer: Seat? = none
  while @yard.works.held_by(@passer.person()) is not none {
    last_offer = @passer.offer()
    @step()
  }

  setting = @yard.settings.last() else panic("nothing is set")
  expect setting.setter == @passer.person() and setting.seat.pose == last_offer?.pose
  expect setting.seat.merit == scoring.merit(setting.seat, sky)
  setting.seat
}

// The first of the best seats, as the work now stands.
fn leader_of(attempt: Attempt, yard: Yard) -> Seat {
  attempt.tried
      .filter(
        tried => tried.is_allowed(yard.works.stones[attempt.stone], yard.works.structure.pieces)
      )
      .min_by(tried => -scoring.merit(tried, yard.sky).score())
    else panic("no seat")
}

// What has become of the seat that was chosen.
type Fate = untouched | rescored | tied_with_an_earlier | beaten

fn fate_of(attempt: Attempt, yard: Yard) -> Fate {
  (leader, merit) = (leader_of(attempt, yard), scoring.merit(attempt.seat(), yard.sky))
  if scoring.merit(leader, yard.sky).score() > merit.score() { return :beaten }
  if leader != attempt.seat() { return :tied_with_an_earlier }
  if merit == attempt.seat().merit { :untouched } else { :rescored }
}

test "wherever a neighbor is set, a walker leaves their seat just if it's beaten" {
  set_time_limit(5m)
  is_at_last_moment = each(false, true)
  var fates = Set<Fate>()
  for seed in 0..6 {
    var start = Scene(seed)
    while is_at_last_moment and not start.is_about_to_let_go() { start.step() }
    attempt = start.plan().attempt
    for x in 980..3800 by 40 {
      var scene = start.with_neighbor(x) else continue
      fate = fate_of(attempt, scene.yard)
      fates.add(fate)
      expect scene.finish().is_same_as(attempt.seat()) == (fate != :beaten)
    }
  }

  expect Fate.all.filter(fate => not fates.has(fate)) == []
}

test "a walker keeps off a better seat that someone else has their eye on" {
  start = Scene(0)
  var scene = start.with_neighbor(3540) else panic("no neighbor")
  expect fate_of(start.plan().attempt, scene.yard) == :beaten
  theirs = leader_of(start.plan().attempt, scene.yard).stone.shape.bounds()
  scene.others = [Span { left: theirs.left, right: theirs.right }]
  lower_standard(edit scene.yard)
  mine = scene.finish().stone.shape.bounds()
  expect mine.right <= theirs.left or theirs.right <= mine.left
}
