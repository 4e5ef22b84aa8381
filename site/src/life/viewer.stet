// What the viewer does to the world with the pointer.
import extra/undo { History }
import ../craft/designs { Design, Plan }
import ../craft/outline { Outline }
import ../craft/sketch
import ../rules/shape { Point }
import ../rules/works { StoneId }
import ./placement { Placement, meters }
import ./targets
import ./world { World, is_lifted_by_hand }
import ./yard { Attempt, Setting, Yard }

pub type Tool = sketch | opening | stamp(Design) | hand | take_down

pub type Gesture = choose(Tool) | point(Point) | press | release | leave | undo | wipe

// What the viewer had asked for before a step. Undo goes back to that, as far as it can without
// marking a stone.
data Wishes { wanted: Outline, marked: List<StoneId> }

fn wishes_in(yard: Yard) -> Wishes { Wishes { wanted: yard.wanted, marked: yard.works.marked() } }

// `stroke` is empty unless the pointer is down. `offer` is what would become of the stone in the
// viewer's hand, and `new_marks` has the stones that they would mark. The latest press either took
// a stone from the heap or the turf, or `grasped` the set stone that was in reach, or did neither.
pub type Viewer {
  pub readonly tool: Tool = :sketch,
  pub readonly pointer: Point? = none,
  pub readonly offer: Attempt? = none,
  pub readonly new_marks: List<StoneId> = [],
  took_stone_on_press: Bool = false,
  grasped: StoneId? = none,
  stroke: List<Point> = [],
  steps: History<Wishes> = History<Wishes>.new(max_steps: 30),
}

pub fn Viewer.new() -> Viewer { Viewer {} }

pub fn Viewer.act(edit self, gesture: Gesture, edit world: World) {
  // Undo and Wipe never mark a stone or move one, and Wipe leaves no mark.
  spec was = old world.yard
  claim if gesture is :undo | :wipe {
    identical(world.yard.settings, was.settings) and every k, entry in world.yard.works.laid {
      not entry.is_marked or (gesture is :undo and was.works.laid[k].is_marked)
    }
  }

  // No gesture takes a stone out of the structure, but for a click on that very stone.
  claim keeps_every_stone(was, world.yard)
    or (gesture is :release and picks_up(old self, old world, world))

  match gesture {
    :choose(tool) => @tool = tool
    :point(at) => @point_at(at)
    :press => @press(edit world)
    :release => @release(edit world)
    :leave => {
      // A press that turns into a pinch wasn't meant to take a stone.
      if @took_stone_on_press and not @stroke.is_empty() { world.put_back() }
      @pointer = none
      @stroke = []
    }
    :undo => {
      var wishes = wishes_in(world.yard)
      if not @steps.undo(edit wishes) { return }
      if wishes.wanted != world.yard.wanted { world.change_outline(wishes.wanted) }
      world.keep_marks(wishes.marked)
    }
    :wipe => {
      @ask_for(Outline(), [], edit world)
      world.keep_marks([])
    }
  }
}

spec fn keeps_every_stone(was: Yard, now: Yard) -> Bool {
  now.settings.size >= was.settings.size
    and identical(now.settings[..was.settings.size], was.settings)
}

// Whether the stone that was both pressed on and under the pointer has gone to the viewer's hand.
spec fn picks_up(you: Viewer, was: World, now: World) -> Bool {
  you.tool == :hand
    and you.pointer is some(at)
    and you.grasped is some(stone)
    and was.yard.settings.any(
      setting => setting.stone == stone and setting.seat.stone.shape.covers(at)
    )
    and is_lifted_by_hand(stone, was, now)
}

fn Viewer.point_at(edit self, at: Point) {
  @pointer = at
  if @stroke.last() is some(last) and (at.x - last.x).abs() + (at.y - last.y).abs() > 70 {
    @stroke.push(at)
  }
}

// What would be added to the outline, and cut from it, if the pointer were let go now.
pub fn Viewer.draft(self) -> Plan {
  match @tool {
    :sketch => Plan { solid: sketch.area_to_build(@stroke) }
    :opening => Plan { opening: sketch.area_to_open(@stroke) }
    :stamp(design) => @pointer.map(at => design.plan(at.x)) else Plan {}
    :hand | :take_down => Plan {}
  }
}

// The line that Take down is drawing, right up to the pointer. Before a press, it's just that
// point.
pub fn Viewer.chalk_line(self) -> List<Point> {
  if @tool == :take_down and @pointer is some(at) { @stroke + [at] } else { [] }
}

// The stones that would be newly marked if the pointer were let go now.
fn Viewer.find_new_marks(self, yard: Yard) -> List<StoneId> {
  yard.works.new_marks_from(
    if @tool == :opening {
      targets.stones_in_way_of(@draft().opening, yard)
    } else {
      targets.stones_touched_by(@chalk_line(), yard)
    }
  )
}

// This is slow on a full plot, so it's done once a frame, for both the advice and the picture.
pub fn Viewer.look_ahead(edit self, yard: Yard) { @new_marks = @find_new_marks(yard) }

fn Viewer.press(edit self, edit world: World) {
  at = @pointer else return
  @stroke = [at]
  @grasped = @in_reach(world.yard)?.stone
  @took_stone_on_press =
    @tool == :hand and is_on_turf(at) and world.yard.works.held_by(:viewer) is none
  if @took_stone_on_press { world.take_from_heap_or_turf(meters(at)) }
}

fn Viewer.release(edit self, edit world: World) {
  claim keeps_every_stone(old world.yard, world.yard) or picks_up(old self, old world, world)

  if @stroke.is_empty() { return }
  if @tool == :hand {
    @let_go(edit world)
  } else {
    var wanted = copy world.yard.wanted
    @draft().add_to(edit wanted)
    @ask_for(wanted, @find_new_marks(world.yard), edit world)
  }

  @stroke = []
}

// Changes the outline and marks the stones as one step, unless that changes nothing.
fn Viewer.ask_for(edit self, wanted: Outline, stones: [StoneId], edit world: World) {
  is_new_outline = wanted != world.yard.wanted
  if is_new_outline or not stones.is_empty() { @steps.record(wishes_in(world.yard)) }
  if is_new_outline { world.change_outline(wanted) }
  if not stones.is_empty() { world.mark(stones) }
}

// ## Carrying a stone

fn is_on_turf(at: Point) -> Bool { at.y < -150 }

// The set stone that they're pointing at, if they have the Stone tool and an empty hand.
pub fn Viewer.in_reach(self, yard: Yard) -> Setting? {
  if @tool != :hand or yard.works.held_by(:viewer) is not none { return none }
  yard.setting_at(try @pointer)
}

// The walkers change the work under a pointer that's still, so this is called on every frame.
pub fn Viewer.carry(edit self, edit world: World) {
  if @tool != :hand { world.put_back() }
  @offer = none
  at = @pointer else return
  if not is_on_turf(at) { @offer = world.try_near(at.x) }
  turned = @offer.map(attempt => Placement.of_pose(attempt.seat().pose))
    else Placement { at: meters(at) }
  world.hold_at(Placement { ..turned, at: meters(at) })
}

// A stone can be dragged to its seat, or taken by one click and set by another.
fn Viewer.let_go(edit self, edit world: World) {
  proved require @tool == :hand
  claim keeps_every_stone(old world.yard, world.yard) or picks_up(old self, old world, world)

  @carry(edit world)
  if @offer.take() is some(attempt) {
    world.set_by_hand(attempt)
  } else if @in_reach(world.yard) is some(setting) and @grasped == setting.stone {
    world.lift_by_hand(setting)
  } else if @pointer is some(at) and is_on_turf(at) and not @took_stone_on_press {
    world.put_back()
  }
}
