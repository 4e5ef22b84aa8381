// What the viewer does to the world with the pointer.
import extra/undo { History }
import ../craft/designs { Design, Plan }
import ../craft/outline { Outline }
import ../craft/sketch
import ../rules/shape { Point }
import ./placement { Placement, meters }
import ./world { World }
import ./yard { Attempt }

pub type Tool = sketch | opening | stamp(Design) | hand

pub type Gesture = choose(Tool) | point(Point) | press | release | leave | undo | wipe

// `stroke` is empty unless the pointer is down. `offer` is what would become of the stone in
// the viewer's hand.
pub type Viewer {
  pub readonly tool: Tool = :sketch,
  pub readonly pointer: Point? = none,
  pub readonly offer: Attempt? = none,
  has_just_picked_up: Bool = false,
  stroke: List<Point> = [],
  outlines: History<Outline> = History<Outline>.new(max_steps: 30),
}

pub fn Viewer.new() -> Viewer { Viewer {} }

pub fn Viewer.act(edit self, gesture: Gesture, edit world: World) {
  match gesture {
    :choose(tool) => @tool = tool
    :point(at) => @point_at(at)
    :press => @press(edit world)
    :release => @release(edit world)
    :leave => {
      // A press that turns into a pinch wasn't meant to pick anything up.
      if @has_just_picked_up and not @stroke.is_empty() { world.put_back() }
      @pointer = none
      @stroke = []
    }
    :undo => {
      var wanted = copy world.yard.wanted
      if @outlines.undo(edit wanted) { world.change_outline(wanted) }
    }
    :wipe => @change_outline(Outline(), edit world)
  }
}

fn Viewer.point_at(edit self, at: Point) {
  @pointer = at
  if @stroke.last() is some(last) and (at.x - last.x).abs() + (at.y - last.y).abs() > 70 {
    @stroke.push(at)
  }
}

// What would be added to the outline, and cut from it, if the pointer were let go now.
pub fn Viewer.draft(self) -> Plan {
  match @tool {
    :sketch => Plan { solid: sketch.area_to_build(@stroke) }
    :opening => Plan { opening: sketch.area_to_open(@stroke) }
    :stamp(design) => @pointer.map(at => design.plan(at.x)) else Plan {}
    :hand => Plan {}
  }
}

fn Viewer.press(edit self, edit world: World) {
  at = @pointer else return
  @stroke = [at]
  @has_just_picked_up =
    @tool == :hand and is_on_turf(at) and world.yard.works.held_by(:viewer) is none
  if @has_just_picked_up { world.pick_up(meters(at)) }
}

fn Viewer.release(edit self, edit world: World) {
  if @stroke.is_empty() { return }
  if @tool == :hand {
    @let_go(edit world)
  } else {
    var wanted = copy world.yard.wanted
    @draft().add_to(edit wanted)
    @change_outline(wanted, edit world)
  }

  @stroke = []
}

fn Viewer.change_outline(edit self, wanted: Outline, edit world: World) {
  if wanted == world.yard.wanted { return }
  @outlines.record(world.yard.wanted)
  world.change_outline(wanted)
}

// ## Carrying a stone

fn is_on_turf(at: Point) -> Bool { at.y < -150 }

// The walkers change the work under a pointer that's still, so this is called on every frame.
pub fn Viewer.carry(edit self, edit world: World) {
  if @tool != :hand { world.put_back() }
  @offer = none
  at = @pointer else return
  if not is_on_turf(at) { @offer = world.try_near(at.x) }
  turned = @offer.map(attempt => Placement.of_pose(attempt.seat().pose))
    else Placement { at: meters(at) }
  world.hold_at(Placement { ..turned, at: meters(at) })
}

// A stone can be dragged to its seat, or picked up by one click and set by another.
fn Viewer.let_go(edit self, edit world: World) {
  @carry(edit world)
  if @offer.take() is some(attempt) {
    world.set_by_hand(attempt)
  } else if @pointer is some(at) and is_on_turf(at) and not @has_just_picked_up {
    world.put_back()
  }
}
