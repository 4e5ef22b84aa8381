// What the viewer does to the world with the pointer.
import extra/undo { History }
import ../craft/designs { Design, Plan }
import ../craft/outline { Outline }
import ../craft/sketch
import ../rules/shape { Point }
import ./world { World }

pub type Tool = sketch | opening | stamp(Design)

pub type Gesture = point(Point) | press | release | leave | undo | wipe

// `stroke` is empty unless the pointer is down.
pub type Viewer {
  pub tool: Tool = :sketch,
  pub readonly pointer: Point? = none,
  stroke: List<Point> = [],
  outlines: History<Outline> = History<Outline>.new(max_steps: 30),
}

pub fn Viewer.new() -> Viewer { Viewer {} }

pub fn Viewer.act(edit self, gesture: Gesture, edit world: World) {
  match gesture {
    :point(at) => @point_at(at)
    :press => if @pointer is some(at) { @stroke = [at] }
    :release => @release(edit world)
    :leave => {
      @pointer = none
      @stroke = []
    }
    :undo => {
      var wanted = copy world.yard.wanted
      if @outlines.undo(edit wanted) { world.change_outline(wanted) }
    }
    :wipe => @change_outline(Outline(), edit world)
  }
}

fn Viewer.point_at(edit self, at: Point) {
  @pointer = at
  if @stroke.last() is some(last) and (at.x - last.x).abs() + (at.y - last.y).abs() > 70 {
    @stroke.push(at)
  }
}

// What would be added to the outline, and cut from it, if the pointer were let go now.
pub fn Viewer.draft(self) -> Plan {
  match @tool {
    :sketch => Plan { solid: sketch.area_to_build(@stroke) }
    :opening => Plan { opening: sketch.area_to_open(@stroke) }
    :stamp(design) => @pointer.map(at => design.plan(at.x)) else Plan {}
  }
}

fn Viewer.release(edit self, edit world: World) {
  if @stroke.is_empty() { return }
  var wanted = copy world.yard.wanted
  @draft().add_to(edit wanted)
  @change_outline(wanted, edit world)
  @stroke = []
}

fn Viewer.change_outline(edit self, wanted: Outline, edit world: World) {
  if wanted == world.yard.wanted { return }
  @outlines.record(world.yard.wanted)
  world.change_outline(wanted)
}
