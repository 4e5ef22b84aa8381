// Runs the world: on each frame it passes on what the viewer did, steps it and draws it.
import browser
import gpu
import graphics
import extra/gestures { Motion }
import ./crosshair { Crosshair }
import ./life/placement { millimeters }
import ./life/report { Report }
import ./life/viewer { Gesture, Tool, Viewer }
import ./life/world { World }
import ./scene/camera { Camera }
import ./scene/picture

pub var has_gpu: Bool? = none
pub var tool: Tool = :sketch
pub var latest = Report {}
pub var speed = 1
pub var aim: Crosshair? = none
var wants_new_pass = false
var lens = Camera {}
var pointers = gestures.Pointers.new()
var is_panning = false

// What the viewer has done since the last frame.
var pending: List<Gesture> = []

pub fn choose(chosen: Tool) {
  @tool = chosen
  send(:choose(chosen))
}

pub fn send(gesture: Gesture) { @pending.push(gesture) }

// Whatever is still pending was meant for the old pass.
pub fn start_afresh() {
  @wants_new_pass = true
  @pending = []
  choose(:sketch)
}

pub fn change_speed() {
  @speed = if @speed >= 10 { 1 } else if @speed == 1 { 3 } else { 10 }
}

// ## The pointer
// One finger or the main button uses the tool. Two fingers, the wheel or another button move the
// view.

fn point_at(x: F64, y: F64) { send(:point(millimeters(@lens.place_at(x, y)))) }

fn point(event: PointerEvent) {
  put_crosshair_away()
  point_at(event.x, event.y)
}

pub fn press(event: PointerEvent) {
  @pointers.press(event)
  @is_panning = event.button != 0 or @pointers.count() > 1
  point(event)
  send(if @is_panning { :leave } else { :press })
}

pub fn move(event: PointerEvent) {
  // A press has no motion for as long as it may be a tap that slipped.
  if @pointers.move(event) is some(motion) {
    if @is_panning { @lens.follow(motion) } else { point(event) }
  } else if @pointers.count() == 0 {
    point(event)
  }
}

pub fn lift(event: PointerEvent, ending: Gesture) {
  @pointers.lift(event)
  if @pointers.count() == 0 { @is_panning = false }
  send(ending)
}

pub fn turn_wheel(event: PointerEvent) {
  @lens.follow(gestures.wheel(event, always_zooms: true))
  point(event)
}

// ## The keys
// While the picture has the focus, they work a crosshair, until the pointer takes over again.

pub fn press_key(event: KeyEvent) {
  if event.ctrl or event.alt or event.meta { return }
  var cross = @aim else Crosshair {}
  match event.key {
    "ArrowLeft" => cross.nudge(-1.0, 0.0, event.shift, edit @lens)
    "ArrowRight" => cross.nudge(1.0, 0.0, event.shift, edit @lens)
    "ArrowUp" => cross.nudge(0.0, -1.0, event.shift, edit @lens)
    "ArrowDown" => cross.nudge(0.0, 1.0, event.shift, edit @lens)
    // If the crosshair was hidden, these only show it.
    "Enter" | " " => if @aim is not none and not event.repeat { use_tool(edit cross) }
    "Escape" => return put_crosshair_away()
    else => {
      zoom = gestures.key(event, @lens.width, @lens.height) else return
      (x, y) = cross.pixel(@lens)
      @lens.follow(Motion { x, y, scale: zoom.scale })
    }
  }

  event.prevent_default()
  point_with(cross)
  @aim = cross
}

fn point_with(cross: Crosshair) {
  (x, y) = cross.pixel(@lens)
  point_at(x, y)
}

// A stroke is begun by one press, and ended by another. The other tools need only a click.
fn use_tool(edit cross: Crosshair) {
  point_with(cross)
  if not cross.is_down { send(:press) }
  cross.is_down = not cross.is_down and @tool is :sketch | :opening | :take_down
  if not cross.is_down { send(:release) }
}

pub fn put_crosshair_away() {
  if @aim.take() is not none { send(:leave) }
}

// ## Frames

// A browser may take its GPU away, as after a long sleep, and then have none for a while.
task find_gpu {
  loop {
    @has_gpu = await gpu.start()
    if @has_gpu == true {
      await gpu.lost()
      @has_gpu = none
    }

    await sleep(2s)
  }
}

// An address that ends in ?pass=7 always opens on the same stones.
fn first_seed() -> Int {
  named = window.location.search.strip_prefix("?pass=") else ""
  named.to_int() else Random.below(1_000_000)
}

pub fn play(canvas: HTMLCanvasElement) {
  var world = World(first_seed()), you = Viewer()
  var last_frame = await Window.next_frame()
  loop {
    now = await Window.next_frame()
    if replace(edit @wants_new_pass, false) {
      (world, you) = (World.bare(Random.below(1_000_000)), Viewer())
    }

    for gesture in replace(edit @pending, []) { you.act(gesture, edit world) }
    you.carry(edit world)

    // A hidden tab gets no frames, so the gap is limited.
    world.step(min(now - last_frame, 250.0) / 1000.0 * F64(@speed))
    last_frame = now
    you.look_ahead(world.yard)
    @latest = Report.of_world(world, you)
    @lens.resize(F64(canvas.client_width), F64(canvas.client_height))
    if @has_gpu == true {
      graphics.resize_to_display(canvas, most_pixels: 3_000_000)
      picture.draw(world, you, @lens, canvas)
    }
  }
}
