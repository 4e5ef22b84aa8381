// Runs the world: on each frame it passes on what the viewer did, steps it and draws it.
import browser
import gpu
import graphics
import ./life/placement { millimeters }
import ./life/report { Report }
import ./life/viewer { Gesture, Tool, Viewer }
import ./life/world { World }
import ./scene/camera { Camera }
import ./scene/picture

pub var has_gpu: Bool? = none
pub var tool: Tool = :sketch
pub var latest = Report {}
var lens = Camera {}

// What the viewer has done since the last frame.
var pending: List<Gesture> = []

pub fn choose(chosen: Tool) { @tool = chosen }

pub fn send(gesture: Gesture) { @pending.push(gesture) }

pub fn point(event: PointerEvent) { send(:point(millimeters(@lens.place_at(event.x, event.y)))) }

pub fn press(event: PointerEvent) {
  point(event)
  if event.button == 0 { send(:press) }
}

// A browser may take its GPU away, as after a long sleep, and then have none for a while.
task find_gpu {
  loop {
    @has_gpu = await gpu.start()
    if @has_gpu == true {
      await gpu.lost()
      @has_gpu = none
    }

    await sleep(2s)
  }
}

// An address that ends in ?pass=7 always opens on the same stones.
fn first_seed() -> Int {
  named = window.location.search.strip_prefix("?pass=") else ""
  named.to_int() else Random.below(1_000_000)
}

pub fn play(canvas: HTMLCanvasElement) {
  var world = World(first_seed()), you = Viewer()
  var last_frame = await Window.next_frame()
  loop {
    now = await Window.next_frame()
    you.tool = @tool
    for gesture in replace(edit @pending, []) { you.act(gesture, edit world) }
    you.carry(edit world)

    // A hidden tab gets no frames, so the gap is limited.
    world.step(min(now - last_frame, 250.0) / 1000.0)
    last_frame = now
    @latest = Report.of_world(world, you)
    @lens.width = max(F64(canvas.client_width), 1.0)
    @lens.height = max(F64(canvas.client_height), 1.0)
    if @has_gpu == true {
      graphics.resize_to_display(canvas, most_pixels: 3_000_000)
      picture.draw(world, you, @lens, canvas)
    }
  }
}
