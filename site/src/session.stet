// Runs the world: it steps it and draws it on each frame.
import browser
import gpu
import graphics
import ./life/world { World }
import ./scene/camera { Camera }
import ./scene/picture

pub var has_gpu: Bool? = none
var lens = Camera {}

// A browser may take its GPU away, as after a long sleep, and then have none for a while.
task find_gpu {
  loop {
    @has_gpu = await gpu.start()
    if @has_gpu == true {
      await gpu.lost()
      @has_gpu = none
    }

    await sleep(2s)
  }
}

// An address that ends in ?pass=7 always opens on the same stones.
fn first_seed() -> Int {
  named = window.location.search.strip_prefix("?pass=") else ""
  named.to_int() else Random.below(1_000_000)
}

pub fn play(canvas: HTMLCanvasElement) {
  var world = World(first_seed())
  var last_frame = await Window.next_frame()
  loop {
    now = await Window.next_frame()

    // A hidden tab gets no frames, so the gap is limited.
    world.step(min(now - last_frame, 250.0) / 1000.0)
    last_frame = now
    @lens.width = max(F64(canvas.client_width), 1.0)
    @lens.height = max(F64(canvas.client_height), 1.0)
    if @has_gpu == true {
      graphics.resize_to_display(canvas, most_pixels: 3_000_000)
      picture.draw(world, @lens, canvas)
    }
  }
}
