// Draws the world, from far to near.
import browser
import gpu
import graphics { Frame, RenderPass, Texture }
import shading { Camera2d, black, transparent }
import ../life/viewer { Viewer }
import ../life/walker { Walker }
import ../life/world { World }
import ../rules/works { StoneId }
import ./air { Air }
import ./camera { Camera }
import ./chalk
import ./dabs { Dab }
import ./dust
import ./figures { Figure }
import ./flames
import ./land
import ./scree
import ./shadows
import ./stones { Sprite }
import ./wildlife

pub fn draw(world: World, you: Viewer, camera: Camera, canvas: HTMLCanvasElement) {
  var frame = Frame.new(canvas)
  var air = Air(world.time, camera.view().size.x / F32(frame.width))
  air.kindle(flames.lamps(world, air))
  laid = gpu.Buffer.of(stones.laid(world.yard, world.time))
  shade = add_up_shade(edit frame, laid, camera.view())

  frame.render_to_screen(black, (edit pass) => {
    pass.camera = camera.view()
    pass.fill(pixel => land.color_at(pixel.position_2d(), air))
    draw_dabs(edit pass, wildlife.beyond(air), air)
    draw_stonework(edit pass, world, laid, shade, air)
    for passer in world.walkers.sorted_by(passer => (passer.at.y * -1000).to_int_clamped()) {
      draw_walker(edit pass, passer, world, air)
    }

    draw_heap(edit pass, world, air)
    draw_dabs(edit pass, wildlife.meadow(world.layout.spread(), air), air)
    pass.fill_with_alpha(:alpha, pixel => land.veil(pixel.position_2d(), air))
    draw_viewer(edit pass, you, world, air)
  })
}

fn add_up_shade(edit frame: Frame, laid: gpu.Buffer<Sprite>, view: Camera2d) -> Texture {
  frame.render_to_texture(frame.width / 2 + 1, frame.height / 2 + 1, transparent, (edit pass) => {
    pass.camera = view
    pass.draw_quads(
      laid,
      :sum,
      stone => stone.quad,
      (pixel, stone) => stone.shade_at(pixel.position_2d()),
    )
  })
}

fn draw_stonework(
  edit pass: RenderPass,
  world: World,
  laid: gpu.Buffer<Sprite>,
  shade: Texture,
  air: Air,
) {
  depths = chalk.depths(world.yard.wanted)
  tops = shadows.heights(world.yard.sky)
  pass.fill_with_alpha(
    :premultiplied,
    pixel => chalk.outline_at(pixel.position_2d(), depths, pixel.sample(shade, pixel.uv).r, air),
  )
  pass.fill_with_alpha(
    :alpha,
    pixel => shadows.color_at(pixel.position_2d(), pixel.sample(shade, pixel.uv), tops, air),
  )
  draw_dabs(edit pass, flames.fires(world, air), air)
  draw_stones(edit pass, laid, air)
  draw_dabs(
    edit pass,
    chalk.crosses(world.yard.works.laid, air)
      + wildlife.verge(air)
      + dust.puffs(world.yard.settings, world.time, air),
    air,
  )
}

fn draw_walker(edit pass: RenderPass, passer: Walker, world: World, air: Air) {
  figure = Figure(passer, air)
  held = loose_sprite(world, world.yard.works.held_by(passer.person()))
  draw_dabs(edit pass, figures.footing(passer, air) + figure.body(held?.place.at), air)
  if held is some(sprite) { draw_stones(edit pass, gpu.Buffer.of([sprite]), air) }
  draw_dabs(edit pass, figure.near_arm(held?.place.at) + flames.lantern(passer, air), air)
  if passer.offer() is some(seat) {
    draw_dabs(edit pass, chalk.workings(seat, air).map(part => part.faded(0.6)), air)
  }
}

fn draw_heap(edit pass: RenderPass, world: World, air: Air) {
  spread = world.layout.spread()
  pass.fill_with_alpha(:alpha, pixel => scree.color_at(pixel.position_2d(), spread, air))
  sprites = world.heap_from_back_to_front().filter_map(stone => loose_sprite(world, stone))
  draw_stones(edit pass, gpu.Buffer.of(sprites), air)
}

fn draw_viewer(edit pass: RenderPass, you: Viewer, world: World, air: Air) {
  if loose_sprite(world, world.yard.works.held_by(:viewer)) is some(held) {
    draw_stones(edit pass, gpu.Buffer.of([held]), air)
  }

  draw_dabs(edit pass, chalk.draft(you.draft(), air), air)
  draw_dabs(
    edit pass,
    chalk.marking_preview(you.chalk_line(), you.new_marks, world.yard.works.laid, air),
    air,
  )
  if you.offer is some(attempt) {
    draw_dabs(edit pass, chalk.workings(attempt.seat(), air), air)
  } else if you.new_marks.is_empty()
      and you.pointer is some(at)
      and world.yard.setting_at(at) is some(setting) {
    draw_dabs(edit pass, chalk.workings(setting.seat, air), air)
  }
}

fn loose_sprite(world: World, stone: StoneId?) -> Sprite? {
  sprite = try stones.loose(world, try stone)
  Sprite { ..sprite, opacity: figures.presence(sprite.place.at.x) }
}

fn draw_stones(edit pass: RenderPass, sprites: gpu.Buffer<Sprite>, air: Air) {
  pass.draw_quads(
    sprites,
    :alpha,
    stone => stone.quad,
    (pixel, stone) => stone.color_at(pixel.position_2d(), air),
  )
}

fn draw_dabs(edit pass: RenderPass, parts: [Dab], air: Air) {
  pass.draw_quads(
    gpu.Buffer.of(parts),
    :alpha,
    part => part.quad(air),
    (pixel, part) => part.color_at(pixel.position_2d(), air),
  )
}
