// Draws the world, from far to near.
import browser
import gpu
import graphics { Frame, RenderPass }
import shading { black, transparent }
import ../life/world { World }
import ./air { Air }
import ./camera { Camera }
import ./land
import ./shadows
import ./stones

pub fn draw(world: World, camera: Camera, canvas: HTMLCanvasElement) {
  var frame = Frame.new(canvas)
  air = Air(world.time, camera.view().size.x / F32(frame.width))
  tops = shadows.heights(world.yard.sky)
  laid = gpu.Buffer.of(stones.laid(world.yard, world.time))
  shade = frame.render_to_texture(
    frame.width / 2 + 1,
    frame.height / 2 + 1,
    transparent,
    (edit pass) => {
      pass.camera = camera.view()
      pass.draw_quads(
        laid,
        :sum,
        stone => stone.quad,
        (pixel, stone) => stone.shade_at(pixel.position_2d()),
      )
    },
  )

  frame.render_to_screen(black, (edit pass) => {
    pass.camera = camera.view()
    pass.fill(pixel => land.color_at(pixel.position_2d(), air))
    pass.fill_with_alpha(
      :alpha,
      pixel => shadows.color_at(pixel.position_2d(), pixel.sample(shade, pixel.uv), tops, air),
    )
    draw_stones(edit pass, laid, air)
    pass.fill_with_alpha(:alpha, pixel => land.veil(pixel.position_2d(), air))
  })
}

fn draw_stones(edit pass: RenderPass, sprites: gpu.Buffer<stones.Sprite>, air: Air) {
  pass.draw_quads(
    sprites,
    :alpha,
    stone => stone.quad,
    (pixel, stone) => stone.color_at(pixel.position_2d(), air),
  )
}
