// Draws the world, from far to near.
import browser
import graphics { Frame }
import shading { black }
import ../life/world { World }
import ./air { Air }
import ./camera { Camera }
import ./land

pub fn draw(world: World, camera: Camera, canvas: HTMLCanvasElement) {
  frame = Frame.new(canvas)
  air = Air(world.time, camera.view().size.x / F32(frame.width))
  frame.render_to_screen(black, (edit pass) => {
    pass.camera = camera.view()
    pass.fill(pixel => land.color_at(pixel.position_2d(), air))
    pass.fill_with_alpha(:alpha, pixel => land.veil(pixel.position_2d(), air))
  })
}
