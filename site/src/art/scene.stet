// Draws a frame, from the back of the shop to the front.
import browser
import graphics { Frame }
import shading { black }
import ../layout { Layout }
import ./room

pub fn draw(canvas: HTMLCanvasElement, layout: Layout, time: F32) {
  frame = Frame.new(canvas)
  blur = layout.view.size.y / F32(frame.height)
  frame.render_to_screen(black, (edit pass) => {
    pass.camera = layout.view
    pass.fill(pixel => room.color_at(pixel.position_2d(), layout, time, blur))
  })
}
