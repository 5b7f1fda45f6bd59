// Draws a frame, from the back of the shop to the front.
import browser
import gpu { Buffer }
import graphics { Frame, RenderPass }
import shading { black, transparent, vec2 }
import ../game { Game }
import ../spill { Loose }
import ./coin_art { Sprite }
import ./knife_art
import ./pig_art
import ./room

pub fn draw(canvas: HTMLCanvasElement, game: Game) {
  var frame = Frame.new(canvas)
  (layout, time) = (game.layout, F32(game.time))
  blur = layout.view.size.y / F32(frame.height)
  pig = pig_art.Look { pose: game.pig.pose, gaze: vec2(1, 0), squint: 0 }

  // The room is drawn first by itself, so that it can be seen through the pig.
  backdrop = frame.render_to_texture(frame.width, frame.height, transparent, (edit pass) => {
    pass.camera = layout.view
    pass.fill(pixel => {
      at = pixel.position_2d()
      room.color_at(at, layout, time, blur) * (1 - pig.shadow_at(at))
    })
  })

  frame.render_to_screen(black, (edit pass) => {
    pass.camera = layout.view
    pass.fill(pixel => pixel.sample(backdrop, pixel.uv).rgb())
    pigs = Buffer.of([pig])
    pass.draw_quads(
      pigs,
      :premultiplied,
      look => look.quad(),
      (pixel, look) => look.back_at(pixel.position_2d(), backdrop, layout),
    )
    draw_coins(
      edit pass,
      game.heap.coins.map(coin => Sprite.new(coin.kind, game.pig.pose.carrying(coin.pose()))),
      blur,
    )
    pass.draw_quads(
      pigs,
      :premultiplied,
      look => look.quad(),
      (pixel, look) => look.front_at(pixel.position_2d(), blur),
    )
    pass.draw_quads(
      Buffer.of([knife_art.Look { pose: game.knife.pose(game.pig.pose), roll: game.knife.travel }]),
      :premultiplied,
      knife => knife.quad(),
      (pixel, knife) => knife.color_at(pixel.position_2d(), blur),
    )
    draw_coins(edit pass, game.spill.coins.map(loose_sprite), blur)
  })
}

fn loose_sprite(coin: Loose) -> Sprite {
  Sprite.new(coin.kind, coin.placing.pose, tumble: coin.placing.tumble, scale: coin.placing.scale)
}

fn draw_coins(edit pass: RenderPass, coins: [Sprite], blur: F32) {
  pass.draw_quads(
    Buffer.of(coins),
    :premultiplied,
    coin => coin.quad(),
    (pixel, coin) => coin.color_at(pixel.position_2d(), blur),
  )
}
