// Draws a frame, from the back of the shop to the front.
import browser
import gpu { Buffer }
import graphics { Frame, RenderPass, Texture }
import shading { black, transparent }
import ../game { Game }
import ../grown_up { GrownUp }
import ../news { News }
import ./cast
import ./coin_art { Sprite }
import ./fittings
import ./glove_art
import ./paint { Paint }
import ./room

pub fn draw(canvas: HTMLCanvasElement, game: Game, grown_up: GrownUp?, news: News?) {
  var frame = Frame.new(canvas)
  blur = game.layout.view.size.y / F32(frame.height)

  // The shop is drawn first by itself, so that it can be seen through the pig.
  backdrop = frame.render_to_texture(frame.width, frame.height, transparent, (edit pass) => {
    pass.camera = game.layout.view
    draw_room(edit pass, game, blur)
    draw_child(edit pass, game, blur)
    draw_toys(edit pass, game, blur)
  })

  frame.render_to_screen(black, (edit pass) => {
    pass.camera = game.layout.view
    pass.fill(pixel => pixel.sample(backdrop, pixel.uv).rgb())
    draw_pig(edit pass, game, backdrop, blur)
    draw_knife(edit pass, game, blur)
    draw_coins(edit pass, cast.coins_outside(game), blur)
    draw_confetti(edit pass, game, news)
    if grown_up is some(playing) { draw_glove(edit pass, playing, blur) }
  })
}

fn draw_room(edit pass: RenderPass, game: Game, blur: F32) {
  (layout, time, pig) = (game.layout, F32(game.time), cast.pig(game))
  var stars: [F32; 6] = [0; 6]
  for place, count in game.standing.stars { stars[place] = F32(count) }
  pass.fill(pixel => {
    at = pixel.position_2d()
    var paint = Paint { blur, color: room.color_at(at, layout, time, blur).opaque() }
    fittings.add_all(edit paint, at, layout, stars)
    paint.color.rgb() * (1 - pig.shadow_at(at))
  })
}

fn draw_child(edit pass: RenderPass, game: Game, blur: F32) {
  time = F32(game.time)
  pass.draw_quads(
    Buffer.of([cast.child(game)]),
    :premultiplied,
    child => child.quad(),
    (pixel, child) => child.color_at(pixel.position_2d(), time, blur),
  )
}

fn draw_toys(edit pass: RenderPass, game: Game, blur: F32) {
  time = F32(game.time)
  pass.draw_quads(
    Buffer.of(cast.toys(game)),
    :premultiplied,
    toy => toy.quad(),
    (pixel, toy) => toy.color_at(pixel.position_2d(), time, blur),
  )
}

fn draw_pig(edit pass: RenderPass, game: Game, backdrop: Texture, blur: F32) {
  (pigs, layout) = (Buffer.of([cast.pig(game)]), game.layout)
  pass.draw_quads(
    pigs,
    :premultiplied,
    pig => pig.quad(),
    (pixel, pig) => pig.back_at(pixel.position_2d(), backdrop, layout),
  )
  draw_coins(edit pass, cast.coins_inside(game), blur)
  pass.draw_quads(
    pigs,
    :premultiplied,
    pig => pig.quad(),
    (pixel, pig) => pig.front_at(pixel.position_2d(), blur),
  )
}

fn draw_knife(edit pass: RenderPass, game: Game, blur: F32) {
  pass.draw_quads(
    Buffer.of([cast.knife(game)]),
    :premultiplied,
    knife => knife.quad(),
    (pixel, knife) => knife.color_at(pixel.position_2d(), blur),
  )
}

fn draw_coins(edit pass: RenderPass, coins: [Sprite], blur: F32) {
  pass.draw_quads(
    Buffer.of(coins),
    :premultiplied,
    coin => coin.quad(),
    (pixel, coin) => coin.color_at(pixel.position_2d(), blur),
  )
}

fn draw_confetti(edit pass: RenderPass, game: Game, news: News?) {
  scraps = Buffer.of(cast.scraps(game) + cast.party(game, news))
  pass.draw_quads(scraps, :alpha, scrap => scrap.quad, (_, scrap) => scrap.color.opaque())
}

fn draw_glove(edit pass: RenderPass, grown_up: GrownUp, blur: F32) {
  pass.draw_quads(
    Buffer.of([glove_art.Look { at: grown_up.finger, is_pressing: grown_up.is_pressing }]),
    :premultiplied,
    glove => glove.quad(),
    (pixel, glove) => glove.color_at(pixel.position_2d(), blur),
  )
}
