// The page's state. Handlers queue their inputs here, and the loop plays them and draws each frame.
import browser
import gpu
import graphics
import ./art/scene
import ./game { Game, Input }
import ./layout { Layout }
import ./readout { Readout }

pub var has_gpu: Bool? = none
pub var stage = Layout.new(1.6)
pub var readout: Readout? = none
var inputs: List<Input> = []

pub fn send(input: Input) { @inputs.push(input) }

// A browser may take its GPU away, as after a long sleep, and then have none for a while.
task find_gpu {
  loop {
    @has_gpu = await gpu.start()
    if @has_gpu == true {
      await gpu.lost()
      @has_gpu = none
    }

    await sleep(2s)
  }
}

// The game is all on the CPU, so it goes on from where it was if the GPU is lost and found.
pub fn play(canvas: HTMLCanvasElement) {
  var game = Game.new(Random.below(1_000_000))
  var last_frame = await Window.next_frame()
  loop {
    now = await Window.next_frame()
    seconds = F32(now - last_frame) / 1000
    last_frame = now
    if @has_gpu != true { continue }
    graphics.resize_to_display(canvas)
    game.resize(F32(max(canvas.width, 1)) / F32(max(canvas.height, 1)))
    for input in replace(edit @inputs, []) { game.handle(input) }
    game.advance(seconds)
    if @stage != game.layout { @stage = game.layout }
    latest = Readout.of(game)
    if @readout != latest { @readout = latest }
    scene.draw(canvas, game)
  }
}
