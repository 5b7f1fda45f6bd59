// The page's state. Handlers queue their inputs here, and the loop plays them and draws each frame.
import browser
import gpu
import graphics
import ./art/scene
import ./game { Game, Input }
import ./grown_up { GrownUp }
import ./layout { Layout }
import ./readout { Readout }
import ./sound

pub var has_gpu: Bool? = none
pub var layout = Layout.new(1.6)
pub var readout: Readout? = none
var inputs: List<Input> = []
pub var is_watching = false
pub var has_played = false

// Whatever the player begins takes the pig from the grown-up.
pub fn send(input: Input) {
  if @is_watching { toggle_watching() }
  @has_played = true
  sound.wake()
  @inputs.push(input)
}

// The rest of a gesture means nothing once the grown-up has been given the pig.
pub fn carry_on(input: Input) {
  if not @is_watching { @inputs.push(input) }
}

pub fn toggle_watching() {
  (@is_watching, @has_played) = (not @is_watching, true)
  sound.wake()
  @inputs.push(:let_go)
}

task show_a_newcomer {
  run while @has_gpu == true and not @has_played

  await sleep(9s)
  @is_watching = true
}

// A browser may take its GPU away, as after a long sleep, and then have none for a while.
task find_gpu {
  loop {
    @has_gpu = await gpu.start()
    if @has_gpu == true {
      await gpu.lost()
      @has_gpu = none
    }

    await sleep(2s)
  }
}

// The game is all on the CPU, so it goes on from where it was if the GPU is lost and found.
pub fn play(canvas: HTMLCanvasElement) {
  var game = Game.new(Random.below(1_000_000)), helper: GrownUp? = none
  var last_frame = await Window.next_frame()
  loop {
    now = await Window.next_frame()
    seconds = F32(now - last_frame) / 1000
    last_frame = now

    // The player can't see what they'd do without a GPU, so they only lose their hold on the pig.
    if @has_gpu != true {
      @inputs = [:let_go]
      continue
    }

    graphics.resize_to_display(canvas)
    game.resize(F32(max(canvas.width, 1)) / F32(max(canvas.height, 1)))

    // Any other input may have taken the pig out of the grown-up's hand, so they start afresh.
    if not @is_watching or not @inputs.is_empty() { helper = none }
    if @is_watching and helper is none { helper = GrownUp() }
    for input in replace(edit @inputs, []) { game.handle(input) }
    if edit helper is some(grown_up) {
      for input in grown_up.play(game, seconds) { game.handle(input) }
    }

    game.advance(seconds)
    for noise in game.take_noises() { sound.play(noise) }
    if @layout != game.layout { @layout = game.layout }
    latest = Readout.of(game)
    if @readout != latest { @readout = latest }
    scene.draw(canvas, game, helper)
  }
}
