// The page's state. Handlers queue their inputs here, and the loop plays them and draws each frame.
import browser
import gpu
import graphics
import ./art/scene
import ./game { Input }
import ./layout { Layout }
import ./playroom { Playroom }
import ./readout { Readout }
import ./sound

type Cue = input(Input) | start_show

pub var has_gpu: Bool? = none
pub var layout = Layout.new(1.6)
pub var readout: Readout? = none
var cues: List<Cue> = []
pub var is_watching = false
pub var has_played = false

// Whatever the player begins ends a show.
pub fn send(input: Input) {
  (@is_watching, @has_played) = (false, true)
  sound.wake()
  @cues.push(:input(input))
}

// The rest of a gesture means nothing once the grown-up has been given the pig.
pub fn carry_on(input: Input) {
  if not @is_watching { @cues.push(:input(input)) }
}

pub fn toggle_watching() {
  if @is_watching { return send(:let_go) }
  @has_played = true
  sound.wake()
  start_show()
}

fn start_show() {
  @is_watching = true
  @cues.push(:start_show)
}

task show_a_newcomer {
  run while @has_gpu == true and not @has_played

  await sleep(9s)
  start_show()
}

// A browser may take its GPU away, as after a long sleep, and then have none for a while.
task find_gpu {
  loop {
    @has_gpu = await gpu.start()
    if @has_gpu == true {
      await gpu.lost()
      @has_gpu = none
    }

    await sleep(2s)
  }
}

// The game is all on the CPU, so it goes on from where it was if the GPU is lost and found.
pub fn play(canvas: HTMLCanvasElement) {
  var room = Playroom(Random.below(1_000_000))
  var last_frame = await Window.next_frame()
  loop {
    now = await Window.next_frame()
    seconds = F32(now - last_frame) / 1000
    last_frame = now

    // The player can't see what they'd do without a GPU, so they only lose their hold on the pig.
    // A show that they leave alone goes on afterwards.
    if @has_gpu != true {
      if not @is_watching { @cues = [:input(:let_go)] }
      if @is_watching and not @cues.is_empty() { @cues = [:start_show] }
      continue
    }

    graphics.resize_to_display(canvas)
    room.resize(F32(max(canvas.width, 1)) / F32(max(canvas.height, 1)))
    for cue in replace(edit @cues, []) {
      match cue {
        :input(input) => room.handle(input)
        :start_show => room.start_show()
      }
    }

    for noise in room.advance(seconds) { sound.play(noise) }
    game = room.shown()
    if @layout != game.layout { @layout = game.layout }
    latest = Readout.of(game)
    if @readout != latest { @readout = latest }
    scene.draw(canvas, game, room.grown_up())
  }
}
