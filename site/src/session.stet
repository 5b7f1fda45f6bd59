// The page's state. Handlers queue their inputs here, and the loop plays them and draws each frame.
import browser
import gpu
import graphics
import storage
import ./art/scene
import ./game { Input }
import ./layout { Layout }
import ./money/breed { Breed }
import ./news { News }
import ./playroom { Playroom }
import ./readout { Readout }
import ./save { Save }
import ./sound

type Cue = input(Input) | start_show | choose(Breed) | start_over

pub var has_gpu: Bool? = none
pub var layout = Layout.new(1.6)
pub var readout: Readout? = none
pub var news: News? = none
var cues: List<Cue> = []
pub var is_watching = false
var has_played = false
var has_pressed_watch = false
pub live is_newcomer = not @has_played and not @has_pressed_watch

const save_key = "game"
live stored = storage.slot<Save?>(save_key, none, shows_notice: false)
pub live cannot_save = @stored.has_failed

// This tab's own game, as it was loaded or last saved. Another tab's saves aren't taken in.
var kept: Save? = none
pub live progress = @kept?.progress

// Whatever the player begins ends a show.
pub fn send(input: Input) {
  (@is_watching, @has_played) = (false, true)
  sound.wake()
  @cues.push(:input(input))
}

// The rest of a gesture means nothing once the grown-up has been given the pig.
pub fn carry_on(input: Input) {
  if not @is_watching { @cues.push(:input(input)) }
}

pub fn choose(breed: Breed) {
  @is_watching = false
  @cues.push(:choose(breed))
}

pub fn dismiss_news() { @news = none }

// The player is a newcomer again, too.
pub fn start_over() {
  (@is_watching, @has_played, @has_pressed_watch) = (false, false, false)
  @cues.push(:start_over)

  // The old game goes even if the new one can't be saved, and so do the slot's own copies of it.
  for name in Storage.keys(:local) {
    if name == save_key or name.starts_with("{save_key}.") { _ = Storage.set(:local, name, none) }
  }
}

// To watch isn't to play, so this leaves nothing to save.
pub fn toggle_watching() {
  @has_pressed_watch = true
  sound.wake()
  if not @is_watching { return start_show() }
  @is_watching = false
  @cues.push(:input(:let_go))
}

fn start_show() {
  @is_watching = true
  @cues.push(:start_show)
}

task show_a_newcomer {
  run while @has_gpu == true and @is_newcomer

  await sleep(9s)
  start_show()
}

// A browser may take its GPU away, as after a long sleep, and then have none for a while.
task find_gpu {
  loop {
    @has_gpu = await gpu.start()
    if @has_gpu == true {
      await gpu.lost()
      @has_gpu = none
    }

    await sleep(2s)
  }
}

fn new_seed() -> Int { Random.below(1_000_000) }

fn load() -> Playroom {
  if @stored.value is some(found) and found.is_believable() { @kept = found }
  save = @kept else return Playroom(new_seed())
  @has_played = @has_played or save.has_played
  Playroom.resumed(save.progress, new_seed())
}

// Each frame's game is saved, and its news given, before it's shown. A tab in which nothing changes
// saves nothing.
fn keep(room: Playroom) {
  latest = Save { progress: room.progress(), has_played: @has_played }
  if @kept == latest { return }
  if @kept is some(before) and News.between(before.progress, latest.progress) is some(news) {
    @news = news
    sound.play(:fanfare)
  }

  @kept = latest
  @stored.set(latest)
}

// The game is all on the CPU, so it goes on from where it was if the GPU is lost and found.
pub fn play(canvas: HTMLCanvasElement) {
  var room = load()
  var last_frame = await Window.next_frame()
  loop {
    now = await Window.next_frame()
    seconds = F32(now - last_frame) / 1000
    last_frame = now

    // The player can't see what they'd do without a GPU, so they only lose their hold on the pig.
    // A show that they leave alone goes on afterwards.
    can_see = @has_gpu == true
    if not can_see and not @is_watching { @cues.push(:input(:let_go)) }
    for cue in replace(edit @cues, []) {
      match cue {
        :input(input) => room.handle(if can_see { input } else { :let_go })
        :start_show => room.start_show()
        :choose(breed) => room.choose(breed)
        :start_over => room = Playroom(new_seed())
      }
    }

    if not can_see {
      keep(room)
      continue
    }

    graphics.resize_to_display(canvas)
    room.resize(F32(max(canvas.width, 1)) / F32(max(canvas.height, 1)))
    for noise in room.advance(seconds) { sound.play(noise) }
    keep(room)
    game = room.shown()
    if @layout != game.layout { @layout = game.layout }
    latest = Readout.of(game)
    if @readout != latest { @readout = latest }
    scene.draw(canvas, game, room.grown_up(), @news)
  }
}
