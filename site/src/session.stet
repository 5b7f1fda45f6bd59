// The page's state. Handlers queue their inputs here, and the loop plays them and draws each frame.
import browser
import gpu
import graphics
import ./art/cast { Foreground }
import ./art/scene
import ./game { Input }
import ./layout { Layout }
import ./money/breed { Breed }
import ./news { News }
import ./playroom { Playroom }
import ./readout { Readout }
import ./save { Save }
import ./saving
import ./sound

type Cue = input(Input) | start_show | choose(Breed) | start_over

pub var has_gpu: Bool? = none
pub var layout = Layout.new(1.6)
pub var readout: Readout? = none
pub var foreground: Foreground? = none
pub var news: News? = none
var cues: List<Cue> = []
pub var is_watching = false
var has_played = false
var has_pressed_watch = false
pub live is_newcomer = not @has_played and not @has_pressed_watch

// Whatever the player begins ends a show.
pub fn send(input: Input) {
  catch_up()
  (@is_watching, @has_played) = (false, true)
  sound.wake()
  if not saving.is_outdated { @cues.push(:input(input)) }
}

// The rest of a gesture means nothing once the grown-up has been given the pig.
pub fn carry_on(input: Input) {
  if not @is_watching { @cues.push(:input(input)) }
}

pub fn choose(breed: Breed) {
  catch_up()
  @is_watching = false
  @cues.push(:choose(breed))
}

pub fn dismiss_news() { @news = none }

// The player is a newcomer again, too.
pub fn start_over() {
  (@is_watching, @has_played, @has_pressed_watch) = (false, false, false)
  @cues.push(:start_over)
  saving.erase()
}

// To watch isn't to play, so this leaves nothing to save.
pub fn toggle_watching() {
  was_watching = @is_watching
  catch_up()
  @has_pressed_watch = true
  sound.wake()
  if not was_watching { return start_show() }
  @is_watching = false
  @cues.push(:input(:let_go))
}

fn start_show() {
  @is_watching = true
  @cues.push(:start_show)
}

task show_a_newcomer {
  run while @has_gpu == true and @is_newcomer

  await sleep(9s)
  start_show()
}

// A browser may take its GPU away, as after a long sleep, and then have none for a while.
task find_gpu {
  loop {
    @has_gpu = await gpu.start()
    if @has_gpu == true {
      await gpu.lost()
      @has_gpu = none
    }

    await sleep(2s)
  }
}

fn new_seed() -> Int { Random.below(1_000_000) }

fn resumed() -> Playroom {
  saved = saving.resume() else return Playroom(new_seed())
  Playroom.resumed(saved.progress, new_seed())
}

fn catch_up() {
  if saving.catch_up() { leave_outdated_game() }
}

// Nothing that was under way carries over into another tab's game.
fn leave_outdated_game() {
  (@news, @cues) = (none, [])
  (@is_watching, @has_pressed_watch) = (false, false)
  @has_played = saving.latest?.has_played else false
}

// A tab that's only open stays as it is, or it would complete a sale in the middle of another's
// cheer. The start of a press doesn't count here, since its click would then land on the new game.
task catch_up_when_used {
  loop {
    await Window.wait_for(["visibilitychange", "click", "keyup"])
    catch_up()
  }
}

// Each frame's game is saved, and its news given, before it's shown. A tab in which nothing changes
// saves nothing.
fn keep(room: Playroom) {
  now = Save { progress: room.progress(), has_played: @has_played }
  if saving.latest == now { return }
  before = saving.latest?.progress
  saving.write(now)
  if saving.is_outdated { return leave_outdated_game() }
  if before is some(earlier) and News.between(earlier, now.progress) is some(news) {
    @news = news
    sound.play(:fanfare)
  }
}

// The game is all on the CPU, so it goes on from where it was if the GPU is lost and found.
pub fn play(canvas: HTMLCanvasElement) {
  saving.load()
  @has_played = saving.latest?.has_played else false
  var room = resumed()
  var last_frame = await Window.next_frame()
  loop {
    now = await Window.next_frame()
    seconds = F32(now - last_frame) / 1000
    last_frame = now
    if saving.is_outdated { room = resumed() }

    // The player can't see what they'd do without a GPU, so they only lose their hold on the pig.
    // A show that they leave alone goes on afterwards.
    can_see = @has_gpu == true
    if not can_see and not @is_watching { @cues.push(:input(:let_go)) }
    for cue in replace(edit @cues, []) {
      match cue {
        :input(input) => room.handle(if can_see { input } else { :let_go })
        :start_show => room.start_show()
        :choose(breed) => room.choose(breed)
        :start_over => room = Playroom(new_seed())
      }
    }

    if not can_see {
      keep(room)
      continue
    }

    graphics.resize_to_display(canvas)
    room.resize(F32(max(canvas.width, 1)) / F32(max(canvas.height, 1)))
    for noise in room.advance(seconds) { sound.play(noise) }
    keep(room)
    game = room.shown()
    if @layout != game.layout { @layout = game.layout }
    latest = Readout.of(game)
    if @readout != latest { @readout = latest }
    @foreground = Foreground.of(game)
    scene.draw(canvas, game, room.grown_up(), @news)
  }
}
