// The page's state. Handlers queue their inputs here, and the loop plays them and draws each frame.
import browser
import gpu
import graphics
import json
import storage
import ./art/cast { Foreground }
import ./art/scene
import ./game { Input }
import ./layout { Layout }
import ./money/breed { Breed }
import ./news { News }
import ./playroom { Playroom }
import ./readout { Readout }
import ./save { Save }
import ./sound

type Cue = input(Input) | start_show | choose(Breed) | start_over | resume

pub var has_gpu: Bool? = none
pub var layout = Layout.new(1.6)
pub var readout: Readout? = none
pub var foreground: Foreground? = none
pub var news: News? = none
var cues: List<Cue> = []
pub var is_watching = false
var has_played = false
var has_pressed_watch = false
pub live is_newcomer = not @has_played and not @has_pressed_watch

const save_key = "game"
live stored = storage.slot<Save?>(save_key, none, shows_notice: false)
pub live cannot_save = @stored.has_failed

// This tab's own game, as it was last loaded or handed over for saving.
var kept: Save? = none
pub live progress = @kept?.progress

// What the browser had stored when this tab last read or wrote it.
var known_text: Text? = none

// The picture is of a game that another tab's has replaced, until the next frame.
live is_outdated = @cues.has(:resume)

// Whatever the player begins ends a show.
pub fn send(input: Input) {
  catch_up()
  (@is_watching, @has_played) = (false, true)
  sound.wake()
  if not @is_outdated { @cues.push(:input(input)) }
}

// The rest of a gesture means nothing once the grown-up has been given the pig.
pub fn carry_on(input: Input) {
  if not @is_watching { @cues.push(:input(input)) }
}

pub fn choose(breed: Breed) {
  catch_up()
  @is_watching = false
  @cues.push(:choose(breed))
}

pub fn dismiss_news() { @news = none }

// The player is a newcomer again, too.
pub fn start_over() {
  (@is_watching, @has_played, @has_pressed_watch) = (false, false, false)
  @cues.push(:start_over)

  // The old game goes even if the new one can't be saved, and so do the slot's own copies of it.
  if Storage.set(:local, save_key, none) { @known_text = none }
  for name in Storage.keys(:local) {
    if name.starts_with("{save_key}.") { _ = Storage.set(:local, name, none) }
  }
}

// To watch isn't to play, so this leaves nothing to save.
pub fn toggle_watching() {
  was_watching = @is_watching
  catch_up()
  @has_pressed_watch = true
  sound.wake()
  if not was_watching { return start_show() }
  @is_watching = false
  @cues.push(:input(:let_go))
}

fn start_show() {
  @is_watching = true
  @cues.push(:start_show)
}

task show_a_newcomer {
  run while @has_gpu == true and @is_newcomer

  await sleep(9s)
  start_show()
}

// A browser may take its GPU away, as after a long sleep, and then have none for a while.
task find_gpu {
  loop {
    @has_gpu = await gpu.start()
    if @has_gpu == true {
      await gpu.lost()
      @has_gpu = none
    }

    await sleep(2s)
  }
}

fn new_seed() -> Int { Random.below(1_000_000) }

// The slot isn't read, since it may have missed another tab's save, or hold one that failed.
fn stored_text() -> Text? { Storage.get(:local, save_key) }

// This is none if the save is missing or damaged.
fn read_save() -> Save? {
  @known_text = stored_text()
  found = try json.try_decode<Save>(try @known_text)
  if found.is_believable() { found } else { none }
}

fn resumed() -> Playroom {
  save = @kept else return Playroom(new_seed())
  Playroom.resumed(save.progress, new_seed())
}

// A browser that blocks its storage also shows it as empty, but won't let a key be removed.
fn is_storage_blocked() -> Bool { not Storage.set(:local, "{save_key}.probe", none) }

// Takes up a different game that another tab has saved. If the save has gone, that tab started over
// and couldn't save the new game. A damaged save is no game, so this tab's own goes on.
fn catch_up() {
  text = stored_text()
  if text == @known_text or (text is none and is_storage_blocked()) { return }
  save = read_save()
  if text is not none and (save is none or save?.progress == @progress) { return }
  (@kept, @news, @cues) = (save, none, [:resume])
  (@is_watching, @has_played, @has_pressed_watch) = (false, save?.has_played else false, false)
}

// A tab that's only open stays as it is, or it would complete a sale in the middle of another's
// cheer. The start of a press doesn't count here, since its click would then land on the new game.
task catch_up_when_used {
  loop {
    await Window.wait_for(["visibilitychange", "click", "keyup"])
    catch_up()
  }
}

// Each frame's game is saved, and its news given, before it's shown. A tab in which nothing changes
// saves nothing, and nor does one that's behind.
fn keep(room: Playroom) {
  latest = Save { progress: room.progress(), has_played: @has_played }
  if @kept == latest { return }
  catch_up()
  if @is_outdated { return }
  if @kept is some(before) and News.between(before.progress, latest.progress) is some(news) {
    @news = news
    sound.play(:fanfare)
  }

  @kept = latest
  @stored.set(latest)
  if not @cannot_save { @known_text = stored_text() }
}

// The game is all on the CPU, so it goes on from where it was if the GPU is lost and found.
pub fn play(canvas: HTMLCanvasElement) {
  @kept = read_save()
  @has_played = @kept?.has_played else false
  var room = resumed()
  var last_frame = await Window.next_frame()
  loop {
    now = await Window.next_frame()
    seconds = F32(now - last_frame) / 1000
    last_frame = now

    // The player can't see what they'd do without a GPU, so they only lose their hold on the pig.
    // A show that they leave alone goes on afterwards.
    can_see = @has_gpu == true
    if not can_see and not @is_watching { @cues.push(:input(:let_go)) }
    for cue in replace(edit @cues, []) {
      match cue {
        :input(input) => room.handle(if can_see { input } else { :let_go })
        :start_show => room.start_show()
        :choose(breed) => room.choose(breed)
        :start_over => room = Playroom(new_seed())
        :resume => room = resumed()
      }
    }

    if not can_see {
      keep(room)
      continue
    }

    graphics.resize_to_display(canvas)
    room.resize(F32(max(canvas.width, 1)) / F32(max(canvas.height, 1)))
    for noise in room.advance(seconds) { sound.play(noise) }
    keep(room)
    game = room.shown()
    if @layout != game.layout { @layout = game.layout }
    latest = Readout.of(game)
    if @readout != latest { @readout = latest }
    @foreground = Foreground.of(game)
    scene.draw(canvas, game, room.grown_up(), @news)
  }
}
