// What the player asks for. Handlers queue it here as cues, and frames.stet plays them.
import browser
import ./celebration
import ./game { Input }
import ./money/breed { Breed }
import ./player { Player }
import ./saving
import ./screen
import ./sound

pub type Cue = input(Input) | start_show | choose(Breed) | start_over

pub var player = Player()
var cues: List<Cue> = []

pub fn take_cues() -> List<Cue> { replace(edit @cues, []) }

// The start of a gesture. If it was aimed at an outdated picture, it only brings that up to date.
pub fn send(input: Input) {
  catch_up()
  @player.make_move()
  sound.wake()
  if not saving.is_outdated { @cues.push(:input(input)) }
}

// The rest of a gesture means nothing once the grown-up has been given the pig.
pub fn carry_on(input: Input) {
  if not @player.is_watching { @cues.push(:input(input)) }
}

pub fn choose(breed: Breed) {
  catch_up()
  @player.set_watching(false)
  @cues.push(:choose(breed))
}

// The player is a newcomer again, too.
pub fn start_over() {
  @player = Player()
  @cues.push(:start_over)
  saving.erase()
}

// ## Shows

pub fn toggle_watching() {
  // Catching up ends a show, so this goes by what the player saw.
  wants_show = not @player.is_watching
  catch_up()
  @player.press_watch()
  sound.wake()
  set_show(wants_show)
}

fn set_show(is_on: Bool) {
  @player.set_watching(is_on)
  @cues.push(if is_on { :start_show } else { :input(:let_go) })
}

task show_a_newcomer {
  run while screen.has_gpu == true and @player.is_newcomer()

  await sleep(9s)
  set_show(true)
}

// ## Other tabs

// Call this when a save has been loaded, or taken up from another tab. No cue, show or news carries
// over into it.
pub fn begin_afresh() {
  @player = Player(has_played: saving.latest?.has_played else false)
  @cues = []
  celebration.dismiss()
}

fn catch_up() {
  if saving.catch_up() { begin_afresh() }
}

// A tab that's only open stays as it is, or it would complete a sale in the middle of another's
// cheer. The start of a press doesn't count here, since its click would then land on the new game.
task catch_up_when_used {
  loop {
    await Window.wait_for(["visibilitychange", "click", "keyup"])
    catch_up()
  }
}
