// The loop that owns the games. Each frame plays the cues, moves on, saves and is drawn.
import browser
import ./celebration
import ./playroom { Playroom }
import ./save { Save }
import ./saving
import ./screen
import ./session
import ./sound

// The game is all on the CPU, so it goes on from where it was if the GPU is lost and found.
pub fn play(canvas: HTMLCanvasElement) {
  saving.load()
  session.begin_afresh()
  var room = resumed()
  var last_frame = await Window.next_frame()
  loop {
    now = await Window.next_frame()
    seconds = F32(now - last_frame) / 1000
    last_frame = now
    if saving.is_outdated { room = resumed() }
    can_see = screen.has_gpu == true
    play_cues(edit room, can_see)
    if can_see {
      room.resize(screen.fit(canvas))
      for noise in room.advance(seconds) { sound.play(noise) }
    }

    keep(room)
    if can_see {
      screen.show(canvas, room.shown(), room.grown_up(), celebration.news)
    }
  }
}

fn new_seed() -> Int { Random.below(1_000_000) }

fn resumed() -> Playroom {
  saved = saving.resume() else return Playroom(new_seed())
  Playroom.resumed(saved.progress, new_seed())
}

// The player can't see what they'd do without a GPU, so they only lose their hold on the pig. A
// show that they leave alone goes on afterwards.
fn play_cues(edit room: Playroom, can_see: Bool) {
  if not can_see { session.carry_on(:let_go) }
  for cue in session.take_cues() {
    match cue {
      :input(input) => room.handle(if can_see { input } else { :let_go })
      :start_show => room.start_show()
      :choose(breed) => room.choose(breed)
      :start_over => room = Playroom(new_seed())
    }
  }
}

// Saves the game and gives its news. A tab in which nothing changes saves nothing.
fn keep(room: Playroom) {
  now = Save { progress: room.progress(), has_played: session.player.has_played }
  if saving.latest == now { return }
  before = saving.latest?.progress
  saving.write(now)
  if saving.is_outdated {
    session.begin_afresh()
  } else if before is some(earlier) {
    celebration.announce_any_news(earlier, now.progress)
  }
}
