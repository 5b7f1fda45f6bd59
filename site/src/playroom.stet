// The player's game, and the show that the grown-up gives.
import ./game { Game, Input, Noise }
import ./grown_up { GrownUp }

pub type Playroom { pub readonly own: Game, pub readonly grown_up: GrownUp? = none }

pub fn Playroom.new(own: Game) -> Playroom { Playroom { own } }

// The game that's drawn and put into words.
pub fn Playroom.shown(self) -> read Game { @own }

pub fn Playroom.resize(edit self, aspect: F32) { @own.resize(aspect) }

pub fn Playroom.start_show(edit self) {
  @own.handle(:let_go)
  @grown_up = GrownUp()
}

// Any input from the player ends a show.
pub fn Playroom.handle(edit self, input: Input) {
  // The player was looking at the grown-up's coins, so this moves none of their own.
  claim if old @grown_up is not none { @own.bank == old @own.bank }

  @grown_up = none
  @own.handle(input)
}

// Moves on by one frame's time, and returns the noises that were made.
pub fn Playroom.advance(edit self, seconds: F32) -> List<Noise> {
  // Nothing that the grown-up does changes the player's game, which waits.
  claim if old @grown_up is not none { identical(@own, old @own) }

  if edit @grown_up is some(grown_up) {
    for input in grown_up.play(@own, seconds) { @own.handle(input) }
  }

  @own.advance(seconds)
  @own.take_noises()
}
