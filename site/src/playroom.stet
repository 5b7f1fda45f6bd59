// The player's game, and the show that the grown-up gives on a copy of it.
import ./game { Game, Input, Noise }
import ./grown_up { GrownUp }

data Show { game: Game, grown_up: GrownUp }

pub type Playroom { own: Game, show: Show? = none }

pub fn Playroom.new(own: Game) -> Playroom { Playroom { own } }

// The game that's drawn and put into words.
pub fn Playroom.shown(self) -> read Game {
  claim identical(result, if @show is some(show) { show.game } else { @own })

  if @show is some(show) { show.game } else { @own }
}

pub fn Playroom.grown_up(self) -> GrownUp? { @show?.grown_up }

// The pig may have been picked up or let go, and nothing else differs.
spec fn is_as_left(game: Game, left: Game) -> Bool {
  game.bank == left.bank
    and identical(game.shop, left.shop)
    and identical(game.heap, left.heap)
    and identical(game.spill, left.spill)
}

pub fn Playroom.resize(edit self, aspect: F32) {
  claim is_as_left(@own, old @own) and identical(@own.knife, old @own.knife)
  claim (@show is none) == (old @show is none)

  @own.resize(aspect)
  if edit @show is some(show) { show.game.resize(aspect) }
}

pub fn Playroom.start_show(edit self) {
  claim is_as_left(@own, old @own) and @own.knife.is_poked == old @own.knife.is_poked
  claim @show is some(show) and identical(show.game, @own)

  @own.handle(:let_go)
  @show = Show { game: @own, grown_up: GrownUp() }
}

// Any input from the player ends a show.
pub fn Playroom.handle(edit self, input: Input) {
  claim @show is none

  // The player was looking at the grown-up's coins, so this moves none of their own.
  claim if old @show is not none { is_as_left(@own, old @own) }

  show = @show.take() else return @own.handle(input)
  match input {
    :put_back(_) | :put_back_spares => {}

    // The player's own pig and knife may be somewhere else than the ones that they aimed at.
    :press(at) => if show.game.part_at(at) is some(part) { @own.grab(part, at) }
    else => @own.handle(input)
  }
}

// Moves on by one frame's time, and returns the noises that were made.
pub fn Playroom.advance(edit self, seconds: F32) -> List<Noise> {
  // Nothing that the grown-up does changes the player's game, which waits.
  claim if old @show is not none { identical(@own, old @own) }
  claim (@show is none) == (old @show is none)

  if edit @show is some(show) {
    for input in show.grown_up.play(show.game, seconds) { show.game.handle(input) }
    show.game.advance(seconds)
    return show.game.take_noises()
  }

  @own.advance(seconds)
  @own.take_noises()
}
