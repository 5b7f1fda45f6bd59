// The player's game with each pig, and the show that the grown-up gives on a copy of the current
// one.
import ./game { Game, Input, Noise }
import ./grown_up { GrownUp }
import ./money/breed { Breed, one_for_each }
import ./progress { Progress, Standing }
import ./shop { Shop, Toy }

data Show { game: Game, grown_up: GrownUp }

pub type Playroom { games: [Game; 4], current: Breed = :pink, show: Show? = none }
  // Each pig plays with its own coins, and a locked one is never played.
  claim every breed: Breed { @games[Int(breed)].standing.bank.breed == breed }
  claim every breed: Breed {
    Int(breed) >= Int(@current) or @games[Int(breed)].standing.has_met_goal()
  }

pub fn Playroom.new(seed: Int) -> Playroom {
  claim result.current == :pink and result.show is none
  claim every game in result.games {
    bank = game.standing.bank
    bank.inside == bank.breed.savings
      and game.standing == Standing { bank, toy: :ball, stars: [0; 6], put_backs: 0 }
      and identical(game.shop, Shop())
  }

  Playroom { games: one_for_each(breed => Game.new(seed + Int(breed), breed: breed)) }
}

pub fn Playroom.resumed(progress: Progress, seed: Int) -> Playroom {
  claim result.progress() == progress and result.show is none

  games = one_for_each(breed => Game.resumed(progress.of(breed), seed + Int(breed)))
  Playroom { games, current: progress.current }
}

// It's always the player's own, and never a show's.
pub fn Playroom.progress(self) -> Progress {
  claim never panics
  claim result.current == @current
  claim every breed: Breed { result.of(breed) == @games[Int(breed)].standing }

  Progress { current: @current, pigs: one_for_each(breed => @games[Int(breed)].standing) }
}

fn Playroom.own(self) -> edit Game { @games[Int(@current)] }

// The game that's drawn and put into words.
pub fn Playroom.shown(self) -> read Game {
  claim identical(result, if @show is some(show) { show.game } else { @own() })

  if @show is some(show) { show.game } else { @own() }
}

pub fn Playroom.grown_up(self) -> GrownUp? { @show?.grown_up }

// The pig may have been picked up or let go, and nothing else differs.
spec fn is_as_left(game: Game, left: Game) -> Bool {
  game.standing == left.standing
    and identical(game.shop, left.shop)
    and identical(game.heap, left.heap)
    and identical(game.spill, left.spill)
}

// The same pig is in play, and nothing at all has happened to the other three.
spec fn others_wait(room: Playroom, before: Playroom) -> Bool {
  room.current == before.current and every breed: Breed {
    breed == room.current or identical(room.games[Int(breed)], before.games[Int(breed)])
  }
}

spec fn keeps_stars(game: Game, before: Game) -> Bool {
  every toy: Toy {
    game.standing.stars[Int(toy)] >= before.standing.stars[Int(toy)]
  }
}

// Lets go of the pig and ends a show, and then switches to this pig if it's open.
pub fn Playroom.choose(edit self, breed: Breed) {
  claim @current == if old @progress().is_open(breed) { breed } else { old @current }
  claim @show is none and every at in 0..4 { is_as_left(@games[at], old @games[at]) }

  @handle(:let_go)
  if @progress().is_open(breed) { @current = breed }
}

// Only the games that can be seen are fitted to the window, so call this before each frame.
pub fn Playroom.resize(edit self, aspect: F32) {
  claim others_wait(self, old self)
  claim is_as_left(@own(), old @own()) and identical(@own().knife, old @own().knife)
  claim (@show is none) == (old @show is none)

  @own().resize(aspect)
  if edit @show is some(show) { show.game.resize(aspect) }
}

pub fn Playroom.start_show(edit self) {
  claim others_wait(self, old self)
  claim is_as_left(@own(), old @own()) and @own().knife.is_poked == old @own().knife.is_poked
  claim @show is some(show) and identical(show.game, @own())

  @own().handle(:let_go)
  @show = Show { game: @own(), grown_up: GrownUp() }
}

// Any input from the player ends a show.
pub fn Playroom.handle(edit self, input: Input) {
  claim others_wait(self, old self) and keeps_stars(@own(), old @own()) and @show is none

  // The player was looking at the grown-up's coins, so this changes nothing of their own.
  claim if old @show is not none { is_as_left(@own(), old @own()) }

  // Trying a toy again forgets no star, put-back or price, and it's the toy that was tapped.
  spec was = old @own()
  claim if input is :try_again(toy) {
    @own().standing.stars == was.standing.stars
      and @own().standing.put_backs == was.standing.put_backs
      and @own().standing.paid == was.standing.paid
      and @own().standing.toy
        == if old @show is none and was.can_try_again() { toy } else { was.standing.toy }
  }

  show = @show.take() else return @own().handle(input)
  match input {
    :put_back(_) | :put_back_spares | :try_again(_) => {}

    // The player's own pig and knife may be somewhere else than the ones that they aimed at.
    :press(at) => if show.game.part_at(at) is some(part) { @own().grab(part, at) }
    else => @own().handle(input)
  }
}

// Moves on by one frame's time, and returns the noises that were made.
pub fn Playroom.advance(edit self, seconds: F32) -> List<Noise> {
  claim others_wait(self, old self) and keeps_stars(@own(), old @own())

  // Nothing that the grown-up does changes the player's game, which waits.
  claim if old @show is not none { identical(@own(), old @own()) }
  claim (@show is none) == (old @show is none)

  if edit @show is some(show) {
    for input in show.grown_up.play(show.game, seconds) { show.game.handle(input) }
    show.game.advance(seconds)
    return show.game.take_noises()
  }

  @own().advance(seconds)
  @own().take_noises()
}
