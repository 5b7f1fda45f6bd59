// Tries one pig's game on whatever a player or the physics might do to it.
import shading { vec2 }
import ./game { Game, at_stage, checked_frame, slip_out, spill_out }
import ./money/coins { Kind }
import ./shop { Stage }

// A drag can end far outside the window, and a frame can be of any length. `slip` stands for any
// freak of the physics that gets a coin out, however the pig is standing.
pub type Antic =
  | grab
  | grab_knife
  | fling(i8, i8)
  | lift
  | let_go
  | steer(Bool)
  | rattle(Bool)
  | knife
  | put_back(Kind)
  | mend
  | resize(u8)
  | slip(Kind)

pub fn perform(edit game: Game, antic: Antic) {
  match antic {
    :grab => game.handle(:press(game.pig.pose.at))
    :grab_knife => game.handle(:press(game.knife.pose(game.pig.pose).to_world(vec2(0, -85))))
    :fling(x, y) => game.handle(:drag(vec2(F32(x), F32(y)) * 8))
    :lift => game.handle(:lift)
    :let_go => game.handle(:let_go)
    :steer(is_left) => game.handle(:steer(if is_left { -1 } else { 1 }, true))
    :rattle(is_on) => game.handle(:rattle(is_on))
    :knife => game.handle(:toggle_knife)
    :put_back(kind) => game.handle(:put_back(kind))
    :mend => game.handle(:put_back_spares)
    :resize(width) => game.resize(F32(width) / 64 + 0.1)
    :slip(kind) => if game.heap.tally().of(kind) > 0 { slip_out(edit game, kind) }
  }
}

// ## A few antics in mid fling

type Antics = List<(Antic, u8)> where it.size <= 10

fn survive_a_fling(seed: Int, antics: [(Antic, u8)]) {
  var game = Game.new(seed)
  spill_out(edit game, [:penny, :quarter, :half])
  game.handle(:press(game.pig.pose.at))
  game.handle(:drag(vec2(125, -84)))
  for (antic, frame_ms) in antics {
    perform(edit game, antic)
    for _ in 0..6 { checked_frame(edit game, F32(frame_ms) / 1000) }
  }
}

test "no antics lose a coin, or push one through the china" (seed: u8, antics: Antics) {
  survive_a_fling(seed, antics)
}

test "a dime that's slammed against a lip of the slot stays out of the china" {
  survive_a_fling(8, [
    (:let_go, 3), (:grab, 12), (:grab_knife, 11), (:grab_knife, 12), (:put_back(:penny), 5),
    (:grab, 3),
  ])
}

test "a penny that has the whole heap flung on it stays out of the china" {
  survive_a_fling(10, [
    (:put_back(:dime), 29), (:fling(25, 0), 30), (:slip(:nickel), 27), (:put_back(:nickel), 15),
  ])
}

// ## Long antics, through a sale

table Frame | seconds: F32 {
  quick     | 0.007
  usual     | 0.017
  slow      | 0.05
  hidden    | 30
}

type Dimes = Size where it <= 13

fn survive(take game: Game, antics: [(Antic, Frame)]) {
  (stage, score) = (game.shop.stage, game.standing.score())
  for (antic, frame) in antics {
    perform(edit game, antic)
    for _ in 0..6 { checked_frame(edit game, frame.seconds) }
  }

  // Left alone but for the B key, it comes back to a sum that the coins in the heap can finish.
  game.handle(:let_go)
  deadline = game.time + 30.0
  while game.shop.stage != :shaking
      or game.standing.bank.verdict() is not :short(_)
      or not game.spill.is_still() {
    expect game.time < deadline
    game.handle(:put_back_spares)
    checked_frame(edit game, 0.05)
  }

  expect game.heap.tally()
    .can_make(game.standing.bank.price - game.spill.bound_for(:column).cents())

  // Nothing calls off a sale once the coins have been handed over, or changes its stars.
  if stage == :paying { expect game.standing.stars[0] == score }
}

// The antics take about ten seconds, so they run on through the stages that follow.
test "long antics, begun at any stage of a sale, lose no coin and never hang the game" (
  seed: u8,
  stage: Stage,
  spares: Dimes,
  antics: [(Antic, Frame); 48],
) {
  set_time_limit(2m)
  survive(at_stage(seed, stage, spares), antics)
}

// These left a penny and a nickel wedged in the slot, with two spare coins on their way to it.
test "the antics that once drove a wedged coin into the china" {
  antics: List<(Antic, Frame)> = [
    (:grab, :hidden), (:grab, :hidden), (:slip(:half), :hidden), (:knife, :slow), (:grab, :slow),
    (:grab, :slow), (:grab, :hidden), (:grab, :slow), (:grab, :quick), (:grab, :usual),
    (:mend, :slow), (:lift, :hidden), (:slip(:dime), :quick), (:knife, :slow), (:grab, :quick),
    (:grab, :slow), (:slip(:dime), :hidden), (:knife, :usual), (:grab, :quick), (:grab, :quick),
    (:grab, :quick), (:grab, :quick), (:grab, :quick), (:grab, :quick), (:grab, :hidden),
    (:grab, :hidden), (:fling(20, 0), :slow), (:grab_knife, :quick), (:steer(false), :usual),
    (:lift, :usual), (:rattle(false), :quick), (:fling(0, 0), :slow), (:lift, :slow),
    (:lift, :hidden), (:resize(0), :slow), (:slip(:half), :usual), (:grab_knife, :usual),
    (:slip(:quarter), :slow), (:steer(false), :hidden), (:knife, :hidden), (:grab_knife, :hidden),
    (:grab, :usual), (:grab, :quick), (:grab, :quick), (:grab, :quick), (:grab, :quick),
    (:fling(0, 0), :slow), (:grab, :hidden),
  ]
  survive(at_stage(88, :refilling, 13), antics)
}

test "a knife that's poked in as a coin slides out doesn't ram it through the china" {
  antics = List.filled(14, (Antic.knife, Frame.hidden)) + List.filled(34, (Antic.grab, Frame.quick))
  survive(at_stage(0, :shaking, 2), antics)
}
