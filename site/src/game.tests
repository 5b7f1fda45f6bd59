import shading { vec2 }
import ./money/bank { savings }

// Takes a step, and expects the coins that can be seen to be the ones that the bank has counted.
pub fn checked_step(edit game: Game) {
  game.step()
  expect game.heap.tally().plus(game.spill.bound_for(:pig)) == game.bank.inside
  expect game.spill.bound_for(:column) == game.bank.counter
  expect game.heap.coins.size + game.spill.coins.size == savings.size()
}

pub fn run_for(edit game: Game, seconds: F32) {
  for _ in 0..(seconds * 240).to_int_clamped() { checked_step(edit game) }
}

// Shakes the pig upside down until `is_done`, which has to happen within a minute.
fn shake_until(edit game: Game, is_done: fn(Game) -> Bool) {
  game.handle(:press(game.pig.pose.at))
  from = game.pig.pose.at
  for tick in 0..60 * 240 {
    if is_done(game) { break }
    time = F32(tick) / 240
    game.handle(:drag(from + vec2(130 + (time * 4).sin() * 12, (time * 22).sin() * 18)))
    checked_step(edit game)
  }

  game.handle(:let_go)
  expect is_done(game)
}

test "a press beside the pig doesn't pick it up" {
  var game = Game.new(1)
  game.handle(:press(vec2(250, -84)))
  game.handle(:drag(vec2(380, -84)))
  run_for(edit game, 0.5)
  expect game.pig.pose.angle == 0
}

test "shaken coins reach the counter, and can be put back" {
  var game = Game.new(1)
  shake_until(edit game, it => it.bank.counter.cents() > it.bank.price)
  run_for(edit game, 2)
  for kind in savings.kinds() { game.handle(:put_back(kind)) }
  run_for(edit game, 2)
  expect game.heap.tally() == savings
}
