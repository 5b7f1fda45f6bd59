import shading { vec2 }
import ./money/bank { savings }

// Takes a step, and expects the coins that can be seen to be the ones that the bank has counted.
pub fn checked_step(edit game: Game) {
  game.step()
  expect game.heap.tally().plus(game.spill.bound_for(:pig)) == game.bank.inside
  expect game.spill.bound_for(:column) == game.bank.counter
  expect game.heap.coins.size + game.spill.coins.size == savings.size()
}

pub fn run_for(edit game: Game, seconds: F32) {
  for _ in 0..(seconds * 240).to_int_clamped() { checked_step(edit game) }
}

// Where the pointer is in a steady shake, from where it took hold.
fn shaking(tick: Int) -> Vec2 {
  time = F32(tick) / 240
  vec2(120 + (time * 3).sin() * 12, (time * 22).sin() * 20)
}

// Shakes the pig upside down until `is_done`, which has to happen within a minute.
fn shake_until(edit game: Game, is_done: fn(Game) -> Bool) {
  game.handle(:press(game.pig.pose.at))
  from = game.pig.pose.at
  for tick in 0..60 * 240 {
    if is_done(game) { break }
    game.handle(:drag(from + shaking(tick)))
    checked_step(edit game)
  }

  game.handle(:let_go)
  expect is_done(game)
}

test "a press beside the pig doesn't pick it up" {
  var game = Game.new(1)
  game.handle(:press(vec2(250, -84)))
  game.handle(:drag(vec2(380, -84)))
  run_for(edit game, 0.5)
  expect game.pig.pose.angle == 0
}

test "shaken coins reach the counter, and can be put back" {
  var game = Game.new(1)
  shake_until(edit game, it => it.bank.counter.cents() > it.bank.price)
  run_for(edit game, 2)
  for kind in savings.kinds() { game.handle(:put_back(kind)) }
  run_for(edit game, 2)
  expect game.heap.tally() == savings
}

fn coins_from_shaking(seed: Int, has_knife: Bool) -> Int {
  var game = Game.new(seed)
  if has_knife { game.handle(:toggle_knife) }
  run_for(edit game, 1)

  // This works the pig and the heap alone, so that reaching the price doesn't stop the shake.
  var count = 0
  for tick in 0..8 * 240 {
    game.pig.step(
      pig.Hold { tilt: shaking(tick).x / 42, shift: vec2(0, shaking(tick).y * 0.7) },
      step_seconds,
    )
    game.knife.step(game.pig.pose, game.heap.is_slot_empty(), step_seconds)
    count += game.heap.step(game.pig.jolt, game.knife.blade(), step_seconds).size
  }

  count
}

test "the same shake brings out many more coins with the knife in" {
  set_time_limit(3m)
  seeds = [1, 2, 3]
  bare = seeds.sum(seed => coins_from_shaking(seed, false))
  expect bare >= 6 and seeds.sum(seed => coins_from_shaking(seed, true)) > bare * 3 / 2
}
