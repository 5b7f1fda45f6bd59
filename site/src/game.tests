// The helpers that other files import come first. antics.tests tries the game on random input.
import shading { vec2 }
import ./money/bank { savings }
import ./money/coins { Coins }
import ./progress { full_shelf }
import ./readout { Readout }

// ## Helpers that set up a game

// A new game in which the shop asks this much. The seed decides how the heap lies.
pub fn priced(cents: bank.Asking, breed: Breed = :pink, seed: Int = 1) -> Game {
  Game { ..Game.new(seed, breed: breed), standing: Standing(Bank.new(cents, breed: breed)) }
}

// The shop has these coins from earlier sales.
pub fn priced_with_jar(price: Int, jar: Coins, breed: Breed = :pink) -> Game {
  var game = Game.new(1, breed: breed)
  for kind in jar.kinds() {
    game.spill.add(kind, heap.pluck(edit game.heap, kind).pose(), Vec2.zero())
  }

  game.spill.send_all(:column, :jar)
  game.standing.bank = bank.with_jar(price, jar, breed: breed)
  game
}

pub fn with_stars(take game: Game, stars: [shop.Stars; 6]) -> Game {
  game.standing.stars = stars
  game
}

// The start of a stage, in a sale that leaves the pig low. The pig was upside down with the knife
// in when the sum came right, and the spare coins had just set off.
pub fn at_stage(seed: Int, stage: Stage, spares: Size) -> Game {
  var game = priced(50, seed: seed)
  spill_out(edit game, [:half, :half])
  game.handle(:toggle_knife)
  game.handle(:press(game.pig.pose.at))
  game.handle(:drag(vec2(128, -80)))
  run_for(edit game, 1)
  wanted = Coins { pennies: 20, nickels: 6, dimes: u8(spares) }
  for kind in wanted.kinds() {
    if game.standing.bank.counter.of(kind) < wanted.of(kind) { spill_out(edit game, [kind]) }
  }

  if stage != :shaking { game.handle(:put_back_spares) }
  while game.shop.stage != stage {
    expect game.time < 20.0
    checked_step(edit game)
  }

  game
}

// The price is 35¢, a quarter is out, and the pig is held just past level, with this coin sliding
// out. The heap is then clear of the slot.
pub fn without_hints(breed: Breed, sliding: Kind) -> Game {
  var game = priced(35, breed: breed)
  spill_out(edit game, [:quarter])
  run_for(edit game, 2)
  game.handle(:press(vec2(0, -84)))
  game.handle(:drag(vec2(72, -84)))
  run_for(edit game, 1.5)
  expect game.standing.bank.counter == Coins { quarters: 1 } and game.heap.is_slot_empty()
  start_leaving(edit game, sliding)
  game
}

// This many more coins than the seventeen pennies that make a price of 17.
pub type SpareCount = Int where 1 <= it <= 36

// ## Helpers that run it

// The coins that can be seen have to be the ones that the bank has counted. While they're being
// handed over, the bank still has them on the counter.
pub fn expect_bank_agrees(game: Game) {
  (columns, jar) = (game.spill.bound_for(:column), game.spill.bound_for(:jar))
  expect game.heap.tally().plus(game.spill.bound_for(:pig)) == game.standing.bank.inside
  expect columns.plus(jar) == game.standing.bank.counter.plus(game.standing.bank.jar)
  expect game.shop.stage == :paying or columns == game.standing.bank.counter
}

pub fn checked_step(edit game: Game) {
  game.step(heap.longest_step)
  expect_bank_agrees(game)
}

pub fn run_for(edit game: Game, seconds: F32) {
  for _ in 0..(seconds * 240).to_int_clamped() { checked_step(edit game) }
}

pub fn checked_frame(edit game: Game, seconds: F32) {
  game.advance(seconds)
  expect_bank_agrees(game)
  expect game.heap.coins.all(heap.is_within_wall)
  expect game.spill.coins.all(coin => coin.placing.pose.at.is_finite())
  expect Readout.of(game).speech().starts_with("Oh no!")
    == game.standing.bank.verdict().is_spoiled()
}

// ## Helpers that move its coins

// Takes coins straight out of the heap, as if they'd slipped through the slot.
pub fn spill_out(edit game: Game, kinds: [Kind]) {
  for kind in kinds {
    coin = heap.pluck(edit game.heap, kind)
    let_out(coin, game.pig, edit game.standing.bank, edit game.spill, edit game.noises)
  }

  checked_step(edit game)
}

pub fn slip_out(edit game: Game, kind: Kind) {
  heap.throw_clear(edit game.heap, kind)
  checked_step(edit game)
}

pub fn start_leaving(edit game: Game, kind: Kind) { heap.start_leaving(edit game.heap, kind) }

// The pig is held, and two coins are sliding out side by side.
pub fn slide_pair(edit game: Game, left: Kind, right: Kind) {
  game.handle(:press(game.pig.pose.at))
  heap.start_leaving(edit game.heap, left, across: -2.5)
  heap.start_leaving(edit game.heap, right, across: 2.5)
}

// Puts back the spare coins, and returns those that set off for the pig.
pub fn send_spares_back(edit game: Game) -> Coins {
  game.handle(:put_back_spares)
  game.spill.bound_for(:pig)
}

// ## Shaking coins out

// Where the pointer is in a steady shake, from where it took hold.
fn shaking(tick: Int) -> Vec2 {
  time = F32(tick) / 240
  vec2(120 + (time * 3).sin() * 12, (time * 22).sin() * 20)
}

// Shakes the pig upside down until `is_done`, which has to happen within a minute.
fn shake_until(edit game: Game, is_done: fn(Game) -> Bool) {
  game.handle(:press(game.pig.pose.at))
  from = game.pig.pose.at
  for tick in 0..60 * 240 {
    if is_done(game) { break }
    game.handle(:drag(from + shaking(tick)))
    checked_step(edit game)
  }

  game.handle(:let_go)
  expect is_done(game)
}

test "shaken coins reach the counter, and can be put back" {
  var game = Game.new(1)
  shake_until(edit game, it => it.standing.bank.counter.cents() > it.standing.bank.price)
  run_for(edit game, 2)
  for kind in savings.kinds() { game.handle(:put_back(kind)) }
  run_for(edit game, 3)
  expect game.heap.tally() == savings
}

fn coins_from_shaking(seed: Int, has_knife: Bool) -> Int {
  var game = Game.new(seed)
  if has_knife { game.handle(:toggle_knife) }
  run_for(edit game, 1)

  // This works the pig and the heap alone, so that reaching the price doesn't stop the shake.
  var count = 0
  for tick in 0..8 * 240 {
    game.pig.step(
      pig.Hold { tilt: shaking(tick).x / 42, shift: vec2(0, shaking(tick).y * 0.7) },
      heap.longest_step,
    )
    game.knife.step(game.pig.pose, game.heap.is_slot_empty(), heap.longest_step)
    count += game.heap.step(game.pig.jolt, game.knife.blade(), heap.longest_step).size
  }

  count
}

test "the same shake brings out many more coins with the knife in" {
  set_time_limit(3m)
  seeds = [1, 2, 3]
  bare = seeds.sum(seed => coins_from_shaking(seed, false))
  expect bare >= 6 and seeds.sum(seed => coins_from_shaking(seed, true)) > bare * 3 / 2
}

// Turns the pig over its snout if `way` is 1, or over its tail if it's -1, and shakes it for ten
// seconds. It leans to each side in turn, since coins gather behind the blade, and ends by letting
// go, which clears a jam.
fn shake_both_sides(edit game: Game, way: F32) {
  from = game.pig.pose.at
  game.handle(:press(from))
  for tick in 0..10 * 240 {
    lean = vec2(if tick < 5 * 240 { -10 } else { 34 }, 0)
    game.handle(:drag(from + (shaking(tick) + lean) * vec2(way, 1)))
    checked_step(edit game)
  }

  game.handle(:let_go)
  run_for(edit game, 1.5)
}

// A price is only makeable in play if any coin that it needs can be had.
test "every coin can be shaken out, half dollars too, with the knife in or without it" {
  set_time_limit(2m)
  (seed, has_knife, way) = (each(1, 2, 3), each(false, true), each(1, -1))

  // The dime spoils the sum, so that no sale stops the shake.
  var game = priced(1, seed: seed)
  spill_out(edit game, [:dime])
  if has_knife { game.handle(:toggle_knife) }
  run_for(edit game, 1)
  while game.standing.bank.counter != savings {
    expect game.time < 420.0 and (game.knife.blade() is not none) == has_knife
    shake_both_sides(edit game, F32(way))
  }

  expect game.spill.bound_for(:column) == savings
}

test "every coin can be shaken out of Blue and Green too, though they have fewer to jostle" {
  set_time_limit(2m)
  (breed, has_knife) = (each(Breed.blue, Breed.green), each(false, true))
  var game = priced(1, breed: breed)
  spill_out(edit game, [:quarter])
  if has_knife { game.handle(:toggle_knife) }
  while game.standing.bank.counter != breed.savings {
    expect game.time < 420.0
    shake_both_sides(edit game, 1)
  }

  expect game.spill.bound_for(:column) == breed.savings
}

test "letting go clears a jam that a real shake has made" {
  set_time_limit(2m)
  (seed, has_knife) = each((44, true), (61, true), (83, false), (89, false))
  var game = priced(1, seed: seed)
  spill_out(edit game, [:dime])
  if has_knife { game.handle(:toggle_knife) }
  run_for(edit game, 1)
  shake_until(edit game, it => heap.is_jammed(it.heap))
  run_for(edit game, 0.4)
  expect game.heap.is_slot_empty()
}

test "a pig at rest is silent, and a spoiled sum groans once" {
  var game = priced(15)
  run_for(edit game, 2)
  expect game.take_noises().any(noise => noise is :clatter(_))
  run_for(edit game, 1)
  expect game.take_noises().is_empty()
  spill_out(edit game, [:quarter, :dime])
  run_for(edit game, 2)
  noises = game.take_noises()
  expect noises.count(noise => noise == :groan) == 1 and noises.has(:clink(:quarter))
  game.handle(:put_back_spares)
  spill_out(edit game, [:nickel])
  expect game.take_noises().has(:fanfare)
}

// ## Keeping coins out of the china

// Their slow motion takes the physics' shortest steps.
test "a shake without hints, at any frame rate, puts no coin in the china" (seed: u8) {
  set_time_limit(2m)
  var game = priced(99, breed: if seed % 2 == 0 { :green } else { :gold }, seed: seed)
  seconds = [F32(0.004), 0.017, 0.05][seed % 3]
  from = game.pig.pose.at
  game.handle(:toggle_knife)
  game.handle(:press(from))
  for _ in 0..1500 {
    if game.time > 4.0 { break }
    game.handle(:drag(from + shaking((game.time * 240.0).to_int_clamped())))
    checked_frame(edit game, seconds)
  }
}

test "a coin that has the whole heap flung on it at a lip stays out of the china" {
  var game = Game.new(15343)
  from = game.pig.pose.at
  game.handle(:press(from))
  for tick in 0..2 * 240 {
    time = F32(tick) / 240
    game.handle(:drag(from + vec2(-113 + (time * 7).sin() * 98, (time * 16).sin() * 77)))
    checked_frame(edit game, 1.0 / 240)
  }
}

test "poking the knife in and out of a pig that's being shaken never puts a coin in the china" (
  seed: u8,
) {
  set_time_limit(2m)
  var game = priced(1, seed: seed)
  spill_out(edit game, [:dime])
  from = game.pig.pose.at
  game.handle(:press(from))
  for tick in 0..15 * 240 {
    if tick % 180 == 0 { game.handle(:toggle_knife) }
    game.handle(:drag(from + shaking(tick)))
    checked_step(edit game)
    expect game.heap.coins.all(heap.is_within_wall)
  }
}

// ## Holding the pig

test "a press beside the pig doesn't pick it up" {
  var game = Game.new(1)
  game.handle(:press(vec2(250, -84)))
  game.handle(:drag(vec2(380, -84)))
  run_for(edit game, 0.5)
  expect game.pig.pose.angle == 0
}

test "the pig can't be lifted until a coin that's put back has reached it" {
  var game = priced(20)
  spill_out(edit game, [:quarter])
  run_for(edit game, 2)
  game.handle(:put_back(:quarter))
  game.handle(:press(vec2(0, -84)))
  game.handle(:drag(vec2(66, -84)))
  while game.heap.tally() != savings {
    expect game.time < 3.0 and game.pig.pose.angle == 0 and game.pig.pose.at.y > -85
    checked_step(edit game)
  }

  run_for(edit game, 1)
  expect game.pig.pose.angle > 1.5
}

// A tap on ↑ picks the pig up, and it stays there.
fn tap_up(edit game: Game) {
  game.handle(:rattle(true))
  run_for(edit game, 0.05)
  game.handle(:rattle(false))
}

test "a quarter that's put back stays in a pig that's held upright, which returns to the hold" {
  set_time_limit(3m)
  var game = priced(16, seed: each(0..6))
  spill_out(edit game, [:quarter])
  if each(false, true) { game.handle(:toggle_knife) }
  run_for(edit game, 1.5)
  by_mouse = each(false, true)
  if by_mouse { game.handle(:press(vec2(-40, -84))) } else { tap_up(edit game) }
  run_for(edit game, 1)
  game.handle(if by_mouse { :put_back_spares } else { :put_back(:quarter) })
  run_for(edit game, 5)
  expect game.standing.bank.counter == Coins {} and game.standing.put_backs == 1
  expect game.pig.pose.angle == 0 and game.pig.pose.at.y.is_near(-150, 0.1)
}

// All that can be done without tipping or shaking the pig. `tremble` is a press that slips.
type QuietMove = take_hold | tap_up | tremble | let_go | knife | put_back

test "no coin comes out of a pig that's never tipped or shaken" (
  seed: u8,
  breed: Breed,
  moves: [(QuietMove, u8); 12],
) {
  set_time_limit(5m)

  // These come to less than the price, so no sale stops the moves.
  var game = priced(99, breed: breed, seed: seed)
  spill_out(edit game, [:dime, :quarter, :half, :dime])
  run_for(edit game, 1.5)
  for (move, pause) in moves {
    at = game.pig.pose.at - vec2(40, 0)
    match move {
      :take_hold => game.handle(:press(at))
      :tap_up => tap_up(edit game)
      :tremble => {
        game.handle(:press(at))
        game.handle(:drag(at + vec2(0.7, -0.7)))
      }
      :let_go => game.handle(:let_go)
      :knife => game.handle(:toggle_knife)
      :put_back => if game.standing.bank.counter.kinds().last() is some(kind) {
        game.handle(:put_back(kind))
      }
    }

    run_for(edit game, 0.2 + F32(pause) / 255)
    expect game.standing.bank.counter.size() == 4 - game.standing.put_backs
  }
}

test "an arrow that was held during the pocket money doesn't whirl the pig afterwards" {
  var game = at_stage(0, :refilling, 0)
  game.handle(:steer(1, true))
  run_for(edit game, 3)
  game.handle(:steer(1, false))
  while game.time < 20.0 {
    checked_step(edit game)
    expect game.pig.pose.angle.cos() > 0.99
  }

  expect game.shop.stage == :shaking
}

test "the pig stops turning when an arrow is lifted, whenever it was pressed" {
  set_time_limit(2m)
  (stage, delay, way) = (each(Stage.all), each(0..4), F32(each(-1, 1)))
  var game = at_stage(0, stage, 13)
  game.handle(:let_go)
  for _ in 0..15 { game.handle(:put_back(:penny)) }
  run_for(edit game, 1.5 + F32(delay) * 2)
  game.handle(:steer(way, true))
  run_for(edit game, 1)
  game.handle(:steer(way, false))
  angle = game.pig.pose.angle
  for _ in 0..8 * 240 {
    checked_step(edit game)

    // It follows the hand on a spring, so it has a little way still to go.
    expect (game.pig.pose.angle - angle) * way < 0.3
  }
}

// ## Slow motion, and letting go in time

test "time slows for a coin that would spoil or finish the sum, and not for another" {
  for (price, is_slow) in [(24, true), (25, true), (26, false)] {
    var game = priced(price)
    game.handle(:press(game.pig.pose.at))
    start_leaving(edit game, :quarter)
    game.advance(1.0 / 60)
    expect (game.time < 0.012) == is_slow
  }
}

test "time slows for a wrong dime that slides out beside a harmless penny" {
  var game = priced(5)
  game.handle(:press(game.pig.pose.at))
  heap.start_leaving(edit game.heap, :penny, across: -2.5)
  heap.start_leaving(edit game.heap, :dime, across: 2.5)
  game.advance(1.0 / 60)
  expect game.time < 0.012 and Readout.of(game).speech() == "Not that one! Let go!"
}

test "a nickel and a dime that slide out side by side are judged together" {
  (price, is_slow, cries) = each((12, true, true), (15, true, false), (17, false, false))
  var game = priced(bank.Asking(price))
  slide_pair(edit game, :nickel, :dime)
  game.advance(1.0 / 60)
  expect (game.time < 0.012) == is_slow
  expect (Readout.of(game).speech() == "Not that one! Let go!") == cries
}

test "the child cries out at the last two pennies, if the pig can spare only one" {
  var game = priced_with_jar(31, Coins { pennies: 18 })
  expect game.standing.bank.verdict_after(:penny) == :short(30)
  slide_pair(edit game, :penny, :penny)
  game.advance(1.0 / 60)
  expect game.time < 0.012 and Readout.of(game).speech() == "Not that one! Let go!"
}

test "time slows for a wrong coin when the pig is snatched up again just after a gulp" {
  var game = priced(20)
  start_leaving(edit game, :quarter)
  run_for(edit game, 0.2)
  expect game.take_noises().has(:gulp)
  game.handle(:press(game.pig.pose.at))
  start_leaving(edit game, :half)
  before = game.time
  game.advance(1.0 / 60)
  expect game.time - before < 0.012 and Readout.of(game).speech() == "Not that one! Let go!"
}

test "without hints, time slows to a tenth for any coin, and letting go still gulps it back" {
  (kind, lets_go) = (each(Kind.nickel, Kind.dime, Kind.quarter), each(true, false))
  var game = without_hints(each(Breed.green, Breed.gold), kind)
  for _ in 0..12 { game.advance(1.0 / 60) }
  before = game.time
  game.advance(1.0 / 60)
  expect (game.time - before).is_near(0.1 / 60, 0.00001)
  if lets_go { game.handle(:let_go) }
  for _ in 0..120 { checked_frame(edit game, 1.0 / 60) }
  expect (game.standing.bank.counter == Coins { quarters: 1 }) == lets_go
}

test "letting go saves a coin that's half out, and holding on loses it" {
  for lets_go in [true, false] {
    var game = priced(20)
    game.handle(:press(vec2(0, -84)))
    game.handle(:drag(vec2(132, -84)))
    run_for(edit game, 1.5)
    expect game.standing.bank.counter.quarters == 0
    start_leaving(edit game, :quarter)
    if lets_go { game.handle(:let_go) }
    run_for(edit game, 1.5)
    expect (game.standing.bank.counter.quarters == 0) == lets_go
  }
}

// ## Buying a toy

test "an exact sum buys the toy, and the next price can be made from what's left" {
  var game = priced(16)
  spill_out(edit game, [:dime, :nickel, :penny])
  expect game.shop.stage == :cheering
  game.handle(:put_back(:dime))
  run_for(edit game, 4)
  expect game.shop.stage == :shaking and game.standing.toy == :top and game.standing.stars[0] == 3
  expect game.standing.bank.jar.cents() == 16 and game.heap.tally().cents() == 484
  expect 21 <= game.standing.bank.price <= 32
}

test "one more coin calls off the sale, and putting it back costs a star" {
  var game = priced(15)
  spill_out(edit game, [:dime, :nickel])
  run_for(edit game, 1)
  spill_out(edit game, [:penny])
  run_for(edit game, 4)
  expect game.shop.sales == 0 and game.standing.bank.verdict() == :over(1)
  game.handle(:put_back_spares)
  run_for(edit game, 4)
  expect game.standing.stars[0] == 2 and game.standing.bank.jar.cents() == 15
}

test "the spare coins are the fewest that leave the exact price, and each counts against the stars" {
  (price, counter, spares, stars) = each(
    (13, Coins { pennies: 6, dimes: 1 }, Coins { pennies: 3 }, 2),
    (25, Coins { pennies: 2, quarters: 1 }, Coins { pennies: 2 }, 2),
    (27, Coins { pennies: 4, nickels: 1, quarters: 1 }, Coins { pennies: 2, nickels: 1 }, 2),
    (15, Coins { pennies: 4, nickels: 1, dimes: 1 }, Coins { pennies: 4 }, 1),
    (30, Coins { nickels: 1, dimes: 3, quarters: 1 }, Coins { nickels: 1, quarters: 1 }, 2),
  )
  var game = priced(bank.Asking(price))
  spill_out(edit game, counter.kinds())
  expect send_spares_back(edit game) == spares and game.standing.bank.verdict() == :exact
  run_for(edit game, 4)
  expect game.standing.stars[0] == stars and game.standing.bank.jar.cents() == price
}

test "with every coin on the counter, the toy is bought once the spare ones have reached the pig" {
  set_time_limit(2m)
  var game = priced(17)
  if each(false, true) { game.handle(:toggle_knife) }
  spill_out(edit game, savings.kinds())
  run_for(edit game, 2)
  spares = Coins { ..savings, pennies: 3 }
  expect send_spares_back(edit game) == spares and game.standing.bank.verdict() == :exact
  while game.spill.bound_for(:pig).size() > 0 {
    expect game.shop.stage != :paying and game.time < 9.0
    checked_step(edit game)
  }

  run_for(edit game, 4)
  expect game.standing.stars[0] == 1 and game.standing.bank.jar == Coins { pennies: 17 }
  expect game.heap.tally() == spares
}

test "the last spare coin drops from the slot while the shop is being paid" {
  var game = priced(17)
  spill_out(edit game, savings.kinds())
  game.handle(:put_back_spares)
  run_for(edit game, 7)
  expect game.shop.stage == :paying and game.heap.is_slot_empty()
}

test "a coin that gets out while the shop is being paid goes straight back in" {
  var game = priced(10)
  spill_out(edit game, [:dime])
  run_for(edit game, 2.5)
  expect game.shop.stage == :paying
  slip_out(edit game, :half)
  run_for(edit game, 2)
  expect game.standing.stars[0] == 3 and game.heap.tally().cents() == 490
  expect game.heap.coins.all(heap.is_within_wall)
}

test "no falling coin hangs still, at any stage of a sale" (spares: SpareCount) {
  var game = priced(17)
  spill_out(edit game, savings.kinds()[..17 + spares])
  game.handle(:put_back_spares)
  while game.shop.sales == 0 {
    expect game.time < 10.0
    falling = game.heap.coins.filter(coin => coin.rod.velocity.y > 25)
    run_for(edit game, 0.1)
    expect falling.all(coin => game.heap.coins.all(later => later.rod.at != coin.rod.at))
  }
}

// ## Pocket money

test "a pig that has run low gets every coin back before the next price" {
  var game = priced(50)
  spill_out(edit game, List.filled(20, Kind.penny) + List.filled(6, Kind.nickel))
  run_for(edit game, 7)
  expect game.shop.stage == :refilling
  run_for(edit game, 5)
  expect game.shop.stage == :shaking and game.heap.tally() == savings
}

test "a sale that leaves Blue 18 coins brings no pocket money, and one that leaves 17 does" {
  dimes = each(12, 13)
  var game = priced_with_jar(dimes * 10, Coins {}, breed: :blue)
  spill_out(edit game, List.filled(dimes, Kind.dime))
  run_for(edit game, 10)
  expect game.shop.stage == :shaking and game.shop.sales == 1
  expect game.heap.tally()
    == Coins { dimes: if dimes == 12 { 8 } else { 20 }, quarters: 8, halves: 2 }
}

test "a coin that gets out before the next price is shown goes straight back in" {
  var game = at_stage(0, :refilling, 0)
  slip_out(edit game, :half)
  run_for(edit game, 7)
  expect game.shop.stage == :shaking and game.heap.tally() == savings
}

// ## Resuming

test "a resumed game has its coins where they were, with the knife out, and keeps its put-backs" {
  var game = priced_with_jar(17, Coins { dimes: 2 })
  game.handle(:toggle_knife)
  spill_out(edit game, [:quarter, :penny, :nickel])
  game.handle(:put_back(:nickel))
  var later = Game.resumed(game.standing, 2)
  run_for(edit later, 3)
  expect later.standing == game.standing and not later.knife.is_poked
  expect Readout.of(later).speech() == "Oh no! That’s 9¢ too much."
  places = [
    later.layout.column(:penny), later.layout.column(:quarter), later.layout.jar(),
    later.layout.jar(),
  ]
  for at, coin in later.spill.coins { expect (coin.placing.pose.at - places[at]).length() < 12 }
  expect send_spares_back(edit later) == Coins { quarters: 1 } and later.standing.put_backs == 2
}

test "a sale that's cut short by reloads, at any moment, buys the ball once" {
  var game = priced(13)
  spill_out(edit game, [:dime, :penny, :penny, :penny])
  run_for(edit game, F32(each(0..10)) / 2)
  for seed in 0..3 {
    game = Game.resumed(game.standing, seed)
    checked_step(edit game)
    expect game.standing.stars == [3, 0, 0, 0, 0, 0] and game.standing.toy == :top
    expect game.standing.paid == [13, none, none, none, none, none]
    run_for(edit game, 1)
    expect (game.standing.bank.jar.cents(), game.heap.tally().cents()) == (13, 487)
  }
}

test "a sale that brings pocket money is completed once, whichever stage it's resumed from" {
  before = at_stage(0, each(Stage.cheering, Stage.paying, Stage.refilling), 3)
  var game = Game.resumed(before.standing, 1)
  run_for(edit game, 8)
  expect game.shop.stage == :shaking and game.standing.toy == :top and game.heap.tally() == savings
  expect game.standing.stars == [1, 0, 0, 0, 0, 0]
  expect before.shop.stage != :refilling or game.standing.bank.price == before.standing.bank.price
}

// ## Trying a toy again

fn offer(game: Game) -> (Toy, Int) { (game.standing.toy, game.standing.bank.price) }

test "the rocket can't be tried again until the quarter has gone back, and that still counts" {
  var game = Game.resumed(full_shelf(Bank.new(15, breed: :green), [(:rocket, 70)]), 1)
  spill_out(edit game, [:quarter])
  before = game.standing
  game.handle(:try_again(:rocket))
  expect game.standing == before
  game.handle(:put_back(:quarter))

  // The quarter may have reached the pig, or still be on its way.
  run_for(edit game, F32(each(0, 3)))
  game.handle(:try_again(:rocket))
  expect offer(game) == (:rocket, 70) and game.standing.put_backs == 1
  spill_out(edit game, [:half, :dime, :dime])
  run_for(edit game, 5)
  expect game.standing.toy == :bear and game.standing.stars == [2; 6]
}

test "on a shelf with a gap, a tap on a toy or on the gap changes nothing" {
  before = Standing {
    ..full_shelf(Bank.new(80), [(:ball, 13)]),
    toy: :bear,
    stars: [2, 2, 2, 2, 2, 0],
  }

  var game = Game.resumed(before, 1)
  game.handle(:try_again(each(Toy.all)))
  expect game.standing == before
}

test "a tap on the duck in the cheer, or as the shop is paid, leaves the ball to be bought once" {
  var game = Game.resumed(full_shelf(Bank.new(11), [(:duck, 37)]), 1)
  spill_out(edit game, [:dime, :penny])
  (seconds, stage) = each((1, Stage.cheering), (3, Stage.paying))
  run_for(edit game, F32(seconds))
  expect game.shop.stage == stage
  game.handle(:try_again(:duck))
  run_for(edit game, 5)
  expect game.standing.toy == :top and game.standing.stars == [3, 2, 2, 2, 2, 2]
  expect game.standing.bank.jar.cents() == 11
    and game.standing.paid == [11, none, 37, none, none, none]
}

test "a tap on the shelf during pocket money changes nothing" {
  var game = with_stars(at_stage(0, :refilling, 0), [2; 6])
  before = game.standing
  game.handle(:try_again(:duck))
  run_for(edit game, 8)
  expect game.shop.stage == :shaking and game.standing == before
}

test "a toy that comes round in order is priced as usual, whatever was paid for it" {
  var game = Game.resumed(full_shelf(Bank.new(11), [(:duck, 37), (:boat, 99)]), each(0..5))
  game.handle(:try_again(:duck))
  spill_out(edit game, [:quarter, :dime, :penny, :penny])
  run_for(edit game, 5)
  expect game.standing.toy == :boat and 45 <= game.standing.bank.price <= 62
}

test "a toy with no price on record is priced as usual, and more taps don't change that" {
  toy = each(Toy.all)
  var game = Game.resumed(full_shelf(Bank.new(12), []), each(0..5))
  game.handle(:try_again(toy))
  before = game.standing
  expect before.toy == toy and toy.cheapest <= before.bank.price <= toy.dearest
  game.handle(:try_again(toy))
  expect game.standing == before and before.paid == [none; 6]
}

test "with every penny in the jar, an 86¢ bear costs 90¢, which goes on record once it's paid" {
  jar = Coins { pennies: 20 }
  var game = Game.resumed(full_shelf(bank.with_jar(15, jar), [(:bear, 86)]), 1)
  game.handle(:try_again(:bear))
  expect offer(game) == (:bear, 90)
    and game.standing.bank.jar == jar
    and game.standing.paid[5] == 86
  spill_out(edit game, [:half, :quarter, :dime, :nickel])
  run_for(edit game, 5)
  expect game.standing.paid[5] == 90
}

test "a pig that holds less than the old price gets pocket money, and keeps its put-backs" {
  jar = Coins { dimes: 13, quarters: 8, halves: 2 }
  var game = Game.resumed(full_shelf(bank.with_jar(15, jar), [(:bear, 86)]), 1)
  spill_out(edit game, [:penny])
  game.handle(:put_back(:penny))
  game.handle(:try_again(:bear))
  expect game.shop.stage == :refilling
  if each(false, true) { game = Game.resumed(game.standing, 2) }
  run_for(edit game, 8)
  expect game.shop.stage == :shaking and game.heap.tally() == savings
  expect offer(game) == (:bear, 86) and game.standing.put_backs == 1
}

// Each rounding can add to a toy's price, and this is as far as that could go.
test "a toy that last cost $5.00 can be tried again, and bought with every coin" {
  set_time_limit(2m)
  breed = each(Breed.all)
  var game = Game.resumed(full_shelf(Bank.new(11, breed: breed), [(:bear, 500)]), 1)
  game.handle(:try_again(:bear))
  expect Readout.of(game).speech() == "I need exactly $5.00 for the teddy bear."
  spill_out(edit game, breed.savings.kinds())
  run_for(edit game, 25)
  expect game.shop.stage == :shaking and game.standing.toy == :ball and game.standing.stars[5] == 3
  expect game.heap.tally() == breed.savings
}
