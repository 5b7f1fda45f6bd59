import ./antics { Antic, perform }
import ./game { expect_bank_agrees, priced, slide_pair, spill_out, without_hints }
import ./money/bank
import ./money/breed { Breed }
import ./money/coins { Coins }
import ./physics/heap { is_within_wall }

// This plays whole sales with the real physics, so it also checks the money at every frame.
test "a player's inputs are enough to buy toy after toy" {
  set_time_limit(5m)
  var game = Game.new(each(5, 8, 10)), player = GrownUp()
  while game.shop.sales < 3 {
    expect game.time < 400.0
    for input in player.play(game, 1.0 / 60) { game.handle(input) }
    sales = game.shop.sales
    game.advance(1.0 / 60)
    expect_bank_agrees(game)
    expect game.heap.coins.all(is_within_wall)
    if game.shop.sales > sales and game.shop.stage == :shaking {
      expect game.heap.tally().can_make(game.standing.bank.price)
    }
  }
}

// The grown-up never goes half a minute without bringing a coin to the slot.
fn expect_steady_play(edit game: Game, edit player: GrownUp, seconds: Int) {
  var last_coin = game.time
  for _ in 0..seconds * 20 {
    for input in player.play(game, 0.05) { game.handle(input) }
    game.advance(0.05)
    if not game.heap.is_slot_empty() { last_coin = game.time }
    expect game.time - last_coin < 30.0
  }
}

test "the grown-up doesn't shake for minutes at coins that have gathered behind the blade" {
  set_time_limit(5m)
  var game = Game.new(355), player = GrownUp()
  expect_steady_play(edit game, edit player, 140)
}

type Pennies = u8 where it <= 16
type Nickels = u8 where it <= 10

test "the grown-up keeps coins coming, however low the pig is and whatever interrupts them" (
  pennies: Pennies,
  nickels: Nickels,
  antics: [Antic; 3],
) {
  set_time_limit(5m)
  var game = priced(99), player = GrownUp()
  spill_out(edit game, Coins { pennies, nickels }.kinds())
  for antic in antics {
    expect_steady_play(edit game, edit player, 2)
    perform(edit game, antic)
  }

  expect_steady_play(edit game, edit player, 35)
}

test "the grown-up lets go for two coins that would only spoil the sum together" {
  (price, lets_go) = each((12, true), (15, false), (17, false))
  var game = priced(bank.Asking(price)), player = GrownUp { is_pressing: true }
  slide_pair(edit game, :nickel, :dime)
  for _ in 0..7 { _ = player.play(game, 0.05) }
  expect player.is_pressing != lets_go
}

test "the grown-up buys toys with the other pigs too, however slowly their coins slide" {
  set_time_limit(5m)
  var game = Game.new(5, breed: each(Breed.blue, Breed.green, Breed.gold)), player = GrownUp()
  for _ in 0..400 * 60 {
    if game.shop.sales == 3 { break }
    for input in player.play(game, 1.0 / 60) { game.handle(input) }
    game.advance(1.0 / 60)
    expect_bank_agrees(game)
    expect game.heap.coins.all(is_within_wall)
  }

  expect game.shop.sales == 3
}

test "the grown-up doesn't take a coin in slow motion for a jam" {
  game = without_hints(:green, :dime)
  var player = GrownUp { is_pressing: true }
  for _ in 0..100 { _ = player.play(game, 0.05) }
  expect player.is_pressing
}
