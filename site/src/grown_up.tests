import ./game { expect_bank_agrees }
import ./physics/heap { is_within_wall }

// This plays whole sales with the real physics, so it also checks the money at every frame.
test "a player's inputs are enough to buy toy after toy" {
  set_time_limit(5m)
  var game = Game.new(each(5, 8, 10)), player = GrownUp()
  while game.shop.sales < 3 {
    expect game.time < 400.0
    for input in player.play(game, 1.0 / 60) { game.handle(input) }
    sales = game.shop.sales
    game.advance(1.0 / 60)
    expect_bank_agrees(game)
    expect game.heap.coins.all(is_within_wall)
    if game.shop.sales > sales and game.shop.stage == :shaking {
      expect game.heap.tally().can_make(game.bank.price)
    }
  }
}

test "the grown-up doesn't shake for minutes at coins that have gathered behind the blade" {
  set_time_limit(5m)
  var game = Game.new(355), player = GrownUp(), last_coin = 0.0
  while game.time < 140.0 {
    for input in player.play(game, 0.05) { game.handle(input) }
    game.advance(0.05)
    if not game.heap.is_slot_empty() { last_coin = game.time }
    expect game.time - last_coin < 45.0
  }
}
