import ./game { expect_bank_agrees }
import ./physics/heap { is_within_wall }

// This plays whole sales with the real physics, so it also checks the money at every frame.
test "a player's inputs are enough to buy toy after toy" {
  set_time_limit(5m)
  var game = Game.new(each(5, 8, 10)), player = GrownUp()
  while game.shop.sales < 3 {
    expect game.time < 400.0
    for input in player.play(game, 1.0 / 60) { game.handle(input) }
    sales = game.shop.sales
    game.advance(1.0 / 60)
    expect_bank_agrees(game)
    expect game.heap.coins.all(is_within_wall)
    if game.shop.sales > sales and game.shop.stage == :shaking {
      expect game.heap.tally().can_make(game.bank.price)
    }
  }
}
