import ../game { SpareCount, checked_step, priced, run_for, slide_pair, spill_out, without_hints }
import ../money/bank { savings }
import ../money/breed { Breed }
import ../readout { Readout }

test "the coin that would finish glows, and those that would spoil the sum are dim" {
  var game = priced(20)
  spill_out(edit game, [:dime])
  for sprite in coins_inside(game) {
    expect (sprite.halo.g > 0.5) == (sprite.cents == 10)
    expect (sprite.light < 1) == (sprite.cents > 10)
  }
}

test "a coin that would leave the pig unable to finish is dim too, and none is once the sum is spoiled" {
  var game = priced(17)
  spill_out(edit game, List.filled(17, Kind.penny))
  run_for(edit game, 7)
  expect game.standing.bank.price == 22

  // Three pennies were left, so a third one out couldn't be made up.
  spill_out(edit game, [:penny, :penny])
  for sprite in coins_inside(game) {
    expect (sprite.light < 1) == (sprite.cents == 1 or sprite.cents > 20) and sprite.halo.g < 0.5
  }

  spill_out(edit game, [:penny])
  expect coins_inside(game).all(sprite => sprite.light == 1 and sprite.halo.a == 0)
}

fn is_red(sprite: Sprite) -> Bool { sprite.halo.a > 0.9 and sprite.halo.g < 0.1 }

test "coins that are sliding out turn red or glow together, and the others one by one" {
  price = each(12, 15, 17)
  var game = priced(bank.Asking(price))
  slide_pair(edit game, :nickel, :dime)
  for at, sprite in coins_inside(game) {
    is_sliding = game.heap.coins[at].is_leaving()
    expect is_red(sprite) == (is_sliding and price == 12)
    expect (sprite.halo.g > 0.5) == (is_sliding and price == 15)
    expect is_sliding or (sprite.light < 1) == (sprite.cents > 10)
  }
}

test "the child's face follows the sum, and only an exact one brings confetti" {
  var game = priced(15)
  expect child(game).mood == :hopeful
  spill_out(edit game, [:dime, :nickel])
  expect child(game).mood == :delighted and scraps(game).size > 0
  spill_out(edit game, [:penny])
  expect child(game).mood == :dismayed and scraps(game).is_empty()
}

test "confetti that has faded stays gone, though the sale waits for many spare coins" {
  var game = priced(17)
  spill_out(edit game, savings.kinds())
  game.handle(:put_back_spares)
  run_for(edit game, 6)
  expect game.shop.stage == :paying
  expect scraps(game).all(scrap => scrap.quad.across.length() == 0)
}

test "the confetti is as old as the exact sum, however long the sale takes" (spares: SpareCount) {
  var game = priced(17)
  spill_out(edit game, savings.kinds()[..17 + spares])
  game.handle(:put_back_spares)
  checked_step(edit game)
  start = game.time
  while game.shop.sales == 0 {
    expect game.time < 10.0
    expected = confetti.burst(game.layout.toy_stand() - vec2(0, 20), F32(game.time - start))
    expect (scraps(game)[0].quad.center - expected[0].quad.center).length() < 1
    run_for(edit game, 0.1)
  }
}

test "with 30¢ to find in Blue, the quarters and half dollars are dim" {
  sprites = coins_inside(priced(27, breed: :blue))
  expect sprites.size == 30 and sprites.all(sprite => (sprite.light < 1) == (sprite.cents > 10))
}

test "without hints, a harmless, a right and a wrong coin look the same, and so does the child" {
  breed = each(Breed.green, Breed.gold)
  var games = [Kind.nickel, :dime, :quarter].map(kind => without_hints(breed, kind))
  for _ in 0..12 {
    for edit game in games { game.advance(1.0 / 60) }
    for game in games {
      expect game.time == games[0].time and child(game).mood == :breathless
      expect Readout.of(game).speech() == "That’s 25¢."
      expect coins_inside(game).all(sprite => sprite.light == 1 and sprite.halo.a == 0)
    }
  }
}

test "news brings confetti, which lasts longer for the finale, and then ends" {
  news = News { breed: :gold, has_filled: true, has_met_goal: false, stars: 9, all_stars: 50 }
  finale = News { ..news, has_met_goal: true, stars: 12 }
  var game = priced(15)
  run_for(edit game, 1)
  expect party(game, none).is_empty() and party(game, news).size > 0
  run_for(edit game, 5)
  expect party(game, news).is_empty() and party(game, finale).size > 0
  run_for(edit game, 5)
  expect party(game, finale).is_empty()
}

test "a coin in the air hides every column but its own, and the bare tray hides none" {
  var game = priced(20)
  spill_out(edit game, [:dime])
  run_for(edit game, 1.2)
  (front, at) = (Foreground.of(game), game.spill.coins[0].placing.pose.at)
  expect Kind.all.filter(kind => not front.hides(at, kind)) == [:dime] and front.hides(at, none)
  expect not Kind.all.any(kind => front.hides(game.layout.column(kind), kind))
}
