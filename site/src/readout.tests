import ./game { priced, priced_with_jar, run_for, send_spares_back, spill_out, start_leaving }
import ./money/coins { Coins, Kind }

test money {
  0   => "0¢"
  99  => "99¢"
  100 => "$1.00"
  405 => "$4.05"
}

test "the child follows the sum coin by coin" {
  var game = priced(16)
  expect Readout.of(game).speech() == "I need exactly 16¢ for the ball."
  spill_out(edit game, [:dime])
  expect Readout.of(game).speech() == "That’s 10¢. Just 6¢ more!"
  spill_out(edit game, [:dime])
  expect Readout.of(game).speech() == "Oh no! That’s 4¢ too much."
  game.handle(:put_back(:dime))
  spill_out(edit game, [:nickel, :penny])
  expect Readout.of(game).speech() == "Exactly 16¢! The ball is mine!"
}

test "the child says at once when what's left can't make the price" {
  var game = priced(20)
  spill_out(edit game, List.filled(15, Kind.penny))
  spill_out(edit game, [:nickel])
  run_for(edit game, 6)

  // The next price is 22, and it can't be made once a third penny is out, since only five were
  // left.
  expect game.standing.bank.price == 22
  spill_out(edit game, [:penny, :penny])
  expect Readout.of(game).speech() == "That’s 2¢. Just 20¢ more!"
  spill_out(edit game, [:penny])
  expect Readout.of(game).speech() == "Oh no! The coins left in the pig can’t make 19¢."
  readout = Readout.of(game)
  expect (readout.in_pig, readout.columns.cents(), readout.in_jar) == (477, 3, 20)
  expect send_spares_back(edit game) == Coins { pennies: 1 }
  expect Readout.of(game).speech() == "That’s 2¢. Just 20¢ more!"
}

test "when no coins on the counter make the price, the child says what the spare one leaves" {
  var game = priced(24)
  spill_out(edit game, Coins { pennies: 2, nickels: 3, dimes: 1 }.kinds())
  expect send_spares_back(edit game) == Coins { nickels: 1 }
  expect Readout.of(game).speech() == "That’s 22¢. Just 2¢ more!"
}

test "two pennies go back in place of all four coins, for two stars" {
  var game = priced_with_jar(35, Coins { pennies: 18 })
  spill_out(edit game, Coins { pennies: 2, dimes: 2 }.kinds())
  expect send_spares_back(edit game) == Coins { pennies: 2 }
  expect Readout.of(game).speech() == "That’s 20¢. Just 15¢ more!" and Readout.of(game).score == 2
}

test "of two ways to put back as few coins, the one that leaves least to find is taken" {
  var game = priced_with_jar(26, Coins { pennies: 15, nickels: 8 })
  spill_out(edit game, Coins { nickels: 2, quarters: 1 }.kinds())
  expect send_spares_back(edit game) == Coins { nickels: 2 }
  expect Readout.of(game).speech() == "That’s 25¢. Just 1¢ more!"
}

test "the child cries out as a wrong coin slides, and calms down once it's gulped back" {
  var game = priced(20)
  game.handle(:press(game.pig.pose.at))
  start_leaving(edit game, :quarter)
  game.advance(1.0 / 60)
  expect Readout.of(game).speech() == "Not that one! Let go!"
  game.handle(:let_go)
  for _ in 0..60 { game.advance(1.0 / 60) }
  expect Readout.of(game).speech() == "I need exactly 20¢ for the ball."
}

test "a quarter spoils 30¢ in Blue, which has no nickels, and B puts it back" {
  var game = priced(27, breed: :blue)
  spill_out(edit game, [:quarter])
  expect Readout.of(game).speech() == "Oh no! The coins left in the pig can’t make 5¢."
  expect send_spares_back(edit game) == Coins { quarters: 1 }
  expect Readout.of(game).speech() == "I need exactly 30¢ for the ball."
}

test "without hints, the child says what's on the counter but not what's missing, until it's spoiled" {
  var game = priced(35, breed: each(Breed.green, Breed.gold))
  expect Readout.of(game).speech() == "I need exactly 35¢ for the ball."
  spill_out(edit game, [:quarter])
  expect Readout.of(game).speech() == "That’s 25¢."
  spill_out(edit game, [:quarter])
  expect Readout.of(game).speech() == "Oh no! That’s 15¢ too much."
}

test "without hints, the child still says at once when what's left can't make the price" {
  var game = priced_with_jar(30, Coins { nickels: 12 }, breed: :green)
  spill_out(edit game, [:quarter])
  expect Readout.of(game).speech() == "Oh no! The coins left in the pig can’t make 5¢."
}
