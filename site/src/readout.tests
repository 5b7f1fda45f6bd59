import ./game { priced, run_for, spill_out }
import ./money/coins { Kind }

test money {
  0   => "0¢"
  99  => "99¢"
  100 => "$1.00"
  405 => "$4.05"
}

test "the child follows the sum coin by coin" {
  var game = priced(16)
  expect Readout.of(game).speech() == "I need exactly 16¢ for the ball."
  spill_out(edit game, [:dime])
  expect Readout.of(game).speech() == "That’s 10¢. Just 6¢ more!"
  spill_out(edit game, [:dime])
  expect Readout.of(game).speech() == "Oh no! That’s 4¢ too much."
  game.handle(:put_back(:dime))
  spill_out(edit game, [:nickel, :penny])
  expect Readout.of(game).speech() == "Exactly 16¢! The ball is mine!"
}

test "the child says at once when what's left can't make the price" {
  var game = priced(20)
  spill_out(edit game, List.filled(15, Kind.penny))
  spill_out(edit game, [:nickel])
  run_for(edit game, 6)

  // Five pennies are left. Each one that comes out changes how many the price needs.
  var speeches = List<Text>()
  price = game.bank.price
  for _ in 0..5 {
    spill_out(edit game, [:penny])
    speeches.push(Readout.of(game).speech())
  }

  expect price % 5 != 0
  expect speeches[price % 5 - 1].starts_with("That’s")
  expect speeches[price % 5]
    == "Oh no! The coins left in the pig can’t make {price - price % 5 - 1}¢."
  readout = Readout.of(game)
  expect (readout.in_pig, readout.columns.cents(), readout.in_jar) == (475, 5, 20)
}
