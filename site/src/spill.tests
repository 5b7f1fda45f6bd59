const stage = Layout.new(1.6)
const slot = Pose { at: vec2(0, -146), angle: 1.5 }

// Returns the coins that reached the pig, each with the step at which it did.
fn run(edit spill: Spill, steps: Int) -> List<(Kind, Int)> {
  var arrivals = List<(Kind, Int)>()
  for tick in 0..steps {
    for kind in spill.step(stage, slot, heap.longest_step) { arrivals.push((kind, tick)) }
  }

  arrivals
}

fn settled(kinds: [Kind]) -> Spill {
  var spill = Spill()
  for kind in kinds {
    spill.add(kind, Pose { at: vec2(20, -80), angle: 1 }, vec2(-300, 100))
  }

  _ = run(edit spill, 400)
  spill
}

test "fallen coins sort themselves into columns, one on top of another" {
  spill = settled([:dime, :penny, :dime])
  expect spill.is_still() and spill.bound_for(:column) == Coins { pennies: 1, dimes: 2 }
  goals = [
    stage.column(:dime) - vec2(0, 2.2),
    stage.column(:penny) - vec2(0, 2.4),
    stage.column(:dime) - vec2(0, 6.6),
  ]
  for k, coin in spill.coins { expect (coin.placing.pose.at - goals[k]).length() < 1 }
}

test "coins that are put back reach the slot one at a time" {
  var spill = settled([:dime, :penny, :dime])
  spill.put_back(:dime)
  spill.put_back(:penny)
  arrivals = run(edit spill, 240)
  expect arrivals.map(arrival => arrival.0) == [:dime, :penny]
  expect arrivals[1].1 - arrivals[0].1 > 30
  expect spill.coins.size == 1 and spill.coins[0].placing.pose.at.y > stage.column(:dime).y - 3
}

test "the columns can be emptied into the jar" {
  var spill = settled([:dime, :quarter, :half])
  spill.send_all(:column, :jar)
  expect run(edit spill, 300).is_empty() and spill.bound_for(:jar).cents() == 85
  expect spill.coins.all(coin => (coin.placing.pose.at - stage.jar()).length() < 14)
}

test "a quarter that's put back as it falls doesn't hang in the air behind three pennies" {
  var spill = settled([:penny, :penny, :penny])
  spill.add(:quarter, Pose { at: vec2(20, -80) }, vec2(0, 100))
  _ = run(edit spill, 24)
  for kind in [Kind.penny, :penny, :penny, :quarter] { spill.put_back(kind) }
  before = spill.coins[3].placing.pose.at
  _ = run(edit spill, 48)
  expect spill.coins[3].kind == :quarter and spill.coins[3].placing.pose.at != before
}

fn is_supported(coin: Loose) -> Bool {
  at = coin.placing.pose.at
  (at.x - stage.column(coin.kind).x).abs() < 1 or (at.y - landing_y).abs() < 1
}

// In each move a coin falls from a place of its own, and then all those that are out may be put
// back.
test "a coin is only ever still on its column or on the counter" (moves: [(Kind, u8, Bool); 8]) {
  var spill = Spill()
  for index, (kind, pause, sends_back) in moves {
    spill.add(kind, Pose { at: vec2(F32(index) * 5, -80) }, vec2(0, 100))
    for frame in 0..Int(pause) / 4 {
      if sends_back and frame == Int(pause) / 8 {
        for spare in spill.bound_for(:column).kinds() { spill.put_back(spare) }
      }

      places = spill.coins.map(coin => coin.placing.pose.at)
      _ = run(edit spill, 8)
      expect spill.coins.all(coin => is_supported(coin) or not places.has(coin.placing.pose.at))
      expect spill.coins.all(coin => coin.placing.pose.at.y < landing_y + 3)
    }
  }
}
