import shading { vec2 }
import ./contacts { add_between }

const floor = Rod { at: vec2(0, 5), axis: vec2(1, 0), reach: 200, radius: 5 }

// Lets coins fall onto a floor whose top is at 0, and returns them with the hardest knock.
fn drop(coins: [Rod], steps: Int) -> (List<Rod>, F32) {
  var rods: List<Rod> = [floor], solver = Solver(), hardest: F32 = 0
  rods.extend(coins)
  for _ in 0..steps {
    var found = List<Contact>()
    for first in 1..rods.size {
      rods[first].velocity.y += 1000.0 / 240
      for second in 0..first { add_between(edit found, rods, first, second) }
    }

    hardest = max(hardest, solver.solve(edit rods, found, 1.0 / 240))
    for edit rod in rods { rod.move(1.0 / 240) }
  }

  _ = rods.remove(0)
  (rods, hardest)
}

fn coin(x: F32, y: F32, angle: F32) -> Rod { Rod.loose(vec2(x, y), angle, 24, 4) }

test "a coin that lands on its edge clinks, topples and lies flat" {
  (coins, hardest) = drop([coin(0, -50, 1.1)], 480)
  expect coins[0].at.y.is_near(-2, 0.15) and coins[0].axis.y.abs() < 0.01
  expect 250 < hardest < 400
}

test "eight coins stand in a stack" {
  (coins, _) = drop(List.filled_by(8, k => coin(F32(k % 2), -2.2 - F32(k) * 4.2, 0)), 720)
  for k, rod in coins {
    expect rod.at.y.is_near(-2 - F32(k) * 4, 0.7) and rod.at.x.abs() < 2
    expect rod.velocity.length() < 1
  }
}

test "crossed coins come apart" {
  (coins, _) = drop([coin(0, -30, 0), coin(3, -33, 1.4)], 240)
  expect not coins[0].crosses(coins[1])
}
