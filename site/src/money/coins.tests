// Every sum that some of these coins make. It's the slow model that `can_make` and the bank are
// checked against, so it must never call either of them.
pub fn sums_of(kinds: [Kind]) -> Set<Int> {
  var sums = Set.of([0])
  for kind in kinds {
    for sum in copy sums { _ = sums.add(sum + kind.cents) }
  }

  sums
}

test "a quarter doesn't get in the way of three dimes" {
  coins = Coins { dimes: 3, quarters: 1 }
  sums = List.filled_by(60, amount => amount).filter(amount => coins.can_make(amount))
  expect sums == [0, 10, 20, 25, 30, 35, 45, 55]
}

test "an empty hand makes only nothing" {
  expect Coins {}.can_make(0)
  expect not Coins {}.can_make(1) and not Coins {}.can_make(-1)
}

type FewKinds = List<Kind> where it.size <= 12

test "it agrees with a list of every sum that the coins make" (kinds: FewKinds) {
  var coins = Coins {}
  for kind in kinds { coins.of(kind) += 1 }
  sums = sums_of(kinds)
  expect coins.size() == kinds.size and coins.cents() == kinds.sum(kind => kind.cents)
  expect coins.kinds() == kinds.sorted_by(kind => kind.cents)
  for amount in -1..=coins.cents() + 1 { expect coins.can_make(amount) == sums.has(amount) }
}
