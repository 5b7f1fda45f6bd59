import ./money/bank { with_counter }
import ./money/breed { one_for_each }
import ./money/coins { Coins }

// A pig that has all its coins, and these stars on its shelf.
pub fn standing(breed: Breed, stars: [Stars; 6] = [0; 6], toy: Toy = :ball) -> Standing {
  Standing { bank: Bank.new(toy.cheapest, breed: breed), toy, stars, put_backs: 0 }
}

// A full shelf with 12 stars, where the ball is for sale and these prices are on record.
pub fn full_shelf(bank: Bank, prices: [(Toy, Asking)]) -> Standing {
  var paid: Paid = [none; 6]
  for (toy, price) in prices { paid[Int(toy)] = price }
  Standing { bank, toy: :ball, stars: [2; 6], paid, put_backs: 0 }
}

// These coins are out for a toy at this price, and the pig has the rest.
pub fn in_sale(price: Int, counter: Coins, pig: Standing = standing(:pink)) -> Standing {
  Standing { ..pig, bank: with_counter(price, counter, breed: pig.bank.breed) }
}

// The first pigs have these shelves, and the rest are new.
pub fn with_shelves(shelves: [[Stars; 6]], current: Breed = :pink) -> Progress {
  pigs = one_for_each(breed => standing(breed, stars: shelves.get(Int(breed)) else [0; 6]))
  Progress { current, pigs }
}

// The game with one pig has got this far.
pub fn having(progress: Progress, standing: Standing) -> Progress {
  var pigs = progress.pigs
  pigs[Int(standing.bank.breed)] = standing
  Progress { current: progress.current, pigs }
}

// This pig is in play. Those before it have 12 stars each, and those after it are new.
pub fn in_play(pig: Standing) -> Progress {
  earlier: List<[Stars; 6]> = List.filled(Int(pig.bank.breed), [2; 6])
  having(with_shelves(earlier, current: pig.bank.breed), pig)
}

fn sell(edit pig: Standing, price: Int = 11, put_backs: Int = 0) {
  for _ in 0..put_backs { pig.note_put_back() }
  pig.bank = Bank.new(Asking(price))
  pig.record_sale()
}

test "each toy keeps its best stars, and the toys come round again" {
  var pig = standing(:pink)
  for put_backs in [0, 1, 3, 4, 9, 0] { sell(edit pig, put_backs: put_backs) }
  expect pig.stars == [3, 2, 2, 1, 1, 3] and pig.toy == :ball
  sell(edit pig, put_backs: 5)
  sell(edit pig)
  expect pig.stars == [3, 3, 2, 1, 1, 3] and pig.toy == :duck
}

test "each toy has the price that was last paid for it on record" {
  var pig = standing(:pink)
  for price in [12, 30] { sell(edit pig, price: price) }
  expect pig.paid == [12, 30, none, none, none, none]
  for price in [40, 50, 70, 100, 11] { sell(edit pig, price: price) }
  expect pig.paid == [11, 30, 40, 50, 70, 100]
}

fn open_pigs(progress: Progress) -> List<Breed> {
  Breed.all.filter(breed => progress.is_open(breed))
}

test "a pig opens once the one before has a full shelf with 12 stars, and not for either alone" {
  expect open_pigs(with_shelves([])) == [:pink]
  expect open_pigs(with_shelves([[3, 3, 3, 3, 0, 0]])) == [:pink]
  expect open_pigs(with_shelves([[3, 3, 3, 3, 3, 0]])) == [:pink]
  expect open_pigs(with_shelves([[2, 2, 2, 2, 2, 1]])) == [:pink]
  expect open_pigs(with_shelves([[3, 2, 2, 2, 2, 1]])) == [:pink, :blue]
  expect open_pigs(with_shelves([[3; 6], [1; 6]])) == [:pink, :blue]
  expect open_pigs(with_shelves([[2; 6], [2; 6]])) == [:pink, :blue, :green]
  expect open_pigs(with_shelves([[2; 6], [2; 6], [2; 6]])) == Breed.all
}
