import ./coins { sums_of }

// Most tests play Pink.
pub const savings = Breed.pink.savings

fn after_letting_out(asking: Asking, kinds: [Kind]) -> Bank {
  var bank = Bank.new(asking)
  for kind in kinds { bank.let_out(kind) }
  bank
}

// Three purchases of six pennies each leave two in the pig.
fn short_of_pennies(asking: Asking) -> Bank {
  var bank = Bank.new(6)
  for next in [6, 6, asking] {
    for _ in 0..6 { bank.let_out(:penny) }
    bank.buy(next)
  }

  bank
}

test "the counter is short, exact or over" {
  expect after_letting_out(37, []).verdict() == :short(37)
  expect after_letting_out(37, [:quarter, :dime]).verdict() == :short(2)
  expect after_letting_out(37, [:quarter, :dime, :penny, :penny]).verdict() == :exact
  expect after_letting_out(37, [:quarter, :dime, :nickel]).verdict() == :over(3)
}

test "one penny too many is stuck, though the pig has plenty of money" {
  var bank = short_of_pennies(30)
  expect bank.verdict_after(:penny) == :stuck(29)
  expect bank.verdict_after(:quarter) == :short(5)
  bank.let_out(:penny)
  expect bank.verdict() == :stuck(29)
  expect bank.put_back_spares() == [:penny]
}

test "a price that needs more pennies than the pig has is rounded up" {
  expect short_of_pennies(32).price == 32
  expect short_of_pennies(33).price == 35
}

fn spares_of(take bank: Bank) -> List<Kind> { bank.put_back_spares() }

test "the spare coins are the fewest that mend the sum" {
  expect spares_of(after_letting_out(30, [:quarter, :dime, :nickel])) == [:dime]
  expect spares_of(after_letting_out(32, [:quarter, :dime])) == [:dime]
  expect spares_of(after_letting_out(4, [:quarter, :dime, :penny])) == [:dime, :quarter]
  expect spares_of(after_letting_out(35, [:quarter, :dime])).is_empty()
}

test "the shop keeps what it's paid until the pig runs low" {
  var bank = short_of_pennies(20)
  expect bank.jar == Coins { pennies: 18 }
  for _ in 0..4 { bank.let_out(:nickel) }
  bank.buy(30)
  expect bank.jar == Coins { pennies: 18, nickels: 4 }
  for _ in 0..3 { bank.let_out(:dime) }
  bank.buy(25)
  expect bank.inside.size() == 28
  bank.let_out(:quarter)
  bank.buy(30)
  expect bank.jar == Coins {} and bank.inside == savings
}

test "putting back the spare coins mends any spill" (asking: Asking, spill: List<Kind>) {
  var bank = Bank.new(asking)
  for kind in spill {
    if bank.inside.of(kind) > 0 { bank.let_out(kind) }
  }

  _ = bank.put_back_spares()
  expect bank.inside.can_make(bank.price - bank.counter.cents())
  expect bank.inside.plus(bank.counter) == savings
}

test "if the price isn't on the counter, enough coins go back to mend the sum" {
  var bank = after_letting_out(4, [:penny, :dime, :quarter, :nickel])
  expect bank.put_back_spares() == [:nickel, :dime, :quarter] and bank.verdict() == :short(3)
  expect bank.put_back_spares().is_empty()
}

// This is the largest search, with 16,632 ways to choose from.
test "with every coin out but 17 pennies, the 99¢ that's asked is left one short" {
  var bank = after_letting_out(99, Coins { ..savings, pennies: 3 }.kinds())
  _ = bank.put_back_spares()
  expect bank.counter == Coins { pennies: 3, nickels: 9, dimes: 5 } and bank.verdict() == :short(1)
}

test "a quarter goes back only if that makes for fewer coins" {
  var with_nickel = after_letting_out(30, [:nickel, :dime, :dime, :dime, :quarter])
  expect with_nickel.put_back_spares() == [:nickel, :quarter]
  var with_pennies = after_letting_out(30, Coins { pennies: 5, dimes: 3, quarters: 1 }.kinds())
  expect with_pennies.put_back_spares() == [:dime, :dime, :dime]
}

// The pig has these coins, the counter has the price, and the jar has the rest.
fn about_to_buy(inside: Coins, counter: Coins, breed: Breed = :pink) -> Bank {
  jar = breed.savings.minus(inside).minus(counter)
  Bank { breed, inside, counter, jar, price: counter.cents() }
}

test "the most that a price is ever rounded up is six cents" {
  var bank = about_to_buy(Coins { pennies: 18, quarters: 8, halves: 2 }, Coins { dimes: 1 })
  bank.buy(69)
  expect bank.price == 75
}

test "a pig with many coins but too little money for the next toy gets them all back" {
  (asking, is_refilled) = each((60, false), (61, true))
  var bank = about_to_buy(Coins { pennies: 20, nickels: 8 }, Coins { dimes: 1 })
  bank.buy(Asking(asking))
  expect (bank.inside == savings) == is_refilled and bank.price == asking
}

test "only one coin goes back if one is enough, and it's the smallest that is" {
  var bank = after_letting_out(44, [:penny, :nickel, :dime, :dime, :quarter])
  expect bank.put_back_spares() == [:dime] and bank.verdict() == :short(3)
}

test "the largest coin stays if it can, when no one coin mends the sum" {
  var bank = about_to_buy(Coins { dimes: 12, quarters: 8 }, Coins { dimes: 1, pennies: 2 })
  bank = Bank { ..bank, price: 20 }
  expect bank.put_back_spares() == [:penny, :penny]
}

// The shop has these coins from earlier sales, and the pig has the rest.
pub fn with_jar(price: Int, jar: Coins, breed: Breed = :pink) -> Bank {
  Bank { breed, inside: breed.savings.minus(jar), jar, price }
}

pub fn with_counter(price: Int, counter: Coins, breed: Breed = :pink) -> Bank {
  Bank { breed, inside: breed.savings.minus(counter), counter, price }
}

// Tries every choice of coins to put back, and gives the best one's count and what it leaves to
// find.
fn best_mend(bank: Bank) -> (Int, Int)? {
  var mends = List<(Int, Int)>()
  counter = bank.counter.kinds()
  for choice in 0..Int(2).pow(counter.size) {
    var spares = List<Kind>()
    for at, kind in counter {
      if (choice >> at) % 2 == 1 { spares.push(kind) }
    }

    owed = bank.price - bank.counter.cents() + spares.sum(kind => kind.cents)
    if sums_of(bank.inside.kinds() + spares).has(owed) { mends.push((spares.size, owed)) }
  }

  // A way that leaves the exact price beats any other.
  mends.min_by(((count, owed)) => (owed > 0, count, owed))
}

// A pig with few small coins is the kind that gets stuck.
test "in every small game, the spare coins are as few as can be, and leave least to find" {
  set_time_limit(2m)
  (pennies, nickels) = (u8(each(0, 2, 5)), u8(each(0..3)))
  own = Coins { pennies, nickels, dimes: 3, quarters: 1, halves: 1 }
  counters = [
    Coins { pennies, nickels },
    Coins { pennies },
    Coins { pennies, dimes: 2 },
    Coins { pennies: pennies / 2, nickels, dimes: 1, halves: 1 },
    Coins { nickels, quarters: 1 },
    Coins { nickels, dimes: 3, quarters: 1 },
  ]
  for counter in counters {
    for price in sums_of(own.kinds()) {
      if price == 0 { continue }
      var bank = Bank {
        breed: :pink,
        inside: own.minus(counter),
        counter,
        jar: savings.minus(own),
        price,
      }

      best = best_mend(bank)
      spares = bank.put_back_spares()
      expect best == (spares.size, price - bank.counter.cents())
    }
  }
}

test "each pig starts with its own coins" {
  counts =
    Breed.all.map(breed => Kind.all.map(kind => Int(Bank.new(1, breed: breed).inside.of(kind))))
  expect counts == [[20, 10, 13, 8, 2], [0, 0, 20, 8, 2], [0, 12, 14, 8, 2], [20, 10, 13, 8, 2]]
}

test "Blue's ball costs 20¢ whatever the shop asks, and a top at 27¢ then costs 30¢" {
  var bank = Bank.new(Asking(each(11..=17)), breed: :blue)
  expect bank.price == 20
  for _ in 0..2 { bank.let_out(:dime) }
  bank.buy(27)
  expect bank.price == 30 and bank.verdict_after(:quarter) == :stuck(5)
}

test "each pig gets its own coins back when a sale leaves it one below its limit" {
  (breed, limit) = each((Breed.pink, 28), (Breed.blue, 18), (Breed.green, 20), (Breed.gold, 28))
  for left in [limit, limit - 1] {
    var inside = Coins {}
    for kind in breed.savings.kinds()[..left] { inside.of(kind) += 1 }
    var bank = about_to_buy(inside, Coins { halves: 1 }, breed: breed)
    bank.buy(30)
    expect bank.inside == if left == limit { inside } else { breed.savings }
    expect bank.breed == breed and bank.jar == breed.savings.minus(bank.inside)
  }
}

test "Blue and Green may round a price up by nine cents" {
  inside = Coins { dimes: 14, quarters: 6 }
  var bank = about_to_buy(inside, Coins { halves: 1 }, breed: each(Breed.blue, Breed.green))
  bank.buy(11)
  expect bank.price == 20
}

test "a new price without a sale moves no coin, and is rounded up only if the pig can't make it" {
  (pennies_spent, price) = each((0, 86), (19, 86), (20, 90))
  jar = Coins { pennies: u8(pennies_spent) }
  var bank = with_jar(15, jar)
  bank.reprice(86)
  expect bank == with_jar(price, jar)
}

test "a new price that's more than the pig holds brings its coins home, and isn't rounded" {
  jar = Coins { dimes: 13, quarters: 8, halves: 2 }
  var bank = with_jar(15, jar)
  bank.reprice(70)
  expect bank == with_jar(70, jar)
  bank.reprice(71)
  expect bank == Bank.new(71) and bank.price == 71
}

test "a pig with all its coins can be asked again for any sum that they make, up to $5.00" {
  breed = each(Breed.all)
  var bank = Bank.new(1, breed: breed)
  for sum in sums_of(breed.savings.kinds()) {
    if sum == 0 { continue }
    bank.reprice(Asking(sum))
    expect bank.price == sum and bank.inside == breed.savings
  }
}
