// Where one pig's money is. Each coin is inside the pig, on the counter beside the price, or in the
// shop's jar. Other modules can only move coins by these methods, so the rules here hold whatever
// the physics does. What a move needs is a `proved require`, so the game can never ask for a bad
// one.
import json { Json }
import ./breed { Breed }
import ./coins { Coins, Kind }

// What the shop would like for a toy, in cents. It may ask again for any price that a pig has paid.
pub type Asking = Int where 1 <= it <= 500

// How the coins on the counter compare with the price, in cents. With `short`, the pig has coins
// that make up the difference, and with `stuck` it doesn't.
pub type Verdict = exact | short(Int) | stuck(Int) | over(Int)

pub fn Verdict.is_spoiled(self) -> Bool { self is :stuck(_) | :over(_) }

pub type Bank {
  pub readonly breed: Breed,
  pub readonly inside: Coins,
  pub readonly counter: Coins = Coins {},
  pub readonly jar: Coins = Coins {},
  pub readonly price: Int,
}
  // No coin is ever made, lost or changed for another, so the money always totals five dollars.
  claim every kind in Kind.all {
    @inside.of(kind) + @counter.of(kind) + @jar.of(kind) == @breed.savings.of(kind)
  }
  claim @inside.cents() + @counter.cents() + @jar.cents() == 500
  // Nothing is free, and no mistake is final: the child's own coins can always make the price.
  claim @price > 0 and @inside.plus(@counter).can_make(@price)

// A saved bank can only be read if it keeps those claims. A reader can't test `every kind: Kind`.
pub Bank is Json

pub fn Bank.new(asking: Asking, breed: Breed = :pink) -> Bank {
  claim never panics
  claim result.breed == breed and result.inside == breed.savings
  claim result.is_priced_from(asking)
  claim if breed is :pink | :gold { result.price == asking }

  proof has_a_sum_near(breed, breed.savings, asking)
  proof pennies_make_any_sum(asking)
  Bank { breed, inside: breed.savings, price: fair_price(breed.savings, asking) }
}

// The price is the lowest that the pig can make, from what the shop asks upward, and that rounding
// never costs the child much.
pub spec fn Bank.is_priced_from(self, asking: Asking) -> Bool {
  asking <= @price <= asking + most_rounding(@breed)
    and @inside.can_make(@price)
    and every lower in asking..@price { not @inside.can_make(lower) }
}

spec fn most_rounding(breed: Breed) -> Int {
  if breed is :blue | :green { 9 } else { 6 }
}

// The shop rounds its price up to the first sum that these coins can make.
fn fair_price(coins: Coins, asking: Asking) -> Int {
  require asking <= coins.cents()
  claim result >= asking and coins.can_make(result)
  claim every lower in asking..result { not coins.can_make(lower) }

  for price in asking..coins.cents() {
    if coins.can_make(price) { return price }
  }

  coins.cents()
}

pub fn Bank.verdict(self) -> Verdict {
  spec owed = @price - @counter.cents()
  spec can_finish = any more: Coins { @inside.pays_with(more, owed) }
  claim match result {
    :exact => owed == 0
    :short(cents) => cents == owed > 0 and can_finish
    :stuck(cents) => cents == owed > 0 and not can_finish
    :over(cents) => cents == -owed > 0
  }

  // Nobody is left shaking a pig that can't pay, or told to give up on one that can.
  claim result.is_spoiled() == not can_finish

  missing = @price - @counter.cents()
  if missing == 0 { return :exact }
  if missing < 0 { return :over(-missing) }
  if @inside.can_make(missing) { :short(missing) } else { :stuck(missing) }
}

// A coin slips out of the slot.
pub fn Bank.let_out(edit self, kind: Kind) {
  proved require @inside.of(kind) > 0
  claim every other: Kind {
    @counter.of(other) == old @counter.of(other) + Int(other == kind)
  }

  claim @counter.cents() == old @counter.cents() + kind.cents
  claim @breed == old @breed and @jar == old @jar and @price == old @price

  @inside.of(kind) -= 1
  @counter.of(kind) += 1
}

pub fn Bank.put_back(edit self, kind: Kind) {
  proved require @counter.of(kind) > 0
  claim @inside.of(kind) == old @inside.of(kind) + 1
  claim @inside.cents() == old @inside.cents() + kind.cents
  claim every other: Kind {
    @counter.of(other) == old @counter.of(other) - (if other == kind { 1 } else { 0 })
  }

  claim @breed == old @breed and @jar == old @jar and @price == old @price

  @counter.of(kind) -= 1
  @inside.of(kind) += 1
}

// Whether `more` could come out and finish the sum, if all but `kept` went back from the counter.
spec fn Bank.could_finish(self, kept: Coins, more: Coins) -> Bool {
  kept.cents() + more.cents() == @price and every kind: Kind {
    kept.of(kind) <= @counter.of(kind)
      and kept.of(kind) + more.of(kind) <= @inside.of(kind) + @counter.of(kind)
  }
}

// Mends a spoiled sum, and returns the coins that went back.
pub fn Bank.put_back_spares(edit self) -> List<Kind> {
  claim terminates
  claim never panics
  claim not @verdict().is_spoiled()
  claim if not old @verdict().is_spoiled() { result.is_empty() }

  // An exact price that's lying on the counter is never given up, and no other way to make it would
  // have kept more coins there.
  claim every part: Coins {
    if (old @counter).pays_with(part, @price) {
      @counter.cents() == @price and @counter.size() >= part.size()
    }
  }

  // Otherwise no fewer coins would have mended the sum, and no way with as few leaves less to find.
  claim every kept: Coins, more: Coins {
    if not (old @counter).can_make(@price) and (old self).could_finish(kept, more) {
      kept.size() < @counter.size()
        or (kept.size() == @counter.size() and kept.cents() <= @counter.cents())
    }
  }

  claim every kind: Kind {
    @counter.of(kind) + result.count(spare => spare == kind) == old @counter.of(kind)
  }

  claim @breed == old @breed and @jar == old @jar and @price == old @price

  if not @verdict().is_spoiled() { return [] }

  // To leave the price is to take away just what's over it.
  prove every part: Coins {
    if @counter.pays_with(part, @price) {
      @counter.pays_with(@counter.minus(part), @counter.cents() - @price)
        and @counter.minus(part).size() == @counter.size() - part.size()
    }
  }

  spares = @counter.fewest_for(@counter.cents() - @price) else @counter.minus(@most_to_keep())
  (@counter, @inside) = (@counter.minus(spares), @inside.plus(spares))
  spares.kinds()
}

// The most coins that can stay on the counter in a sum that can be finished, and of those ways, the
// one that's worth most.
fn Bank.most_to_keep(self) -> Coins {
  (own, parts) = (@inside.plus(@counter), @counter.parts())
  prove every kept in parts {
    every kind: Kind { kept.of(kind) <= own.of(kind) }
  }

  ways = parts.filter(kept => own.minus(kept).can_make(@price - kept.cents()))

  // Keeping none always works, since the child's own coins make the price.
  prove parts.has(Coins {}) and own.minus(Coins {}) == own
  prove ways.has(Coins {})
  ways.max_by(kept => (kept.size(), kept.cents())) else panic("there's always a way")
}

// Pays with the coins on the counter, and sets the next price.
pub fn Bank.buy(edit self, asking: Asking) {
  proved require @counter.cents() == @price
  claim never panics
  claim @breed == old @breed and @counter.size() == 0

  // The shop takes the price and not a cent more. It hands everything back only to a pig that has
  // run low.
  claim if old @has_run_low(asking) {
    @inside == @breed.savings
  } else {
    @inside == old @inside and @jar.cents() == old @jar.cents() + old @price
  }

  // This holds however the pig has been emptied.
  claim @is_priced_from(asking)

  self = ready_for(asking, @breed, @inside)
}

// Sets another price without a sale, by the same rules.
pub fn Bank.reprice(edit self, asking: Asking) {
  proved require @counter.size() == 0
  claim never panics
  claim @breed == old @breed and @counter.size() == 0 and @is_priced_from(asking)
  claim if old @has_run_low(asking) {
    @inside == @breed.savings
  } else {
    @inside == old @inside and @jar == old @jar
  }

  self = ready_for(asking, @breed, @inside)
}

// The limits are written out, so that a slip in the table would be caught.
pub spec fn Bank.has_run_low(self, asking: Asking) -> Bool {
  fewest = match @breed {
    :pink | :gold => 28
    :blue => 18
    :green => 20
  }

  @inside.size() < fewest or @inside.cents() < asking
}

// The start of a sale. The jar has every coin that isn't inside, unless the pig has run low.
fn ready_for(asking: Asking, breed: Breed, inside: Coins) -> Bank {
  proved require every kind: Kind { inside.of(kind) <= breed.savings.of(kind) }

  proof has_a_sum_near(breed, inside, asking)
  if inside.size() < breed.fewest_coins or inside.cents() < asking {
    Bank.new(asking, breed: breed)
  } else {
    Bank { breed, inside, jar: breed.savings.minus(inside), price: fair_price(inside, asking) }
  }
}

// Takes the large coins that fit, and then small ones. If those fall short, one more quarter is
// near enough, since a pig that hasn't run low has plenty of small coins.
proof fn has_a_sum_near(breed: Breed, coins: Coins, asking: Asking) {
  require every kind: Kind { coins.of(kind) <= breed.savings.of(kind) }
  claim if coins.size() >= breed.fewest_coins and coins.cents() >= asking {
    any part: Coins {
      asking <= part.cents() <= asking + most_rounding(breed)
        and coins.pays_with(part, part.cents())
    }
  }

  if coins.size() < breed.fewest_coins or coins.cents() < asking { return }
  halves = min(asking / 50, Int(coins.halves))
  quarters = min((asking - 50 * halves) / 25, Int(coins.quarters))
  rest = asking - 50 * halves - 25 * quarters
  dimes = min(rest / 10, Int(coins.dimes))
  nickels = min((rest - 10 * dimes) / 5, Int(coins.nickels))
  pennies = rest - 10 * dimes - 5 * nickels
  large = Coins { quarters: u8(quarters), halves: u8(halves) }
  part = if pennies <= coins.pennies {
    Coins { ..large, pennies: u8(pennies), nickels: u8(nickels), dimes: u8(dimes) }
  } else if nickels < coins.nickels {
    Coins { ..large, nickels: u8(nickels + 1), dimes: u8(dimes) }
  } else if dimes < coins.dimes {
    Coins { ..large, dimes: u8(dimes + 1) }
  } else {
    Coins { ..large, quarters: u8(quarters + 1) }
  }

  prove asking <= part.cents() <= asking + most_rounding(breed)
    and coins.pays_with(part, part.cents())
}

proof fn pennies_make_any_sum(asking: Asking) {
  claim any part: Coins { Breed.pink.savings.pays_with(part, asking) }

  halves = min(asking / 50, 2)
  quarters = min((asking - 50 * halves) / 25, 8)
  rest = asking - 50 * halves - 25 * quarters
  dimes = min(rest / 10, 13)
  nickels = min((rest - 10 * dimes) / 5, 10)
  small = Coins {
    pennies: u8(rest - 10 * dimes - 5 * nickels),
    nickels: u8(nickels),
    dimes: u8(dimes),
  }

  prove Breed.pink.savings.pays_with(
    Coins { ..small, quarters: u8(quarters), halves: u8(halves) },
    asking,
  )
}

// ## Looking ahead

// The verdict if a coin of this kind were the next one out, or none if the pig has no such coin.
pub fn Bank.verdict_after(self, kind: Kind) -> Verdict? {
  claim (result is none) == (@inside.of(kind) == 0)
  spec owed = @price - @counter.cents() - kind.cents
  spec can_finish = any more: Coins {
    @inside.pays_with(more, owed) and more.of(kind) < @inside.of(kind)
  }

  claim if result is some(verdict) {
    (verdict == :exact) == (owed == 0) and verdict.is_spoiled() == not can_finish
  }

  if @inside.of(kind) == 0 { return none }
  var trial = copy self
  trial.let_out(kind)
  trial.verdict()
}

// The verdict if all of these coins came out.
pub fn Bank.verdict_after_all(self, coins: Coins) -> Verdict {
  proved require every kind: Kind { coins.of(kind) <= @inside.of(kind) }

  Bank { ..self, inside: @inside.minus(coins), counter: @counter.plus(coins) }.verdict()
}
