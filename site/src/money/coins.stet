// The kinds of coin, handfuls of them, and which sums a handful can make.
import json { Json }

pub table Kind | cents: Int {
  penny        | 1
  nickel       | 5
  dime         | 10
  quarter      | 25
  half         | 50
}

// A handful is only how many there are of each kind.
pub data Coins { pennies: u8 = 0, nickels: u8 = 0, dimes: u8 = 0, quarters: u8 = 0, halves: u8 = 0 }

pub Coins is Json

pub fn Coins.of(self, kind: Kind) -> edit u8 {
  match kind {
    :penny => @pennies
    :nickel => @nickels
    :dime => @dimes
    :quarter => @quarters
    :half => @halves
  }
}

pub fn Coins.size(self) -> Int {
  claim result == Kind.all.sum(kind => Int(@of(kind)))

  Int(@pennies) + @nickels + @dimes + @quarters + @halves
}

pub fn Coins.cents(self) -> Int {
  claim result == Kind.all.sum(kind => @of(kind) * kind.cents)

  Int(@pennies) + 5 * Int(@nickels) + 10 * Int(@dimes) + 25 * Int(@quarters) + 50 * Int(@halves)
}

pub fn Coins.plus(self, more: Coins) -> Coins {
  claim every kind: Kind { result.of(kind) == @of(kind) + more.of(kind) }

  Coins {
    pennies: @pennies + more.pennies,
    nickels: @nickels + more.nickels,
    dimes: @dimes + more.dimes,
    quarters: @quarters + more.quarters,
    halves: @halves + more.halves,
  }
}

pub fn Coins.minus(self, part: Coins) -> Coins {
  claim every kind: Kind { result.of(kind) == @of(kind) - part.of(kind) }

  Coins {
    pennies: @pennies - part.pennies,
    nickels: @nickels - part.nickels,
    dimes: @dimes - part.dimes,
    quarters: @quarters - part.quarters,
    halves: @halves - part.halves,
  }
}

// Each coin in turn, from the least valuable.
pub fn Coins.kinds(self) -> List<Kind> {
  claim every kind: Kind { result.count(coin => coin == kind) == @of(kind) }

  Kind.all.flat_map(kind => List.filled(@of(kind), kind))
}

// Every handful that can be taken from these coins.
pub fn Coins.parts(self) -> List<Coins> {
  claim every part: Coins {
    result.has(part) == every kind: Kind { part.of(kind) <= @of(kind) }
  }

  var parts: List<Coins> = [Coins {}]
  for kind in Kind.all { parts = with_up_to(parts, kind, @of(kind)) }
  parts
}

// Each of these handfuls with every number of one kind of coin, from none to `most`.
fn with_up_to(handfuls: [Coins], kind: Kind, most: u8) -> List<Coins> {
  proved require every handful in handfuls { handful.of(kind) == 0 }
  claim every part: Coins {
    result.has(part) == (part.of(kind) <= most and handfuls.has(part.having(kind, 0)))
  }

  var found = List<Coins>()
  for count in 0..=Int(most) {
    invariant every part: Coins {
      found.has(part) == (part.of(kind) < count and handfuls.has(part.having(kind, 0)))
    }

    found.append(handfuls.map(handful => handful.having(kind, u8(count))))
  }

  found
}

fn Coins.having(take self, kind: Kind, count: u8) -> Coins {
  @of(kind) = count
  self
}

// What it means for `part` to be some of these coins, and to add up to exactly this amount.
pub spec fn Coins.pays_with(self, part: Coins, amount: Int) -> Bool {
  part.cents() == amount and every kind: Kind { part.of(kind) <= @of(kind) }
}

pub fn Coins.can_make(self, amount: Int) -> Bool {
  claim result == any part: Coins { @pays_with(part, amount) }

  @change_for(amount) is not none
}

// Taking the largest coin first isn't enough, since a quarter and three dimes can make 30. So this
// tries every number of the two large coins.
fn Coins.change_for(self, amount: Int) -> Coins? {
  claim if result is some(part) { @pays_with(part, amount) }
  claim if result is none {
    every part: Coins { not @pays_with(part, amount) }
  }

  for halves in 0..=Int(@halves) {
    invariant every part: Coins {
      if @pays_with(part, amount) { part.halves >= halves }
    }

    for quarters in 0..=Int(@quarters) {
      invariant every part: Coins {
        if @pays_with(part, amount) and part.halves == halves { part.quarters >= quarters }
      }

      if @top_up(u8(halves), u8(quarters), amount) is some(change) { return change }
    }
  }

  none
}

// The fewest of these coins that make the amount. Unlike `change_for`, it can't stop at the first
// way that it finds.
pub fn Coins.fewest_for(self, amount: Int) -> Coins? {
  claim if result is some(part) { @pays_with(part, amount) }
  claim every part: Coins {
    if @pays_with(part, amount) { is_as_few(result, part) }
  }

  var fewest: Coins? = none
  for halves in 0..=Int(@halves) {
    invariant if fewest is some(part) { @pays_with(part, amount) }
    invariant every part: Coins {
      if @pays_with(part, amount) and part.halves < halves { is_as_few(fewest, part) }
    }

    for quarters in 0..=Int(@quarters) {
      invariant if fewest is some(part) { @pays_with(part, amount) }
      invariant every part: Coins {
        is_tried = part.halves < halves or (part.halves == halves and part.quarters < quarters)
        if @pays_with(part, amount) and is_tried { is_as_few(fewest, part) }
      }

      change = @top_up(u8(halves), u8(quarters), amount) else continue
      if fewest is some(best) and best.size() <= change.size() { continue }
      fewest = change
    }
  }

  fewest
}

spec fn is_as_few(found: Coins?, part: Coins) -> Bool {
  found is some(coins) and coins.size() <= part.size()
}

// Adds dimes, nickels and pennies to these large coins. Each of those is worth a whole number of
// the next, so here it never hurts to take the largest first, and that takes the fewest.
fn Coins.top_up(self, halves: u8, quarters: u8, amount: Int) -> Coins? {
  require halves <= @halves and quarters <= @quarters
  claim if result is some(part) { @pays_with(part, amount) }
  claim if result is none {
    every part: Coins {
      if @pays_with(part, amount) { part.halves != halves or part.quarters != quarters }
    }
  }

  large = 50 * Int(halves) + 25 * Int(quarters)
  if amount < large { return none }
  rest = amount - large
  dimes = min(rest / 10, Int(@dimes))
  nickels = min((rest - 10 * dimes) / 5, Int(@nickels))
  pennies = rest - 10 * dimes - 5 * nickels
  if pennies > @pennies { return none }
  Coins { pennies: u8(pennies), nickels: u8(nickels), dimes: u8(dimes), quarters, halves }
}
