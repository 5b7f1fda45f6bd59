// The four pigs, in the order that they open.
import json { Json }
import ./coins { Coins }

const mixed = Coins { pennies: 20, nickels: 10, dimes: 13, quarters: 8, halves: 2 }
const from_nickels = Coins { nickels: 12, dimes: 14, quarters: 8, halves: 2 }
const from_dimes = Coins { dimes: 20, quarters: 8, halves: 2 }

// Each pig's savings come to five dollars. With fewer than `fewest_coins`, it gets the shop's jar
// back as pocket money. Without hints, the player does the sums.
pub table Breed | title: Str | savings: Coins | fewest_coins: Int | has_hints: Bool {
  pink          | "Pink"     | mixed          | 28                | true
  blue          | "Blue"     | from_dimes     | 18                | true
  green         | "Green"    | from_nickels   | 20                | false
  gold          | "Gold"     | mixed          | 28                | false
}

pub Breed is Json

pub fn Breed.previous(self) -> Breed? { Breed.all.get(Int(self) - 1) }

pub fn Breed.next(self) -> Breed? { Breed.all.get(Int(self) + 1) }

// One value for each pig, in order.
pub fn one_for_each<T>(make: fn(Breed) -> T) -> [T; 4] {
  [make(:pink), make(:blue), make(:green), make(:gold)]
}
