// The toys that the child wants, one after another, and the stages of buying each.
import json { Json }
import random { Rng }
import ./money/bank { Asking }

// Each toy's price is drawn from its own range, so later ones take more coins.
pub table Toy | title: Str     | cheapest: Asking | dearest: Asking {
  ball        | "ball"         | 11               | 17
  top         | "spinning top" | 21               | 32
  duck        | "duck"         | 35               | 42
  boat        | "sailboat"     | 45               | 62
  rocket      | "rocket"       | 65               | 77
  bear        | "teddy bear"   | 80               | 97
}

pub Toy is Json

pub fn Toy.asking(self, edit rng: Rng) -> Asking { Asking(rng.between(@cheapest, @dearest)) }

// The player only has the pig while `shaking`. An exact sum brings `cheering`, and if no more coins
// slip out, they go to the jar in `paying`. In `refilling`, the jar comes back as pocket money.
pub type Stage = shaking | cheering | paying | refilling

// A toy's best score, or 0 if it's never been bought.
pub type Stars = Int where 0 <= it <= 3

// What was last paid for each toy. One that was bought before prices were saved has none.
pub type Paid = [Asking?; 6]

// How far a sale has got, which a reload forgets. `sales` counts those of this visit. `age` is the
// time that's been spent in this stage, and `time_since_cheer` runs on from cheering into paying.
pub type Shop {
  pub readonly stage: Stage = :shaking,
  pub readonly age: F32 = 0,
  pub readonly time_on_sale: F32 = 0,
  pub readonly time_since_cheer: F32 = 0,
  pub readonly sales: Size = 0,
}

pub fn Shop.new() -> Shop { Shop {} }

pub fn Shop.wait(edit self, seconds: F32) {
  @age += seconds
  @time_on_sale += seconds
  @time_since_cheer += seconds
}

pub fn Shop.begin(edit self, stage: Stage) {
  (@stage, @age) = (stage, 0)
  if stage == :cheering { @time_since_cheer = 0 }
}

pub fn Shop.show_new_toy(edit self) { @time_on_sale = 0 }

pub fn Shop.count_sale(edit self) {
  claim @sales == old @sales + 1

  @sales += 1
  @show_new_toy()
}
