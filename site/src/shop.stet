// The toys that the child wants, one after another, and the stages of buying each.
import json { Json }
import random { Rng }
import ./money/bank { Asking }

// Each toy's price is drawn from its own range, so later ones take more coins.
pub table Toy | title: Str     | cheapest: Asking | dearest: Asking {
  ball        | "ball"         | 11               | 17
  top         | "spinning top" | 21               | 32
  duck        | "duck"         | 35               | 42
  boat        | "sailboat"     | 45               | 62
  rocket      | "rocket"       | 65               | 77
  bear        | "teddy bear"   | 80               | 97
}

pub Toy is Json

pub fn Toy.asking(self, edit rng: Rng) -> Asking { Asking(rng.between(@cheapest, @dearest)) }

// The player only has the pig while `shaking`. An exact sum brings `cheering`, and if no more coins
// slip out, they go to the jar in `paying`. In `refilling`, the jar comes back as pocket money.
pub type Stage = shaking | cheering | paying | refilling

// A toy's best score, or 0 if it's never been bought.
pub type Stars = Int where 0 <= it <= 3

// What was last paid for each toy. One that was bought before prices were saved has none.
pub type Paid = [Asking?; 6]

// `toy` is the one that's for sale, and `sales` counts those of this visit. `age` is the time
// that's been spent in this stage, and `time_since_cheer` runs on from cheering into paying.
pub type Shop {
  pub readonly toy: Toy = :ball,
  pub readonly stage: Stage = :shaking,
  pub readonly age: F32 = 0,
  pub readonly time_on_sale: F32 = 0,
  pub readonly time_since_cheer: F32 = 0,
  pub readonly sales: Size = 0,
  pub readonly stars: [Stars; 6] = [0; 6],
  pub readonly paid: Paid = [none; 6],
  pub readonly put_backs: Int = 0,
}
  claim @put_backs >= 0

pub fn Shop.new() -> Shop { Shop {} }

// A shop that goes on from an earlier visit.
pub fn Shop.resumed(toy: Toy, stars: [Stars; 6], paid: Paid, put_backs: Int) -> Shop {
  proved require put_backs >= 0
  claim result.toy == toy and result.stars == stars and result.put_backs == put_backs
  claim result.paid == paid

  Shop { toy, stars, paid, put_backs }
}

pub fn Shop.wait(edit self, seconds: F32) {
  @age += seconds
  @time_on_sale += seconds
  @time_since_cheer += seconds
}

pub fn Shop.begin(edit self, stage: Stage) {
  (@stage, @age) = (stage, 0)
  if stage == :cheering { @time_since_cheer = 0 }
}

pub fn Shop.offer(edit self, toy: Toy) { (@toy, @time_on_sale) = (toy, 0) }

pub fn Shop.note_put_back(edit self) { @put_backs += 1 }

// The stars that this toy would earn now.
pub fn Shop.score(self) -> Int {
  claim (result == 3) == (@put_backs == 0)
    and (result == 1) == (@put_backs > 3)
    and 1 <= result <= 3

  if @put_backs == 0 { 3 } else if @put_backs <= 3 { 2 } else { 1 }
}

pub fn Shop.sell(edit self, price: Asking) {
  claim @sales == old @sales + 1 and @put_backs == 0
  claim Int(@toy) == (Int(old @toy) + 1) % 6

  // A toy keeps its best stars, and no other toy's change.
  claim every toy: Toy {
    best = old @stars[Int(toy)]
    @stars[Int(toy)] == if toy == old @toy { max(best, old @score()) } else { best }
  }

  sold = Int(@toy)
  @stars[sold] = max(@stars[sold], @score())
  @paid[sold] = price
  @toy = Toy.all[(sold + 1) % Toy.all.size]
  @sales += 1
  (@put_backs, @time_on_sale) = (0, 0)
}
