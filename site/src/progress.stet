// How far the player has got with each pig, and which pigs that opens. It's all that a save keeps
// of the four games.
import json { Json }
import ./money/bank { Bank }
import ./money/breed { Breed }
import ./shop { Paid, Stars, Toy }

pub const stars_to_open = 12
pub const stars_on_a_shelf = 18

// One pig's money, the toy that's for sale, its shelf, and the put-backs in this sale. Older saves
// have no `paid`.
pub data Standing {
  bank: Bank,
  toy: Toy,
  stars: [Stars; 6],
  paid: Paid = [none; 6],
  put_backs: Int,
} where put_backs >= 0 and could_have_paid(bank.breed, paid)

pub fn could_have_paid(breed: Breed, paid: Paid) -> Bool {
  paid.all(price => price is not some(cents) or breed.savings.can_make(cents))
}

pub Standing is Json

pub fn Standing.star_count(self) -> Int { @stars.sum(stars => Int(stars)) }

pub fn Standing.is_full(self) -> Bool { @stars.all(stars => stars > 0) }

pub fn Standing.has_met_goal(self) -> Bool {
  claim result
    == (@stars.sum(stars => Int(stars)) >= 12 and every toy: Toy { @stars[Int(toy)] >= 1 })

  @is_full() and @star_count() >= stars_to_open
}

pub data Progress { current: Breed, pigs: [Standing; 4] }
  where Breed.all.all(breed => pigs[Int(breed)].bank.breed == breed) and opens(pigs, current)

pub Progress is Json

pub fn Progress.of(self, breed: Breed) -> read Standing { @pigs[Int(breed)] }

pub fn Progress.is_open(self, breed: Breed) -> Bool {
  claim result == every earlier: Breed {
    Int(earlier) >= Int(breed) or @pigs[Int(earlier)].has_met_goal()
  }

  opens(@pigs, breed)
}

fn opens(pigs: [Standing; 4], breed: Breed) -> Bool {
  pigs[..Int(breed)].all(pig => pig.has_met_goal())
}
