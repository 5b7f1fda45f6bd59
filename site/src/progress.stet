// How far the player has got with each pig, and which pigs that opens. It's all that a save keeps
// of the four games.
import json { Json }
import ./money/bank { Asking, Bank }
import ./money/breed { Breed }
import ./shop { Paid, Stars, Toy }

pub const first_toy = Toy.ball
pub const stars_to_open = 12
pub const stars_on_a_shelf = 18

// One pig's money, the toy that's for sale, its shelf, and the put-backs in this sale. A game plays
// on this very record, and the browser stores it as it is. Older saves have no `paid`.
pub data Standing {
  bank: Bank,
  toy: Toy,
  stars: [Stars; 6],
  paid: Paid = [none; 6],
  put_backs: Int,
} where put_backs >= 0 and could_have_paid(bank.breed, paid)

pub fn could_have_paid(breed: Breed, paid: Paid) -> Bool {
  paid.all(price => price is not some(cents) or breed.savings.can_make(cents))
}

pub Standing is Json

// Nothing has been bought, and the first toy is for sale.
pub fn Standing.new(bank: Bank) -> Standing {
  Standing { bank, toy: first_toy, stars: [0; 6], put_backs: 0 }
}

pub fn Standing.note_put_back(edit self) { @put_backs += 1 }

// The stars that this toy would earn now.
pub fn Standing.score(self) -> Int {
  claim (result == 3) == (@put_backs == 0)
    and (result == 1) == (@put_backs > 3)
    and 1 <= result <= 3

  if @put_backs == 0 { 3 } else if @put_backs <= 3 { 2 } else { 1 }
}

// Puts the toy on the shelf, with its price on record, and brings up the next. The bank has still
// to pay for it.
pub fn Standing.record_sale(edit self) {
  claim never panics
  claim @bank == old @bank and @put_backs == 0
  claim Int(@toy) == (Int(old @toy) + 1) % 6

  // A toy keeps its best stars, and no other toy's change.
  claim every toy: Toy {
    best = old @stars[Int(toy)]
    @stars[Int(toy)] == if toy == old @toy { max(best, old @score()) } else { best }
  }

  claim every toy: Toy {
    @paid[Int(toy)] == if toy == old @toy { some(@bank.price) } else { old @paid[Int(toy)] }
  }

  sold = Int(@toy)
  @stars[sold] = max(@stars[sold], @score())
  @paid[sold] = Asking(@bank.price)
  @toy = Toy.all[(sold + 1) % Toy.all.size]
  @put_backs = 0
}

pub fn Standing.star_count(self) -> Int { @stars.sum(stars => Int(stars)) }

pub fn Standing.is_full(self) -> Bool { @stars.all(stars => stars > 0) }

pub fn Standing.has_met_goal(self) -> Bool {
  claim result
    == (@stars.sum(stars => Int(stars)) >= 12 and every toy: Toy { @stars[Int(toy)] >= 1 })

  @is_full() and @star_count() >= stars_to_open
}

// ## All four pigs

pub data Progress { current: Breed, pigs: [Standing; 4] }
  where Breed.all.all(breed => pigs[Int(breed)].bank.breed == breed) and opens(pigs, current)

pub Progress is Json

pub fn Progress.of(self, breed: Breed) -> read Standing { @pigs[Int(breed)] }

pub fn Progress.is_open(self, breed: Breed) -> Bool {
  claim result == every earlier: Breed {
    Int(earlier) >= Int(breed) or @pigs[Int(earlier)].has_met_goal()
  }

  opens(@pigs, breed)
}

fn opens(pigs: [Standing; 4], breed: Breed) -> Bool {
  pigs[..Int(breed)].all(pig => pig.has_met_goal())
}
