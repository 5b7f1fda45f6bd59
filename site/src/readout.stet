// The part of a game that the page puts into words.
import ./game { Game }
import ./money/bank { Verdict }
import ./money/breed { Breed }
import ./money/coins { Coins }
import ./shop { Stage, Toy }

// The sums are counted from the coins that are drawn, and not taken from the bank.
pub data Readout {
  breed: Breed,
  stage: Stage,
  toy: Toy,
  price: Int,
  verdict: Verdict,
  score: Int,
  in_pig: Int,
  columns: Coins,
  in_jar: Int,
  has_knife: Bool,
  is_alarmed: Bool,
  is_shelf_full: Bool,
  can_try_again: Bool,
}

pub fn Readout.of(game: Game) -> Readout {
  spec bank = game.standing.bank
  claim result.total() == 500 and result.in_pig == bank.inside.cents()
  claim game.shop.stage == :paying or result.columns == bank.counter
  claim result.price == bank.price and result.verdict == bank.verdict()
  claim result.toy == game.standing.toy and result.score == game.standing.score()

  // Without hints, her words about a short sum give only the price, or what's on the counter.
  claim if not bank.breed.has_hints and bank.verdict() is :short(_) {
    paid = bank.counter.cents()
    game.shop.stage == :refilling
      or result.speech()
        == if paid == 0 {
          "I need exactly {money(bank.price)} for the {game.standing.toy.title}."
        } else {
          "That’s {money(paid)}."
        }
  }

  // At every stage, the child says "Oh no!" just when no coins in the pig can finish the sum.
  spec owed = bank.price - bank.counter.cents()
  claim result.speech().starts_with("Oh no!")
    == not any more: Coins { bank.inside.pays_with(more, owed) }

  standing = game.standing
  Readout {
    breed: standing.bank.breed,
    stage: game.shop.stage,
    toy: standing.toy,
    price: standing.bank.price,
    verdict: standing.bank.verdict(),
    score: standing.score(),
    in_pig: game.heap.tally().cents() + game.spill.bound_for(:pig).cents(),
    columns: game.spill.bound_for(:column),
    in_jar: game.spill.bound_for(:jar).cents(),
    has_knife: game.knife.is_poked,
    is_alarmed: game.alarm > 0,
    is_shelf_full: standing.is_full(),
    can_try_again: game.can_try_again(),
  }
}

pub fn Readout.total(self) -> Int { @in_pig + @columns.cents() + @in_jar }

// What the child says.
pub fn Readout.speech(self) -> Text {
  claim result.starts_with("Oh no!") == (@verdict.is_spoiled() and @stage != :refilling)

  if @stage == :refilling { return "Pocket money! All my coins are coming home." }
  match @verdict {
    :exact => "Exactly {money(@price)}! The {@toy.title} is mine!"
    :short(_) if @is_alarmed => "Not that one! Let go!"
    :short(cents) if cents == @price => "I need exactly {money(@price)} for the {@toy.title}."
    :short(cents) if not @breed.has_hints => "That’s {money(@price - cents)}."
    :short(cents) => "That’s {money(@price - cents)}. Just {money(cents)} more!"
    :stuck(cents) => "Oh no! The coins left in the pig can’t make {money(cents)}."
    :over(cents) => "Oh no! That’s {money(cents)} too much."
  }
}

pub fn money(cents: Int) -> Text {
  if cents < 100 { "{cents}¢" } else { "${cents / 100}.{(cents % 100).zero_pad(2)}" }
}
