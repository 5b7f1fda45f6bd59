// One pig's game. The physics decides which coins move, and tells the bank, which keeps the rules.
import random { Rng }
import shading { Vec2, mix }
import ./hand { Hand }
import ./knife { Knife }
import ./layout { Layout }
import ./money/bank { Asking, Bank, Verdict }
import ./money/breed { Breed }
import ./money/coins { Coins, Kind }
import ./physics/heap { Coin, Heap }
import ./pig { Pig }
import ./progress { Standing, first_toy }
import ./shop { Shop, Stage, Toy }
import ./spill { Spill }

// This is long enough for the pig to stand up, and for the last coin to reach its column.
const cheering_seconds: F32 = 2.2
pub const paying_seconds: F32 = 1.3

// A frame that's shorter than the first is skipped. A hidden tab gets no frames, so one that's
// longer than the second is cut short.
const shortest_frame: F32 = 0.001
const longest_frame: F32 = 0.07

// Slow motion is slower without hints, where the player needs time to do the sum.
const pace_with_hints: F32 = 0.25
const pace_without_hints: F32 = 0.1

// These are shares in each second. Time slows almost at once, and comes back gently.
const slowing_rate: F32 = 30
const quickening_rate: F32 = 6
const calming_rate: F32 = 2

// The slack keeps a frame that's a hair late from costing a whole extra step.
const step_slack: F32 = 0.1
const most_steps = 20

// Everything that a player can do. Places are in the world's units. `lift` is the finger or the
// mouse button coming up, and `let_go` is a hold that ends in any other way.
pub type Input =
  | press(Vec2)
  | drag(Vec2)
  | lift
  | let_go
  | steer(way: F32, is_on: Bool)
  | rattle(Bool)
  | toggle_knife
  | put_back(Kind)
  | put_back_spares
  | try_again(Toy)

// What a press can take hold of.
pub type Part = knife | pig

// A clatter's force runs from 0 to 1.
pub type Noise = clatter(F32) | clink(Kind) | gulp | groan | fanfare

// `standing` has the bank and the shelf, and is all that's saved. `gulp` fades from 1 after the pig
// swallows, and `alarm` after a wrong coin starts to slide out. `pace` is 1 at full speed, and less
// in slow motion.
pub type Game {
  pub readonly standing: Standing,
  pub readonly heap: Heap,
  pub readonly spill: Spill = Spill(),
  pub readonly shop: Shop = Shop(),
  pub readonly pig: Pig = Pig(),
  pub readonly knife: Knife = Knife(),
  pub readonly layout: Layout = Layout.new(1.6),
  pub readonly time: F64 = 0.0,
  pub readonly gulp: F32 = 0,
  pub readonly alarm: F32 = 0,
  pace: F32 = 1,
  noises: List<Noise> = [],
  last_clatter: F64 = 0.0,
  hand: Hand = Hand(),
  rng: Rng,
}
  // The coins that can be seen are always the ones that the bank counts.
  claim agrees_with_bank(@heap, @spill, @standing.bank, @shop.stage)
  // Only an exact sum is handed over, and none is begun until its price is shown.
  claim if @shop.stage == :paying { @standing.bank.counter.cents() == @standing.bank.price }
  claim if @shop.stage == :refilling { @standing.bank.inside == @standing.bank.breed.savings }
  // Without hints, the child never cries out.
  claim @standing.bank.breed.has_hints or @alarm == 0

// A coin that's on its way to the pig counts as inside. The bank has the price on the counter until
// the shop has been paid, though those coins are already bound for the jar.
pub spec fn agrees_with_bank(heap: Heap, spill: Spill, bank: Bank, stage: Stage) -> Bool {
  opaque

  every kind: Kind {
    handed_over = if stage == :paying { Int(bank.counter.of(kind)) } else { 0 }
    heap.count(kind) + spill.count(:pig, kind) == bank.inside.of(kind)
      and spill.count(:column, kind) == bank.counter.of(kind) - handed_over
      and spill.count(:jar, kind) == bank.jar.of(kind) + handed_over
  }
}

pub fn Game.new(seed: Int, breed: Breed = :pink) -> Game {
  var rng = random.new(seed)
  bank = Bank.new(first_toy.asking(edit rng), breed: breed)
  Game { standing: Standing(bank), heap: Heap.scattered(bank.inside, edit rng), rng }
}

// Goes on from an earlier visit, with every coin where it was bound for. If the sum was exact, the
// coins have been handed over, so that nothing calls off the sale, and the first step completes it.
pub fn Game.resumed(standing: Standing, seed: Int) -> Game {
  claim result.standing == standing and not result.knife.is_poked
  claim (result.shop.stage == :paying) == (standing.bank.verdict() == :exact)

  var rng = random.new(seed)
  var shop = Shop()
  bank = standing.bank
  spill = if bank.verdict() == :exact {
    shop.begin(:paying)
    shop.wait(paying_seconds)
    Spill.at_rest(Coins {}, bank.jar.plus(bank.counter))
  } else {
    Spill.at_rest(bank.counter, bank.jar)
  }

  Game { standing, heap: Heap.scattered(bank.inside, edit rng), spill, shop, rng }
}

// `aspect` is the window's width over its height.
pub fn Game.resize(edit self, aspect: F32) {
  claim @standing == old @standing and identical(@shop, old @shop)

  @layout = Layout.new(aspect)
}

// ## Input

pub fn Game.handle(edit self, input: Input) {
  spec was = old @standing.bank

  // No input buys a toy, and only a tap on the shelf changes what's for sale. Each coin that goes
  // back counts against the stars, and none is forgotten.
  claim @shop.sales == old @shop.sales and @standing.stars == old @standing.stars
  claim @standing.paid == old @standing.paid and @standing.bank.breed == was.breed
  claim input is :try_again(_)
    or (@standing.toy == old @standing.toy
      and @standing.bank.price == was.price
      and @standing.bank.jar == was.jar)
  claim @standing.put_backs - old @standing.put_backs
    == was.counter.size() - @standing.bank.counter.size()

  // A tap on a column puts back just that coin, the button mends the sum without giving up the
  // price, a tap on the shelf offers that toy or does nothing, and no other input moves a coin.
  claim match input {
    :put_back(tapped) => every kind: Kind {
      goes_back = kind == tapped and was.counter.of(kind) > 0 and old @shop.stage == :shaking
      @standing.bank.counter.of(kind) == was.counter.of(kind) - Int(goes_back)
    }
    :put_back_spares => not @standing.bank.verdict().is_spoiled()
      and (was.verdict().is_spoiled() or @standing.bank == was)
      and (not was.counter.can_make(was.price) or @standing.bank.counter.cents() == was.price)
    :try_again(toy) => if old @can_try_again() {
      @offers_again(toy, old @standing)
    } else {
      identical(self, old self)
    }
    else => @standing.bank == was
  }

  // Whatever is in the jar, a tap never leaves the child a price that the pig's coins can't make.
  claim if input is :try_again(_) and old @can_try_again() {
    any part: Coins { @standing.bank.inside.pays_with(part, @standing.bank.price) }
  }

  // A hold that's cut short is no tap.
  claim input is :lift | :drag(_) | :toggle_knife or @knife.is_poked == old @knife.is_poked

  match input {
    :press(at) => if @part_at(at) is some(part) { @grab(part, at) }
    :drag(at) => {
      @hand.drag(at)
      @knife.drag(at, @pig.pose)
    }
    :lift => {
      @hand.let_go()
      @knife.lift()
    }
    :let_go => {
      @hand.let_go()
      @knife.let_go()
    }
    :steer(way, is_on) => @hand.steer(way, is_on)
    :rattle(is_on) => @hand.rattle(is_on)
    :toggle_knife => @knife.toggle()
    :put_back(kind) => if @shop.stage == :shaking and @standing.bank.counter.of(kind) > 0 {
      @put_back(kind)
    }
    :put_back_spares => @put_back_spares()
    :try_again(toy) => if @can_try_again() { @try_again(toy) }
  }
}

// What a press on the picture takes hold of. These outlines are wider than what's drawn, so that a
// finger doesn't miss. That would rob a button of its taps, so `Foreground.hides` has its own.
pub fn Game.part_at(self, at: Vec2) -> Part? {
  if @knife.is_under(at, @pig.pose) { :knife } else if @pig.is_under(at) { :pig } else { none }
}

pub fn Game.grab(edit self, part: Part, at: Vec2) {
  match part {
    :knife => @knife.grab(at)
    :pig => @hand.grab(at, @pig.pose.angle)
  }
}

fn Game.put_back(edit self, kind: Kind) {
  proved require @shop.stage == :shaking and @standing.bank.counter.of(kind) > 0

  @standing.bank.put_back(kind)
  send_back(kind, edit @spill, edit @standing)
}

fn Game.put_back_spares(edit self) {
  spares = @standing.bank.put_back_spares()
  for at, spare in spares {
    invariant every kind: Kind {
      sent = spares[..at].count(coin => coin == kind)
      @spill.count(:column, kind) == old @spill.count(:column, kind) - sent
        and @spill.count(:pig, kind) == old @spill.count(:pig, kind) + sent
        and @spill.count(:jar, kind) == old @spill.count(:jar, kind)
    }

    send_back(spare, edit @spill, edit @standing)
  }
}

// A coin that the bank has put back sets off for the pig, and counts against the stars.
fn send_back(kind: Kind, edit spill: Spill, edit standing: Standing) {
  proved require spill.count(:column, kind) > 0

  spill.put_back(kind)
  standing.note_put_back()
}

// ## Trying a toy again

pub fn Game.can_try_again(self) -> Bool {
  claim result
    == (@shop.stage == :shaking
      and @standing.bank.counter.cents() == 0
      and every toy: Toy { @standing.stars[Int(toy)] >= 1 })

  @shop.stage == :shaking and @standing.bank.counter.size() == 0 and @standing.is_full()
}

// The toy is for sale at the price that was last paid for it. If the pig can't make that, it's
// rounded up, or pocket money comes, as for any price. With none on record, it's priced as usual.
spec fn Game.offers_again(self, toy: Toy, before: Standing) -> Bool {
  (bank, was) = (@standing.bank, before.bank)
  @standing.toy == toy and bank.counter.size() == 0 and match before.paid[Int(toy)] {
    some(paid) => @is_repriced(was, paid)
      and (bank.price == paid or (not was.inside.can_make(paid) and not was.has_run_low(paid)))
    none if toy == before.toy => bank == was
    none => any asking: Asking {
      toy.cheapest <= asking <= toy.dearest and @is_repriced(was, asking)
    }
  }
}

spec fn Game.is_repriced(self, was: Bank, asking: Asking) -> Bool {
  bank = @standing.bank
  bank.is_priced_from(asking)
    and bank.inside == (if was.has_run_low(asking) { was.breed.savings } else { was.inside })
    and @shop.stage == if bank.jar == was.jar { Stage.shaking } else { Stage.refilling }
}

fn Game.try_again(edit self, toy: Toy) {
  proved require @can_try_again()

  // A second tap mustn't draw a new price from the toy's range.
  paid = @standing.paid[Int(toy)]
  if paid is none and toy == @standing.toy { return }
  @standing.toy = toy
  @shop.show_new_toy()
  @standing.bank.reprice(paid else toy.asking(edit @rng))
  begin_any_pocket_money(@standing.bank, edit @spill, edit @shop, edit @hand)
}

// ## Moving

// How much of a frame's time counts.
pub fn counted_seconds(frame_seconds: F32) -> F32 { min(frame_seconds, longest_frame) }

// Moves on by one frame's time.
pub fn Game.advance(edit self, frame_seconds: F32) {
  // Toys are only sold in steps, so what `step` claims of a sale covers whole frames.
  claim never uses Standing.record_sale except [Game.step]
  claim never uses Bank.buy except [Game.step]
  claim never uses Standing.note_put_back

  // No frame takes a toy or a star off the shelf, or puts a coin back.
  claim @standing.bank.breed == old @standing.bank.breed and @shop.sales >= old @shop.sales
  claim every toy: Toy { @standing.stars[Int(toy)] >= old @standing.stars[Int(toy)] }
  claim if @shop.sales == old @shop.sales { goes_on_from(@standing, old @standing) }

  // With hints, the child cries out for coins that would spoil the sum, and for nothing else.
  spec would_spoil = old @coming_verdict() is some(:stuck(_) | :over(_))
  claim if would_spoil and @standing.bank.breed.has_hints and frame_seconds >= 0.001 { @alarm == 1 }
  claim if not would_spoil and old @alarm == 0 and frame_seconds >= 0.001 { @alarm == 0 }

  if frame_seconds < shortest_frame { return }
  real_seconds = counted_seconds(frame_seconds)
  @pace = @pace_after(real_seconds)
  @alarm = @alarm_after(real_seconds)
  seconds = real_seconds * @pace
  steps = (seconds / heap.longest_step - step_slack).ceil().to_int_clamped(1, most_steps)
  for _ in 0..steps { @step(seconds / F32(steps)) }
}

fn Game.pace_after(self, real_seconds: F32) -> F32 {
  if not @is_tense() { return mix(@pace, 1, real_seconds * quickening_rate) }
  slow = if @standing.bank.breed.has_hints { pace_with_hints } else { pace_without_hints }
  mix(@pace, slow, min(real_seconds * slowing_rate, 1))
}

fn Game.alarm_after(self, real_seconds: F32) -> F32 {
  if not @standing.bank.breed.has_hints { return 0 }
  if @is_about_to_spoil() { 1 } else { max(@alarm - real_seconds * calming_rate, 0) }
}

// Whether the coins that are sliding out would together spoil the sum.
pub fn Game.is_about_to_spoil(self) -> Bool {
  @coming_verdict() is some(verdict) and verdict.is_spoiled()
}

// Time slows while coins that would settle the matter, one way or the other, are sliding out.
// Without hints it slows for any coin, or that would give away which ones matter.
pub fn Game.is_tense(self) -> Bool {
  claim if not @standing.bank.breed.has_hints {
    result
      == (@standing.bank.verdict() is :short(_)
        and any kind: Kind { @heap.count_leaving(kind) > 0 })
  }

  @coming_verdict() is some(verdict)
    and (verdict is not :short(_) or not @standing.bank.breed.has_hints)
}

// What the coins that are sliding out would together do to a sum that's still short. Two thin ones
// fit in the slot side by side.
pub fn Game.coming_verdict(self) -> Verdict? {
  // It warns exactly when the coins that would be left in the pig couldn't finish the sum.
  spec bank = @standing.bank
  spec is_short = bank.verdict() is :short(_)
  spec sliding = Kind.all.sum(kind => @heap.count_leaving(kind) * kind.cents)
  spec owed = bank.price - bank.counter.cents() - sliding
  spec can_finish = any more: Coins {
    more.cents() == owed and every kind: Kind {
      more.of(kind) + @heap.count_leaving(kind) <= bank.inside.of(kind)
    }
  }

  claim (result is some(:stuck(_) | :over(_))) == (is_short and not can_finish)
  claim (result == :exact) == (is_short and owed == 0)
  claim (result is not none) == (is_short and sliding > 0)

  if @standing.bank.verdict() is not :short(_) { return none }
  leaving = @heap.leaving()
  if leaving.size() == 0 { none } else { @standing.bank.verdict_after_all(leaving) }
}

// Between sales, time alone only brings coins out. It puts none back, and changes no toy, price,
// jar or star.
spec fn goes_on_from(now: Standing, before: Standing) -> Bool {
  has_same_shelf(now, before)
    and now.bank.price == before.bank.price
    and now.bank.jar == before.bank.jar
    and every kind: Kind { now.bank.counter.of(kind) >= before.bank.counter.of(kind) }
}

spec fn has_same_shelf(now: Standing, before: Standing) -> Bool {
  now.toy == before.toy
    and now.stars == before.stars
    and now.paid == before.paid
    and now.put_backs == before.put_backs
}

fn Game.step(edit self, seconds: F32) {
  spec was = old @standing.bank
  claim @standing.bank.breed == was.breed and identical(@alarm, old @alarm)

  // A toy is only had for its exact price, and it gets the stars that the player has earned.
  claim if @shop.sales == old @shop.sales {
    goes_on_from(@standing, old @standing)
  } else {
    @shop.sales == old @shop.sales + 1
      and was.counter.cents() == was.price
      and @standing.put_backs == 0
      and every toy: Toy {
        best = old @standing.stars[Int(toy)]
        @standing.stars[Int(toy)]
          == if toy == old @standing.toy { max(best, old @standing.score()) } else { best }
      }
  }

  // Its price goes on record, no other toy's record changes, and the next toy in order comes up.
  claim if @shop.sales != old @shop.sales {
    Int(@standing.toy) == (Int(old @standing.toy) + 1) % 6 and every toy: Toy {
      @standing.paid[Int(toy)]
        == if toy == old @standing.toy { some(was.price) } else { old @standing.paid[Int(toy)] }
    }
  }

  // An exact sum is noticed at once.
  claim @shop.stage != :shaking or @standing.bank.counter.cents() != @standing.bank.price

  // When the child gets the pig back after a sale, coins that are really in it can make the price.
  claim if old @shop.stage is :paying | :refilling and @shop.stage == :shaking {
    @standing.bank.inside.can_make(@standing.bank.price)
      and every kind: Kind { @heap.count(kind) == @standing.bank.inside.of(kind) }
  }

  @time += seconds
  @move_pig(seconds)
  @knife.step(@pig.pose, @heap.is_slot_empty(), seconds)
  @move_heap(seconds)
  @listen_to_heap()
  @move_spill(seconds)
  @shop.wait(seconds)
  @follow_sale()
}

fn Game.move_pig(edit self, seconds: F32) {
  // The pig stands up for a sale, and to take the coins that are coming back to it. The keys wait
  // meanwhile, or they'd wind up a turn that the player can't see.
  may_lift = @shop.stage == :shaking and @spill.bound_for(:pig).size() == 0
  if may_lift { @hand.step(@pig.pose.angle, seconds) }
  @hand.settle(seconds)
  hold = if may_lift { @hand.hold(F32(@time)) } else { none }
  @pig.step(hold, seconds)

  // A pig that's let go gulps back a coin that's half out, so a quick player can save the sum. So
  // does one that's held upright and still, since just lifting it tosses the heap at the slot.
  is_left_alone = hold is not some(held) or (held.is_upright() and @hand.is_still())
  @gulp = max(@gulp - seconds * 2.5, 0)
  if is_left_alone and @heap.gulp() and @gulp == 0 {
    @gulp = 1
    @noises.push(:gulp)
  }
}

fn Game.move_heap(edit self, seconds: F32) {
  spec was = old @standing.bank
  claim identical(@shop, old @shop) and has_same_shelf(@standing, old @standing)
  claim @standing.bank.breed == was.breed
    and @standing.bank.price == was.price
    and @standing.bank.jar == was.jar
  claim if @shop.stage is :paying | :refilling { @standing.bank == was }
  claim every kind: Kind { @standing.bank.counter.of(kind) >= was.counter.of(kind) }

  escaped = @heap.step(@pig.jolt, @knife.blade(), seconds)
  for at, coin in escaped {
    invariant every kind: Kind {
      waiting = escaped[at..].count(other => other.kind == kind)
      @heap.count(kind) + waiting + @spill.count(:pig, kind) == @standing.bank.inside.of(kind)
    }

    invariant every kind: Kind {
      @spill.count(:column, kind) - @standing.bank.counter.of(kind)
          == old @spill.count(:column, kind) - old @standing.bank.counter.of(kind)
        and @spill.count(:jar, kind) == old @spill.count(:jar, kind)
    }

    // Once the coins have been handed over, nothing may slip out until the next price is shown.
    if @shop.stage is :paying | :refilling {
      @heap.post(coin.kind)
    } else {
      let_out(coin, @pig, edit @standing.bank, edit @spill, edit @noises)
    }
  }
}

// A coin that has left the heap is in no place until this is done, so it can't take a whole Game.
fn let_out(coin: Coin, pig: Pig, edit bank: Bank, edit spill: Spill, edit noises: List<Noise>) {
  proved require bank.inside.of(coin.kind) > 0

  was_spoiled = bank.verdict().is_spoiled()
  bank.let_out(coin.kind)
  if bank.verdict().is_spoiled() and not was_spoiled { noises.push(:groan) }
  velocity = pig.world_velocity(coin.rod.at, coin.rod.velocity)
  spill.add(coin.kind, pig.pose.carrying(coin.pose()), velocity)
}

fn Game.move_spill(edit self, seconds: F32) {
  claim identical(@shop, old @shop) and @standing == old @standing

  arrived = @spill.step(@layout, @pig.slot(), seconds)
  for at, coin in arrived {
    invariant every kind: Kind {
      @heap.count(kind) == old @heap.count(kind) + arrived[..at].count(other => other == kind)
    }

    @heap.post(coin)
  }

  for kind in @spill.landings { @noises.push(:clink(kind)) }
}

// There can be hundreds of knocks in a second, and a few dozen sound the same.
fn Game.listen_to_heap(edit self) {
  if @heap.clatter == 0 or @time - @last_clatter < 0.028 { return }
  @noises.push(:clatter(min(@heap.clatter / 400, 1)))
  @last_clatter = @time
}

// Returns the noises that have been made since the last call.
pub fn Game.take_noises(edit self) -> List<Noise> {
  claim @standing == old @standing and identical(@shop, old @shop)

  replace(edit @noises, [])
}

// ## Buying

fn Game.follow_sale(edit self) {
  is_exact = @standing.bank.counter.cents() == @standing.bank.price
  match @shop.stage {
    :shaking if is_exact => {
      @shop.begin(:cheering)
      @noises.push(:fanfare)
    }
    :cheering if not is_exact => @shop.begin(:shaking)
    :cheering if @shop.age > cheering_seconds and @spill.is_still() => {
      @spill.send_all(:column, :jar)
      @shop.begin(:paying)
    }
    :paying if @shop.age > paying_seconds and @spill.is_still() => @close_sale()
    :refilling if @spill.is_still() => @shop.begin(:shaking)
    else => {}
  }
}

fn Game.close_sale(edit self) {
  proved require @shop.stage == :paying

  spec was = old @standing.bank
  prove every kind: Kind {
    @heap.count(kind) + @spill.count(:pig, kind) == was.inside.of(kind)
      and @spill.count(:column, kind) == 0
      and @spill.count(:jar, kind) == was.breed.savings.of(kind) - was.inside.of(kind)
  }

  @shop.count_sale()
  @standing.record_sale()
  @standing.bank.buy(@standing.toy.asking(edit @rng))
  prove @standing.bank.inside
    == if @standing.bank.jar.size() > 0 { was.inside } else { was.breed.savings }
  prove every kind: Kind { @standing.bank.counter.of(kind) == 0 }
  @hand.let_go()
  @shop.begin(:shaking)
  begin_any_pocket_money(@standing.bank, edit @spill, edit @shop, edit @hand)
}

// When the bank sets a price for a pig that has run low, it empties its jar into the pig. So if the
// jar on the shelf no longer matches it, those coins set off for home. A Game isn't whole until
// they have, so this can't take one.
fn begin_any_pocket_money(bank: Bank, edit spill: Spill, edit shop: Shop, edit hand: Hand) {
  if spill.bound_for(:jar) == bank.jar { return }
  hand.let_go()
  spill.send_all(:jar, :pig)
  shop.begin(:refilling)
}
