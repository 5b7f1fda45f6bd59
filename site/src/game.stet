// One game: the money, the pig that holds it, and what moves them.
import random { Rng }
import shading { Vec2 }
import ./hand { Hand }
import ./knife { Knife }
import ./layout { Layout }
import ./money/bank { Bank }
import ./physics/heap { Coin, Heap }
import ./pig { Pig }
import ./spill { Spill }
import ./money/coins { Kind }

pub const step_seconds = heap.longest_step

// Everything that a player can do. Places are in the world's units.
pub type Input =
  | press(Vec2)
  | drag(Vec2)
  | let_go
  | steer(F32)
  | rattle(Bool)
  | toggle_knife
  | put_back(Kind)

pub type Game {
  pub readonly bank: Bank,
  pub readonly heap: Heap,
  pub readonly spill: Spill = Spill(),
  pub readonly pig: Pig = Pig(),
  pub readonly knife: Knife = Knife(),
  pub readonly layout: Layout = Layout.new(1.6),
  pub readonly time: F64 = 0.0,
  hand: Hand = Hand(),
  rng: Rng,
}

pub fn Game.new(seed: Int) -> Game {
  var rng = random.new(seed)
  bank = Bank.new(16)
  Game { bank, heap: Heap.scattered(bank.inside, edit rng), rng }
}

// `aspect` is the window's width over its height.
pub fn Game.resize(edit self, aspect: F32) { @layout = Layout.new(aspect) }

pub fn Game.handle(edit self, input: Input) {
  match input {
    :press(at) => @press(at)
    :drag(at) => {
      @hand.drag(at)
      @knife.drag(at, @pig.pose)
    }
    :let_go => {
      @hand.let_go()
      @knife.let_go()
    }
    :steer(way) => @hand.steer(way)
    :rattle(is_on) => @hand.rattle(is_on)
    :toggle_knife => @knife.toggle()
    :put_back(kind) => @put_back(kind)
  }
}

fn Game.press(edit self, at: Vec2) {
  if @knife.is_under(at, @pig.pose) {
    @knife.grab(at)
  } else if @pig.is_under(at) {
    @hand.grab(at, @pig.pose.angle)
  }
}

fn Game.put_back(edit self, kind: Kind) {
  if @bank.counter.of(kind) == 0 { return }
  @bank.put_back(kind)
  @spill.put_back(kind)
}

pub fn Game.step(edit self) {
  @time += step_seconds
  @hand.step(@pig.pose.angle, step_seconds)

  // The pig stands up to take the coins that are coming back to it.
  may_lift = @spill.bound_for(:pig).size() == 0
  @pig.step(if may_lift { @hand.hold(F32(@time)) } else { none }, step_seconds)
  @knife.step(@pig.pose, @heap.is_slot_empty(), step_seconds)
  for coin in @heap.step(@pig.jolt, @knife.blade(), step_seconds) { @let_out(coin) }
  for kind in @spill.step(@layout, @pig.slot(), step_seconds) { @heap.post(kind) }
}

fn Game.let_out(edit self, coin: Coin) {
  @bank.let_out(coin.kind)
  velocity = @pig.world_velocity(coin.rod.at, coin.rod.velocity)
  @spill.add(coin.kind, @pig.pose.carrying(coin.pose()), velocity)
}
