// One game: the money, the pig that holds it, and what moves them.
import random { Rng }
import shading { vec2 }
import ./layout { Layout }
import ./money/bank { Bank }
import ./physics/heap { Heap, Jolt }
import ./pose { Pose }

pub type Game {
  pub readonly bank: Bank,
  pub readonly heap: Heap,
  pub readonly pose: Pose = Pose { at: vec2(0, -84) },
  pub readonly layout: Layout = Layout.new(1.6),
  pub readonly time: F64 = 0.0,
  rng: Rng,
}

pub fn Game.new(seed: Int) -> Game {
  var rng = random.new(seed)
  bank = Bank.new(16)
  Game { bank, heap: Heap.scattered(bank.inside, edit rng), rng }
}

// `aspect` is the window's width over its height.
pub fn Game.resize(edit self, aspect: F32) { @layout = Layout.new(aspect) }

pub const step_seconds = heap.longest_step

pub fn Game.step(edit self) {
  @time += step_seconds
  _ = @heap.step(Jolt {}, none, step_seconds)
}
