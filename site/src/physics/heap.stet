// The coins inside the pig. They're moved in the pig's own frame, where the wall stands still, and
// tipping or shaking is felt as a change in gravity.
import random { Rng }
import shading { Vec2, clamp, vec2 }
import ../money/coins { Coins, Kind }
import ../pose { Pose }
import ./belly
import ./contacts { Contact }
import ./rod { Rod }
import ./solver { Solver }

// This is much less than the Earth's, so that the eye can follow a coin.
pub const gravity: F32 = 1300

// Steps should be about this long. At the top speed, a coin then moves about one contact margin.
pub const longest_step: F32 = 1.0 / 240
const top_speed: F32 = 560
const top_spin: F32 = 32
const gulping_speed: F32 = 150

// A coin's width and thickness. They're thicker than real ones, to be seen and told apart.
pub table size_of(kind: Kind) -> Vec2 {
  :penny   => vec2(19, 4.8)
  :nickel  => vec2(22, 5.6)
  :dime    => vec2(17.5, 4.4)
  :quarter => vec2(26, 5.2)
  :half    => vec2(32, 5.8)
}

pub data Coin { kind: Kind, rod: Rod }

pub fn Coin.new(kind: Kind, at: Vec2, angle: F32) -> Coin {
  Coin { kind, rod: Rod.loose(at, angle, size_of(kind).x, size_of(kind).y) }
}

pub fn Coin.pose(self) -> Pose { Pose { at: @rod.at, angle: @rod.axis.y.atan2(@rod.axis.x) } }

// Whether it's sliding out, and not just wedged in the slot or on its way in.
pub fn Coin.is_leaving(self) -> Bool { belly.is_in_slot(@rod) and @rod.velocity.y < -25 }

// How the pig's motion feels from inside. `pull` is gravity less the pig's own acceleration, `spin`
// is how fast it's turning, and `twist` is how fast that changes.
pub data Jolt { pull: Vec2 = vec2(0, gravity), spin: F32 = 0, twist: F32 = 0 }

// `clatter` is the speed of the hardest knock in the last step.
pub type Heap {
  pub readonly coins: List<Coin> = [],
  pub readonly clatter: F32 = 0,
  solver: Solver = Solver(),
}

pub spec fn Heap.count(self, kind: Kind) -> Int { @coins.count(coin => coin.kind == kind) }

pub spec fn Heap.count_leaving(self, kind: Kind) -> Int {
  @coins.count(coin => coin.kind == kind and coin.is_leaving())
}

// The coins start in loose rows in midair, from the bottom of the belly up.
pub fn Heap.scattered(coins: Coins, edit rng: Rng) -> Heap {
  claim every kind: Kind { result.count(kind) == coins.of(kind) }

  var kinds = coins.kinds(), heap = Heap {}
  rng.shuffle(edit kinds)
  var y = belly.radii.y - 9, x = -row_reach(y)
  for at, kind in kinds {
    invariant every other: Kind {
      heap.count(other) == kinds[..at].count(coin => coin == other)
    }

    width = size_of(kind).x + 2
    if x + width > row_reach(y) {
      y -= 8.2
      x = -row_reach(y)
    }

    heap.coins.push(Coin.new(kind, vec2(x + width / 2, y), F32(rng.float() - 0.5) * 0.2))
    x += width
  }

  heap
}

fn row_reach(y: F32) -> F32 {
  belly.radii.x * max(1 - ((y.abs() + 4) / belly.radii.y).powi(2), 0).sqrt()
}

pub fn Heap.tally(self) -> Coins {
  claim every kind: Kind { result.of(kind) == @count(kind) }

  var found = Coins {}
  for coin in @coins { found.of(coin.kind) += 1 }
  found
}

// The coins that are sliding out.
pub fn Heap.leaving(self) -> Coins {
  claim every kind: Kind { result.of(kind) == @count_leaving(kind) <= @count(kind) }

  var found = Coins {}
  for coin in @coins {
    if coin.is_leaving() { found.of(coin.kind) += 1 }
  }

  found
}

pub fn Heap.is_slot_empty(self) -> Bool { not @coins.any(coin => belly.is_in_slot(coin.rod)) }

// Posts a coin in through the slot. It leans a little, or it could land balanced on its edge.
pub fn Heap.post(edit self, kind: Kind) {
  claim every other: Kind { @count(other) == old @count(other) + Int(other == kind) }

  var coin = Coin.new(kind, belly.slot, F32(87).to_radians())
  coin.rod.velocity = vec2(0, 260)
  @coins.push(coin)
}

// Draws any coin that's in the slot back inside, and returns whether one was on its way out.
pub fn Heap.gulp(edit self) -> Bool {
  claim every kind: Kind { @count(kind) == old @count(kind) }

  // Coins that are wedged together press harder with every step, until no pull can beat their
  // friction. A new solver has forgotten those forces.
  if @coins.count(coin => belly.is_in_slot(coin.rod)) > 1 { @solver = Solver() }

  var has_caught = false
  for edit coin in @coins {
    if not belly.is_in_slot(coin.rod) { continue }
    has_caught = has_caught or coin.rod.velocity.y < 0
    coin.rod.velocity.y = max(coin.rod.velocity.y, gulping_speed)
  }

  has_caught
}

// Moves every coin, and returns those that have left by the slot.
pub fn Heap.step(edit self, jolt: Jolt, blade: Rod?, seconds: F32) -> List<Coin> {
  claim every kind: Kind {
    @count(kind) + result.count(coin => coin.kind == kind) == old @count(kind)
  }

  var rods: List<Rod> = [belly.lip(-1), belly.lip(1), far_away, blade else far_away]
  (wall, fixed) = (2, rods.size)
  for coin in @coins { rods.push(jolted(coin.rod, jolt, seconds)) }

  if blade is some(ramp) {
    for edit rod in rods[fixed..] { lay_flat(edit rod, ramp, seconds) }
  }

  var found = List<Contact>()
  for index in fixed..rods.size {
    belly.add_wall_contacts(edit found, rods, index, wall)
    for other in 0..index { contacts.add_between(edit found, rods, index, other) }
  }

  @clatter = @solver.solve(edit rods, found, seconds)
  for index, edit coin in @coins {
    coin.rod = rods[fixed + index]
    coin.rod.move(seconds)
    belly.keep_within_wall(edit coin.rod)
  }

  escaped = @coins.filter(coin => belly.is_out(coin.rod))
  @coins.retain(coin => not belly.is_out(coin.rod))
  escaped
}

// A rod that touches nothing. It stands for the wall, and for the knife when that isn't in.
const far_away = Rod { at: vec2(0, 999), axis: vec2(1, 0), reach: 0, radius: 1 }

fn jolted(take rod: Rod, jolt: Jolt, seconds: F32) -> Rod {
  outward = rod.at * jolt.spin.powi(2)
  sideways = rod.at.perpendicular() * jolt.twist + rod.velocity.perpendicular() * (2 * jolt.spin)
  rod.velocity += (jolt.pull + outward - sideways) * seconds
  rod.velocity *= top_speed / max(rod.velocity.length(), top_speed)
  rod.spin = clamp((rod.spin - jolt.twist * seconds) * (1 - seconds), -top_spin, top_spin)
  rod
}

// A real blade is broad, and tips over any coin that leans on it. A line wouldn't, so this turns
// the coins that touch it.
fn lay_flat(edit coin: Rod, blade: Rod, seconds: F32) {
  if min(blade.distance_to(coin.end(-1)), blade.distance_to(coin.end(1))) > coin.radius + 1 {
    return
  }

  coin.spin += coin.axis.cross(blade.axis) * coin.axis.dot(blade.axis).sign() * 900 * seconds
}
