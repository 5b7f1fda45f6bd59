// The coins that are outside the pig. One that slips out falls and bounces on the counter, and then
// hops onto the column for its kind.
import math { pi }
import shading { Vec2, mix, saturate, sin, smoothstep, vec2 }
import ./layout { Layout }
import ./money/coins { Coins, Kind }
import ./physics/heap { gravity, size_of }
import ./pose { Pose }

// Every coin falls for the same time, so they reach a column in the order that they came out.
const falling_seconds: F32 = 0.85
const hopping_seconds: F32 = 0.6

// Coins land this far in front of the pig's feet.
const landing_y: F32 = 16

// Where a coin is, or is on its way to.
pub type Home = column | jar | pig

// `tumble` is 0 for a coin that's edge on, and a right angle for one that shows its face.
pub data Placing { pose: Pose, tumble: F32 = 0, scale: F32 = 1 }

// A coin's `age` is below 0 until it hops. If it's in the air meanwhile, it's falling.
type Motion = falling(velocity: Vec2, spin: F32) | hopping(from: Placing) | resting

pub type Loose {
  pub readonly kind: Kind,
  pub readonly placing: Placing,
  home: Home = :column,
  motion: Motion,
  age: F32 = 0,
}

// `landings` lists the coins that struck something in the last step.
pub type Spill { pub readonly coins: List<Loose> = [], pub readonly landings: List<Kind> = [] }
  // A coin that has reached the pig is never kept here.
  claim every coin in @coins { not has_reached_pig(coin) }

pub fn Spill.new() -> Spill { Spill {} }

// Coins that are already in their columns and in the jar. The first step stacks them.
pub fn Spill.at_rest(columns: Coins, jar: Coins) -> Spill {
  claim every kind: Kind {
    result.count(:column, kind) == columns.of(kind)
      and result.count(:jar, kind) == jar.of(kind)
      and result.count(:pig, kind) == 0
  }

  Spill { coins: resting(columns, :column) + resting(jar, :jar) }
}

fn resting(coins: Coins, home: Home) -> List<Loose> {
  placing = Placing { pose: Pose { at: Vec2.zero() } }
  coins.kinds().map(kind => Loose { kind, placing, home, motion: :resting })
}

pub spec fn Spill.count(self, home: Home, kind: Kind) -> Int {
  @coins.count(coin => coin.home == home and coin.kind == kind)
}

pub fn Spill.bound_for(self, home: Home) -> Coins {
  claim every kind: Kind { result.of(kind) == @count(home, kind) }

  var found = Coins {}
  for coin in @coins {
    if coin.home == home { found.of(coin.kind) += 1 }
  }

  found
}

pub fn Spill.is_still(self) -> Bool {
  claim if result {
    every kind: Kind { @count(:pig, kind) == 0 }
  }

  @coins.all(coin => coin.motion is :resting)
}

// Where the latest coin to set off is, if any is on the move.
pub fn Spill.newest_moving(self) -> Vec2? {
  @coins.last_where(coin => coin.motion is not :resting)?.placing.pose.at
}

pub fn Spill.add(edit self, kind: Kind, pose: Pose, velocity: Vec2) {
  claim every home: Home, other: Kind {
    @count(home, other) == old @count(home, other) + Int(home == :column and other == kind)
  }

  motion = falling_at(velocity)
  @coins.push(Loose { kind, placing: Placing { pose }, motion, age: -falling_seconds })
}

fn falling_at(velocity: Vec2) -> Motion { :falling(velocity, velocity.x * 0.03 + 2) }

// Sends the top coin of a column back to the pig, after any that are already going.
pub fn Spill.put_back(edit self, kind: Kind) {
  proved require @count(:column, kind) > 0
  claim every other: Kind {
    @count(:column, other) == old @count(:column, other) - Int(other == kind)
      and @count(:pig, other) == old @count(:pig, other) + Int(other == kind)
      and @count(:jar, other) == old @count(:jar, other)
  }

  top = @coins.find_last_where(coin => coin.kind == kind and coin.home == :column)
    else panic("the bank has a coin on the counter that isn't in a column")
  @send(top, :pig)
}

// Sends every coin in one place to another, from the top down.
pub fn Spill.send_all(edit self, from: Home, to: Home) {
  proved require from != to
  claim every kind: Kind {
    @count(from, kind) == 0 and @count(to, kind) == old @count(to, kind) + old @count(from, kind)
  }

  claim every home: Home, kind: Kind {
    home == from or home == to or @count(home, kind) == old @count(home, kind)
  }

  while @coins.find_last_where(coin => coin.home == from) is some(top) and from != to {
    @send(top, to)
  }
}

// Coins that go to the same place set off a moment apart, so that they don't meet in the slot.
fn Spill.send(edit self, index: Int, home: Home) {
  spec sent = old @coins[index]
  claim every place: Home, kind: Kind {
    @count(place, kind)
      == old @count(place, kind)
        + (if kind == sent.kind { Int(place == home) - Int(place == sent.home) } else { 0 })
  }

  var coin = @coins.remove(index)
  coin.age = 0
  for other in @coins {
    if other.home == home and other.motion is not :resting {
      coin.age = min(coin.age, other.age - 0.15)
    }
  }

  coin.home = home
  match coin.motion {
    :resting => coin.motion = :hopping(coin.placing)
    :hopping(_) => coin.motion = falling_at(Vec2.zero())
    :falling(_, _) => {}
  }

  @coins.push(coin)
}

// Moves the coins, and gives up those that have reached the pig. `slot` is where a coin enters it.
pub fn Spill.step(edit self, layout: Layout, slot: Pose, seconds: F32) -> List<Kind> {
  claim every kind: Kind {
    @count(:column, kind) == old @count(:column, kind)
      and @count(:jar, kind) == old @count(:jar, kind)
      and @count(:pig, kind) + result.count(coin => coin == kind) == old @count(:pig, kind)
  }

  @landings.clear()
  var stacks = Stacks {}
  for edit coin in @coins {
    goal = match coin.home {
      :column => stacks.next_in_column(coin.kind, layout)
      :jar => stacks.next_in_jar(coin.kind, layout)
      :pig => Placing { pose: slot }
    }

    if coin.step(goal, layout, seconds) { @landings.push(coin.kind) }
  }

  arrived = @coins.filter(has_reached_pig).map(coin => coin.kind)
  @coins.retain(coin => not has_reached_pig(coin))
  arrived
}

fn has_reached_pig(coin: Loose) -> Bool { coin.home == :pig and coin.motion is :resting }

// Returns true if the coin struck something.
fn Loose.step(edit self, goal: Placing, layout: Layout, seconds: F32) -> Bool {
  claim @kind == old @kind and @home == old @home

  @age += seconds
  match @motion {
    :falling(velocity, spin) => return @fall(velocity, spin, layout, seconds)
    :hopping(from) if @age < hopping_seconds =>
      @placing = hop(from, goal, @age / hopping_seconds, @home)
    :hopping(_) => {
      (@placing, @motion) = (goal, :resting)
      return true
    }
    :resting => @placing = goal
  }

  false
}

fn Loose.fall(edit self, take velocity: Vec2, spin: F32, layout: Layout, seconds: F32) -> Bool {
  edit pose = @placing.pose
  velocity.y += gravity * seconds
  pose.at += velocity * seconds
  pose.angle += spin * seconds
  across = layout.to_window(pose.at).x
  if (across < 0.02 and velocity.x < 0) or (across > 0.98 and velocity.x > 0) { velocity.x *= -0.5 }

  bounces = pose.at.y > landing_y and velocity.y > 0
  if bounces {
    (pose.at.y, velocity) = (landing_y, velocity * vec2(0.6, -0.42))
  }

  @placing.tumble += 9 * smoothstep(0.03, 0.2, @age + falling_seconds) * seconds
  @motion = if @age < 0 { :falling(velocity, spin) } else { :hopping(@placing) }
  bounces and velocity.y < -30
}

// The coin flips over on the way. A coin looks the same after half a turn about either axis, so it
// ends at whichever of those is handy. One that's going to the pig comes straight down on the slot.
fn hop(from: Placing, to: Placing, progress: F32, home: Home) -> Placing {
  share = saturate(progress)
  eased = smoothstep(0, if home == :pig { 0.88 } else { 1 }, share)
  half_turn = F32(pi)
  angle = to.pose.angle + ((from.pose.angle - to.pose.angle) / half_turn).round() * half_turn
  tumble = ((from.tumble / half_turn).round() + 1) * half_turn
  rise = 45 + (to.pose.at.y - from.pose.at.y).abs() * 0.4
  at = vec2(
    mix(from.pose.at.x, to.pose.at.x, eased),
    mix(from.pose.at.y, to.pose.at.y, share) - sin(share * half_turn) * rise,
  )
  Placing {
    pose: Pose { at, angle: mix(from.pose.angle, angle, eased) },
    tumble: mix(from.tumble, tumble, eased),
    scale: mix(from.scale, to.scale, eased),
  }
}

// How high each column, and each of the jar's two piles, has been built so far.
data Stacks { columns: [F32; 5] = [0; 5], jar: [F32; 2] = [0; 2] }

fn Stacks.next_in_column(edit self, kind: Kind, layout: Layout) -> Placing {
  pile_on(edit @columns[Int(kind)], layout.column(kind), kind, 1)
}

// The jar is on the shelf at the back, so its coins look smaller.
fn Stacks.next_in_jar(edit self, kind: Kind, layout: Layout) -> Placing {
  side = if @jar[1] < @jar[0] { 1 } else { 0 }
  pile_on(edit @jar[side], layout.jar() + vec2(F32(side) * 19 - 9.5, -2), kind, 0.56)
}

fn pile_on(edit height: F32, foot: Vec2, kind: Kind, scale: F32) -> Placing {
  thickness = size_of(kind).y * scale
  at = foot + vec2(sin(height * 2.3) * 0.8, -height - thickness / 2)
  height += thickness
  Placing { pose: Pose { at }, scale }
}
