// The butter knife. It lies on the counter until it's poked into the slot, where its blade is a
// ramp that turns coins the right way to slide out.
import math { pi }
import shading { Vec2, clamp, sign, sin, smoothstep, vec2 }
import ./physics/belly
import ./physics/rod { Rod }
import ./pose { Pose }

// The knife's pose is that of its tip, and it points down when its angle is 0.
pub const blade_length: F32 = 62
pub const length: F32 = 108
const handle_middle: F32 = 85
pub const blade_radius: F32 = 0.8

// These say how far the tip is past the middle of the slot.
const clear: F32 = -14
const shallowest: F32 = 16
const deepest: F32 = 52

const lying = Pose { at: vec2(-72, 33), angle: F32(pi) / 2 - 0.04 }

// The blade lies just proud of a lip, so that coins slide off it and don't catch on the china.
const against_lip = belly.slot_width / 2 + blade_radius - 0.3

// A grip that's lifted without having moved is a tap.
data Grip { from: Vec2, to: Vec2, has_moved: Bool = false }

// `free` is where the knife is when it's not in the pig, and `travel` goes from 0 there to 1 at the
// slot. Once it's at the slot, `tip` is measured from the slot's middle.
pub type Knife {
  pub readonly is_poked: Bool = false,
  pub readonly travel: F32 = 0,
  free: Pose = lying,
  tip: Vec2 = vec2(against_lip, clear),
  velocity: Vec2 = Vec2.zero(),
  wanted_depth: F32 = deepest,
  grip: Grip? = none,
}

pub fn Knife.new() -> Knife { Knife {} }

pub fn Knife.pose(self, pig: Pose) -> Pose {
  var poked = pig.carrying(Pose { at: belly.slot + @tip })
  poked.angle -= ((poked.angle - @free.angle) / F32(2 * pi)).round() * F32(2 * pi)

  // It swings over the pig, and not through it.
  var pose = @free.mix(poked, smoothstep(0, 1, @travel))
  pose.at.y -= sin(@travel * F32(pi)) * min((poked.at - @free.at).length() * 0.3, 50)
  pose
}

// The blade as the coins feel it, in the pig's frame.
pub fn Knife.blade(self) -> Rod? {
  if @tip.y <= clear { return none }
  reach = blade_length / 2 - blade_radius
  at = belly.slot + @tip - vec2(0, blade_length / 2)
  Rod { at, axis: vec2(0, 1), reach, radius: blade_radius, velocity: @velocity }
}

// ## Input

pub fn Knife.toggle(edit self) { (@is_poked, @wanted_depth) = (not @is_poked, deepest) }

// The blade of a knife that's in the pig is out of reach, so a press there picks up the pig.
pub fn Knife.is_under(self, point: Vec2, pig: Pose) -> Bool {
  local = @pose(pig).to_local(point)
  nearest: F32 = if @is_poked { blade_length } else { -8 }
  local.x.abs() < 15 and nearest < -local.y < length + 8
}

pub fn Knife.grab(edit self, at: Vec2) { @grip = Grip { from: at, to: at } }

// The knife goes in once its tip is brought near the slot, and comes away if it's pulled well
// clear.
pub fn Knife.drag(edit self, at: Vec2, pig: Pose) {
  grip = @grip else return
  has_moved = grip.has_moved or (at - grip.from).length() > 5
  @grip = Grip { from: grip.from, to: at, has_moved }
  if not has_moved { return }

  tip = pig.to_local(at) - belly.slot + vec2(0, handle_middle)
  slack: F32 = if @is_poked { 55 } else { 30 }
  @is_poked = tip.x.abs() < slack and -slack < tip.y < 130 + slack
  @wanted_depth = clamp(tip.y, shallowest, deepest)
}

pub fn Knife.lift(edit self) {
  if @grip.take() is some(grip) and not grip.has_moved { @toggle() }
}

pub fn Knife.let_go(edit self) { @grip = none }

// ## Moving

pub fn Knife.step(edit self, pig: Pose, is_slot_empty: Bool, seconds: F32) {
  free_goal = if @grip is some(grip) and grip.has_moved {
    Pose { at: grip.to + vec2(0, handle_middle) }
  } else {
    lying
  }

  // It has to be at the slot before it slides in, and out of the slot before it leaves.
  if not @is_poked or @travel == 1 { @free = @free.mix(free_goal, 14 * seconds) }
  if @tip.y <= clear {
    @travel = clamp(@travel + (if @is_poked { 2.4 } else { -2.4 }) * seconds, 0, 1)
  }

  depth = if @is_poked and @travel == 1 { @wanted_depth } else { clear - 1 }
  goal = vec2(@resting_side(pig, is_slot_empty) * against_lip, depth)
  wanted = (goal - @tip) * 25

  // The tip waits for a coin that's in the slot, or it would ram that through the china.
  fastest_in: F32 = if is_slot_empty or @tip.y > belly.wall / 2 { 130 } else { 0 }
  @velocity = vec2(clamp(wanted.x, -45, 45), clamp(wanted.y, -190, fastest_in))
  @tip += @velocity * seconds
}

// The blade slides across to the lower lip, unless that would crush a coin in the slot.
fn Knife.resting_side(self, pig: Pose, is_slot_empty: Bool) -> F32 {
  lean = sin(pig.angle)
  if is_slot_empty and lean.abs() > 0.5 { sign(lean) } else if @tip.x < 0 { -1 } else { 1 }
}
