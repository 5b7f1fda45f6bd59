// Turns a drag, or the keys, into a hold on the pig.
import shading { Vec2, clamp, sin, vec2 }
import ./pig { Hold }

// A sideways drag rolls the pig as if it were a ball of this radius, wherever it was grabbed.
pub const rolling_radius: F32 = 42

// The keys tip it this many radians a second.
const key_speed: F32 = 2.2

// A drag that's slower than this, in millimeters a second, is only a hand that trembles.
const tremble_speed: F32 = 60

// A hand is still while its unrest is under the first of these, in millimeters. So a press may slip
// a centimeter. Unrest stops at the second, so a hand is still again half a second after any shake.
const slip: F32 = 10
const most_unrest: F32 = 40

type Grip = empty | dragging(from: Vec2, to: Vec2, first_tilt: F32) | keyed(tilt: F32)

// `arrows` has the way of each arrow key that's down, and the last to be pressed counts.
// `unrest` grows by the distance that's dragged, and drains away at the speed of a tremble.
pub type Hand {
  grip: Grip = :empty,
  arrows: List<F32> = [],
  is_rattling: Bool = false,
  unrest: F32 = 0,
}

pub fn Hand.new() -> Hand { Hand {} }

pub fn Hand.grab(edit self, at: Vec2, tilt: F32) { @grip = :dragging(at, at, tilt) }

pub fn Hand.drag(edit self, at: Vec2) {
  :dragging(from, to, tilt) = @grip else return
  @unrest = min(@unrest + (at - to).length(), most_unrest)
  @grip = :dragging(from, at, tilt)
}

// `way` is -1 for the left arrow and 1 for the right.
pub fn Hand.steer(edit self, way: F32, is_on: Bool) {
  @arrows.retain(other => other != way)
  if is_on { @arrows.push(way) }
}

pub fn Hand.rattle(edit self, is_on: Bool) { @is_rattling = is_on }

pub fn Hand.let_go(edit self) { self = Hand {} }

pub fn Hand.settle(edit self, seconds: F32) { @unrest = max(@unrest - tremble_speed * seconds, 0) }

// No key is moving the pig, and any drag has been no more than a tremble or a slip.
pub fn Hand.is_still(self) -> Bool { @arrows.is_empty() and not @is_rattling and @unrest < slip }

// A pig that's picked up by the keys stays as it's left, until it's let go.
pub fn Hand.step(edit self, pig_tilt: F32, seconds: F32) {
  steering = @arrows.last() else 0
  if @grip is :empty and (steering != 0 or @is_rattling) { @grip = :keyed(pig_tilt) }
  if @grip is :keyed(tilt) { @grip = :keyed(tilt + steering * key_speed * seconds) }
}

pub fn Hand.hold(self, time: F32) -> Hold? {
  rattle = if @is_rattling { vec2(sin(time * 15) * 9, sin(time * 24) * 15) } else { Vec2.zero() }
  match @grip {
    :empty => none
    :keyed(tilt) => Hold { tilt, shift: rattle }
    :dragging(from, to, first_tilt) => {
      moved = to - from
      shift = vec2(clamp(moved.x * 0.16, -30, 30), clamp(moved.y * 0.7, -55, 55))
      Hold { tilt: first_tilt + moved.x / rolling_radius, shift: shift + rattle }
    }
  }
}
