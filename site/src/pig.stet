// How the pig moves. It follows the hand on a stiff spring, and stands up when it's let go.
import math { tau }
import shading { Vec2, clamp, direction, vec2 }
import ./physics/belly
import ./physics/heap { Jolt, gravity }
import ./pose { Pose }

const standing = vec2(0, -84)
const lifted = vec2(0, -150)

// These are in radians a second. It stands up slowly enough not to sling coins out of the slot.
const fastest_tip: F32 = 8
const fastest_righting: F32 = 4.5

// Where a hand wants the pig: its angle, and how far it is from where it's usually held.
pub data Hold { tilt: F32, shift: Vec2 = Vec2.zero() }

// It may lean by 25 degrees.
pub fn Hold.is_upright(self) -> Bool { @tilt.cos() > 0.9 }

pub type Pig {
  pub readonly pose: Pose = Pose { at: standing },
  pub readonly jolt: Jolt = Jolt {},
  velocity: Vec2 = Vec2.zero(),
}

pub fn Pig.new() -> Pig { Pig {} }

// The ends of the pig that could touch the counter: its feet, snout, ear and tail.
const corners = [
  vec2(-53, 84), vec2(47, 84), vec2(123, 22), vec2(123, -8), vec2(84, -76), vec2(-105, -25),
]

// How far the pig reaches below its middle at this angle.
fn drop_at(angle: F32) -> F32 {
  down = vec2(0, 1).rotate(direction(-angle))
  var lowest = (down * (belly.radii + belly.wall)).length()
  for corner in corners { lowest = max(lowest, corner.dot(down)) }
  lowest
}

// This is generous, so that a finger doesn't miss.
pub fn Pig.is_under(self, point: Vec2) -> Bool {
  belly.ellipse_distance(@pose.to_local(point), vec2(135, 105)) < 0
}

// The pose of a coin that's halfway through the slot.
pub fn Pig.slot(self) -> Pose { @pose.carrying(Pose { at: belly.slot, angle: F32(tau) / 4 }) }

// How fast something inside the pig is moving through the room.
pub fn Pig.world_velocity(self, at: Vec2, velocity: Vec2) -> Vec2 {
  @velocity + (velocity + at.perpendicular() * @jolt.spin).rotate(direction(@pose.angle))
}

pub fn Pig.step(edit self, hold: Hold?, seconds: F32) {
  // With nobody holding it, it turns the short way to upright, and only then comes down.
  upright = (@pose.angle / F32(tau)).round() * F32(tau)
  goal = match hold {
    some(held) => Pose { at: lifted + held.shift, angle: held.tilt }
    none => Pose {
      at: (standing + vec2(0, 6)).mix(lifted, min((@pose.angle - upright).abs(), 1)),
      angle: upright,
    }
  }

  fastest = if hold is none { fastest_righting } else { fastest_tip }
  wanted_spin = clamp((goal.angle - @pose.angle) * 9, -fastest, fastest)
  twist = (wanted_spin - @jolt.spin) * 26
  spin = @jolt.spin + twist * seconds
  @pose.angle += spin * seconds

  var velocity = @velocity + ((goal.at - @pose.at) * 330 - @velocity * 28) * seconds
  velocity.y = min(velocity.y, (-drop_at(@pose.angle) - @pose.at.y) / seconds)
  pull = vec2(0, gravity) - (velocity - @velocity) / seconds
  @jolt = Jolt { pull: pull.rotate(direction(-@pose.angle)), spin, twist }
  @velocity = velocity
  @pose.at += velocity * seconds
}
