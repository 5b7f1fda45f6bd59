// A place and a turn. A positive angle is clockwise on the screen.
import shading { Vec2, direction, mix }

pub data Pose { at: Vec2, angle: F32 = 0 }

pub fn Pose.to_world(self, local: Vec2) -> Vec2 { @at + local.rotate(direction(@angle)) }

pub fn Pose.to_local(self, world: Vec2) -> Vec2 { (world - @at).rotate(direction(-@angle)) }

// The pose in the world of something that has this pose within `self`.
pub fn Pose.carrying(self, inner: Pose) -> Pose {
  Pose { at: @to_world(inner.at), angle: @angle + inner.angle }
}

pub fn Pose.mix(self, other: Pose, share: F32) -> Pose {
  Pose { at: @at.mix(other.at, share), angle: mix(@angle, other.angle, share) }
}
