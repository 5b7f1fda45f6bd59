// A coin that's seen edge on is a rod: a straight line with a rounded thickness. So are the knife's
// blade and the lips of the slot. Lengths are in millimeters, and y runs down.
import shading { Vec2, clamp, direction }

// `reach` is half the length of the line, and `radius` is half the thickness. `lightness` is one
// over its mass, and `turnability` is one over its moment of inertia. Both are 0 if it can't be
// pushed.
pub data Rod {
  at: Vec2,
  axis: Vec2,
  reach: F32,
  radius: F32,
  velocity: Vec2 = Vec2.zero(),
  spin: F32 = 0,
  lightness: F32 = 0,
  turnability: F32 = 0,
}

pub fn Rod.loose(at: Vec2, angle: F32, length: F32, thickness: F32) -> Rod {
  lightness = 100 / (length * thickness)
  Rod {
    at,
    axis: direction(angle),
    reach: (length - thickness) / 2,
    radius: thickness / 2,
    lightness,
    turnability: 12 * lightness / (length * length),
  }
}

// `side` is -1 for one end and 1 for the other.
pub fn Rod.end(self, side: F32) -> Vec2 { @at + @axis * (@reach * side) }

// The point of the rod's center line that's nearest to this one.
pub fn Rod.nearest(self, point: Vec2) -> Vec2 {
  @at + @axis * clamp((point - @at).dot(@axis), -@reach, @reach)
}

// How far a point is outside the rod. It's negative inside.
pub fn Rod.distance_to(self, point: Vec2) -> F32 { (point - @nearest(point)).length() - @radius }

// Whether the two center lines cross, as in an X.
pub fn Rod.crosses(self, other: Rod) -> Bool { @divides(other) and other.divides(self) }

fn Rod.divides(self, other: Rod) -> Bool {
  @axis.cross(other.end(-1) - @at) * @axis.cross(other.end(1) - @at) < 0
}

// These are about one point of the rod, and one direction. `lever` is how far the line through that
// point in that direction passes from the rod's center.
pub fn Rod.speed(self, way: Vec2, lever: F32) -> F32 { @velocity.dot(way) + @spin * lever }

// How much a unit of impulse changes that speed.
pub fn Rod.give(self, lever: F32) -> F32 { @lightness + lever * lever * @turnability }

pub fn Rod.push(edit self, way: Vec2, lever: F32, impulse: F32) {
  @velocity += way * (impulse * @lightness)
  @spin += lever * impulse * @turnability
}

pub fn Rod.move(edit self, seconds: F32) {
  @at += @velocity * seconds
  @axis = (@axis + @axis.perpendicular() * (@spin * seconds)).normalize_or_zero()
}
