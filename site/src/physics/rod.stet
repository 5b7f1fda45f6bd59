// A coin that's seen edge on is a rod: a straight line with a rounded thickness. So are the knife's
// blade and the lips of the slot. Lengths are in millimeters, and y runs down.
import shading { Vec2, clamp, direction }

// `reach` is half the length of the line, and `radius` is half the thickness. A rod whose
// `lightness` is 0 can't be pushed. Otherwise that's one over its mass.
pub data Rod {
  at: Vec2,
  axis: Vec2,
  reach: F32,
  radius: F32,
  velocity: Vec2 = Vec2.zero(),
  spin: F32 = 0,
  lightness: F32 = 0,
}

pub fn Rod.loose(at: Vec2, angle: F32, length: F32, thickness: F32) -> Rod {
  Rod {
    at,
    axis: direction(angle),
    reach: (length - thickness) / 2,
    radius: thickness / 2,
    lightness: 100 / (length * thickness),
  }
}

// `side` is -1 for one end and 1 for the other.
pub fn Rod.end(self, side: F32) -> Vec2 { @at + @axis * (@reach * side) }

// The point of the rod's center line that's nearest to this one.
pub fn Rod.nearest(self, point: Vec2) -> Vec2 {
  @at + @axis * clamp((point - @at).dot(@axis), -@reach, @reach)
}

// How far a point is outside the rod. It's negative inside.
pub fn Rod.distance_to(self, point: Vec2) -> F32 { (point - @nearest(point)).length() - @radius }

// Whether the two center lines cross, as in an X.
pub fn Rod.crosses(self, other: Rod) -> Bool { @divides(other) and other.divides(self) }

fn Rod.divides(self, other: Rod) -> Bool {
  @axis.cross(other.end(-1) - @at) * @axis.cross(other.end(1) - @at) < 0
}

// One over the moment of inertia.
pub fn Rod.turnability(self) -> F32 { 3 * @lightness / (@reach + @radius).powi(2) }

// `arm` goes from the rod's center to a point on it.
pub fn Rod.velocity_at(self, arm: Vec2) -> Vec2 { @velocity + arm.perpendicular() * @spin }

// How much a unit of impulse along `toward` changes that point's speed in the same direction.
pub fn Rod.give(self, arm: Vec2, toward: Vec2) -> F32 {
  @lightness + arm.cross(toward).powi(2) * @turnability()
}

pub fn Rod.push(edit self, arm: Vec2, impulse: Vec2) {
  @velocity += impulse * @lightness
  @spin += arm.cross(impulse) * @turnability()
}

pub fn Rod.move(edit self, seconds: F32) {
  @at += @velocity * seconds
  @axis = (@axis + @axis.perpendicular() * (@spin * seconds)).normalize_or_zero()
}
