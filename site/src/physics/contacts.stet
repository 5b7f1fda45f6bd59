// Where rods touch.
import shading { Vec2, sign }
import ./rod { Rod }

// A contact is made this far ahead of a touch, so that a fast coin can't jump through a thin one.
pub const margin: F32 = 2.5

// The end of one rod against the side of another. `normal` points from `flank` toward `tip`, and
// both are positions in a list of rods. `side` says which end it is.
pub data Contact { tip: Int, flank: Int, side: F32, at: Vec2, normal: Vec2, gap: F32 }

// Two lines that don't cross are nearest at an end of one of them, so four tests find every touch.
// Rods that lie flat together get two contacts, and that's what lets coins stack.
pub fn add_between(edit found: List<Contact>, rods: [Rod], first: Int, second: Int) {
  (a, b) = (rods[first], rods[second])
  within = a.reach + a.radius + b.reach + b.radius + margin
  if (a.at - b.at).length_squared() > within * within { return }
  if a.crosses(b) {
    found.push(uncrossing(rods, first, second))
    return
  }

  add_ends(edit found, rods, first, second)
  add_ends(edit found, rods, second, first)
}

fn add_ends(edit found: List<Contact>, rods: [Rod], tip: Int, flank: Int) {
  for side in [F32(-1), 1] {
    end = rods[tip].end(side)
    apart = end - rods[flank].nearest(end)
    gap = apart.length() - rods[tip].radius - rods[flank].radius
    if gap < margin and apart.normalize() is some(normal) {
      found.push(Contact { tip, flank, side, at: end - normal * rods[tip].radius, normal, gap })
    }
  }
}

// The knife can force one coin through another. The end that's least far through goes back.
fn uncrossing(rods: [Rod], first: Int, second: Int) -> Contact {
  (one, other) = (way_back(rods, first, second), way_back(rods, second, first))
  if one.gap > other.gap { one } else { other }
}

fn way_back(rods: [Rod], tip: Int, flank: Int) -> Contact {
  (a, b) = (rods[tip], rods[flank])
  across = b.axis.perpendicular()
  normal = if (a.at - b.at).dot(across) < 0 { across * -1 } else { across }
  side = -sign(a.axis.dot(normal))
  at = a.end(side)
  Contact { tip, flank, side, at, normal, gap: (at - b.at).dot(normal) - a.radius - b.radius }
}
