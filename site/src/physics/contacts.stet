// Where rods touch, and the impulses that keep them apart.
import shading { Vec2, clamp, sign, vec2 }
import ./rod { Rod }

// A contact is made this far ahead of a touch, so that a fast coin can't jump through a thin one.
pub const margin: F32 = 2.5

const friction: F32 = 0.16
const bounciness: F32 = 0.3

// A slower knock than this doesn't bounce, which lets a heap come to rest.
const slowest_bounce: F32 = 70

// Rods may overlap this much, and beyond it they're eased apart at no more than this speed.
const allowed_overlap: F32 = 0.08
const fastest_parting: F32 = 90

const solver_rounds = 5

// The end of one rod against the side of another. `normal` points from `flank` toward `tip`, and
// both are positions in a list of rods. `press` and `rub` are the impulses along it and across it.
pub data Contact {
  tip: Int,
  flank: Int,
  side: F32,
  at: Vec2,
  normal: Vec2,
  gap: F32,
  press: F32 = 0,
  rub: F32 = 0,
  least_speed: F32 = 0,
}

// Two lines that don't cross are nearest at an end of one of them, so four tests find every touch.
// Rods that lie flat together get two contacts, and that's what lets coins stack.
pub fn add_between(edit found: List<Contact>, rods: [Rod], first: Int, second: Int) {
  (a, b) = (rods[first], rods[second])
  within = a.reach + a.radius + b.reach + b.radius + margin
  if (a.at - b.at).length_squared() > within * within { return }
  if a.crosses(b) {
    found.push(uncrossing(rods, first, second))
    return
  }

  add_ends(edit found, rods, first, second)
  add_ends(edit found, rods, second, first)
}

fn add_ends(edit found: List<Contact>, rods: [Rod], tip: Int, flank: Int) {
  for side in [F32(-1), 1] {
    end = rods[tip].end(side)
    apart = end - rods[flank].nearest(end)
    gap = apart.length() - rods[tip].radius - rods[flank].radius
    if gap < margin and apart.normalize() is some(normal) {
      found.push(Contact { tip, flank, side, at: end - normal * rods[tip].radius, normal, gap })
    }
  }
}

// The knife can force one coin through another. The end that's least far through goes back.
fn uncrossing(rods: [Rod], first: Int, second: Int) -> Contact {
  (one, other) = (way_back(rods, first, second), way_back(rods, second, first))
  if one.gap > other.gap { one } else { other }
}

fn way_back(rods: [Rod], tip: Int, flank: Int) -> Contact {
  (a, b) = (rods[tip], rods[flank])
  across = b.axis.perpendicular()
  normal = if (a.at - b.at).dot(across) < 0 { across * -1 } else { across }
  side = -sign(a.axis.dot(normal))
  at = a.end(side)
  Contact { tip, flank, side, at, normal, gap: (at - b.at).dot(normal) - a.radius - b.radius }
}

// Remembers each contact's forces for the next step. Starting from those, a few rounds are enough
// to hold up a deep heap.
pub type Solver { last: Map<Int, Vec2> = Map() }

pub fn Solver.new() -> Solver { Solver {} }

fn Contact.key(self) -> Int {
  (@tip * 256 + @flank) * 2 + (if @side > 0 { 1 } else { 0 })
}

// Changes the rods' velocities so that none will sink into another in this step, and returns the
// speed of the hardest knock.
pub fn Solver.solve(
  edit self,
  edit rods: [Rod],
  take contacts: List<Contact>,
  seconds: F32,
) -> F32 {
  var hardest: F32 = 0
  for edit contact in contacts { hardest = max(hardest, contact.aim(rods, seconds)) }
  for edit contact in contacts {
    force = @last.get(contact.key()) else continue
    (contact.press, contact.rub) = (force.x * seconds, force.y * seconds)
    contact.push(edit rods, contact.press, contact.rub)
  }

  for _ in 0..solver_rounds {
    for edit contact in contacts { contact.relax(edit rods) }
  }

  @last.clear()
  for contact in contacts {
    if contact.press > 0 {
      @last[contact.key()] = vec2(contact.press, contact.rub) / seconds
    }
  }

  hardest
}

// Chooses how fast the two rods have to part, and returns the speed of their knock, if there's one.
fn Contact.aim(edit self, rods: [Rod], seconds: F32) -> F32 {
  closing = -@velocity(rods).dot(@normal)
  @least_speed = if @gap > 0 {
    -@gap / seconds
  } else {
    clamp((-@gap - allowed_overlap) * 0.2 / seconds, 0, fastest_parting)
  }

  if closing < slowest_bounce or closing * seconds < @gap { return 0 }
  @least_speed = max(@least_speed, closing * bounciness)
  closing
}

fn Contact.velocity(self, rods: [Rod]) -> Vec2 {
  rods[@tip].velocity_at(@at - rods[@tip].at) - rods[@flank].velocity_at(@at - rods[@flank].at)
}

fn Contact.give(self, rods: [Rod], toward: Vec2) -> F32 {
  rods[@tip].give(@at - rods[@tip].at, toward) + rods[@flank].give(@at - rods[@flank].at, toward)
}

fn Contact.push(self, edit rods: [Rod], press: F32, rub: F32) {
  impulse = @normal * press + @normal.perpendicular() * rub
  rods[@tip].push(@at - rods[@tip].at, impulse)
  rods[@flank].push(@at - rods[@flank].at, impulse * -1)
}

// A contact can only push, and its friction is limited by how hard it does.
fn Contact.relax(edit self, edit rods: [Rod]) {
  (velocity, along) = (@velocity(rods), @normal.perpendicular())
  press = max(@press + (@least_speed - velocity.dot(@normal)) / @give(rods, @normal), 0)
  rub = clamp(@rub - velocity.dot(along) / @give(rods, along), -friction * press, friction * press)
  @push(edit rods, press - @press, rub - @rub)
  (@press, @rub) = (press, rub)
}
