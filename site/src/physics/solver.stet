// Finds the impulses that keep rods from sinking into each other, one contact at a time.
import shading { Vec2, clamp }
import ./contacts { Contact }
import ./rod { Rod }

const friction: F32 = 0.16
const bounciness: F32 = 0.3

// A slower knock than this doesn't bounce, which lets a heap come to rest.
const slowest_bounce: F32 = 70

// Rods may overlap this much, and beyond it they're eased apart at no more than this speed.
const allowed_overlap: F32 = 0.08
const fastest_parting: F32 = 90

const rounds = 5

// Remembers each contact's forces for the next step. Starting from those, a few rounds are enough
// to hold up a deep heap.
pub type Solver { last: Map<Int, (F32, F32)> = Map() }

pub fn Solver.new() -> Solver { Solver {} }

// Changes the rods' velocities so that none will sink into another in this step, and returns the
// speed of the hardest knock.
pub fn Solver.solve(edit self, edit rods: [Rod], found: [Contact], seconds: F32) -> F32 {
  var joints = found.map(contact => Joint.new(contact, rods, seconds))
  for edit joint in joints {
    (press, rub) = @last.get(joint.key) else continue
    joint.press.set(edit rods, press * seconds)
    joint.rub.set(edit rods, rub * seconds)
  }

  for _ in 0..rounds {
    for edit joint in joints { joint.relax(edit rods) }
  }

  @last.clear()
  var hardest: F32 = 0
  for joint in joints {
    if joint.press.impulse == 0 { continue }
    @last[joint.key] = (joint.press.impulse / seconds, joint.rub.impulse / seconds)
    hardest = max(hardest, joint.knock)
  }

  hardest
}

// A contact that's being solved. Its rods have to part at `least_speed` or more, and `knock` is the
// speed at which they met, if they bounce.
type Joint { key: Int, press: Push, rub: Push, least_speed: F32, knock: F32 }

fn Joint.new(contact: Contact, rods: [Rod], seconds: F32) -> Joint {
  press = Push.new(contact, rods, contact.normal)
  closing = -press.speed(rods)
  bounces = closing > slowest_bounce and closing * seconds > contact.gap
  parting = if contact.gap > 0 {
    -contact.gap / seconds
  } else {
    clamp((-contact.gap - allowed_overlap) * 0.2 / seconds, 0, fastest_parting)
  }

  Joint {
    key: (contact.tip * 256 + contact.flank) * 2 + (if contact.side > 0 { 1 } else { 0 }),
    press,
    rub: Push.new(contact, rods, contact.normal.perpendicular()),
    least_speed: if bounces { max(parting, closing * bounciness) } else { parting },
    knock: if bounces { closing } else { 0 },
  }
}

// A contact can only push, and its friction is limited by how hard it does.
fn Joint.relax(edit self, edit rods: [Rod]) {
  @press.set(edit rods, max(@press.impulse_for(rods, @least_speed), 0))
  grip = friction * @press.impulse
  if grip > 0 or @rub.impulse != 0 {
    @rub.set(edit rods, clamp(@rub.impulse_for(rods, 0), -grip, grip))
  }
}

// The impulse at a contact in one direction. Each lever is how much it turns that rod, and `mass`
// is how much of it changes the speed at the contact by 1.
type Push {
  tip: Int,
  flank: Int,
  way: Vec2,
  tip_lever: F32,
  flank_lever: F32,
  mass: F32,
  impulse: F32 = 0,
}

fn Push.new(contact: Contact, rods: [Rod], way: Vec2) -> Push {
  (tip, flank) = (rods[contact.tip], rods[contact.flank])
  (tip_lever, flank_lever) = ((contact.at - tip.at).cross(way), (contact.at - flank.at).cross(way))
  mass = 1 / (tip.give(tip_lever) + flank.give(flank_lever))
  Push { tip: contact.tip, flank: contact.flank, way, tip_lever, flank_lever, mass }
}

fn Push.speed(self, rods: [Rod]) -> F32 {
  rods[@tip].speed(@way, @tip_lever) - rods[@flank].speed(@way, @flank_lever)
}

fn Push.impulse_for(self, rods: [Rod], speed: F32) -> F32 {
  @impulse + (speed - @speed(rods)) * @mass
}

fn Push.set(edit self, edit rods: [Rod], impulse: F32) {
  if impulse == @impulse { return }
  rods[@tip].push(@way, @tip_lever, impulse - @impulse)
  rods[@flank].push(@way, @flank_lever, @impulse - impulse)
  @impulse = impulse
}
