// The hollow inside the pig, and its slot. Places here are measured from the middle of the belly
// and turn with the pig, so the slot is always at the top.
import shading { Vec2, vec2 }
import ./contacts { Contact }
import ./rod { Rod }

// The hollow is an ellipse with these two radii.
pub const radii = vec2(76, 58)
pub const wall: F32 = 8
pub const slot_width: F32 = 10.2

// The middle of the slot.
pub const slot = vec2(0, -radii.y - wall / 2)

const lip_x = (slot_width + wall) / 2

// A coin is out once it's wholly past this line across the slot.
const gate = Rod { at: slot - vec2(0, 2), axis: vec2(1, 0), reach: lip_x, radius: 0 }

// The rounded end of the wall on one side of the slot, where `side` is -1 or 1.
pub fn lip(side: F32) -> Rod {
  Rod { at: slot + vec2(lip_x * side, 0.3), axis: vec2(0, 1), reach: 0, radius: wall / 2 }
}

// Roughly how far a point is outside an ellipse. It's exact on the outline, and negative within.
pub fn ellipse_distance(point: Vec2, size: Vec2) -> F32 {
  scaled = (point / size).length()
  if scaled < 0.001 { return -min(size.x, size.y) }
  (scaled - 1) * scaled / (point / (size * size)).length()
}

pub fn is_in_slot(coin: Rod) -> Bool { coin.distance_to(slot) < slot_width / 2 - coin.radius }

pub fn is_out(coin: Rod) -> Bool { coin.at.y < gate.at.y and not coin.crosses(gate) }

// The wall curves inward everywhere, so only a coin's ends can touch it. It's treated as endlessly
// thick, so that no shake can throw a coin through it. `china` is any rod that doesn't move.
pub fn add_wall_contacts(edit found: List<Contact>, rods: [Rod], tip: Int, china: Int) {
  coin = rods[tip]
  for side in [F32(-1), 1] {
    end = coin.end(side)
    gap = -ellipse_distance(end, radii) - coin.radius
    if gap > contacts.margin or leads_into_slot(coin, end) { continue }
    normal = (end / (radii * radii)).normalize_or_zero() * -1
    found.push(Contact { tip, flank: china, side, at: end - normal * coin.radius, normal, gap })
  }
}

// Contacts give a little, and a hard fling can press the whole heap on one coin. This moves back a
// coin whose center line has sunk into a lip or the wall.
pub fn keep_within_wall(edit coin: Rod) {
  for side in [F32(-1), 1] {
    edge = lip(side)
    away = coin.nearest(edge.at) - edge.at
    if away.length() < edge.radius {
      coin.at += away.normalize_or_zero() * (edge.radius - away.length())
    }
  }

  for side in [F32(-1), 1] {
    end = coin.end(side)
    if (end / radii).length_squared() <= 1 or leads_into_slot(coin, end) or is_out(coin) {
      continue
    }

    coin.at -= (end / (radii * radii)).normalize_or_zero() * ellipse_distance(end, radii)
  }
}

fn leads_into_slot(coin: Rod, end: Vec2) -> Bool {
  (end.y < 0 and end.x.abs() < lip_x) or (end.y < gate.at.y and coin.crosses(gate))
}
