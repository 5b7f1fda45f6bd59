import shading { direction }
import ../money/bank

fn full_heap(seed: Int) -> Heap {
  var rng = random.new(seed)
  Heap.scattered(bank.savings, edit rng)
}

// Runs for some seconds with the pull that `pull_at` gives for each moment, and counts the escapes.
fn run(edit heap: Heap, seconds: Int, pull_at: fn(F32) -> Vec2) -> Int {
  var escapes = 0
  for tick in 0..seconds * 240 {
    jolt = Jolt { pull: pull_at(F32(tick) * longest_step) }
    for coin in heap.step(jolt, none, longest_step) {
      expect coin.rod.at.x.abs() < 16 and coin.rod.at.y > belly.slot.y - 22
      escapes += 1
    }
  }

  escapes
}

// A coin's center line is never as much as a millimeter into the china. At the mouth of the slot,
// that's the two round lips, and not the ellipse.
pub fn is_within_wall(coin: Coin) -> Bool {
  [F32(-1), 1].all(side => {
    (end, lip) = (coin.rod.end(side), belly.lip(side))
    is_in_mouth = end.x.abs() < lip.at.x.abs() and lip.at.y < end.y < 0
    lip.distance_to(coin.rod.nearest(lip.at)) > -1
      and (belly.is_in_slot(coin.rod)
        or is_in_mouth
        or belly.ellipse_distance(end, belly.radii) < 1)
  })
}

fn lone_coin(kind: Kind, degrees: F32) -> Heap {
  Heap { coins: [Coin.new(kind, vec2(0, -35), degrees.to_radians())] }
}

const upside_down = vec2(0, -gravity)

test "the coins come to rest in the bottom of a pig that stands still" {
  var heap = full_heap(1)
  expect heap.coins.all(is_within_wall)
  expect run(edit heap, 3, _ => vec2(0, gravity)) == 0
  for coin in heap.coins {
    expect is_within_wall(coin) and coin.rod.at.y > -25 and coin.rod.velocity.length() < 5
    expect heap.coins.all(other => other == coin or other.rod.distance_to(coin.rod.at) > 1.5)
  }
}

test "a coin slips out end first, but lies across the slot if it arrives flat" {
  for kind in Kind.all {
    var end_first = lone_coin(kind, 85), flat = lone_coin(kind, 5)
    expect run(edit end_first, 1, _ => upside_down) == 1 and end_first.coins.is_empty()
    expect run(edit flat, 1, _ => upside_down) == 0
  }
}

// Two coins are in the slot, and neither is moving.
pub fn is_jammed(heap: Heap) -> Bool {
  heap.coins.count(coin => belly.is_in_slot(coin.rod) and coin.rod.velocity.length() < 0.1) > 1
}

test "a gulp clears any two coins that are wedged in the slot" {
  kinds = [Kind.all[each(0..5)], Kind.all[each(0..5)]]
  if size_of(kinds[0]).y + size_of(kinds[1]).y < belly.slot_width + 0.1 { return }
  var heap = Heap {}
  for side, kind in kinds {
    at = belly.slot + vec2(F32(side) * 5.2 - 2.6, 5)
    heap.coins.push(Coin.new(kind, at, F32(90).to_radians()))
  }

  expect run(edit heap, 1, _ => upside_down) == 0 and not heap.is_slot_empty()
  for _ in 0..60 {
    _ = heap.gulp()
    expect heap.step(Jolt {}, none, longest_step).is_empty()
  }

  expect heap.is_slot_empty()
}

test "a coin that's posted falls to the bottom" {
  var heap = Heap {}
  heap.post(:half)
  expect run(edit heap, 2, _ => vec2(0, gravity)) == 0
  expect heap.coins[0].rod.at.y > 45
}

test "however it's shaken, coins only leave by the slot" (seed: u8) {
  var heap = full_heap(seed)
  escapes = run(edit heap, 2, time => upside_down + direction(time * (9 + F32(seed % 16))) * 9000)
  expect heap.coins.size + escapes == 53 and heap.coins.all(is_within_wall)
}

// The coin's center line is 2 mm deep, in the wall or in a lip. `place` says where along it.
test "a coin that's been pressed into the china is out of it a step later" (kind: Kind, place: u8) {
  (side, is_at_lip) = (F32(each(-1, 1)), each(false, true))
  share = F32(place) / 255
  var coin = Coin.new(kind, Vec2.zero(), 0)
  if is_at_lip {
    away = direction(share * 1.5) * vec2(-side, 1)
    coin.rod.axis = away.perpendicular() * -side
    coin.rod.at = belly.lip(side).at + away * 2 + coin.rod.axis * (coin.rod.reach - 2)
  } else {
    spot = direction(share * 2.8 - 1.2) * belly.radii * vec2(side, 1)
    coin.rod.axis = (spot / (belly.radii * belly.radii)).normalize_or_zero()
    coin.rod.at = spot + coin.rod.axis * (2 - coin.rod.reach)
  }

  expect not is_within_wall(coin)
  var heap = Heap { coins: [coin] }
  expect heap.step(Jolt {}, none, longest_step).is_empty() and is_within_wall(heap.coins[0])
}

// These let other tests choose which coin comes out.
pub fn pluck(edit heap: Heap, kind: Kind) -> Coin {
  heap.coins.remove(
    heap.coins.find_where(coin => coin.kind == kind) else panic("there's no such coin")
  )
}

pub fn throw_clear(edit heap: Heap, kind: Kind) {
  var coin = pluck(edit heap, kind)
  coin.rod.at = belly.slot - vec2(0, 60)
  heap.coins.push(coin)
}

pub fn start_leaving(edit heap: Heap, kind: Kind, across: F32 = 0) {
  var coin = pluck(edit heap, kind)
  (coin.rod.at, coin.rod.axis, coin.rod.velocity) =
    (belly.slot + vec2(across, -4), vec2(0, 1), vec2(0, -100))
  heap.coins.push(coin)
}
