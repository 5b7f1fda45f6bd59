test "dragging right tips the pig clockwise from where it was, and dragging up only lifts it" {
  var hand = Hand()
  hand.drag(vec2(50, 0))
  expect hand.hold(0) is none
  hand.grab(vec2(10, 10), 0.5)
  hand.drag(vec2(52, 10))
  expect hand.hold(0)?.tilt == 1.5
  hand.drag(vec2(10, -10))
  expect hand.hold(0) == Hold { tilt: 0.5, shift: vec2(0, -14) }
}

test "the keys keep the pig tipped until it's let go" {
  var hand = Hand()
  hand.steer(-1, true)
  hand.step(0, 0.5)
  hand.steer(-1, false)
  hand.step(0, 0.5)
  expect hand.hold(0) == Hold { tilt: -1.1 }
  hand.let_go()
  expect hand.hold(0) is none
}

test "a hand that trembles is still, and one that shakes isn't until it has stopped" {
  var hand = Hand()
  hand.grab(vec2(0, 0), 0)
  for (reach, is_still) in [(F32(0.4), true), (F32(5), false), (F32(0), true)] {
    for frame in 0..32 {
      hand.drag(vec2(0, if frame % 2 == 0 { reach } else { 0 }))
      hand.settle(1.0 / 60)
    }

    expect hand.is_still() == is_still
  }

  if each(false, true) { hand.rattle(true) } else { hand.steer(1, true) }
  expect not hand.is_still()
}

// Each move presses the left or the right arrow if it's up, and lifts it if it's down.
test "the pig turns just while an arrow is down, the way of the one pressed last" (
  moves: List<Bool>,
) {
  var hand = Hand(), left_since: Int? = none, right_since: Int? = none
  for now, is_left in moves {
    edit since = if is_left { left_since } else { right_since }
    since = if since is none { now } else { none }
    hand.steer(if is_left { -1 } else { 1 }, since is not none)
    before = hand.hold(0)?.tilt else 0
    hand.step(0, 0.1)
    turn = (hand.hold(0)?.tilt else 0) - before
    (left, right) = (left_since else -1, right_since else -1)
    expect (turn < 0) == (left > right) and (turn > 0) == (right > left)
  }
}
