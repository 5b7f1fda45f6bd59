test "dragging right tips the pig clockwise from where it was, and dragging up only lifts it" {
  var hand = Hand()
  hand.drag(vec2(50, 0))
  expect hand.hold(0) is none
  hand.grab(vec2(10, 10), 0.5)
  hand.drag(vec2(52, 10))
  expect hand.hold(0)?.tilt == 1.5
  hand.drag(vec2(10, -10))
  expect hand.hold(0) == Hold { tilt: 0.5, shift: vec2(0, -14) }
}

test "the keys keep the pig tipped until it's let go" {
  var hand = Hand()
  hand.steer(-1)
  hand.step(0, 0.5)
  hand.steer(0)
  hand.step(0, 0.5)
  expect hand.hold(0) == Hold { tilt: -1.1 }
  hand.let_go()
  expect hand.hold(0) is none
}
