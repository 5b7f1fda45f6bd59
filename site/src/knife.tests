const upright = Pose { at: vec2(0, -84) }

fn run(edit knife: Knife, pig: Pose, is_slot_empty: Bool = true) {
  for _ in 0..360 { knife.step(pig, is_slot_empty, 1.0 / 240) }
}

fn tap(edit knife: Knife) {
  handle = knife.pose(upright).to_world(vec2(0, -handle_middle))
  expect knife.is_under(handle, upright)
  knife.grab(handle)
  knife.lift()
  run(edit knife, upright)
}

test "one tap pokes the knife in, and another lays it down" {
  var knife = Knife()
  tap(edit knife)
  expect knife.blade() is some(blade)
    and (blade.end(1) - knife.pose(Pose { at: Vec2.zero() }).at).length() < 1
  expect knife.pose(upright).at.y.is_near(-84 - 62 + 52, 0.1)
  expect not knife.is_under(vec2(0, -110), upright)
  tap(edit knife)
  expect knife.blade() is none and (knife.pose(upright).at - lying.at).length() < 0.1
}

test "it can be carried to the slot and pushed in part of the way" {
  var knife = Knife()
  knife.grab(vec2(10, 30))
  knife.drag(vec2(-120, -200), upright)
  run(edit knife, upright)
  expect knife.blade() is none and (knife.pose(upright).at - vec2(-120, -115)).length() < 0.1
  knife.drag(vec2(5, -201), upright)
  knife.lift()
  run(edit knife, upright)
  expect knife.is_poked and knife.tip.y.is_near(30, 0.1)
}

test "the blade rests on the lower lip, but waits for a coin to leave the slot" {
  var knife = Knife()
  tap(edit knife)
  leaning_left = Pose { at: upright.at, angle: -2 }
  run(edit knife, leaning_left, is_slot_empty: false)
  expect knife.tip.x > 3
  run(edit knife, leaning_left)
  expect knife.tip.x < -3
}

test "a carry that's cut short leaves the knife where it had got to, in or out" {
  var knife = Knife()
  (to, is_at_slot) = each((vec2(5, -201), true), (vec2(-120, -200), false))
  knife.grab(vec2(10, 30))
  knife.drag(to, upright)
  knife.let_go()
  run(edit knife, upright)
  expect knife.is_poked == is_at_slot and (knife.travel == 1) == is_at_slot
}
