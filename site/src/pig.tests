fn hold_for(edit pig: Pig, hold: Hold?, steps: Int) {
  for _ in 0..steps { pig.step(hold, heap.longest_step) }
}

test "a pig that's held a quarter turn clockwise pulls its coins toward its snout" {
  var pig = Pig()
  hold_for(edit pig, Hold { tilt: 1.5708 }, 360)
  expect (pig.pose.at - lifted).length() < 0.1
  expect (pig.jolt.pull - vec2(gravity, 0)).length() < 5
}

test "lifting the pig presses its coins down" {
  var pig = Pig()
  hold_for(edit pig, Hold { tilt: 0 }, 2)
  expect pig.jolt.pull.y > 2 * gravity
}

test "it never sinks into the counter, and stands up when it's let go" (tilts: [i8; 4], push: u8) {
  var pig = Pig()
  for tilt in tilts {
    for _ in 0..60 {
      pig.step(Hold { tilt: F32(tilt) / 16, shift: vec2(0, F32(push)) }, heap.longest_step)
      expect corners.all(corner => pig.pose.to_world(corner).y < 0.01)
    }
  }

  hold_for(edit pig, none, 600)
  expect (pig.pose.at - standing).length() < 0.1 and pig.pose.angle.cos() > 0.9999
}
