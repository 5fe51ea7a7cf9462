test "every aim can be had by pointing at its handle, which is on the stage" {
  expect Set.of(every_aim()).size == 65 * 12
  for aim in every_aim() {
    handle = aim.handle()
    expect aim_toward(handle) == aim
    expect 0.0 < handle.x < stage.width and 0.0 < handle.y < stage.height
  }
}

test "pointing out of range gives the nearest aim, and pointing at the spring gives none" {
  expect aim_toward(Point { x: 2000.0, y: 900.0 }) == Aim { angle: 20, power: 12 }
  expect aim_toward(Point { x: 100.0, y: 490.0 }) == Aim { angle: 84, power: 1 }
  expect aim_toward(stage.spring) is none
}

test "an aim has fourteen neighbors, or five in a corner" {
  expect every_aim().count(aim => aim.is_next_to(Aim { angle: 50, power: 6 })) == 14
  expect every_aim().count(aim => aim.is_next_to(Aim { angle: 20, power: 1 })) == 5
}

test "a nudge stops at the end of the scale" {
  expect Aim { angle: 83, power: 1 }.nudged(5, -1) == Aim { angle: 84, power: 1 }
}

test "every aim leaves the spring at its angle, and each notch of power is faster than the last" {
  for aim in every_aim() {
    arc = aim.arc()
    step = arc.position(0.001) - stage.spring
    expect (-step.y).atan2(step.x).to_degrees().is_near(F64(aim.angle), 0.001)
    expect (step.length() / 0.001).is_near(arc.speed, 0.001)
    if aim.power > 1 { expect arc.speed > aim.nudged(0, -1).arc().speed }
  }
}
