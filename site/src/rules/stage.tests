test "a rabbit thrown straight up stops, and comes back as fast as it left" {
  // Gravity takes 0.22 from the speed at each tick, so a speed of 11 lasts for 50 of them.
  arc = Arc { from: Point { x: 300.0, y: 500.0 }, heading: heading(0.0), speed: 11.0 }
  expect arc.position(50.0).distance_to(Point { x: 300.0, y: 225.0 }) < 1e-9
  expect arc.speed_at(50.0) < 1e-9
  expect arc.speed_at(100.0).is_near(11.0, 1e-9)
}

test "a rabbit bounces off each wall in turn" {
  expect between_walls(830.0) == 770.0
  expect between_walls(10.0) == 70.0
  expect between_walls(1570.0) == 50.0
}

test "every arc starts at its own speed, stays between the walls, and ends at the floor" {
  speed = each(0.5, 8.0, 20.0)
  arc = Arc { from: Point { x: 700.0, y: 200.0 }, heading: heading(each(-80.0, 0.0, 35.0)), speed }
  expect arc.speed_at(0.0).is_near(speed, 1e-9)
  expect (arc.position(0.001).distance_to(arc.from) / 0.001).is_near(speed, 0.001)

  last = arc.ticks_to_floor()
  expect arc.position(F64(last)).y <= floor < arc.position(F64(last + 1)).y
  for tick in 0..=last { expect left_wall <= arc.position(F64(tick)).x <= right_wall }
}
