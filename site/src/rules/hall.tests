fn hat_at(x: F64, y: F64) -> Hat {
  Hat { rule: :companion, uses: 1, center: Point { x, y }, tilt: 0.0 }
}

test "a falling rabbit touches the hats in its way, in order, and not one that's just out of reach" {
  // It has fallen 0.11 t² by tick t. That passes 154 at tick 38, and 354 at tick 57.
  drop = Arc { from: Point { x: 300.0, y: 0.0 }, heading: stage.heading(0.0), speed: 0.0 }
  hall = [hat_at(300.0, 400.0), hat_at(347.0, 300.0), hat_at(300.0, 200.0)]
  expect touches(hall, drop) == [Touch { hat: 2, tick: 38 }, Touch { hat: 0, tick: 57 }]
}

test "a hat doesn't catch a rabbit on its way out, but does if it falls back in" {
  hat = hat_at(300.0, 400.0)
  expect touches([hat], hat.exit(11.0, 0, 1)) == [Touch { hat: 0, tick: 98 }]
}

test "one troupe leaves along the tilt, and twins to either side of it" {
  hat = Hat { ..hat_at(300.0, 400.0), tilt: 30.0 }
  expect hat.exit(9.0, 0, 1).heading == stage.heading(30.0)
  expect hat.exit(9.0, 0, 2).heading == stage.heading(17.0)
  expect hat.exit(9.0, 1, 2).heading == stage.heading(43.0)
}
