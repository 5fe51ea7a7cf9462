import ./aim { Aim }
import ./cascade { throw }
import ./halls { hall_of }

test "the show ends with the whole total in the basket, and nothing moving" (seed: Int, aim: Aim) {
  hall = hall_of(6, seed: seed)
  cascade = throw(hall, aim.arc())
  scene = scene_at(hall, cascade, final_tick(cascade))
  expect scene.in_basket == cascade.total
  expect scene.flyers.is_empty() and scene.runners.is_empty()
  for index, hat in scene.hats {
    visits = cascade.flights.filter(flight => flight.enters(index))
    is_odd = visits.sum(flight => flight.troupe.rabbits) % 2 == 1
    expect hat.uses_left == hall[index].uses - visits.size and not hat.is_busy
    expect hat.is_holding == (hall[index].rule == :pair and is_odd)
  }
}

test "a rabbit flies, is drawn into a hat, and comes out with its companion" {
  hat = Hat { rule: :companion, uses: 1, center: Point { x: 400.0, y: 300.0 }, tilt: 0.0 }
  drop = stage.Arc { from: Point { x: 400.0, y: 0.0 }, heading: stage.heading(0.0), speed: 0.0 }
  cascade = throw([hat], drop)

  // It touches the hat at tick 49, and the pair leaves at tick 73.
  scenes = [40, 55, 65, 80].map(tick => scene_at([hat], cascade, tick))
  expect scenes.map(scene => scene.flyers.sum(it => it.rabbits)) == [1, 1, 0, 2]
  expect scenes.map(scene => scene.hats[0].uses_left) == [1, 0, 0, 0]
  expect scenes.map(scene => scene.hats[0].is_busy) == [false, true, true, false]
  expect scenes[0].flyers[0].at.y.is_near(176.0, 1e-9)
}

test "between two ticks, a rabbit is partway along, and isn't counted until it's in the basket" {
  drop = Arc { from: Point { x: 500.0, y: 0.0 }, heading: stage.heading(0.0), speed: 0.0 }
  cascade = throw([], drop)
  expect scene_at([], cascade, 40, fraction: 0.5).flyers[0].at.y.is_near(0.11 * 40.5 * 40.5, 1e-9)

  // It lands at tick 74, one tick's run from the basket, and takes 16 more to set off.
  expect final_tick(cascade) == 91
  expect scene_at([], cascade, 82, fraction: 0.5).runners[0].progress == 0.5
  expect scene_at([], cascade, 90, fraction: 0.99).in_basket == 0
}
