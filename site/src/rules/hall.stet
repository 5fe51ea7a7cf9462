// Where the hats hang, and which of them an arc touches.
import ./hats { Rule }
import ./stage { Arc, Point }

// A hat draws in any troupe that comes this near to its middle. The stage shows it as a halo.
pub const reach = 46.0

// `tilt` is in degrees, clockwise from upright.
pub data Hat { rule: Rule, uses: Size, center: Point, tilt: F64 }

pub fn Hat.mouth(self) -> Point { @center + stage.heading(@tilt) * 22.0 }

// The way out for troupe number `index` of `troupes`. Twins fan out to either side of the tilt.
pub fn Hat.exit(self, speed: F64, index: Int, troupes: Int) -> Arc {
  claim identical(result.from, @mouth()) and identical(result.speed, speed)

  fan = if troupes == 1 { 0.0 } else if index == 0 { -13.0 } else { 13.0 }
  Arc { from: @mouth(), heading: stage.heading(@tilt + fan), speed }
}

// `hat` is a position in the hall, and `tick` counts from the start of the arc.
pub data Touch { hat: Size, tick: Int }

spec fn is_in_halo(hat: Hat, point: Point) -> Bool {
  gap = point - hat.center
  gap.x * gap.x + gap.y * gap.y <= reach * reach
}

// At this tick the arc is above the floor and in the hat's halo, and a tick earlier it was outside.
pub spec fn is_touch(touch: Touch, hall: [Hat], arc: Arc) -> Bool {
  hat = hall.get(touch.hat) else return false
  tick = touch.tick
  0 < tick < arc.ticks_to_floor()
    and is_in_halo(hat, arc.position(F64(tick)))
    and not is_in_halo(hat, if tick == 1 { arc.from } else { arc.position(F64(tick - 1)) })
}

// These are all of the arc's touches and no others.
pub spec fn are_the_touches(found: [Touch], hall: [Hat], arc: Arc) -> Bool {
  opaque

  (every it in found { is_touch(it, hall, arc) })
    and (every it: Touch {
      if is_touch(it, hall, arc) { found.has(it) }
    })
}

pub spec fn are_in_order(found: [Touch]) -> Bool {
  every later in 0..found.size {
    every earlier in 0..later { found[earlier].tick <= found[later].tick }
  }
}

// Each time that the arc comes into a hat's reach from outside, earliest first.
pub fn touches(hall: [Hat], arc: Arc) -> List<Touch> {
  claim every touch in result { touch.hat < hall.size }
  claim are_the_touches(result, hall, arc)
  claim are_in_order(result)

  var found = List<Touch>(), before = arc.from
  for tick in 1..arc.ticks_to_floor() {
    invariant identical(before, if tick == 1 { arc.from } else { arc.position(F64(tick - 1)) })
    invariant every it in found { it.tick < tick and is_touch(it, hall, arc) }
    invariant every it: Touch {
      if it.tick < tick and is_touch(it, hall, arc) { found.has(it) }
    }

    now = arc.position(F64(tick))
    for index, hat in hall {
      invariant every it in found { it.tick <= tick and is_touch(it, hall, arc) }

      if hat.reaches(now) and not hat.reaches(before) { found.push(Touch { hat: index, tick }) }
    }

    before = now
  }

  found
}

fn Hat.reaches(self, point: Point) -> Bool {
  across = point.x - @center.x
  down = point.y - @center.y
  across * across + down * down <= reach * reach
}
