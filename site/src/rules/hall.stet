// Where the hats hang, and which of them an arc touches.
import ./hats { Rule }
import ./stage { Arc, Point }

// A hat draws in any troupe that comes this near to its middle. The stage shows it as a halo.
pub const reach = 46.0

// `tilt` is in degrees, clockwise from upright.
pub data Hat { rule: Rule, uses: Size, center: Point, tilt: F64 }

pub fn Hat.mouth(self) -> Point { @center + stage.heading(@tilt) * 22.0 }

// The way out for troupe number `index` of `troupes`. Twins fan out to either side of the tilt.
pub fn Hat.exit(self, speed: F64, index: Int, troupes: Int) -> Arc {
  claim identical(result.from, @mouth()) and identical(result.speed, speed)

  fan = if troupes == 1 { 0.0 } else if index == 0 { -13.0 } else { 13.0 }
  Arc { from: @mouth(), heading: stage.heading(@tilt + fan), speed }
}

// `hat` is a position in the hall, and `tick` counts from the start of the arc.
pub data Touch { hat: Size, tick: Int }

// Each time that the arc comes into a hat's reach from outside, earliest first.
pub fn touches(hall: [Hat], arc: Arc) -> List<Touch> {
  claim every touch in result { touch.hat < hall.size }

  var found = List<Touch>(), before = arc.from
  for tick in 1..arc.ticks_to_floor() {
    now = arc.position(F64(tick))
    for index, hat in hall {
      if hat.reaches(now) and not hat.reaches(before) { found.push(Touch { hat: index, tick }) }
    }

    before = now
  }

  found
}

fn Hat.reaches(self, point: Point) -> Bool {
  across = point.x - @center.x
  down = point.y - @center.y
  across * across + down * down <= reach * reach
}
