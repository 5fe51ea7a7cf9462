// The stage, and how a rabbit flies across it. Lengths are in the drawing's units, with y pointing
// down, and time is counted in ticks.

pub const width = 840.0
pub const height = 680.0
pub const left_wall = 40.0
pub const right_wall = 800.0
pub const floor = 612.0
pub const spring = Point { x: 128.0, y: 552.0 }
pub const ticks_per_second = 66.0

const gravity = 0.22

pub data Point { x: F64, y: F64 }
pub Point is vector

pub fn Point.length(self) -> F64 { (@x * @x + @y * @y).sqrt() }
pub fn Point.distance_to(self, other: Point) -> F64 { (other - self).length() }

// A step of length 1, which leans clockwise from straight up.
pub fn heading(degrees: F64) -> Point {
  Point { x: degrees.to_radians().sin(), y: -degrees.to_radians().cos() }
}

// A free fall, which bounces off the walls without losing any speed.
pub data Arc { from: Point, heading: Point, speed: F64 }

pub fn Arc.position(self, time: F64) -> Point {
  Point {
    x: between_walls(@from.x + @heading.x * @speed * time),
    y: @from.y + @heading.y * @speed * time + gravity * time * time / 2.0,
  }
}

pub fn Arc.speed_at(self, time: F64) -> F64 {
  Point { x: @heading.x * @speed, y: @heading.y * @speed + gravity * time }.length()
}

pub fn Arc.ticks_to_floor(self) -> Int {
  rise = -@heading.y * @speed
  speed_of_fall = (rise * rise + 2.0 * gravity * (floor - @from.y)).sqrt()
  ((rise + speed_of_fall) / gravity).to_int_clamped(1)
}

// Folds a place beyond the walls back between them, as a mirror on each wall would.
fn between_walls(x: F64) -> F64 {
  if left_wall <= x <= right_wall { return x }
  span = right_wall - left_wall
  right_wall - ((x - left_wall).floor_mod(2.0 * span) - span).abs()
}
