// The spring's settings. They go by notches, so that the examiner can try every one of them, and
// the player can repeat any throw exactly.
import json { Json }
import ./stage { Arc, Point }

pub const lowest_angle = 20
pub const highest_angle = 84
pub const most_power = 12

// The pointer's distance from the spring sets the power, at this many units to a notch.
const notch_length = 32.0
const slack = 60.0

// Degrees above the floor.
pub type Angle = Int where lowest_angle <= it <= highest_angle
pub type Power = Int where 1 <= it <= most_power

pub data Aim { angle: Angle, power: Power }
pub Aim is Json

pub fn every_aim() -> List<Aim> {
  claim every aim: Aim { result.count_of(aim) == 1 }

  var aims = List<Aim>()
  for power in 1..=most_power {
    for angle in lowest_angle..=highest_angle {
      invariant every aim: Aim {
        aims.count_of(aim) == Int(aim.power < power or (aim.power == power and aim.angle < angle))
      }

      aims.push(Aim { angle, power })
    }
  }

  aims
}

pub fn Aim.arc(self) -> Arc {
  Arc {
    from: stage.spring,
    heading: stage.heading(F64(90 - @angle)),
    speed: 10.2 + 0.4 * F64(@power),
  }
}

// Neighbors differ by at most two degrees and one notch of power.
pub fn Aim.is_next_to(self, other: Aim) -> Bool {
  claim result
    == (self != other
      and @angle - 2 <= other.angle <= @angle + 2
      and @power - 1 <= other.power <= @power + 1)

  (@angle - other.angle).abs() <= 2 and (@power - other.power).abs() <= 1 and self != other
}

pub fn Aim.nudged(self, degrees: Int, notches: Int) -> Aim {
  Aim {
    angle: (@angle + degrees).clamp(lowest_angle, highest_angle),
    power: (@power + notches).clamp(1, most_power),
  }
}

// Where on the stage one points for this aim.
pub fn Aim.handle(self) -> Point {
  stage.spring + @arc().heading * (slack + notch_length * F64(@power))
}

// The aim for a pointer. There's none at the spring itself, which is how a throw is called off.
pub fn aim_toward(pointer: Point) -> Aim? {
  pull = pointer - stage.spring
  if pull.length() < slack { return none }
  Aim {
    angle: (-pull.y).atan2(pull.x).to_degrees().round().to_int_clamped(lowest_angle, highest_angle),
    power: ((pull.length() - slack) / notch_length).round().to_int_clamped(1, most_power),
  }
}
