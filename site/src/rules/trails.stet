// The lines that are drawn for flights, before a throw and after it.
import ./cascade { Cascade, Flight }
import ./hats { Rule }
import ./stage { Point }

// A student can see this many flights ahead. The rest takes judgment, or another throw.
const foresight = 3

// `generation` counts the hats that a flight's forebears have been through, and `source` is the
// last.
pub data Forecast { flight: Flight, generation: Int = 0, source: Rule? = none }

pub fn forecast(cascade: Cascade) -> List<Forecast> {
  var all = List<Forecast>()
  for flight in cascade.flights {
    all.push(
      if flight.troupe.parent is some(index) {
        parent = all[index]
        Forecast {
          flight,
          generation: parent.generation + 1,
          source: parent.flight.visit?.trick.rule,
        }
      } else {
        Forecast { flight }
      }
    )
  }

  all.filter(it => it.generation < foresight)
}

// Points along a flight's first `ticks`.
pub fn trail(flight: Flight, ticks: Int) -> List<Point> {
  List.filled_by(
    ticks.ceil_div(2) + 1,
    step => flight.troupe.arc.position(F64(min(2 * step, ticks))),
  )
}
