import ../rules/aim { Aim }
import ../rules/cascade { Cascade, Flight, throw }
import ../rules/hall { Hat }
import ../rules/trails { forecast, trail }

// Where the first few flights would go, and the ring that marks the aim.
pub view Foresight(hall: [Hat], aim: Aim) {
  live handle = aim.handle()

  for index, ahead in forecast(throw(hall, aim.arc())) key index {
    end = ahead.flight.last_place()
    <g
      class="forecast rule-{ahead.source?.name else "spring"}"
      opacity={1.0 - 0.2 * F64(ahead.generation)}
    >
      <Trail flight={ahead.flight} ticks={ahead.flight.ticks}/>
      <circle cx={end.x} cy={end.y} r="5"/>
    </g>
  }
  <circle class="handle" cx={@handle.x} cy={@handle.y} r="11"/>
}

// Where the rabbits have flown by tick `now`.
pub view Wake(cascade: Cascade, now: Int) {
  for index, flight in cascade.flights key index {
    if now > flight.troupe.start {
      <g class="wake">
        <Trail flight={flight} ticks={min(now - flight.troupe.start, flight.ticks)}/>
      </g>
    }
  }
}

pub view Spotlight(cascade: Cascade, flights: [Size]) {
  for id in flights {
    flight = cascade.flights[id]
    <g class="spotlit"><Trail flight={flight} ticks={flight.ticks}/></g>
  }
}

view Trail(flight: Flight, ticks: Int) {
  <polyline
    points={trail(flight, ticks).map(it => "{it.x.to_fixed(1)},{it.y.to_fixed(1)}").join(" ")}
  />
}
