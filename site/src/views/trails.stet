import ../rules/aim { Aim }
import ../rules/cascade { Cascade, Flight, throw }
import ../rules/hall { Hat }
import ../rules/stage { spring }
import ../rules/trails { forecast, trail }

// Where the first few flights would go.
pub view Foresight(hall: [Hat], aim: Aim) {
  for index, ahead in forecast(throw(hall, aim.arc())) key index {
    <g
      class="forecast rule-{ahead.source?.name else "spring"}"
      opacity={1.0 - 0.2 * F64(ahead.generation)}
    >
      <Trail flight={ahead.flight} ticks={ahead.flight.ticks}/>
      <Arrowhead flight={ahead.flight}/>
    </g>
  }
}

view Arrowhead(flight: Flight) {
  live tip = flight.last_place()
  live step = @tip - flight.troupe.arc.position(F64(flight.ticks - 1))

  <path
    d="M 3 0 L -12 -7 L -8 0 L -12 7 Z"
    transform="translate({@tip.x} {@tip.y}) rotate({@step.y.atan2(@step.x).to_degrees()})"
  />
}

// The notch that a drag has settled on.
pub view Handle(aim: Aim) {
  live place = aim.handle()

  <g class="handle">
    <line x1={spring.x} y1={spring.y} x2={@place.x} y2={@place.y}/>
    <circle cx={@place.x} cy={@place.y} r="11"/>
  </g>
}

// Where the rabbits have flown by tick `now`.
pub view Wake(cascade: Cascade, now: Int) {
  for index, flight in cascade.flights key index {
    if now > flight.troupe.start {
      <g class="wake">
        <Trail flight={flight} ticks={min(now - flight.troupe.start, flight.ticks)}/>
      </g>
    }
  }
}

pub view Spotlight(cascade: Cascade, flights: [Size]) {
  for id in flights {
    flight = cascade.flights[id]
    <g class="spotlit"><Trail flight={flight} ticks={flight.ticks}/></g>
  }
}

view Trail(flight: Flight, ticks: Int) {
  <polyline
    points={trail(flight, ticks).map(it => "{it.x.to_fixed(1)},{it.y.to_fixed(1)}").join(" ")}
  />
}
