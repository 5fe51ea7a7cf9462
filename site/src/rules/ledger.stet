// The sum that explains the count in the basket.
import ./cascade { Cascade, Flight, gain }
import ./hats { Rule }

pub data Ledger { doubled: Int = 0, companions: Int = 0, swallowed: Int = 0, waiting: Int = 0 }

spec fn balance(ledger: Ledger) -> Int {
  ledger.doubled + ledger.companions - ledger.swallowed - ledger.waiting
}

spec fn gain_from(rule: Rule, flights: [Flight]) -> Int {
  flights.sum(flight => if flight.visit?.trick.rule == rule { gain(flight) } else { 0 })
}

// Each term is what came out of its kind of hat, against what went in.
spec fn accounts_for(ledger: Ledger, flights: [Flight]) -> Bool {
  ledger.doubled == gain_from(:double, flights)
    and ledger.companions == gain_from(:companion, flights)
    and ledger.swallowed == -gain_from(:swallow, flights)
    and ledger.waiting == -gain_from(:pair, flights)
}

pub fn ledger_of(cascade: Cascade) -> Ledger {
  claim 1 + balance(result) == cascade.total
  claim accounts_for(result, cascade.flights)

  var ledger = Ledger {}
  for at, flight in cascade.flights {
    invariant balance(ledger) == cascade.flights[..at].sum(gain)
    invariant accounts_for(ledger, cascade.flights[..at])

    trick = flight.visit?.trick else continue
    match trick.rule {
      :double => ledger.doubled += trick.entered
      :companion => ledger.companions += 1
      :swallow => ledger.swallowed += 1
      :pair => ledger.waiting += trick.held_after - trick.held_before
    }
  }

  ledger
}
