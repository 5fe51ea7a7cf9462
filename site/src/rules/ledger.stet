// The sum that explains the count in the basket.
import ./cascade { Cascade, gain }

pub data Ledger { doubled: Int = 0, companions: Int = 0, swallowed: Int = 0, waiting: Int = 0 }

spec fn balance(ledger: Ledger) -> Int {
  ledger.doubled + ledger.companions - ledger.swallowed - ledger.waiting
}

pub fn ledger_of(cascade: Cascade) -> Ledger {
  claim 1 + balance(result) == cascade.total

  var ledger = Ledger {}
  for at, flight in cascade.flights {
    invariant balance(ledger) == cascade.flights[..at].sum(gain)

    trick = flight.visit?.trick else continue
    match trick.rule {
      :double => ledger.doubled += trick.entered
      :companion => ledger.companions += 1
      :swallow => ledger.swallowed += 1
      :pair => ledger.waiting += trick.held_after - trick.held_before
    }
  }

  ledger
}
