// What became of each route's goods.
import ./freight { Pesos, Route }
import ./ledger { Ledger }

pub data Totals {
  dispatched: Int = 0,
  received: Int = 0,
  redirected: Int = 0,
  in_transit: Int = 0,
  missing: Int = 0,
  loss: Pesos = 0,  // What the missing units cost.
}

pub fn Totals.add(edit self, other: Totals) {
  claim @dispatched == old @dispatched + other.dispatched
  claim if is_balanced(old self) and is_balanced(other) { is_balanced(self) }

  @dispatched += other.dispatched
  @received += other.received
  @redirected += other.redirected
  @in_transit += other.in_transit
  @missing += other.missing
  @loss += other.loss
}

spec fn is_balanced(totals: Totals) -> Bool {
  totals.dispatched == totals.received + totals.redirected + totals.in_transit + totals.missing
}

pub fn of_line(ledger: Ledger, index: Size) -> Totals {
  require index < ledger.lines.size
  claim is_balanced(result) and result.dispatched == ledger.lines[index].quantity
  claim result.missing == ledger.outcome(index).missing
  claim result.in_transit == ledger.outcome(index).in_transit
  claim result.redirected == ledger.outcome(index).redirected

  line = ledger.lines[index]
  outcome = ledger.outcome(index)
  Totals {
    dispatched: line.quantity,
    received: outcome.received,
    redirected: outcome.redirected,
    in_transit: outcome.in_transit,
    missing: outcome.missing,
    loss: line.product.unit_cost * outcome.missing,
  }
}

// Has an entry for each of `routes`, in their order, even if it carried nothing.
pub fn by_route(routes: [Frozen<Route>], ledger: Ledger) -> Map<Text, Totals> {
  claim every _, totals in result { is_balanced(totals) }
  claim result.values().sum(totals => totals.dispatched) == ledger.lines.sum(line => line.quantity)

  var totals = Map<Text, Totals>()
  for route in routes {
    invariant every _, entry in totals { entry == Totals {} }

    totals[route.id] = Totals {}
  }

  for index, line in ledger.lines {
    invariant totals.values().sum(entry => entry.dispatched)
      == ledger.lines[..index].sum(done => done.quantity)

    totals.get_or_insert(line.route.id, Totals {}).add(of_line(ledger, index))
  }

  totals
}
