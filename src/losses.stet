// What became of each route's goods.
import ./freight { Pesos, Route }
import ./ledger { Ledger }

pub data Totals {
  dispatched: Int = 0,
  received: Int = 0,
  redirected: Int = 0,
  in_transit: Int = 0,
  missing: Int = 0,
  loss: Pesos = 0,  // What the missing units cost.
}

pub fn Totals.add(edit self, other: Totals) {
  claim @dispatched == old @dispatched + other.dispatched
  claim @received == old @received + other.received
  claim @redirected == old @redirected + other.redirected
  claim @in_transit == old @in_transit + other.in_transit
  claim @missing == old @missing + other.missing
  claim @loss == old @loss + other.loss
  claim if is_balanced(old self) and is_balanced(other) { is_balanced(self) }

  @dispatched += other.dispatched
  @received += other.received
  @redirected += other.redirected
  @in_transit += other.in_transit
  @missing += other.missing
  @loss += other.loss
}

spec fn is_balanced(totals: Totals) -> Bool {
  totals.dispatched == totals.received + totals.redirected + totals.in_transit + totals.missing
}

pub fn of_line(ledger: Ledger, index: Size) -> Totals {
  require index < ledger.lines.size
  claim is_balanced(result) and result.dispatched == ledger.lines[index].quantity
  claim result.missing == ledger.outcome(index).missing
  claim result.in_transit == ledger.outcome(index).in_transit
  claim result.redirected == ledger.outcome(index).redirected
  claim result.missing == ledger.missing(index) and result.loss.units == ledger.loss(index)

  line = ledger.lines[index]
  outcome = ledger.outcome(index)
  Totals {
    dispatched: line.quantity,
    received: outcome.received,
    redirected: outcome.redirected,
    in_transit: outcome.in_transit,
    missing: outcome.missing,
    loss: line.product.unit_cost * outcome.missing,
  }
}

// Has an entry for each of `routes`, in their order, even if it carried nothing.
pub fn by_route(routes: [Frozen<Route>], ledger: Ledger) -> Map<Text, Totals> {
  claim every _, totals in result { is_balanced(totals) }
  claim result.values().sum(totals => totals.dispatched) == ledger.lines.sum(line => line.quantity)

  // A route's loss is the cost of the units that are missing on that route, and on no other.
  claim every line in ledger.lines { result.has(line.route.id) }
  claim every route, totals in result {
    totals.missing == ledger.missing_on(route) and totals.loss.units == ledger.loss_on(route)
  }

  var totals = Map<Text, Totals>()
  for route in routes {
    invariant every _, entry in totals { entry == Totals {} }

    totals[route.id] = Totals {}
  }

  for index, line in ledger.lines {
    invariant totals.values().sum(entry => entry.dispatched)
      == ledger.lines[..index].sum(done => done.quantity)
    invariant every done in 0..index { totals.has(ledger.lines[done].route.id) }
    invariant every route: Text {
      (totals.get(route) else Totals {}).missing
        == range_list(0, index)
          .sum(i => if ledger.lines[i].route.id == route { ledger.missing(i) } else { 0 })
    }

    invariant every route: Text {
      (totals.get(route) else Totals {}).loss.units
        == range_list(0, index)
          .sum(i => if ledger.lines[i].route.id == route { ledger.loss(i) } else { 0 })
    }

    totals.get_or_insert(line.route.id, Totals {}).add(of_line(ledger, index))
  }

  totals
}
