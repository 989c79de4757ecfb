// The summary that's printed on the terminal.
import unicode
import ./evidence { Basis }
import ./freight { Pesos }
import ./ledger { Ledger }
import ./losses { Totals }

pub fn text(ledger: Ledger, routes: Map<Text, Totals>) -> Text {
  "{route_table(routes)}\n{findings(ledger)}"
}

fn route_table(routes: Map<Text, Totals>) -> Text {
  var rows: List<List<Text>> = [
    ["Route", "Dispatched", "Received", "Redirected", "In transit", "Missing", "Loss (MXN)"],
  ]
  var network = Totals {}
  for route, totals in routes {
    rows.push(route_row(route, totals))
    network.add(totals)
  }

  rows.push(route_row("All routes", network))
  unicode.format_table(rows, [:left, :right, :right, :right, :right, :right, :right])
}

fn route_row(name: Str, totals: Totals) -> List<Text> {
  [
    name,
    totals.dispatched.with_commas(),
    totals.received.with_commas(),
    totals.redirected.with_commas(),
    totals.in_transit.with_commas(),
    totals.missing.with_commas(),
    totals.loss.text().with_commas(),
  ]
}

fn findings(ledger: Ledger) -> Text {
  var surplus = 0, surplus_value: Pesos = 0
  for index, receipt in ledger.receipts {
    surplus += ledger.surpluses[index]
    surplus_value += receipt.product.unit_cost * ledger.surpluses[index]
  }

  rows: List<List<Text>> = [
    ["Finding", "Units", "Value (MXN)"],
    correction_row("Unloaded at the wrong stop", :wrong_stop, ledger),
    correction_row("Booked as another variant", :wrong_variant, ledger),
    correction_row("Booked to the wrong transfer", :wrong_transfer, ledger),
    ["Unexplained surplus", surplus.with_commas(), surplus_value.text().with_commas()],
  ]
  unicode.format_table(rows, [:left, :right, :right])
}

fn correction_row(name: Str, basis: Basis, ledger: Ledger) -> List<Text> {
  matches = ledger.matches.filter(m => m.basis == basis)
  value = matches.sum(m => ledger.lines[m.line].product.unit_cost * m.quantity)
  [name, matches.sum(m => Int(m.quantity)).with_commas(), value.text().with_commas()]
}
