// The summary that's printed on the terminal.
import unicode
import ./evidence { Basis }
import ./freight { Pesos }
import ./journal { Posting }
import ./ledger { Ledger }
import ./losses { Totals }
import ./update { Update }

pub fn text(ledger: Ledger, routes: Map<Text, Totals>, posted: Update?) -> Text {
  var tables = "{route_table(routes)}\n{findings(ledger)}"
  if posted is some(update) {
    tables += "\n{posting_table(update.to_post())}{left_standing_line(update.left_standing.size)}"
  }

  tables
}

fn route_table(routes: Map<Text, Totals>) -> Text {
  var rows: List<List<Text>> = [
    ["Route", "Dispatched", "Received", "Redirected", "In transit", "Missing", "Loss (MXN)"],
  ]
  var network = Totals {}
  for route, totals in routes {
    rows.push(route_row(route, totals))
    network.add(totals)
  }

  rows.push(route_row("All routes", network))
  unicode.format_table(rows, [:left, :right, :right, :right, :right, :right, :right])
}

fn route_row(name: Str, totals: Totals) -> List<Text> {
  [
    name,
    totals.dispatched.with_commas(),
    totals.received.with_commas(),
    totals.redirected.with_commas(),
    totals.in_transit.with_commas(),
    totals.missing.with_commas(),
    totals.loss.text().with_commas(),
  ]
}

fn findings(ledger: Ledger) -> Text {
  var surplus = 0, surplus_value: Pesos = 0
  for index, receipt in ledger.receipts {
    surplus += ledger.surpluses[index]
    surplus_value += receipt.product.unit_cost * ledger.surpluses[index]
  }

  rows: List<List<Text>> = [
    ["Finding", "Units", "Value (MXN)"],
    correction_row("Unloaded at the wrong stop", :wrong_stop, ledger),
    correction_row("Booked as another variant", :wrong_variant, ledger),
    correction_row("Booked to the wrong transfer", :wrong_transfer, ledger),
    ["Unexplained surplus", surplus.with_commas(), surplus_value.text().with_commas()],
  ]
  unicode.format_table(rows, [:left, :right, :right])
}

fn correction_row(name: Str, basis: Basis, ledger: Ledger) -> List<Text> {
  matches = ledger.matches.filter(m => m.basis == basis)
  value = matches.sum(m => ledger.lines[m.line].product.unit_cost * m.quantity)
  [name, matches.sum(m => Int(m.quantity)).with_commas(), value.text().with_commas()]
}

table PostingRow       | title: Str             | is_write_off: Bool | is_reversal: Bool {
  corrections          | "Corrections"          | false              | false
  write_offs           | "Write-offs"           | true               | false
  corrections_reversed | "Corrections reversed" | false              | true
  write_offs_reversed  | "Write-offs reversed"  | true               | true
}

fn posting_table(postings: [Posting]) -> Text {
  var rows: List<List<Text>> = [["To post", "Entries", "Units", "Value (MXN)"]]
  for row in PostingRow.all { rows.push(row.cells(postings)) }

  unicode.format_table(rows, [:left, :right, :right, :right])
}

fn PostingRow.cells(self, postings: [Posting]) -> List<Text> {
  // Reversals are at many days' costs, so unlike one day's amounts they may not fit in Pesos.
  var count = 0, units = 0, centavos: i128 = 0
  for posting in postings {
    entry = posting.entry
    if (entry.reason is :write_off) != @is_write_off { continue }
    if (posting.reverses is not none) != @is_reversal { continue }
    count += 1
    units += entry.quantity
    centavos += entry.value_of(entry.movements[0]).units
  }

  value = "{centavos / 100}.{Int(centavos % 100).zero_pad(2)}"
  [@title, count.with_commas(), units.with_commas(), value.with_commas()]
}

fn left_standing_line(count: Size) -> Text {
  if count == 0 { return "" }
  "\nEntries left standing on routes outside the export: {count.with_commas()}\n"
}
