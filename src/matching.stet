// Chooses which receipts to count against which dispatched lines.
import ./evidence
import ./freight { Line, Receipt }
import ./ledger { Ledger }
import ./timing { Timing }

// No two lines may have the same transfer and product, and no two receipts the same id and product.
// Both are sorted here, so that the order of the input's rows never decides a tie.
pub fn reconcile(take lines: List<Line>, take receipts: List<Receipt>, timing: Timing) -> Ledger {
  lines.sort_by(line => (line.route.id[..], line.to, line.transfer[..], line.product.sku[..]))
  receipts.sort_by(receipt => (receipt.received_at, receipt.id[..], receipt.product.sku[..]))

  var ledger = Ledger.new(lines, receipts, timing)
  match_as_booked(edit ledger)
  ledger
}

// Counts each receipt against the line that it names, earliest first, until that line is full.
fn match_as_booked(edit ledger: Ledger) {
  var lines_by_name = Map<(Text, Text), Size>()
  for index, line in ledger.lines { lines_by_name[(line.transfer, line.product.sku)] = index }

  for index in 0..ledger.receipts.size {
    receipt = ledger.receipts[index]
    transfer = receipt.transfer else continue
    line = lines_by_name.get((transfer, receipt.product.sku)) else continue
    quantity = min(ledger.shortages[line], receipt.quantity)
    if quantity > 0 and evidence.agrees(ledger.lines[line], receipt, ledger.timing) {
      ledger.settle(line, index, quantity)
    }
  }
}
