import ./samples { as_of, line, receipt, route }

test "goods at another site are redirected, and goods booked wrongly at their own are received" {
  sent = line("T1", route("R1", [("A", 0, 0), ("B", 10, 10), ("C", 20, 20)]), 0, 1, "red", 10)
  receipts = [receipt("B", sent, "blue", 5, 11), receipt("C", sent, "red", 3, 21)]
  var ledger = Ledger.new([sent], copy receipts, as_of(99))
  ledger.settle(0, 0, 5)
  ledger.settle(0, 1, 2)
  expect ledger.outcome(0) == Outcome { received: 5, redirected: 2, missing: 3 }
  expect ledger.surpluses == [0, 1]
}
