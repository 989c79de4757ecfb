import ./samples { as_of, line, receipt, route }

test "goods at another site are redirected, and goods booked wrongly at their own are received" {
  sent = line("T1", route("R1", [("A", 0, 0), ("B", 10, 10), ("C", 20, 20)]), 0, 1, "red", 10)
  receipts = [receipt("B", sent, "blue", 5, 11), receipt("C", sent, "red", 3, 21)]
  var ledger = Ledger.new([sent], copy receipts, as_of(99))
  ledger.settle(0, 0, 5)
  ledger.settle(0, 1, 2)
  expect ledger.outcome(0) == Outcome { received: 5, redirected: 2, missing: 3 }
  expect ledger.surpluses == [0, 1]
}

test "a line whose receipt gives up units is refilled, and ends up with as many" {
  first = line("T1", route("R1", [("A", 0, 0), ("B", 10, 10)]), 0, 1, "red", 10)
  second = line("T2", route("R2", [("A", 0, 0), ("B", 14, 14)]), 0, 1, "red", 10)
  receipts = [receipt("B", second, "red", 8, 11), receipt("B", first, "red", 9, 15)]
  var ledger = Ledger.new([first, second], copy receipts, as_of(99))
  ledger.settle(0, 1, 9)
  ledger.rebook(at: 0, line: 1, refill: 0, quantity: 7)
  expect ledger.outcome(0) == Outcome { received: 9, missing: 1 }
  expect ledger.outcome(1) == Outcome { received: 7, missing: 3 }
  expect ledger.surpluses == [1, 0]
  expect ledger.matches == [
    Match { line: 0, receipt: 1, quantity: 2, basis: :agreeing },
    Match { line: 0, receipt: 0, quantity: 7, basis: :wrong_transfer },
    Match { line: 1, receipt: 1, quantity: 7, basis: :wrong_transfer },
  ]
}
