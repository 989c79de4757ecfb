import ./ledger { Outcome }
import ./samples { as_of, hour, line, receipt, route }

fn ten_red_for_b() -> Line {
  line("T1", route("R1", [("A", 0, 0), ("B", 10, 10)]), 0, 1, "red", 10)
}

test "what a site didn't receive is in transit until it's due, and then missing" {
  sent = ten_red_for_b()
  got = receipt("B", sent, "red", 7, 11)
  expect reconcile([sent], [got], as_of(58)).outcome(0) == Outcome { received: 7, in_transit: 3 }
  expect reconcile([sent], [got], as_of(59)).outcome(0) == Outcome { received: 7, missing: 3 }
}

test "receipts fill a line earliest first, however late, and the rest is surplus" {
  sent = ten_red_for_b()
  receipts = [receipt("B", sent, "red", 6, 500), receipt("B", sent, "red", 7, 11)]
  ledger = reconcile([sent], copy receipts, as_of(600))
  expect ledger.outcome(0) == Outcome { received: 10 }
  expect ledger.receipts.map(got => got.quantity) == [7, 6] and ledger.surpluses == [0, 3]
}

test "a receipt may be a little ahead of the truck's log, and no more" {
  sent = ten_red_for_b()
  expect reconcile([sent], [receipt("B", sent, "red", 10, 9)], as_of(99)).shortages == [0]
  expect reconcile([sent], [receipt("B", sent, "red", 10, 8)], as_of(99)).shortages == [10]
}

test "a receipt is never for goods that hadn't been dispatched" {
  sent = Line { ..ten_red_for_b(), dispatched_at: hour(10) }
  expect reconcile([sent], [receipt("B", sent, "red", 10, 9)], as_of(99)).shortages == [10]
}

test "if the truck's arrival wasn't logged, a receipt counts from when it was due" {
  sent = line("T1", route("R1", [("A", 0, 0), ("B", 10, none)]), 0, 1, "red", 10)
  expect reconcile([sent], [receipt("B", sent, "red", 10, 9)], as_of(99)).shortages == [0]
  expect reconcile([sent], [receipt("B", sent, "red", 10, 8)], as_of(99)).shortages == [10]
}
