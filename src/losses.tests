import ./matching
import ./samples { as_of, line, receipt, route }

test "each route's lines are added up, and only missing units are a loss" {
  done = route("R1", [("A", 0, 0), ("B", 10, 10), ("C", 20, 20)])
  running = route("R2", [("A", 0, 0), ("B", 90, none)])
  empty = route("R3", [("A", 0, 0)])
  sent = [
    line("T1", done, 0, 1, "red", 10),
    line("T1", done, 0, 1, "oil", 4),
    line("T2", running, 0, 1, "oil", 6),
  ]
  receipts = [receipt("B", sent[0], "red", 7, 11), receipt("C", sent[0], "red", 2, 21)]
  ledger = matching.reconcile(copy sent, copy receipts, as_of(99))
  expect by_route([done, running, empty], ledger) == Map.of_pairs([
    ("R1", Totals { dispatched: 14, received: 7, redirected: 2, missing: 5, loss: 50 }),
    ("R2", Totals { dispatched: 6, in_transit: 6 }),
    ("R3", Totals {}),
  ])
}
