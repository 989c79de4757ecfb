import ./ledger { Outcome }
import ./samples { as_of, explanations, receipt, ten_red_for_b, three_drops }

test "what a site didn't receive is in transit until it's due, and then missing" {
  sent = ten_red_for_b()
  got = receipt("B", sent, "red", 7, 11)
  expect reconcile([sent], [got], as_of(58)).outcome(0) == Outcome { received: 7, in_transit: 3 }
  expect reconcile([sent], [got], as_of(59)).outcome(0) == Outcome { received: 7, missing: 3 }
}

test "one site's surplus explains part of another's shortage, and the rest is a true loss" {
  sent = three_drops("red")
  receipts = [
    receipt("B", sent[0], "red", 13, 11),
    receipt("C", sent[1], "red", 5, 21),
    receipt("D", sent[2], "red", 10, 31),
  ]
  ledger = reconcile(sent, copy receipts, as_of(99))
  expect explanations(ledger) == ["T2 wrong_stop 3 B-11"]
  expect ledger.outcome(1) == Outcome { received: 5, redirected: 3, missing: 2 }
}
