import ./matching
import ./samples { as_of, line, receipt, route }

fn red_for_b_before_c() -> Line {
  line("T1", route("R1", [("A", 0, 0), ("B", 10, 10), ("C", 20, 20)]), 0, 1, "red", 10)
}

fn Account.brief(self) -> Text { "{@book.name}/{@site}/{@transfer else "-"}" }

fn movements(receipts: [Receipt], hours: Int) -> List<Text> {
  of(matching.reconcile([red_for_b_before_c()], copy receipts, as_of(hours))).flat_map(entry => {
    entry.movements.map(m => "{entry.quantity} {m.sku} {m.from.brief()} {m.to.brief()}")
  })
}

test "goods with an agreeing receipt, or that aren't yet due, need no entry" {
  expect movements([receipt("B", red_for_b_before_c(), "red", 10, 11)], 99).is_empty()
  expect movements([], 68).is_empty()
}

test "goods at the wrong stop stay there, and the rest are written off" {
  expect movements([receipt("C", red_for_b_before_c(), "red", 3, 21)], 99)
    == ["3 red transit/B/T1 transit/C/T1", "7 red transit/B/T1 loss/B/T1"]
}

test "a confused variant is swapped in the site's stock" {
  expect movements([receipt("B", red_for_b_before_c(), "blue", 10, 11)], 99)
    == ["10 red transit/B/T1 stock/B/-", "10 blue stock/B/- transit/B/T1"]
}

test "a wrong transfer is cleared against the right one" {
  misbooked = Receipt {
    ..receipt("B", red_for_b_before_c(), "red", 10, 11),
    transfer: "T7",
    route: none,
  }

  expect movements([misbooked], 99) == ["10 red transit/B/T1 transit/B/T7"]
}
