// Which explanation is preferred, among those that explain as many units.
import server/scenarios
import ./freight { Line, Receipt, Route }
import ./matching { reconcile }
import ./networks { Trip, leaves_cdmx, march, monday_trip, trip, tuesday_trip, write_network }
import ./runs { findings, next_week, rows_of, totals, with_tool }
import ./samples {
  as_of, delivery, explanations, hour, line, product, receipt, route, ten_red_for_b, three_drops,
  unnumbered,
}
import ./timing { Timing }

// The kind of mistake

test "a wrong transfer is tried first, then a wrong stop, and then a variant" {
  drops = three_drops("red")
  other_truck = route("R0", [("A", 0, 0), ("B", 10, 10)])
  sent = [
    line("T0", other_truck, 0, 1, "red", 10),
    Line { ..drops[0], product: product("blue") },
    drops[1],
  ]
  found = receipt("B", sent[1], "red", 15, 11)
  expect explanations(reconcile(copy sent, [found], as_of(99)))
    == ["T0 wrong_transfer 10 B-11", "T2 wrong_stop 5 B-11"]
}

test "that order also decides which route has the loss" with scenarios {
  with_tool(() => {
    write_network(
      [
        leaves_cdmx,
        "R1,2,GDL,{march(3, 10)},{march(3, 10)}",
        "R1,3,MTY,{march(3, 20)},{march(3, 20)}",
      ],
      ["T1,R1,CDMX,GDL,SHIRT-G,10,{march(3, 5)}", "T2,R1,CDMX,MTY,SHIRT-M,10,{march(3, 5)}"],
      ["G1,GDL,T1,SHIRT-M,15,{march(3, 11)}"],
      trips: [trip(0, "SHIRT-M,10", march(3, 5), march(3, 10))],
    )
    expect findings("{next_week} --out reports") == "5 0 10 0"
    expect rows_of("losses") == ["R0,10,10,0,0,0,0.00", "R1,20,0,5,0,15,1398.50"]
  })
}

test "sites that got just what they expected, but named no transfer, didn't swap anything" {
  sent = three_drops("red")
  receipts = sent.map(goods => Receipt {
    ..receipt(goods.destination().site, goods, "red", 10, 31),
    transfer: none,
    route: none,
  })

  expect explanations(reconcile(sent, receipts, as_of(99)))
    == ["T1 wrong_transfer 10 B-31", "T2 wrong_transfer 10 C-31", "T3 wrong_transfer 10 D-31"]
}

// The transfer that a receipt names, and then the amount

test "a shortage of just the surplus's amount is the likelier one" {
  sent = three_drops("red")
  receipts = [
    receipt("B", sent[0], "red", 13, 11),
    receipt("C", sent[1], "red", 5, 21),
    receipt("D", sent[2], "red", 7, 31),
  ]
  expect explanations(reconcile(sent, copy receipts, as_of(99))) == ["T3 wrong_stop 3 B-11"]
}

test "but the transfer that a surplus names is likelier still" {
  sent = three_drops("red")
  receipts = [
    receipt("B", sent[0], "red", 10, 11),
    receipt("B", sent[1], "red", 3, 12),
    receipt("C", sent[1], "red", 5, 21),
    receipt("D", sent[2], "red", 7, 31),
  ]
  expect explanations(reconcile(sent, copy receipts, as_of(99))) == ["T2 wrong_stop 3 B-12"]
}

test "a move and a refill each prefer just the right amount, and then the shorter wait" {
  sent = [delivery(1, 20, 10), delivery(2, 6, 20)]
  receipts = [
    unnumbered("B", "red", 9, 11),
    unnumbered("B", "red", 6, 12),
    unnumbered("B", "red", 6, 13),
    receipt("B", sent[0], "red", 8, 21),
    receipt("B", sent[0], "red", 6, 22),
    receipt("B", sent[0], "red", 6, 23),
  ]
  expect explanations(reconcile(copy sent, copy receipts, as_of(99)))
    == ["T1 wrong_transfer 6 B-12", "T2 wrong_transfer 6 B-22"]
}

// The truck that came last, with any grace period of up to 90 days

test "of two trucks, the one that came just before the receipt is the likelier" {
  first = ten_red_for_b()
  second = line("T2", route("R2", [("A", 0, 0), ("B", 20, 20)]), 0, 1, "red", 10)
  found = Receipt { ..receipt("B", first, "red", 10, 21), transfer: none, route: none }
  expect explanations(reconcile([first, second], [found], as_of(99)))
    == ["T2 wrong_transfer 10 B-21"]
}

type Seconds = Int where 1 <= it <= 90 * 24 * 60 * 60

// Some red for B, on a truck of its own that's at both B and C this long before hour 3,000.
fn delivery_before(number: Int, quantity: u32, wait: Duration) -> Line {
  var truck = copy route("R{number}", [("A", 0, 0), ("B", 1, none), ("C", 1, none)]).stops
  for edit stop in truck[1..] { stop.arrived_at = hour(3_000) - wait }
  line("T{number}", Frozen.of(Route { id: "R{number}", stops: truck }), 0, 1, "red", quantity)
}

// The transfers that get any of a surplus of ten at hour 3,000, after each kind of mistake.
fn takers(sent: [Line], grace: Seconds) -> List<Text> {
  (site, sku) = each(("B", "red"), ("C", "red"), ("B", "blue"))
  timing = Timing { ..as_of(9_000), grace: grace * 1s }
  ledger = reconcile(copy sent, [unnumbered(site, sku, 10, 3_000)], timing)
  ledger.matches.map(m => ledger.lines[m.line].transfer)
}

test "the truck that came last is preferred, whatever the waits and the names" (
  times: [Seconds; 3],
) {
  [shorter, longer, grace] = times.sorted() else panic("there are three")
  (early, late) = each((1, 2), (2, 1))
  sent = [
    delivery_before(early, 10, each(shorter, longer) * 1s),
    delivery_before(late, 10, (shorter - 1) * 1s),
  ]
  expect takers(sent, grace) == ["T{late}"]
}

test "that holds for trucks that came within a minute of each other" {
  (early, late) = each((1, 2), (2, 1))
  sent = [delivery_before(early, 10, each(1us, 1s, 59s)), delivery_before(late, 10, 0s)]
  expect takers(sent, 60) == ["T{late}"]
}

test "but no wait outweighs just the right amount" (grace: Seconds) {
  (early, late) = each((1, 2), (2, 1))
  sent = [delivery_before(early, 10, grace * 1s), delivery_before(late, 11, 0s)]
  expect takers(sent, grace) == ["T{early}"]
}

test "so a truck with just the right amount is preferred to a later one" with scenarios {
  with_tool(() => {
    trips = [
      trip(1, "TV,10", march(3, 5), march(3, 10)),
      trip(2, "TV,11", march(3, 5), march(3, 14)),
    ]
    write_network(got: ["G1,GDL,,TV,10,{march(3, 15)}"], trips: trips)
    expect findings("{next_week} --out reports") == "0 0 10 0"
    expect rows_of("losses") == ["R1,10,10,0,0,0,0.00", "R2,11,0,0,0,11,71489.00"]
  })
}

test "15 seconds between two trucks decide which has the loss" with scenarios {
  with_tool(() => {
    trips = [
      trip(1, "TV,10", march(3, 5), "2025-03-03T10:00:15-06:00"),
      trip(2, "TV,10", march(3, 5), "2025-03-03T10:00:30-06:00"),
    ]
    write_network(got: ["G1,GDL,,TV,10,{march(3, 11)}"], trips: trips)
    expect findings("{next_week} --out reports") == "0 0 10 0"
    expect rows_of("losses") == ["R1,10,0,0,0,10,64990.00", "R2,10,10,0,0,0,0.00"]
  })
}

test "after more than a week, a receipt is still for the truck that came last" with scenarios {
  with_tool(() => {
    first = each("R1", "R3")
    write_network(got: ["G1,GDL,,TV,10,{march(12, 5)}"], trips: [
      Trip { ..monday_trip, route: first },
      tuesday_trip,
    ])
    expect totals("in --as-of {march(31, 0)} --grace 240h --out reports")
      == "20 10 0 0 10 64,990.00"
    expect rows_of("losses").has("{first},10,0,0,0,10,64990.00")
  })
}

// The exact numbers. Changing one would change ties, and so reverse posted corrections.

fn doubt_after(
  wait: Duration,
  grace: Grace,
  basis: Basis,
  is_named: Bool,
  is_same_amount: Bool,
) -> Doubt {
  sent = ten_red_for_b()
  found = if is_named { receipt("B", sent, "red", 10, 10) } else { unnumbered("B", "red", 10, 10) }
  Doubt.of(sent, Receipt { ..found, received_at: hour(10) + wait }, basis, is_same_amount, grace)
}

test doubt_after {
  0s, 48h, :wrong_transfer, false, true      => Doubt { minutes: 60_486, microseconds: 0 }
  0s, 48h, :wrong_stop, true, true           => Doubt { minutes: 80_648, microseconds: 0 }
  0s, 48h, :wrong_stop, true, false          => Doubt { minutes: 90_729, microseconds: 0 }
  0s, 168h, :wrong_variant, true, true       => Doubt { minutes: 120_972, microseconds: 0 }
  61s, 48h, :wrong_stop, true, true          => Doubt { minutes: 80_649, microseconds: 1_000_000 }
  500h, 48h, :wrong_stop, true, true         => Doubt { minutes: 90_728, microseconds: 0 }
  2160h, 2160h, :wrong_variant, false, false => Doubt { minutes: 2_073_615, microseconds: 0 }
}

test "a cost is only raised to keep one receipt's doubts in order" {
  doubts: List<(Size, u32, u32)> = [
    (0, 8, 0),
    (0, 7, 30),
    (0, 7, 10),
    (0, 7, 10),
    (0, 20, 5),
    (1, 7, 50),
  ]
  candidates = doubts.map(((at, minutes, microseconds)) => {
    Candidate { receipt: at, doubt: Doubt { minutes, microseconds } }
  })

  expect costs(candidates) == [9, 8, 7, 7, 20, 7]
}
