// When an agreeing receipt gives up units to another transfer, and a surplus refills its own.
import server/scenarios
import ./matching { reconcile }
import ./networks { Trip, march, trip, write_network }
import ./runs { findings, next_week, rows_of, totals, with_tool }
import ./samples { as_of, delivery, explanations, line, receipt, route, unnumbered }

type Hours = Int where 0 <= it <= 24

test "two loads that were booked in time are never written off for having each other's numbers" (
  loads: (u32, u32),
  apart: Hours,
  waits: (Hours, Hours),
) {
  first = delivery(1, loads.0, 10)
  second = delivery(2, loads.1, 10 + apart)
  receipts = [
    receipt("B", second, "red", loads.0, 10 + waits.0),
    receipt("B", first, "red", loads.1, 10 + apart + waits.1),
  ]
  ledger = reconcile([first, second], copy receipts, as_of(99))
  expect ledger.shortages == [0, 0] and ledger.surpluses == [0, 0]
}

test "a refill has to be the same product, at the same site" {
  truck = route("R1", [("A", 0, 0), ("B", 10, 10), ("C", 11, 11)])
  first = line("T1", truck, 0, 1, "red", 10)
  surplus = each(unnumbered("B", "blue", 10, 11), unnumbered("C", "red", 10, 11))
  receipts = [surplus, receipt("B", first, "red", 10, 15)]
  expect reconcile([first, delivery(2, 10, 14)], copy receipts, as_of(99)).shortages == [0, 10]
}

test "a receipt stays put unless its own truck is logged, and its own transfer is overdue" {
  stop: (Str, Int, Int?) = each(("B", 10, none), ("B", 51, some(10)))
  first = line("T1", route("R1", [("A", 0, 0), stop]), 0, 1, "red", 10)
  receipts = [unnumbered("B", "red", 10, 11), receipt("B", first, "red", 10, 15)]
  expect reconcile([first, delivery(2, 10, 14)], copy receipts, as_of(99)).shortages == [0, 10]
}

test "even a variant is tried before a receipt gives up units" {
  sent = [delivery(1, 10, 10), delivery(2, 10, 14)]
  receipts = [
    unnumbered("B", "red", 10, 11),
    receipt("B", sent[0], "red", 10, 15),
    unnumbered("B", "blue", 10, 60),
  ]
  expect explanations(reconcile(copy sent, copy receipts, as_of(99)))
    == ["T2 wrong_variant 10 B-60"]
}

// Through the command, with loads that GDL booked to each other's transfers

// Ten bottles for GDL, which the truck loaded four hours before.
fn oil_trip(number: Int, day: Int, at: Int) -> Trip {
  trip(number, "OIL,10", march(day, at - 4), march(day, at))
}

const two_trucks = [oil_trip(1, 3, 10), oil_trip(2, 3, 14)]

const first_as_second = "G1,GDL,T2,OIL,10,{march(3, 11)}"

const second_as_first = "G2,GDL,T1,OIL,10,{march(3, 15)}"

test "two loads with swapped numbers are both received, each by its own entry" with scenarios {
  with_tool(() => {
    write_network(got: [first_as_second, second_as_first], trips: two_trucks)
    expect totals("{next_week} --out reports") == "20 20 0 0 0 0.00"
    expect findings(next_week) == "0 0 20 0"
    expect rows_of("entries") == [
      "1,wrong_transfer,R1,G1,OIL,10,385.00,transit,GDL,T1,transit,GDL,T2",
      "2,wrong_transfer,R2,G2,OIL,10,385.00,transit,GDL,T2,transit,GDL,T1",
    ]
  })
}

test "if the refill is too small, the rest stays short on the transfer that was short"
    with scenarios {
  with_tool(() => {
    write_network(got: ["G1,GDL,T2,OIL,7,{march(3, 11)}", second_as_first], trips: two_trucks)
    expect findings("{next_week} --out reports") == "0 0 14 0"
    expect rows_of("losses") == ["R1,10,10,0,0,0,0.00", "R2,10,7,0,0,3,115.50"]
  })
}

test "a receipt only gives up what no surplus can explain" with scenarios {
  with_tool(() => {
    unnumbered = "G3,GDL,,OIL,4,{march(3, 16)}"
    write_network(got: [first_as_second, second_as_first, unnumbered], trips: two_trucks)
    expect totals(next_week) == "20 20 0 0 0 0.00"
    expect findings(next_week) == "0 0 16 4"
  })
}

test "a receipt has one entry for a transfer, though it gives it surplus and agreeing units"
    with scenarios {
  with_tool(() => {
    first_load: List<Text> = ["G0,GDL,T1,OIL,4,{march(3, 11)}", "G1,GDL,T2,OIL,6,{march(3, 11)}"]
    write_network(got: first_load + [second_as_first], trips: two_trucks)
    expect findings("{next_week} --out reports") == "0 0 16 0"
    expect rows_of("entries") == [
      "1,wrong_transfer,R1,G1,OIL,6,231.00,transit,GDL,T1,transit,GDL,T2",
      "2,wrong_transfer,R2,G2,OIL,10,385.00,transit,GDL,T2,transit,GDL,T1",
    ]
  })
}

test "a receipt isn't moved to a truck that came after it" with scenarios {
  with_tool(() => {
    write_network(got: [first_as_second, "G2,GDL,T1,OIL,10,{march(3, 13, 59)}"], trips: two_trucks)
    expect totals("{next_week} --out reports") == "20 10 0 0 10 385.00"
    expect findings(next_week) == "0 0 0 10"
    expect rows_of("losses").last() == "R2,10,0,0,0,10,385.00"
  })
}

test "a receipt isn't moved to a transfer until that's overdue" with scenarios {
  with_tool(() => {
    write_network(got: [first_as_second, second_as_first], trips: two_trucks)
    expect findings("in --as-of {march(5, 14)} --out reports") == "0 0 0 10"
    expect rows_of("losses") == ["R1,10,10,0,0,0,0.00", "R2,10,0,0,10,0,0.00"]
  })
}

// A truck comes each day from Monday.
fn daily_trips(days: Size) -> List<Trip> {
  List.filled_by(days, day => oil_trip(day + 1, 3 + day, 10))
}

// Each of their loads but the first is booked to the day before's transfer.
fn a_day_behind(days: Size) -> List<Text> {
  List.filled_by(days, day => "G{day + 1},GDL,T{max(day, 1)},OIL,10,{march(3 + day, 11)}")
}

test "two loads that were each booked a day behind are both received" with scenarios {
  with_tool(() => {
    write_network(got: a_day_behind(3), trips: daily_trips(3))
    expect totals(next_week) == "30 30 0 0 0 0.00"
    expect findings(next_week) == "0 0 20 0"
  })
}

test "a longer chain stays as it was booked" with scenarios {
  with_tool(() => {
    write_network(got: a_day_behind(4), trips: daily_trips(4))
    expect totals("{next_week} --out reports") == "40 30 0 0 10 385.00"
    expect findings(next_week) == "0 0 0 10"
    expect rows_of("losses").last() == "R4,10,0,0,0,10,385.00"
  })
}
