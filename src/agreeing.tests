// When a receipt agrees with its dispatch, and so is counted first.
import server/scenarios { read_file }
import ./freight { Line }
import ./ledger { Outcome }
import ./matching { reconcile }
import ./networks {
  leaves_cdmx, logged_at_gdl, march, oil_at_leon, oil_for_gdl, oil_for_leon, unlogged_at_leon,
  write_network,
}
import ./runs { findings, friday, next_week, totals, with_tool }
import ./samples { as_of, hour, line, receipt, route, ten_red_for_b }

test "receipts fill a line earliest first, however late, and the rest is surplus" {
  sent = ten_red_for_b()
  receipts = [receipt("B", sent, "red", 6, 500), receipt("B", sent, "red", 7, 11)]
  ledger = reconcile([sent], copy receipts, as_of(600))
  expect ledger.outcome(0) == Outcome { received: 10 }
  expect ledger.receipts.map(got => got.quantity) == [7, 6] and ledger.surpluses == [0, 3]
}

test "a receipt may be a little ahead of the truck's log, and no more" {
  sent = ten_red_for_b()
  expect reconcile([sent], [receipt("B", sent, "red", 10, 9)], as_of(99)).shortages == [0]
  expect reconcile([sent], [receipt("B", sent, "red", 10, 8)], as_of(99)).shortages == [10]
}

test "a receipt is never for goods that hadn't been dispatched" {
  sent = Line { ..ten_red_for_b(), dispatched_at: hour(10) }
  expect reconcile([sent], [receipt("B", sent, "red", 10, 9)], as_of(99)).shortages == [10]
}

test "until an unlogged truck is due, a receipt may only be a little ahead of its plan" {
  sent = line("T1", route("R1", [("A", 0, 0), ("B", 10, none)]), 0, 1, "red", 10)
  expect reconcile([sent], [receipt("B", sent, "red", 10, 9)], as_of(9)).shortages == [0]
  expect reconcile([sent], [receipt("B", sent, "red", 10, 8)], as_of(9)).shortages == [10]
}

test "once it's due, a receipt counts from the dispatch" {
  sent = line("T1", route("R1", [("A", 0, 0), ("B", 10, none)]), 0, 1, "red", 10)
  now = as_of(each(10, 99))
  expect reconcile([sent], [receipt("B", sent, "red", 10, each(0, 8, 9))], now).shortages == [0]
  expect reconcile([sent], [receipt("B", sent, "red", 10, -1)], now).shortages == [10]
}

test "a receipt that's booked to a truck still on its way is for the one that came" {
  came = ten_red_for_b()
  coming = line("T2", route("R2", [("A", 0, 0), ("B", 120, none)]), 0, 1, "red", 10)
  ledger = reconcile([came, coming], [receipt("B", coming, "red", 10, 11)], as_of(99))
  expect ledger.outcome(0) == Outcome { received: 10 }
  expect ledger.outcome(1) == Outcome { in_transit: 10 }
}

// Through the command. The truck is planned for 17:30 at LEON, where its arrival isn't logged.

test "a delivery by an early, unlogged truck is received, and needs no entry" with scenarios {
  with_tool(() => {
    write_network([leaves_cdmx, unlogged_at_leon], [oil_for_leon], [oil_at_leon])
    expect totals("{friday} --out reports") == "100 100 0 0 0 0.00"
    expect findings(friday) == "0 0 0 0"
    expect read_file("reports/entries.csv")?.lines().size == 1
  })
}

test "its receipt counts once --as-of reaches the planned time" with scenarios {
  with_tool(() => {
    write_network([leaves_cdmx, unlogged_at_leon], [oil_for_leon], [oil_at_leon])
    expect totals("in --as-of {march(3, 17, 29)}") == "100 0 0 100 0 0.00"
    expect findings("in --as-of {march(3, 17, 29)}") == "0 0 0 100"

    write_network(
      [leaves_cdmx, unlogged_at_leon],
      [oil_for_leon],
      ["L-1,LEON,T-1,OIL,90,{march(3, 16)}"],
    )
    expect totals("in --as-of {march(3, 17, 30)}") == "100 90 0 10 0 0.00"
    expect findings("in --as-of {march(3, 17, 30)}") == "0 0 0 0"
  })
}

test "its receipt may be entered at the dispatch, but not before" with scenarios {
  with_tool(() => {
    write_network(
      [leaves_cdmx, unlogged_at_leon],
      [oil_for_leon, "T-1,R1,CDMX,LEON,COFFEE,10,{march(3, 6)}"],
      ["L-1,LEON,T-1,OIL,100,{march(3, 6)}", "L-0,LEON,T-1,COFFEE,10,{march(3, 5, 59)}"],
    )
    expect totals(friday) == "110 100 0 0 10 1,120.00"
    expect findings(friday) == "0 0 0 10"
  })
}

test "an excess at the unlogged stop explains nothing for that truck" with scenarios {
  with_tool(() => {
    write_network(
      [leaves_cdmx, unlogged_at_leon, logged_at_gdl],
      [oil_for_leon, oil_for_gdl],
      [
        "L-1,LEON,T-1,OIL,60,{march(3, 14)}",
        "L-2,LEON,T-1,OIL,50,{march(3, 16)}",
        "G-1,GDL,T-2,OIL,40,{march(3, 21)}",
      ],
    )
    expect totals("{friday} --out reports") == "150 140 0 0 10 385.00"
    expect findings(friday) == "0 0 0 10"
    expect read_file("reports/surpluses.csv")?.lines().last() == "L-2,LEON,T-1,OIL,10,385.00"
  })
}

test "the unlogged stop's delivery doesn't compete for another stop's surplus" with scenarios {
  with_tool(() => {
    logged_at_qro = "R1,2,QRO,{march(3, 10)},{march(3, 9)}"
    write_network(
      [leaves_cdmx, logged_at_qro, unlogged_at_leon, logged_at_gdl],
      ["T-0,R1,CDMX,QRO,OIL,20,{march(3, 6)}", oil_for_leon, oil_for_gdl],
      ["Q-1,QRO,T-0,OIL,32,{march(3, 10)}", oil_at_leon, "G-1,GDL,T-2,OIL,35,{march(3, 21)}"],
    )
    expect totals(friday) == "170 155 12 0 3 115.50"
    expect findings(friday) == "12 0 0 0"
  })
}

test "a receipt that's booked to another truck is believed once that one is due" with scenarios {
  with_tool(() => {
    write_network(
      [
        leaves_cdmx,
        "R1,2,LEON,{march(3, 15)},{march(3, 15)}",
        "R2,1,CDMX,{march(3, 5)},{march(3, 5)}",
        "R2,2,LEON,2025-03-08T12:00:00-06:00,",
      ],
      [oil_for_leon, "T-2,R2,CDMX,LEON,OIL,100,{march(3, 6)}"],
      ["L-1,LEON,T-2,OIL,100,{march(3, 16)}"],
    )
    expect totals(friday) == "200 100 0 100 0 0.00"
    expect findings(friday) == "0 0 100 0"

    saturday = "in --as-of 2025-03-08T12:00:00-06:00"
    expect totals(saturday) == "200 100 0 0 100 3,850.00"
    expect findings(saturday) == "0 0 0 0"
  })
}

// Through the command, with a truck that's logged

test "a log, unlike a plan, shows that the truck hadn't come" with scenarios {
  with_tool(() => {
    logged_at_leon = "R1,3,LEON,{march(3, 17, 30)},{march(3, 17, 30)}"
    write_network([leaves_cdmx, logged_at_leon], [oil_for_leon], [oil_at_leon])
    expect totals(friday) == "100 0 0 0 100 3,850.00"
    expect findings(friday) == "0 0 0 100"
  })
}

test "a delivery on another of the truck's visits is received" with scenarios {
  with_tool(() => {
    // The driver put off the morning's call at LEON, and unloaded on the afternoon's.
    stops: List<Text> = [
      leaves_cdmx,
      "R1,2,LEON,{march(3, 11)},{march(3, 23)}",
      "R1,3,LEON,{march(3, 15)},{march(3, each(15, 17))}",
    ]
    write_network(stops, [oil_for_leon], [oil_at_leon])
    expect totals(friday) == "100 100 0 0 0 0.00"
    expect findings(friday) == "0 0 0 0"
  })
}

test "--early lets a receipt agree, but never lets a surplus explain anything" with scenarios {
  with_tool(() => {
    write_network(
      [
        leaves_cdmx,
        "R1,2,GDL,{march(3, 10)},{march(3, 10)}",
        "R1,3,CDMX,{march(3, 20)},{march(3, 20)}",
      ],
      ["T1,R1,CDMX,GDL,OIL,20,{march(3, 5)}"],
      [
        "G1,GDL,T1,OIL,14,{march(3, 8)}",
        "C1,CDMX,T1,OIL,2,{march(3, 19)}",
        "C2,CDMX,T1,OIL,4,{march(3, 21)}",
      ],
    )
    expect totals("{next_week} --early 2h") == "20 14 4 0 2 77.00"
    expect findings("{next_week} --early 2h") == "4 0 0 2"
  })
}
