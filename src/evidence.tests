import server/scenarios
import ./freight { Route }
import ./networks { leaves_cdmx, logged_at_gdl, march, oil_for_gdl, write_network }
import ./runs { findings, friday, totals, with_tool }
import ./samples { as_of, hour, line, receipt, route }

fn truck() -> Frozen<Route> {
  route("R1", [("A", 0, 0), ("B", 10, 10), ("C", 20, 20), ("D", 30, 30), ("E", 40, none)])
}

fn for_c() -> Line { line("T1", truck(), 0, 2, "red", 10) }
fn on_same_truck() -> Line { line("T2", truck(), 0, 3, "red", 10) }

fn on_other_truck() -> Line {
  line("T9", route("R9", [("A", 0, 0), ("C", 200, 200)]), 0, 1, "red", 10)
}

fn why(sent: Line, got: Receipt) -> Basis? { basis(sent, got, as_of(999)) }

test "goods can be unloaded at a stop before their own, or after it" {
  expect why(for_c(), receipt("B", on_same_truck(), "red", 1, 10)) == :wrong_stop
  expect why(for_c(), receipt("D", on_same_truck(), "red", 1, 30)) == :wrong_stop
}

test "not at a site that the truck never reached, or only reached before it loaded them" {
  expect why(for_c(), receipt("Z", for_c(), "red", 1, 45)) is none
  expect why(for_c(), receipt("E", for_c(), "red", 1, 45)) is none
  expect why(for_c(), receipt("A", for_c(), "red", 1, 45)) is none
  expect why(Line { ..on_same_truck(), from: 2 }, receipt("B", for_c(), "red", 1, 11)) is none
  expect why(Line { ..for_c(), dispatched_at: hour(11) }, receipt("B", for_c(), "red", 1, 12))
    is none
}

test "nor at a later stop that the driver made first" {
  truck_out_of_turn = route("R1", [("A", 0, 9), ("B", 10, 5), ("C", 20, 20)])
  sent = line("T1", truck_out_of_turn, 0, 2, "red", 10)
  expect why(sent, receipt("B", sent, "red", 1, 11)) is none
}

test "an earlier stop counts only if the log shows that it was made after the loading" {
  loaded: Int? = each(none, 4, 5, 6)
  sent = line("T1", route("R1", [("B", 0, 5), ("A", 2, loaded), ("C", 20, 20)]), 1, 2, "red", 10)
  expect (why(sent, receipt("B", sent, "red", 1, 11)) == :wrong_stop) == (loaded == 4)
}

test "goods can be left at an earlier stop that the driver made after loading them" with scenarios {
  with_tool(() => {
    stops: List<Text> = ["R1,0,QRO,{march(3, 2)},{march(3, 10)}", leaves_cdmx, logged_at_gdl]
    write_network(stops, [oil_for_gdl], ["Q-1,QRO,T-2,OIL,50,{march(3, 11)}"])
    expect totals(friday) == "50 0 50 0 0 0.00"
    expect findings(friday) == "50 0 0 0"
  })
}

test "a surplus that was entered before the truck arrived explains nothing" {
  got = receipt("D", for_c(), "red", 1, 30)
  expect why(for_c(), Receipt { ..got, received_at: hour(30) - 1us }) is none
}

test "a surplus that's entered after the grace period has to name the transfer" {
  expect why(for_c(), receipt("D", on_same_truck(), "red", 1, 78)) == :wrong_stop
  expect why(for_c(), receipt("D", on_same_truck(), "red", 1, 79)) is none
  expect why(for_c(), receipt("D", for_c(), "red", 1, 500)) == :wrong_stop
}

test "so does a surplus that explains goods that aren't overdue" {
  expect basis(for_c(), receipt("B", on_same_truck(), "red", 1, 11), as_of(68)) is none
  expect basis(for_c(), receipt("B", on_same_truck(), "red", 1, 11), as_of(69)) == :wrong_stop
  expect basis(for_c(), receipt("B", for_c(), "red", 1, 11), as_of(12)) == :wrong_stop
}

test "goods can come back on a round trip" {
  sent = line("T1", route("R1", [("A", 0, 0), ("B", 10, 10), ("A", 90, 90)]), 0, 1, "red", 10)
  expect why(sent, receipt("A", sent, "red", 1, 89)) is none
  expect why(sent, receipt("A", sent, "red", 1, 90)) == :wrong_stop
}

test "the grace period runs from the truck's latest visit, even one that was out of turn" {
  put_off = route("R1", [("A", 0, 0), ("B", 10, 90), ("C", 20, 20), ("B", 30, 30)])
  sent = line("T1", put_off, 0, 2, "red", 10)
  found = Receipt { ..receipt("B", sent, "red", 1, 91), transfer: none, route: none }
  expect why(sent, found) == :wrong_stop
  expect last_visit(sent, found) == hour(90)
}

test "only products of one family are confused" {
  expect why(for_c(), receipt("C", for_c(), "blue", 1, 21)) == :wrong_variant
  expect why(for_c(), receipt("C", for_c(), "oil", 1, 21)) is none
  expect why(line("T1", truck(), 0, 2, "rice", 1), receipt("C", for_c(), "oil", 1, 21)) is none
}

test "a receipt can be booked to another transfer, or to none" {
  got = receipt("C", on_other_truck(), "red", 1, 21)
  expect why(for_c(), got) == :wrong_transfer
  expect why(for_c(), Receipt { ..got, transfer: none, route: none }) == :wrong_transfer
  expect why(on_other_truck(), got) is none
}

test "two mistakes at once aren't guessed at" {
  expect why(for_c(), receipt("D", for_c(), "blue", 1, 31)) is none
  expect why(for_c(), receipt("D", on_other_truck(), "red", 1, 31)) is none
  expect why(for_c(), receipt("C", on_other_truck(), "blue", 1, 21)) is none
}
