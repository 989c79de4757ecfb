// The runs that are refused, and those like them that aren't, through the command.
import server/scenarios { CommandResult, read_file, run_command, write_file }
import ./networks {
  at_gdl, booked_to_t1, for_gdl, for_qro, journal_of, leaves_cdmx, lost_from_t1, lost_oil, lost_tv,
  march, monday_trip, r1_entries, r1_stops, r9_got, r9_sent, r9_stops, trip, tuesday_trip, tv_trip,
  write_network,
}
import ./runs {
  left_standing_line, morning, next_week, nothing_to_post, refusal, to_post, totals, with_tool,
}

// An incomplete export

test "an incomplete export can't undo a loss" with scenarios {
  with_tool(() => {
    others: List<Text> = [for_gdl("OIL,10"), for_qro("TV,0")]
    left_out = "left out 1 dispatch row and 0 receipt rows dated after --as-of\ntransfers: "
    (too_late, warning) = if each(false, true) {
      ("T2,R1,CDMX,GDL,TV,1,{march(9, 8)}", left_out)
    } else {
      ("", "")
    }

    stops: List<Text> = [leaves_cdmx, "R1,2,QRO,{march(3, 10)},", "R1,3,GDL,{march(3, 19)},"]
    write_network(stops, others + [too_late], [at_gdl("OIL,6")])
    write_file("posted.csv", journal_of([lost_oil, lost_tv]))
    expect refusal()
      == "1 {warning}posted.csv, line 3: entry 2 still stands, but its transfer has no dispatched "
        + "row for TV up to --as-of (keep a cancelled dispatch with a quantity of 0)"

    // Once it's wholly reversed, its dispatch may go.
    found_tv = "3,write_off,R1,,TV,1,6499.00,loss,GDL,T2,transit,GDL,T2,2,{march(7, 7)}"
    write_file("posted.csv", journal_of([lost_oil, lost_tv, found_tv]))
    expect to_post(morning(9)) == nothing_to_post
  })
}

test "a route that's still in routes.csv needs its dispatches" with scenarios {
  with_tool(() => {
    write_network(r1_stops + r9_stops, r9_sent, r9_got)
    write_file("posted.csv", journal_of(r1_entries))
    expect refusal(21).starts_with("1 posted.csv, line 2: entry 1 still stands, but its transfer")
  })
}

// Units that would be used again

// R8 brings GDL two televisions just after R9. They're on a receipt with no transfer number.
fn unnumbered_tvs(quantity: Int) -> Text { "G8,GDL,,TV,{quantity},{march(17, 21)}" }

fn post_r8_and_r9(on_receipt: Int) -> Text {
  write_network(
    r9_stops
      + ["R8,1,CDMX,{march(17, 5)},{march(17, 5)}", "R8,2,GDL,{march(17, 20)},{march(17, 20)}"],
    r9_sent + ["T8,R8,CDMX,GDL,TV,2,{march(17, 6)}"],
    r9_got + [unnumbered_tvs(on_receipt)],
  )
  write_file("posted.csv", journal_of([]))
  to_post(morning(21))
}

test "units that an old route's entry has used can't undo another route's loss" with scenarios {
  with_tool(() => {
    expect post_r8_and_r9(on_receipt: 2) == "1 2 12,998.00; 1 2 12,998.00; 0 0 0.00; 0 0 0.00"
    write_network(r9_stops, r9_sent, r9_got + [unnumbered_tvs(each(2, 3))])
    expect morning(22, "day21/journal.csv") == CommandResult {
      exit_code: 1,
      stderr: "transfers: day21/journal.csv, line 2: entry 1 has used units of TV on receipt G8 at "
        + "GDL, which would be used again (put route R8 back in the export, or take out the "
        + "receipt's row if no other route needs it)\n",
    }

    expect read_file("day22/entries.csv") is none

    write_network(r9_stops, r9_sent, r9_got)
    expect to_post(morning(22, "day21/journal.csv")) == nothing_to_post
  })
}

test "nor can they where the rest of a transfer was received as it should be" with scenarios {
  with_tool(() => {
    got: List<Text> = ["G1,GDL,T1,TV,8,{march(3, 11)}", "G8,GDL,,TV,2,{march(3, 13)}"]
    write_network(got: got, trips: [trip(1, "TV,10", march(3, 5), march(3, 10))])
    write_file("posted.csv", journal_of([
      "1,wrong_transfer,R8,G8,TV,2,12998.00,transit,GDL,T8,transit,GDL,,,{march(7, 0)}",
      lost_from_t1(2, 2, march(7, 0)),
    ]))
    result = run_command("{next_week} --posted posted.csv")
    expect result.exit_code == 1 and result.stdout == "" and result.stderr.contains("put route R8 ")
  })
}

test "an old route's receipt may stay if none of its units is used again" with scenarios {
  with_tool(() => {
    (before, after) = each((4, 4), (2, 0))
    _ = post_r8_and_r9(on_receipt: before)
    write_network(r9_stops, r9_sent, r9_got + [unnumbered_tvs(after)])
    result = morning(22, "day21/journal.csv")
    expect to_post(result) == nothing_to_post and result.stdout.ends_with(left_standing_line("1"))
  })
}

// Receipts that name a transfer outside the export

test "a receipt that stays when its route leaves can't undo another route's loss" with scenarios {
  with_tool(() => {
    write_network(got: [booked_to_t1(24)], trips: [tv_trip(1, 3, tvs: 20), tuesday_trip])
    expect totals("in --as-of {march(10, 7)} --out first") == "30 24 0 0 6 38,994.00"

    write_network(got: [booked_to_t1(24)], trips: [tuesday_trip])
    expect morning(11, "first/entries.csv") == CommandResult {
      exit_code: 1,
      stderr: "transfers: first/entries.csv, line 3: entry 2 wrote off TV, and would be reversed "
        + "in favor of receipt G1 at GDL, whose transfer T1 has no dispatched row up to --as-of "
        + "(put that transfer's route back in the export, or correct the number if it's mistyped)\n",
    }

    expect read_file("day11/entries.csv") is none
  })
}

test "routes that share a receipt's row have to come back together" with scenarios {
  with_tool(() => {
    write_network(got: [booked_to_t1(14)], trips: [monday_trip, tuesday_trip])
    write_file("posted.csv", journal_of([]))
    expect to_post(morning(10)) == "1 4 25,996.00; 1 6 38,994.00; 0 0 0.00; 0 0 0.00"

    write_network()
    expect to_post(morning(11, "day10/journal.csv")) == nothing_to_post

    got: List<Text> = [booked_to_t1(14), "G2,GDL,T2,TV,1,{march(11, 8)}"]
    write_network(got: got, trips: [tuesday_trip])
    alone = morning(12, "day11/journal.csv")
    expect alone.exit_code == 1 and alone.stderr.contains("receipt G1 at GDL, whose transfer T1 ")

    write_network(got: got, trips: [monday_trip, tuesday_trip])
    expect to_post(morning(12, "day11/journal.csv")) == "0 0 0.00; 0 0 0.00; 0 0 0.00; 1 1 6,499.00"
  })
}

test "nor can such a receipt undo a loss as a wrong stop or a variant" with scenarios {
  with_tool(() => {
    (site, sku) = each(("QRO", "SHIRT-M"), ("GDL", "SHIRT-G"))
    write_network(
      r1_stops,
      ["T1,R1,CDMX,{site},{sku},4,{march(3, 6)}", for_gdl("SHIRT-M,6")],
      ["G1,{site},T0,{sku},10,{march(3, 20)}"],
    )
    write_file("posted.csv", journal_of([
      "1,wrong_transfer,R1,G1,{sku},4,360.00,transit,{site},T1,transit,{site},T0,,{march(8, 7)}",
      "2,write_off,R1,,SHIRT-M,6,539.40,transit,GDL,T2,loss,GDL,T2,,{march(8, 7)}",
    ]))
    expect refusal().starts_with(
      "1 posted.csv, line 3: entry 2 wrote off SHIRT-M, and would be reversed in favor of receipt "
        + "G1 at {site}, whose transfer T0 "
    )
  })
}

test "a receipt may undo a loss if it names no transfer, or was entered after the write-off"
    with scenarios {
  with_tool(() => {
    write_file("posted.csv", journal_of([lost_from_t1(1, 10, march(3, 7))]))
    write_network(got: ["G1,GDL,T0,TV,10,{march(3, 7)}"], trips: [monday_trip])
    expect refusal().starts_with("1 posted.csv, line 2: entry 1 wrote off TV")

    (transfer, at) = each(("", 6), ("T0", 8))
    write_network(got: ["G1,GDL,{transfer},TV,10,{march(3, at)}"], trips: [monday_trip])
    expect to_post(morning(9)) == "1 10 64,990.00; 0 0 0.00; 0 0 0.00; 1 10 64,990.00"
  })
}

test "a longer --grace lets a receipt from after the write-off undo some of it" with scenarios {
  with_tool(() => {
    trips = [trip(1, "TV,10", march(3, 5), march(3, 10))]
    write_network(got: ["G1,GDL,T0,TV,4,{march(6, 9)}"], trips: trips)
    write_file("posted.csv", journal_of([lost_from_t1(1, 10, march(6, 7))]))
    expect totals("{next_week} --grace 96h") == "10 4 0 0 6 38,994.00"
    expect to_post(run_command("{next_week} --grace 96h --posted posted.csv"))
      == "1 4 25,996.00; 0 0 0.00; 0 0 0.00; 1 4 25,996.00"
  })
}

test "only the write-offs that would be reversed count, each by its own as_of" with scenarios {
  with_tool(() => {
    rows: List<Text> = [lost_from_t1(1, 6, ""), lost_from_t1(2, 4, march(3, 7))]
    write_file("posted.csv", journal_of(rows))
    write_network(got: ["G1,GDL,T0,TV,5,{march(3, 8)}"], trips: [monday_trip])
    expect refusal().starts_with("1 posted.csv, line 2: entry 1 wrote off TV")

    write_network(got: ["G1,GDL,T0,TV,4,{march(3, 8)}"], trips: [monday_trip])
    expect to_post(morning(9)) == "1 4 25,996.00; 0 0 0.00; 0 0 0.00; 1 4 25,996.00"
  })
}

test "a mistyped number that's been put right doesn't hold up a late receipt" with scenarios {
  with_tool(() => {
    write_network(got: ["G1,GDL,TI,TV,4,{march(3, 6)}", "G2,GDL,T1,TV,1,{march(9, 8)}"], trips: [
      monday_trip,
    ])
    write_file("posted.csv", journal_of([]))
    expect to_post(morning(9)) == "1 4 25,996.00; 1 6 38,994.00; 0 0 0.00; 0 0 0.00"
    expect to_post(morning(10, "day9/journal.csv")) == "0 0 0.00; 0 0 0.00; 0 0 0.00; 1 1 6,499.00"
  })
}
