// Routes that have left the export, through the command.
import server/scenarios { CommandResult, read_file, run_command, write_file }
import ./networks {
  Trip, booked_to_t1, journal_of, lost_from_t1, lost_oil, lost_tv, march, monday_trip, r1_entries,
  r1_got, r1_sent, r1_stops, r9_got, r9_sent, r9_stops, tuesday_trip, tv_trip, write_network,
}
import ./runs { entered_on, left_standing_line, morning, nothing_to_post, to_post, with_tool }

const r9_summary = """
  Route       Dispatched  Received  Redirected  In transit  Missing  Loss (MXN)
  R9                  50        48           0           0        2   12,998.00
  All routes          50        48           0           0        2   12,998.00

  Finding                       Units  Value (MXN)
  Unloaded at the wrong stop        0         0.00
  Booked as another variant         0         0.00
  Booked to the wrong transfer      0         0.00
  Unexplained surplus               0         0.00

  To post               Entries  Units  Value (MXN)
  Corrections                 0      0         0.00
  Write-offs                  1      2    12,998.00
  Corrections reversed        0      0         0.00
  Write-offs reversed         0      0         0.00
  """

test "an old route's entries stay as they were posted, until it comes back" with scenarios {
  with_tool(() => {
    write_network(r9_stops, r9_sent, r9_got)
    write_file("posted.csv", journal_of(r1_entries))
    expect morning(21) == CommandResult { stdout: "{r9_summary}\n{left_standing_line("3")}" }
    lost = "4,write_off,R9,,TV,2,12998.00,transit,GDL,T9,loss,GDL,T9,,{march(21, 7)}"
    expect read_file("day21/entries.csv") == journal_of([lost])
    expect read_file("day21/journal.csv") == journal_of(r1_entries + [lost])

    again = morning(22, "day21/journal.csv")
    expect to_post(again) == nothing_to_post and again.stdout.ends_with(left_standing_line("3"))
    expect read_file("day22/journal.csv") == read_file("day21/journal.csv")

    late = "G10,GDL,T2,OIL,5,{march(22, 10)}"
    write_network(r1_stops + r9_stops, r1_sent + r9_sent, r1_got + [late] + r9_got)
    back = morning(23, "day22/journal.csv")
    expect to_post(back) == "0 0 0.00; 0 0 0.00; 0 0 0.00; 1 5 192.50"
    expect back.stdout.ends_with(" 192.50\n")
    expect entered_on(23) == ["5,write_off,R1,,OIL,5,192.50,loss,GDL,T2,transit,GDL,T2,3"]
  })
}

test "the summary counts just the old entries that have units standing" with scenarios {
  with_tool(() => {
    write_network(r9_stops, r9_sent, r9_got)
    rows: List<Text> = [
      lost_oil,
      lost_tv,
      "3,write_off,R1,,OIL,3,115.50,loss,GDL,T2,transit,GDL,T2,1,{march(8, 7)}",
      "4,write_off,R1,,TV,1,6499.00,loss,GDL,T2,transit,GDL,T2,2,{march(8, 7)}",
      "5,write_off,R2,,TV,2,12998.00,transit,GDL,T3,loss,GDL,T3,,{march(8, 7)}",
    ]
    many = List.filled_by(1_000, n => "{n + 1},write_off,R1,,P{n},1,1,transit,GDL,T2,loss,GDL,T2,,")
    (posted, ending) = match each(0..3) {
      0 => (journal_of(rows), left_standing_line("2"))
      1 => (journal_of([rows[1], rows[3]]), Text(""))
      else => (journal_of(many), left_standing_line("1,000"))
    }

    write_file("posted.csv", posted)
    expect run_command("in --as-of {march(21, 7)} --posted posted.csv")
      == CommandResult { stdout: "{r9_summary}\n{ending}" }
  })
}

test "a transfer that's moved off a route that has left isn't written off twice" with scenarios {
  with_tool(() => {
    write_network(r9_stops, r9_sent, r9_got)
    write_file("posted.csv", journal_of([
      "1,write_off,R8,,TV,2,12998.00,transit,GDL,T9,loss,GDL,T9,,{march(20, 7)}",
    ]))
    expect to_post(morning(21)) == "0 0 0.00; 1 2 12,998.00; 0 0 0.00; 1 2 12,998.00"
    expect entered_on(21) == [
      "2,write_off,R8,,TV,2,12998.00,loss,GDL,T9,transit,GDL,T9,1",
      "3,write_off,R9,,TV,2,12998.00,transit,GDL,T9,loss,GDL,T9,",
    ]
  })
}

// Transfer numbers that are used again

fn new_t1(day: Int) -> Trip { Trip { ..tv_trip(9, day, tvs: 24), transfer: "T1" } }
fn new_t1_received(day: Int, tvs: Int) -> Text { "G9,GDL,T1,TV,{tvs},{march(day, 6)}" }

test "a new transfer with an old number leaves the old one's loss standing" with scenarios {
  with_tool(() => {
    (tvs, lost) = each((24, "0 0 0.00"), (23, "1 1 6,499.00"))
    write_network(got: [new_t1_received(20, tvs)], trips: [new_t1(20)])
    write_file("posted.csv", journal_of([lost_from_t1(1, 6, march(10, 0))]))
    result = morning(25)
    expect to_post(result) == "0 0 0.00; {lost}; 0 0 0.00; 0 0 0.00"
    expect result.stdout.ends_with(left_standing_line("1"))
    expect to_post(morning(26, "day25/journal.csv")) == nothing_to_post
  })
}

test "a row that isn't known to be later than the entry means that the transfer has moved"
    with scenarios {
  with_tool(() => {
    write_network(got: [new_t1_received(10, 24)], trips: [new_t1(10)])
    write_file("posted.csv", journal_of([lost_from_t1(1, 6, each(march(10, 0), ""))]))
    result = morning(15)
    expect to_post(result) == "0 0 0.00; 0 0 0.00; 0 0 0.00; 1 6 38,994.00"
    expect result.stdout.ends_with(" 38,994.00\n")
  })
}

test "so does a later row, while the entry's route is in the export" with scenarios {
  with_tool(() => {
    write_network(got: [new_t1_received(20, 24)], trips: [
      Trip { ..tv_trip(1, 3, tvs: 0), transfer: "T0" },
      new_t1(20),
    ])
    write_file("posted.csv", journal_of([lost_from_t1(1, 6, march(10, 0))]))
    expect to_post(morning(25)) == "0 0 0.00; 0 0 0.00; 0 0 0.00; 1 6 38,994.00"
  })
}

test "of several alike entries, just those from before the new row are left standing"
    with scenarios {
  with_tool(() => {
    write_network(got: [new_t1_received(20, 24)], trips: [new_t1(20)])
    write_file("posted.csv", journal_of([
      lost_from_t1(1, 1, each(march(21, 0), "")),
      lost_from_t1(2, 2, march(10, 0)),
      lost_from_t1(3, 4, march(20, 0)),
    ]))
    expect morning(25).stdout.ends_with(left_standing_line("1"))
    expect entered_on(25) == [
      "4,write_off,R1,,TV,1,6499.00,loss,GDL,T1,transit,GDL,T1,1",
      "5,write_off,R1,,TV,4,25996.00,loss,GDL,T1,transit,GDL,T1,3",
    ]
    expect to_post(morning(26, "day25/journal.csv")) == nothing_to_post
  })
}

test "an entry from the very moment of the new row is reversed, and an older one isn't"
    with scenarios {
  with_tool(() => {
    write_network(got: [new_t1_received(20, 24)], trips: [new_t1(20)])
    rows: List<Text> = [lost_from_t1(1, 2, march(10, 0)), lost_from_t1(2, 4, march(20, 0))]
    write_file("posted.csv", journal_of(rows))
    result = run_command("in --as-of {march(25, 0)} --posted posted.csv")
    expect to_post(result) == "0 0 0.00; 0 0 0.00; 0 0 0.00; 1 4 25,996.00"
    expect result.stdout.ends_with(left_standing_line("1"))
  })
}

// When a settled route may leave

test "a load that's booked to a settled route is only found if that route stays" with scenarios {
  with_tool(() => {
    write_network(got: ["G0,GDL,T1,TV,10,{march(3, 6)}", booked_to_t1(10)], trips: [
      monday_trip,
      tuesday_trip,
    ])
    write_file("posted.csv", journal_of([]))
    expect to_post(morning(5)) == nothing_to_post
    expect read_file("day5/losses.csv")?.ends_with("R1,10,10,0,0,0,0.00\nR2,10,0,0,10,0,0.00\n")
      == true

    // R1 stays while T2 is in transit, as README.md says.
    expect to_post(morning(6, "day5/journal.csv")) == "1 10 64,990.00; 0 0 0.00; 0 0 0.00; 0 0 0.00"

    // Had it left sooner, nothing could have shown that T2's load was entered.
    write_network(trips: [tuesday_trip])
    expect to_post(morning(7, "day5/journal.csv")) == "0 0 0.00; 1 10 64,990.00; 0 0 0.00; 0 0 0.00"
  })
}
