// Posting every morning, through the command. mornings.tests compares it with a model.
import server/scenarios { CommandResult, read_file, run_command, write_file }
import ./networks {
  at_gdl, for_gdl, journal_of, lost_oil, lost_tv, march, plain_header, r1_entries, r1_got, r1_sent,
  r1_stops, r9_got, r9_sent, r9_stops, write_network,
}
import ./runs { entered_on, friday, morning, nothing_to_post, refusal, rows_of, to_post, with_tool }

test "a late receipt reverses part of yesterday's write-off, and nothing else is posted"
    with scenarios {
  with_tool(() => {
    // GDL enters five of its bottles on Friday, after that morning's run.
    write_network(r1_stops, r1_sent, r1_got + ["G2,GDL,T2,OIL,5,{march(7, 10)}"])
    write_file("posted.csv", journal_of([], plain_header))
    expect to_post(morning(7)) == "2 50 2,953.00; 1 12 462.00; 0 0 0.00; 0 0 0.00"
    first: List<Text> = [
      "1,wrong_stop,R1,Q1,OIL,30,1155.00,transit,GDL,T2,transit,QRO,T1,,{march(7, 7)}",
      "2,wrong_variant,R1,G1,SHIRT-M,20,1798.00,transit,GDL,T2,stock,GDL,,,{march(7, 7)}",
      "2,wrong_variant,R1,G1,SHIRT-G,20,1898.00,stock,GDL,,transit,GDL,T2,,{march(7, 7)}",
      "3,write_off,R1,,OIL,12,462.00,transit,GDL,T2,loss,GDL,T2,,{march(7, 7)}",
    ]
    expect read_file("day7/entries.csv") == journal_of(first)

    table = """
      To post               Entries  Units  Value (MXN)
      Corrections                 0      0         0.00
      Write-offs                  0      0         0.00
      Corrections reversed        0      0         0.00
      Write-offs reversed         1      5       192.50
      """
    plain = run_command("in --as-of {march(8, 7)} --out plain").stdout
    expect read_file("plain/journal.csv") is none
    expect morning(8, "day7/journal.csv") == CommandResult { stdout: "{plain}\n{table}\n" }

    reversal = "4,write_off,R1,,OIL,5,192.50,loss,GDL,T2,transit,GDL,T2,3,2025-03-08T07:00:00-06:00"
    expect read_file("day8/entries.csv") == journal_of([reversal])
    expect read_file("day8/journal.csv") == journal_of(first + [reversal])

    same_moment = each(march(8, 7), "2025-03-08T06:00:00-07:00")
    expect to_post(run_command("in --as-of {same_moment} --posted day8/journal.csv"))
      == nothing_to_post
    expect run_command("in --as-of 2025-03-08T12:59:00+00:00 --posted day8/journal.csv")
      == CommandResult {
        exit_code: 2,
        stderr: "transfers: --as-of is earlier than {march(8, 7)} in day8/journal.csv, so true losses could be reversed\n",
      }
  })
}

test "an entries.csv from a run without --posted starts a journal" with scenarios {
  with_tool(() => {
    _ = run_command("{friday} --out first")
    expect to_post(run_command("{friday} --posted first/entries.csv --out reports"))
      == nothing_to_post
    expect read_file("reports/entries.csv") == journal_of([])

    first = read_file("first/entries.csv") else panic("the report was written")
    expect rows_of("journal") == first.lines()[1..].map(row => "{row},,")
  })
}

const new_costs: List<Text> = ["OIL,,45", "TV,,7000", "SHIRT-M,SHIRT,100", "SHIRT-G,SHIRT,110"]

test "after costs change, reversals are at the old ones and new entries at today's" with scenarios {
  with_tool(() => {
    write_network(
      r1_stops,
      [for_gdl("OIL,10"), for_gdl("SHIRT-M,10"), for_gdl("TV,5")],
      [at_gdl("OIL,8"), at_gdl("SHIRT-M,8"), at_gdl("TV,3")],
      products: new_costs,
    )
    write_file("posted.csv", journal_of([
      "1,write_off,R1,,OIL,4,154.00,transit,GDL,T2,loss,GDL,T2,,",
      "2,write_off,R1,,SHIRT-M,2,179.80,transit,GDL,T2,loss,GDL,T2,,",
      "3,write_off,R1,,TV,1,6499.00,transit,GDL,T2,loss,GDL,T2,,",
      "7,write_off,R1,,OIL,4,160.00,transit,GDL,T2,loss,GDL,T2,,{march(7, 7)}",
      "8,write_off,R1,,OIL,1,40.00,loss,GDL,T2,transit,GDL,T2,7,{march(8, 7)}",
    ]))
    expect to_post(morning(9)) == "0 0 0.00; 1 1 7,000.00; 0 0 0.00; 2 5 197.00"
    expect entered_on(9) == [
      "9,write_off,R1,,OIL,2,77.00,loss,GDL,T2,transit,GDL,T2,1",
      "10,write_off,R1,,OIL,3,120.00,loss,GDL,T2,transit,GDL,T2,7",
      "11,write_off,R1,,TV,1,7000.00,transit,GDL,T2,loss,GDL,T2,",
    ]
  })
}

test "a removed receipt, a cancelled dispatch and a moved transfer are reversed" with scenarios {
  with_tool(() => {
    // It makes no difference if the variant that was booked is no longer listed.
    write_network(
      r1_stops
        + ["R2,1,CDMX,{march(3, 5)},{march(3, 5)}", "R2,2,GDL,{march(3, 15)},{march(3, 15)}"],
      ["OIL,10", "SHIRT-M,20", "TV,0"].map(goods => for_gdl(goods))
        + ["T3,R2,CDMX,GDL,TV,1,{march(3, 6)}"],
      [at_gdl("SHIRT-M,20"), "Q1,QRO,T2,OIL,10,{march(8, 9)}"],
      products: new_costs[..each(3, 4)],
    )
    rows: List<Text> = [
      "1,wrong_variant,R1,G1,SHIRT-M,20,1798.00,transit,GDL,T2,stock,GDL,",
      "1,wrong_variant,R1,G1,SHIRT-G,20,1898.00,stock,GDL,,transit,GDL,T2",
      "2,write_off,R1,,OIL,10,385.00,transit,GDL,T2,loss,GDL,T2",
      "3,write_off,R1,,TV,2,12998.00,transit,GDL,T2,loss,GDL,T2",
      "4,write_off,R1,,TV,1,6499.00,transit,GDL,T3,loss,GDL,T3",
    ]
    write_file("posted.csv", journal_of(rows, plain_header))
    expect to_post(morning(9)) == "1 10 450.00; 1 1 7,000.00; 1 20 1,798.00; 3 13 19,882.00"
    expect entered_on(9) == [
      "5,wrong_variant,R1,G1,SHIRT-M,20,1798.00,stock,GDL,,transit,GDL,T2,1",
      "5,wrong_variant,R1,G1,SHIRT-G,20,1898.00,transit,GDL,T2,stock,GDL,,1",
      "6,write_off,R1,,OIL,10,385.00,loss,GDL,T2,transit,GDL,T2,2",
      "7,write_off,R1,,TV,2,12998.00,loss,GDL,T2,transit,GDL,T2,3",
      "8,write_off,R1,,TV,1,6499.00,loss,GDL,T3,transit,GDL,T3,4",
      "9,wrong_stop,R1,Q1,OIL,10,450.00,transit,GDL,T2,transit,QRO,T2,",
      "10,write_off,R2,,TV,1,7000.00,transit,GDL,T3,loss,GDL,T3,",
    ]
  })
}

test "reversals may be worth more together than any one day's goods" with scenarios {
  with_tool(() => {
    most = "92233720368547758.07"
    write_file("posted.csv", journal_of([]))
    write_network(r1_stops, [for_gdl("TV,1")], products: ["TV,,{most}"])
    _ = morning(7)
    write_network(r1_stops, [for_gdl("TV,1"), for_gdl("OIL,1")], products: ["TV,,0", "OIL,,{most}"])
    _ = morning(8, "day7/journal.csv")
    write_network(r1_stops, [for_gdl("TV,0"), for_gdl("OIL,0")])
    expect to_post(morning(9, "day8/journal.csv")).ends_with("; 2 2 184,467,440,737,095,516.14")
  })
}

test "ids that differ only by a leading ' stay apart in the journal" with scenarios {
  with_tool(() => {
    ids = ["=T", "'=T", "''=T", "007", "'007", "-1", "'-1", "true", "'true", "'", "null"]
    write_network(r1_stops, ids.map(id => "{id},R1,CDMX,GDL,OIL,1,{march(3, 6)}"))
    write_file("posted.csv", journal_of([]))
    expect to_post(morning(7)) == "0 0 0.00; 11 11 423.50; 0 0 0.00; 0 0 0.00"
    expect to_post(morning(8, "day7/journal.csv")) == nothing_to_post
    expect read_file("day8/journal.csv") == read_file("day7/journal.csv")
  })
}

// Journals that stop the run

test "a journal that's missing, reverses too much or is out of numbers stops the run"
    with scenarios {
  with_tool(() => {
    write_network(r1_stops, [for_gdl("OIL,10")], [at_gdl("OIL,6")])
    expect refusal() == "2 \"posted.csv\": no such file or folder"

    write_file("posted.csv", journal_of([
      lost_oil,
      "2,write_off,R1,,OIL,3,115.50,loss,GDL,T2,transit,GDL,T2,1,{march(7, 7)}",
      "3,write_off,R1,,OIL,2,77.00,loss,GDL,T2,transit,GDL,T2,1,{march(8, 7)}",
    ]))
    expect refusal() == "1 posted.csv, line 4: entry 1 had 1 unit left to reverse"

    last = "{Int.max_value()},write_off,R1,,OIL,1,38.50,transit,GDL,T2,loss,GDL,T2,,"
    write_file("posted.csv", journal_of([last]))
    expect refusal() == "1 posted.csv, line 2: there aren't enough entry numbers after this one"
  })
}

test "--as-of can't be before any entry's, even if it's before the dispatches too" with scenarios {
  with_tool(() => {
    write_network(r1_stops, [for_gdl("OIL,10"), for_gdl("TV,1")])
    write_file("posted.csv", journal_of([lost_oil, lost_tv]))
    day = each(2, 5)
    expect morning(day).exit_code == 2 and read_file("day{day}/entries.csv") is none
  })
}

test "an old route's entries are still checked, and so are their times" with scenarios {
  with_tool(() => {
    write_network(r9_stops, r9_sent, r9_got)
    too_many = "4,write_off,R1,,OIL,13,500.50,loss,GDL,T2,transit,GDL,T2,3,{march(8, 7)}"
    write_file("posted.csv", journal_of(r1_entries + [too_many]))
    expect refusal(21) == "1 posted.csv, line 6: entry 3 had 12 units left to reverse"

    later = "4,write_off,R1,,OIL,5,192.50,loss,GDL,T2,transit,GDL,T2,3,{march(23, 7)}"
    write_file("posted.csv", journal_of(r1_entries + [later]))
    expect refusal(21).starts_with("2 --as-of is earlier than {march(23, 7)}")
  })
}
