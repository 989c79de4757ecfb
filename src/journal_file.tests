import ./networks { journal_header, plain_header }

// A valid journal. Entry 1 is on line 2.
const sample: List<Text> = [
  journal_header,
  "1,write_off,R1,,oil,4,40.00,transit,B,T1,loss,B,T1,,",
  "2,wrong_stop,R1,G1,oil,2,0.00,transit,B,T1,transit,C,,,",
  "3,wrong_transfer,R1,G2,oil,2,20.00,transit,B,T1,transit,B,T2,,",
  "4,wrong_transfer,R1,G4,tea,1,7.00,transit,B,T1,transit,B,,,",
  "5,wrong_variant,R1,G3,red,2,4.00,transit,B,T1,stock,B,,,2025-03-08T07:00:00-06:00",
  "5,wrong_variant,R1,G3,blue,2,6.00,stock,B,,transit,B,T1,,2025-03-08T07:00:00-06:00",
  "6,wrong_variant,R1,G3,red,1,2.00,stock,B,,transit,B,T1,5,2025-03-07 07:00:00z",
  "6,wrong_variant,R1,G3,blue,1,3.00,transit,B,T1,stock,B,,5,2025-03-07 07:00:00z",
  "9,write_off,R1,,oil,3,30.00,loss,B,T1,transit,B,T1,1,",
]

fn complaint(rows: [Text]) -> Text {
  _ = JournalFile.parse("j.csv", rows.join("\n")) catch e { return "{e.line}: {e.message}" }
  "none"
}

// The complaint about the sample, once one of its cells is changed, as by "sku=tea".
fn complaint_after(line: Int, change: Str) -> Text {
  (name, some(value)) = change.cut('=') else panic("a change has an =")
  column = sample[0].split(',').list().find(name) else panic("there's such a column")
  var rows = copy sample, cells = sample[line - 1].split(',').list()
  cells[column] = value
  rows[line - 1] = cells.join(",")
  complaint(rows)
}

test "what stands is what was posted, less what was reversed" {
  journal = JournalFile.parse("j.csv", sample.join("\n")).journal
  expect journal.postings.map(posting => Int(posting.number)) == [1, 2, 3, 4, 5, 6, 9]
  expect journal.standing == [1, 2, 2, 1, 1, 0, 0]
  expect journal.postings[5].as_of?.typed == "2025-03-07 07:00:00z"
}

test "only the last two columns may be left out" {
  expect complaint([plain_header]) == "none"
  expect complaint([plain_header, sample[1].trim_suffix(",,")]) == "none"
  expect complaint(["{plain_header},{each("reverses", "as_of")}", sample[1].trim_suffix(",")])
    == "none"
  expect complaint_after(1, "receipt=x") == "1: there's no column named receipt"
  expect complaint([]) == "1: there's no column named entry"
}

test "cells that the program couldn't have written" {
  change = each(
    "entry=0",
    "entry=x",
    "route=",
    "sku=",
    "quantity=0",
    "quantity=-4",
    "quantity=4294967296",
    "value=40.01",
    "value=-40",
    "value=40.004",
    "from_account=till",
    "to_site=",
    "reverses=0",
    "as_of=2025-03-08",
  )
  expect complaint_after(2, change).starts_with("2: {change.cut('=').0} ")
}

test "an entry has a known reason, and a receipt unless it's a write-off" {
  reason = each("theft", "as_booked", "agreeing")
  expect complaint_after(3, "reason={reason}") == "3: {reason} isn't a reason for an entry"

  (line, change) = each((2, "receipt=G1"), (3, "receipt="))
  expect complaint_after(line, change)
    == "{line}: a correction has a receipt, and a write-off has none"
}

test "accounts that don't fit the reason" {
  (line, change) = each(
    (2, "from_account=stock"),
    (2, "to_account=transit"),
    (2, "to_site=C"),
    (2, "to_transfer=T2"),
    (3, "from_transfer="),
    (3, "to_account=loss"),
    (3, "to_site=B"),
    (4, "to_account=stock"),
    (4, "to_site=C"),
    (4, "to_transfer=T1"),
    (6, "to_transfer=T1"),
    (7, "from_site=C"),
    (7, "to_site=C"),
    (7, "to_account=loss"),
    (7, "sku=red"),
    (10, "reverses="),
  )
  start = if line == 7 { 6 } else { line }
  expect complaint_after(line, change).starts_with("{start}: the accounts or products don't fit a ")
}

test "a variant has two rows that agree" {
  var rows = copy sample
  _ = rows.remove(each(5, 6))
  expect complaint(rows[..each(6, 9)]) == "6: this is half of a variant, which takes two rows"

  change = each("reason=wrong_stop", "route=R2", "receipt=G4", "quantity=1", "reverses=1", "as_of=")
  expect complaint_after(7, change) == "7: this isn't the other half of the variant on line 6"
}

test "a day that's pasted twice" {
  expect complaint(sample + sample[7..]) == "11: entry numbers have to rise, but 6 follows 9"
  expect complaint(sample + sample[9..]) == "11: entry numbers have to rise, but 9 follows 9"
  expect complaint(sample[..7] + sample[5..7]) == "8: entry numbers have to rise, but 5 follows 5"
}

test "a reversal mirrors an earlier entry, cost included" {
  change = each("route=R2", "sku=tea", "value=33.00", "from_site=C", "to_transfer=T2", "reverses=3")
  expect complaint_after(10, change).starts_with("10: this doesn't mirror entry ")
  expect complaint_after(9, "value=2.00").starts_with("8: this doesn't mirror entry 5")

  number = each(7, 9, 10)
  expect complaint_after(10, "reverses={number}")
    == "10: there's no earlier entry {number} to reverse"
}

test "a reversal takes no more than stands, and is never reversed" {
  expect complaint(sample + ["10,write_off,R1,,oil,1,10.00,loss,B,T1,transit,B,T1,1,"]) == "none"
  expect complaint(sample + ["10,write_off,R1,,oil,2,20.00,loss,B,T1,transit,B,T1,1,"])
    == "11: entry 1 had 1 unit left to reverse"
  expect complaint(sample + ["10,write_off,R1,,oil,3,30.00,transit,B,T1,loss,B,T1,9,"])
    == "11: entry 9 is a reversal, so it can't be reversed"
}
