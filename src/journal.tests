import ./entries { Account, Movement }
import ./freight { Pesos }

fn today() -> Stamp {
  Stamp.read("2025-03-09T07:00:00-06:00") else panic("that's a time")
}

fn write_off(sku: Str, quantity: Quantity, unit_cost: Pesos) -> Entry {
  from = Account { book: :transit, site: "GDL", transfer: "T2" }
  movement = Movement { sku, unit_cost, from, to: Account { ..from, book: :loss } }
  Entry { reason: :write_off, route: "R1", receipt: none, quantity, movements: [movement] }
}

// Returns what was added.
fn Journal.morning(edit self, wanted: [Entry]) -> List<Text> {
  before = @postings.size
  @bring_up_to(wanted, [], today())
  @postings[before..].map(posting => {
    (entry, m) = (posting.entry, posting.entry.movements[0])
    reverses = posting.reverses.map(at => ", reversing {@postings[at].number}") else ""
    "{posting.number}: {entry.quantity} {m.sku} {entry.value_of(m)} to {m.to.book.name}{reverses}"
  })
}

test "too few units are made up at today's cost, and a new cost alone posts nothing" {
  var journal = Journal.new()
  expect journal.morning([write_off("oil", 4, 10)]) == ["1: 4 oil 40.00 to loss"]
  expect journal.morning([write_off("oil", 4, 11)]).is_empty()
  expect journal.morning([write_off("oil", 5, 12)]) == ["2: 1 oil 12.00 to loss"]
}

test "too many come off the newest entry first, each at its own cost" {
  var journal = Journal.new()
  journal.post(1, write_off("oil", 4, 10), none)
  journal.post(7, write_off("oil", 4, 20), none)
  expect journal.morning([write_off("oil", 7, 99)]) == ["8: 1 oil 20.00 to transit, reversing 7"]
  expect journal.morning([write_off("tea", 1, 5), write_off("oil", 2, 99)]) == [
    "9: 2 oil 20.00 to transit, reversing 1",
    "10: 3 oil 60.00 to transit, reversing 7",
    "11: 1 tea 5.00 to loss",
  ]
}

test "units that were reversed are posted afresh" {
  var journal = Journal.new()
  journal.post(1, write_off("oil", 4, 10), none)
  expect journal.morning([]) == ["2: 4 oil 40.00 to transit, reversing 1"]
  expect journal.morning([write_off("oil", 4, 11)]) == ["3: 4 oil 44.00 to loss"]
}

test "entries that differ in anything but units and cost aren't alike" {
  oil = write_off("oil", 4, 10)
  var other = copy oil, journal = Journal.new()
  match each(0..7) {
    0 => other.reason = :correction(:wrong_stop)
    1 => other.route = "R2"
    2 => other.receipt = "G1"
    3 => other.movements[0].sku = "tea"
    4 => other.movements[0].from.site = "QRO"
    5 => other.movements[0].to.transfer = none
    else => other.movements[0].to.book = :stock
  }

  journal.post(1, oil, none)
  expect journal.morning([other]).size == 2
  expect journal.standing == [0, 0, 4]
}

test "the last possible number only matters if there's more to post" {
  var journal = Journal.new()
  journal.post(Int.max_value(), write_off("oil", 4, 10), none)
  expect journal.morning([write_off("oil", 4, 10)]).is_empty()
  expect journal.morning([write_off("oil", each(3, 5), 10)]) fails OutOfNumbers {}
}
