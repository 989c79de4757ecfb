// Posts morning after morning while the export changes, and compares each with a slow model.
import csv
import random { Rng }
import time
import ./csv_rows { Mistake }
import ./input { Files }
import ./model { Row, amount, cell, check_books, rows, without_later_rows }
import ./reports { Report }
import ./runs { morning, reports_for, to_post }
import ./samples { hour }
import ./worlds { World }

fn contents(written: [Report], name: Str) -> Text {
  written.first_where(report => report.name == name)?.contents else panic("there's such a report")
}

// The model

// The rows of one entry.
type Rows = List<Row>

fn entries_in(listed: [Row]) -> List<Rows> { listed.group_by(row => cell(row, "entry")).values() }

fn likeness(entry: Rows) -> List<Text> {
  entry.flat_map(row => row.filter_map((name, text) => {
    if name is "entry" | "quantity" | "value" | "reverses" | "as_of" {
      none
    } else {
      some(Text(text))
    }
  }))
}

fn resized(entry: Rows, quantity: Int) -> Rows {
  var changed = copy entry
  for edit row in changed {
    centavos = amount(row, "value") / amount(row, "quantity") * quantity
    row["quantity"] = "{quantity}"
    row["value"] = "{centavos / 100}.{(centavos % 100).zero_pad(2)}"
    row["reverses"] = ""
  }

  changed
}

fn reversed(entry: Rows, quantity: Int) -> Rows {
  var changed = resized(entry, quantity)
  for at, row in entry {
    changed[at]["reverses"] = cell(row, "entry")
    for part in ["account", "site", "transfer"] {
      changed[at]["from_{part}"] = cell(row, "to_{part}")
      changed[at]["to_{part}"] = cell(row, "from_{part}")
    }
  }

  changed
}

// Alike entries share a pile, which has its entry's number for each unit that stands.
fn piles_of(journal: [Rows]) -> Map<List<Text>, List<Text>> {
  var piles = Map<List<Text>, List<Text>>()
  for entry in journal {
    for _ in 0..amount(entry[0], "quantity") {
      if cell(entry[0], "reverses") == "" {
        piles.get_or_insert(likeness(entry), []).push(cell(entry[0], "entry"))
      } else {
        edit pile = piles.get_or_insert(likeness(reversed(entry, 1)), [])
        at = pile.find(cell(entry[0], "reverses")) else panic("only what stands is reversed")
        _ = pile.remove(at)
      }
    }
  }

  piles
}

// Whether the hour `at` is known to be after the run that made the row's entry.
fn is_after(at: Int, row: Row) -> Bool {
  time.parse(cell(row, "as_of")) is some(made) and hour(at) > made
}

// The numbers of the entries whose route isn't in the export, unless their transfer was moved.
fn left_standing_in(export: World, journal: [Rows]) -> List<Text> {
  journal
    .map(entry => entry[0])
    .filter(row => cell(row, "reverses") == "")
    .filter(row => export.stops(cell(row, "route")).is_empty())
    .filter(row => not export.sent.any(sent => {
      sent.transfer == cell(row, "from_transfer")
        and sent.sku == cell(row, "sku")
        and not is_after(sent.at, row)
    }))
    .map(row => Text(cell(row, "entry")))
}

// Whether today's reports use units of some receipt that the entries left standing have used too.
fn uses_twice(export: World, journal: [Rows], left_standing: [Text], today: [Report]) -> Bool {
  standing = piles_of(journal).values().join([]).filter(number => left_standing.has(number))
  surpluses = rows(today, "surpluses.csv")
  export.got.any(got => {
    numbers = journal
      .filter(entry => cell(entry[0], "receipt") == got.id)
      .map(entry => Text(cell(entry[0], "entry")))
    unused = surpluses.filter(row => cell(row, "receipt") == got.id)
    used = got.quantity - unused.sum(row => amount(row, "surplus"))
    used > 0 and used + standing.count(number => numbers.has(number)) > got.quantity
  })
}

fn still_to_post(
  journal: [Rows],
  today: [Rows],
  left_standing: [Text],
  as_of: Moment,
) -> List<Row> {
  var piles = piles_of(journal), fresh = List<Rows>()
  for entry in today {
    edit pile = piles.get_or_insert(likeness(entry), [])
    wanted = amount(entry[0], "quantity")
    if wanted > pile.size { fresh.push(resized(entry, wanted - pile.size)) }
    pile.remove_range(0, min(wanted, pile.size))
  }

  var reversals = List<Rows>()
  for entry in journal {
    if left_standing.has(cell(entry[0], "entry")) { continue }
    taken = piles.values().sum(pile => pile.count(number => number == cell(entry[0], "entry")))
    if taken > 0 { reversals.push(reversed(entry, taken)) }
  }

  var entries = reversals + fresh
  for index in 0..entries.size {
    for edit row in entries[index] {
      row["entry"] = "{journal.size + index + 1}"
      row["as_of"] = "{as_of}"
    }
  }

  entries.join([])
}

// Whether these new rows would reverse a write-off in favor of a receipt that was already entered,
// and that names a transfer outside the export.
fn undoes_a_loss(export: World, journal: [Rows], to_post: [Row]) -> Bool {
  strays = export.got.filter(got => {
    got.transfer != "" and export.sent.all(sent => sent.transfer != got.transfer)
  })

  fresh = entries_in(to_post).map(entry => entry[0]).filter(row => cell(row, "reverses") == "")
  journal
    .map(entry => entry[0])
    .filter(lost => cell(lost, "reason") == "write_off")
    .filter(lost => to_post.any(row => cell(row, "reverses") == cell(lost, "entry")))
    .any(lost => fresh.any(row => {
      ["from_transfer", "sku"].all(name => cell(row, name) == cell(lost, name))
        and strays.any(got => got.id == cell(row, "receipt") and not is_after(got.at, lost))
    }))
}

// The mornings

// Time passes, and some receipts and dispatches are corrected or removed.
fn World.overnight(edit self, edit rng: Rng) {
  @as_of += rng.below(8)
  @got.retain(_ => rng.below(12) > 0)
  for edit got in @got {
    if rng.below(4) == 0 { got.quantity = rng.below(5) }
  }

  for edit sent in @sent {
    if rng.below(4) == 0 { sent.quantity = rng.below(6) }
  }
}

// All of this route's transfers are moved to another, which takes its place.
fn World.rename(edit self, route: Str) {
  for edit visit in @visits {
    if visit.route == route { visit.route += "b" }
  }

  for edit sent in @sent {
    if sent.route == route { sent.route += "b" }
  }
}

// This route gives way to a later trip, whose transfers have the same numbers.
fn World.repeat(edit self, route: Str, hours: Int) {
  transfers = @sent.filter(sent => sent.route == route).map(sent => sent.transfer)
  for edit visit in @visits {
    if visit.route != route { continue }
    visit.due += hours
    visit.arrived = visit.arrived.map(at => at + hours)
  }

  for edit sent in @sent {
    if sent.route == route { sent.at += hours }
  }

  for edit got in @got {
    if not transfers.has(got.transfer) { continue }
    got.id += "b"
    got.at += hours
  }

  @rename(route)
}

// Some routes are left out with their dispatches, and usually with the receipts that name them.
fn World.trimmed(self, edit rng: Rng) -> World {
  keeps_receipts = rng.below(3) == 0
  gone = Set.of(@visits.map(visit => visit.route)).keys().filter(_ => rng.below(3) == 0)
  transfers = @sent.filter(sent => gone.has(sent.route)).map(sent => sent.transfer)
  World {
    ..self,
    visits: @visits.filter(visit => not gone.has(visit.route)),
    sent: @sent.filter(sent => not gone.has(sent.route)),
    got: @got.filter(got => keeps_receipts or not transfers.has(got.transfer)),
  }
}

fn with_new_costs(take files: Files, edit rng: Rng) -> Files {
  products = ["red,shirt", "blue,shirt", "oil,", "rice,"].map(product => {
    "{product},{rng.below(2)}.{rng.below(3)}{rng.below(3)}\n"
  })

  Files { ..files, products: "sku,family,unit_cost\n{products.join("")}" }
}

// `journal` is the model's, and `posted` is the program's.
type Books { journal: List<Row> = [], posted: Text }

fn Books.new(world: World) -> Books {
  Books { posted: contents(reports_for(world), "entries.csv").lines()[0] }
}

type Morning = all_compared | some_left | refused_reuse | refused_reversal

fn Books.check_morning(edit self, export: World, edit rng: Rng) -> Morning {
  files = with_new_costs(export.files(), edit rng)
  (world, earlier) = (without_later_rows(export), entries_in(@journal))
  (plain, left_standing) = (reports_for(export, files), left_standing_in(world, earlier))
  if not left_standing.is_empty() and uses_twice(world, earlier, left_standing, plain) {
    expect reports_for(export, files, @posted) fails Mistake { file: "posted.csv", .. }
    return :refused_reuse
  }

  today = entries_in(rows(plain, "entries.csv"))
  expected = still_to_post(earlier, today, left_standing, hour(export.as_of))
  if undoes_a_loss(world, earlier, expected) {
    expect reports_for(export, files, @posted) fails Mistake { file: "posted.csv", .. }
    return :refused_reversal
  }

  written = reports_for(export, files, @posted)
  for report in plain[1..] { expect contents(written, report.name) == report.contents }

  expect rows(written, "entries.csv") == expected
  @journal += expected
  expect rows(written, "journal.csv") == @journal
  compared = @journal.filter(row => {
    not left_standing.has(cell(row, "entry")) and not left_standing.has(cell(row, "reverses"))
  })

  check_books(world, compared, written)

  @posted = contents(written, "journal.csv")
  expect contents(reports_for(export, files, @posted), "journal.csv") == @posted
  if left_standing.is_empty() { :all_compared } else { :some_left }
}

// Checks each morning, and returns the last one's journal.
fn check_mornings(take first: World, seed: u64) -> List<Row> {
  var world = first, rng = random.new(seed)
  var books = Books.new(world)
  for _ in 0..4 {
    world.overnight(edit rng)
    expect books.check_morning(world, edit rng) is :all_compared | :refused_reversal
  }

  books.journal
}

test "each morning posts what the model does, and the journal balances the books" (seed: u64) {
  _ = check_mornings(each(World.new(seed), World.with_mixed_up_numbers(seed)), seed)
}

test "those mornings reverse plenty of every kind of entry" {
  var counts = Map<Text, Int>()
  for seed in 0..50 {
    for row in check_mornings(World.new(u64(seed)), u64(seed)) {
      if cell(row, "reverses") != "" { counts.increment(cell(row, "reason")) }
    }
  }

  expect counts.size == 4 and counts.all((_, count) => count >= 20)
}

fn check_trimmed_mornings(take first: World, seed: u64) -> List<Morning> {
  var world = first, rng = random.new(seed), mornings = List<Morning>()
  var books = Books.new(world)
  for _ in 0..4 {
    world.overnight(edit rng)
    world.rename("R{rng.below(6)}")
    world.repeat("R{rng.below(6)}", hours: max(world.as_of - rng.below(24), 0))
    export = world.trimmed(edit rng)
    mornings.push(books.check_morning(export, edit rng))
  }

  mornings
}

test "mornings match the model while routes leave, come back, and are renamed or repeated" (
  seed: u64,
) {
  _ = check_trimmed_mornings(each(World.new(seed), World.with_mixed_up_numbers(seed)), seed)
}

test "plenty of those mornings leave entries standing, and plenty are refused" {
  var mornings = List<Morning>()
  for seed in 0..50 {
    mornings += check_trimmed_mornings(World.with_mixed_up_numbers(u64(seed)), u64(seed))
  }

  for kind in Morning.all { expect mornings.count(morning => morning == kind) >= 20 }
}

// Ids with odd characters

const id_columns: List<Text> = ["sku", "route", "site", "transfer", "from", "to", "receipt"]

fn with_odd_ids(files: Files, before: Str, after: Str) -> Files {
  texts = [files.products, files.routes, files.dispatches, files.receipts].map(text => {
    var out = csv.Writer.for_programs(','), reader = csv.named_reader(text, ',')
    out.write_row(reader.names)
    while reader.next() {
      for at, id in reader.row {
        is_id = id != "" and id_columns.has(reader.names[at])
        out.write_cell(if is_id { "{before}{id}{after}" } else { id })
      }

      out.end_row()
    }

    out.take_text()
  })

  Files { products: texts[0], routes: texts[1], dispatches: texts[2], receipts: texts[3] }
}

const odd_characters = "'''==-+@,;\"\t\r\n 0ñ\u{0}\u{a0}\u{feff}\u{ff1d}".char_list()

fn odd_text(edit rng: Rng) -> Text {
  List.filled_by(rng.below(4), _ => "{odd_characters[rng.below(odd_characters.size)]}").join("")
}

test "running again posts nothing, whatever characters the ids have" (seed: u64, other: Text) {
  var rng = random.new(seed)
  world = World { ..World.new(seed), as_of: 99 }
  (before, after) = (odd_text(edit rng), odd_text(edit rng))
  files = with_odd_ids(world.files(), each(before, other), after)

  first = contents(reports_for(world, files), "entries.csv")
  posted = contents(reports_for(world, files, first.lines()[0]), "journal.csv")
  expect rows(reports_for(world, files, first), "entries.csv").is_empty()
  expect contents(reports_for(world, files, posted), "journal.csv") == posted
}
