// Reads the file that `--posted` names, and refuses what the program couldn't have written.
import csv
import ./csv_rows { Mistake, each_row }
import ./entries { Account, Book, Entry, Movement, Reason }
import ./freight { Id, Pesos, Quantity }
import ./journal { Journal, Number, Stamp }

// `lines` has the line on which each of the journal's postings starts.
pub data JournalFile { name: Text, journal: Journal, lines: List<Int> }

data Cells {
  entry: Number,
  reason: Id,
  route: Id,
  receipt: Id?,
  sku: Id,
  quantity: Quantity,
  value: Pesos,
  from_account: Book,
  from_site: Id,
  from_transfer: Id?,
  to_account: Book,
  to_site: Id,
  to_transfer: Id?,
  reverses: Number?,
  as_of: Stamp?,
}

Cells is csv.Csv

type Row { cells: Cells, line: Int }

pub fn JournalFile.parse(name: Str, text: Str) -> JournalFile {
  optional: [Str; 2] = ["reverses", "as_of"]
  options = csv.RecordOptions { allow_missing: optional, unescape_formulas: true }
  var rows = List<Row>()
  each_row<Cells>(name, text, (cells, line) => rows.push(Row { cells, line }), options)

  var file = JournalFile { name, journal: Journal.new(), lines: [] }
  for group in rows.chunks_by(row => row.cells.entry) { file.add(group[0], file.entry_of(group)) }

  file
}

fn JournalFile.mistake(self, line: Int, message: Str) -> Mistake {
  Mistake { file: @name, line, message }
}

fn JournalFile.out_of_order(self, row: Row, previous: Int) -> Mistake {
  @mistake(row.line, "entry numbers have to rise, but {row.cells.entry} follows {previous}")
}

// Adds the entry that starts at this row.
fn JournalFile.add(edit self, row: Row, take entry: Entry) {
  (number, previous) = (row.cells.entry, @journal.last_number())
  if number <= previous { fail @out_of_order(row, previous) }

  if row.cells.reverses is some(original) {
    at = @find_reversed(original, entry, row.line)
    @journal.reverse(number, at, entry.quantity, row.cells.as_of)
  } else if entry.fits_reason() {
    @journal.post(number, entry, row.cells.as_of)
  } else {
    fail @mistake(row.line, "the accounts or products don't fit a {row.cells.reason}")
  }

  @lines.push(row.line)
}

// The position of the posting with this number, if `reversal` may take its units.
fn JournalFile.find_reversed(self, number: Number, reversal: Entry, line: Int) -> Size {
  postings = @journal.postings
  at = postings.partition_point(posting => posting.number < number)
  if postings.get(at)?.number != number {
    fail @mistake(line, "there's no earlier entry {number} to reverse")
  }

  if postings[at].reverses is not none {
    fail @mistake(line, "entry {number} is a reversal, so it can't be reversed")
  }

  if reversal != postings[at].entry.reversal(reversal.quantity) {
    fail @mistake(line, "this doesn't mirror entry {number}, at the cost that it was posted at")
  }

  standing = @journal.standing[at]
  if reversal.quantity > standing {
    fail @mistake(line, "entry {number} had {standing.with_noun("unit", "units")} left to reverse")
  }

  at
}

const reasons: List<Reason> = [
  :correction(:wrong_stop),
  :correction(:wrong_variant),
  :correction(:wrong_transfer),
  :write_off,
]

// The entry that's made by neighboring rows with the same number.
fn JournalFile.entry_of(self, rows: [Row]) -> Entry {
  Row { cells, line } = rows[0]
  reason = reasons.first_where(known => known.name() == cells.reason)
    else fail @mistake(line, "{cells.reason} isn't a reason for an entry")
  if (cells.receipt is none) != (reason is :write_off) {
    fail @mistake(line, "a correction has a receipt, and a write-off has none")
  }

  size = if reason is :correction(:wrong_variant) { 2 } else { 1 }
  if rows.size < size {
    fail @mistake(line, "this is half of a variant, which takes two rows")
  }

  if rows.size > size { fail @out_of_order(rows[size], cells.entry) }
  if rows is [_, second] and not are_one_entry(cells, second.cells) {
    fail @mistake(second.line, "this isn't the other half of the variant on line {line}")
  }

  Entry {
    reason,
    route: cells.route,
    receipt: cells.receipt,
    quantity: cells.quantity,
    movements: rows.map(row => @movement_of(row)),
  }
}

fn are_one_entry(a: Cells, b: Cells) -> Bool {
  (a.reason, a.route, a.receipt, a.quantity, a.reverses, a.as_of)
    == (b.reason, b.route, b.receipt, b.quantity, b.reverses, b.as_of)
}

fn JournalFile.movement_of(self, row: Row) -> Movement {
  Row { cells, line } = row
  if cells.quantity == 0 { fail @mistake(line, "quantity can't be 0") }
  if cells.value < 0 { fail @mistake(line, "value can't be negative") }
  if cells.value.units % cells.quantity != 0 {
    fail @mistake(line, "value isn't a whole number of centavos for each unit")
  }

  Movement {
    sku: cells.sku,
    unit_cost: Pesos.units(cells.value.units / cells.quantity),
    from: Account {
      book: cells.from_account,
      site: cells.from_site,
      transfer: cells.from_transfer,
    },
    to: Account { book: cells.to_account, site: cells.to_site, transfer: cells.to_transfer },
  }
}
