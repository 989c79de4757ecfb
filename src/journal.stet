// All that's been posted, and what has to be added to bring it up to date.
import time
import ./entries { Entry, Kind }
import ./freight { Quantity }

pub type Number = Int where it >= 1

// An `--as-of`, along with how it was typed.
pub data Stamp { typed: Text, moment: Moment }

pub Stamp is Shown {
  fn text(self) -> Text { @typed }
}

pub Stamp is FromText {
  misfit = "has to be a time, such as 2027-06-04T08:00:00Z"

  fn read(text: Str) -> Stamp? { Stamp { typed: text, moment: try time.parse(text) } }
}

// `reverses` is a position among the journal's postings.
pub data Posting { number: Number, entry: Entry, reverses: Size?, as_of: Stamp? }

pub type Journal {
  pub readonly postings: List<Posting>,
  pub readonly standing: List<Quantity>,  // What can still be reversed of each posting.
}

pub fn Journal.new() -> Journal { Journal { postings: [], standing: [] } }

pub fn Journal.last_number(self) -> Int { @postings.last()?.number else 0 }

// The latest `as_of` of any posting.
pub fn Journal.latest(self) -> Stamp? {
  @postings.filter_map(posting => posting.as_of).max_by(as_of => as_of.moment)
}

pub fn Journal.post(edit self, number: Number, take entry: Entry, as_of: Stamp?) {
  require number > @last_number(), entry.quantity > 0

  @standing.push(entry.quantity)
  @postings.push(Posting { number, entry, reverses: none, as_of })
}

// Takes units back from the posting at position `at`, at the cost that they were posted at.
pub fn Journal.reverse(edit self, number: Number, at: Size, quantity: Quantity, as_of: Stamp?) {
  require number > @last_number(), at < @standing.size, 0 < quantity <= @standing[at]

  entry = @postings[at].entry.reversal(quantity)
  @standing[at] -= quantity
  @standing.push(0)
  @postings.push(Posting { number, entry, reverses: at, as_of })
}

pub data OutOfNumbers {}

fn Journal.next_number(self) -> Number { @last_number().checked_add(1) else fail OutOfNumbers {} }

// Adds the reversals, and then the entries, that leave just the units of `wanted` standing.
pub fn Journal.bring_up_to(edit self, wanted: [Entry], as_of: Stamp) {
  var lacking = units_by_kind(wanted)
  @reverse_excess(edit lacking, as_of)
  @post_lacking(wanted, edit lacking, as_of)
}

type Tally = Map<Kind, Int>

fn units_by_kind(entries: [Entry]) -> Tally {
  var units = Tally()
  for entry in entries { units.get_or_insert(entry.kind(), 0) += entry.quantity }

  units
}

// Takes up to `limit` units of one kind off the tally, and returns how many that was.
fn draw(edit tally: Tally, kind: Kind, limit: Quantity) -> Quantity {
  edit left = tally.get(kind) else return 0
  drawn = min(left, limit)
  left -= drawn
  drawn
}

// The oldest postings keep the units that are still wanted, so it's the newest that are reversed.
fn Journal.reverse_excess(edit self, edit lacking: Tally, as_of: Stamp) {
  count = @postings.size
  for at in 0..count {
    excess = @standing[at] - draw(edit lacking, @postings[at].entry.kind(), @standing[at])
    if excess > 0 { @reverse(@next_number(), at, excess, as_of) }
  }
}

fn Journal.post_lacking(edit self, wanted: [Entry], edit lacking: Tally, as_of: Stamp) {
  for entry in wanted {
    quantity = draw(edit lacking, entry.kind(), entry.quantity)
    if quantity > 0 { @post(@next_number(), Entry { ..entry, quantity }, as_of) }
  }
}
