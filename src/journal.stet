// All that's been posted, and what has to be added to bring it up to date.
import time
import ./books { centavos, mirrors, per_unit, posted, unit_centavos }
import ./entries { Account, Entry, Likeness }
import ./freight { Quantity }
import ./sums { weighed_sums_agree }

pub type Number = Int where it >= 1

// An `--as-of`, along with how it was typed.
pub data Stamp { typed: Text, moment: Moment }

pub Stamp is Shown {
  fn text(self) -> Text { @typed }
}

pub Stamp is FromText {
  misfit = "has to be a time, such as 2027-06-04T08:00:00Z"

  fn read(text: Str) -> Stamp? { Stamp { typed: text, moment: try time.parse(text) } }
}

// `reverses` is a position among the journal's postings.
pub data Posting { number: Number, entry: Entry, reverses: Size?, as_of: Stamp? }

// Whether it's known to have been posted before this time.
pub fn Posting.is_before(self, moment: Moment) -> Bool {
  @as_of is some(made) and made.moment < moment
}

pub type Journal {
  pub readonly postings: List<Posting>,
  pub readonly standing: List<Quantity>,  // What can still be reversed of each posting.
}
  claim @standing.size == @postings.size
  // No entry is reversed by more than was posted, and a reversal is never reversed.
  claim every at, posting in @postings {
    @standing[at] + reversed(@postings, at)
      == if posting.reverses is none { posting.entry.quantity } else { 0 }
  }
  claim every posting in @postings {
    if posting.reverses is some(at) {
      at < @postings.size and mirrors(posting.entry, @postings[at].entry)
    }
  }
  // All of the postings together move just the units that stand.
  claim every account: Account {
    every sku: Text {
      @postings.sum(posting => posted(posting.entry, account, sku))
        == range_list(0, @postings.size).sum(at => moved_by(@postings, @standing, at, account, sku))
    }
  }

// What one posting's standing units add to a balance.
spec fn moved_by(
  postings: [Posting],
  standing: [Quantity],
  at: Int,
  account: Account,
  sku: Str,
) -> Int {
  posting = postings.get(at) else return 0
  per_unit(posting.entry.likeness(), account, sku) * (standing.get(at) else 0)
}

pub spec fn Journal.moved_at(self, at: Int, account: Account, sku: Str) -> Int {
  moved_by(@postings, @standing, at, account, sku)
}

spec fn reversed(postings: [Posting], at: Int) -> Int {
  postings.sum(posting => if posting.reverses is some(from) and from == at {
    posting.entry.quantity
  } else {
    0
  })
}

// The units of one likeness that stand, among the first `count` postings.
spec fn Journal.standing_of(self, likeness: Likeness, count: Int) -> Int {
  range_list(0, count).sum(at => standing_at(@postings, @standing, at, likeness))
}

spec fn standing_at(postings: [Posting], standing: [Quantity], at: Int, likeness: Likeness) -> Int {
  posting = postings.get(at) else return 0
  if posting.entry.likeness() == likeness { standing.get(at) else 0 } else { 0 }
}

spec fn units_of(entries: [Entry], likeness: Likeness) -> Int {
  entries.sum(entry => if entry.likeness() == likeness { entry.quantity } else { 0 })
}

// The same, among the postings at these positions.
spec fn Journal.standing_among(self, likeness: Likeness, positions: [Size]) -> Int {
  positions.sum(at => standing_at(@postings, @standing, at, likeness))
}

// Just the wanted units stand, apart from the postings that are left standing.
pub spec fn Journal.is_up_to(self, wanted: [Entry], left_standing: [Size]) -> Bool {
  every likeness: Likeness {
    @reversible(likeness, left_standing) == units_of(wanted, likeness)
  }
}

spec fn Journal.reversible(self, likeness: Likeness, left_standing: [Size]) -> Int {
  @standing_of(likeness, @postings.size) - @standing_among(likeness, left_standing)
}

// These are positions of postings, in order and with no repeats.
pub spec fn Journal.has_positions(self, positions: [Size]) -> Bool {
  every j, at in positions {
    at < @postings.size and every i in 0..j { positions[i] < at }
  }
}

// Once an entry is wholly reversed, it leaves no centavo in any account.
pub proof fn nothing_is_left(journal: Journal, at: Size, account: Account, sku: Str) {
  require at < journal.postings.size
  require reversed(journal.postings, at) == journal.postings[at].entry.quantity
  claim centavos(journal.postings[at].entry, account, sku)
      + journal.postings.sum(p => if p.reverses == at {
        centavos(p.entry, account, sku)
      } else {
        0
      })
    == 0

  spec entry = journal.postings[at].entry
  prove every p in journal.postings {
    if p.reverses == at {
      unit_centavos(p.entry, account, sku) == -unit_centavos(entry, account, sku)
    }
  }

  sum_scaled(
    journal.postings,
    -unit_centavos(entry, account, sku),
    p => if p.reverses == at { p.entry.quantity } else { 0 },
    p => if p.reverses == at { centavos(p.entry, account, sku) } else { 0 },
  )
}

pub fn Journal.new() -> Journal { Journal { postings: [], standing: [] } }

pub fn Journal.last_number(self) -> Int { @postings.last()?.number else 0 }

// The latest `as_of` of any posting.
pub fn Journal.latest(self) -> Stamp? {
  claim every posting in @postings {
    if posting.as_of is some(made) { result is some(latest) and made.moment <= latest.moment }
  }

  claim if result is not none {
    any posting in @postings { posting.as_of == result }
  }

  @postings.filter_map(posting => posting.as_of).max_by(as_of => as_of.moment)
}

pub fn Journal.post(edit self, number: Number, take entry: Entry, as_of: Stamp?) {
  require number > @last_number(), entry.quantity > 0
  claim @postings == old @postings + [Posting { number, entry: old entry, reverses: none, as_of }]
  claim every likeness: Likeness {
    @standing_of(likeness, @postings.size)
      == (old self).standing_of(likeness, old @postings.size)
        + if (old entry).likeness() == likeness { (old entry).quantity } else { 0 }
  }

  prove every account: Account {
    every sku: Text {
      posted(entry, account, sku) == per_unit(entry.likeness(), account, sku) * entry.quantity
    }
  } by {
    books.posted_by_likeness(entry, account, sku)
  }

  @standing.push(entry.quantity)
  @postings.push(Posting { number, entry, reverses: none, as_of })
}

// Takes units back from the posting at position `at`, at the cost that they were posted at.
pub fn Journal.reverse(edit self, number: Number, at: Size, quantity: Quantity, as_of: Stamp?) {
  require number > @last_number(), at < @standing.size, 0 < quantity <= @standing[at]
  claim @postings.first_items(old @postings.size) == old @postings
  claim every other, units in old @standing { other == at or @standing[other] == units }
  claim every likeness: Likeness {
    @standing_of(likeness, @postings.size)
      == (old self).standing_of(likeness, old @postings.size)
        - if (old @postings)[at].entry.likeness() == likeness { quantity } else { 0 }
  }

  entry = @postings[at].entry.reversal(quantity)
  prove every account: Account {
    every sku: Text {
      posted(entry, account, sku)
        == -per_unit(@postings[at].entry.likeness(), account, sku) * quantity
    }
  } by {
    books.posted_by_likeness(entry, account, sku)
    books.mirror_undoes(entry, @postings[at].entry, account, sku)
  }

  @standing[at] -= quantity
  @standing.push(0)
  @postings.push(Posting { number, entry, reverses: at, as_of })

  spec earlier = range_list(0, old @postings.size)
  prove every account: Account {
    every sku: Text {
      earlier.sum(i => moved_by(@postings, @standing, i, account, sku))
        == earlier.sum(i => moved_by(old @postings, old @standing, i, account, sku))
          - per_unit(@postings[at].entry.likeness(), account, sku) * quantity
    }
  } by {
    sum_differs_at(
      earlier,
      at,
      i => moved_by(@postings, @standing, i, account, sku),
      i => moved_by(old @postings, old @standing, i, account, sku),
    )
  }

  prove every likeness: Likeness {
    earlier.sum(i => standing_at(@postings, @standing, i, likeness))
      == earlier.sum(i => standing_at(old @postings, old @standing, i, likeness))
        - if @postings[at].entry.likeness() == likeness { quantity } else { 0 }
  } by {
    sum_differs_at(
      earlier,
      at,
      i => standing_at(@postings, @standing, i, likeness),
      i => standing_at(old @postings, old @standing, i, likeness),
    )
  }
}

pub data OutOfNumbers {}

fn Journal.next_number(self) -> Number { @last_number().checked_add(1) else fail OutOfNumbers {} }

// Adds the reversals, and then the entries, that leave just the units of `wanted` standing. The
// postings at the `left_standing` positions play no part, and stand as well.
pub fn Journal.bring_up_to(edit self, wanted: [Entry], left_standing: [Size], as_of: Stamp) {
  proved require @has_positions(left_standing)
  claim if succeeds { @is_up_to(wanted, left_standing) }
  claim every at in left_standing { @standing[at] == (old @standing)[at] }

  // Doing it again adds nothing, and what was posted is never changed.
  claim if (old self).is_up_to(wanted, left_standing) { succeeds and @postings == old @postings }
  claim @postings.first_items(old @postings.size) == old @postings

  // Nothing is reversed unless too many alike units stand.
  claim every at, posting in old @postings {
    likeness = posting.entry.likeness()
    if (old self).reversible(likeness, left_standing) <= units_of(wanted, likeness) {
      @standing[at] == (old @standing)[at]
    }
  }

  var lacking = units_by_likeness(wanted)
  @reverse_excess(edit lacking, left_standing, as_of)
  @post_lacking(wanted, edit lacking, as_of)
}

// A journal that's up to date leaves each account with the units that the wanted entries and the
// postings that are left standing would.
pub proof fn moves_what_is_wanted(
  journal: Journal,
  wanted: [Entry],
  left_standing: [Size],
  account: Account,
  sku: Str,
) {
  require journal.has_positions(left_standing), journal.is_up_to(wanted, left_standing)
  claim journal.postings.sum(posting => posted(posting.entry, account, sku))
    == wanted.sum(entry => posted(entry, account, sku))
      + left_standing.sum(at => journal.moved_at(at, account, sku))

  prove every entry in wanted {
    posted(entry, account, sku) == per_unit(entry.likeness(), account, sku) * entry.quantity
  } by {
    books.posted_by_likeness(entry, account, sku)
  }

  spec held =
    left_standing.map(at => (journal.postings[at].entry.likeness(), Int(journal.standing[at])))
  prove held.sum(((likeness, units)) => per_unit(likeness, account, sku) * units)
    == left_standing.sum(at => journal.moved_at(at, account, sku))
  weighed_sums_agree(
    range_list(0, journal.postings.size)
      .map(at => (journal.postings[at].entry.likeness(), Int(journal.standing[at]))),
    wanted.map(entry => (entry.likeness(), Int(entry.quantity))) + held,
    likeness => per_unit(likeness, account, sku),
  )
}

type Units = Int where it >= 0
type Tally = Map<Likeness, Units>

spec fn tallied(tally: Tally, likeness: Likeness) -> Int { tally.get(likeness) else 0 }

fn units_by_likeness(entries: [Entry]) -> Tally {
  claim every likeness: Likeness { tallied(result, likeness) == units_of(entries, likeness) }

  var units = Tally()
  for index, entry in entries {
    invariant every likeness: Likeness {
      tallied(units, likeness) == units_of(entries[..index], likeness)
    }

    units.get_or_insert(entry.likeness(), 0) += entry.quantity
  }

  units
}

// Takes up to `limit` units of one likeness off the tally, and returns how many that was.
fn draw(edit tally: Tally, likeness: Likeness, limit: Quantity) -> Quantity {
  claim result == min(tallied(old tally, likeness), limit)
  claim every other: Likeness {
    tallied(tally, other) == tallied(old tally, other) - if other == likeness { result } else { 0 }
  }

  edit left = tally.get(likeness) else return 0
  drawn = min(left, limit)
  left -= drawn
  drawn
}

// The oldest postings keep the units that are still wanted, so it's the newest that are reversed.
fn Journal.reverse_excess(edit self, edit lacking: Tally, left_standing: [Size], as_of: Stamp) {
  proved require @has_positions(left_standing)
  claim if succeeds {
    every likeness: Likeness {
      drawn = min((old self).reversible(likeness, left_standing), tallied(old lacking, likeness))
      @standing_of(likeness, @postings.size)
          == drawn + (old self).standing_among(likeness, left_standing)
        and tallied(lacking, likeness) == tallied(old lacking, likeness) - drawn
    }
  }

  spec has_no_excess = every likeness: Likeness {
    (old self).reversible(likeness, left_standing) <= tallied(old lacking, likeness)
  }

  claim if has_no_excess { succeeds and @postings == old @postings }
  claim @postings.first_items(old @postings.size) == old @postings
  claim every at in left_standing { @standing[at] == (old @standing)[at] }
  claim every at, posting in old @postings {
    likeness = posting.entry.likeness()
    if (old self).reversible(likeness, left_standing) <= tallied(old lacking, likeness) {
      @standing[at] == (old @standing)[at]
    }
  }

  count = @postings.size
  var passed = 0
  for at in 0..count {
    invariant @postings.first_items(count) == old @postings
    invariant every later in at..count { @standing[later] == (old @standing)[later] }
    invariant 0 <= passed <= left_standing.size
    invariant every index, position in left_standing { (index < passed) == (position < at) }
    invariant every position in left_standing { @standing[position] == (old @standing)[position] }
    invariant every likeness: Likeness {
      seen = (old self).standing_of(likeness, at)
        - (old self).standing_among(likeness, left_standing[..passed])
      drawn = min(seen, tallied(old lacking, likeness))
      @standing_of(likeness, @postings.size)
          == drawn + (old self).standing_of(likeness, count) - seen
        and tallied(lacking, likeness) == tallied(old lacking, likeness) - drawn
    }

    invariant if has_no_excess { @postings.size == count }

    if left_standing.get(passed) == at {
      passed += 1
      continue
    }

    proof rest_adds_units(old self, left_standing, @postings[at].entry.likeness(), at + 1, passed)
    excess = @standing[at] - draw(edit lacking, @postings[at].entry.likeness(), @standing[at])
    if excess > 0 { @reverse(@next_number(), at, excess, as_of) }
  }
}

// The first `count` postings, of which `passed` are left standing, have no more to reverse than all
// do.
proof fn rest_adds_units(
  journal: Journal,
  left_standing: [Size],
  likeness: Likeness,
  count: Int,
  passed: Int,
) {
  require journal.has_positions(left_standing),
    0 <= count <= journal.postings.size,
    0 <= passed <= left_standing.size
  require every index, position in left_standing { (index < passed) == (position < count) }
  claim journal.standing_of(likeness, count)
      - journal.standing_among(likeness, left_standing[..passed])
    <= journal.reversible(likeness, left_standing)
  decreases journal.postings.size - count

  if count < journal.postings.size {
    rest_adds_units(
      journal,
      left_standing,
      likeness,
      count + 1,
      passed + if left_standing.get(passed) == count { 1 } else { 0 },
    )
  }
}

fn Journal.post_lacking(edit self, wanted: [Entry], edit lacking: Tally, as_of: Stamp) {
  proved require every likeness: Likeness {
    tallied(lacking, likeness) <= units_of(wanted, likeness)
  }

  claim if succeeds {
    every likeness: Likeness {
      @standing_of(likeness, @postings.size)
        == (old self).standing_of(likeness, old @postings.size) + tallied(old lacking, likeness)
    }
  }

  spec lacks_nothing = every likeness: Likeness { tallied(old lacking, likeness) == 0 }
  claim if lacks_nothing { succeeds and @postings == old @postings }
  claim @postings.first_items(old @postings.size) == old @postings

  for index, entry in wanted {
    invariant every likeness: Likeness {
      added = min(units_of(wanted[..index], likeness), tallied(old lacking, likeness))
      @standing_of(likeness, @postings.size)
          == (old self).standing_of(likeness, old @postings.size) + added
        and tallied(lacking, likeness) == tallied(old lacking, likeness) - added
    }

    quantity = draw(edit lacking, entry.likeness(), entry.quantity)
    if quantity > 0 { @post(@next_number(), Entry { ..entry, quantity }, as_of) }
  }
}
