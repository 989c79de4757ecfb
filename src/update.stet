// Posts one run's changes to the journal that it was given.
import ./books { as_booked, as_reported, posted }
import ./csv_rows { Mistake }
import ./entries { Account, Goods, Source }
import ./freight { Line, Receipt, Route }
import ./journal { Journal, Posting, Stamp, moves_what_is_wanted }
import ./journal_file { JournalFile }
import ./ledger { Ledger, used }
import ./trimming {
  Export, are_all_left_standing, find_left_standing, is_dispatched, is_on, predates_its_rows,
}

// What a run decided.
pub type Update {
  pub readonly journal: Journal,  // The postings that were given, and then the new ones.
  pub readonly first_new: Size,
  pub readonly left_standing: List<Size>,  // Positions among the postings that were given.
}

pub fn Update.to_post(self) -> [Posting] { @journal.postings[@first_new..] }

// Adds whatever is still to post, for the books to agree with the ledger. `routes` are those of the
// export, and what was posted for a route that has left it stays as it is.
pub fn Update.new(
  take file: JournalFile,
  routes: [Frozen<Route>],
  ledger: Ledger,
  as_of: Stamp,
) -> Update {
  spec given = (old file).journal

  // The journal's entries together leave every account with the units that the reports say, plus
  // those of the entries that are left standing.
  claim every account: Account {
    every sku: Text {
      if succeeds {
        as_booked(ledger, account, sku)
            + result.journal.postings.sum(posting => posted(posting.entry, account, sku))
          == as_reported(ledger, account, sku)
            + result.left_standing.sum(at => given.moved_at(at, account, sku))
      }
    }
  }

  // An incomplete export undoes nothing.
  claim if not has_dispatches(given, routes, ledger.lines) { fails }

  // Just the entries of routes that have left are left standing, and none of them loses a unit.
  claim if succeeds {
    are_all_left_standing(result.left_standing, given, routes, ledger.lines)
  }

  claim if succeeds {
    every at in result.left_standing { result.journal.standing[at] == given.standing[at] }
  }

  // Goods that were dispatched after an entry was posted never undo it once its route has left.
  claim every at, posting in given.postings {
    if succeeds and not is_on(posting.entry, routes) and predates_its_rows(posting, ledger.lines) {
      result.journal.standing[at] == given.standing[at]
    }
  }

  // Every entry that was given is kept, and just the others are to post.
  claim if succeeds {
    result.journal.postings.first_items(given.postings.size) == given.postings
      and result.first_new == given.postings.size
  }

  // No unit on a receipt is used both by the ledger and by an entry that's left standing.
  claim if succeeds { uses_no_unit_twice(result.left_standing, given, ledger) }

  // A write-off is never reversed in favor of a receipt that was already entered when it was
  // posted, and that names a transfer outside the export.
  claim if succeeds {
    keeps_losses(result.journal, given.postings.size, ledger.receipts)
  }

  var journal = take file.journal
  first_new = journal.postings.size
  {
    export = Export.new(routes, ledger.lines)
    refuse_incomplete_export(journal, export)
    left_standing = find_left_standing(journal, export)
    check_receipts(journal, left_standing, ledger)
    wanted = entries.of(ledger)
    journal.bring_up_to(wanted, left_standing, as_of) catch _ {
      fail Refusal {
        at: first_new - 1,
        message: "there aren't enough entry numbers after this one",
      }
    }

    check_reversals(journal, first_new, ledger.receipts)
    prove every account: Account {
      every sku: Text {
        journal.postings.sum(posting => posted(posting.entry, account, sku))
          == wanted.sum(entry => posted(entry, account, sku))
            + left_standing.sum(at => given.moved_at(at, account, sku))
      }
    } by {
      moves_what_is_wanted(journal, wanted, left_standing, account, sku)
    }

    Update { journal, first_new, left_standing }
  } catch refusal {
    fail Mistake { file: file.name, line: file.lines[refusal.at], message: refusal.message }
  }
}

// Why a run is refused. `at` is the position of the posting that it's about.
data Refusal { at: Size, message: Text }

// Each entry with units standing on one of these routes has a dispatched row.
spec fn has_dispatches(journal: Journal, routes: [Frozen<Route>], dispatched: [Line]) -> Bool {
  every at, posting in journal.postings {
    if journal.standing[at] > 0 and is_on(posting.entry, routes) {
      is_dispatched(posting.entry, dispatched)
    }
  }
}

// If a route is in the export without one of its dispatches, true losses would be reversed.
fn refuse_incomplete_export(journal: Journal, export: Export) {
  claim succeeds == has_dispatches(journal, export.routes, export.dispatched)

  for at, posting in journal.postings {
    entry = posting.entry
    if journal.standing[at] > 0
        and export.has_route(entry)
        and export.first_dispatch(entry) is none {
      fail Refusal {
        at,
        message: "entry {posting.number} still stands, but its transfer has no dispatched row for "
          + "{entry.goods().1} up to --as-of (keep a cancelled dispatch with a quantity of 0)",
      }
    }
  }
}

spec fn uses_no_unit_twice(positions: [Size], journal: Journal, ledger: Ledger) -> Bool {
  every index, receipt in ledger.receipts {
    today = used(ledger.matches, index)
    account = Account { book: :transit, site: receipt.site, transfer: receipt.transfer }
    source = Source { receipt: receipt.id, sku: receipt.product.sku, account }
    today == 0 or today + taken_from(source, positions, journal) <= receipt.quantity
  }
}

spec fn taken_from(source: Source, positions: [Size], journal: Journal) -> Int {
  positions.sum(at => {
    if journal.postings.get(at) is some(posting)
        and posting.entry.movements.last() is some(last)
        and posting.entry.receipt == source.receipt
        and last.sku == source.sku
        and last.to == source.account {
      journal.standing[at]
    } else {
      0
    }
  })
}

// A receipt that stays behind when its route leaves could explain a second shortage.
fn check_receipts(journal: Journal, left_standing: [Size], ledger: Ledger) {
  claim succeeds == uses_no_unit_twice(left_standing, journal, ledger)

  if left_standing.is_empty() { return }

  postings = journal.postings
  var taken = Map<Source, Int>()
  for index, at in left_standing {
    invariant every source: Source {
      (taken.get(source) else 0) == taken_from(source, left_standing[..index], journal)
    }

    taken.get_or_insert(postings[at].entry.source(), 0) += journal.standing[at]
  }

  for index, receipt in ledger.receipts {
    (source, unused) = (Source.of(receipt), ledger.surpluses[index])
    if unused == receipt.quantity or (taken.get(source) else 0) <= unused { continue }

    at = left_standing.first_where(left => postings[left].entry.source() == source)
      else panic("some entry took those units")
    fail Refusal {
      at,
      message: "entry {postings[at].number} has used units of {source.sku} on receipt {receipt.id} at "
        + "{receipt.site}, which would be used again (put route {postings[at].entry.route} back in "
        + "the export, or take out the receipt's row if no other route needs it)",
    }
  }
}

spec fn keeps_losses(journal: Journal, first_new: Size, receipts: [Receipt]) -> Bool {
  added = journal.postings[first_new..]
  every reversal in added {
    if reversal.reverses is some(at) { not is_undone(journal.postings[at], added, receipts) }
  }
}

// It's a write-off, and its goods are corrected from a stray receipt that was already entered.
spec fn is_undone(loss: Posting, added: [Posting], receipts: [Receipt]) -> Bool {
  lost = loss.entry.movements.first() else return false
  loss.entry.reason is :write_off and any receipt in receipts {
    is_stray(receipt)
      and (loss.as_of is not some(made) or receipt.received_at <= made.moment)
      and any posting in added { corrects(posting, (lost.from.transfer, lost.sku), receipt) }
  }
}

// It names a transfer that has no dispatched row.
spec fn is_stray(receipt: Receipt) -> Bool {
  receipt.transfer is not none and receipt.route is none
}

spec fn corrects(posting: Posting, goods: Goods, receipt: Receipt) -> Bool {
  short = posting.entry.movements.first() else return false
  booked = posting.entry.movements.last() else return false
  posting.reverses is none
    and (short.from.transfer, short.sku) == goods
    and posting.entry.receipt == receipt.id
    and booked.sku == receipt.product.sku
    and booked.to == Account { book: :transit, site: receipt.site, transfer: receipt.transfer }
}

// Once a transfer's route has left, the units that it received look like a surplus. No entry has
// used them, so the only sign is that a receipt which was there all along now explains a loss.
fn check_reversals(journal: Journal, first_new: Size, receipts: [Receipt]) {
  require first_new <= journal.postings.size
  claim succeeds == keeps_losses(journal, first_new, receipts)

  added = journal.postings[first_new..]
  strays = strays_used(added, receipts)
  for reversal in added {
    at = reversal.reverses else continue
    loss = journal.postings[at]
    if loss.entry.reason is not :write_off { continue }
    rows = strays.get(loss.entry.goods()) else continue
    row = rows.first_where(r => not loss.is_before(receipts[r].received_at)) else continue
    fail Refusal { at, message: undone_message(loss, receipts[row]) }
  }
}

// The positions of the stray receipts that these postings correct each transfer's goods from.
fn strays_used(postings: [Posting], receipts: [Receipt]) -> Map<Goods, List<Size>> {
  claim are_strays_used(result, postings, receipts)

  strays = strays_by_source(receipts)
  var taken = Map<Goods, List<Size>>()
  for index, posting in postings {
    invariant are_strays_used(taken, postings[..index], receipts)

    if posting.reverses is none and strays.get(posting.entry.source()) is some(rows) {
      taken.get_or_insert(posting.entry.goods(), []).extend(rows)
    }
  }

  taken
}

spec fn are_strays_used(
  taken: Map<Goods, List<Size>>,
  postings: [Posting],
  receipts: [Receipt],
) -> Bool {
  every goods: Goods {
    every row, receipt in receipts {
      (taken.get(goods) is some(rows) and rows.has(row))
        == (is_stray(receipt) and any posting in postings { corrects(posting, goods, receipt) })
    }
  }
}

fn strays_by_source(receipts: [Receipt]) -> Map<Source, List<Size>> {
  claim every source: Source {
    every row, receipt in receipts {
      (result.get(source) is some(rows) and rows.has(row))
        == (is_stray(receipt) and Source.of(receipt) == source)
    }
  }

  var strays = Map<Source, List<Size>>()
  for at, receipt in receipts {
    invariant every source: Source {
      every row, got in receipts {
        (strays.get(source) is some(rows) and rows.has(row))
          == (row < at and is_stray(got) and Source.of(got) == source)
      }
    }

    if receipt.transfer is not none and receipt.route is none {
      strays.get_or_insert(Source.of(receipt), []).push(at)
    }
  }

  strays
}

fn undone_message(loss: Posting, stray: Receipt) -> Text {
  transfer = stray.transfer else panic("a stray receipt names a transfer")
  "entry {loss.number} wrote off {loss.entry.movements[0].sku}, and would be reversed in favor of "
    + "receipt {stray.id} at {stray.site}, whose transfer {transfer} has no dispatched row up to "
    + "--as-of (put that transfer's route back in the export, or correct the number if it's "
    + "mistyped)"
}
