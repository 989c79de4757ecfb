// The three kinds of run that are refused, because what they'd post could undo a true loss.
import ./entries { Account, Goods, Source }
import ./freight { Line, Receipt, Route }
import ./journal { Journal, Posting }
import ./ledger { Ledger, used }
import ./trimming { Export, is_dispatched, is_on }

// Why a run is refused. `at` is the position of the posting that it's about.
pub data Refusal { at: Size, message: Text }

// If a route is in the export without one of its dispatches, true losses would be reversed.
pub fn refuse_incomplete_export(journal: Journal, export: Export) {
  claim succeeds == has_dispatches(journal, export.routes, export.dispatched)

  for at, posting in journal.postings {
    entry = posting.entry
    if journal.standing[at] > 0
        and export.has_route(entry)
        and export.first_dispatch(entry) is none {
      fail Refusal {
        at,
        message: "entry {posting.number} still stands, but its transfer has no dispatched row for "
          + "{entry.goods().sku} up to --as-of (keep a cancelled dispatch with a quantity of 0)",
      }
    }
  }
}

// Each entry with units standing on one of these routes has a dispatched row.
pub spec fn has_dispatches(journal: Journal, routes: [Frozen<Route>], dispatched: [Line]) -> Bool {
  every at, posting in journal.postings {
    if journal.standing[at] > 0 and is_on(posting.entry, routes) {
      is_dispatched(posting.entry, dispatched)
    }
  }
}

// A receipt that stays behind when its route leaves could explain a second shortage.
pub fn refuse_reused_units(journal: Journal, left_standing: [Size], ledger: Ledger) {
  claim succeeds == uses_no_unit_twice(left_standing, journal, ledger)

  if left_standing.is_empty() { return }

  postings = journal.postings
  var taken = Map<Source, Int>()
  for index, at in left_standing {
    invariant every source: Source {
      (taken.get(source) else 0) == taken_from(source, left_standing[..index], journal)
    }

    taken.get_or_insert(postings[at].entry.source(), 0) += journal.standing[at]
  }

  for index, receipt in ledger.receipts {
    (source, unused) = (Source.of(receipt), ledger.surpluses[index])
    if unused == receipt.quantity or (taken.get(source) else 0) <= unused { continue }

    at = left_standing.first_where(left => postings[left].entry.source() == source)
      else panic("some entry took those units")
    fail Refusal {
      at,
      message: "entry {postings[at].number} has used units of {source.sku} on receipt "
        + "{receipt.id} at {receipt.site}, which would be used again (put route "
        + "{postings[at].entry.route} back in the export, or take out the receipt's row if no "
        + "other route needs it)",
    }
  }
}

pub spec fn uses_no_unit_twice(positions: [Size], journal: Journal, ledger: Ledger) -> Bool {
  every index, receipt in ledger.receipts {
    today = used(ledger.matches, index)
    account = Account { book: :transit, site: receipt.site, transfer: receipt.transfer }
    source = Source { receipt: receipt.id, sku: receipt.product.sku, account }
    today == 0 or today + taken_from(source, positions, journal) <= receipt.quantity
  }
}

spec fn taken_from(source: Source, positions: [Size], journal: Journal) -> Int {
  positions.sum(at => {
    if journal.postings.get(at) is some(posting)
        and posting.entry.movements.last() is some(last)
        and posting.entry.receipt == source.receipt
        and last.sku == source.sku
        and last.to == source.account {
      journal.standing[at]
    } else {
      0
    }
  })
}

// Once a transfer's route has left, its receipts are strays, and their units look like a surplus.
// No entry has used them, so the only sign is that a receipt which was there all along now explains
// a loss. `journal` already has this run's postings, from `first_new` on.
pub fn refuse_reversal_by_stray_receipt(journal: Journal, first_new: Size, receipts: [Receipt]) {
  require first_new <= journal.postings.size
  claim succeeds == keeps_losses(journal, first_new, receipts)

  added = journal.postings[first_new..]
  strays = strays_used(added, receipts)
  for reversal in added {
    at = reversal.reverses else continue
    loss = journal.postings[at]
    if loss.entry.reason is not :write_off { continue }
    rows = strays.get(loss.entry.goods()) else continue
    row = rows.first_where(r => not loss.is_before(receipts[r].received_at)) else continue
    fail Refusal { at, message: undone_message(loss, receipts[row]) }
  }
}

pub spec fn keeps_losses(journal: Journal, first_new: Size, receipts: [Receipt]) -> Bool {
  added = journal.postings[first_new..]
  every reversal in added {
    if reversal.reverses is some(at) { not is_undone(journal.postings[at], added, receipts) }
  }
}

// It's a write-off, and its goods are corrected from a stray receipt that was already entered.
spec fn is_undone(loss: Posting, added: [Posting], receipts: [Receipt]) -> Bool {
  lost = loss.entry.movements.first() else return false
  goods = Goods { transfer: lost.from.transfer, sku: lost.sku }
  loss.entry.reason is :write_off and any receipt in receipts {
    is_stray(receipt)
      and (loss.as_of is not some(made) or receipt.received_at <= made.moment)
      and any posting in added { corrects(posting, goods, receipt) }
  }
}

// It names a transfer that has no dispatched row.
spec fn is_stray(receipt: Receipt) -> Bool {
  receipt.transfer is not none and receipt.route is none
}

spec fn corrects(posting: Posting, goods: Goods, receipt: Receipt) -> Bool {
  short = posting.entry.movements.first() else return false
  booked = posting.entry.movements.last() else return false
  posting.reverses is none
    and short.from.transfer == goods.transfer
    and short.sku == goods.sku
    and posting.entry.receipt == receipt.id
    and booked.sku == receipt.product.sku
    and booked.to == Account { book: :transit, site: receipt.site, transfer: receipt.transfer }
}

// The positions of the stray receipts that these postings correct each transfer's goods from.
fn strays_used(postings: [Posting], receipts: [Receipt]) -> Map<Goods, List<Size>> {
  claim are_strays_used(result, postings, receipts)

  strays = strays_by_source(receipts)
  var taken = Map<Goods, List<Size>>()
  for index, posting in postings {
    invariant are_strays_used(taken, postings[..index], receipts)

    if posting.reverses is none and strays.get(posting.entry.source()) is some(rows) {
      taken.get_or_insert(posting.entry.goods(), []).extend(rows)
    }
  }

  taken
}

spec fn are_strays_used(
  taken: Map<Goods, List<Size>>,
  postings: [Posting],
  receipts: [Receipt],
) -> Bool {
  every goods: Goods {
    every row, receipt in receipts {
      (taken.get(goods) is some(rows) and rows.has(row))
        == (is_stray(receipt) and any posting in postings { corrects(posting, goods, receipt) })
    }
  }
}

fn strays_by_source(receipts: [Receipt]) -> Map<Source, List<Size>> {
  claim every source: Source {
    every row, receipt in receipts {
      (result.get(source) is some(rows) and rows.has(row))
        == (is_stray(receipt) and Source.of(receipt) == source)
    }
  }

  var strays = Map<Source, List<Size>>()
  for at, receipt in receipts {
    invariant every source: Source {
      every row, got in receipts {
        (strays.get(source) is some(rows) and rows.has(row))
          == (row < at and is_stray(got) and Source.of(got) == source)
      }
    }

    if receipt.transfer is not none and receipt.route is none {
      strays.get_or_insert(Source.of(receipt), []).push(at)
    }
  }

  strays
}

fn undone_message(loss: Posting, stray: Receipt) -> Text {
  transfer = stray.transfer else panic("a stray receipt names a transfer")
  "entry {loss.number} wrote off {loss.entry.movements[0].sku}, and would be reversed in favor of "
    + "receipt {stray.id} at {stray.site}, whose transfer {transfer} has no dispatched row up to "
    + "--as-of (put that transfer's route back in the export, or correct the number if it's "
    + "mistyped)"
}
