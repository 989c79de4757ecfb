// What the books hold, for the claim that the entries bring them to what the reports say. Each
// balance is the units of one product in one account. Nothing here runs.
import ./entries { Account, Book, Entry, Likeness }
import ./ledger { Ledger, Match, lines_add_up, receipts_add_up }

// The balance that the dispatches and receipts left, as they were booked.
pub spec fn as_booked(ledger: Ledger, account: Account, sku: Str) -> Int {
  dispatched = range_list(0, ledger.lines.size).sum(i => {
    if is_for_line(ledger, i, :transit, account, sku) { ledger.lines[i].quantity } else { 0 }
  })

  stocked = range_list(0, ledger.receipts.size).sum(r => {
    if is_for_receipt(ledger, r, :stock, account, sku) { ledger.receipts[r].quantity } else { 0 }
  })

  cleared = range_list(0, ledger.receipts.size).sum(r => {
    if is_for_receipt(ledger, r, :transit, account, sku) { ledger.receipts[r].quantity } else { 0 }
  })

  dispatched + stocked - cleared
}

// What posting an entry adds to the balance.
pub spec fn posted(entry: Entry, account: Account, sku: Str) -> Int {
  entry.movements.sum(m => {
    units(m.sku == sku and m.to == account, entry.quantity)
      - units(m.sku == sku and m.from == account, entry.quantity)
  })
}

// What posting one unit of an entry with this likeness adds to it.
pub spec fn per_unit(likeness: Likeness, account: Account, sku: Str) -> Int {
  likeness.paths.sum(
    ((moved, from, to)) => units(moved == sku and to == account, 1)
      - units(moved == sku and from == account, 1)
  )
}

pub proof fn posted_by_likeness(entry: Entry, account: Account, sku: Str) {
  claim posted(entry, account, sku) == per_unit(entry.likeness(), account, sku) * entry.quantity

  sum_scaled(
    entry.movements,
    entry.quantity,
    m => units(m.sku == sku and m.to == account, 1) - units(m.sku == sku and m.from == account, 1),
    m => units(m.sku == sku and m.to == account, entry.quantity)
      - units(m.sku == sku and m.from == account, entry.quantity),
  )
}

// What posting an entry adds to the balance's value.
pub spec fn centavos(entry: Entry, account: Account, sku: Str) -> Int {
  unit_centavos(entry, account, sku) * entry.quantity
}

pub spec fn unit_centavos(entry: Entry, account: Account, sku: Str) -> Int {
  entry.movements.sum(m => {
    units(m.sku == sku and m.to == account, m.unit_cost.units)
      - units(m.sku == sku and m.from == account, m.unit_cost.units)
  })
}

// The reversal has the entry's rows in the same order and at the same costs, with from and to
// swapped.
pub spec fn mirrors(reversal: Entry, entry: Entry) -> Bool {
  reversal.reason == entry.reason
    and reversal.route == entry.route
    and reversal.receipt == entry.receipt
    and reversal.movements.size == entry.movements.size
    and every i, m in entry.movements {
      back = reversal.movements[i]
      back.sku == m.sku
        and back.unit_cost == m.unit_cost
        and back.from == m.to
        and back.to == m.from
    }
}

pub proof fn mirror_undoes(reversal: Entry, entry: Entry, account: Account, sku: Str) {
  require mirrors(reversal, entry)
  claim per_unit(reversal.likeness(), account, sku) == -per_unit(entry.likeness(), account, sku)
}

// The balance that the reports call for. Goods that were found are in the stock of the site that
// has them, as the product that was sent. An unexplained surplus stays as it was booked.
pub spec fn as_reported(ledger: Ledger, account: Account, sku: Str) -> Int {
  in_transit = range_list(0, ledger.lines.size).sum(i => {
    units(is_for_line(ledger, i, :transit, account, sku), ledger.in_transit(i))
  })

  missing = range_list(0, ledger.lines.size).sum(i => {
    units(is_for_line(ledger, i, :loss, account, sku), ledger.missing(i))
  })

  found = ledger.matches.sum(m => units(is_where_found(ledger, m, account, sku), m.quantity))
  stocked = range_list(0, ledger.receipts.size).sum(r => {
    if is_for_receipt(ledger, r, :stock, account, sku) { ledger.surpluses[r] } else { 0 }
  })

  cleared = range_list(0, ledger.receipts.size).sum(r => {
    if is_for_receipt(ledger, r, :transit, account, sku) { ledger.surpluses[r] } else { 0 }
  })

  in_transit + missing + found + stocked - cleared
}

spec fn units(is_counted: Bool, count: Int) -> Int {
  if is_counted { count } else { 0 }
}

spec fn is_for_line(ledger: Ledger, index: Int, book: Book, account: Account, sku: Str) -> Bool {
  line = ledger.lines.get(index) else return false
  sku == line.product.sku
    and account.book == book
    and account.site == line.route.stops[line.to].site
    and account.transfer == line.transfer
}

// A site has one stock account, for all of its transfers.
spec fn is_for_receipt(ledger: Ledger, index: Int, book: Book, account: Account, sku: Str) -> Bool {
  receipt = ledger.receipts.get(index) else return false
  sku == receipt.product.sku
    and account.book == book
    and account.site == receipt.site
    and if book == :stock { account.transfer is none } else { account.transfer == receipt.transfer }
}

spec fn is_where_found(ledger: Ledger, m: Match, account: Account, sku: Str) -> Bool {
  line = ledger.lines.get(m.line) else return false
  receipt = ledger.receipts.get(m.receipt) else return false
  sku == line.product.sku
    and account.book == :stock
    and account.site == receipt.site
    and account.transfer is none
}

// What a match needs posted: its receipt is undone, and the goods go from transit to where they
// are.
pub spec fn to_correct(ledger: Ledger, m: Match, account: Account, sku: Str) -> Int {
  units(is_for_receipt(ledger, m.receipt, :transit, account, sku), m.quantity)
    - units(is_for_receipt(ledger, m.receipt, :stock, account, sku), m.quantity)
    - units(is_for_line(ledger, m.line, :transit, account, sku), m.quantity)
    + units(is_where_found(ledger, m, account, sku), m.quantity)
}

// What a line's missing units need posted.
pub spec fn to_write_off(ledger: Ledger, index: Int, account: Account, sku: Str) -> Int {
  units(is_for_line(ledger, index, :loss, account, sku), ledger.missing(index))
    - units(is_for_line(ledger, index, :transit, account, sku), ledger.missing(index))
}

// Those two are all that's between the books and the reports.
pub proof fn nothing_else_is_needed(ledger: Ledger, account: Account, sku: Str) {
  claim as_booked(ledger, account, sku)
      + ledger.matches.sum(m => to_correct(ledger, m, account, sku))
      + range_list(0, ledger.lines.size).sum(i => to_write_off(ledger, i, account, sku))
    == as_reported(ledger, account, sku)

  lines_add_up(ledger, i => is_for_line(ledger, i, :transit, account, sku))
  receipts_add_up(ledger, r => is_for_receipt(ledger, r, :transit, account, sku))
  receipts_add_up(ledger, r => is_for_receipt(ledger, r, :stock, account, sku))

  spec lines = range_list(0, ledger.lines.size)
  prove ledger.matches.sum(m => to_correct(ledger, m, account, sku))
    == ledger.matches.sum(
      m => units(is_for_receipt(ledger, m.receipt, :transit, account, sku), m.quantity)
    )
      - ledger.matches.sum(
        m => units(is_for_receipt(ledger, m.receipt, :stock, account, sku), m.quantity)
      )
      - ledger.matches.sum(
        m => units(is_for_line(ledger, m.line, :transit, account, sku), m.quantity)
      )
      + ledger.matches.sum(m => units(is_where_found(ledger, m, account, sku), m.quantity))
  prove lines.sum(i => to_write_off(ledger, i, account, sku))
      + lines.sum(i => if is_for_line(ledger, i, :transit, account, sku) {
        ledger.shortages[i]
      } else {
        0
      })
    == lines.sum(i => units(is_for_line(ledger, i, :transit, account, sku), ledger.in_transit(i)))
      + lines.sum(i => units(is_for_line(ledger, i, :loss, account, sku), ledger.missing(i)))
}
