// The entries that correct the books.
//
// The books are taken to work like this. A dispatch puts goods in the transit account of its site
// and transfer, and a receipt moves goods from the transit account that it names to its site's
// stock. So a shortage is a balance left in transit, and a surplus is a negative one.
import ./books { as_booked, as_reported, mirrors, posted, to_correct, to_write_off }
import ./evidence { Basis }
import ./freight { Id, Line, Pesos, Product, Quantity, Receipt }
import ./ledger { Ledger, Match }

pub type Book = transit | stock | loss
pub data Account { book: Book, site: Id, transfer: Id? }
pub data Movement { sku: Id, unit_cost: Pesos, from: Account, to: Account }

pub type Reason = correction(Basis) | write_off

pub fn Reason.name(self) -> Text {
  match self {
    :correction(basis) => basis.name
    :write_off => "write_off"
  }
}

// Each of an entry's movements is of `quantity` units.
pub data Entry {
  reason: Reason,
  route: Id,
  receipt: Id?,
  quantity: Quantity,
  movements: List<Movement>,
}

pub fn Entry.value_of(self, m: Movement) -> Pesos {
  claim result.units == m.unit_cost.units * @quantity

  m.unit_cost * @quantity
}

// Whether it has the products and accounts that the program gives an entry for its reason.
pub fn Entry.fits_reason(self) -> Bool {
  [first, ..] = @movements else return false
  (short, cleared) = (first.from, @movements[@movements.size - 1].to)
  if short.book != :transit or short.transfer is none { return false }

  is_same_site = cleared.site == short.site
  match (@reason, @movements[..], cleared.book) {
    (:write_off, [_], :loss) => is_same_site and cleared.transfer == short.transfer
    (:correction(:wrong_stop), [_], :transit) => not is_same_site
    (:correction(:wrong_transfer), [_], :transit) => is_same_site and cleared != short
    (:correction(:wrong_variant), [_, second], :transit) => {
      stock = Account { book: :stock, site: short.site, transfer: none }
      is_same_site and first.to == stock and second.from == stock and second.sku != first.sku
    }
    else => false
  }
}

// What alike entries have in common, which is everything but their units and costs. Each path is a
// sku, the account that it leaves and the one that it enters.
pub data Likeness { reason: Reason, route: Id, receipt: Id?, paths: List<(Id, Account, Account)> }

pub fn Entry.likeness(self) -> Likeness {
  paths = @movements.map(m => (m.sku, m.from, m.to))
  Likeness { reason: @reason, route: @route, receipt: @receipt, paths }
}

// The row of a receipt that a correction's units come from, and the account that it was booked to.
// A write-off's has no receipt.
pub data Source { receipt: Id?, sku: Id, account: Account }

pub fn Source.of(receipt: Receipt) -> Source {
  account = Account { book: :transit, site: receipt.site, transfer: receipt.transfer }
  Source { receipt: receipt.id, sku: receipt.product.sku, account }
}

pub fn Entry.source(self) -> Source {
  last = @movements[@movements.size - 1]
  Source { receipt: @receipt, sku: last.sku, account: last.to }
}

// The short transfer and product that a correction or a write-off is for.
pub data Goods { transfer: Id?, sku: Id }

pub fn Entry.goods(self) -> Goods {
  Goods { transfer: @movements[0].from.transfer, sku: @movements[0].sku }
}

// The entry that takes back this many of its units.
pub fn Entry.reversal(self, quantity: Quantity) -> Entry {
  claim mirrors(result, self) and result.quantity == quantity

  movements = @movements.map(m => Movement { ..m, from: m.to, to: m.from })
  Entry { ..self, quantity, movements }
}

// The corrections and then the write-offs, each in the order of the ledger's lines.
pub fn of(ledger: Ledger) -> List<Entry> {
  // Each route's write-offs are its missing units, and are worth its loss.
  claim every route: Text {
    result.sum(entry => units_written_off(entry, route)) == ledger.missing_on(route)
      and result.sum(entry => value_written_off(entry, route)) == ledger.loss_on(route)
  }

  claim every entry in result { is_at_cost(entry, ledger) }

  // None is refused for its accounts when it comes back in a journal.
  claim every entry in result { entry.fits_reason() }

  // Once they're posted, every account holds what the reports say, of every product.
  claim every account: Account {
    every sku: Text {
      as_booked(ledger, account, sku) + result.sum(entry => posted(entry, account, sku))
        == as_reported(ledger, account, sku)
    }
  } by {
    books.nothing_else_is_needed(ledger, account, sku)
  }

  corrections(ledger) + write_offs(ledger)
}

spec fn units_written_off(entry: Entry, route: Str) -> Int {
  if entry.reason is :write_off and entry.route == route { entry.quantity } else { 0 }
}

spec fn value_written_off(entry: Entry, route: Str) -> Int {
  if entry.reason is :write_off and entry.route == route {
    entry.movements.sum(m => m.unit_cost.units * entry.quantity)
  } else {
    0
  }
}

spec fn is_at_cost(entry: Entry, ledger: Ledger) -> Bool {
  every m in entry.movements {
    (any line in ledger.lines { is_of(m, line.product) })
      or any receipt in ledger.receipts { is_of(m, receipt.product) }
  }
}

spec fn is_of(m: Movement, product: Product) -> Bool {
  m.sku == product.sku and m.unit_cost == product.unit_cost
}

fn corrections(ledger: Ledger) -> List<Entry> {
  claim every entry in result { entry.reason is :correction(_) and is_at_cost(entry, ledger) }
  claim every entry in result { entry.fits_reason() }
  claim every account: Account {
    every sku: Text {
      result.sum(entry => posted(entry, account, sku))
        == ledger.matches.sum(m => to_correct(ledger, m, account, sku))
    }
  }

  mistakes = ledger.matches.filter(m => m.basis != :agreeing).sorted_by(m => (m.line, m.receipt))
  combined(mistakes).map(m => correction(ledger, m))
}

// Joins the neighbors that have the same line and receipt. A receipt may give a line both surplus
// and agreeing units, or refill it for several moves.
fn combined(matches: [Match]) -> List<Match> {
  claim need_the_same(result, matches) and are_among(result, matches)

  var joined = List<Match>()
  for index, m in matches {
    invariant need_the_same(joined, matches[..index]) and are_among(joined, matches)

    if joined.last() is some(last) and last.line == m.line and last.receipt == m.receipt {
      joined[joined.size - 1].quantity += m.quantity
    } else {
      joined.push(m)
    }
  }

  joined
}

spec fn is_mistake(ledger: Ledger, m: Match) -> Bool {
  line = ledger.lines.get(m.line) else return false
  receipt = ledger.receipts.get(m.receipt) else return false
  m.basis != :agreeing and evidence.basis(line, receipt, ledger.timing) == m.basis
}

spec fn are_among(joined: [Match], matches: [Match]) -> Bool {
  every j in joined {
    any m in matches { (j.line, j.receipt, j.basis) == (m.line, m.receipt, m.basis) }
  }
}

// The two lists need the same postings.
spec fn need_the_same(a: [Match], b: [Match]) -> Bool {
  every ledger: Ledger {
    every account: Account {
      every sku: Text {
        a.sum(m => to_correct(ledger, m, account, sku))
          == b.sum(m => to_correct(ledger, m, account, sku))
      }
    }
  }
}

fn correction(ledger: Ledger, m: Match) -> Entry {
  require m.line < ledger.lines.size, m.receipt < ledger.receipts.size
  claim result.reason == :correction(m.basis) and is_at_cost(result, ledger)
  claim if is_mistake(ledger, m) { result.fits_reason() }
  claim every account: Account {
    every sku: Text {
      posted(result, account, sku) == to_correct(ledger, m, account, sku)
    }
  }

  line = ledger.lines[m.line]
  receipt = ledger.receipts[m.receipt]
  Entry {
    reason: :correction(m.basis),
    route: line.route.id,
    receipt: receipt.id,
    quantity: m.quantity,
    movements: correcting_movements(line, receipt),
  }
}

fn correcting_movements(line: Line, receipt: Receipt) -> List<Movement> {
  sent = account_of(line, :transit)
  booked = Account { book: :transit, site: receipt.site, transfer: receipt.transfer }
  if receipt.product.sku == line.product.sku { return [movement(line.product, sent, booked)] }

  // The site takes in the variant that was sent, and gives back the one that it booked.
  stock = Account { book: :stock, site: receipt.site, transfer: none }
  [movement(line.product, sent, stock), movement(receipt.product, stock, booked)]
}

fn write_offs(ledger: Ledger) -> List<Entry> {
  claim every entry in result { is_at_cost(entry, ledger) and entry.fits_reason() }
  claim every route: Text {
    result.sum(entry => units_written_off(entry, route)) == ledger.missing_on(route)
      and result.sum(entry => value_written_off(entry, route)) == ledger.loss_on(route)
  }

  claim every account: Account {
    every sku: Text {
      result.sum(entry => posted(entry, account, sku))
        == range_list(0, ledger.lines.size).sum(i => to_write_off(ledger, i, account, sku))
    }
  }

  var entries = List<Entry>()
  for index, line in ledger.lines {
    invariant every account: Account {
      every sku: Text {
        entries.sum(entry => posted(entry, account, sku))
          == range_list(0, index).sum(i => to_write_off(ledger, i, account, sku))
      }
    }

    invariant every entry in entries { is_at_cost(entry, ledger) and entry.fits_reason() }
    invariant every route: Text {
      entries.sum(entry => units_written_off(entry, route))
        == range_list(0, index)
          .sum(i => if ledger.lines[i].route.id == route { ledger.missing(i) } else { 0 })
    }

    invariant every route: Text {
      entries.sum(entry => value_written_off(entry, route))
        == range_list(0, index)
          .sum(i => if ledger.lines[i].route.id == route { ledger.loss(i) } else { 0 })
    }

    missing = ledger.outcome(index).missing
    if missing == 0 { continue }
    entries.push(Entry {
      reason: :write_off,
      route: line.route.id,
      receipt: none,
      quantity: missing,
      movements: [movement(line.product, account_of(line, :transit), account_of(line, :loss))],
    })
  }

  entries
}

fn movement(product: Product, from: Account, to: Account) -> Movement {
  Movement { sku: product.sku, unit_cost: product.unit_cost, from, to }
}

fn account_of(line: Line, book: Book) -> Account {
  Account { book, site: line.destination().site, transfer: line.transfer }
}
