// The entries that correct the books.
//
// The books are taken to work like this. A dispatch puts goods in the transit account of its site
// and transfer, and a receipt moves goods from the transit account that it names to its site's
// stock. So a shortage is a balance left in transit, and a surplus is a negative one.
import ./evidence { Basis }
import ./freight { Id, Line, Product, Quantity, Receipt }
import ./ledger { Ledger }

pub type Book = transit | stock | loss
pub data Account { book: Book, site: Id, transfer: Id? }
pub data Movement { product: Frozen<Product>, from: Account, to: Account }

pub type Reason = correction(Basis) | write_off

// Each of an entry's movements is of `quantity` units.
pub data Entry {
  reason: Reason,
  route: Id,
  receipt: Id?,
  quantity: Quantity,
  movements: List<Movement>,
}

// The corrections and then the write-offs, each in the order of the ledger's lines.
pub fn of(ledger: Ledger) -> List<Entry> { corrections(ledger) + write_offs(ledger) }

fn corrections(ledger: Ledger) -> List<Entry> {
  ledger.matches.filter(m => m.basis != :as_booked).map(m => {
    line = ledger.lines[m.line]
    receipt = ledger.receipts[m.receipt]
    Entry {
      reason: :correction(m.basis),
      route: line.route.id,
      receipt: receipt.id,
      quantity: m.quantity,
      movements: correcting_movements(line, receipt),
    }
  })
}

fn correcting_movements(line: Line, receipt: Receipt) -> List<Movement> {
  sent = account_of(line, :transit)
  booked = Account { book: :transit, site: receipt.site, transfer: receipt.transfer }
  if receipt.product.sku == line.product.sku {
    return [Movement { product: line.product, from: sent, to: booked }]
  }

  // The site takes in the variant that was sent, and gives back the one that it booked.
  stock = Account { book: :stock, site: receipt.site, transfer: none }
  [
    Movement { product: line.product, from: sent, to: stock },
    Movement { product: receipt.product, from: stock, to: booked },
  ]
}

fn write_offs(ledger: Ledger) -> List<Entry> {
  var entries = List<Entry>()
  for index, line in ledger.lines {
    missing = ledger.outcome(index).missing
    if missing == 0 { continue }
    entries.push(Entry {
      reason: :write_off,
      route: line.route.id,
      receipt: none,
      quantity: missing,
      movements: [
        Movement {
          product: line.product,
          from: account_of(line, :transit),
          to: account_of(line, :loss),
        },
      ],
    })
  }

  entries
}

fn account_of(line: Line, book: Book) -> Account {
  Account { book, site: line.destination().site, transfer: line.transfer }
}
