// The CSV files that a run writes.
import csv
import ./entries { Account, Entry, Movement }
import ./journal { Journal, Posting }
import ./ledger { Ledger }
import ./losses { Totals }
import ./update { Update }

pub data Report { name: Text, contents: Text }

pub fn all(ledger: Ledger, routes: Map<Text, Totals>, posted: Update?) -> List<Report> {
  entry_reports(ledger, posted) + [
    Report { name: "losses.csv", contents: losses_csv(routes) },
    Report { name: "lines.csv", contents: lines_csv(ledger) },
    Report { name: "surpluses.csv", contents: surpluses_csv(ledger) },
  ]
}

fn entry_reports(ledger: Ledger, posted: Update?) -> List<Report> {
  update = posted else return [Report { name: "entries.csv", contents: entries_csv(ledger) }]
  [
    Report { name: "entries.csv", contents: postings_csv(update.to_post(), update.journal) },
    Report { name: "journal.csv", contents: postings_csv(update.journal.postings, update.journal) },
  ]
}

// These files get opened in spreadsheets, and hold text that any site's clerk could have typed.
fn writer(header: Str) -> csv.Writer {
  var out = csv.Writer.for_people(',', line_ending: :lf)
  out.write_row(header.words().map(name => Text(name)))
  out
}

const entry_header = "entry reason route receipt sku quantity value "
  + "from_account from_site from_transfer to_account to_site to_transfer"

fn entries_csv(ledger: Ledger) -> Text {
  var out = writer(entry_header)
  for index, entry in entries.of(ledger) {
    for movement in entry.movements { out.write_row(movement_cells(index + 1, entry, movement)) }
  }

  out.take_text()
}

// `postings` are some of the journal's, or all of them.
fn postings_csv(postings: [Posting], journal: Journal) -> Text {
  var out = writer("{entry_header} reverses as_of")
  for posting in postings {
    for movement in posting.entry.movements {
      var cells = movement_cells(posting.number, posting.entry, movement)
      cells.push(posting.reverses.map(at => "{journal.postings[at].number}") else "")
      cells.push(posting.as_of?.typed else "")
      out.write_row(cells)
    }
  }

  out.take_text()
}

fn movement_cells(number: Int, entry: Entry, movement: Movement) -> List<Text> {
  cells: List<Text> = [
    "{number}",
    entry.reason.name(),
    entry.route,
    entry.receipt else "",
    movement.sku,
    "{entry.quantity}",
    "{entry.value_of(movement)}",
  ]
  cells + account_cells(movement.from) + account_cells(movement.to)
}

fn account_cells(account: Account) -> List<Text> {
  [account.book.name, account.site, account.transfer else ""]
}

const totals_header = "dispatched received redirected in_transit missing loss"

fn totals_cells(totals: Totals) -> List<Text> {
  [
    "{totals.dispatched}",
    "{totals.received}",
    "{totals.redirected}",
    "{totals.in_transit}",
    "{totals.missing}",
    "{totals.loss}",
  ]
}

fn losses_csv(routes: Map<Text, Totals>) -> Text {
  var out = writer("route {totals_header}")
  for route, totals in routes { out.write_row([route] + totals_cells(totals)) }

  out.take_text()
}

fn lines_csv(ledger: Ledger) -> Text {
  var out = writer("route transfer from to sku {totals_header}")
  for index, line in ledger.lines {
    cells: List<Text> = [
      line.route.id,
      line.transfer,
      line.origin().site,
      line.destination().site,
      line.product.sku,
    ]
    out.write_row(cells + totals_cells(losses.of_line(ledger, index)))
  }

  out.take_text()
}

fn surpluses_csv(ledger: Ledger) -> Text {
  var out = writer("receipt site transfer sku surplus value")
  for index, receipt in ledger.receipts {
    surplus = ledger.surpluses[index]
    if surplus == 0 { continue }
    out.write_row([
      receipt.id,
      receipt.site,
      receipt.transfer else "",
      receipt.product.sku,
      "{surplus}",
      "{receipt.product.unit_cost * surplus}",
    ])
  }

  out.take_text()
}
