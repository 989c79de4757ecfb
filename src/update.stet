// Posts one run's changes to the journal that it was given.
import ./books { as_booked, as_reported, posted }
import ./csv_rows { Mistake }
import ./entries { Account }
import ./freight { Route }
import ./journal { Journal, Posting, Stamp, moves_what_is_wanted }
import ./journal_file { JournalFile }
import ./ledger { Ledger }
import ./refusals {
  Refusal, has_dispatches, keeps_losses, refuse_incomplete_export, refuse_reused_units,
  refuse_reversal_by_stray_receipt, uses_no_unit_twice,
}
import ./trimming { Export, are_all_left_standing, find_left_standing, is_on, predates_its_rows }

// What a run decided.
pub type Update {
  pub readonly journal: Journal,  // The postings that were given, and then the new ones.
  pub readonly first_new: Size,
  pub readonly left_standing: List<Size>,  // Positions among the postings that were given.
}

pub fn Update.to_post(self) -> [Posting] { @journal.postings[@first_new..] }

// Adds whatever is still to post, for the books to agree with the ledger. `routes` are those of the
// export, and what was posted for a route that has left it stays as it is.
pub fn Update.new(
  take file: JournalFile,
  routes: [Frozen<Route>],
  ledger: Ledger,
  as_of: Stamp,
) -> Update {
  spec given = (old file).journal

  // The journal's entries together leave every account with the units that the reports say, plus
  // those of the entries that are left standing.
  claim every account: Account {
    every sku: Text {
      if succeeds {
        as_booked(ledger, account, sku)
            + result.journal.postings.sum(posting => posted(posting.entry, account, sku))
          == as_reported(ledger, account, sku)
            + result.left_standing.sum(at => given.moved_at(at, account, sku))
      }
    }
  }

  // An incomplete export undoes nothing.
  claim if not has_dispatches(given, routes, ledger.lines) { fails }

  // Just the entries of routes that have left are left standing, and none of them loses a unit.
  claim if succeeds {
    are_all_left_standing(result.left_standing, given, routes, ledger.lines)
  }

  claim if succeeds {
    every at in result.left_standing { result.journal.standing[at] == given.standing[at] }
  }

  // Goods that were dispatched after an entry was posted never undo it once its route has left.
  claim every at, posting in given.postings {
    if succeeds and not is_on(posting.entry, routes) and predates_its_rows(posting, ledger.lines) {
      result.journal.standing[at] == given.standing[at]
    }
  }

  // Every entry that was given is kept, and just the others are to post.
  claim if succeeds {
    result.journal.postings.first_items(given.postings.size) == given.postings
      and result.first_new == given.postings.size
  }

  // No unit on a receipt is used both by the ledger and by an entry that's left standing.
  claim if succeeds { uses_no_unit_twice(result.left_standing, given, ledger) }

  // A write-off is never reversed in favor of a receipt that was already entered when it was
  // posted, and that names a transfer outside the export.
  claim if succeeds {
    keeps_losses(result.journal, given.postings.size, ledger.receipts)
  }

  var journal = take file.journal
  first_new = journal.postings.size
  {
    export = Export.new(routes, ledger.lines)
    refuse_incomplete_export(journal, export)
    left_standing = find_left_standing(journal, export)
    refuse_reused_units(journal, left_standing, ledger)
    wanted = entries.of(ledger)
    journal.bring_up_to(wanted, left_standing, as_of) catch _ {
      fail Refusal {
        at: first_new - 1,
        message: "there aren't enough entry numbers after this one",
      }
    }

    refuse_reversal_by_stray_receipt(journal, first_new, ledger.receipts)
    prove every account: Account {
      every sku: Text {
        journal.postings.sum(posting => posted(posting.entry, account, sku))
          == wanted.sum(entry => posted(entry, account, sku))
            + left_standing.sum(at => given.moved_at(at, account, sku))
      }
    } by {
      moves_what_is_wanted(journal, wanted, left_standing, account, sku)
    }

    Update { journal, first_new, left_standing }
  } catch refusal {
    fail Mistake { file: file.name, line: file.lines[refusal.at], message: refusal.message }
  }
}
