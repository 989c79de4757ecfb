# Notes

## Open questions about the spec
There are none.

## Rules that must always hold
1. Every dispatched unit ends up as received, redirected, in transit or missing, exactly once.
2. No unit on a receipt is used twice, even if one use is by an entry that's left standing (12).
3. A surplus, or a unit that a receipt gives up, explains a shortage only if the truck could have
   carried those goods there in time. The same goes for a refill.
4. Goods that aren't yet due are never written off.
5. An agreeing receipt is matched first, and its transfer never ends up with fewer units received than
   it gave. It gives up units to another transfer's shortage only if a true surplus refills its own, unit
   for unit, and the refill and the move both meet the rule for a wrong transfer. Among the ways to
   explain the most units, the fewest are given up, so none is unless that leaves fewer units short.
6. No shortage is left unexplained if the surpluses could be shared out to explain more, directly or
   as refills.
7. The correcting entries bring the books to exactly what the reports say. With `--posted`, the
   journal's entries together leave every account with exactly the units that the other reports say,
   plus those of the entries that are left standing (12).
8. Goods that their site booked to the right transfer and product, after they were dispatched, are
   never written off because an unlogged truck beat its plan.
9. The journal never changes the other reports, and journal.csv keeps every entry that it was given.
10. No entry is reversed by more than was posted. Once it's wholly reversed, it leaves no centavo in
    any account.
11. Running again on the same input with the new journal posts nothing, whatever characters the ids
    have.
12. Taking a settled route out of the export, with its dispatches and receipts, never undoes a loss that
    was posted for it. Its entries are left standing as they were posted, and goods that are dispatched
    after an entry's `as_of` never undo it.
13. A write-off is never reversed in favor of a receipt that was already entered when it was posted,
    and that names a transfer outside the export. That is, no run both reverses it and posts a
    correction for its transfer and product from such a receipt.
14. A run never changes who may use an existing folder.

## Other rules

### The files
- Ids are compared exactly, so `gdl` isn't `GDL`. Spaces of any kind around a cell are ignored.
- A receipt may name an unknown site or transfer. An unknown product or route, a repeated row, a
  transfer with two journeys, or a dispatch that its route can't carry stops the run.
- Receipt numbers only have to be unique within a site. A receipt can't list a product twice, even for
  two transfers.
- Quantities are whole numbers from 0 to 4,294,967,295, so a reversed receipt has to be netted first.
- A row after `--as-of` still has to be valid. A receipt that names a transfer whose rows are all later
  counts as naming an unknown one.
- An arrival counts as logged even if it's after `--as-of`, and is checked even on a route with no dispatches.
- A cell that a spreadsheet would run as a formula is written with a `'` in front. It's taken off again
  when a journal is read.

### Visits and deadlines
- If a route visits a site twice, a dispatch is unloaded at the first visit that the truck hadn't
  already made. An unlogged visit counts as made if a later stop is logged at or before the dispatch, and the
  route then goes from the origin to that site again, on a run that can take the goods.
- Goods that come back to their origin on a round trip are redirected.
- Whether a stop came after the loading goes by the log's times. The stops' numbers only decide it if
  the loading isn't logged, or the two times are equal. The truck's latest visit goes by the log's times too.
- At exactly the end of the grace period, goods aren't yet overdue.
- A truck that never arrives is a loss, once the grace period has passed since its last planned or
  logged stop. If it's only held up, move its planned times.

### Matching
- A receipt agrees however late it is. It also agrees after any other logged visit to its site with the goods
  on board, or up to `--early` before one. The dispatch's own stop sets the deadline.
- A surplus that's waiting for a shortage to become overdue is listed as unexplained meanwhile.
- Among the ways that rules 5 and 6 leave, the preference is for a wrong transfer, then a wrong stop,
  then a variant. After that it's for a receipt that names the short transfer, then for a surplus
  of just the shortage's amount, and then for the truck that came last before the receipt. Where several
  matches affect each other, these are weighed together, so two wrong stops that name their transfers can
  beat a wrong transfer and a wrong stop.
- A move and its refill are each weighed as a wrong transfer. Either is of just the right amount if its
  shortage or its surplus equals all that the agreeing receipt gave its own transfer.
- For a confused variant, the dispatch is right and the receipt wrong, so the correction changes the
  receiving site's stock and not the sender's.
- Redirected goods stay where they were found. No entry sends them on.

### The journal
- Entries are alike if they have the same reason, route, receipt, products and accounts, and a run compares
  their units together. A removed receipt's or a moved transfer's entries are reversed.
- Each entry that loses units gets its own reversal, with from and to swapped. A reversal is never reversed.
- New entries are numbered on from the journal's last, with the reversals first. Numbers run from 1 to
  9,223,372,036,854,775,807, and a run that needs a higher one exits with 1. `as_of` is written as it was typed.
- A journal is refused if its numbers don't rise, though gaps are fine. It's also refused if a reversal doesn't
  mirror an earlier entry, cost included, or takes more than then stood.
- A journal is read like the other files, and may lack either of `reverses` and `as_of`. journal.csv has
  its entries in the program's own columns and spelling, so a column that someone added isn't kept.
- A journal's products needn't still be in products.csv, and its `as_of` times needn't be in order. Its
  reversals may have taken from any alike entry, and not just the newest.
- An `--as-of` that goes back exits with 2, even if it also leaves out a posted entry's dispatch.
- An entry that's left standing uses the receipt row with its receipt number, and the site, transfer and
  product that were booked. If that row stays in the export and nothing else takes those units, they show as
  an unexplained surplus.
- The summary counts a variant as one entry, at the value of its first row. Its line about entries that are
  left standing is only printed if there are some.
