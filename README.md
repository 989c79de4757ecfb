# Transfers between warehouses

`transfers` reconciles goods sent and received across a warehouse network. It matches the receipts
that agree with their dispatches, and then connects the remaining shortages to surpluses along the
same truck's route. It writes the correcting entries, and each route's true losses.

## Running it
Build it with `stet release -o out/transfers`, and try the example:

    out/transfers example --as-of 2025-03-07T18:00:00-06:00 --out out/reports

```
Route        Dispatched  Received  Redirected  In transit  Missing  Loss (MXN)
BAJIO-03          1,000       938          48           0       14   13,460.00
NORTE-04             48        48           0           0        0        0.00
PACIFICO-07         120         0           0         120        0        0.00
All routes        1,168       986          48         120       14   13,460.00

Finding                       Units  Value (MXN)
Unloaded at the wrong stop       48     1,848.00
Booked as another variant        20     1,798.00
Booked to the wrong transfer     36     4,032.00
Unexplained surplus               2    12,998.00
```

Of the 60 bottles of oil that GDL is short, 48 were left at QRO. GDL is also short two televisions,
and MTY has two too many, but that truck never went to MTY, so they're a loss.

| Option | Meaning |
|-|-|
| `--as-of TIME` | The time up to which the files are complete. It's required, and can't be in the future. Later dispatches and receipts are left out, with a warning. |
| `--posted FILE` | The journal of all that's been posted, so that only changes are entered. See "Posting every morning". |
| `--out FOLDER` | Where to write the reports. It has to be new, in a folder that exists. An existing folder is refused and left untouched, even if it's empty, so name a new one inside it. Without it, only the summary is printed. |
| `--grace 48h` | How long a site has to enter a receipt, up to 90 days (`2160h`). |
| `--early 1h` | How long before the truck's logged arrival an ordinary receipt may be entered, since clocks differ. With no log, it's counted from the planned time, but only while that's after `--as-of`. It never applies to a surplus. |

It exits with 0 even if there are losses, with 1 for a mistake in a file (it names the line), with 2
for a wrong option or a file that can't be read, and with 3 if the output can't be written.

## Input
The folder has four CSV files in UTF-8, as in [example/](example). Columns are found by name, and
any others are ignored. Times have an offset, as in `2025-03-03T10:20:00-06:00`.

| File | A row is | Columns (those in brackets may be blank) |
|-|-|-|
| products.csv | a product | sku, [family], unit_cost |
| routes.csv | a stop on one trip of one truck | route, stop, site, due_at, [arrived_at] |
| dispatches.csv | a product on a transfer | transfer, route, from, to, sku, quantity, dispatched_at |
| receipts.csv | a product on a receipt | receipt, site, [transfer], sku, quantity, received_at |

Products with the same `family` are variants. `stop` is a number that orders the stops, and the site
where the truck loads is one of them. `arrived_at` is blank until the truck gets there, and it's a mistake
in the file if it's more than 24 hours ahead of the clock. `due_at` may be any time.

## How it matches
Receipts with a dispatch's transfer, site and product are counted first. If the truck's arrival isn't
logged, and `--as-of` is at or after its planned time, such a receipt counts however far ahead of the
plan it was entered, so long as it isn't from before the dispatch.

**So a receipt that's wrongly booked to such a transfer is believed.** That transfer shows as received,
and the one that really brought the goods can be written off in its place. This holds even if an
earlier run, before the planned time, had corrected the booking.

After that, a surplus can explain a shortage only if the truck is logged at that site after it loaded
the goods and before the receipt was entered, and one of these mistakes fits:

| Mistake | The surplus is | The goods count as |
|-|-|-|
| `wrong_stop` | the same product at another stop | redirected |
| `wrong_variant` | a variant at the right site | received |
| `wrong_transfer` | the same product at the right site, booked to another transfer or to none | received |

Unless it names the short transfer, the surplus also has to be entered within the grace period of the
truck's latest visit, and the shortage has to be overdue. Surpluses are shared out to explain as many
units as possible.

An agreeing receipt may also give up units to another transfer's shortage, if a surplus refills its own
transfer, unit for unit. That puts right two loads that were booked to each other's transfers. The refill
and the move each have to fit `wrong_transfer`, and each has its own entry, so two swapped loads of 10
show as 20 units booked to the wrong transfer. Receipts give up as few units as will explain the most.

What's still short is in transit until the grace period has passed for every stop on its route, and then
it's missing. [NOTES.md](NOTES.md) has the finer points.

### Limits
- A refill has to be a true surplus, never units that another receipt gave up, or an old surplus could
  hide a theft weeks later. So a longer chain of wrong bookings can still show as a loss and a surplus.
- `--early` doesn't apply to a surplus, and no receipt stands in for a missing log, so a surplus that's
  entered just before the truck's arrival, or at an unlogged stop, explains nothing.
- Goods are loaded on the last visit to their origin before their stop, so any that were really loaded
  on an earlier one, and left in between, are written off.
- A dispatch is taken to be on the truck that it names, even if it's dated after that truck left.
- A later run may use a surplus differently, so entries that were posted may have to be reversed.
- A receipt that's entered twice, under two numbers, looks like a surplus, and can hide a real loss.

## Output
| File | Holds |
|-|-|
| entries.csv | the corrections and write-offs, or with `--posted` just what's still to post |
| journal.csv | only with `--posted`: that file's entries, and then the new ones |
| losses.csv | each route's units received, redirected, in transit and missing, and its loss in pesos |
| lines.csv | the same for each dispatched row |
| surpluses.csv | the received units that no shortage accounts for |

Each row of entries.csv moves a product from one account to another. The books are taken to put a
dispatch in the `transit` account of its site and transfer, and to move a receipt from the `transit`
account that it names to the site's `stock`. A correction clears a shortage's account against a
surplus's, a variant takes two rows that swap the products in stock, and a write-off goes to `loss`.

**Without `--posted`, each run restates everything in its input,** whatever was posted before.

## Posting every morning
Give `--posted` the journal of all that's been posted. entries.csv then holds only what's still to post,
and journal.csv is ready for tomorrow. To start a journal, use an entries.csv from a run without
`--posted`, once you've posted it, or just its header. Here are two mornings in a row:

    cp -r example out/in
    head -1 out/reports/entries.csv > out/empty.csv
    out/transfers out/in --as-of 2025-03-08T07:00:00-06:00 --posted out/empty.csv --out out/sat

```
To post               Entries  Units  Value (MXN)
Corrections                 3    104     7,678.00
Write-offs                  2     14    13,460.00
Corrections reversed        0      0         0.00
Write-offs reversed         0      0         0.00
```

That's the summary's third table. A variant counts once in it, at the value of its first row. Later that day,
GDL enters five of the bottles that were written off:

    echo G-215,GDL,T-103,ACEITE-1L,5,2025-03-08T10:00:00-06:00 >> out/in/receipts.csv
    out/transfers out/in --as-of 2025-03-09T07:00:00-06:00 --posted out/sat/journal.csv --out out/sun

```
To post               Entries  Units  Value (MXN)
Corrections                 0      0         0.00
Write-offs                  0      0         0.00
Corrections reversed        0      0         0.00
Write-offs reversed         1      5       192.50
```

Sunday's entries.csv has just this row, and its journal.csv has it after Saturday's five entries:

    6,write_off,BAJIO-03,,ACEITE-1L,5,192.50,loss,GDL,T-103,transit,GDL,T-103,4,2025-03-09T07:00:00-06:00

Both files end with two more columns. `reverses` is the number of the entry that's reversed, and `as_of`
is the `--as-of` of the run that made the entry, as it was typed.

Entries are alike if they have the same reason, route, receipt, products and accounts. Their units stand
until they're reversed, and each run compares them with what it would write without `--posted`:
- Where too few stand, the difference is posted at today's cost.
- Where too many stand, the difference is reversed, from the newest alike entry first. Each entry gets its
  own reversal, with from and to swapped, at the cost at which it was posted. A reversal is never reversed.
- New entries are numbered on from the journal's last, with the reversals first.

**A change of cost alone posts nothing. The other reports stay at today's cost, so their pesos can differ
from the books'.** Their units always agree, apart from entries on routes that have left the export.

A run exits with 2 if the journal can't be read, or if `--as-of` is earlier than any `as_of` in it. It exits
with 1, and names the line, for any of these. Either way, nothing is written.
- An entry that the program couldn't have written, or entry numbers that don't rise. Gaps are fine.
- A reversal that doesn't mirror an earlier entry, cost included, or takes more than then stood.
- An entry with units standing whose route is in routes.csv, but whose short transfer and product have no
  dispatched row up to `--as-of`. So a cancelled dispatch stays, with a quantity of 0, as long as its route does.
- An entry of a route outside the export, if the run would use its receipt's units again.
- A write-off, if the run would reverse any of it and post a correction for the same transfer and product from
  a stray receipt. That's a row which names a transfer with no dispatched row up to `--as-of`, and was entered at
  or before the write-off's `as_of`, or at any time if it has none. Put that transfer's route back in the export,
  or correct the number if it's mistyped.

A removed receipt, or a transfer that's moved to another route, is no mistake, and its entries are reversed.
So a route's receipts have to stay as long as it does, or its goods are written off.

### Trimming the export
A route can leave the export once it's settled, with nothing in transit and its entries posted, and the two rules
below allow it. Keep the whole journal, and take these out together:
1. The route's stops, from routes.csv.
2. Its rows in dispatches.csv.
3. Its goods' rows in receipts.csv. Those are the ones that name its transfers, and the ones that its
   corrections name.

**A route stays while any goods are in transit that were dispatched no later than one grace period after the last
receipt that would leave with it.** That goes for goods on any route, since their load may have been booked to its
transfers, and no correction shows that until they're overdue. The program can't check this, as it never sees the
rows that were taken out. Even then, a longer chain of mistakes can still need a route that has left.

**Routes that share a receipt's row leave together and come back together.** They share it if it names one's
transfer and the other has a correction from it, or if both have corrections from it.

The route's entries are then left as they were posted, and stay in journal.csv. So its losses stay in the
books, though the other reports no longer show it. In case a route was left out by accident, the summary
ends with a line like this one:

```
Entries left standing on routes outside the export: 3
```

It counts the entries that have units standing, and a variant once. If there are none, it isn't printed. Nothing
marks a route as closed, so for a late receipt, export the route again, with all of its dispatches and receipts,
and every route that shares a row with it.

- **Cut by route, and not by each row's date.** A row that's in the export without one of its routes has a false
  surplus. The run is refused if that would reuse a standing correction's units, or directly undo a write-off that
  was posted once the row was entered. Then put back the route that it asks for. Where many trucks' mistakes in one
  product overlap, that can take many tries, so cut at a quiet time.
- **Otherwise a false surplus goes unnoticed.** It can hide a loss that isn't posted yet. It can undo a posted one
  if it was entered after the write-off, if its transfer's number has been used again, or if it refills or displaces
  another receipt, which then explains the loss.
- **A shared row that's left out goes unnoticed too.** The route that's still in the export lacks those units, so
  goods that it delivered are written off.
- **A transfer's number can be used again once its route has left,** for goods that are dispatched after its
  entries' `as_of`. Those entries are left standing. A row with the same transfer and product that's dispatched at
  or before an entry's `as_of` means that the transfer has moved, so the entry is reversed. **So does any such row if
  the entry has no `as_of`, or its route is still in the export.** Entries from a run without `--posted` have none.
- If a transfer is really moved, and given a later date, keep its old route in routes.csv for that run. Otherwise
  its old entries are left standing.
- A route that leaves before it's settled never has its shortages written off, and with no entries it isn't counted.

## What's proved, and what's tested
The proofs start at the rows that were read from the files, and end at the figures and entries that are
handed to the reports. They cover every run that finishes. The numbers are those of the rules in
[NOTES.md](NOTES.md).

**Each run knows only its own export and journal.** If a route leaves and one of its receipts stays, the units
that the route received normally can be used again, and hide another route's true loss. The proofs don't rule out
the cases that "Trimming the export" calls unnoticed.

Proved about the matching:
- Each dispatched unit is counted as received, redirected, in transit or missing exactly once, for
  each row and in the routes' totals (1).
- Within a run, no unit on a receipt is used twice (2).
- A receipt is only matched as "How it matches" and NOTES.md allow, and counts under the right mistake.
  Unrelated products are never matched.
- A surplus explains a shortage only if the truck is logged at that site after the dispatch and the loading, and
  before the receipt (3). Nothing checks that the truck was still there to be loaded.
- Every surplus that could explain a shortage is considered, whether directly or as a refill.
- A receipt with the right transfer, site and product is accepted after any logged visit that could
  have brought the goods, even one that was out of turn.
- If a dispatch's own stop has no logged arrival, goods that the site booked to the right transfer and
  product, at or after the dispatch, are never counted as missing (8).
- A dispatched row is filled first by the receipts that agree with it, earliest first, and only what's over is a
  surplus (5). It never ends up with fewer units received than they gave it (5).
- Goods are never counted as missing while their dispatch, or any stop on their route, is still to come or
  within the grace period (4). After that, they're never left in transit.
- Nothing is reconciled if `--as-of` is in the future, an arrival is more than 24 hours in the future, or a
  transfer lists a product twice up to `--as-of`. Rows after `--as-of` play no part in the matching.
- The rule for where a dispatch is loaded and unloaded picks the visits that NOTES.md gives.

Proved about the entries, if the books work as "Output" says:
- Posting them leaves each transit, stock and loss account with the units of each product that the reports
  call for (7). With `--posted`, that holds for the whole journal, plus the units of any entries left standing.
- Without `--posted`, every entry is valued at its product's cost, and a route's write-offs add up to its
  missing units and its loss in pesos.

Proved about the journal:
- The entries that were read stay as they were (9).
- An entry is left standing just when it has units standing, its route has left the export, and no dispatched
  row has its short transfer and product, other than one after its `as_of`. None of its units is then reversed
  (12).
- A run is refused if it would reuse the units that such an entry took from a receipt (2). That holds only while
  the receipt's row has the same number, site, transfer and product.
- No run both reverses a write-off and posts a correction for its transfer and product from a stray receipt (13).
- No entry is reversed by more than was posted, and no reversal is reversed. A reversal is at its entry's cost,
  so an entry that's wholly reversed leaves no centavo in any account (10).
- Given the entries that should stand, the journal ends up with just their units. If it has them already, nothing
  is added. That a rerun asks for the same entries, and so posts nothing (11), is only tested.
- A journal is refused if it has an `as_of` after `--as-of`, or units standing with no dispatched row on a
  route that's in the export.

Checked on every run, since the sharing out of surpluses isn't proved. A failed check would stop the
program before it wrote anything:
- Each match is allowed, and takes no more units than are left. A receipt that gives up units is refilled with as
  many from a true surplus, and both steps fit the rule for a wrong transfer (5).
- No other way to share out the surpluses would explain more units (6), or as many with fewer given up
  (5). It's proved that this check is enough, and only tested that the sharing passes it.

Only tested:
- Reading the files: that valid ones are accepted, and that each row up to `--as-of` is kept with its values.
- That the command hands the right options and results from each step to the next.
- Reading a journal: that a valid one is accepted, that other bad ones are refused, and that one the program wrote
  reads back the same, whatever characters the ids have (11).
- Which entries count as alike, and that no more is posted than the difference. That reversals take from the
  newest entry first, that new entries are at today's cost, and their order and numbers.
- That with `--posted`, entries.csv has just the new entries and journal.csv has them all (9), and that the
  other reports don't change (9).
- Writing the figures into the reports and the summary, the summary's own sums and counts, and the value
  of the surpluses.
- That received, redirected and in-transit units are totaled under the right route, and that a
  correction has the right route, receipt and reason on it.
- Which explanation is preferred, among those that explain and give up as many units, and that the order
  of the rows doesn't matter.
- That the reports appear whole or not at all, through kills, power cuts and two runs at once.
- That a folder that's there already keeps its group and permissions (14).

The whole command is also compared with a slow model on generated networks. They have repeated sites,
stops that are unlogged or out of turn, mixed-up transfer numbers, rows after `--as-of`, and varied
`--grace` and `--early`. Posting has its own model, for mornings between which receipts, dispatches and
costs change, and routes leave, come back, are renamed and give way to trips with the same transfer numbers.

A year with 1.2 million dispatched rows takes about 5 seconds and 750 MB. Shortages that compete for
the same surpluses cost more, by the square of their number: 18,000 of one product among ten sites
also take about 5 seconds, or twice that if some of their receipts have to give up units. Receipts with
no transfer number all compete like that. A year of 400,000 rows, for 20 products among ten sites, takes
15 seconds if 30% of its receipts lack the number, and two and a half minutes if they all do.

The year with 1.2 million rows has a journal of 75,000 rows, which adds little. A journal of 2.6 million rows
brings the run to 10 seconds and 2.5 GB. Trimmed to its last three months, that year takes under 2 seconds and
300 MB with its 75,000-row journal.
