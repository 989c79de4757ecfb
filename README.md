# Transfers between warehouses

When one warehouse reports a shortage and another reports a surplus, they're often the same goods.
The `transfers` command reads what was dispatched on each truck and what each site received, and
finds those cases. It writes the entries that correct the books, and each route's true losses.

## Running it
Build it with `stet release -o out/transfers`, and try the example:

    out/transfers example --as-of 2025-03-07T18:00:00-06:00 --out out/reports

```
Route        Dispatched  Received  Redirected  In transit  Missing  Loss (MXN)
BAJIO-03          1,000       938          48           0       14   13,460.00
NORTE-04             48        48           0           0        0        0.00
PACIFICO-07         120         0           0         120        0        0.00
All routes        1,168       986          48         120       14   13,460.00

Finding                       Units  Value (MXN)
Unloaded at the wrong stop       48     1,848.00
Booked as another variant        20     1,798.00
Booked to the wrong transfer     36     4,032.00
Unexplained surplus               2    12,998.00
```

Of the 60 bottles of oil that GDL is short, 48 were left at QRO. GDL is also short two televisions,
and MTY has two too many, but that truck never went to MTY, so they're a loss.

| Option | Meaning |
|-|-|
| `--as-of TIME` | The files are complete up to this time. It's required, and can't be in the future. Later dispatches and receipts are left out, with a warning. |
| `--out FOLDER` | The reports go in this new folder, whose parent has to exist. An existing one is refused, even if it's empty, so name a new one inside it. Without it, only the summary is printed. |
| `--grace 48h` | A site has this long to enter a receipt. This grace period can be up to 90 days (`2160h`). |
| `--early 1h` | A rightly booked receipt, which `--help` calls ordinary, may be entered this long before the truck arrives, since clocks differ. |
| `--posted FILE` | Only changes to this journal are entered. See [Posting every morning](#posting-every-morning). |

It exits with 0 even if there are losses, with 1 for a mistake in a file (it names the line), with 2
for a wrong option or a file that can't be read, and with 3 if the output can't be written.
Read the [limits](#limits) before you rely on the figures.

### Input
The folder holds the *export*, which is four CSV files in UTF-8, as in [example/](example). Columns are
found by name, and any others are ignored. Times have an offset, as in `2025-03-03T10:20:00-06:00`.

| File | A row is | Columns (those in brackets may be blank) |
|-|-|-|
| products.csv | a product | sku, [family], unit_cost |
| routes.csv | a stop on one trip of one truck | route, stop, site, due_at, [arrived_at] |
| dispatches.csv | a product on a transfer | transfer, route, from, to, sku, quantity, dispatched_at |
| receipts.csv | a product on a receipt | receipt, site, [transfer], sku, quantity, received_at |

Products with the same `family` are variants. `stop` is a number that orders the stops, and the site
where the truck loads is one of them. `due_at` is the planned arrival, and `arrived_at` is the logged one.
That's blank until the truck gets there, and can't be more than 24 hours ahead of the clock.

### Output
| File | Holds |
|-|-|
| entries.csv | the corrections and write-offs |
| losses.csv | each route's units received, redirected, in transit and missing, and its loss in pesos |
| lines.csv | the same for each dispatched row |
| surpluses.csv | the received units that no shortage accounts for |

Each row of entries.csv moves a product from one account to another. The books are taken to put a
dispatch in the `transit` account of its site and transfer, and to move a receipt from the `transit`
account that it names to the site's `stock`. A correction clears a shortage's account against a
surplus's, a variant takes two rows that swap the products in stock, and a write-off goes to `loss`.

**Without `--posted`, each run restates everything in its input,** whatever was posted before.

### How it matches
A receipt *agrees* with a dispatch if it has the same transfer, site and product, and was entered neither before
the dispatch nor more than `--early` before the truck's arrival. If that isn't logged, the planned time stands in
for it, but only while that's after `--as-of`. Agreeing receipts are counted first. What a dispatch then lacks
is a *shortage*, and what a receipt has left is a *surplus*.

A surplus can explain a shortage only if the truck is logged at that site after it loaded the goods and before
the receipt was entered, and one of these mistakes fits:

| Mistake | The surplus is | The goods count as |
|-|-|-|
| `wrong_stop` | the same product at another stop | redirected |
| `wrong_variant` | a variant at the right site | received |
| `wrong_transfer` | the same product at the right site, booked to another transfer or to none | received |

Unless it names the short transfer, the surplus also has to be entered within the grace period of the truck's
latest visit, and the shortage has to be *overdue*. That means that the grace period has passed since its
dispatch, its planned arrival and any logged arrival. Surpluses are shared out to explain as many units as possible.

An agreeing receipt may also give up units to another transfer's shortage, if a surplus *refills* its own transfer,
unit for unit. That puts right two loads that were booked to each other's transfers. Both steps have to fit
`wrong_transfer`, and each has its own entry, so two swapped loads of 10 show as 20 units.

What's still short is in transit until the grace period has passed for every stop on its route, and then
it's missing. [NOTES.md](NOTES.md) has the finer points.

## Posting every morning
Give `--posted` the *journal* of all that's been posted. entries.csv then holds only what's still to post, and a
fifth file, journal.csv, is ready for tomorrow. To start a journal, use an entries.csv from a run without
`--posted`, once you've posted it, or just its header.

This goes on from the example. Saturday's run posts five entries, and then GDL enters five of the bottles that
were written off:

    cp -r example out/in
    head -1 out/reports/entries.csv > out/empty.csv
    out/transfers out/in --as-of 2025-03-08T07:00:00-06:00 --posted out/empty.csv --out out/sat
    echo G-215,GDL,T-103,ACEITE-1L,5,2025-03-08T10:00:00-06:00 >> out/in/receipts.csv
    out/transfers out/in --as-of 2025-03-09T07:00:00-06:00 --posted out/sat/journal.csv --out out/sun

Sunday's summary ends with this table:

```
To post               Entries  Units  Value (MXN)
Corrections                 0      0         0.00
Write-offs                  0      0         0.00
Corrections reversed        0      0         0.00
Write-offs reversed         1      5       192.50
```

An entry's units *stand* until they're reversed. Each run compares them with what it would write without
`--posted`. It posts what's lacking at today's cost, and reverses any excess at the cost at which it was posted.
Both files gain two columns. `reverses` is the number of the entry that's reversed, and `as_of` is the `--as-of`
of the run that made the entry.

**A change of cost alone posts nothing.** The other reports stay at today's cost, so their pesos can differ from
the books'.

A run writes nothing, and exits with 2, if `--as-of` is earlier than any `as_of` in the journal. It exits with 1 if
the journal has an entry that the program couldn't have written, and in these three cases:
- An entry stands on a route in routes.csv, but its transfer and product have no dispatched row up to `--as-of`.
  So keep a cancelled dispatch, with a quantity of 0, as long as its route stays.
- The run would use a receipt's units that were already used for a route that has left the export.
- The run would reverse a write-off in favor of a *stray* receipt that was entered by the write-off's `as_of`, or at
  any time if it has none. A stray receipt names a transfer with no dispatched row up to `--as-of`. Put that
  transfer's route back, or correct the number if it's mistyped.

## Trimming the export
A route can leave the export once it's *settled*, with nothing in transit and its entries posted. Keep the whole
journal, and cut by route, not by each row's date. Take out its stops, its dispatches, the receipts' rows that
name its transfers, and those that its corrections name. Two rules hold it back:
- **A route stays while any goods are in transit that were dispatched no later than one grace period after the last
  receipt that would leave with it.** That goes for goods on any route, since they may have been booked to its
  transfers. The program can't check this.
- **Routes that share a receipt's row leave together and come back together.** They share it if it names one's
  transfer and the other has a correction from it, or if both have corrections from it.

If a run is refused, put back the route that it asks for. Where many trucks' mistakes overlap, that can take many
tries, so cut at a quiet time. For a late receipt, export its route again, with all of its dispatches and receipts.

A departed route's entries are *left standing*, so its losses stay in the books, though the other reports no longer
show it. The summary then ends with a count of those entries, in case a route was left out by accident.

Its transfers' numbers can then be used again, for goods that are dispatched after its entries' `as_of`. If a row
on another route has an entry's transfer and product, and is no later than that, the transfer has moved, so the entry
is reversed. **A later row reverses it too, if it has no `as_of` or its route is still in the export.** Entries from
a run without `--posted` have none. If you really move a transfer and give it a later date, keep its old route in
routes.csv for that run, or its old entries are left standing.

## Limits
Each of these can give wrong figures, usually with no warning.

**Mistakes in the files**
- A placeholder such as `NULL` in `family` makes unrelated products variants, so spare oil can hide missing
  televisions. Leave the cell blank.
- If a truck is logged late, rightly booked goods are written off, and their receipt can hide another route's
  loss. A longer `--early` helps.
- A mistyped year in one stop's `due_at` can keep the whole route's shortages in transit.
- A receipt that's entered twice, under two numbers, looks like a surplus, and can hide a real loss.
- A bare `"` used as a ditto mark swallows the rows up to the next one, even in an ignored column.
- A dispatch is taken to be on the truck that it names, even if it's dated after that truck left.

**What the matching misses**
- A receipt that's wrongly booked to an unlogged truck's transfer is believed once that truck is due, even if an
  earlier run had corrected it. The transfer that really brought the goods can be written off in its place.
- Two mistakes at once show as a loss and a surplus. That includes goods left at the wrong stop, or taken for a
  variant, that were booked to another truck's transfer, even a cancelled one.
- So can a chain of three wrong bookings. A refill has to be a true surplus, or an old surplus could hide a theft
  weeks later.
- A surplus explains nothing if it's entered at an unlogged stop, or even just before the logged arrival.
- A surplus that names the short transfer has no deadline, so it can undo a loss a year later.
- Goods are taken to be loaded on the last visit to their origin before their stop. Any that were loaded on an
  earlier visit, and left in between, are written off.

**When posting**
- A journal that lacks entries is believed, and they're posted again. So give it yesterday's journal.csv, and not
  the entries.csv beside it. Losses are also posted again if a spreadsheet has dropped the ids' leading zeros.
- A longer `--grace` can reverse posted losses. So can an earlier `--as-of`, if the entries have no `as_of`.
- A later run may use a surplus differently, and reverse posted entries. Trimming a route can change a tie too.
- A route's receipts have to stay in the export as long as it does, or its goods are written off.

**When trimming**
- A receipt's row that's in the export without one of its routes has a false surplus. Unless the run is refused,
  that can hide a loss that isn't posted yet, as a late receipt for a departed route does.
- A false surplus can also undo a posted loss. That happens if it was entered after the write-off, if its
  transfer's number is edited or used again, or if it refills or displaces another receipt, which then explains
  the loss.
- If a shared row is left out, the route that's still in the export has delivered goods written off.
- A route that leaves before it's settled never has its shortages written off, and with no entries it isn't
  counted in the summary's last line.
- A longer chain of mistakes can need a route that was trimmed by the rules.
- A new receipt with the number, site, transfer and product of a departed correction's can stop the run.

### Speed
A year with 1.2 million dispatched rows takes about 5 seconds and 750 MB, or 10 seconds and 2.5 GB with a journal
of 2.6 million rows. Shortages that compete for the same surpluses cost more, by the square of their number.
A year of 400,000 rows, for 20 products among ten sites, takes minutes if no receipt has a transfer number. So can
a year in which families of 30 variants have a few loads in a hundred misbooked.

## What's proved, and what's tested
The proofs start at the rows that were read, and end at the figures and entries that are handed to the reports.
They cover every run that finishes. Each run knows only its own export and journal, so they don't rule out the
limits above. The numbers are those of the rules in [NOTES.md](NOTES.md).

These are proved about the matching:
- Each dispatched unit is counted as received, redirected, in transit or missing exactly once, for each row and in
  the routes' totals (1). No unit on a receipt is used twice in a run (2).
- A receipt is only matched as "How it matches" and NOTES.md allow, and counts under the right mistake. Products
  are only confused within a family. The rule for where goods are loaded and unloaded picks the visits that
  NOTES.md and "Limits" give.
- A surplus explains a shortage only if the truck is logged at that site after the dispatch and the loading, and
  before the receipt (3). Every surplus that could explain one is considered.
- A dispatched row is filled first by its agreeing receipts, earliest first, and never ends up with fewer units
  received than they gave it (5).
- If a dispatch's stop isn't logged, goods that the site booked to the right transfer and product, at or after the
  dispatch, are never missing (8).
- Goods are never missing while their dispatch, or any stop on their route, is still to come or within the grace
  period (4). After that, they're never left in transit.
- Nothing is reconciled if `--as-of` is in the future, an arrival is more than 24 hours in the future, or a
  transfer lists a product twice up to `--as-of`. Later rows play no part in the matching.

These are proved about the entries, if the books work as "Output" says:
- Posting them leaves each account with the units of each product that the reports call for (7). With `--posted`,
  that holds for the whole journal, plus the units of any entries left standing.
- Without `--posted`, every entry is at its product's cost, and a route's write-offs add up to its missing units
  and its loss.
- The entries that were read from a journal stay as they were (9). If it already has just the units that should
  stand, nothing is added.
- No entry is reversed by more than was posted, and one that's wholly reversed leaves no centavo behind (10).
- An entry is left standing just when it has units standing, its route has left, and no dispatched row has its
  transfer and product, other than one after its `as_of`. None of its units is then reversed (12).
- The three cases in "Posting every morning" are refused (2, 13), and so is an `--as-of` before any in the journal.
  Used units are only recognized while the receipt's row has the same number, site, transfer and product.

The sharing out of surpluses isn't proved, so these are checked on every run, before anything is written:
- Each match is allowed, and takes no more units than are left. A receipt that gives up units is refilled with as
  many from a true surplus, and both steps fit the rule for a wrong transfer (5).
- No other sharing would explain more units (6), or as many with fewer given up (5). It's proved that this check
  is enough, and only tested that the sharing passes it.

These are only tested:
- Valid files and journals are read with their values, and other bad ones are refused.
- The command hands the right options and results from each step to the next.
- The preferred explanation is chosen, and the order of the rows doesn't matter.
- Received, redirected and in-transit units are totaled under the right route, and a correction has the right
  route, receipt and reason on it.
- The right entries count as alike, and only their difference is posted, at today's cost and in the right order.
  The newest is reversed first, and a rerun posts nothing (11).
- The reports and the summary show the right entries, figures and sums. journal.csv has every entry, and the
  journal changes no other report (9).
- The reports appear whole or not at all, through kills, power cuts and two runs at once. An existing folder keeps
  its group and permissions (14).

The tests also compare the whole command, and morning after morning of posting, with slow models on generated
networks. `stet prove --thorough` and `stet test --thorough --scripts` run all of these checks.
