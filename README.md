# Transfers between warehouses

`transfers` reconciles goods sent and received across a warehouse network. It matches the receipts
that agree with their dispatches, and then connects the remaining shortages to surpluses along the
same truck's route. It writes the correcting entries, and each route's true losses.

## Running it
Build it with `stet release -o out/transfers`, and try the example:

    out/transfers example --as-of 2025-03-07T18:00:00-06:00 --out out/reports

```
Route        Dispatched  Received  Redirected  In transit  Missing  Loss (MXN)
BAJIO-03          1,000       938          48           0       14   13,460.00
NORTE-04             48        48           0           0        0        0.00
PACIFICO-07         120         0           0         120        0        0.00
All routes        1,168       986          48         120       14   13,460.00

Finding                       Units  Value (MXN)
Unloaded at the wrong stop       48     1,848.00
Booked as another variant        20     1,798.00
Booked to the wrong transfer     36     4,032.00
Unexplained surplus               2    12,998.00
```

Of the 60 bottles of oil that GDL is short, 48 were left at QRO. GDL is also short two televisions,
and MTY has two too many, but that truck never went to MTY, so they're a loss.

| Option | Meaning |
|-|-|
| `--as-of TIME` | The time up to which the files are complete. It's required, and can't be in the future. Later dispatches and receipts are left out, with a warning. |
| `--out FOLDER` | Where to write the reports. It has to be new or empty. Without it, only the summary is printed. |
| `--grace 48h` | How long a site has to enter a receipt. |
| `--early 1h` | How long before the truck's logged arrival an ordinary receipt may be entered, since clocks differ. With no log, it's counted from the planned time, but only while that's after `--as-of`. It never applies to a surplus. |

It exits with 0 even if there are losses, with 1 for a mistake in a file (it names the line), with 2
for a wrong option or a file that can't be read, and with 3 if the output can't be written.

## Input
The folder has four CSV files in UTF-8, as in [example/](example). Columns are found by name, and
any others are ignored. Times have an offset, as in `2025-03-03T10:20:00-06:00`.

| File | A row is | Columns (those in brackets may be blank) |
|-|-|-|
| products.csv | a product | sku, [family], unit_cost |
| routes.csv | a stop on one trip of one truck | route, stop, site, due_at, [arrived_at] |
| dispatches.csv | a product on a transfer | transfer, route, from, to, sku, quantity, dispatched_at |
| receipts.csv | a product on a receipt | receipt, site, [transfer], sku, quantity, received_at |

Products with the same `family` are variants. `stop` is a number that orders the stops, and the site
where the truck loads is one of them. `arrived_at` is blank until the truck gets there.

## How it matches
Receipts with a dispatch's transfer, site and product are counted first. If the truck's arrival isn't
logged, and `--as-of` is at or after its planned time, such a receipt counts however far ahead of the
plan it was entered, so long as it isn't from before the dispatch.

**So a receipt that's wrongly booked to such a transfer is believed.** That transfer shows as received,
and the one that really brought the goods can be written off in its place. This holds even if an
earlier run, before the planned time, had corrected the booking.

After that, a surplus can explain a shortage only if the truck is logged at that site after it loaded
the goods and before the receipt was entered, and one of these mistakes fits:

| Mistake | The surplus is | The goods count as |
|-|-|-|
| `wrong_stop` | the same product at another stop | redirected |
| `wrong_variant` | a variant at the right site | received |
| `wrong_transfer` | the same product at the right site, booked to another transfer or to none | received |

Unless it names the short transfer, the surplus also has to be entered within the grace period of the
truck's visit, and the shortage has to be overdue. Surpluses are shared out to explain as many units
as possible. What's still short is in transit until the grace period has passed for every stop on its
route, and then it's missing. [NOTES.md](NOTES.md) has the finer points.

## Output
| File | Holds |
|-|-|
| entries.csv | the corrections and write-offs |
| losses.csv | each route's units received, redirected, in transit and missing, and its loss in pesos |
| lines.csv | the same for each dispatched row |
| surpluses.csv | the received units that no shortage accounts for |

Each row of entries.csv moves a product from one account to another. The books are taken to put a
dispatch in the `transit` account of its site and transfer, and to move a receipt from the `transit`
account that it names to the site's `stock`. A correction clears a shortage's account against a
surplus's, a variant takes two rows that swap the products in stock, and a write-off goes to `loss`.

**Each run restates everything in its input,** and doesn't know what was posted before. Post a
route's entries once, after its grace period. If a later run changes them, reverse the old ones.

## What's proved, and what's tested
Proved for every input:
- Each dispatched unit is counted as received, redirected, in transit or missing exactly once, for
  each row and in the routes' totals.
- No unit on a receipt is used twice.
- The rule for a match accepts a surplus only if the truck could have carried the goods there in
  time, and never accepts an unrelated product.
- A row's goods are never counted as missing while their dispatch, or any stop on their route, is
  still to come or within the grace period. After that, they're never left in transit.
- At a stop with no logged arrival, goods that the site booked to the right transfer and product, at
  or after their dispatch, are never counted as missing. This assumes that no transfer lists a product
  twice. Refusing a file that does is only tested.

The search for explanations isn't proved. Each match that it proposes is checked at run time against
the rule for a match and the units that are left, and a bad one would stop the program before it wrote
anything.

Only tested:
- Reading the files, leaving out later rows, the amounts in pesos, and writing the entries and reports.
- That ordinary receipts are matched first, that as many units as possible are explained, and that
  the entries balance the books. These are compared with a slow model on generated networks.
- That the reports appear whole or not at all, through kills, power cuts and two runs at once.

A year with 1.2 million dispatched rows takes about 5 seconds and 700 MB. Shortages that compete for
the same surpluses cost more, by the square of their number: 18,000 of one product among ten sites
also take about 5 seconds.
