# Reviews

## 2027-01-08, at 0f37d4e
One bug was found, in trimming the export. The program wasn't changed.

### Bug: trimming as README.md says can undo a remaining route's true loss
products.csv has `TV,,6499.00`, and the other files have these rows under their usual headers:

```
routes.csv      R1,1,CDMX,2025-03-01T00:00:00Z,2025-03-01T00:00:00Z
                R1,2,GDL,2025-03-01T05:00:00Z,2025-03-01T05:00:00Z
                R2,1,CDMX,2025-03-02T00:00:00Z,2025-03-02T00:00:00Z
                R2,2,GDL,2025-03-02T05:00:00Z,2025-03-02T05:00:00Z
dispatches.csv  T1,R1,CDMX,GDL,TV,20,2025-03-01T00:00:00Z
                T2,R2,CDMX,GDL,TV,10,2025-03-02T00:00:00Z
receipts.csv    G1,GDL,T1,TV,24,2025-03-02T08:00:00Z
```

    transfers in --as-of 2025-06-01T00:00:00Z --out day1
    sed -i '/R1,/d' in/routes.csv in/dispatches.csv
    transfers in --as-of 2025-06-02T00:00:00Z --posted day1/entries.csv --out day2

The first run is right: 4 of G1's units are T2's, and 6 televisions are written off. R1 is settled, so it's taken
out. G1 stays, since step 3 of "Trimming the export" says to keep a row that a remaining route needs for a correction.

**The right answer** is to post nothing, or to refuse the run. 30 were sent and 24 received, so 6 are still lost.
G1's other 20 units were T1's, and no unit on a receipt may be used twice (rule 2 in NOTES.md).

**The program** exits with 0 and no warning. It reverses the write-off of 38,994.00 pesos, and gives T2 six of T1's
units. It reports no loss and a surplus of 14. R1 has no entries, so the line about routes outside the export
isn't printed either. README.md does say further on that routes which share a row should leave together, but it
gives a refusal as the sign of that, and there's none here.

It also happens if the kept row has no ordinary units. Give T1 its 20 on a receipt of their own, which leaves with
R1, and make G1 10. Make T2 4, and have R2 go on to MTY with a T3 of 6 that never arrives. The full export writes
T3 off, as G1 is booked to another truck. The trimmed one reverses that, and calls the 6 redirected.

Of about 13,000 small, crowded networks that were trimmed by the three steps, 5% had a loss undone like this, and 7%
were refused. In 5,000 more, every change to the books came where a kept row named a transfer that had left.

### For the owner to decide
Each of these was tried. README.md or NOTES.md names or implies them, but they can put wrong figures in the books.
Unless it says otherwise, the run exits with 0 and no warning.

With `--posted`:
1. **A reused transfer number undoes an old route's loss.** T1 to GDL lost 6 televisions in March, and its route
   left. In July another T1 takes televisions to MTY, and all arrive. March's write-off is reversed. This goes
   against the ticket's first "must hold", and is the first open question in NOTES.md. Decide it first.
2. **A late receipt for a route that has left can hide a new loss.** GDL books 6 to the old T1, just after a new
   truck comes 6 short. The new route shows no loss, and the old one keeps its own. The full export gives the opposite.
3. **An old route's ordinary receipt that stays behind** reversed another route's write-off of 10.
4. **A kept receipt whose transfer is edited** after its correction's route has left is used a second time, and
   reversed another route's write-off. Unedited, it's refused.
5. **A reused receipt number can stop the run.** If a new receipt has the number, site, product and transfer (or
   blank) of an old correction's, it's refused as used. Putting the route and its receipt back is refused too,
   as a repeated row.
6. **A journal that lacks entries is believed.** Given yesterday's entries.csv in place of journal.csv, a loss
   is written off again. A journal that's cut off between two entries is accepted too.
7. **A journal that was started from a plain entries.csv has no `as_of`,** so an earlier `--as-of` reversed its loss.
8. **A route that leaves while it's in transit** is never written off, or counted in the summary's last line.
   One that's exported without its receipts is written off in full.

In any run:

9. **A receipt that's entered twice, under two numbers,** hid another truck's loss of 10.
10. **A mistyped year in `due_at`,** such as 2205 on any one stop, keeps the whole route's shortages in transit.
11. **Goods that did arrive are written off** after two mistakes at once, a chain of three wrong bookings, a surplus
    that's entered a minute before the truck's log, or a drop between two visits to the origin. So are those that
    were booked to an unlogged truck's transfer. And a dispatch that's dated after its truck left can be explained
    by that truck's surplus. The owner has accepted most of these already.
12. **400,000 rows with no transfer numbers on their receipts** took four minutes on a busy machine.

### What else was tried, and was right
- The 32 given cases.
- The 13,000 networks, three mornings each, against a model written from README.md. The units left short and
  surplus agreed. The journal matched a plain run on shuffled rows, and a rerun posted nothing, with quotes, commas,
  newlines and formula signs in the ids. These routes visited no site twice.
- Odd costs, quantities, times and durations, the years 0 to 9999, other encodings, stray quotes, and files that
  were empty, doubled or cut short. The example's journal was cut at every byte. Nothing panicked.
- A journal through a pipe or a link, `--out` on the input or the journal's folder, and a full standard output.
- 1.2 million rows (4 s, or 1 s trimmed), a route with 2,190 stops (6 s), and 2,000 variants in one load with no
  transfer number (1 s, 700 MB).

## 2027-01-08, second review, at 96a6f84
This looked where the first didn't, and found four more bugs. The program wasn't changed. In each it exits with 0
and no warning. The first three start from `TV,,6499.00` in products.csv, and these rows:

```
routes.csv      R1,1,CDMX,2025-03-01T00:00:00Z,2025-03-01T00:00:00Z
                R1,2,GDL,2025-03-01T05:00:00Z,2025-03-01T05:00:00Z
                R2,1,CDMX,2025-03-02T00:00:00Z,2025-03-02T00:00:00Z
                R2,2,GDL,2025-03-02T05:00:00Z,2025-03-02T05:00:00Z
dispatches.csv  T1,R1,CDMX,GDL,TV,10,2025-03-01T00:00:00Z
                T2,R2,CDMX,GDL,TV,10,2025-03-02T00:00:00Z
```

### Bug 1: bringing a route back for a late receipt can undo its true loss
receipts.csv has `G1,GDL,T1,TV,14,2025-03-02T08:00:00Z`. Each `--as-of` is at midnight UTC, and each run after the
first is given the journal so far.
1. On 2025-06-01, 4 of G1's units go to T2, and 6 are written off. That's right.
2. On 2025-06-02, both routes and G1 leave together, as README.md advises. Nothing is posted.
3. GDL enters one more: `G2,GDL,T2,TV,1,2025-06-02T08:00:00Z`. README.md says to "export the route again, with all
   of its dispatches and receipts". So on 2025-06-03 the export has R2, T2, G2, and G1, which R2's correction names.

**The right answer** is to reverse 1 unit, or to refuse the run. 20 were sent and 15 received, so 5 are still lost.
The full export gives just that.

**The program** reverses all 6 (38,994.00 pesos), gives T2 five of T1's units, and reports no loss, against rule 2 in
NOTES.md. If G1 is left out, it reverses the correction and writes off 3 more, for a loss of 9. So R2 can't come back
without R1, and nothing says so. This is akin to the first review's bug, but having the routes leave together
doesn't avoid it.

### Bug 2: trimming a settled route can write off another truck's delivery
receipts.csv has `G1,GDL,T1,TV,10,2025-03-01T06:00:00Z` and `G2,GDL,T1,TV,10,2025-03-02T06:00:00Z`. G2 is R2's load,
booked to the old transfer.

    transfers in --as-of 2025-03-03T12:00:00Z --out day1
    sed -i '/R1,/d; /,T1,/d' in/routes.csv in/dispatches.csv in/receipts.csv
    transfers in --as-of 2025-03-04T12:00:00Z --posted day1/entries.csv --out day2

After the first run R1 is settled, with nothing in transit and nothing to post. Step 3 of "Trimming the export" takes
G2 out, since it names T1 and no correction names it. None can yet, as T2 isn't overdue.

**The right answer** is a `wrong_transfer` of 10 and no loss, since all 20 arrived. That's what's posted if G2 stays.

**The program** writes off T2's 10 (64,990.00 pesos), and shows no surplus that would give it away. It can't see the
missing row, so it's following the steps that goes wrong. The same happens when R1 is three months older than R2.

### Bug 3: with a `--grace` of over a week, the loss can go to the wrong route
receipts.csv has `G1,GDL,,TV,10,2025-03-10T05:00:00Z`, which is 9 days after R1 and 8 after R2.

    transfers in --as-of 2025-06-01T00:00:00Z --grace 240h

**The right answer** is that R2 received its 10, and R1 lost 64,990.00 pesos. All else is equal, and NOTES.md then
prefers "the truck that came last before the receipt".

**The program** gives G1 to R1, and charges the loss to R2. The routes' names decide it: rename R1 to R3, and the
answer is right. It's also right if G1 is entered within a week of R2's arrival.

### Bug 4: an empty folder that's given to `--out` loses its group
    mkdir reports; chgrp 1234 reports; chmod 2770 reports
    transfers example --as-of 2025-03-08T00:00:00Z --out reports

**The right answer** is that a folder that was set up for one group, such as the accountants, stays theirs alone, or
that it's refused. README.md allows an empty folder, and doesn't say that it's replaced.

**The program,** with a umask of 022, leaves a folder with mode 750 and the user's own group, and files with 644. So
group 1234 no longer has access to the reports, and everyone in the user's group has.

### For the owner to decide
Each was tried, and they're numbered on from the first review's. Unless it says otherwise, the run exits with 0 and
no warning.

13. **A placeholder in `family` makes unrelated products variants.** With `NULL`, `N/A` or `-` on both, 10 bottles
    of oil (385.00) explained 10 missing televisions (64,990.00), and no loss was shown.
14. **A truck that's logged late moves a loss to the wrong route.** GDL booked T2 rightly, 66 minutes before R2's log.
    T2 was written off, and its receipt hid R1's true loss.
15. **A journal whose ids lost their leading zeros,** as in a spreadsheet, has its losses written off again. Route
    `007` and transfer `0012` became `7` and `12`, so the entry counted as outside the export. The only sign is the
    summary's last line, which is there every day once routes are trimmed.
16. **A different `--grace` reverses posted losses.** `480h` for `48h` reversed both routes' recent write-offs, though
    an `--as-of` that goes back is refused for that very reason.
17. **A surplus that names the short transfer has no deadline.** One entered at another stop a year later turned
    a loss of 10 into 10 redirected.
18. **A cancelled transfer still ties a receipt to its truck.** Goods left at QRO, and booked there to a transfer of 0
    on a truck that never ran, were written off beside a surplus.
19. **Bare ditto marks in an ignored column swallow rows.** With `"` as the note on the example's last six receipts,
    each pair reads as one row, as CSV allows. The loss rose from 13,460.00 to 219,718.00.
20. **Large families are slow, even when nearly all receipts have a transfer number.** A year of 1.2 million rows,
    with 5% short, among ten sites and two families of 30 variants, took 16 s. With 3% of loads booked to the site's
    previous transfer it took 80 to 110 s. With one site giving no numbers, it was stopped after eight minutes.
    Other runs shared the machine. With 200 families of 10 among 20 sites, each took 4 s.
21. **A tie can go the other way when a route leaves,** though it shares no receipt. In one network of 10,000, two
    corrections were reversed and posted afresh. No loss changed.

### What else was tried, and was right
- 20,000 small networks against a new model, with sites visited twice, stops unlogged or out of turn, varied
  `--grace` (to 48h) and `--early`, and quantities up to 4,294,967,295. They agreed on the units left short and
  given up, each correction's reason and route, and the routes' totals. The preferred explanation agreed too, by the
  code's own weights, though only roughly in the 212 where a receipt gave up units.
- 10,000 settled networks, split so that routes which share a receipt stayed together. Apart from 21, neither part
  posted anything.
- Options before the folder, with `=`, empty or repeated. Control characters in a route's name are made safe in the
  summary. A blank first line and an id that starts with `#` are read. CR line endings, and an input file that's
  linked from outside its folder, are refused.
- 1.2 million rows with a week's grace (4 s).
