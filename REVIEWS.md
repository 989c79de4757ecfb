# Reviews

## 2027-01-08, at 0f37d4e
One bug was found, in trimming the export. The program wasn't changed.

### Bug: trimming as README.md says can undo a remaining route's true loss
products.csv has `TV,,6499.00`, and the other files have these rows under their usual headers:

```
routes.csv      R1,1,CDMX,2025-03-01T00:00:00Z,2025-03-01T00:00:00Z
                R1,2,GDL,2025-03-01T05:00:00Z,2025-03-01T05:00:00Z
                R2,1,CDMX,2025-03-02T00:00:00Z,2025-03-02T00:00:00Z
                R2,2,GDL,2025-03-02T05:00:00Z,2025-03-02T05:00:00Z
dispatches.csv  T1,R1,CDMX,GDL,TV,20,2025-03-01T00:00:00Z
                T2,R2,CDMX,GDL,TV,10,2025-03-02T00:00:00Z
receipts.csv    G1,GDL,T1,TV,24,2025-03-02T08:00:00Z
```

    transfers in --as-of 2025-06-01T00:00:00Z --out day1
    sed -i '/R1,/d' in/routes.csv in/dispatches.csv
    transfers in --as-of 2025-06-02T00:00:00Z --posted day1/entries.csv --out day2

The first run is right: 4 of G1's units are T2's, and 6 televisions are written off. R1 is settled, so it's taken
out. G1 stays, since step 3 of "Trimming the export" says to keep a row that a remaining route needs for a correction.

**The right answer** is to post nothing, or to refuse the run. 30 were sent and 24 received, so 6 are still lost.
G1's other 20 units were T1's, and no unit on a receipt may be used twice (rule 2 in NOTES.md).

**The program** exits with 0 and no warning. It reverses the write-off of 38,994.00 pesos, and gives T2 six of T1's
units. It reports no loss and a surplus of 14. R1 has no entries, so the line about routes outside the export
isn't printed either. README.md does say further on that routes which share a row should leave together, but it
gives a refusal as the sign of that, and there's none here.

It also happens if the kept row has no ordinary units. Give T1 its 20 on a receipt of their own, which leaves with
R1, and make G1 10. Make T2 4, and have R2 go on to MTY with a T3 of 6 that never arrives. The full export writes
T3 off, as G1 is booked to another truck. The trimmed one reverses that, and calls the 6 redirected.

Of about 13,000 small, crowded networks that were trimmed by the three steps, 5% had a loss undone like this, and 7%
were refused. In 5,000 more, every change to the books came where a kept row named a transfer that had left.

### For the owner to decide
Each of these was tried. README.md or NOTES.md names or implies them, but they can put wrong figures in the books.
Unless it says otherwise, the run exits with 0 and no warning.

With `--posted`:
1. **A reused transfer number undoes an old route's loss.** T1 to GDL lost 6 televisions in March, and its route
   left. In July another T1 takes televisions to MTY, and all arrive. March's write-off is reversed. This goes
   against the ticket's first "must hold", and is the first open question in NOTES.md. Decide it first.
2. **A late receipt for a route that has left can hide a new loss.** GDL books 6 to the old T1, just after a new
   truck comes 6 short. The new route shows no loss, and the old one keeps its own. The full export gives the opposite.
3. **An old route's ordinary receipt that stays behind** reversed another route's write-off of 10.
4. **A kept receipt whose transfer is edited** after its correction's route has left is used a second time, and
   reversed another route's write-off. Unedited, it's refused.
5. **A reused receipt number can stop the run.** If a new receipt has the number, site, product and transfer (or
   blank) of an old correction's, it's refused as used. Putting the route and its receipt back is refused too,
   as a repeated row.
6. **A journal that lacks entries is believed.** Given yesterday's entries.csv in place of journal.csv, a loss
   is written off again. A journal that's cut off between two entries is accepted too.
7. **A journal that was started from a plain entries.csv has no `as_of`,** so an earlier `--as-of` reversed its loss.
8. **A route that leaves while it's in transit** is never written off, or counted in the summary's last line.
   One that's exported without its receipts is written off in full.

In any run:

9. **A receipt that's entered twice, under two numbers,** hid another truck's loss of 10.
10. **A mistyped year in `due_at`,** such as 2205 on any one stop, keeps the whole route's shortages in transit.
11. **Goods that did arrive are written off** after two mistakes at once, a chain of three wrong bookings, a surplus
    that's entered a minute before the truck's log, or a drop between two visits to the origin. So are those that
    were booked to an unlogged truck's transfer. And a dispatch that's dated after its truck left can be explained
    by that truck's surplus. The owner has accepted most of these already.
12. **400,000 rows with no transfer numbers on their receipts** took four minutes on a busy machine.

### What else was tried, and was right
- The 32 given cases.
- The 13,000 networks, three mornings each, against a model written from README.md. The units left short and
  surplus agreed. The journal matched a plain run on shuffled rows, and a rerun posted nothing, with quotes, commas,
  newlines and formula signs in the ids. These routes visited no site twice.
- Odd costs, quantities, times and durations, the years 0 to 9999, other encodings, stray quotes, and files that
  were empty, doubled or cut short. The example's journal was cut at every byte. Nothing panicked.
- A journal through a pipe or a link, `--out` on the input or the journal's folder, and a full standard output.
- 1.2 million rows (4 s, or 1 s trimmed), a route with 2,190 stops (6 s), and 2,000 variants in one load with no
  transfer number (1 s, 700 MB).
