# Notes

## Open questions about the spec
- **Can one surplus be two mistakes?** Goods left at the wrong stop and also booked as another
  variant, or to another truck's transfer, aren't matched. Guessing at those would hide real thefts.
  They show as a shortage and an unexplained surplus.
- **When are goods due?** The spec gives no deadline. A site gets a grace period to enter a receipt,
  48 hours unless the user says otherwise, and nothing on a route is written off until that long
  after its last stop.
- **Which variant really arrived?** The dispatch is taken to be right and the receipt wrong, so the
  correction changes the receiving site's stock and not the sender's.
- **Is a truck that never arrives a loss?** Yes, once the grace period has passed since its last
  planned or logged stop. If it's only held up, move its planned times.

## Rules that must always hold
1. Every dispatched unit ends up as received, redirected, in transit or missing, exactly once.
2. No unit on a receipt is used twice.
3. A surplus explains a shortage only if the truck could have carried those goods there in time.
4. Goods that aren't yet due are never written off.
5. A receipt that agrees with its dispatch is matched first, and is never taken to explain another
   shortage.
6. No shortage is left unexplained if the surpluses could be shared out to explain more.
7. The correcting entries bring the books to exactly what the reports say.
