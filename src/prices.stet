// A quick way to check that no sharing is better than a given one.
//
// A sharing scores `reward` for each unit that it explains, less one for each that a donor gives
// up. If the units that any pairing uses are priced at its score or more, no sharing can score more
// than the price of all the units. So one that scores just that much is the best.
import ./choices { Amounts, Pairing, Pairings, Share }
import ./freight { Quantity }

pub type Price = Int where it >= 0

// The price of one unit, by position. A donor has one price for its moves and one for its refills.
pub data Prices {
  reward: Price,
  shortages: List<Price>,
  donors: List<Price>,
  gaps: List<Price>,
  surpluses: List<Price>,
}

// Everything starts out free. The reward for one more unit outweighs all that could be given up.
pub fn Prices.new(amounts: Amounts) -> Prices {
  Prices {
    reward: amounts.shortages.sum(units => Int(units)) + 2,
    shortages: List.filled(amounts.shortages.size, Price(0)),
    donors: List.filled(amounts.donors.size, Price(0)),
    gaps: List.filled(amounts.donors.size, Price(0)),
    surpluses: List.filled(amounts.surpluses.size, Price(0)),
  }
}

// Leaves out pairings that no best sharing uses. Those are priced above their score, or have a
// donor that is, or that's left with no refill.
pub fn Prices.narrow(self, pairings: Pairings) -> Pairings {
  direct = pairings.direct.filter(p => @shortages[p.shortage] + @surpluses[p.surplus] == @reward)
  refills = pairings.refills.filter(p => {
    @gaps[p.shortage] + @surpluses[p.surplus] == @reward
      and @donors[p.shortage] + @gaps[p.shortage] > @reward
  })

  refillable = Set.of(refills.map(p => p.shortage))
  moves = pairings.moves.filter(p => {
    @shortages[p.shortage] + @donors[p.surplus] == @reward and refillable.has(p.surplus)
  })

  Pairings { direct, moves, refills }
}

// Whether these prices show that nothing explains more than the shares do, or as much with fewer
// units given up.
pub fn Prices.show_best(self, shares: [Share], amounts: Amounts, pairings: Pairings) -> Bool {
  units = shares.sum(share => Int(share.units))
  moved = shares.sum(share => if share.donor is none { 0 } else { Int(share.units) })
  @cover(pairings) and units < @reward - 1 and i128(@reward) * units - moved == @of_all(amounts)
}

fn Prices.cover(self, pairings: Pairings) -> Bool {
  pairings.direct.all(p => @shortages[p.shortage] + @surpluses[p.surplus] >= @reward)
    and pairings.moves.all(p => @shortages[p.shortage] + @donors[p.surplus] >= @reward)
    and pairings.refills.all(p => @gaps[p.shortage] + @surpluses[p.surplus] >= @reward)
}

fn Prices.of_all(self, amounts: Amounts) -> i128 {
  // A move and its refill are priced at two rewards, which is a reward and one above their score.
  net = List.filled_by(@donors.size, at => Price(max(@donors[at] + @gaps[at] - @reward - 1, 0)))
  total(amounts.shortages, @shortages)
    + total(amounts.donors, net)
    + total(amounts.surpluses, @surpluses)
}

fn total(amounts: [Quantity], prices: [Price]) -> i128 {
  var sum: i128 = 0
  for at, amount in amounts { sum += i128(prices[at]) * amount }
  sum
}
