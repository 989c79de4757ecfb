// A quick way to check that no sharing is better than a given one.
//
// A sharing scores `reward` for each unit that it explains, less one for each that a donor gives
// up. If the units that any pairing uses are priced at its score or more, no sharing can score more
// than the price of all the units. So one that scores just that much is the best.
import ./choices { Amounts, Pairings, Share, explained, given_up, is_no_better }
import ./sums { weighed_sum_at_most }

pub type Price = Int where it >= 0

// The price of one unit, by position. A donor has one price for its moves and one for its refills.
pub data Prices {
  reward: Price,
  shortages: List<Price>,
  donors: List<Price>,
  gaps: List<Price>,
  surpluses: List<Price>,
}

// Everything starts out free. The reward for one more unit outweighs all that could be given up.
pub fn Prices.new(amounts: Amounts) -> Prices {
  Prices {
    reward: amounts.shortages.sum(units => Int(units)) + 2,
    shortages: List.filled(amounts.shortages.size, Price(0)),
    donors: List.filled(amounts.donors.size, Price(0)),
    gaps: List.filled(amounts.donors.size, Price(0)),
    surpluses: List.filled(amounts.surpluses.size, Price(0)),
  }
}

// Leaves out pairings that no best sharing uses. Those are priced above their score, or have a
// donor that is, or that's left with no refill.
pub fn Prices.narrow(self, pairings: Pairings) -> Pairings {
  direct = pairings.direct.filter(p => @shortages[p.shortage] + @surpluses[p.surplus] == @reward)
  refills = pairings.refills.filter(p => {
    @gaps[p.donor] + @surpluses[p.surplus] == @reward
      and @donors[p.donor] + @gaps[p.donor] > @reward
  })

  refillable = Set.of(refills.map(p => p.donor))
  moves = pairings.moves.filter(p => {
    @shortages[p.shortage] + @donors[p.donor] == @reward and refillable.has(p.donor)
  })

  Pairings { direct, moves, refills }
}

// Whether these prices show that nothing explains more than the shares do, or as much with fewer
// units given up.
pub fn Prices.show_best(self, shares: [Share], amounts: Amounts, pairings: Pairings) -> Bool {
  claim every rival: List<Share> {
    if result and amounts.hold(rival) and every s in rival { pairings.allow(s) } {
      is_no_better(rival, explained(shares), given_up(shares))
    }
  } by {
    scores_at_most_the_price(rival, self, amounts, pairings)
    reward_outweighs(rival, shares, @reward)
  }

  units = shares.sum(share => Int(share.units))
  moved = shares.sum(share => if share.donor is none { 0 } else { Int(share.units) })
  @cover(pairings) and units < @reward - 1 and i128(@reward) * units - moved == @total(amounts)
}

fn Prices.cover(self, pairings: Pairings) -> Bool {
  claim if result { @cover_shares(pairings) }

  pairings.direct.all(p => @shortages[p.shortage] + @surpluses[p.surplus] >= @reward)
    and pairings.moves.all(p => @shortages[p.shortage] + @donors[p.donor] >= @reward)
    and pairings.refills.all(p => @gaps[p.donor] + @surpluses[p.surplus] >= @reward)
}

fn Prices.total(self, amounts: Amounts) -> i128 {
  claim result == @of_all(amounts)

  var shortages: i128 = 0, donors: i128 = 0, surpluses: i128 = 0
  for at, units in amounts.shortages {
    invariant shortages == range_list(0, at).sum(k => price(@shortages, k) * amounts.shortages[k])

    shortages += i128(@shortages[at]) * units
  }

  for at, units in amounts.donors {
    invariant donors == range_list(0, at).sum(k => @of_donor(k) * amounts.donors[k])

    donors += i128(max(@donors[at] + @gaps[at] - @reward - 1, 0)) * units
  }

  for at, units in amounts.surpluses {
    invariant surpluses == range_list(0, at).sum(k => price(@surpluses, k) * amounts.surpluses[k])

    surpluses += i128(@surpluses[at]) * units
  }

  shortages + donors + surpluses
}

spec fn price(prices: [Price], at: Int) -> Int {
  if 0 <= at < prices.size { prices[at] } else { 0 }
}

// A move and its refill are priced at two rewards, and score one less than one. The difference
// comes off the donor's price.
spec fn Prices.of_donor(self, at: Int) -> Int {
  max(price(@donors, at) + price(@gaps, at) - @reward - 1, 0)
}

spec fn Prices.of_all(self, amounts: Amounts) -> Int {
  range_list(0, amounts.shortages.size).sum(k => price(@shortages, k) * amounts.shortages[k])
    + range_list(0, amounts.donors.size).sum(k => @of_donor(k) * amounts.donors[k])
    + range_list(0, amounts.surpluses.size).sum(k => price(@surpluses, k) * amounts.surpluses[k])
}

// What a share uses for one unit is priced at no less than that unit scores.
spec fn Prices.cover_shares(self, pairings: Pairings) -> Bool {
  every s: Share {
    if pairings.allow(s) {
      price(@shortages, s.shortage) + @of_donor(s.donor_or_none()) + price(@surpluses, s.surplus)
        >= if s.donor is none { @reward } else { @reward - 1 }
    }
  }
}

proof fn scores_at_most_the_price(
  rival: [Share],
  prices: Prices,
  amounts: Amounts,
  pairings: Pairings,
) {
  require amounts.hold(rival), prices.cover_shares(pairings)
  require every s in rival { pairings.allow(s) }
  claim prices.reward * explained(rival) - given_up(rival) <= prices.of_all(amounts)

  sum_scaled(rival, prices.reward, s => s.units, s => prices.reward * s.units)
  prove every s in rival {
    prices.reward * s.units - (if s.donor is none { 0 } else { s.units })
      <= price(prices.shortages, s.shortage) * s.units
        + prices.of_donor(s.donor_or_none()) * s.units
        + price(prices.surpluses, s.surplus) * s.units
  }

  prove rival.sum(s => prices.reward * s.units) - given_up(rival)
    <= rival.sum(s => price(prices.shortages, s.shortage) * s.units)
      + rival.sum(s => prices.of_donor(s.donor_or_none()) * s.units)
      + rival.sum(s => price(prices.surpluses, s.surplus) * s.units)

  prove rival.sum(s => price(prices.shortages, s.shortage) * s.units)
      <= range_list(0, amounts.shortages.size)
        .sum(k => price(prices.shortages, k) * amounts.shortages[k]) by {
    weighed_sum_at_most(
      rival,
      s => s.shortage,
      s => s.units,
      amounts.shortages,
      k => price(prices.shortages, k),
    )
  }

  prove rival.sum(s => prices.of_donor(s.donor_or_none()) * s.units)
      <= range_list(0, amounts.donors.size).sum(k => prices.of_donor(k) * amounts.donors[k]) by {
    weighed_sum_at_most(
      rival,
      s => s.donor_or_none(),
      s => s.units,
      amounts.donors,
      k => prices.of_donor(k),
    )
  }

  prove rival.sum(s => price(prices.surpluses, s.surplus) * s.units)
      <= range_list(0, amounts.surpluses.size)
        .sum(k => price(prices.surpluses, k) * amounts.surpluses[k]) by {
    weighed_sum_at_most(
      rival,
      s => s.surplus,
      s => s.units,
      amounts.surpluses,
      k => price(prices.surpluses, k),
    )
  }
}

// With a large enough reward, no number of units given up can make up for one that's explained.
proof fn reward_outweighs(rival: [Share], shares: [Share], reward: Int) {
  require explained(shares) < reward - 1
  require reward * explained(rival) - given_up(rival)
    <= reward * explained(shares) - given_up(shares)
  claim is_no_better(rival, explained(shares), given_up(shares))
}
