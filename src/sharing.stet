// Shares out surpluses among shortages, so that as many units as possible are explained.
//
// Giving each shortage the first surplus that fits could use up the only one that another shortage
// can have, and report a loss that didn't happen. So this is solved as a minimum-cost flow.
import graph { UnionFind }
import ./choices { Amounts, Pairings, Share, explained, given_up, is_no_better }
import ./flows { Flow }
import ./prices { Prices }

// Of the ways to explain the most units, this gives up the fewest, and then has the least doubt.
pub fn share(amounts: Amounts, pairings: Pairings) -> List<Share> {
  claim every rival: List<Share> {
    if amounts.hold(rival) and every s in rival { pairings.allow(s) } {
      is_no_better(rival, explained(result), given_up(result))
    }
  }

  // The prices don't depend on the doubts, and a flow is much quicker without them.
  var prices = Prices.new(amounts), useful = Pairings {}
  for group in connected_groups(amounts, pairings) {
    rough = Flow.best(amounts, group, _ => 0)
    rough.set_prices(edit prices)

    // Few donors are needed, and the others would slow down the flows that do weigh the doubts.
    useful.append(
      if rough.gives_up_any() { prices.narrow(group) } else { Pairings { direct: group.direct } }
    )
  }

  shares = connected_groups(amounts, useful).flat_map(group => {
    Flow.best(amounts, group, pairing => pairing.doubt).shares(group)
  })

  // The flow isn't proved, so its answer is checked.
  if not prices.show_best(shares, amounts, pairings) {
    panic("the best flow scores the price of all the units")
  }

  shares
}

// The pairings, in groups that don't compete with each other. A flow takes about the square of its
// size in time, so many small ones are much quicker than one large one.
fn connected_groups(amounts: Amounts, pairings: Pairings) -> List<Pairings> {
  // The shortages are numbered first, then the surpluses and then the donors.
  surpluses = amounts.shortages.size
  donors = surpluses + amounts.surpluses.size

  var sets = UnionFind.new(), groups = Map<Size, Pairings>()
  for p in pairings.direct { _ = sets.union(p.shortage, surpluses + p.surplus) }
  for p in pairings.moves { _ = sets.union(p.shortage, donors + p.surplus) }
  for p in pairings.refills { _ = sets.union(donors + p.shortage, surpluses + p.surplus) }

  for p in pairings.direct {
    groups.get_or_insert(sets.find(p.shortage), Pairings {}).direct.push(p)
  }

  for p in pairings.moves {
    groups.get_or_insert(sets.find(p.shortage), Pairings {}).moves.push(p)
  }

  for p in pairings.refills {
    groups.get_or_insert(sets.find(donors + p.shortage), Pairings {}).refills.push(p)
  }

  groups.values()
}
