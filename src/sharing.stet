// Shares out surpluses among shortages, so that as many units as possible are explained.
//
// Giving each shortage the first surplus that fits could use up the only one that another shortage
// can have, and report a loss that didn't happen. So this is solved as a minimum-cost flow.
import graph { UnionFind }
import ./choices { Amounts, Pairings, Share, explained, given_up, is_no_better }
import ./flows { Flow, Place }
import ./prices { Prices }

// Of the ways to explain the most units, this gives up the fewest, and then has the least doubt.
pub fn share(amounts: Amounts, pairings: Pairings) -> List<Share> {
  claim every rival: List<Share> {
    if amounts.hold(rival) and every s in rival { pairings.allow(s) } {
      is_no_better(rival, explained(result), given_up(result))
    }
  }

  var prices = Prices.new(amounts), shares = List<Share>()
  for group in connected_groups(pairings) {
    // It's slow to weigh the doubts with many donors, so this first finds which are needed, if any.
    direct = best_shares(amounts, Pairings { direct: group.direct })
    rough = Flow.rough(amounts, group, direct)
    rough.set_prices(edit prices)
    shares.append(
      if rough.gives_up_any() { best_shares(amounts, prices.narrow(group)) } else { direct }
    )
  }

  // The flow isn't proved, so its answer is checked.
  if not prices.show_best(shares, amounts, pairings) {
    panic("the best flow scores the price of all the units")
  }

  shares
}

fn best_shares(amounts: Amounts, pairings: Pairings) -> List<Share> {
  connected_groups(pairings).flat_map(group => Flow.best(amounts, group).shares(group))
}

// The pairings, in groups that don't compete with each other. A flow takes about the square of its
// size in time, so many small ones are much quicker than one large one.
fn connected_groups(pairings: Pairings) -> List<Pairings> {
  var sets = PlaceSets {}, groups = Map<Size, Pairings>()
  for p in pairings.direct { sets.join(:shortage(p.shortage), :surplus(p.surplus)) }
  for p in pairings.moves { sets.join(:shortage(p.shortage), :donor(p.donor)) }
  for p in pairings.refills { sets.join(:donor(p.donor), :surplus(p.surplus)) }

  for p in pairings.direct {
    groups.get_or_insert(sets.find(:shortage(p.shortage)), Pairings {}).direct.push(p)
  }

  for p in pairings.moves {
    groups.get_or_insert(sets.find(:shortage(p.shortage)), Pairings {}).moves.push(p)
  }

  for p in pairings.refills {
    groups.get_or_insert(sets.find(:donor(p.donor)), Pairings {}).refills.push(p)
  }

  groups.values()
}

// Places are numbered as they're met, so a few of them take little room whatever their positions.
type PlaceSets { numbers: Map<Place, Size> = Map(), sets: UnionFind = UnionFind.new() }

fn PlaceSets.find(edit self, place: Place) -> Size {
  number = @numbers.get_or_insert(place, @numbers.size)
  @sets.find(number)
}

fn PlaceSets.join(edit self, a: Place, b: Place) {
  (first, second) = (@find(a), @find(b))
  _ = @sets.union(first, second)
}
