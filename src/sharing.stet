// Shares out surpluses among shortages, so that as many units as possible are explained.
//
// Giving each shortage the first surplus that fits could use up the only one that another shortage
// can have, and report a loss that didn't happen. So this is solved as a minimum-cost flow.
import graph { Network, UnionFind }
import ./freight { Quantity }

// A surplus that may explain a shortage, by their positions. `doubt` is the cost of each unit.
pub data Pairing { shortage: Size, surplus: Size, doubt: u32 }

// Some of the shortages and surpluses, marked by position. If every pairing has one of them, no way
// of sharing can explain more units than they hold.
pub data Bottleneck { shortages: List<Bool>, surpluses: List<Bool> }

// How many units each pairing gets, and the bottleneck which shows that there can't be more.
pub data Shares { units: List<Quantity>, bottleneck: Bottleneck }

// Of the ways to explain the most units, this has the least doubt.
pub fn share(shortages: [Quantity], surpluses: [Quantity], pairings: [Pairing]) -> Shares {
  claim result.units.size == pairings.size
  claim every pairing in pairings { result.bottleneck.has(pairing.shortage, pairing.surplus) }
  claim result.units.sum() == result.bottleneck.units(shortages, surpluses)

  var units = List<Quantity>()
  units.grow_to(pairings.size, 0)
  var bottleneck = Bottleneck {
    shortages: List.filled(shortages.size, false),
    surpluses: List.filled(surpluses.size, false),
  }

  for group in connected_groups(shortages.size, pairings) {
    flows = solve(shortages, surpluses, group.map(index => pairings[index]), edit bottleneck)
    for at, index in group { units[index] = flows[at] }
  }

  // The flow isn't proved, so its answer is checked.
  shares = Shares { units, bottleneck }
  if not explains_the_most(shares, shortages, surpluses, pairings) {
    panic("the largest flow fills a bottleneck")
  }

  shares
}

fn explains_the_most(
  shares: Shares,
  shortages: [Quantity],
  surpluses: [Quantity],
  pairings: [Pairing],
) -> Bool {
  claim result
    == ((every pairing in pairings { shares.bottleneck.has(pairing.shortage, pairing.surplus) })
      and shares.units.sum() == shares.bottleneck.units(shortages, surpluses))

  marks = shares.bottleneck
  held = marked_total(shortages, marks.shortages) + marked_total(surpluses, marks.surpluses)
  pairings.all(
    p => marks.shortages.get(p.shortage) == true or marks.surpluses.get(p.surplus) == true
  ) and shares.units.sum(units => Int(units)) == held
}

fn marked_total(amounts: [Quantity], marks: [Bool]) -> Int {
  claim result
    == range_list(0, amounts.size).sum(i => if is_marked(marks, i) { amounts[i] } else { 0 })

  var total = 0
  for index, amount in amounts {
    if marks[index] { total += amount }
  }

  total
}

pub spec fn is_marked(marks: [Bool], index: Int) -> Bool {
  0 <= index < marks.size and marks[index]
}

pub spec fn Bottleneck.has(self, shortage: Int, surplus: Int) -> Bool {
  is_marked(@shortages, shortage) or is_marked(@surpluses, surplus)
}

pub spec fn Bottleneck.units(self, shortages: [Quantity], surpluses: [Quantity]) -> Int {
  range_list(0, shortages.size).sum(i => if is_marked(@shortages, i) { shortages[i] } else { 0 })
    + range_list(0, surpluses.size)
      .sum(r => if is_marked(@surpluses, r) { surpluses[r] } else { 0 })
}

// The positions of the pairings, in groups that don't compete with each other. A flow takes about
// the square of its size in time, so many small ones are much quicker than one large one.
fn connected_groups(shortage_count: Size, pairings: [Pairing]) -> List<List<Size>> {
  var sets = UnionFind.new(), groups = Map<Size, List<Size>>()
  for pairing in pairings {
    _ = sets.union(pairing.shortage, shortage_count + pairing.surplus)
  }

  for index, pairing in pairings {
    groups.get_or_insert(sets.find(pairing.shortage), []).push(index)
  }

  groups.values()
}

const source = 0
const sink = 1

// Units flow from the source to each shortage, along the pairings, and from each surplus to the
// sink. The flow's minimum cut is this group's part of the bottleneck.
fn solve(
  shortages: [Quantity],
  surpluses: [Quantity],
  pairings: [Pairing],
  edit bottleneck: Bottleneck,
) -> List<u32> {
  var shortage_nodes = Map<Size, Int>(), surplus_nodes = Map<Size, Int>()
  var edges = List<(Int, Int)>(), capacities = List<u32>(), costs = List<u32>()
  for pairing in pairings {
    from =
      shortage_nodes.get_or_insert(pairing.shortage, 2 + shortage_nodes.size + surplus_nodes.size)
    to = surplus_nodes.get_or_insert(pairing.surplus, 2 + shortage_nodes.size + surplus_nodes.size)
    edges.push((from, to))
    capacities.push(u32(shortages[pairing.shortage]))
    costs.push(pairing.doubt)
  }

  for shortage, node in shortage_nodes {
    edges.push((source, node))
    capacities.push(u32(shortages[shortage]))
  }

  for surplus, node in surplus_nodes {
    edges.push((node, sink))
    capacities.push(u32(surpluses[surplus]))
  }

  costs.grow_to(edges.size, 0)
  network = Network.from_edges(2 + shortage_nodes.size + surplus_nodes.size, edges)
    else panic("a group has fewer than 2^30 pairings")
  flow = network.min_cost_flow(source, sink, capacities, costs, Int.max_value())
  for shortage, node in shortage_nodes {
    bottleneck.shortages[shortage] = not flow.is_source_side[node]
  }

  for surplus, node in surplus_nodes { bottleneck.surpluses[surplus] = flow.is_source_side[node] }

  copy flow.edge_flows[..pairings.size]
}
