// Shares out surpluses among shortages, so that as many units as possible are explained.
//
// Giving each shortage the first surplus that fits could use up the only one that another shortage
// can have, and report a loss that didn't happen. So this is solved as a minimum-cost flow.
import graph { Network, UnionFind }
import ./freight { Quantity }

// A surplus that may explain a shortage, by their positions. `doubt` is the cost of each unit.
pub data Pairing { shortage: Size, surplus: Size, doubt: u32 }

// Returns how many units each pairing gets. Of the ways to explain the most, it has the least
// doubt.
pub fn share(shortages: [Quantity], surpluses: [Quantity], pairings: [Pairing]) -> List<Quantity> {
  var shares = List<Quantity>()
  shares.grow_to(pairings.size, 0)
  for group in connected_groups(shortages.size, pairings) {
    flows = solve(shortages, surpluses, group.map(index => pairings[index]))
    for at, index in group { shares[index] = flows[at] }
  }

  shares
}

// The positions of the pairings, in groups that don't compete with each other. A flow takes about
// the square of its size in time, so many small ones are much quicker than one large one.
fn connected_groups(shortage_count: Size, pairings: [Pairing]) -> List<List<Size>> {
  var sets = UnionFind.new(), groups = Map<Size, List<Size>>()
  for pairing in pairings {
    _ = sets.union(pairing.shortage, shortage_count + pairing.surplus)
  }

  for index, pairing in pairings {
    groups.get_or_insert(sets.find(pairing.shortage), []).push(index)
  }

  groups.values()
}

const source = 0
const sink = 1

// Units flow from the source to each shortage, along the pairings, and from each surplus to the
// sink.
fn solve(shortages: [Quantity], surpluses: [Quantity], pairings: [Pairing]) -> List<u32> {
  var shortage_nodes = Map<Size, Int>(), surplus_nodes = Map<Size, Int>()
  var edges = List<(Int, Int)>(), capacities = List<u32>(), costs = List<u32>()
  for pairing in pairings {
    from =
      shortage_nodes.get_or_insert(pairing.shortage, 2 + shortage_nodes.size + surplus_nodes.size)
    to = surplus_nodes.get_or_insert(pairing.surplus, 2 + shortage_nodes.size + surplus_nodes.size)
    edges.push((from, to))
    capacities.push(u32(shortages[pairing.shortage]))
    costs.push(pairing.doubt)
  }

  for shortage, node in shortage_nodes {
    edges.push((source, node))
    capacities.push(u32(shortages[shortage]))
  }

  for surplus, node in surplus_nodes {
    edges.push((node, sink))
    capacities.push(u32(surpluses[surplus]))
  }

  costs.grow_to(edges.size, 0)
  network = Network.from_edges(2 + shortage_nodes.size + surplus_nodes.size, edges)
    else panic("a group has fewer than 2^30 pairings")
  flow = network.min_cost_flow(source, sink, capacities, costs, Int.max_value())
  copy flow.edge_flows[..pairings.size]
}
