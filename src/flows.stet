// A group of pairings as a flow. Units go from the source to each shortage, along the pairings, and
// from each surplus to the sink. Between a move and a refill, they go from a donor to its gap.
import graph { Network }
import ./choices { Amounts, Pairings, Share }
import ./preference { Candidate }
import ./prices { Prices }

const source = 0
const sink = 1

// A toll is one of the steps from a donor to its gap.
pub type Place = shortage(Size) | donor(Size) | toll(Size, Int) | gap(Size) | surplus(Size)
type Edge { from: Int, to: Int, capacity: u32, cost: u32 = 0, gives_up: Bool = false }

// The first edges are the direct pairings, the moves and the refills, in their order.
pub type Flow {
  nodes: Map<Place, Int> = Map(),
  edges: List<Edge> = [],
  pairing_count: Size = 0,
  units: List<u32> = [],  // What each edge carries.
}

// The flow that explains the most units, then gives up the fewest, and then has the least doubt.
pub fn Flow.best(amounts: Amounts, group: Pairings) -> Flow {
  costs = preference.costs(group.direct.map(p => Candidate { receipt: p.surplus, doubt: p.doubt }))
    + preference.costs(group.moves.map(p => Candidate { receipt: p.donor, doubt: p.doubt }))
    + preference.costs(group.refills.map(p => Candidate { receipt: p.surplus, doubt: p.doubt }))
  var flow = Flow.empty(amounts, group, edge => costs[edge])
  flow.fill()
  flow
}

// One that explains and gives up as many, but ignores the doubts. It's much quicker to find, since
// it starts from these shares of the direct pairings.
pub fn Flow.rough(amounts: Amounts, group: Pairings, direct: [Share]) -> Flow {
  var flow = Flow.empty(amounts, group, _ => 0), carried = Map<(Int, Int), u32>()
  for share in direct {
    from = flow.node(:shortage(share.shortage))
    to = flow.node(:surplus(share.surplus))
    for ends in [(source, from), (from, to), (to, sink)] {
      carried.get_or_insert(ends, 0) += u32(share.units)
    }
  }

  flow.units = flow.edges.map(edge => carried.get((edge.from, edge.to)) else 0)
  flow.fill()
  flow
}

// `cost` is asked for each pairing, by the position of its edge.
fn Flow.empty(amounts: Amounts, group: Pairings, cost: fn(Size) -> u32) -> Flow {
  var flow = Flow {}
  for p in group.direct {
    flow.join(:shortage(p.shortage), :surplus(p.surplus), u32(amounts.shortages[p.shortage]))
  }

  for p in group.moves {
    flow.join(:shortage(p.shortage), :donor(p.donor), u32(amounts.donors[p.donor]))
  }

  for p in group.refills {
    flow.join(:gap(p.donor), :surplus(p.surplus), u32(amounts.donors[p.donor]))
  }

  for at, edit edge in flow.edges { edge.cost = cost(at) }
  flow.pairing_count = flow.edges.size
  flow.add_limits(amounts)
  flow.units.grow_to(flow.edges.size, 0)
  flow
}

fn Flow.node(edit self, place: Place) -> Int { @nodes.get_or_insert(place, 2 + @nodes.size) }

fn Flow.join(
  edit self,
  start: Place,
  end: Place,
  capacity: u32,
  cost: u32 = 0,
  gives_up: Bool = false,
) {
  from = @node(start)
  to = @node(end)
  @edges.push(Edge { from, to, capacity, cost, gives_up })
}

// Adds the edges that hold each shortage, donor and surplus to its amount.
fn Flow.add_limits(edit self, amounts: Amounts) {
  // To give up a unit has to cost more than the doubts along any other way, which may pass through
  // every node. In a large group, that's more than one edge can cost.
  toll = u32.max_value()
  extra_tolls = @nodes.size * (@edges.map(edge => edge.cost).max() else 0) / toll

  for place, node in copy @nodes {
    match place {
      :shortage(at) =>
        @edges.push(Edge { from: source, to: node, capacity: u32(amounts.shortages[at]) })
      :surplus(at) =>
        @edges.push(Edge { from: node, to: sink, capacity: u32(amounts.surpluses[at]) })
      :donor(at) => {
        var last = place
        for step in 0..extra_tolls {
          @join(last, :toll(at, step), u32(amounts.donors[at]), toll)
          last = :toll(at, step)
        }

        @join(last, :gap(at), u32(amounts.donors[at]), toll, gives_up: true)
      }
      :toll(_, _) | :gap(_) => {}
    }
  }
}

// Sends all that there's still room for, at the least cost. What's been sent can be taken back for
// free.
fn Flow.fill(edit self) {
  var ends = List<(Int, Int)>(), room = List<u32>(), in_use = List<Int>()
  for at, edge in @edges {
    ends.push((edge.from, edge.to))
    room.push(edge.capacity - @units[at])
    if @units[at] > 0 { in_use.push(at) }
  }

  for at in in_use {
    ends.push((@edges[at].to, @edges[at].from))
    room.push(@units[at])
  }

  var costs = @edges.map(edge => edge.cost)
  costs.grow_to(ends.size, 0)
  sent = @network(ends).min_cost_flow(source, sink, room, costs, Int.max_value()).edge_flows
  for at in 0..@edges.size { @units[at] += sent[at] }
  for index, at in in_use { @units[at] -= sent[@edges.size + index] }
}

fn Flow.network(self, edges: [(Int, Int)]) -> Network {
  Network.from_edges(2 + @nodes.size, edges) else panic("a group has fewer than 2^30 pairings")
}

pub fn Flow.gives_up_any(self) -> Bool {
  for at, edge in @edges {
    if edge.gives_up and @units[at] > 0 { return true }
  }

  false
}

// Follows the units from each shortage to their surpluses.
pub fn Flow.shares(self, group: Pairings) -> List<Share> {
  var shares = List<Share>()
  for at, p in group.direct {
    if @units[at] == 0 { continue }
    shares.push(Share { shortage: p.shortage, donor: none, surplus: p.surplus, units: @units[at] })
  }

  // For each donor, the shortages that it has given units to, and how many aren't refilled yet.
  var owed = Map<Size, List<(Size, u32)>>()
  for at, move in group.moves {
    units = @units[group.direct.size + at]
    if units > 0 {
      owed.get_or_insert(move.donor, []).push((move.shortage, units))
    }
  }

  for at, refill in group.refills {
    var left = @units[group.direct.size + group.moves.size + at]
    while left > 0 {
      edit takers = owed.get_or_insert(refill.donor, [])
      (shortage, given) = takers.pop() else panic("a donor gave up what it's refilled with")
      units = min(left, given)
      if units < given { takers.push((shortage, given - units)) }
      shares.push(Share { shortage, donor: refill.donor, surplus: refill.surplus, units })
      left -= units
    }
  }

  shares
}

// Sets the prices of this group's units, to those which show that no flow is better.
pub fn Flow.set_prices(self, edit prices: Prices) {
  levels = @levels(prices.reward)
  for place, node in @nodes {
    match place {
      :shortage(at) => prices.shortages[at] = levels[node]
      :donor(at) => prices.donors[at] = prices.reward - levels[node]
      :gap(at) => prices.gaps[at] = levels[node]
      :surplus(at) => prices.surpluses[at] = prices.reward - levels[node]
      :toll(_, _) => {}
    }
  }
}

// The score that it would cost to bring one more unit to each node. That's the units given up on
// the way from the source, or if there's no way, the reward for a unit taken back from the sink.
fn Flow.levels(self, reward: Int) -> List<Int> {
  // This stands for the reward, which needn't fit in a cost.
  far = i32.max_value()
  var steps: List<(Int, Int)> = [(source, sink)], costs: List<i32> = [far]
  for at, edge in @edges {
    cost: i32 = if edge.gives_up { 1 } else { 0 }

    // A pairing is only limited by what's at its two ends.
    if at < @pairing_count or @units[at] < edge.capacity {
      steps.push((edge.from, edge.to))
      costs.push(cost)
    }

    if @units[at] > 0 {
      steps.push((edge.to, edge.from))
      costs.push(-cost)
    }
  }

  paths = @network(steps).bellman_ford([source], costs) catch _ {
    panic("the best flow can't be changed to give up less")
  }

  List.filled_by(2 + @nodes.size, node => {
    cost = min(paths.cost(node) else far, far)
    if cost < far / 2 { cost } else { reward - (far - cost) }
  })
}
