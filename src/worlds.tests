// Small, crowded networks made from a seed, in which shortages and surpluses often compete.
// Times are whole hours, so that ties and exact deadlines are common.
import random { Rng }
import ./input { Files }
import ./samples { hour }

pub data Visit { route: Text, number: Int, site: Text, due: Int, arrived: Int? }

// `from` and `to` are sites, which the route may visit more than once.
pub data Sent {
  transfer: Text,
  route: Text,
  from: Text,
  to: Text,
  sku: Text,
  quantity: Int,
  at: Int,
}

// `transfer` is empty if the site named none.
pub data Got { id: Text, site: Text, transfer: Text, sku: Text, quantity: Int, at: Int }

pub data World {
  visits: List<Visit>,
  sent: List<Sent>,
  got: List<Got>,
  as_of: Int,
  grace: Int,
  early: Int,
}

const skus: List<Text> = ["red", "blue", "oil", "rice"]
const sites: List<Text> = ["A", "B", "C", "D"]

fn pick(edit rng: Rng, choices: [Text]) -> Text { choices[rng.below(choices.size)] }

pub fn World.new(seed: u64) -> World {
  var rng = random.new(seed)
  var world = World {
    visits: [],
    sent: [],
    got: [],
    as_of: 8 + rng.below(28),
    grace: rng.below(9),
    early: rng.below(4),
  }

  for number in 0..3 { world.add_route(edit rng, "R{number}") }

  transfers = world.sent.map(sent => sent.transfer) + ["", "T?"]
  for sent in copy world.sent {
    stops = world.stops(sent.route)
    calls = stops.filter(stop => stop.site == sent.to)
    for _ in 0..rng.below(3) {
      // Some goods are left wherever the truck stops.
      stop = if rng.below(5) == 0 {
        stops[rng.below(stops.size)]
      } else {
        calls[rng.below(calls.size)]
      }

      // Each part of a receipt is usually right.
      world.got.push(Got {
        id: "G{world.got.size.zero_pad(3)}",
        site: if rng.below(4) == 0 { pick(edit rng, sites) } else { stop.site },
        transfer: if rng.below(4) == 0 { pick(edit rng, transfers) } else { sent.transfer },
        sku: if rng.below(4) == 0 { pick(edit rng, skus) } else { sent.sku },
        quantity: rng.below(5),
        at: (stop.arrived else stop.due) - 4 + rng.below(12),
      })
    }
  }

  // Half of the trucks that weren't logged beat their plan, which may even be after `as_of`.
  for edit visit in world.visits {
    if visit.arrived is none and rng.below(2) == 0 { visit.due += rng.below(16) }
  }

  world
}

fn World.add_route(edit self, edit rng: Rng, route: Str) {
  // The truck calls at every site, and usually at some of them again.
  var order = copy sites
  for _ in 0..rng.below(4) { order.push(pick(edit rng, sites)) }
  rng.shuffle(edit order)

  // A truck that leaves late may have its dispatches after `as_of`.
  start = if rng.below(4) == 0 { rng.below(24) } else { rng.below(4) }
  for number, site in order {
    due = start + 2 * number

    // A stop that's put off for this long is made out of turn.
    delay = if rng.below(6) == 0 { rng.below(12) } else { rng.below(4) - 1 }
    arrived: Int? = if rng.below(8) == 0 { none } else { due + delay }
    @visits.push(Visit { route, number, site, due, arrived })
  }

  stops = @stops(route)
  for to in 1..order.size {
    from = rng.below(to)
    if order[from] == order[to] { continue }
    for sku in skus {
      if rng.below(3) == 0 { continue }
      @sent.push(Sent {
        transfer: "T{route}{to}",
        route,
        from: order[from],
        to: order[to],
        sku,
        quantity: rng.below(6),
        at: min(stops[from].due + rng.below(2), stops[to].arrived else 99),
      })
    }
  }
}

// Trucks bring shirts to B and C every few hours, and the clerks often book a load to the transfer
// of the truck before or after.
pub fn World.with_mixed_up_numbers(seed: u64) -> World {
  var rng = random.new(seed)
  var world = World {
    visits: [],
    sent: [],
    got: [],
    as_of: 20 + rng.below(28),
    grace: 2 + rng.below(5),
    early: rng.below(2),
  }

  for truck in 0..6 {
    route = "R{truck}"
    start = 3 * truck + rng.below(4)
    for number, site in sites[..3] {
      due = start + number
      arrived: Int? = if rng.below(10) == 0 { none } else { due }
      world.visits.push(Visit { route, number, site, due, arrived })
      if number == 0 { continue }

      world.sent.push(Sent {
        transfer: "T{truck}{site}",
        route,
        from: sites[0],
        to: site,
        sku: "red",
        quantity: 2 + rng.below(5),
        at: start,
      })

      for _ in 0..1 + rng.below(2) {
        world.got.push(Got {
          id: "G{world.got.size.zero_pad(3)}",
          site,
          transfer: "T{truck + rng.below(3) - 1}{site}",
          sku: if rng.below(10) == 0 { "blue" } else { "red" },
          quantity: 1 + rng.below(4),
          at: due + rng.below(3),
        })
      }
    }
  }

  world
}

// The route's stops. Each one's number is its position.
pub fn World.stops(self, route: Str) -> List<Visit> {
  @visits.filter(visit => visit.route == route).sorted_by(visit => visit.number)
}

pub fn World.files(self) -> Files {
  routes = @visits.map(v => {
    arrived = v.arrived.map(at => "{hour(at)}") else ""
    "{v.route},{v.number},{v.site},{hour(v.due)},{arrived}\n"
  })

  dispatches = @sent.map(s => {
    "{s.transfer},{s.route},{s.from},{s.to},{s.sku},{s.quantity},{hour(s.at)}\n"
  })

  receipts = @got.map(g => "{g.id},{g.site},{g.transfer},{g.sku},{g.quantity},{hour(g.at)}\n")
  Files {
    products: "sku,family,unit_cost\nred,shirt,2\nblue,shirt,3\noil,,5\nrice,,7\n",
    routes: "route,stop,site,due_at,arrived_at\n" + routes.join(""),
    dispatches: "transfer,route,from,to,sku,quantity,dispatched_at\n" + dispatches.join(""),
    receipts: "receipt,site,transfer,sku,quantity,received_at\n" + receipts.join(""),
  }
}
