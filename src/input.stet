// Reads the four CSV files, and refuses them if they contradict each other.
import csv
import ./csv_rows { BadRow, each_row }
import ./freight {
  Id, Line, Pesos, Product, Quantity, Receipt, Route, Stop, agree_on_families, has_no_repeats,
}

pub data Files { products: Text, routes: Text, dispatches: Text, receipts: Text }

// `later_lines` and `later_receipts` count the rows that were left out.
pub data Records {
  routes: List<Frozen<Route>>,
  lines: List<Line>,
  receipts: List<Receipt>,
  later_lines: Int,
  later_receipts: Int,
}

// Rows after `as_of` have to be valid too, but are left out. `now` is the time on the clock.
pub fn parse(files: Files, as_of: Moment, now: Moment) -> Records {
  claim if succeeds { has_no_repeats(result.lines) }
  claim if succeeds { agree_on_families(result.lines, result.receipts) }
  claim if succeeds {
    every line in result.lines { line.dispatched_at <= as_of }
  }

  claim if succeeds {
    every receipt in result.receipts { receipt.received_at <= as_of }
  }

  claim if succeeds {
    every receipt in result.receipts { knows_truck(receipt, result.lines) }
  }

  claim if succeeds {
    every line in result.lines { line.route.is_logged_by(now + 24h) }
  }

  products = read_products(files.products)
  routes = read_routes(files.routes, now)

  // This comes before the receipts are read, so that none is tied to a later dispatch's truck.
  var lines = read_dispatches(files.dispatches, products, routes)
  later_lines = lines.count(line => line.dispatched_at > as_of)
  lines.retain(line => line.dispatched_at <= as_of)

  var receipts = read_receipts(files.receipts, products, lines)
  later_receipts = receipts.count(receipt => receipt.received_at > as_of)
  receipts.retain(receipt => receipt.received_at <= as_of)

  in_order = routes.values().sorted_by(route => route.id[..])
  Records { routes: in_order, lines, receipts, later_lines, later_receipts }
}

type Products = Map<Text, Frozen<Product>>

data ProductRow { sku: Id, family: Id?, unit_cost: Cost }
type Cost = Pesos where it >= 0, "can't be negative"
ProductRow is csv.Csv

spec fn is_by_sku(products: Products) -> Bool {
  every sku, product in products { product.sku == sku }
}

spec fn is_listed(product: Frozen<Product>, products: Products) -> Bool {
  products.get(product.sku) == product
}

fn read_products(text: Str) -> Products {
  claim if succeeds { is_by_sku(result) }

  var products = Products()
  each_row<ProductRow>("products.csv", text, (row, _) => {
    if products.has(row.sku) { fail BadRow { message: "product {row.sku} is listed twice" } }
    products[row.sku] =
      Frozen.of(Product { sku: row.sku, family: row.family, unit_cost: row.unit_cost })
  })

  products
}

fn find_product(products: Products, sku: Str) -> Frozen<Product> {
  products.get(sku) else fail BadRow { message: "product {sku} isn't in products.csv" }
}

// If a whole file's value fits in Pesos, then so does every amount and total in the reports.
fn add_value(edit total: Pesos, product: Product, quantity: Quantity) {
  sum = product.unit_cost.units.checked_mul(quantity)?.checked_add(total.units)
    else fail BadRow { message: "the file's total value is too large to count" }
  total = Pesos.units(sum)
}

data StopRow { route: Id, stop: Int, site: Id, due_at: Moment, arrived_at: Moment? }
StopRow is csv.Csv

fn read_routes(text: Str, now: Moment) -> Map<Text, Frozen<Route>> {
  claim if succeeds {
    every _, route in result { route.is_logged_by(now + 24h) }
  }

  var numbered_stops = Map<Text, Map<Int, Stop>>()
  each_row<StopRow>("routes.csv", text, (row, _) => {
    invariant every _, listed in numbered_stops {
      every _, stop in listed {
        if stop.arrived_at is some(at) { at <= now + 24h }
      }
    }

    if row.arrived_at is some(arrived) and arrived - now > 24h {
      fail BadRow { message: "arrived_at is more than 24 hours in the future" }
    }

    edit stops = numbered_stops.get_or_insert(row.route, Map())
    if stops.has(row.stop) {
      fail BadRow { message: "route {row.route} already has a stop {row.stop}" }
    }

    stops[row.stop] = Stop { site: row.site, due_at: row.due_at, arrived_at: row.arrived_at }
  })

  var routes = Map<Text, Frozen<Route>>()
  for id, stops in numbered_stops {
    in_order = stops.entry_list().sorted_by(entry => entry.key).map(entry => entry.value)
    routes[id] = Frozen.of(Route { id, stops: in_order })
  }

  routes
}

data DispatchRow {
  transfer: Id,
  route: Id,
  from: Id,
  to: Id,
  sku: Id,
  quantity: Quantity,
  dispatched_at: Moment,
}

DispatchRow is csv.Csv

fn read_dispatches(text: Str, products: Products, routes: Map<Text, Frozen<Route>>) -> List<Line> {
  proved require is_by_sku(products)
  claim if succeeds { has_no_repeats(result) }
  claim if succeeds {
    every line in result {
      is_listed(line.product, products) and routes.values().has(line.route)
    }
  }

  var lines = List<Line>(), value: Pesos = 0
  var journeys = Map<Text, (Text, Text, Text)>(), seen = Set<(Text, Text)>()
  each_row<DispatchRow>("dispatches.csv", text, (row, _) => {
    invariant has_no_repeats(lines)
    invariant every line in lines { is_listed(line.product, products) }
    invariant every line in lines { routes.values().has(line.route) }
    invariant every line in lines { seen.has((line.transfer, line.product.sku)) }

    journey = (Text(row.route), Text(row.from), Text(row.to))
    if journeys.get_or_insert(row.transfer, journey) != journey {
      fail BadRow {
        message: "transfer {row.transfer} has another route or site on an earlier line",
      }
    }

    if not seen.add((row.transfer, row.sku)) {
      fail BadRow { message: "transfer {row.transfer} already has product {row.sku}" }
    }

    route = routes.get(row.route)
      else fail BadRow { message: "route {row.route} isn't in routes.csv" }
    (from, to) = find_leg(route, row)
    product = find_product(products, row.sku)
    add_value(edit value, product, row.quantity)
    lines.push(Line {
      transfer: row.transfer,
      route,
      from,
      to,
      product,
      quantity: row.quantity,
      dispatched_at: row.dispatched_at,
    })
  })

  lines
}

// The stops where a dispatch is loaded and unloaded. A truck may visit a site more than once, so
// this takes its first arrival at `to` after the dispatch, and its last stop at `from` before that.
fn find_leg(route: Route, row: DispatchRow) -> (Size, Size) {
  claim fails
    == (row.from == row.to or not any to in 0..route.stops.size { may_unload(route, row, to) })
  claim if succeeds {
    (from, to) = result
    may_unload(route, row, to)
      and not is_superseded(route, row, to)
      and (every earlier in 0..to {
        not may_unload(route, row, earlier) or is_superseded(route, row, earlier)
      })
      and is_last_loading(route, row, from, to)
  }

  if row.from == row.to { fail BadRow { message: "from and to are the same site" } }

  var loaded: Size? = none, message = "route {route.id} doesn't go from {row.from} to {row.to}"
  for index, stop in route.stops {
    invariant match loaded {
      some(from) => is_last_loading(route, row, from, index)
      none => every done in 0..index { route.stops[done].site != row.from }
    }

    if stop.site == row.from { loaded = index }
    if stop.site == row.to and loaded is some(from) {
      if can_take(stop, row) and not is_on_finished_run(route, row, index) { return (from, index) }
      message = "route {route.id} reached {row.to} before this was dispatched"
    }
  }

  fail BadRow { message }
}

// The stop is at the dispatch's destination, and isn't logged before the dispatch.
fn can_take(stop: Stop, row: DispatchRow) -> Bool {
  stop.site == row.to and (stop.arrived_at is not some(at) or at >= row.dispatched_at)
}

// An unlogged visit counts as made if the truck was logged further on by the time of the dispatch.
// It may only have been put off, so it keeps the goods unless the truck goes back and loads again.
fn is_on_finished_run(route: Route, row: DispatchRow, index: Size) -> Bool {
  require index < route.stops.size
  claim result == is_superseded(route, row, index)

  if route.stops[index].arrived_at is not none { return false }
  later = route.stops[index + 1..]
  reload = later.find_where(stop => stop.site == row.from) else return false
  later.any(stop => stop.arrived_at is some(at) and at <= row.dispatched_at)
    and later[reload + 1..].any(stop => can_take(stop, row))
}

spec fn may_unload(route: Route, row: DispatchRow, to: Int) -> Bool {
  0 <= to < route.stops.size
    and route.stops[to].site == row.to
    and (if route.stops[to].arrived_at is some(at) { at >= row.dispatched_at })
    and any from in 0..to { route.stops[from].site == row.from }
}

// The visit has no log of its own, but the truck was further on by the time of the dispatch, and
// has another run that can take it.
spec fn is_superseded(route: Route, row: DispatchRow, to: Int) -> Bool {
  0 <= to < route.stops.size
    and route.stops[to].arrived_at is none
    and (any later in to + 1..route.stops.size {
      route.stops[later].arrived_at is some(at) and at <= row.dispatched_at
    })
    and any from in to + 1..route.stops.size {
      route.stops[from].site == row.from
        and any again in from + 1..route.stops.size { may_unload(route, row, again) }
    }
}

spec fn is_last_loading(route: Route, row: DispatchRow, from: Int, to: Int) -> Bool {
  0 <= from < to <= route.stops.size
    and route.stops[from].site == row.from
    and every later in from + 1..to { route.stops[later].site != row.from }
}

// A receipt is tied to a truck exactly when it names one of the lines' transfers.
spec fn knows_truck(receipt: Receipt, lines: [Line]) -> Bool {
  match receipt.route {
    some(route) => any line in lines {
      receipt.transfer == line.transfer and line.route.id == route
    }
    none => every line in lines { receipt.transfer != line.transfer }
  }
}

data ReceiptRow {
  receipt: Id,
  site: Id,
  transfer: Id?,
  sku: Id,
  quantity: Quantity,
  received_at: Moment,
}

ReceiptRow is csv.Csv

// A receipt's site and transfer may be unknown, since those are the mistakes being looked for.
fn read_receipts(text: Str, products: Products, lines: [Line]) -> List<Receipt> {
  proved require is_by_sku(products)
  claim if succeeds {
    every receipt in result { is_listed(receipt.product, products) }
  }

  claim if succeeds {
    every receipt in result { knows_truck(receipt, lines) }
  }

  var route_of = Map<Text, Id>()
  for index, line in lines {
    invariant every done in 0..index { route_of.has(lines[done].transfer) }
    invariant every transfer, route in route_of {
      any sent in lines { sent.transfer == transfer and sent.route.id == route }
    }

    route_of[line.transfer] = line.route.id
  }

  var receipts = List<Receipt>(), value: Pesos = 0, seen = Set<(Text, Text, Text)>()
  each_row<ReceiptRow>("receipts.csv", text, (row, _) => {
    invariant every receipt in receipts { is_listed(receipt.product, products) }
    invariant every receipt in receipts { knows_truck(receipt, lines) }

    if not seen.add((row.site, row.receipt, row.sku)) {
      fail BadRow { message: "receipt {row.receipt} at {row.site} already has product {row.sku}" }
    }

    product = find_product(products, row.sku)
    add_value(edit value, product, row.quantity)
    receipts.push(Receipt {
      id: row.receipt,
      site: row.site,
      transfer: row.transfer,
      route: if row.transfer is some(transfer) { route_of.get(transfer) } else { none },
      product,
      quantity: row.quantity,
      received_at: row.received_at,
    })
  })

  receipts
}
