// Short ways to build test data. Times are whole hours from the start of 1970.
import ./freight { Line, Product, Quantity, Receipt, Route, Stop }
import ./timing { Timing }

pub fn hour(count: Int) -> Moment { Moment.epoch() + count * 1h }

pub fn as_of(hours: Int) -> Timing { Timing { as_of: hour(hours), grace: 48h, early: 1h } }

// The red and blue shirts are variants. Any other product is in no family.
pub fn product(sku: Str) -> Frozen<Product> {
  family: Text? = if sku is "red" | "blue" { "shirt" } else { none }
  Frozen.of(Product { sku, family, unit_cost: 10 })
}

// Each stop is a site, the hour that it's due and the hour that the truck arrived.
pub fn route(id: Str, stops: [(Str, Int, Int?)]) -> Frozen<Route> {
  Frozen.of(Route {
    id,
    stops: stops.map(((site, due, arrived)) => Stop {
      site,
      due_at: hour(due),
      arrived_at: arrived.map(at => hour(at)),
    }),
  })
}

// The goods are dispatched at hour 0.
pub fn line(
  transfer: Str,
  truck: Frozen<Route>,
  from: Size,
  to: Size,
  sku: Str,
  quantity: Quantity,
) -> Line {
  Line { transfer, route: truck, from, to, product: product(sku), quantity, dispatched_at: hour(0) }
}

pub fn receipt(site: Str, booked_to: Line, sku: Str, quantity: Quantity, at: Int) -> Receipt {
  Receipt {
    id: "{site}-{at}",
    site,
    transfer: booked_to.transfer,
    route: booked_to.route.id,
    product: product(sku),
    quantity,
    received_at: hour(at),
  }
}
