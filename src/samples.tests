// Short ways to build test data. Times are whole hours from the start of 1970.
import ./freight { Line, Product, Quantity, Receipt, Route, Stop }
import ./ledger { Ledger }
import ./timing { Timing }

pub fn hour(count: Int) -> Moment { Moment.epoch() + count * 1h }

pub fn as_of(hours: Int) -> Timing { Timing { as_of: hour(hours), grace: 48h, early: 1h } }

// The red and blue shirts are variants. Any other product is in no family.
pub fn product(sku: Str) -> Frozen<Product> {
  family: Text? = if sku is "red" | "blue" { "shirt" } else { none }
  Frozen.of(Product { sku, family, unit_cost: 10 })
}

// Each stop is a site, the hour that it's due and the hour that the truck arrived.
pub fn route(id: Str, stops: [(Str, Int, Int?)]) -> Frozen<Route> {
  Frozen.of(Route {
    id,
    stops: stops.map(((site, due, arrived)) => Stop {
      site,
      due_at: hour(due),
      arrived_at: arrived.map(at => hour(at)),
    }),
  })
}

// The goods are dispatched at hour 0.
pub fn line(
  transfer: Str,
  truck: Frozen<Route>,
  from: Size,
  to: Size,
  sku: Str,
  quantity: Quantity,
) -> Line {
  Line { transfer, route: truck, from, to, product: product(sku), quantity, dispatched_at: hour(0) }
}

pub fn receipt(site: Str, booked_to: Line, sku: Str, quantity: Quantity, at: Int) -> Receipt {
  Receipt {
    id: "{site}-{at}",
    site,
    transfer: booked_to.transfer,
    route: booked_to.route.id,
    product: product(sku),
    quantity,
    received_at: hour(at),
  }
}

// The truck goes straight from A to B, and is there at hour 10.
pub fn ten_red_for_b() -> Line {
  line("T1", route("R1", [("A", 0, 0), ("B", 10, 10)]), 0, 1, "red", 10)
}

// Ten of a product for each of B, C and D, on one truck.
pub fn three_drops(sku: Str) -> List<Line> {
  truck = route("R1", [("A", 0, 0), ("B", 10, 10), ("C", 20, 20), ("D", 30, 30)])
  List.filled_by(3, at => line("T{at + 1}", truck, 0, at + 1, sku, 10))
}

// Some red for B, on a truck of its own that arrives at this hour.
pub fn delivery(number: Int, quantity: u32, at: Int) -> Line {
  line("T{number}", route("R{number}", [("A", 0, 0), ("B", at, at)]), 0, 1, "red", quantity)
}

pub fn unnumbered(site: Str, sku: Str, quantity: u32, at: Int) -> Receipt {
  Receipt { ..receipt(site, ten_red_for_b(), sku, quantity, at), transfer: none, route: none }
}

// The transfer, mistake, units and receipt of each match that needs a correction.
pub fn explanations(ledger: Ledger) -> List<Text> {
  ledger.matches.filter(m => m.basis != :agreeing).map(m => {
    "{ledger.lines[m.line].transfer} {m.basis.name} {m.quantity} {ledger.receipts[m.receipt].id}"
  })
}
