// What was sent, on which truck, and what the sites say they received.

pub type Id = Text where not it.is_blank(), "can't be blank"
pub type Quantity = Int where 0 <= it <= 4_294_967_295
pub type Pesos = Decimal(2)

// Products in the same family are variants, such as the sizes of one shirt.
pub data Product { sku: Id, family: Id?, unit_cost: Pesos }

// `due_at` is when the truck is planned to arrive, and `arrived_at` is when its log says it did.
pub data Stop { site: Id, due_at: Moment, arrived_at: Moment? }

// One trip of one truck, with its stops in the order that it makes them.
pub data Route { id: Id, stops: List<Stop> }

// None of the truck's arrivals is after this time.
pub spec fn Route.is_logged_by(self, latest: Moment) -> Bool {
  every stop in @stops {
    if stop.arrived_at is some(at) { at <= latest }
  }
}

// One product on one transfer. `from` and `to` are positions among the route's stops.
pub data Line {
  transfer: Id,
  route: Frozen<Route>,
  from: Size,
  to: Size,
  product: Frozen<Product>,
  quantity: Quantity,
  dispatched_at: Moment,
} where from < to < route.stops.size

pub fn Line.origin(self) -> read Stop { @route.stops[@from] }
pub fn Line.destination(self) -> read Stop { @route.stops[@to] }

// No transfer lists a product twice.
pub spec fn has_no_repeats(lines: [Line]) -> Bool {
  every i, a in lines {
    every j, b in lines {
      if a.transfer == b.transfer and a.product.sku == b.product.sku { i == j }
    }
  }
}

// One product on one receipt. `transfer` is whatever the site booked it to, and `route` is that
// transfer's route, if such a transfer was dispatched.
pub data Receipt {
  id: Id,
  site: Id,
  transfer: Id?,
  route: Id?,
  product: Frozen<Product>,
  quantity: Quantity,
  received_at: Moment,
}

// A product is in the same family on a receipt as on a dispatch.
pub spec fn agree_on_families(lines: [Line], receipts: [Receipt]) -> Bool {
  every line in lines {
    every receipt in receipts {
      if receipt.product.sku == line.product.sku { receipt.product.family == line.product.family }
    }
  }
}
