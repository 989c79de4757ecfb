// When a receipt may be counted against a dispatched line.
import ./freight { Line, Receipt }
import ./timing { Timing }

// Why a receipt is counted against a line.
pub type Basis = as_booked

// The receipt has the line's transfer, site and product, and wasn't entered before the goods could
// be there. If the truck's arrival wasn't logged, its plan is the best that's known.
pub fn agrees(line: Line, receipt: Receipt, timing: Timing) -> Bool {
  stop = line.destination()
  receipt.transfer == line.transfer
    and receipt.site == stop.site
    and receipt.product.sku == line.product.sku
    and receipt.received_at >= line.dispatched_at
    and (stop.arrived_at else stop.due_at) - receipt.received_at <= timing.early
}

// Returns none if the receipt can't be for the line's goods.
pub fn basis(line: Line, receipt: Receipt, timing: Timing) -> Basis? {
  if agrees(line, receipt, timing) { :as_booked } else { none }
}
