// When goods fall due, and when they may be written off.
import ./freight { Line, Stop }

pub type Allowance = Duration where it >= 0s, "can't be negative"
pub type Grace = Duration where 0s <= it <= 2160h, "can't be over 90 days"

pub data Timing {
  as_of: Moment,
  grace: Grace,      // How long a site has to enter a receipt.
  early: Allowance,  // How far a site's clock may run behind the truck's.
}

// Whether the site's time to enter a receipt is over. A late truck starts that time late.
fn Timing.has_lapsed(self, stop: Stop) -> Bool {
  @as_of - stop.due_at > @grace and (stop.arrived_at is not some(at) or @as_of - at > @grace)
}

pub fn Timing.is_overdue(self, line: Line) -> Bool {
  claim result == @is_past_deadline(line)

  @has_lapsed(line.destination()) and @as_of - line.dispatched_at > @grace
}

// The grace period has passed since the latest of the dispatch, the plan and the logged arrival.
pub spec fn Timing.is_past_deadline(self, line: Line) -> Bool {
  stop = line.route.stops[line.to]
  @as_of - max(line.dispatched_at, max(stop.due_at, stop.arrived_at else stop.due_at)) > @grace
}

// Goods that missed their stop may still be on the truck, so this waits for the whole route.
pub fn Timing.may_write_off(self, line: Line) -> Bool {
  claim result == (@is_overdue(line) and every stop in line.route.stops { @has_lapsed(stop) })

  @is_overdue(line) and line.route.stops.all(stop => @has_lapsed(stop))
}
