// When a receipt may be counted against a dispatched line.
import ./freight { Line, Receipt, Stop }
import ./timing { Timing }

// Why a receipt is counted against a line: it agrees with it, or else somebody made this mistake.
pub type Basis = agreeing | wrong_stop | wrong_variant | wrong_transfer

fn names_transfer(line: Line, receipt: Receipt) -> Bool { receipt.transfer == line.transfer }

// The receipt has the line's transfer, site and product, and wasn't entered before the goods could
// be there.
pub fn agrees(line: Line, receipt: Receipt, timing: Timing) -> Bool {
  claim result == is_agreeing(line, receipt, timing)

  stop = line.destination()
  names_transfer(line, receipt)
    and receipt.site == stop.site
    and receipt.product.sku == line.product.sku
    and receipt.received_at >= line.dispatched_at
    and (not is_ahead_of_truck(receipt, stop, timing) or follows_a_visit(line, receipt, timing))
}

// A plan isn't evidence that the truck hadn't come, so it stands in for a log only until it's due.
fn is_ahead_of_truck(receipt: Receipt, stop: Stop, timing: Timing) -> Bool {
  if stop.arrived_at is none and stop.due_at <= timing.as_of { return false }
  (stop.arrived_at else stop.due_at) - receipt.received_at > timing.early
}

// A truck that calls at a site twice may unload on either visit.
fn follows_a_visit(line: Line, receipt: Receipt, timing: Timing) -> Bool {
  claim result == any index in 0..line.route.stops.size {
    had_goods(line, index, receipt.site) is some(at) and at - receipt.received_at <= timing.early
  }

  for index in 0..line.route.stops.size {
    at = arrival_with_goods(line, index, receipt.site) else continue
    if at - receipt.received_at <= timing.early { return true }
  }

  false
}

// When the truck made this stop, if it's logged, at this site and after the goods were loaded. A
// driver may take the stops out of turn, so their order only decides what the log doesn't.
fn arrival_with_goods(line: Line, index: Size, site: Str) -> Moment? {
  require index < line.route.stops.size
  claim result == had_goods(line, index, site)

  stop = line.route.stops[index]
  at = try stop.arrived_at
  loaded = line.origin().arrived_at else at
  is_loaded = if loaded == at { line.from < index } else { loaded < at }
  if stop.site == site and is_loaded and line.dispatched_at <= at { at } else { none }
}

// When the truck last brought the line's goods to the receipt's site, before it was entered.
// Returns none if it couldn't have. The last visit in time needn't be the last on the route.
pub fn last_visit(line: Line, receipt: Receipt) -> Moment? {
  claim if result is some(at) {
    any index in 0..line.route.stops.size { brought_goods(line, index, receipt) == at }
  }

  claim every index in 0..line.route.stops.size {
    if brought_goods(line, index, receipt) is some(at) { result is some(last) and at <= last }
  }

  var latest: Moment? = none
  for index in 0..line.route.stops.size {
    at = arrival_with_goods(line, index, receipt.site) else continue
    if at <= receipt.received_at { latest = max(at, latest else at) }
  }

  latest
}

// The one mistake that would turn the line's goods into this receipt, wherever the truck went.
fn mistake(line: Line, receipt: Receipt) -> Basis? {
  is_same_site = receipt.site == line.destination().site
  is_same_product = receipt.product.sku == line.product.sku
  is_variant = line.product.family is not none and receipt.product.family == line.product.family

  // A site books what it finds on a truck to its own transfer on that truck, or to none.
  is_same_truck = receipt.route is none or receipt.route == line.route.id

  if is_same_site and is_same_product {
    if names_transfer(line, receipt) { none } else { :wrong_transfer }
  } else if is_same_product and is_same_truck {
    :wrong_stop
  } else if is_same_site and is_variant and is_same_truck {
    :wrong_variant
  } else {
    none
  }
}

// Returns none if the receipt can't be for the line's goods.
pub fn basis(line: Line, receipt: Receipt, timing: Timing) -> Basis? {
  // A surplus explains a shortage only if the truck could have carried those goods there in time.
  claim if result is some(why) and why != :agreeing { could_have_carried(line, receipt) }

  // Unrelated products are never matched, and only goods at another site count as redirected.
  claim if result is not none and receipt.product.sku != line.product.sku {
    line.product.family is some(family) and receipt.product.family == family
  }

  claim if result is some(why) {
    (why == :wrong_stop) == (receipt.site != line.destination().site)
  }

  // What isn't a mistake is the line's own receipt.
  claim if result == :agreeing {
    receipt.transfer == line.transfer
      and receipt.product.sku == line.product.sku
      and receipt.received_at >= line.dispatched_at
  }

  // An agreeing receipt is never more than `early` ahead of all of the truck's visits to its site.
  claim if result == :agreeing and line.route.stops[line.to].arrived_at is not none {
    any stop in line.route.stops {
      stop.site == receipt.site
        and stop.arrived_at is some(arrived)
        and arrived - receipt.received_at <= timing.early
    }
  }

  // A site that books its goods rightly, once they've left and the truck has come, is believed.
  claim if is_booked_to(line, receipt) and line.route.stops[line.to].arrived_at is some(arrived) {
    if arrived <= receipt.received_at { result == :agreeing }
  }

  // That holds for any visit on which the truck could have brought them.
  claim if is_booked_to(line, receipt) and could_have_carried(line, receipt) { result == :agreeing }

  // Whatever its stops' numbers, a truck that's logged at a site after loading may leave goods
  // there.
  claim if receipt.transfer == line.transfer
      and receipt.route == line.route.id
      and receipt.product.sku == line.product.sku {
    every stop in line.route.stops {
      if stop.site == receipt.site
          and stop.arrived_at is some(at)
          and line.route.stops[line.from].arrived_at is some(loaded)
          and loaded < at
          and line.dispatched_at <= at <= receipt.received_at {
        result is not none
      }
    }
  }

  // Everything that the rules accept is accepted, for the right reason, and nothing else is.
  claim (result == :agreeing) == is_agreeing(line, receipt, timing)
  claim every why: Basis {
    if why != :agreeing { (result == why) == explains(why, line, receipt, timing) }
  }

  if agrees(line, receipt, timing) { return :agreeing }
  cause = try mistake(line, receipt)
  visit = try last_visit(line, receipt)

  // Without the transfer's number to tie them, the two have to be close in time, and the line has
  // to be known to be short. Until it's overdue, its own receipt may simply not be entered yet.
  is_plausible = names_transfer(line, receipt)
    or (receipt.received_at - visit <= timing.grace and timing.is_overdue(line))
  if is_plausible { cause } else { none }
}

// The rules, as README.md gives them. These share no code with the functions above.

// The receipt has the line's transfer, site and product, and isn't from before the dispatch.
pub spec fn is_booked_to(line: Line, receipt: Receipt) -> Bool {
  receipt.transfer == line.transfer
    and receipt.site == line.route.stops[line.to].site
    and receipt.product.sku == line.product.sku
    and receipt.received_at >= line.dispatched_at
}

pub spec fn is_agreeing(line: Line, receipt: Receipt, timing: Timing) -> Bool {
  stop = line.route.stops[line.to]
  fits_own_stop = match stop.arrived_at {
    some(arrived) => arrived - receipt.received_at <= timing.early
    none => stop.due_at <= timing.as_of or stop.due_at - receipt.received_at <= timing.early
  }

  is_booked_to(line, receipt)
    and (fits_own_stop or any index in 0..line.route.stops.size {
      had_goods(line, index, receipt.site) is some(at) and at - receipt.received_at <= timing.early
    })
}

// A surplus on this receipt may be the line's goods, after this mistake.
pub spec fn explains(why: Basis, line: Line, receipt: Receipt, timing: Timing) -> Bool {
  fits(why, line, receipt)
    and if receipt.transfer == line.transfer {
      could_have_carried(line, receipt)
    } else {
      timing.is_past_deadline(line) and any index in 0..line.route.stops.size {
        brought_goods(line, index, receipt) is some(at) and receipt.received_at - at <= timing.grace
      }
    }
}

spec fn fits(why: Basis, line: Line, receipt: Receipt) -> Bool {
  is_right_site = receipt.site == line.route.stops[line.to].site
  is_right_product = receipt.product.sku == line.product.sku
  is_other_truck = receipt.route is some(route) and route != line.route.id
  are_variants = line.product.family is some(family) and receipt.product.family == family
  match why {
    :agreeing => false
    :wrong_stop => is_right_product and not is_right_site and not is_other_truck
    :wrong_variant => is_right_site and not is_right_product and are_variants and not is_other_truck
    :wrong_transfer => is_right_site and is_right_product and receipt.transfer != line.transfer
  }
}

// When the truck made this stop, if that was at this site and with the goods.
spec fn had_goods(line: Line, index: Int, site: Str) -> Moment? {
  stop = try line.route.stops.get(index)
  at = try stop.arrived_at
  is_after_loading = match line.route.stops[line.from].arrived_at {
    some(loaded) => loaded < at or (loaded == at and line.from < index)
    none => line.from < index
  }

  if stop.site == site and is_after_loading and line.dispatched_at <= at { at } else { none }
}

// The same, if it was at the receipt's site and in time for the receipt.
pub spec fn brought_goods(line: Line, index: Int, receipt: Receipt) -> Moment? {
  at = try had_goods(line, index, receipt.site)
  if at <= receipt.received_at { at } else { none }
}

// After it loaded the goods, and before the receipt was entered, the truck stopped at that site.
pub spec fn could_have_carried(line: Line, receipt: Receipt) -> Bool {
  any index, stop in line.route.stops {
    stop.site == receipt.site
      and stop.arrived_at is some(at)
      and line.dispatched_at <= at
      and (if line.route.stops[line.from].arrived_at is some(loaded) { loaded <= at })
      and (index > line.from
        or (line.route.stops[line.from].arrived_at is some(first) and first < at))
      and at <= receipt.received_at
  }
}
