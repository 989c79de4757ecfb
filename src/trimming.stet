// Which of a journal's entries are left standing, once their routes are trimmed from the export.
import ./entries { Entry, Goods }
import ./freight { Id, Line, Route }
import ./journal { Journal, Posting }

// The routes and dispatched rows that a run was given, indexed for looking up entries.
pub type Export {
  pub readonly routes: [Frozen<Route>],
  pub readonly dispatched: [Line],
  route_ids: Set<Id>,
  first_dispatches: Map<Goods, Moment>,
}
  claim every id: Id {
    @route_ids.has(id) == any route in @routes { route.id == id }
  }
  claim are_first_dispatches(@first_dispatches, @dispatched)

pub fn Export.new(routes: [Frozen<Route>], dispatched: [Line]) -> Export {
  route_ids = Set.of(routes.map(route => route.id))
  Export { routes, dispatched, route_ids, first_dispatches: dispatch_times(dispatched) }
}

pub fn Export.has_route(self, entry: Entry) -> Bool {
  claim result == is_on(entry, @routes)

  @route_ids.has(entry.route)
}

// When the entry's short transfer and product were first dispatched, on any route.
pub fn Export.first_dispatch(self, entry: Entry) -> Moment? {
  claim (result is not none) == is_dispatched(entry, @dispatched)

  @first_dispatches.get(entry.goods())
}

// The positions of the standing entries whose route and dispatch have both left the export. If only
// the route has, the transfer was moved, and leaving its entries would post them twice. But a row
// that's later than the entry is a new transfer, with an old number.
pub fn find_left_standing(journal: Journal, export: Export) -> List<Size> {
  claim are_all_left_standing(result, journal, export.routes, export.dispatched)
  claim journal.has_positions(result)

  var left = List<Size>()
  for at, posting in journal.postings {
    invariant left.map(done => Int(done)) == range_list(0, at)
      .filter(done => is_left_standing(journal, done, export.routes, export.dispatched))

    if journal.standing[at] == 0 or export.has_route(posting.entry) { continue }
    if export.first_dispatch(posting.entry) is not some(sent_at) or posting.is_before(sent_at) {
      left.push(at)
    }
  }

  left
}

// `positions` has each entry with units standing whose route and dispatch have both left, in order.
pub spec fn are_all_left_standing(
  positions: [Size],
  journal: Journal,
  routes: [Frozen<Route>],
  dispatched: [Line],
) -> Bool {
  positions.map(at => Int(at)) == range_list(0, journal.postings.size)
    .filter(at => is_left_standing(journal, at, routes, dispatched))
}

spec fn is_left_standing(
  journal: Journal,
  at: Int,
  routes: [Frozen<Route>],
  dispatched: [Line],
) -> Bool {
  posting = journal.postings.get(at) else return false
  journal.standing[at] > 0
    and not is_on(posting.entry, routes)
    and (not is_dispatched(posting.entry, dispatched) or predates_its_rows(posting, dispatched))
}

pub spec fn is_on(entry: Entry, routes: [Frozen<Route>]) -> Bool {
  any route in routes { route.id == entry.route }
}

// There's a row for the entry's short transfer and product.
pub spec fn is_dispatched(entry: Entry, dispatched: [Line]) -> Bool {
  entry.movements.first() is some(short) and any line in dispatched {
    short.from.transfer == line.transfer and short.sku == line.product.sku
  }
}

// Any such row was dispatched after the entry was posted, so it's other goods.
pub spec fn predates_its_rows(posting: Posting, dispatched: [Line]) -> Bool {
  short = posting.entry.movements.first() else return false
  posting.as_of is some(made) and every line in dispatched {
    if short.from.transfer == line.transfer and short.sku == line.product.sku {
      line.dispatched_at > made.moment
    }
  }
}

fn dispatch_times(dispatched: [Line]) -> Map<Goods, Moment> {
  claim are_first_dispatches(result, dispatched)

  var times = Map<Goods, Moment>()
  for index, line in dispatched {
    invariant are_first_dispatches(times, dispatched[..index])

    goods = Goods { transfer: line.transfer, sku: line.product.sku }
    edit first = times.get_or_insert(goods, line.dispatched_at)
    first = min(first, line.dispatched_at)
  }

  times
}

spec fn are_first_dispatches(times: Map<Goods, Moment>, dispatched: [Line]) -> Bool {
  (every line in dispatched {
    times.get(Goods { transfer: line.transfer, sku: line.product.sku }) is some(first)
      and first <= line.dispatched_at
  })
    and every goods, first in times {
      any line in dispatched {
        goods.transfer == line.transfer
          and goods.sku == line.product.sku
          and first == line.dispatched_at
      }
    }
}
