// Finds the surpluses that could explain a shortage, without trying every receipt.
import ./evidence { Basis }
import ./freight { Line, Product, Receipt, agree_on_families }
import ./ledger { Ledger }

pub spec fn is_in_order(receipts: [Receipt]) -> Bool {
  every j in 0..receipts.size {
    every i in 0..j { receipts[i].received_at <= receipts[j].received_at }
  }
}

// What the search relies on.
pub spec fn is_searchable(ledger: Ledger) -> Bool {
  is_in_order(ledger.receipts) and agree_on_families(ledger.lines, ledger.receipts)
}

// The receipt has a surplus, which may be the line's goods after some mistake.
pub spec fn may_explain(ledger: Ledger, line: Line, r: Int) -> Bool {
  0 <= r < ledger.receipts.size and ledger.surpluses[r] > 0 and any why: Basis {
    evidence.explains(why, line, ledger.receipts[r], ledger.timing)
  }
}

// Products that could be mistaken for each other have the same Kind.
type Kind = family(Text) | alone(Text)

fn kind(product: Product) -> Kind {
  if product.family is some(family) { :family(family) } else { :alone(product.sku) }
}

// The positions of the receipts that have a surplus, in order of time.
pub type SurplusIndex {
  by_site: Map<(Text, Kind), List<Size>> = Map(),
  by_transfer: Map<(Text, Kind), List<Size>> = Map(),
}

// Each surplus among the first `count` receipts is listed, and each site's are in order.
pub spec fn SurplusIndex.lists(self, ledger: Ledger, count: Int) -> Bool {
  (every r, receipt in ledger.receipts {
    if r < count and ledger.surpluses[r] > 0 {
      (@by_site.get((receipt.site, kind(receipt.product))) is some(here) and here.has(r))
        and if receipt.transfer is some(transfer) {
          @by_transfer.get((transfer, kind(receipt.product))) is some(named) and named.has(r)
        }
    }
  }) and every _, here in @by_site { is_rising(here, count) }
}

spec fn is_rising(positions: [Size], limit: Int) -> Bool {
  every j, position in positions {
    position < limit and every i in 0..j { positions[i] < position }
  }
}

pub fn SurplusIndex.new(ledger: Ledger) -> SurplusIndex {
  claim result.lists(ledger, ledger.receipts.size)

  var index = SurplusIndex {}
  for at, receipt in ledger.receipts {
    invariant index.lists(ledger, at)

    if ledger.surpluses[at] == 0 { continue }
    index.by_site.get_or_insert((receipt.site, kind(receipt.product)), []).push(at)
    if receipt.transfer is some(transfer) {
      index.by_transfer.get_or_insert((transfer, kind(receipt.product)), []).push(at)
    }
  }

  index
}

// The surpluses that are worth asking `evidence.basis` about: those that name the line's transfer,
// and those entered within the grace period of one of the truck's stops.
pub fn SurplusIndex.near(self, line: Line, ledger: Ledger) -> List<Size> {
  proved require @lists(ledger, ledger.receipts.size)
  proved require is_searchable(ledger) and ledger.lines.has(line)
  claim every r in 0..ledger.receipts.size {
    if may_explain(ledger, line, r) { result.has(r) }
  }

  var nearby = List<Size>()
  if @by_transfer.get((line.transfer, kind(line.product))) is some(named) { nearby.extend(named) }

  for index, stop in line.route.stops {
    invariant every r, receipt in ledger.receipts {
      every done in 0..index {
        if ledger.surpluses[r] > 0 and kind(receipt.product) == kind(line.product) {
          if evidence.brought_goods(line, done, receipt) is some(at)
              and receipt.received_at - at <= ledger.timing.grace {
            nearby.has(r)
          }
        }
      }
    }

    arrived = stop.arrived_at else continue
    here = @by_site.get((stop.site, kind(line.product))) else continue
    nearby.extend(within_grace(here, arrived, ledger))
  }

  nearby.sort()
  nearby.dedup()
  nearby
}

// Those of the receipts at these positions that were entered within the grace period of an arrival.
fn within_grace(positions: [Size], arrived: Moment, ledger: Ledger) -> [Size] {
  proved require is_rising(positions, ledger.receipts.size) and is_in_order(ledger.receipts)
  claim every r in positions {
    result.has(r) == (0s <= ledger.receipts[r].received_at - arrived <= ledger.timing.grace)
  }

  start = positions.partition_point(at => ledger.receipts[at].received_at < arrived)
  end = positions.partition_point(
    at => ledger.receipts[at].received_at - arrived <= ledger.timing.grace
  )
  positions[start..end]
}
