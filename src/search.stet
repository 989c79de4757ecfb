// Finds the receipts that could explain a shortage, without trying every one.
import ./evidence { Basis }
import ./freight { Line, Product, Quantity, Receipt, agree_on_families }
import ./ledger { Ledger }

pub spec fn is_in_order(receipts: [Receipt]) -> Bool {
  every j in 0..receipts.size {
    every i in 0..j { receipts[i].received_at <= receipts[j].received_at }
  }
}

// What the search relies on.
pub spec fn is_searchable(ledger: Ledger) -> Bool {
  is_in_order(ledger.receipts) and agree_on_families(ledger.lines, ledger.receipts)
}

// The receipt may have the line's goods, after some mistake.
pub spec fn may_explain(ledger: Ledger, line: Line, r: Int) -> Bool {
  0 <= r < ledger.receipts.size and any why: Basis {
    evidence.explains(why, line, ledger.receipts[r], ledger.timing)
  }
}

// The receipt may have the line's goods under another transfer's number, or none.
pub spec fn may_be_misbooked(ledger: Ledger, line: Line, r: Int) -> Bool {
  0 <= r < ledger.receipts.size
    and evidence.explains(:wrong_transfer, line, ledger.receipts[r], ledger.timing)
}

// The products that could be mistaken for each other: a whole family, or one that's in none.
type Lookalikes = family(Text) | alone(Text)

fn lookalikes(product: Product) -> Lookalikes {
  if product.family is some(family) { :family(family) } else { :alone(product.sku) }
}

// The positions of some of the receipts, in order of time.
pub type ReceiptIndex {
  by_site: Map<(Text, Lookalikes), List<Size>> = Map(),
  by_transfer: Map<(Text, Lookalikes), List<Size>> = Map(),
}

pub spec fn ReceiptIndex.lists(self, ledger: Ledger, r: Int) -> Bool {
  receipt = ledger.receipts.get(r) else return false
  (@by_site.get((receipt.site, lookalikes(receipt.product))) is some(here) and here.has(r))
    and if receipt.transfer is some(transfer) {
      @by_transfer.get((transfer, lookalikes(receipt.product))) is some(named) and named.has(r)
    }
}

pub spec fn ReceiptIndex.covers(self, ledger: Ledger, amounts: [Quantity]) -> Bool {
  @is_sorted(ledger.receipts.size) and every r, amount in amounts {
    if amount > 0 { @lists(ledger, r) }
  }
}

// Each site's positions are in order, and below `count`.
pub spec fn ReceiptIndex.is_sorted(self, count: Int) -> Bool {
  every _, here in @by_site { is_rising(here, count) }
}

spec fn is_rising(positions: [Size], limit: Int) -> Bool {
  every j, position in positions {
    position < limit and every i in 0..j { positions[i] < position }
  }
}

// Lists each receipt whose amount isn't zero.
pub fn ReceiptIndex.new(ledger: Ledger, amounts: [Quantity]) -> ReceiptIndex {
  require amounts.size == ledger.receipts.size
  claim result.covers(ledger, amounts)

  var index = ReceiptIndex {}
  for at, receipt in ledger.receipts {
    invariant index.is_sorted(at)
    invariant every r in 0..at {
      if amounts[r] > 0 { index.lists(ledger, r) }
    }

    if amounts[at] == 0 { continue }
    index.by_site.get_or_insert((receipt.site, lookalikes(receipt.product)), []).push(at)
    if receipt.transfer is some(transfer) {
      index.by_transfer.get_or_insert((transfer, lookalikes(receipt.product)), []).push(at)
    }
  }

  index
}

// The receipts that are worth asking `evidence.basis` about: those that name the line's transfer,
// and those entered within the grace period of one of the truck's stops.
pub fn ReceiptIndex.near(self, line: Line, ledger: Ledger) -> List<Size> {
  proved require @is_sorted(ledger.receipts.size)
  proved require is_searchable(ledger) and ledger.lines.has(line)
  claim every r in 0..ledger.receipts.size {
    if @lists(ledger, r) and may_explain(ledger, line, r) { result.has(r) }
  }

  var nearby = @after_stops(line, ledger, only_site: none)
  if @by_transfer.get((line.transfer, lookalikes(line.product))) is some(named) {
    nearby.extend(named)
  }

  nearby.sort()
  nearby.dedup()
  nearby
}

// The same, for just a wrong transfer. That can only be at the line's own site.
pub fn ReceiptIndex.at_destination(self, line: Line, ledger: Ledger) -> List<Size> {
  proved require @is_sorted(ledger.receipts.size)
  proved require is_searchable(ledger) and ledger.lines.has(line)
  claim every r in 0..ledger.receipts.size {
    if @lists(ledger, r) and may_be_misbooked(ledger, line, r) { result.has(r) }
  }

  var nearby = @after_stops(line, ledger, only_site: line.destination().site)
  nearby.sort()
  nearby.dedup()
  nearby
}

// The receipts that were entered within the grace period of a stop. One that follows two visits is
// there twice.
fn ReceiptIndex.after_stops(self, line: Line, ledger: Ledger, only_site: Str?) -> List<Size> {
  proved require @is_sorted(ledger.receipts.size) and is_in_order(ledger.receipts)
  claim every r, receipt in ledger.receipts {
    every index in 0..line.route.stops.size {
      if @lists(ledger, r)
          and lookalikes(receipt.product) == lookalikes(line.product)
          and (only_site is not some(site) or receipt.site == site)
          and evidence.brought_goods(line, index, receipt) is some(at)
          and receipt.received_at - at <= ledger.timing.grace {
        result.has(r)
      }
    }
  }

  var nearby = List<Size>()
  for stop in line.route.stops {
    if only_site is some(site) and stop.site != site { continue }
    arrived = stop.arrived_at else continue
    here = @by_site.get((stop.site, lookalikes(line.product))) else continue
    nearby.extend(within_grace(here, arrived, ledger))
  }

  nearby
}

// Those of the receipts at these positions that were entered within the grace period of an arrival.
fn within_grace(positions: [Size], arrived: Moment, ledger: Ledger) -> [Size] {
  proved require is_rising(positions, ledger.receipts.size) and is_in_order(ledger.receipts)
  claim every r in positions {
    result.has(r) == (0s <= ledger.receipts[r].received_at - arrived <= ledger.timing.grace)
  }

  start = positions.partition_point(at => ledger.receipts[at].received_at < arrived)
  end = positions.partition_point(
    at => ledger.receipts[at].received_at - arrived <= ledger.timing.grace
  )
  positions[start..end]
}
