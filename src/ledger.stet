// The account of which received units are which dispatched units. Other modules choose the matches,
// and this one makes sure that no choice can lose a unit, count one twice or break a rule.
import ./evidence { Basis }
import ./freight { Line, Quantity, Receipt }
import ./sums { sum_by_key }
import ./timing { Timing }

// `line` and `receipt` are positions in the ledger's lists.
pub data Match { line: Size, receipt: Size, quantity: Quantity, basis: Basis }

// Goods that reached their own site are received, even if they were booked wrongly there.
pub data Outcome { received: Int = 0, redirected: Int = 0, in_transit: Int = 0, missing: Int = 0 }

pub type Ledger {
  pub readonly lines: List<Line>,
  pub readonly receipts: List<Receipt>,
  pub readonly timing: Timing,
  pub readonly matches: List<Match>,
  pub readonly shortages: List<Quantity>,  // What's still unmatched of each line.
  pub readonly surpluses: List<Quantity>,  // What's still unmatched of each receipt.
  redirected: List<Int>,                   // How much of each line was found at other sites.

  // The agreeing matches as they were first made, before any of them gave up units.
  pub readonly agreed: ProofOnly<List<Match>> = proof_only([]),
}
  claim @shortages.size == @lines.size and @surpluses.size == @receipts.size
  claim every i in 0..@lines.size { @shortages[i] + found(@matches, i) == @lines[i].quantity }
  claim every i in 0..@receipts.size { @surpluses[i] + used(@matches, i) == @receipts[i].quantity }
  claim @redirected.size == @lines.size
  claim every i in 0..@lines.size { @redirected[i] == found_elsewhere(@matches, i) }
  claim every i in 0..@lines.size { 0 <= @redirected[i] <= @lines[i].quantity - @shortages[i] }
  claim every m in @matches {
    m.line < @lines.size
      and m.receipt < @receipts.size
      and evidence.basis(@lines[m.line], @receipts[m.receipt], @timing) == m.basis
  }
  claim every m in @matches {
    m.basis == :agreeing or evidence.could_have_carried(@lines[m.line], @receipts[m.receipt])
  }
  claim every m in @agreed { m.basis == :agreeing }
  // A line never has fewer units received than its agreeing receipts gave it.
  claim every i in 0..@lines.size {
    found(@agreed, i) <= @lines[i].quantity - @shortages[i] - @redirected[i]
  }
  // Units that were given up never become a surplus, so they can't be a refill.
  claim every i in 0..@receipts.size { @surpluses[i] + used(@agreed, i) <= @receipts[i].quantity }

pub spec fn found(matches: [Match], line: Int) -> Int {
  matches.sum(m => if m.line == line { m.quantity } else { 0 })
}

spec fn found_elsewhere(matches: [Match], line: Int) -> Int {
  matches.sum(m => if m.line == line and m.basis == :wrong_stop { m.quantity } else { 0 })
}

pub spec fn used(matches: [Match], receipt: Int) -> Int {
  matches.sum(m => if m.receipt == receipt { m.quantity } else { 0 })
}

// How many more units are matched than the agreeing receipts accounted for.
pub spec fn Ledger.explained(self) -> Int {
  @matches.sum(m => m.quantity) - @agreed.sum(m => m.quantity)
}

pub spec fn Ledger.given_up(self) -> Int {
  @agreed.sum(m => m.quantity)
    - @matches.sum(m => if m.basis == :agreeing { m.quantity } else { 0 })
}

pub fn Ledger.new(take lines: List<Line>, take receipts: List<Receipt>, timing: Timing) -> Ledger {
  shortages = lines.map(line => line.quantity)
  surpluses = receipts.map(receipt => receipt.quantity)
  redirected = List.filled(lines.size, 0)
  Ledger { lines, receipts, timing, matches: [], shortages, surpluses, redirected }
}

// Records that this many of a receipt's units are a line's.
pub fn Ledger.settle(edit self, line: Size, receipt: Size, quantity: Quantity) {
  require line < @lines.size, line < @shortages.size
  require receipt < @receipts.size, receipt < @surpluses.size
  require quantity <= @shortages[line], quantity <= @surpluses[receipt]

  basis = evidence.basis(@lines[line], @receipts[receipt], @timing)
    else panic("a receipt is only matched with a line that it could be for")
  @shortages[line] -= quantity
  @surpluses[receipt] -= quantity
  if basis is :wrong_stop { @redirected[line] += quantity }
  settled = Match { line, receipt, quantity, basis }
  if basis is :agreeing { @agreed = proof_only(@agreed + [settled]) }
  @matches.push(settled)
}

// Moves units from the agreeing match at position `at` to another line, and refills its own
// line from a surplus. It's one step, so units that were given up are never left as a surplus.
pub fn Ledger.rebook(edit self, at: Size, line: Size, refill: Size, quantity: Quantity) {
  require at < @matches.size, @matches[at].basis == :agreeing
  require line < @shortages.size, refill < @surpluses.size
  require quantity <= @matches[at].quantity
  require quantity <= @shortages[line], quantity <= @surpluses[refill]
  claim @explained() == (old self).explained() + quantity
  claim @given_up() == (old self).given_up() + quantity

  own_line = @matches[at].line
  donor = @matches[at].receipt
  if not (@is_wrong_transfer(own_line, refill) and @is_wrong_transfer(line, donor)) {
    panic("a refill and a move both meet the rule for a wrong transfer")
  }

  @shortages[line] -= quantity
  @surpluses[refill] -= quantity
  @matches[at].quantity -= quantity
  @matches.push(Match { line: own_line, receipt: refill, quantity, basis: :wrong_transfer })
  @matches.push(Match { line, receipt: donor, quantity, basis: :wrong_transfer })
}

pub fn Ledger.is_wrong_transfer(self, line: Size, receipt: Size) -> Bool {
  require line < @lines.size, receipt < @receipts.size

  evidence.basis(@lines[line], @receipts[receipt], @timing) == :wrong_transfer
}

// What became of a line's units.
pub fn Ledger.outcome(self, index: Size) -> Outcome {
  require index < @lines.size

  // Every dispatched unit ends up in exactly one of the four.
  claim result.received + result.redirected + result.in_transit + result.missing
    == @lines[index].quantity
  claim result.received >= 0, result.redirected >= 0, result.in_transit >= 0, result.missing >= 0
  claim result.received + result.redirected == found(@matches, index)
  claim result.redirected == found_elsewhere(@matches, index)

  // Goods that aren't yet due are never written off, and a real loss doesn't stay in transit.
  claim if is_expected(@lines[index], @timing) {
    result.missing == 0
  } else {
    result.in_transit == 0
  }

  claim result.missing == @missing(index) and result.in_transit == @in_transit(index)

  line = @lines[index]
  shortage = @shortages[index]
  redirected = @redirected[index]
  missing = if @timing.may_write_off(line) { shortage } else { 0 }
  Outcome {
    received: line.quantity - shortage - redirected,
    redirected,
    in_transit: shortage - missing,
    missing,
  }
}

// How many of a line's units are missing.
pub spec fn Ledger.missing(self, index: Int) -> Int {
  if 0 <= index < @lines.size and not is_expected(@lines[index], @timing) {
    @shortages[index]
  } else {
    0
  }
}

pub spec fn Ledger.in_transit(self, index: Int) -> Int {
  (@shortages.get(index) else 0) - @missing(index)
}

// How many units are missing on a route.
pub spec fn Ledger.missing_on(self, route: Str) -> Int {
  range_list(0, @lines.size).sum(i => if @lines[i].route.id == route { @missing(i) } else { 0 })
}

// What they cost, in centavos.
pub spec fn Ledger.loss_on(self, route: Str) -> Int {
  range_list(0, @lines.size).sum(i => if @lines[i].route.id == route { @loss(i) } else { 0 })
}

pub spec fn Ledger.loss(self, index: Int) -> Int {
  if 0 <= index < @lines.size { @lines[index].product.unit_cost.units * @missing(index) } else { 0 }
}

// The goods may yet turn up: their dispatch, or some stop of their truck's, is still to come or was
// within the grace period.
spec fn is_expected(line: Line, timing: Timing) -> Bool {
  timing.as_of - line.dispatched_at <= timing.grace or any stop in line.route.stops {
    timing.as_of - stop.due_at <= timing.grace
      or (stop.arrived_at is some(at) and timing.as_of - at <= timing.grace)
  }
}

// Any choice of lines is made up of what's matched and what's short.
pub proof fn lines_add_up(ledger: Ledger, is_chosen: fn(Int) -> Bool) {
  spec all = range_list(0, ledger.lines.size)
  claim all.sum(i => if is_chosen(i) { ledger.lines[i].quantity } else { 0 })
    == all.sum(i => if is_chosen(i) { ledger.shortages[i] } else { 0 })
      + ledger.matches.sum(m => if is_chosen(m.line) { m.quantity } else { 0 })

  found_by_line(ledger.matches, ledger.lines.size, is_chosen)
}

// Any choice of receipts is made up of what's matched and what's surplus.
pub proof fn receipts_add_up(ledger: Ledger, is_chosen: fn(Int) -> Bool) {
  spec all = range_list(0, ledger.receipts.size)
  claim all.sum(r => if is_chosen(r) { ledger.receipts[r].quantity } else { 0 })
    == all.sum(r => if is_chosen(r) { ledger.surpluses[r] } else { 0 })
      + ledger.matches.sum(m => if is_chosen(m.receipt) { m.quantity } else { 0 })

  used_by_receipt(ledger.matches, ledger.receipts.size, is_chosen)
}

pub proof fn found_by_line(matches: [Match], count: Int, is_chosen: fn(Int) -> Bool) {
  require count >= 0, every m in matches { m.line < count }
  claim matches.sum(m => if is_chosen(m.line) { m.quantity } else { 0 })
    == range_list(0, count).sum(i => if is_chosen(i) { found(matches, i) } else { 0 })

  sum_by_key(matches, m => m.line, m => m.quantity, count, is_chosen)
}

pub proof fn used_by_receipt(matches: [Match], count: Int, is_chosen: fn(Int) -> Bool) {
  require count >= 0, every m in matches { m.receipt < count }
  claim matches.sum(m => if is_chosen(m.receipt) { m.quantity } else { 0 })
    == range_list(0, count).sum(r => if is_chosen(r) { used(matches, r) } else { 0 })

  sum_by_key(matches, m => m.receipt, m => m.quantity, count, is_chosen)
}
