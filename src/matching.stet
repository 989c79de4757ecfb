// Chooses which receipts to count against which dispatched lines.
import ./choices {
  Amounts, Direct, Move, Pairings, Refill, Share, explained, for_shortage, from_donor, from_surplus,
  given_up, has_direct, has_move, has_refill, is_no_better,
}
import ./evidence { is_agreeing }
import ./freight { Line, Quantity, Receipt, agree_on_families, has_no_repeats }
import ./ledger { Ledger, Match, found, used }
import ./preference { Doubt }
import ./search { ReceiptIndex, is_in_order, is_searchable, may_be_misbooked, may_explain }
import ./sharing
import ./timing { Timing }

// The lines and receipts are sorted here, so that the order of the input's rows never decides a
// tie.
pub fn reconcile(take lines: List<Line>, take receipts: List<Receipt>, timing: Timing) -> Ledger {
  proved require has_no_repeats(lines) and agree_on_families(lines, receipts)
  claim is_permutation(result.lines, old lines) and is_permutation(result.receipts, old receipts)
  claim result.timing == timing

  // Goods that their site booked to the right transfer and product, after they were dispatched, are
  // never written off because an unlogged truck beat its plan.
  claim every i, line in result.lines {
    if line.route.stops[line.to].arrived_at is none {
      result.outcome(i).missing <= unbooked(line, result.receipts)
    }
  }

  // Agreeing receipts are counted first, and the earliest fill their line.
  claim is_in_order(result.receipts)
  claim fills_lines(result.agreed, result.lines, result.receipts, timing)

  // No line is short while its own receipt has a surplus.
  claim every i, line in result.lines {
    every r, receipt in result.receipts {
      if is_agreeing(line, receipt, timing) and result.shortages[i] > 0 {
        used(result.agreed, r) == receipt.quantity and result.surpluses[r] == 0
      }
    }
  }

  // A line never ends up with fewer units received than its agreeing receipts gave it.
  claim every i, line in result.lines {
    result.outcome(i).received >= line.quantity - unfilled(line, result.receipts, timing)
  }

  // No other way to share out the surpluses explains more units, or as many with fewer given up.
  claim every rival: List<Share> {
    if is_allowed(rival, result) { is_no_better(rival, result.explained(), result.given_up()) }
  }

  lines.sort_by(line => (line.route.id[..], line.to, line.transfer[..], line.product.sku[..]))
  receipts.sort_by(got => (got.received_at, got.site[..], got.id[..], got.product.sku[..]))

  var ledger = Ledger.new(lines, receipts, timing)
  match_agreeing(edit ledger)
  explain_shortages(edit ledger)
  ledger
}

// How many of a line's units its site hasn't booked to that transfer and product since the
// dispatch.
spec fn unbooked(line: Line, receipts: [Receipt]) -> Int {
  booked = receipts.sum(got => {
    is_own = got.site == line.route.stops[line.to].site
      and got.transfer == line.transfer
      and got.product.sku == line.product.sku
      and got.received_at >= line.dispatched_at
    if is_own { got.quantity } else { 0 }
  })

  max(line.quantity - booked, 0)
}

// What's left of a line after its agreeing receipts among these.
spec fn unfilled(line: Line, receipts: [Receipt], timing: Timing) -> Int {
  filled = receipts.sum(got => if is_agreeing(line, got, timing) { got.quantity } else { 0 })
  max(line.quantity - filled, 0)
}

// Each agreeing receipt gives its line all that the receipts before it left room for.
spec fn fills_lines(matches: [Match], lines: [Line], receipts: [Receipt], timing: Timing) -> Bool {
  every i, line in lines {
    found(matches, i) == line.quantity - unfilled(line, receipts, timing)
      and every r, receipt in receipts {
        if is_agreeing(line, receipt, timing) {
          used(matches, r) == min(receipt.quantity, unfilled(line, receipts[..r], timing))
        }
      }
  }
}

// These shares follow the rules. They only use what the agreeing receipts left over, and no receipt
// gives up more than it gave its own line.
spec fn is_allowed(shares: [Share], ledger: Ledger) -> Bool {
  (every share in shares { follows_rules(share, ledger) })
    and (every i, line in ledger.lines {
      found(ledger.agreed, i) + for_shortage(shares, i) <= line.quantity
    })
    and every r, got in ledger.receipts {
      used(ledger.agreed, r) + from_surplus(shares, r) <= got.quantity
        and from_donor(shares, r) <= used(ledger.agreed, r)
    }
}

spec fn follows_rules(share: Share, ledger: Ledger) -> Bool {
  line = ledger.lines.get(share.shortage) else return false
  donor = share.donor else return may_explain(ledger, line, share.surplus)
  may_be_misbooked(ledger, line, donor) and may_refill(ledger, donor, share.surplus)
}

// The surplus may be the goods of the line that the donor agrees with.
spec fn may_refill(ledger: Ledger, donor: Int, surplus: Int) -> Bool {
  0 <= donor < ledger.receipts.size and any own in ledger.lines {
    is_agreeing(own, ledger.receipts[donor], ledger.timing)
      and may_be_misbooked(ledger, own, surplus)
  }
}

// Counts each receipt against the line that it names, earliest first, until that line is full.
fn match_agreeing(edit ledger: Ledger) {
  proved require has_no_repeats(ledger.lines) and ledger.matches.is_empty()
  proved require ledger.agreed.is_empty()
  claim ledger.agreed == ledger.matches
  claim fills_lines(ledger.matches, ledger.lines, ledger.receipts, ledger.timing)
  claim has_matched_agreeing(ledger)

  var lines_by_name = Map<(Text, Text), Size>()
  for index, line in ledger.lines {
    invariant every i in 0..index {
      lines_by_name.get((ledger.lines[i].transfer, ledger.lines[i].product.sku)) == i
    }

    lines_by_name[(line.transfer, line.product.sku)] = index
  }

  for index in 0..ledger.receipts.size {
    invariant ledger.agreed == ledger.matches
    invariant every r in index..ledger.receipts.size {
      ledger.surpluses[r] == ledger.receipts[r].quantity
    }

    invariant every i, line in ledger.lines {
      ledger.shortages[i] == unfilled(line, ledger.receipts[..index], ledger.timing)
    }

    invariant every i, line in ledger.lines {
      every r in 0..index {
        if is_agreeing(line, ledger.receipts[r], ledger.timing) {
          (ledger.shortages[i] == 0 or ledger.surpluses[r] == 0)
            and ledger.receipts[r].quantity - ledger.surpluses[r] == min(
              ledger.receipts[r].quantity,
              unfilled(line, ledger.receipts[..r], ledger.timing),
            )
        }
      }
    }

    receipt = ledger.receipts[index]
    transfer = receipt.transfer else continue
    line = lines_by_name.get((transfer, receipt.product.sku)) else continue
    quantity = min(ledger.shortages[line], receipt.quantity)
    if quantity > 0 and evidence.agrees(ledger.lines[line], receipt, ledger.timing) {
      ledger.settle(line, index, quantity)
    }
  }
}

// No agreeing match is left to make.
spec fn has_matched_agreeing(ledger: Ledger) -> Bool {
  every i, line in ledger.lines {
    every r, receipt in ledger.receipts {
      if is_agreeing(line, receipt, ledger.timing) {
        ledger.shortages[i] == 0 or ledger.surpluses[r] == 0
      }
    }
  }
}

fn explain_shortages(edit ledger: Ledger) {
  proved require is_searchable(ledger)
    and has_matched_agreeing(ledger)
    and has_no_repeats(ledger.lines)
  proved require ledger.agreed == ledger.matches
  claim ledger.agreed == (old ledger).agreed
  claim every i in 0..ledger.lines.size { ledger.shortages[i] <= (old ledger).shortages[i] }
  claim every rival: List<Share> {
    if is_allowed(rival, old ledger) { is_no_better(rival, ledger.explained(), ledger.given_up()) }
  }

  // What each receipt has given its own line, and so could give up.
  donors = List.filled_by(
    ledger.receipts.size,
    r => Quantity(ledger.receipts[r].quantity - ledger.surpluses[r]),
  )
  amounts = Amounts { shortages: ledger.shortages, donors, surpluses: ledger.surpluses }
  pairings = possible_pairings(ledger, donors)
  shares = sharing.share(amounts, pairings)
  prove every rival: List<Share> {
    if is_allowed(rival, ledger) { is_no_better(rival, explained(shares), given_up(shares)) }
  } by {
    is_among_the_choices(rival, ledger, amounts, pairings)
  }

  for index, share in shares {
    invariant has_matched_agreeing(ledger) and ledger.agreed == (old ledger).agreed
    invariant ledger.explained() == explained(shares[..index])
    invariant ledger.given_up() == given_up(shares[..index])

    if share.donor is some(donor) {
      // The agreeing matches come first, in the order of their receipts.
      at = ledger.matches.partition_point(m => m.basis == :agreeing and m.receipt < donor)
      ledger.rebook(at, share.shortage, share.surplus, share.units)
    } else {
      ledger.settle(share.shortage, share.surplus, share.units)
    }
  }
}

// Any rival that the rules allow is one that the sharing could have chosen.
proof fn is_among_the_choices(
  rival: [Share],
  ledger: Ledger,
  amounts: Amounts,
  pairings: Pairings,
) {
  require is_allowed(rival, ledger), ledger.agreed == ledger.matches
  require amounts.shortages == ledger.shortages, amounts.surpluses == ledger.surpluses
  require are_donors(amounts.donors, ledger), has_every_way(pairings, ledger, amounts.donors)
  claim amounts.hold(rival) and every s in rival { pairings.allow(s) }
}

// These are the units that each receipt has given the one line that it agrees with.
spec fn are_donors(donors: [Quantity], ledger: Ledger) -> Bool {
  has_no_repeats(ledger.lines)
    and (every m in ledger.matches { m.basis == :agreeing })
    and donors.size == ledger.receipts.size
    and every r, units in donors { units == used(ledger.matches, r) }
}

// The pairings allow any share that follows the rules, and has something to use at each step.
spec fn has_every_way(pairings: Pairings, ledger: Ledger, donors: [Quantity]) -> Bool {
  every s: Share {
    if follows_rules(s, ledger)
        and ledger.shortages[s.shortage] > 0
        and ledger.surpluses[s.surplus] > 0
        and (s.donor is not some(donor) or (donors.get(donor) else 0) > 0) {
      pairings.allow(s)
    }
  }
}

// Among the first `count` lines, no shortage lacks a pairing with a surplus that may explain it.
spec fn overlooks_nothing(pairings: [Direct], ledger: Ledger, count: Int) -> Bool {
  every i, line in ledger.lines {
    every r in 0..ledger.receipts.size {
      if i < count
          and ledger.shortages[i] > 0
          and ledger.surpluses[r] > 0
          and may_explain(ledger, line, r) {
        has_direct(pairings, i, r)
      }
    }
  }
}

fn possible_pairings(ledger: Ledger, donors: [Quantity]) -> Pairings {
  proved require is_searchable(ledger) and are_donors(donors, ledger)
  claim has_every_way(result, ledger, donors)

  surpluses = ReceiptIndex.new(ledger, ledger.surpluses)
  moves = possible_moves(ledger, donors, surpluses)
  refills = possible_refills(ledger, donors, surpluses, moves)
  Pairings { direct: direct_pairings(ledger, surpluses), moves, refills }
}

fn direct_pairings(ledger: Ledger, surpluses: ReceiptIndex) -> List<Direct> {
  proved require is_searchable(ledger) and surpluses.covers(ledger, ledger.surpluses)
  claim overlooks_nothing(result, ledger, ledger.lines.size)

  var pairings = List<Direct>()
  for shortage, line in ledger.lines {
    if ledger.shortages[shortage] == 0 { continue }
    nearby = surpluses.near(line, ledger)
    for at, surplus in nearby {
      invariant overlooks_nothing(pairings, ledger, shortage)
      invariant every done in 0..at {
        if may_explain(ledger, line, nearby[done]) { has_direct(pairings, shortage, nearby[done]) }
      }

      receipt = ledger.receipts[surplus]
      basis = evidence.basis(line, receipt, ledger.timing) else continue
      is_same_amount = ledger.shortages[shortage] == ledger.surpluses[surplus]
      doubt = Doubt.of(line, receipt, basis, is_same_amount, ledger.timing.grace)
      pairings.push(Direct { shortage, surplus, doubt })
    }
  }

  pairings
}

spec fn is_refillable(ledger: Ledger, donor: Int) -> Bool {
  any r, surplus in ledger.surpluses { surplus > 0 and may_refill(ledger, donor, r) }
}

// Pairs each shortage with the agreeing receipts that could have its goods.
fn possible_moves(ledger: Ledger, donors: [Quantity], surpluses: ReceiptIndex) -> List<Move> {
  proved require is_searchable(ledger) and are_donors(donors, ledger)
  proved require surpluses.covers(ledger, ledger.surpluses)
  claim every i, line in ledger.lines {
    every donor, units in donors {
      if ledger.shortages[i] > 0
          and units > 0
          and is_refillable(ledger, donor)
          and may_be_misbooked(ledger, line, donor) {
        has_move(result, i, donor)
      }
    }
  }

  // Nearly every receipt agrees, so only those with a surplus nearby are searched.
  var refillable = List.filled(donors.size, Quantity(0))
  for at, m in ledger.matches {
    invariant every done in ledger.matches[..at] {
      if is_refillable(ledger, done.receipt) { refillable[done.receipt] == donors[done.receipt] }
    }

    if not surpluses.at_destination(ledger.lines[m.line], ledger).is_empty() {
      refillable[m.receipt] = donors[m.receipt]
    }
  }

  index = ReceiptIndex.new(ledger, refillable)
  var moves = List<Move>()
  for line, units in ledger.shortages {
    invariant every i in 0..line {
      every donor in 0..donors.size {
        if ledger.shortages[i] > 0
            and refillable[donor] > 0
            and may_be_misbooked(ledger, ledger.lines[i], donor) {
          has_move(moves, i, donor)
        }
      }
    }

    if units == 0 { continue }
    moves.append(wrong_transfers(ledger, line, index).map(donor => {
      doubt = misbooking_doubt(ledger, line, donor, units == donors[donor])
      Move { shortage: line, donor, doubt }
    }))
  }

  moves
}

// Pairs each receipt that has a move with the surpluses that could refill its own line.
fn possible_refills(
  ledger: Ledger,
  donors: [Quantity],
  surpluses: ReceiptIndex,
  moves: [Move],
) -> List<Refill> {
  proved require is_searchable(ledger) and are_donors(donors, ledger)
  proved require surpluses.covers(ledger, ledger.surpluses)
  claim every move in moves {
    every r, surplus in ledger.surpluses {
      if surplus > 0 and may_refill(ledger, move.donor, r) and donors[move.donor] > 0 {
        has_refill(result, move.donor, r)
      }
    }
  }

  var can_move = List.filled(donors.size, false)
  for move in moves { can_move[move.donor] = true }

  var refills = List<Refill>()
  for at, m in ledger.matches {
    invariant every done in ledger.matches[..at] {
      every r, surplus in ledger.surpluses {
        if can_move[done.receipt] and surplus > 0 and may_refill(ledger, done.receipt, r) {
          has_refill(refills, done.receipt, r)
        }
      }
    }

    if not can_move[m.receipt] { continue }
    refills.append(wrong_transfers(ledger, m.line, surpluses).map(surplus => {
      doubt = misbooking_doubt(ledger, m.line, surplus, m.quantity == ledger.surpluses[surplus])
      Refill { donor: m.receipt, surplus, doubt }
    }))
  }

  refills
}

// The positions of the listed receipts that could have the line's goods, under a wrong transfer.
fn wrong_transfers(ledger: Ledger, line: Size, index: ReceiptIndex) -> List<Size> {
  proved require is_searchable(ledger) and index.is_sorted(ledger.receipts.size)
  require line < ledger.lines.size
  claim every r in 0..ledger.receipts.size {
    if index.lists(ledger, r) and may_be_misbooked(ledger, ledger.lines[line], r) { result.has(r) }
  }

  index.at_destination(ledger.lines[line], ledger).filter(r => ledger.is_wrong_transfer(line, r))
}

// A move and a refill are each weighed as a wrong transfer.
fn misbooking_doubt(ledger: Ledger, line: Size, receipt: Size, is_same_amount: Bool) -> Doubt {
  (sent, got) = (ledger.lines[line], ledger.receipts[receipt])
  Doubt.of(sent, got, :wrong_transfer, is_same_amount, ledger.timing.grace)
}
