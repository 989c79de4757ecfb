// Which explanation is preferred, among those that explain as many units and give up as few.
//
// Each pairing of a line with a receipt has a doubt, and the sharing takes the least doubt in all.
// These decide it, and each one outweighs all of those after it:
//
// 1. The mistake: a wrong transfer, then a wrong stop, and then a variant.
// 2. A receipt that names the line's transfer.
// 3. A receipt that has just the amount that's wanted.
// 4. The shortest wait from the truck's last visit to the receipt.
//
// Where matches affect each other their doubts are added up, so the exact numbers matter, and not
// just their order. Other weights, or a finer unit, would make ties fall another way, and the next
// run with `--posted` would reverse corrections that were already posted.
import ./evidence { Basis }
import ./freight { Line, Receipt }
import ./timing { Grace }

// A doubt is measured in minutes of waiting. `microseconds` is the part of a minute that's left
// over, which only `costs` uses.
pub data Doubt { minutes: u32, microseconds: u32 }

// The right product at the right site comes first. Otherwise two sites that both mistyped their
// transfers would seem to have swapped their goods.
table rank(basis: Basis) -> u32 {
  :agreeing       => 0
  :wrong_transfer => 1
  :wrong_stop     => 2
  :wrong_variant  => 3
}

const week = 168h

// A wait needs a limit, or nothing could be sure to outweigh it. The limit is at least the grace
// period, after which a receipt can only be for the one truck that it names. It's also at least a
// week, so that such late receipts are still told apart, and so that every grace period of up to a
// week has the same weights.
fn longest_wait(grace: Grace) -> Duration { max(grace, week) }

pub fn Doubt.of(
  line: Line,
  receipt: Receipt,
  basis: Basis,
  is_same_amount: Bool,
  grace: Grace,
) -> Doubt {
  visit = evidence.last_visit(line, receipt) else panic("the truck was at a surplus's site")
  wait = min(receipt.received_at - visit, longest_wait(grace))

  // Each weight is one minute more than the lesser considerations can add up to.
  other_amount = longest_wait(grace) / 1m + 1
  other_transfer = 2 * other_amount
  next_mistake = 2 * other_transfer

  minutes = rank(basis) * next_mistake
    + (if receipt.transfer == line.transfer { 0 } else { other_transfer })
    + (if is_same_amount { 0 } else { other_amount })
    + wait / 1m
  Doubt { minutes: u32(minutes), microseconds: u32((wait % 1m).micros()) }
}

// A receipt that a line's goods may be on, by its position.
pub data Candidate { receipt: Size, doubt: Doubt }

// What a unit of each candidate costs in a flow. That's its doubt's whole minutes, since a finer
// unit would need far more of a flow's tolls: seconds made a large network four times as slow.
//
// But trucks that came within a minute of each other would then tie, and their names would decide.
// So a receipt's costs are raised just enough to keep them in the order of its exact doubts.
pub fn costs(candidates: [Candidate]) -> List<u32> {
  var by_receipt = Map<Size, List<(u32, u32, Size)>>()
  for at, candidate in candidates {
    Doubt { minutes, microseconds } = candidate.doubt
    by_receipt.get_or_insert(candidate.receipt, []).push((minutes, microseconds, at))
  }

  var all = List.filled(candidates.size, u32(0))
  for _, rivals in by_receipt {
    var cost = -1
    for equals in rivals.sorted()
        .chunks_by(((minutes, microseconds, _)) => (minutes, microseconds)) {
      (minutes, _, _) = equals[0]
      cost = max(cost + 1, minutes)
      for (_, _, at) in equals { all[at] = u32(cost) }
    }
  }

  all
}
