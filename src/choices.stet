// What there is to share out, and the ways that it may go. A shortage is named by its line's
// position, and a donor or a surplus by its receipt's.
import ./freight { Quantity }
import ./preference { Doubt }

// A donor is an agreeing receipt, whose units are counted already. It may give them up to a
// shortage, if a surplus refills the gap.
pub data Amounts { shortages: [Quantity], donors: [Quantity], surpluses: [Quantity] }

// A surplus may explain a shortage.
pub data Direct { shortage: Size, surplus: Size, doubt: Doubt }

// A donor may give up units to a shortage.
pub data Move { shortage: Size, donor: Size, doubt: Doubt }

// A surplus may fill the gap that a donor's move leaves.
pub data Refill { donor: Size, surplus: Size, doubt: Doubt }

pub data Pairings { direct: List<Direct> = [], moves: List<Move> = [], refills: List<Refill> = [] }

// Units of a shortage that a surplus explains, directly or by refilling a donor.
pub data Share { shortage: Size, donor: Size?, surplus: Size, units: Quantity } where units > 0

pub spec fn explained(shares: [Share]) -> Int { shares.sum(s => s.units) }

pub spec fn given_up(shares: [Share]) -> Int {
  shares.sum(s => if s.donor is none { 0 } else { s.units })
}

// The rival explains fewer units than this, or as many and gives up no fewer.
pub spec fn is_no_better(rival: [Share], units: Int, units_given_up: Int) -> Bool {
  explained(rival) < units or (explained(rival) == units and given_up(rival) >= units_given_up)
}

pub spec fn for_shortage(shares: [Share], at: Int) -> Int {
  shares.sum(s => if s.shortage == at { s.units } else { 0 })
}

pub spec fn from_donor(shares: [Share], at: Int) -> Int {
  shares.sum(s => if s.donor_or_none() == at { s.units } else { 0 })
}

pub spec fn from_surplus(shares: [Share], at: Int) -> Int {
  shares.sum(s => if s.surplus == at { s.units } else { 0 })
}

// The donor's position, or else one that nothing has.
pub spec fn Share.donor_or_none(self) -> Int {
  if @donor is some(at) { at } else { -1 }
}

pub spec fn has_direct(direct: [Direct], shortage: Int, surplus: Int) -> Bool {
  any pairing in direct { pairing.shortage == shortage and pairing.surplus == surplus }
}

pub spec fn has_move(moves: [Move], shortage: Int, donor: Int) -> Bool {
  any move in moves { move.shortage == shortage and move.donor == donor }
}

pub spec fn has_refill(refills: [Refill], donor: Int, surplus: Int) -> Bool {
  any refill in refills { refill.donor == donor and refill.surplus == surplus }
}

pub spec fn Pairings.allow(self, share: Share) -> Bool {
  match share.donor {
    none => has_direct(@direct, share.shortage, share.surplus)
    some(donor) =>
      has_move(@moves, share.shortage, donor) and has_refill(@refills, donor, share.surplus)
  }
}

// The shares take no more of anything than there is.
pub spec fn Amounts.hold(self, shares: [Share]) -> Bool {
  (every s in shares {
    s.shortage < @shortages.size
      and s.donor_or_none() < @donors.size
      and s.surplus < @surpluses.size
  })
    and (every at, amount in @shortages { for_shortage(shares, at) <= amount })
    and (every at, amount in @donors { from_donor(shares, at) <= amount })
    and every at, amount in @surpluses { from_surplus(shares, at) <= amount }
}
