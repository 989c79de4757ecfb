// What there is to share out, and the ways that it may go. Everything is named by its position.
import ./freight { Quantity }
import ./preference { Doubt }

// A donor has units that are counted already. It may give them up to a shortage, if a surplus
// refills the gap.
pub data Amounts { shortages: [Quantity], donors: [Quantity], surpluses: [Quantity] }

// A surplus that may explain a shortage.
pub data Pairing { shortage: Size, surplus: Size, doubt: Doubt }

pub data Pairings {
  direct: List<Pairing> = [],
  moves: List<Pairing> = [],    // A donor takes the place of the surplus.
  refills: List<Pairing> = [],  // A donor's gap takes the place of the shortage.
}

// Units of a shortage that a surplus explains, directly or by refilling a donor.
pub data Share { shortage: Size, donor: Size?, surplus: Size, units: Quantity } where units > 0

pub spec fn explained(shares: [Share]) -> Int { shares.sum(s => s.units) }

pub spec fn given_up(shares: [Share]) -> Int {
  shares.sum(s => if s.donor is none { 0 } else { s.units })
}

// The rival explains fewer units than this, or as many and gives up no fewer.
pub spec fn is_no_better(rival: [Share], units: Int, units_given_up: Int) -> Bool {
  explained(rival) < units or (explained(rival) == units and given_up(rival) >= units_given_up)
}

pub spec fn for_shortage(shares: [Share], at: Int) -> Int {
  shares.sum(s => if s.shortage == at { s.units } else { 0 })
}

pub spec fn from_donor(shares: [Share], at: Int) -> Int {
  shares.sum(s => if s.donor_or_none() == at { s.units } else { 0 })
}

pub spec fn from_surplus(shares: [Share], at: Int) -> Int {
  shares.sum(s => if s.surplus == at { s.units } else { 0 })
}

// The donor's position, or else one that nothing has.
pub spec fn Share.donor_or_none(self) -> Int {
  if @donor is some(at) { at } else { -1 }
}

pub spec fn has_pairing(pairings: [Pairing], shortage: Int, surplus: Int) -> Bool {
  any pairing in pairings { pairing.shortage == shortage and pairing.surplus == surplus }
}

pub spec fn Pairings.allow(self, share: Share) -> Bool {
  match share.donor {
    none => has_pairing(@direct, share.shortage, share.surplus)
    some(donor) =>
      has_pairing(@moves, share.shortage, donor) and has_pairing(@refills, donor, share.surplus)
  }
}

// The shares take no more of anything than there is.
pub spec fn Amounts.hold(self, shares: [Share]) -> Bool {
  (every s in shares {
    s.shortage < @shortages.size
      and s.donor_or_none() < @donors.size
      and s.surplus < @surpluses.size
  })
    and (every at, amount in @shortages { for_shortage(shares, at) <= amount })
    and (every at, amount in @donors { from_donor(shares, at) <= amount })
    and every at, amount in @surpluses { from_surplus(shares, at) <= amount }
}
