// What there is to share out, and the ways that it may go. Everything is named by its position.
import ./freight { Quantity }

// A donor has units that are counted already. It may give them up to a shortage, if a surplus
// refills the gap.
pub data Amounts { shortages: [Quantity], donors: [Quantity], surpluses: [Quantity] }

// A surplus that may explain a shortage. `doubt` is the cost of each unit.
pub data Pairing { shortage: Size, surplus: Size, doubt: u32 }

pub data Pairings {
  direct: List<Pairing> = [],
  moves: List<Pairing> = [],    // A donor takes the place of the surplus.
  refills: List<Pairing> = [],  // A donor's gap takes the place of the shortage.
}

pub fn Pairings.append(edit self, other: Pairings) {
  @direct.extend(other.direct)
  @moves.extend(other.moves)
  @refills.extend(other.refills)
}

// Units of a shortage that a surplus explains, directly or by refilling a donor.
pub data Share { shortage: Size, donor: Size?, surplus: Size, units: Quantity }
