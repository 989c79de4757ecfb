fn pair(shortage: Size, surplus: Size, doubt: u32) -> Pairing {
  Pairing { shortage, surplus, doubt }
}

test "a shortage gives up its likeliest surplus if another has no other" {
  expect share([5, 5], [5, 5], [pair(0, 0, 1), pair(0, 1, 9), pair(1, 0, 9)]).units == [0, 5, 5]
}

test "a surplus goes to the likeliest shortage first" {
  expect share([4, 4], [5], [pair(0, 0, 9), pair(1, 0, 1)]).units == [1, 4]
}

test "the largest quantities can be shared" {
  most = 4_294_967_295
  expect share([most, most], [most, most], [pair(0, 0, 1), pair(0, 1, 2), pair(1, 0, 3)]).units
    == [0, most, most]
}

test "the check refuses shares that could explain more, whatever bottleneck comes with them" {
  pairings = [pair(0, 0, 1), pair(0, 1, 9), pair(1, 0, 9)]
  bottleneck = Bottleneck {
    shortages: [each(false, true), each(false, true)],
    surpluses: [each(false, true), each(false, true)],
  }

  expect not explains_the_most(Shares { units: [5, 0, 0], bottleneck }, [5, 5], [5, 5], pairings)
}

type Small = Int where 0 <= it <= 2

// Tries every quantity for each pairing, and returns the best (units, -doubt).
fn best(take shortages: List<Int>, take surpluses: List<Int>, pairings: [Pairing]) -> (Int, Int) {
  first = pairings.first() else return (0, 0)
  var top = (0, 0)
  for units in 0..=min(shortages[first.shortage], surpluses[first.surplus]) {
    rest = best(shortages, surpluses, pairings[1..])
    score = (rest.0 + units, rest.1 - units * Int(first.doubt))
    if score > top { top = score }
    shortages[first.shortage] -= 1
    surpluses[first.surplus] -= 1
  }

  top
}

test "no other way explains more, or as much with less doubt" (
  shortages: [Small; 3],
  surpluses: [Small; 3],
  doubts: [u8?; 9],
) {
  var pairings = List<Pairing>()
  for at, cost in doubts {
    if cost is some(doubt) { pairings.push(pair(at / 3, at % 3, doubt)) }
  }

  shares = share(shortages.map(n => Quantity(n)), surpluses.map(n => Quantity(n)), pairings).units
  var short = shortages.map(n => Int(n)), spare = surpluses.map(n => Int(n)), doubt = 0
  expected = best(short, spare, pairings)
  for at, pairing in pairings {
    short[pairing.shortage] -= shares[at]
    spare[pairing.surplus] -= shares[at]
    doubt += shares[at] * Int(pairing.doubt)
  }

  expect short.all(n => n >= 0) and spare.all(n => n >= 0)
  expect (shares.sum(n => Int(n)), -doubt) == expected
}
