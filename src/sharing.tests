import ./choices { Direct, Move, Refill }
import ./freight { Quantity }
import ./preference { Doubt }
import ./prices { Price }

fn in_minutes(minutes: u32) -> Doubt { Doubt { minutes, microseconds: 0 } }

fn pair(shortage: Size, surplus: Size, minutes: u32) -> Direct {
  Direct { shortage, surplus, doubt: in_minutes(minutes) }
}

fn move(shortage: Size, donor: Size, minutes: u32) -> Move {
  Move { shortage, donor, doubt: in_minutes(minutes) }
}

fn refill(donor: Size, surplus: Size, minutes: u32) -> Refill {
  Refill { donor, surplus, doubt: in_minutes(minutes) }
}

// How many units each pairing gets, if there are no donors.
fn direct_units(shortages: [Quantity], surpluses: [Quantity], direct: [Direct]) -> List<Int> {
  shares = share(Amounts { shortages, donors: [], surpluses }, Pairings { direct })
  direct.map(p => {
    shares.filter(s => s.shortage == p.shortage and s.surplus == p.surplus).sum(s => Int(s.units))
  })
}

test "a shortage gives up its likeliest surplus if another has no other" {
  expect direct_units([5, 5], [5, 5], [pair(0, 0, 1), pair(0, 1, 9), pair(1, 0, 9)]) == [0, 5, 5]
}

test "a surplus goes to the likeliest shortage first" {
  expect direct_units([4, 4], [5], [pair(0, 0, 9), pair(1, 0, 1)]) == [1, 4]
}

test "part of a minute decides between equal doubts, and never outweighs a whole one" {
  rivals = [
    Doubt { minutes: 8, microseconds: 0 },
    Doubt { minutes: 7, microseconds: 30 },
    Doubt { minutes: 7, microseconds: 20 },
    Doubt { minutes: 7, microseconds: 10 },
  ]
  pairings = each(
    Pairings {
      direct: List.filled_by(4, at => Direct { shortage: at, surplus: 0, doubt: rivals[at] }),
    },
    Pairings {
      moves: List.filled_by(4, at => Move { shortage: at, donor: 0, doubt: rivals[at] }),
      refills: [refill(0, 0, 0)],
    },
    Pairings {
      moves: List.filled_by(4, at => move(at, at, 0)),
      refills: List.filled_by(4, at => Refill { donor: at, surplus: 0, doubt: rivals[at] }),
    },
  )

  units = each(1..4)
  shares = share(Amounts { shortages: [1; 4], donors: [4; 4], surpluses: [units] }, pairings)
  expect shares.map(s => Int(s.shortage)).sorted() == [0, 1, 2, 3].last_items(units)
}

test "the largest quantities can be shared" {
  most = 4_294_967_295
  expect direct_units([most, most], [most, most], [pair(0, 0, 1), pair(0, 1, 2), pair(1, 0, 3)])
    == [0, most, most]

  through_donor = Pairings { moves: [move(0, 0, 1)], refills: [refill(0, 0, 1)] }
  expect share(Amounts { shortages: [most], donors: [most], surpluses: [most] }, through_donor)
    == [Share { shortage: 0, donor: 0, surplus: 0, units: most }]
}

test "a donor gives up nothing just to save doubt, however much" {
  // Each shortage prefers the next one's surplus, which leaves the last with just the donor.
  ones = List.filled(9, Quantity(1))
  pairings = Pairings {
    direct: List.filled_by(9, at => pair(at, at, u32.max_value()))
      + List.filled_by(8, at => pair(at, at + 1, 0)),
    moves: [move(8, 0, 0)],
    refills: [refill(0, 0, 0)],
  }

  expect share(Amounts { shortages: ones, donors: ones, surpluses: ones }, pairings)
    == List.filled_by(9, at => Share { shortage: at, donor: none, surplus: at, units: 1 })
}

test "the check refuses shares that could explain more or give up less, whatever the prices" {
  amounts = Amounts { shortages: [1, 1], donors: [1], surpluses: [1, 1] }
  pairings = Pairings {
    direct: [pair(0, 0, 1), pair(0, 1, 9), pair(1, 0, 9)],
    moves: [move(1, 0, 1)],
    refills: [refill(0, 1, 1)],
  }

  likeliest = Share { shortage: 0, donor: none, surplus: 0, units: 1 }
  needless = Share { shortage: 1, donor: 0, surplus: 1, units: 1 }
  for number in 0..5.pow(7) {
    digits = List.filled_by(7, at => Price(number / 5.pow(at) % 5))
    prices = Prices {
      reward: digits[0],
      shortages: digits[1..3],
      donors: digits[3..4],
      gaps: digits[4..5],
      surpluses: digits[5..],
    }

    expect not prices.show_best([likeliest], amounts, pairings)
    expect not prices.show_best([likeliest, needless], amounts, pairings)
  }
}

type Small = Int where 0 <= it <= 2

// One way to explain a unit. `takes` are positions among three shortages, three surpluses and then
// two donors.
type Way { takes: List<Int>, doubt: Int }

fn ways(pairings: Pairings) -> List<Way> {
  var all =
    pairings.direct.map(p => Way { takes: [p.shortage, 3 + p.surplus], doubt: p.doubt.minutes })
  for m in pairings.moves {
    for r in pairings.refills.filter(p => p.donor == m.donor) {
      all.push(Way {
        takes: [m.shortage, 3 + r.surplus, 6 + m.donor],
        doubt: Int(m.doubt.minutes) + r.doubt.minutes,
      })
    }
  }

  all
}

// The units that are explained, and then less than nothing for those given up and for their doubt.
type Score = (Int, Int, Int)

fn with_units(score: Score, way: Way, units: Int) -> Score {
  (score.0 + units, score.1 - units * (way.takes.size - 2), score.2 - units * way.doubt)
}

// Tries every quantity for each way.
fn best(take left: List<Int>, all: [Way]) -> Score {
  first = all.first() else return (0, 0, 0)
  var top = (0, 0, 0), units = 0
  while left.all(n => n >= 0) {
    score = with_units(best(left, all[1..]), first, units)
    if score > top { top = score }
    for at in first.takes { left[at] -= 1 }
    units += 1
  }

  top
}

fn grid<T: Owned>(doubts: [u8?], width: Size, pairing: fn(Size, Size, u32) -> T) -> List<T> {
  var pairings = List<T>()
  for at, cost in doubts {
    if cost is some(doubt) { pairings.push(pairing(at / width, at % width, doubt)) }
  }

  pairings
}

test "no other way explains more, or as much with less given up, or else with less doubt" (
  sizes: [Small; 8],
  direct: [u8?; 9],
  moves: [u8?; 6],
  refills: [u8?; 6],
) {
  all = sizes.map(n => Quantity(n))
  amounts = Amounts { shortages: all[..3], surpluses: all[3..6], donors: all[6..] }

  // With fewer direct pairings, the donors are needed more often.
  pairings = Pairings {
    direct: grid(direct[..each(4, 9)], 3, pair),
    moves: grid(moves, 2, move),
    refills: grid(refills, 3, refill),
  }

  var left = sizes.map(n => Int(n)), score = (0, 0, 0)
  expected = best(left, ways(pairings))
  for part in share(amounts, pairings) {
    var used: List<Int> = [part.shortage, 3 + part.surplus]
    if part.donor is some(donor) { used.push(6 + donor) }
    way = ways(pairings).first_where(way => way.takes == used)
      else panic("a share has its pairings")
    score = with_units(score, way, part.units)
    for at in used { left[at] -= part.units }
  }

  expect left.all(n => n >= 0)
  expect score == expected
}
