// Amounts of money, and how households split a call-out fee.

pub type Usd = Decimal(2)

// What a helper may ask for a job, or for showing up.
pub type Price = Usd where 0 <= it <= 10_000, "Enter an amount from 0 to 10,000."

// Returns each household's share, with the earliest household first.
pub fn split(fee: Price, households: Size) -> List<Usd> {
  claim result.size == households

  // The helper gets the whole fee, and not a cent more.
  claim if households > 0 { result.sum(share => share.units) == fee.units }

  // The shares are equal to within a cent, and the odd cents go to the earliest.
  claim every later in 0..households {
    every earlier in 0..later { 0 <= result[earlier].units - result[later].units <= 1 }
  }

  claim every place in 0..households { result[place] == share_at(fee, households, place) }

  if households == 0 { return [] }
  var shares = List<Usd>()
  for place in 0..households {
    invariant shares.sum(share => share.units)
      == place * (fee.units / households) + min(place, fee.units % households)

    shares.push(share_at(fee, households, place))
  }

  shares
}

// The share of the household that has `place` others ahead of it.
pub fn share_at(fee: Price, households: Int, place: Size) -> Usd {
  require place < households

  // Nobody is ever paid to take part, or pays more than they would have alone.
  claim 0 <= result <= fee

  odd_cents = fee.units % households
  Usd.units(fee.units / households + if place < odd_cents { 1 } else { 0 })
}

// A share can't always fall, since it may be just a cent or two. It does for any ordinary fee:
// $1.21 is enough for up to eleven households.
pub proof fn joining_lowers_shares(fee: Price, households: Size, place: Size) {
  require place < households

  claim share_at(fee, households + 1, place) <= share_at(fee, households, place)
  claim if fee.units >= (households + 1) * (households + 1) {
    share_at(fee, households + 1, place) < share_at(fee, households, place)
  }
}

expect split(10.00, 3) == [3.34, 3.33, 3.33]
expect split(10.01, 3) == [3.34, 3.34, 3.33]
expect split(0.01, 2) == [0.01, 0.00]
expect split(45.00, 0).is_empty()
