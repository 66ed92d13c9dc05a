fn two_hours() -> Visit {
  terms = Terms { starts: Moment.epoch(), length: 120, fee: 40.00 }
  Visit { helper_id: "sam", street_id: "elm", terms }
}

fn job(job_id: Str, minutes: Minutes) -> Booking {
  Booking { job_id, title: "A job", price: 25.00, minutes }
}

test "a job may take the very last minutes, but not one more" {
  var visit = two_hours()
  expect visit.add("ann", job("gate", 90))
  expect not visit.add("bo", job("tap", 31))
  expect visit.add("bo", job("tap", 30))
  expect visit.minutes_left() == 0
}

test "a household pays one share, however many jobs it has" {
  var visit = two_hours()
  for household in ["ann", "bo", "ann", "cy", "ann"] { expect visit.add(household, job("any", 10)) }
  expect visit.shares() == [13.34, 13.33, 13.33]
  expect visit.stops.map(stop => stop.price()) == [75.00, 25.00, 25.00]
}

test "the share that a household is promised is the one that it gets" (
  joiners: List<u8>,
  fee: Price,
) {
  var visit = two_hours()
  visit.terms.fee = fee
  for joiner in joiners {
    household = "{joiner % 7}"
    had = visit.place_of(household).map(place => visit.shares()[place]) else 0.00
    promised = had + visit.extra_share(household)
    if visit.add(household, job("any", 5)) {
      expect visit.shares()[visit.place_of(household) else never] == promised
    }
  }
}

// A job goes on the visit if it isn't there, and otherwise comes off.
type Toggle = Int where 0 <= it < 12

test "any comings and goings match a plain model" (toggles: List<Toggle>, cents: u8) {
  var visit = two_hours(), jobs = List<Int>(), queue = List<Int>()
  visit.terms.fee = Usd.units(cents)
  for n in toggles {
    // Job n takes 5n + 5 minutes, and there are four households.
    home = n % 4
    if jobs.has(n) {
      visit.remove("{home}", "{n}")
      jobs.retain(other => other != n)
    } else {
      fits = jobs.sum(other => 5 * other + 5) + 5 * n + 5 <= 120
      expect visit.add("{home}", job("{n}", 5 * n + 5)) == fits
      if fits { jobs.push(n) }
      if not queue.has(home) { queue.push(home) }
    }

    queue.retain(waiting => jobs.any(other => other % 4 == waiting))
    expect visit.stops.map(stop => stop.household_id) == queue.map(waiting => "{waiting}")
    expect visit.shares().map(share => share.units) == deal_out(cents, queue.size)
  }
}

// Deals the cents out like cards, starting with the earliest household.
fn deal_out(cents: Int, households: Size) -> List<Int> {
  var hands = List.filled(households, 0)
  if households == 0 { return hands }
  for cent in 0..cents { hands[cent % households] += 1 }
  hands
}
