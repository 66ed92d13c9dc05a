import random

fn two_hours() -> Visit {
  terms = Terms { starts: Moment.epoch(), length: 120, fee: 40.00 }
  Visit { helper_id: "sam", street_id: "elm", terms }
}

fn job(job_id: Str, minutes: Minutes) -> Booking {
  Booking { job_id, title: "A job", price: 25.00, minutes }
}

test "a job may take the very last minutes, but not one more" {
  var visit = two_hours()
  expect visit.add("ann", job("gate", 90))
  expect not visit.add("bo", job("tap", 31))
  expect visit.add("bo", job("tap", 30))
  expect visit.minutes_left() == 0
}

test "a household pays one share, however many jobs it has" {
  var visit = two_hours()
  for household in ["ann", "bo", "ann", "cy", "ann"] { expect visit.add(household, job("any", 10)) }
  expect visit.shares() == [13.34, 13.33, 13.33]
  expect visit.stops.map(stop => stop.price()) == [75.00, 25.00, 25.00]
}

test "the share that a household is promised is the one that it gets" (
  joiners: List<u8>,
  fee: Price,
) {
  var visit = two_hours()
  visit.terms.fee = fee
  for joiner in joiners {
    household = "{joiner % 7}"
    had = visit.place_of(household).map(place => visit.shares()[place]) else 0.00
    promised = had + visit.extra_share(household)
    if visit.add(household, job("any", 5)) {
      expect visit.shares()[visit.place_of(household) else never] == promised
    }
  }
}

// A job goes on the visit if it isn't there, and otherwise comes off.
type Toggle = Int where 0 <= it < 12

test "any comings and goings match a plain model" (toggles: List<Toggle>, cents: u8) {
  var visit = two_hours(), jobs = List<Int>(), queue = List<Int>()
  visit.terms.fee = Usd.units(cents)
  for n in toggles {
    // Job n takes 5n + 5 minutes, and there are four households.
    home = n % 4
    if jobs.has(n) {
      visit.remove("{home}", "{n}")
      jobs.retain(other => other != n)
    } else {
      fits = jobs.sum(other => 5 * other + 5) + 5 * n + 5 <= 120
      expect visit.add("{home}", job("{n}", 5 * n + 5)) == fits
      if fits { jobs.push(n) }
      if not queue.has(home) { queue.push(home) }
    }

    queue.retain(waiting => jobs.any(other => other % 4 == waiting))
    expect visit.stops.map(stop => stop.household_id) == queue.map(waiting => "{waiting}")
    expect visit.shares().map(share => share.units) == deal_out(cents, queue.size)
  }
}

// Deals the cents out like cards, starting with the earliest household.
fn deal_out(cents: Int, households: Size) -> List<Int> {
  var hands = List.filled(households, 0)
  if households == 0 { return hands }
  for cent in 0..cents { hands[cent % households] += 1 }
  hands
}

fn Visit.names_in_round(self) -> List<Text> { @round().map(place => @stops[place].household_id) }

test "an order has to name each household once, and no other" {
  var visit = two_hours()
  for household in ["ann", "bo", "cy"] { expect visit.add(household, job("any", 10)) }
  expect visit.in_order(["cy", "ann", "bo"])?.names_in_round() == ["cy", "ann", "bo"]
  for order in ["", "cy ann", "cy bo bo", "cy ann bo bo", "cy ann di", "cy ann bo di"] {
    expect visit.in_order(order.words().list().map(name => Text(name))) is none
  }
}

// `move` leaves one household behind, if it's on the visit.
type RoundStep = toggle(Toggle) | shuffle(seed: u8) | move(without: Toggle)

test "a round and its times match a plain queue, whoever comes or goes" (steps: List<RoundStep>) {
  var visit = two_hours(), jobs = List<Int>(), queue = List<Text>()
  opening: [RoundStep] = [:toggle(0), :toggle(1), :toggle(2)]
  for step in opening + steps {
    match step {
      // Job n takes n + 1 minutes, and there are five households.
      :toggle(n) if jobs.has(n) => {
        visit.remove("{n % 5}", "{n}")
        jobs.retain(other => other != n)
      }
      :toggle(n) => {
        expect visit.add("{n % 5}", job("{n}", n + 1))
        jobs.push(n)
        if not queue.has("{n % 5}") { queue.push("{n % 5}") }
      }
      :shuffle(seed) => {
        var rng = random.new(seed)
        rng.shuffle(edit queue)
        visit = visit.in_order(queue) else panic("that's the visit's households")
      }
      :move(n) => {
        for edit stop in visit.stops {
          if stop.household_id != "{n % 5}" { stop.reply = :yes }
        }

        visit = visit.moved_to(visit.terms.starts + 24h)
        jobs.retain(other => other % 5 != n % 5)
      }
    }

    queue.retain(home => jobs.any(n => "{n % 5}" == home))
    expect visit.names_in_round() == queue
    var clock = visit.terms.starts
    for home in queue {
      expect visit.expected_at(visit.place_of(home) else never) == clock
      for n in jobs {
        if "{n % 5}" == home { clock += 1m * (n + 1) }
      }
    }
  }
}
