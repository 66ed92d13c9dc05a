fn two_hours() -> Visit {
  terms = Terms { starts: Moment.epoch(), length: 120, fee: 40.00 }
  Visit { helper_id: "sam", street_id: "elm", terms }
}

fn job(job_id: Str, minutes: Minutes) -> Booking {
  Booking { job_id, title: "A job", price: 25.00, minutes }
}

test "a job may take the very last minutes, but not one more" {
  var visit = two_hours()
  expect visit.add("ann", job("gate", 90))
  expect not visit.add("bo", job("tap", 31))
  expect visit.add("bo", job("tap", 30))
  expect visit.minutes_left() == 0
}

test "a household pays one share, however many jobs it has" {
  var visit = two_hours()
  for household in ["ann", "bo", "ann", "cy", "ann"] { expect visit.add(household, job("any", 10)) }
  expect visit.shares() == [13.34, 13.33, 13.33]
  expect visit.stops.map(stop => stop.price()) == [75.00, 25.00, 25.00]
}

test "the share that a household is promised is the one that it gets" (
  joiners: List<u8>,
  fee: Price,
) {
  var visit = two_hours()
  visit.terms.fee = fee
  for joiner in joiners {
    household = "{joiner % 7}"
    promised = visit.share_after_joining(household)
    if visit.add(household, job("any", 5)) {
      expect visit.shares()[visit.place_of(household) else never] == promised
    }
  }
}
