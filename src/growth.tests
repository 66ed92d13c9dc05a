// These run out of time if they go through a helper's whole history for each visit or job.
import ../share/terms { Terms }
import ./rules { sample }
import ./state { State }
import ./visit { Booking, Stop, Visit }
import ./visit_rules

// Sam has made a visit to Elm Street every four hours, up to the epoch.
fn with_long_history() -> State {
  var db = sample()
  booking = Booking { job_id: "gone", title: "Gate", price: 25.00, minutes: 30, outcome: :not_done }
  for n in 1..=10_000 {
    db.visits.put("{n}", Visit {
      helper_id: "sam",
      street_id: "elm",
      terms: Terms { starts: Moment.epoch() - 4h * n, length: 120, fee: 40.00 },
      stops: [Stop { household_id: "ann-home", bookings: [booking], is_paid: true }],
    })
  }

  db
}

test "a new release checks a long history without comparing every pair of visits" {
  expect visit_rules.helpers_are_in_one_place(State {}, with_long_history())
}
