// These run out of time if they go through a helper's whole history for each visit or job.
import server/backend
import server/saved_state
import ../share/terms { Terms }
import ./board
import ./state { Job, Quote, State }
import ./streets { Place }
import ./testing/samples { sample }
import ./visit { Booking, Stop, Visit }
import ./visit_rules

// Sam has made a visit to Elm Street every four hours, up to the epoch. Each has a proposal that
// ran out.
fn with_long_history() -> State {
  var db = sample()
  booking = Booking { job_id: "gone", title: "Gate", price: 25.00, minutes: 30, outcome: :not_done }
  for n in 1..=10_000 {
    db.visits.put("{n}", Visit {
      helper_id: "sam",
      street_id: "elm",
      terms: Terms { starts: Moment.epoch() - 4h * n, length: 120, fee: 40.00 },
      proposed: Moment.epoch() - 4h * n + 1h,
      stops: [Stop { household_id: "ann-home", bookings: [booking], is_paid: true }],
    })
  }

  db
}

test "a new release checks a long history without comparing every pair of visits" {
  expect visit_rules.helpers_are_in_one_place(State {}, with_long_history())
}

fn tomorrow() -> Terms {
  Terms { starts: Moment.epoch() + 24h, length: 120, fee: 40.00 }
}

test "quoting and booking look only at the visits around that time" {
  db = with_long_history()
  for (id, visit) in db.visits.all().to_list() {
    expect db.find_visit("sam", "elm", visit.terms)?.0 == id
    expect db.is_busy("sam", visit.terms) and not db.is_held("sam", visit.terms, Moment.epoch())
    expect not db.is_busy("sam", Terms { ..visit.terms, starts: visit.terms.ends() })
  }
}

test "a helper's board looks only at the visits to come" {
  var db = with_long_history()
  job = db.jobs.get("ann-job") else never
  for n in 0..5_000 {
    db.streets.put("{n}", Place { name: "A street", town: "A town" })
    db.jobs.put("{n}", Job { ..job, street_id: "{n}" })
    db.quotes.put(("{n}", "sam"), Quote { price: 25.00, minutes: 30, offer: tomorrow() })
  }

  now = saved_state.fake_tx("sam", Moment.epoch()).now
  found = board.search(backend.fake_user("sam"), db, now, each("", "A St."), none)
  expect found.streets.size == 30
}
