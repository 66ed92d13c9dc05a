// Saved data that's built by hand, for the tests that run with no server.
import server/members
import server/saved_state { Tx }
import ../../share/job_details { JobDetails }
import ../../share/terms { Terms }
import ../../share/words { Title }
import ../state { Helper, Household, Job, Profile, Quote, State, database }
import ../streets { Place }
import ../visit { Booking, Outcome, Stop, Visit }

// Ann and Bo live on Elm Street, and Cy on Oak Lane. Each has a household and a job, whose ids are
// like "ann-home" and "ann-job". Sam is a helper.
pub fn sample() -> State {
  var db = State {}
  db.helpers.put("sam", Helper {
    profile: Profile { about: "Joiner", phone: "" },
    since: Moment.epoch(),
  })

  for (name, street_id) in [("ann", "elm"), ("bo", "elm"), ("cy", "oak")] {
    db.streets.put(street_id, Place { name: "A street", town: "A town" })
    db.households.put("{name}-home", Household { name: "A home", street_id })
    db.residents.put(name, "{name}-home")
    db.jobs.put("{name}-job", job_for(name, street_id))
  }

  db
}

pub fn job_for(name: Str, street_id: Str, title: Title = "Gate") -> Job {
  Job {
    household_id: "{name}-home",
    street_id,
    details: JobDetails { title },
    posted: Moment.epoch(),
  }
}

pub fn offer() -> Terms {
  Terms { starts: Moment.epoch() + 24h, length: 120, fee: 40.00 }
}

pub fn booking_for(name: Str) -> Booking {
  Booking { job_id: "{name}-job", title: "Gate", price: 25.00, minutes: 30 }
}

// Books someone's job with none of the checks that accepting a quote makes.
pub fn force(
  edit db: State,
  visit_id: Str,
  name: Str,
  booking: Booking? = none,
  terms: Terms = offer(),
) {
  var visit = db.visits.get(visit_id) else Visit { helper_id: "sam", street_id: "elm", terms }
  visit.stops.push(Stop { household_id: "{name}-home", bookings: [booking else booking_for(name)] })
  db.visits.put(visit_id, visit)
  _ = db.jobs.update("{name}-job", job => { job.visit_id = visit_id })
}

// Sam has quoted for every job, and Ann's is on the visit "first", which is a day away.
pub fn booked_sample(outcome: Outcome = :planned) -> State {
  var db = sample()
  for name in ["ann", "bo", "cy"] {
    db.quotes.put(("{name}-job", "sam"), Quote { price: 25.00, minutes: 30, offer: offer() })
  }

  force(edit db, "first", "ann", Booking { ..booking_for("ann"), outcome })
  if outcome is :not_done { db.reopen("ann-job") }
  db
}

// Bo's job is on that visit too.
pub fn shared_sample() -> State {
  var db = booked_sample()
  force(edit db, "first", "bo")
  db
}

// Returns the name of the first rule that the edit breaks.
pub fn broken_rule(before: State, take tx: Tx, make_edit: fn(edit State)) -> Text? {
  var after = copy before
  make_edit(edit after)
  saved_state.run_rules(before, after, edit tx)
  tx.broken_rule.map(rule => "{rule}")
}

// Returns the account's id.
pub fn new_account(edit tx: Tx, name: Str, is_off: Bool) -> Text {
  id = members.add_account(edit tx, name, members.no_password(), database).to_member().id
  if is_off {
    members.disable(edit tx, id, members.allowed_by_app(), database)
  }

  id
}
