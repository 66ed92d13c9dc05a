// Taking a job off a visit, and calling a whole visit off.
import calls { Seen }
import server/backend { Tx }
import ../share/terms { Terms }
import ./access
import ./news
import ./rules
import ./state { Job, Quote, State }
import ./updates
import ./visit { Visit }

// The households that a helper saw on a visit when they chose to call it off.
pub data Roster { visit_id: Text, household_ids: List<Text> }

export mutation take_off(edit db: State, edit tx: Tx, visit_id: Text, job_id: Text) {
  job = access.own_job(db, tx.user_id, job_id)
  if job.visit_id != visit_id { fail calls.invalid("That job is no longer on this visit.") }

  was = access.visible_visit(db, tx.user_id, visit_id)
  if was.has_begun(tx.now) {
    fail calls.invalid("The visit has started, so it's too late to take a job off.")
  }

  var visit = copy was
  visit.remove(job.household_id, job_id)
  db.visits.put(visit_id, visit)
  db.reopen(job_id)
  told = news.of_visit(db, tx.now, visit_id, was, visit)
  updates.deliver(edit db, edit tx, told)
}

export mutation call_off(edit db: State, edit tx: Tx, seen: Seen<Roster>) {
  visit_id = seen.value.visit_id
  visit = access.own_visit(db, tx.user_id, visit_id)
  seen.check_unchanged(Roster {
    visit_id,
    household_ids: visit.stops.map(stop => stop.household_id),
  })

  if not visit.can_be_called_off() {
    fail calls.invalid("A visit can't be called off once a job is done or a bill is paid.")
  }

  cancel(edit db, edit tx, visit_id, visit)
  stop_offering(edit db, tx.user_id, visit.terms)
  drop_unneeded_doorsteps(edit db, visit)
}

// Each of its jobs has already been reopened, by its answer.
pub fn call_off_no_show(edit db: State, edit tx: Tx, visit_id: Str, visit: Visit) {
  db.visits.put(visit_id, Visit { ..visit, stops: [] })
  drop_unneeded_doorsteps(edit db, visit)
  told = news.of_no_show(db, visit_id, visit)
  updates.deliver(edit db, edit tx, told)
}

// A household that everyone has left may have kept its address just for its bill on this visit.
fn drop_unneeded_doorsteps(edit db: State, visit: Visit) {
  spec start = db
  for stop in visit.stops {
    invariant every id: Text {
      identical(db.doorsteps.row(id), start.doorsteps.row(id))
        or (db.doorsteps.row(id) is none and not db.is_lived_in(id))
    }

    db.drop_unneeded_doorstep(stop.household_id)
  }
}

// A helper whose account is disabled can't see their bookings, so nobody should wait in for them.
pub fn retire_helper(edit db: State, edit tx: Tx, helper_id: Str) {
  spec start = db
  for key in db.quotes.all_with_key(it => it.helper, helper_id).keys() {
    invariant rules.only_removes_quotes(start, db)

    db.quotes.remove(key)
  }

  for id in db.visits.all_with_key(it => it.helper, helper_id).keys() {
    invariant only_reopens_jobs(start, db)
    invariant every other: Text {
      db.visits.row(other) == start.visits.row(other)
        or (start.visits.row(other) is some(was)
          and not was.has_begun(tx.now)
          and db.visits.row(other) is some(off)
          and off.stops.is_empty()
          and off.helper_id == was.helper_id
          and off.street_id == was.street_id
          and off.terms == was.terms)
    }

    if db.visits.get(id) is some(visit) and not visit.has_begun(tx.now) {
      cancel(edit db, edit tx, id, visit)
    }
  }
}

fn cancel(edit db: State, edit tx: Tx, visit_id: Str, visit: Visit) {
  db.visits.put(visit_id, Visit { ..visit, stops: [] })
  spec start = db
  for booking in visit.bookings() {
    invariant only_reopens_jobs(start, db)

    // One that wasn't done has already been reopened, and may be on another visit by now.
    if booking.outcome is :planned { db.reopen(booking.job_id) }
  }

  told = news.of_calling_off(db, visit_id, visit)
  updates.deliver(edit db, edit tx, told)
}

// Without this, a resident could book the very time that the helper has just called off.
fn stop_offering(edit db: State, helper_id: Str, terms: Terms) {
  spec start = db
  for (key, quote) in db.quotes.all_with_key(it => it.helper, helper_id).to_list() {
    invariant every other: (Text, Text) {
      other.1 == helper_id or db.quotes.row(other) == start.quotes.row(other)
    }

    if quote.offer is some(offer) and offer.overlaps(terms) {
      db.quotes.put((key.0, helper_id), Quote { ..quote, offer: none })
    }
  }
}

spec fn only_reopens_jobs(start: State, db: State) -> Bool {
  every id: Text {
    db.jobs.row(id) == start.jobs.row(id)
      or (start.jobs.row(id) is some(job) and db.jobs.row(id) == Job { ..job, visit_id: none })
  }
}
