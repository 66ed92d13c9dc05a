// Taking a job off a visit, and calling a whole visit off.
import calls { Seen }
import server/backend { Tx }
import ./access
import ./jobs
import ./move_rules
import ./news { News }
import ./quotes
import ./state { State }
import ./updates
import ./visit { Roster, Visit }
import ./visit_rules

export mutation take_off(edit db: State, edit tx: Tx, visit_id: Text, job_id: Text) {
  job = access.own_job(db, tx.user_id, job_id)
  if job.visit_id != visit_id { fail calls.invalid("That job is no longer on this visit.") }

  was = access.visible_visit(db, tx.user_id, visit_id)
  if was.has_begun(tx.now) {
    fail calls.invalid("The visit has started, so it's too late to take a job off.")
  }

  db.reopen(job_id)
  told = unbook(edit db, tx.now, visit_id, was, job.household_id, job_id)
  updates.deliver(edit db, edit tx, told)
}

export mutation call_off(edit db: State, edit tx: Tx, seen: Seen<Roster>) {
  visit_id = seen.value.visit_id
  visit = access.own_visit(db, tx.user_id, visit_id)
  seen.check_unchanged(visit.roster(visit_id))
  if not visit.can_be_called_off() {
    fail calls.invalid("A visit can't be called off once a job is done or a bill is paid.")
  }

  cancel(edit db, edit tx, visit_id, visit)
  quotes.stop_offering(edit db, tx.user_id, visit.terms)
  drop_unneeded_doorsteps(edit db, visit)
}

// Each of its jobs has already been reopened, as it was marked not done.
pub fn call_off_no_show(edit db: State, edit tx: Tx, visit_id: Str, visit: Visit) {
  db.visits.put(visit_id, Visit { ..visit, stops: [] })
  drop_unneeded_doorsteps(edit db, visit)
  told = news.of_no_show(db, visit_id, visit)
  updates.deliver(edit db, edit tx, told)
}

// A household that everyone has left may have kept its address just for its bill on this visit.
fn drop_unneeded_doorsteps(edit db: State, visit: Visit) {
  spec start = db
  for stop in visit.stops {
    invariant every id: Text {
      identical(db.doorsteps.row(id), start.doorsteps.row(id))
        or (db.doorsteps.row(id) is none and not db.is_lived_in(id))
    }

    db.drop_unneeded_doorstep(stop.household_id)
  }
}

// Saves the visit without the job, and returns the news of that.
pub fn unbook(
  edit db: State,
  now: Moment,
  visit_id: Str,
  was: Visit,
  household_id: Str,
  job_id: Str,
) -> List<News> {
  claim db.visits.differs_only_at((old db).visits, visit_id)
  claim if not was.has_begun(now) {
    db.visits.row(visit_id) is some(saved) and loses_only_jobs_of(was, saved, now, household_id)
  }

  var visit = copy was
  visit.remove(household_id, job_id)
  db.visits.put(visit_id, visit)
  news.of_visit(db, now, visit_id, was, visit)
}

// Saves the visit as off, reopens its jobs and tells its households.
pub fn cancel(edit db: State, edit tx: Tx, visit_id: Str, visit: Visit) {
  db.visits.put(visit_id, Visit { ..visit, stops: [] })
  jobs.reopen_all(edit db, visit.stops)
  told = news.of_calling_off(db, visit_id, visit)
  updates.deliver(edit db, edit tx, told)
}

pub spec fn loses_only_jobs_of(was: Visit, visit: Visit, now: Moment, household_id: Str) -> Bool {
  visit.helper_id == was.helper_id
    and visit.street_id == was.street_id
    and visit.terms == was.terms
    and visit.proposed == was.proposed
    and visit.stops.size <= was.stops.size
    and not was.has_begun(now)
    and not visit.has_begun(now)
    and every stop in visit.stops { visit_rules.is_all_on(was, stop) }
    and every stop in visit.stops { visit_rules.has_turn(was, stop) }
    and every stop in visit.stops {
      if stop.reply is some(reply) { move_rules.has_replied(was, stop.household_id, reply) }
    }
    and every stop in was.stops {
      stop.household_id == household_id or visit_rules.is_all_on(visit, stop)
    }
}
