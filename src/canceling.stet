// Taking a job off a visit, calling a whole visit off, and undoing a disabled account's bookings.
import calls { Seen }
import server/backend { Tx }
import ../share/terms { Terms }
import ./access
import ./jobs
import ./move_rules
import ./news { News }
import ./quotes
import ./rules
import ./state { Job, Quote, State }
import ./updates
import ./visit { Roster, Visit }
import ./visit_rules

export mutation take_off(edit db: State, edit tx: Tx, visit_id: Text, job_id: Text) {
  job = access.own_job(db, tx.user_id, job_id)
  if job.visit_id != visit_id { fail calls.invalid("That job is no longer on this visit.") }

  was = access.visible_visit(db, tx.user_id, visit_id)
  if was.has_begun(tx.now) {
    fail calls.invalid("The visit has started, so it's too late to take a job off.")
  }

  db.reopen(job_id)
  told = unbook(edit db, tx.now, visit_id, was, job.household_id, job_id)
  updates.deliver(edit db, edit tx, told)
}

export mutation call_off(edit db: State, edit tx: Tx, seen: Seen<Roster>) {
  visit_id = seen.value.visit_id
  visit = access.own_visit(db, tx.user_id, visit_id)
  seen.check_unchanged(visit.roster(visit_id))
  if not visit.can_be_called_off() {
    fail calls.invalid("A visit can't be called off once a job is done or a bill is paid.")
  }

  cancel(edit db, edit tx, visit_id, visit)
  quotes.stop_offering(edit db, tx.user_id, visit.terms)
  drop_unneeded_doorsteps(edit db, visit)
}

// Each of its jobs has already been reopened, by its answer.
pub fn call_off_no_show(edit db: State, edit tx: Tx, visit_id: Str, visit: Visit) {
  db.visits.put(visit_id, Visit { ..visit, stops: [] })
  drop_unneeded_doorsteps(edit db, visit)
  told = news.of_no_show(db, visit_id, visit)
  updates.deliver(edit db, edit tx, told)
}

// A household that everyone has left may have kept its address just for its bill on this visit.
fn drop_unneeded_doorsteps(edit db: State, visit: Visit) {
  spec start = db
  for stop in visit.stops {
    invariant every id: Text {
      identical(db.doorsteps.row(id), start.doorsteps.row(id))
        or (db.doorsteps.row(id) is none and not db.is_lived_in(id))
    }

    db.drop_unneeded_doorstep(stop.household_id)
  }
}

// A helper whose account is disabled can't see their bookings, so nobody should wait in for them.
pub fn retire_helper(edit db: State, edit tx: Tx, helper_id: Str) {
  spec start = db
  for key in db.quotes.all_with_key(it => it.helper, helper_id).keys() {
    invariant rules.only_removes_quotes(start, db)

    quotes.take_back(edit db, tx.now, key)
  }

  for id in db.visits.all_with_key(it => it.helper, helper_id).keys() {
    invariant jobs.only_reopens_jobs(start, db)
    invariant every other: Text {
      db.visits.row(other) == start.visits.row(other)
        or (start.visits.row(other) is some(was)
          and not was.has_begun(tx.now)
          and was.helper_id == helper_id
          and db.visits.row(other) is some(off)
          and off.stops.is_empty()
          and off.helper_id == was.helper_id
          and off.street_id == was.street_id
          and off.terms == was.terms
          and off.proposed == was.proposed)
    }

    if db.visits.get(id) is some(visit) and not visit.has_begun(tx.now) {
      cancel(edit db, edit tx, id, visit)
    }
  }
}

// A household that nobody can sign in to shouldn't hold a visit's minutes, or a place on the board.
// Its open jobs go first, or it would be told that they fit the time that its others free.
pub fn retire_household(edit db: State, edit tx: Tx, household_id: Str) {
  claim only_removes_jobs(old db, db, household_id)
  claim rules.only_removes_quotes(old db, db)
  claim only_unbooks(old db, db, tx.now, household_id)
  claim identical(tx.members, old tx.members)
  claim every id: Text {
    if db.jobs.row(id)?.household_id == household_id { is_gone_or_begun(db, tx.now, id) }
  }

  spec start = db
  job_ids = db.jobs.all_with_key(it => it.household, household_id).keys()
  for done, job_id in job_ids {
    invariant only_removes_jobs(start, db, household_id)
    invariant rules.only_removes_quotes(start, db)
    invariant every id in job_ids[..done] {
      if db.jobs.row(id) is some(left) { left.visit_id is not none }
    }

    if db.jobs.get(job_id) is some(job) and job.visit_id is none {
      jobs.remove_with_quotes(edit db, job_id)
    }
  }

  for done, job_id in job_ids {
    invariant only_removes_jobs(start, db, household_id)
    invariant rules.only_removes_quotes(start, db)
    invariant only_unbooks(start, db, tx.now, household_id)
    invariant every id in job_ids {
      if db.jobs.row(id) is some(left) { left.visit_id is not none }
    }

    invariant every id in job_ids[..done] { is_gone_or_begun(db, tx.now, id) }

    visit_id = db.jobs.get(job_id)?.visit_id else continue
    was = db.visits.get(visit_id) else panic("a visit is never removed")
    if was.has_begun(tx.now) { continue }

    jobs.remove_with_quotes(edit db, job_id)
    var told = unbook(edit db, tx.now, visit_id, was, household_id, job_id)

    // Its neighbors hear of their times once, with its last job, and not for each of a hundred.
    if db.visits.get(visit_id)?.place_of(household_id) is not none {
      told.retain(item => item.topic != :time)
    }

    // Whoever disabled them may be on the visit too, or be its helper.
    updates.deliver_to_all(edit db, edit tx, told)
  }
}

// Saves the visit without the job, and returns the news of that.
fn unbook(
  edit db: State,
  now: Moment,
  visit_id: Str,
  was: Visit,
  household_id: Str,
  job_id: Str,
) -> List<News> {
  claim db.visits.differs_only_at((old db).visits, visit_id)
  claim if not was.has_begun(now) {
    db.visits.row(visit_id) is some(saved) and loses_only_jobs_of(was, saved, now, household_id)
  }

  var visit = copy was
  visit.remove(household_id, job_id)
  db.visits.put(visit_id, visit)
  news.of_visit(db, now, visit_id, was, visit)
}

fn cancel(edit db: State, edit tx: Tx, visit_id: Str, visit: Visit) {
  db.visits.put(visit_id, Visit { ..visit, stops: [] })
  jobs.reopen_all(edit db, visit.stops)
  told = news.of_calling_off(db, visit_id, visit)
  updates.deliver(edit db, edit tx, told)
}

spec fn only_removes_jobs(start: State, db: State, household_id: Str) -> Bool {
  every id: Text {
    db.jobs.row(id) == start.jobs.row(id)
      or (db.jobs.row(id) is none
        and start.jobs.row(id)?.household_id == household_id
        and db.quotes.count_in(:under(id)) == 0
        and db.withdrawn.count_in(:under(id)) == 0)
  }
}

spec fn is_gone_or_begun(db: State, now: Moment, job_id: Str) -> Bool {
  job = db.jobs.row(job_id) else return true
  job.visit_id is some(id) and db.visits.row(id) is some(visit) and visit.has_begun(now)
}

spec fn only_unbooks(start: State, db: State, now: Moment, household_id: Str) -> Bool {
  every id: Text {
    identical(db.visits.row(id), start.visits.row(id))
      or (start.visits.row(id) is some(was)
        and db.visits.row(id) is some(visit)
        and loses_only_jobs_of(was, visit, now, household_id))
  }
}

spec fn loses_only_jobs_of(was: Visit, visit: Visit, now: Moment, household_id: Str) -> Bool {
  visit.helper_id == was.helper_id
    and visit.street_id == was.street_id
    and visit.terms == was.terms
    and visit.proposed == was.proposed
    and visit.stops.size <= was.stops.size
    and not was.has_begun(now)
    and not visit.has_begun(now)
    and every stop in visit.stops { visit_rules.is_all_on(was, stop) }
    and every stop in visit.stops { visit_rules.has_turn(was, stop) }
    and every stop in visit.stops {
      if stop.reply is some(reply) { move_rules.has_replied(was, stop.household_id, reply) }
    }
    and every stop in was.stops {
      stop.household_id == household_id or visit_rules.is_all_on(visit, stop)
    }
}
