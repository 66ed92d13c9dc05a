// What becomes of someone's quotes, jobs and visits when staff disable their account.
import server/backend { Tx }
import ./canceling
import ./jobs
import ./quotes
import ./rules
import ./state { State }
import ./updates

// A helper whose account is disabled can't see their bookings, so nobody should wait in for them.
pub fn retire_helper(edit db: State, edit tx: Tx, helper_id: Str) {
  spec start = db
  for key in db.quotes.all_with_key(it => it.helper, helper_id).keys() {
    invariant rules.only_removes_quotes(start, db)

    quotes.take_back(edit db, tx.now, key)
  }

  for id in db.visits.all_with_key(it => it.helper, helper_id).keys() {
    invariant jobs.only_reopens_jobs(start, db)
    invariant every other: Text {
      db.visits.row(other) == start.visits.row(other)
        or (start.visits.row(other) is some(was)
          and not was.has_begun(tx.now)
          and was.helper_id == helper_id
          and db.visits.row(other) is some(off)
          and off.stops.is_empty()
          and off.helper_id == was.helper_id
          and off.street_id == was.street_id
          and off.terms == was.terms
          and off.proposed == was.proposed)
    }

    if db.visits.get(id) is some(visit) and not visit.has_begun(tx.now) {
      canceling.cancel(edit db, edit tx, id, visit)
    }
  }
}

// A household that nobody can sign in to shouldn't hold a visit's minutes, or a place on the board.
// Its open jobs go first, or it would be told that they fit the time that its others free.
pub fn retire_household(edit db: State, edit tx: Tx, household_id: Str) {
  claim only_removes_jobs(old db, db, household_id)
  claim rules.only_removes_quotes(old db, db)
  claim only_unbooks(old db, db, tx.now, household_id)
  claim identical(tx.members, old tx.members)
  claim every id: Text {
    if db.jobs.row(id)?.household_id == household_id { is_gone_or_begun(db, tx.now, id) }
  }

  spec start = db
  job_ids = db.jobs.all_with_key(it => it.household, household_id).keys()
  for done, job_id in job_ids {
    invariant only_removes_jobs(start, db, household_id)
    invariant rules.only_removes_quotes(start, db)
    invariant every id in job_ids[..done] {
      if db.jobs.row(id) is some(left) { left.visit_id is not none }
    }

    if db.jobs.get(job_id) is some(job) and job.visit_id is none {
      jobs.remove_with_quotes(edit db, job_id)
    }
  }

  for done, job_id in job_ids {
    invariant only_removes_jobs(start, db, household_id)
    invariant rules.only_removes_quotes(start, db)
    invariant only_unbooks(start, db, tx.now, household_id)
    invariant every id in job_ids {
      if db.jobs.row(id) is some(left) { left.visit_id is not none }
    }

    invariant every id in job_ids[..done] { is_gone_or_begun(db, tx.now, id) }

    visit_id = db.jobs.get(job_id)?.visit_id else continue
    was = db.visits.get(visit_id) else panic("a visit is never removed")
    if was.has_begun(tx.now) { continue }

    jobs.remove_with_quotes(edit db, job_id)
    var told = canceling.unbook(edit db, tx.now, visit_id, was, household_id, job_id)

    // Its neighbors hear of their times once, with its last job, and not for each of a hundred.
    if db.visits.get(visit_id)?.place_of(household_id) is not none {
      told.retain(item => item.kind != :time)
    }

    // Whoever disabled them may be on the visit too, or be its helper.
    updates.deliver_even_to_actor(edit db, edit tx, told)
  }
}

spec fn only_removes_jobs(start: State, db: State, household_id: Str) -> Bool {
  every id: Text {
    db.jobs.row(id) == start.jobs.row(id)
      or (db.jobs.row(id) is none
        and start.jobs.row(id)?.household_id == household_id
        and db.quotes.count_in(:under(id)) == 0
        and db.withdrawn.count_in(:under(id)) == 0)
  }
}

spec fn is_gone_or_begun(db: State, now: Moment, job_id: Str) -> Bool {
  job = db.jobs.row(job_id) else return true
  job.visit_id is some(id) and db.visits.row(id) is some(visit) and visit.has_begun(now)
}

spec fn only_unbooks(start: State, db: State, now: Moment, household_id: Str) -> Bool {
  every id: Text {
    identical(db.visits.row(id), start.visits.row(id))
      or (start.visits.row(id) is some(was)
        and db.visits.row(id) is some(visit)
        and canceling.loses_only_jobs_of(was, visit, now, household_id))
  }
}
