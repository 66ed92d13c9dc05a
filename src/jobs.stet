// A household's own jobs.
import calls { Edit, Seen }
import json { Json }
import server/backend { Now, Tx, User }
import ../share/job_details { JobDetails }
import ../share/terms { Terms }
import ./access
import ./account
import ./quotes
import ./rules { most_unfinished_jobs }
import ./state { Job, State }
import ./visit { Stop }

pub data Appointment {
  visit_id: Text,
  helper: Text,
  terms: Terms,
  is_done: Bool,
  proposal: Terms?,
  needs_reply: Bool,
}

// A page that's already open knows the field by its first name.
pub Appointment is Json { needs_reply as "needs_answer" }

// A job is open until it has an appointment.
pub data OurJob {
  key id: Text,
  details: JobDetails,
  posted: Moment,
  quote_count: Int,
  appointment: Appointment?,
}

fn shown(db: State, now: Moment, id: Str, job: Job) -> OurJob {
  OurJob {
    id,
    details: job.details,
    posted: job.posted,
    quote_count: db.quotes.count_under(id),
    appointment: appointment_for(db, now, id, job),
  }
}

fn appointment_for(db: State, now: Moment, id: Str, job: Job) -> Appointment? {
  visit_id = try job.visit_id
  visit = try db.visits.get(visit_id)
  proposal = visit.proposal(now)
  Appointment {
    visit_id,
    helper: account.name_of(db, visit.helper_id),
    terms: visit.terms,
    is_done: db.is_done(id, job),
    proposal,
    needs_reply: proposal is not none
      and visit.stops.any(stop => stop.household_id == job.household_id and stop.reply is none),
  }
}

// Gives the newest first.
export query ours(user: User, db: State, now: Now) -> List<OurJob> {
  access.jobs_of(db, access.home(db, user.id))
    .reversed()
    .map(((id, job)) => shown(db, now, id, job))
}

export query one(user: User, db: State, now: Now, id: Text) -> OurJob {
  shown(db, now, id, access.own_job(db, user.id, id))
}

export mutation post(edit db: State, edit tx: Tx, details: JobDetails) -> Text {
  home = access.home(db, tx.user_id)
  if db.unfinished_jobs(home.id) >= most_unfinished_jobs {
    fail calls.invalid("You already have {most_unfinished_jobs} jobs to be done. Remove one first.")
  }

  id = tx.new_id()
  db.jobs.insert(id, Job {
    household_id: home.id,
    street_id: home.street_id,
    details,
    posted: tx.now,
  })

  id
}

export mutation update(
  edit db: State,
  edit tx: Tx,
  id: Text,
  change: Edit<JobDetails>,
) -> JobDetails {
  job = access.own_open_job(db, tx.user_id, id)
  details = change.over(job.details)
  if details != job.details { quotes.clear(edit db, id) }
  db.jobs.put(id, Job { ..job, details })
  details
}

export mutation remove(edit db: State, edit tx: Tx, id: Text, seen: Seen<JobDetails>) {
  job = access.own_open_job(db, tx.user_id, id)
  seen.check_unchanged(job.details)
  remove_with_quotes(edit db, id)
}

pub fn remove_with_quotes(edit db: State, id: Str) {
  quotes.clear(edit db, id)
  db.jobs.remove(id)
}

// Puts the jobs of households that have come off a visit back on the board.
pub fn reopen_all(edit db: State, stops: [Stop]) {
  claim only_reopens_jobs(old db, db)

  spec start = db
  for booking in stops.flat_map(stop => stop.bookings) {
    invariant only_reopens_jobs(start, db)

    // One that wasn't done has already been reopened, and may be on another visit by now.
    if booking.outcome is :planned { db.reopen(booking.job_id) }
  }
}

pub spec fn only_reopens_jobs(start: State, db: State) -> Bool {
  every id: Text {
    db.jobs.row(id) == start.jobs.row(id)
      or (start.jobs.row(id) is some(job) and db.jobs.row(id) == Job { ..job, visit_id: none })
  }
}
