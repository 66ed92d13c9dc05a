// Who may see and do what. Queries and mutations get their rows from these functions, and don't
// test the user themselves.
import calls
import server/backend { User }
import server/private_rows
import ./state { Doorstep, Helper, Job, Quote, State, Update }
import ./visit { Stage, Stop, Visit, YesOrNo }

// ## People

pub fn helper(db: State, user_id: Str) -> Helper {
  db.helpers.get(user_id) else fail calls.forbidden("Set up your helper profile first.")
}

// The household that the caller lives in. Only this module can make one.
pub check Home { pub readonly id: Text, pub readonly street_id: Text }

pub fn find_home(db: State, user_id: Str) -> Home? {
  id = try db.residents.get(user_id)
  household = try db.households.get(id)
  Home { id, street_id: household.street_id }
}

pub spec fn street_of(db: State, user_id: Str) -> Text? {
  db.households.row(try db.residents.row(user_id))?.street_id
}

pub fn home(db: State, user_id: Str) -> Home {
  find_home(db, user_id) else fail calls.forbidden("Set up your household first.")
}

pub fn lives_in(db: State, user_id: Str, household_id: Str) -> Bool {
  db.residents.get(user_id) == household_id
}

// Only this and `doorstep_on_visit` can read a household's number, phone and directions.
pub fn doorstep(db: State, user: User, household_id: Str) -> Doorstep? {
  claim if result is not none { db.residents.row(user.id) == household_id }

  if not lives_in(db, user.id, household_id) { return none }
  stored = try db.doorsteps.get(household_id)
  copy try stored.read(private_rows.read_as(household_id))
}

// ## Jobs

// These come with their ids, oldest first.
pub fn jobs_of(db: State, ours: Home) -> List<(Text, Job)> {
  db.jobs.all_with_key(it => it.household, ours.id).to_list()
}

pub fn street_jobs(db: State, ours: Home) -> List<(Text, Job)> { db.open_jobs_on(ours.street_id) }

pub fn own_job(db: State, user_id: Str, id: Str) -> Job {
  ours = home(db, user_id)
  if db.jobs.get(id) is some(job) and job.household_id == ours.id { return job }
  fail calls.not_found("That isn't one of your jobs. It may have been removed.")
}

pub fn own_open_job(db: State, user_id: Str, id: Str) -> Job {
  job = own_job(db, user_id, id)
  if job.visit_id is not none { fail calls.invalid("That job is already on a visit.") }
  job
}

// A helper may see every open job but their own household's.
fn may_quote(db: State, user_id: Str, job: Job) -> Bool {
  job.visit_id is none and not lives_in(db, user_id, job.household_id)
}

pub fn jobs_to_quote(db: State, user_id: Str) -> List<(Text, Job)> {
  _ = helper(db, user_id)
  db.jobs
    .all_by(it => it.open_on_street)
    .to_list()
    .filter(((_, job)) => may_quote(db, user_id, job))
}

pub fn job_to_quote(db: State, user_id: Str, id: Str) -> Job {
  _ = helper(db, user_id)
  if db.jobs.get(id) is some(job) and may_quote(db, user_id, job) { return job }
  fail calls.not_found("That job isn't open to you. It may have been booked or removed.")
}

// ## Quotes
// A price is only for the helper who gave it, and the household that it's for.

pub fn own_quote(db: State, user_id: Str, job_id: Str) -> Quote? {
  db.quotes.get((job_id, user_id))
}

// Each quote comes with its helper's id.
pub fn quotes_on(db: State, user_id: Str, job_id: Str) -> List<(Text, Quote)> {
  claim if succeeds {
    every (helper_id, quote) in result { db.quotes.row((job_id, helper_id)) == quote }
  }

  claim if succeeds {
    every helper_id: Text {
      if db.quotes.row((job_id, helper_id)) is not none {
        any (id, _) in result { id == helper_id }
      }
    }
  }

  _ = own_job(db, user_id, job_id)
  db.quotes.all().under(job_id).to_list().map(((key, quote)) => (key.1, quote))
}

// ## Visits
// A visit is seen by its helper, and by everyone who lives on its street. Lists are by date.

pub fn visible_visit(db: State, user_id: Str, id: Str) -> Visit {
  claim succeeds
    == (db.visits.row(id) is some(saved)
      and (saved.helper_id == user_id or street_of(db, user_id) == saved.street_id))

  if db.visits.get(id) is some(visit)
      and (visit.helper_id == user_id or find_home(db, user_id)?.street_id == visit.street_id) {
    return visit
  }

  fail calls.not_found()
}

pub fn street_visits(db: State, ours: Home) -> List<(Text, Visit)> {
  claim every (id, visit) in result {
    db.visits.row(id) is some(saved)
      and identical(saved, visit)
      and visit.street_id == ours.street_id
  }

  claim every id: Text {
    if db.visits.row(id) is some(saved)
        and saved.street_id == ours.street_id
        and not saved.stops.is_empty() {
      any (found_id, _) in result { found_id == id }
    }
  }

  db.visits
    .all_with_key(it => it.street, ours.street_id)
    .to_list()
    .sorted_by(((_, visit)) => visit.terms.starts)
}

pub fn own_visit(db: State, user_id: Str, id: Str) -> Visit {
  visit = visible_visit(db, user_id, id)
  if visit.helper_id != user_id or not db.helpers.has(user_id) {
    fail calls.forbidden("Only the visit's helper can do that.")
  }

  visit
}

pub fn own_visits(db: State, user_id: Str) -> List<(Text, Visit)> {
  db.visits_by(user_id).sorted_by(((_, visit)) => visit.terms.starts)
}

// Returns the places of the stops whose bills the user may see, in the order of the round.
pub fn visible_bills(db: State, user_id: Str, visit: Visit) -> List<Size> {
  places_for(visit, is_helper: visit.helper_id == user_id, db.residents.get(user_id))
}

fn places_for(visit: Visit, is_helper: Bool, home_id: Text?) -> List<Size> {
  claim if is_helper { result == visit.round() }

  visit.round().filter(place => is_helper or home_id == visit.stops[place].household_id)
}

// Anyone who lives in a household on the visit may reply to a proposal for it.
pub fn own_place(db: State, user_id: Str, visit: Visit) -> Size {
  visit.place_of(home(db, user_id).id)
    else fail calls.forbidden("Your household isn't on this visit.")
}

// Only that household and the helper see its reply.
pub fn visible_reply(db: State, user_id: Str, visit: Visit, stop: Stop) -> YesOrNo? {
  if visit.helper_id == user_id or lives_in(db, user_id, stop.household_id) {
    stop.reply
  } else {
    none
  }
}

// Returns none if the user may say whether this stop's jobs were done.
pub fn why_not_record(db: State, user_id: Str, now: Moment, visit: Visit, stop: Stop) -> Str? {
  recording_rules(
    visit.stage(now),
    is_helper: visit.helper_id == user_id,
    is_resident: lives_in(db, user_id, stop.household_id),
  )
}

// A household gets its turn too, so that a helper who never comes can't keep its job for ever.
table recording_rules(stage: Stage, is_helper: Bool, is_resident: Bool) -> Str? {
  _          | false | false => "That isn't your job."
  :upcoming  | _     | _     => "The visit hasn't started yet."
  :under_way | false | true  => "Wait until the visit is over."
  _          | _     | _     => none
}

const time_to_chase_a_bill = 24h * 30

// A helper can find a household from when it books them until it has paid, or their time is up.
pub fn doorstep_on_visit(
  db: State,
  user: User,
  now: Moment,
  visit_id: Str,
  household_id: Str,
) -> Doorstep? {
  claim if result is not none {
    db.visits.row(visit_id) is some(booked)
      and booked.helper_id == user.id
      and now < booked.terms.ends() + time_to_chase_a_bill
      and any stop in booked.stops { stop.household_id == household_id and not stop.is_paid }
  }

  visit = try db.visits.get(visit_id)
  place = try visit.place_of(household_id)
  if visit.helper_id != user.id or visit.stops[place].is_paid { return none }
  if now >= visit.terms.ends() + time_to_chase_a_bill { return none }
  stored = try db.doorsteps.get(household_id)
  copy try stored.read(private_rows.read_as(household_id))
}

// ## Updates

pub fn own_updates(db: State, user_id: Str) -> List<(Text, Update)> {
  db.updates.all().under(user_id).map(row => (row.key().1, row.value()))
}
