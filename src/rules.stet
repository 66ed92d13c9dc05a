// The rules that every change to the saved data has to follow. `State.rules` names and applies
// them.
import server/members { Members }
import server/saved_state { Tx }
import ../share/terms { Terms }
import ./roles { Role }
import ./state { Quote, State }

pub fn names_are_own(before: State, after: State, tx: Tx) -> Bool {
  tx.role >= Role.staff.rank()
    or after.names.all_changes(before.names, (id, _, _) => id == tx.user_id)
}

pub fn profiles_are_own(before: State, after: State, tx: Tx) -> Bool {
  after.helpers.all_changes(before.helpers, (id, _, _) => id == tx.user_id)
}

pub fn lives_in(db: State, user_id: Str, household_id: Str) -> Bool {
  db.residents.get(user_id) is some(home) and home == household_id
}

pub fn is_disabled(accounts: Members, user_id: Str) -> Bool {
  accounts.get(user_id)?.disabled == true
}

// Whether people live there, and staff have disabled every one of them.
pub fn is_shut_out(db: State, accounts: Members, household_id: Str) -> Bool {
  people = db.residents_of(household_id)
  not people.is_empty() and people.all(id => is_disabled(accounts, id))
}

pub fn may_retire(db: State, tx: Tx, household_id: Str) -> Bool {
  tx.role >= Role.staff.rank() and is_shut_out(db, tx.members, household_id)
}

pub fn homes_are_own(before: State, after: State, tx: Tx) -> Bool {
  after.households.all_changes(before.households, (id, _, _) => lives_in(after, tx.user_id, id))
    and after.doorsteps.all_changes(before.doorsteps, (id, _, new_row) => {
      lives_in(before, tx.user_id, id)
        or lives_in(after, tx.user_id, id)
        or (new_row is none and not after.is_lived_in(id))
    })
}

// People move only themselves in, and only to a new household or one that has invited someone.
pub fn households_choose_residents(before: State, after: State, tx: Tx) -> Bool {
  after.invitations.all_changes(
    before.invitations,
    (id, _, new_row) => new_row is none or lives_in(before, tx.user_id, id),
  )
    and after.residents.all_old_rows(before.residents, home => lives_in(before, tx.user_id, home))
    and after.residents.all_changes(before.residents, (id, _, new_row) => {
      home = new_row else return true
      id == tx.user_id and (not before.households.has(home) or before.invitations.has(home))
    })
}

// Otherwise they could come back with a code that they had kept.
pub fn leavers_keep_no_code(before: State, after: State) -> Bool {
  after.residents.all_changes(before.residents, (_, old_row, new_row) => {
    home = old_row else return true
    new_row == home or not after.invitations.has(home)
  })
}

// This looks at each household that may have lost its last resident, or its last unpaid bill.
pub fn addresses_are_needed(before: State, after: State) -> Bool {
  after.residents.all_old_rows(before.residents, home => not is_left_behind(after, home))
    and after.visits.all_old_rows(before.visits, visit => {
      visit.stops.all(stop => stop.is_paid or not is_left_behind(after, stop.household_id))
    })
}

fn is_left_behind(db: State, household_id: Str) -> Bool {
  db.doorsteps.has(household_id) and not db.needs_doorstep(household_id)
}

pub fn streets_are_fixed(before: State, after: State) -> Bool {
  after.streets.all_old_rows(before.streets, _ => false)
    and after.households.all_changes(
      before.households,
      (_, old_row, new_row) => old_row is none or old_row?.street_id == new_row?.street_id,
    )
}

pub fn jobs_are_own(before: State, after: State, tx: Tx) -> Bool {
  after.jobs.all_changes(before.jobs, (_, old_row, new_row) => match (old_row, new_row) {
    (some(old_job), some(job)) => job.household_id == old_job.household_id
      and job.street_id == old_job.street_id
      and (job.details == old_job.details or lives_in(before, tx.user_id, job.household_id))
    (none, some(job)) => lives_in(before, tx.user_id, job.household_id)
      and before.households.get(job.household_id)?.street_id == job.street_id
    (some(job), none) =>
      lives_in(before, tx.user_id, job.household_id) or may_retire(before, tx, job.household_id)
    (none, none) => true
  })
}

// Open jobs are sent to every helper, so one household mustn't be able to flood the board.
pub const most_unfinished_jobs = 100

pub fn jobs_are_few(before: State, after: State) -> Bool {
  after.jobs.all_new_values(
    before.jobs,
    job => job.household_id,
    id => after.unfinished_jobs(id) <= most_unfinished_jobs,
  )
}

// A helper is never held to a price for a job that they didn't see, and their next quote for it
// counts as their first. Staff take a disabled household's job off its visit and remove it in one
// change.
pub fn quotes_match_jobs(before: State, after: State, tx: Tx) -> Bool {
  after.jobs.all_changes(before.jobs, (id, old_row, new_row) => {
    job = old_row else return true
    if new_row?.details == job.details { return true }
    after.quotes.count_under(id) == 0
      and after.withdrawn.count_under(id) == 0
      and (job.visit_id is none or (new_row is none and may_retire(before, tx, job.household_id)))
  })
}

// A quote also goes when its household changes the job, or staff disable its helper. It loses its
// offer when a visit moves away from that time, which a household's reply can bring about.
pub fn quotes_are_own(before: State, after: State, tx: Tx) -> Bool {
  after.quotes.all_changes(before.quotes, ((job_id, helper_id), old_row, new_row) => {
    if helper_id == tx.user_id and (new_row is none or before.helpers.has(helper_id)) {
      return true
    }

    if old_row is some(quote)
        and quote.offer is some(offer)
        and new_row == Quote { ..quote, offer: none } {
      return is_vacated(before, after, helper_id, offer)
    }

    new_row is none
      and (tx.role >= Role.staff.rank()
        or (before.jobs.get(job_id) is some(job)
          and lives_in(before, tx.user_id, job.household_id)))
  })
}

fn is_vacated(before: State, after: State, helper_id: Str, offer: Terms) -> Bool {
  claim result == any id: Text {
    before.visits.row(id) is some(visit)
      and visit.helper_id == helper_id
      and not visit.stops.is_empty()
      and visit.terms.overlaps(offer)
      and after.visits.row(id)?.terms.starts != visit.terms.starts
  }

  before.visits_around(helper_id, offer).any(((id, visit)) => {
    visit.terms.overlaps(offer) and after.visits.get(id)?.terms.starts != visit.terms.starts
  })
}

// A helper could come to have a quote for their own household by sending it, or by moving in.
pub fn quotes_are_for_others(before: State, after: State) -> Bool {
  after.quotes.all_changes(
    before.quotes,
    (key, old_row, _) => old_row is not none or is_for_others(after, key),
  )
    and after.residents.all_changes(before.residents, (id, _, new_row) => {
      home = new_row else return true
      not before.households.has(home)
        or after.quotes
          .all_with_key(it => it.helper, id)
          .keys()
          .all(key => is_for_others(after, key))
    })
}

fn is_for_others(db: State, key: (Text, Text)) -> Bool {
  (job_id, helper_id) = key
  job = db.jobs.get(job_id) else return true
  not lives_in(db, helper_id, job.household_id)
}

pub spec fn only_removes_quotes(start: State, db: State) -> Bool {
  every key: (Text, Text) {
    db.quotes.row(key) is none or db.quotes.row(key) == start.quotes.row(key)
  }
}
