// What the server saves, and the rules that it follows. Rows are held in memory, and each change is
// synced to a log on disk before the reply is sent.
part rows

import json { Json }
import server/members
import server/private_rows { Private }
import server/saved_state
import server/store
import ../share/job_details { JobDetails }
import ../share/money { Price }
import ../share/terms { Minutes, Terms }
import ../share/words { Name, Phone, Remark }
import ./move_rules
import ./roles { Role }
import ./rules
import ./street_names
import ./streets { Place }
import ./visit { Visit }
import ./visit_rules

pub type State {
  // By user id. Show these to others, and not email addresses.
  pub names: store.Table<Text, UserName> = store.Table(),
  pub helpers: store.Table<Text, Helper> = store.Table(),  // by user id
  pub streets: store.Table<Text, Place, store.InMemory, StreetIndexes> = store.Table(),
  pub households: store.Table<Text, Household, store.InMemory, HouseholdIndexes> = store.Table(),
  pub doorsteps: store.Table<Text, Private<Doorstep>> = store.Table(),  // by household id

  // This gives the id of each resident's household, by their user id.
  pub residents: store.Table<Text, Text, store.InMemory, ResidentIndexes> = store.Table(),

  // A household has at most one, under its own id.
  pub invitations: store.Table<Text, Invitation, store.InMemory, InvitationIndexes> = store.Table(),

  pub jobs: store.Table<Text, Job, store.InMemory, JobIndexes> = store.Table(),

  // The key is the job's id and the helper's.
  pub quotes: store.Table<(Text, Text), Quote, store.InMemory, QuoteIndexes> = store.Table(),

  // When a quote for the job as it now reads was last withdrawn, under the same key.
  pub withdrawn: store.Table<(Text, Text), Moment> = store.Table(),
  pub visits: store.Table<Text, Visit, store.InMemory, VisitIndexes> = store.Table(),
  pub updates: store.Table<(Text, Text), Update> = store.Table(),  // by user id, and then id

  // When each user who has turned off email did that.
  pub mail_stopped: store.Table<Text, Moment> = store.Table(),

  // When each user was last mailed updates that count toward their limit.
  pub mailed: store.Table<Text, List<Moment>> = store.Table(),
}

pub State is store.Tables

pub fn State.residents_of(self, household_id: Str) -> List<Text> {
  @residents.all_with_key(it => it.household, household_id).keys()
}

pub fn State.is_lived_in(self, household_id: Str) -> Bool {
  @residents.count_by(it => it.household, household_id) > 0
}

// A helper who is still owed may need to reach a household that everyone has left.
pub fn State.needs_doorstep(self, household_id: Str) -> Bool {
  if @is_lived_in(household_id) { return true }

  household = @households.get(household_id) else panic("a household is never removed")
  @visits.all_with_key(it => it.street, household.street_id).values().any(visit => {
    visit.stops.any(stop => stop.household_id == household_id and not stop.is_paid)
  })
}

pub fn State.drop_unneeded_doorstep(edit self, household_id: Str) {
  if not @needs_doorstep(household_id) { @doorsteps.remove(household_id) }
}

pub fn State.open_jobs_on(self, street_id: Str) -> List<(Text, Job)> {
  claim every (id, job) in result {
    @jobs.row(id) == job and job.street_id == street_id and job.visit_id is none
  }

  claim every id: Text {
    if @jobs.row(id) is some(saved) and saved.street_id == street_id and saved.visit_id is none {
      any (found_id, found) in result { found_id == id and found == saved }
    }
  }

  @jobs.all_with_key(it => it.open_on_street, street_id).to_list()
}

pub fn State.is_done(self, job_id: Str, job: Job) -> Bool {
  job.visit_id is some(visit_id)
    and @visits.get(visit_id) is some(visit)
    and visit.bookings().any(booking => booking.job_id == job_id and booking.outcome is :done)
}

// Booked jobs count too, since they can reopen.
pub fn State.unfinished_jobs(self, household_id: Str) -> Int {
  jobs = @jobs.all_with_key(it => it.household, household_id).to_list()
  jobs.count(((id, job)) => not @is_done(id, job))
}

pub fn State.reopen(edit self, job_id: Str) {
  _ = @jobs.update(job_id, job => { job.visit_id = none })
}

pub fn State.visits_by(self, helper_id: Str) -> List<(Text, Visit)> {
  claim every (id, visit) in result {
    @visits.row(id) is some(saved)
      and identical(saved, visit)
      and visit.helper_id == helper_id
      and not visit.stops.is_empty()
  }

  claim every id: Text {
    if @visits.row(id) is some(saved)
        and saved.helper_id == helper_id
        and not saved.stops.is_empty() {
      any (found_id, found) in result { found_id == id and identical(found, saved) }
    }
  }

  @visits.all_with_key(it => it.helper, helper_id).to_list()
}

// The helper's visits that start from `first` through `last`, by date. Unlike `visits_by`, this
// doesn't get slower as their history grows.
fn State.visits_starting(self, helper_id: Str, first: Moment, last: Moment) -> List<(Text, Visit)> {
  claim every (id, visit) in result {
    @visits.row(id) is some(saved)
      and identical(saved, visit)
      and visit.helper_id == helper_id
      and not visit.stops.is_empty()
  }

  claim every id: Text {
    if @visits.row(id) is some(saved)
        and saved.helper_id == helper_id
        and not saved.stops.is_empty()
        and first <= saved.terms.starts <= last {
      any (found_id, found) in result { found_id == id and identical(found, saved) }
    }
  }

  @visits
    .all_by(it => it.helper_and_start)
    .from((helper_id, first.micros()))
    .through((helper_id, last.micros()))
    .to_list()
}

const end_of_time = Moment.checked_from_micros(1 << 59) else never

pub fn State.coming_visits(self, helper_id: Str, now: Moment) -> List<(Text, Visit)> {
  @visits_starting(helper_id, now, end_of_time)
}

// These include every visit that overlaps the terms, since none lasts over twelve hours.
pub fn State.visits_around(self, helper_id: Str, terms: Terms) -> List<(Text, Visit)> {
  @visits_starting(helper_id, terms.starts - 12h, terms.ends())
}

pub fn State.find_visit(self, helper_id: Str, street_id: Str, terms: Terms) -> (Text, Visit)? {
  @visits_around(helper_id, terms)
    .first_where(((_, visit)) => visit.street_id == street_id and visit.terms == terms)
}

// `apart_from` is the id of a visit that doesn't count.
pub fn State.is_busy(self, helper_id: Str, terms: Terms, apart_from: Str? = none) -> Bool {
  claim result == any id: Text {
    apart_from != id
      and @visits.row(id) is some(visit)
      and visit.helper_id == helper_id
      and not visit.stops.is_empty()
      and visit.terms.overlaps(terms)
  }

  @visits_around(helper_id, terms)
    .any(((id, visit)) => apart_from != id and visit.terms.overlaps(terms))
}

// Whether some of that time is held for a visit that the helper proposes to move.
pub fn State.is_held(
  self,
  helper_id: Str,
  terms: Terms,
  now: Moment,
  apart_from: Str? = none,
) -> Bool {
  claim result == any id: Text {
    apart_from != id
      and @visits.row(id) is some(visit)
      and visit.helper_id == helper_id
      and visit.proposal(now) is some(held)
      and held.overlaps(terms)
  }

  @visits_proposed(helper_id, terms.starts - 12h, terms.ends()).any(((id, visit)) => {
    apart_from != id and visit.proposal(now) is some(held) and held.overlaps(terms)
  })
}

// The helper's visits with a proposed start from `first` through `last`, even if it has run out.
fn State.visits_proposed(self, helper_id: Str, first: Moment, last: Moment) -> List<(Text, Visit)> {
  claim every (id, visit) in result {
    @visits.row(id) is some(saved) and identical(saved, visit) and visit.helper_id == helper_id
  }

  claim every id: Text {
    if @visits.row(id) is some(saved)
        and saved.helper_id == helper_id
        and not saved.stops.is_empty()
        and saved.proposed is some(starts)
        and first <= starts <= last {
      any (found_id, found) in result { found_id == id and identical(found, saved) }
    }
  }

  @visits
    .all_by(it => it.helper_and_proposed)
    .from((helper_id, first.micros()))
    .through((helper_id, last.micros()))
    .to_list()
}

pub const database = saved_state.Database<State>.new()

// Users sign in with an email address that they've shown is theirs. Their session is in a cookie.
pub const store_options: saved_state.Options = saved_state.Options {
  members: members.Options {
    token_transport: :cookie,
    names: :confirmed_emails,
    // So that an admin who leaves can be removed by another.
    top_role: Role.admin.rank(),
  },
}

pub State is saved_state.Stored {
  keeps_members = true
  keeps_jobs = true
  staff_role = Role.staff.rank()  // The lowest rank for an export that takes `Staff`.

  // This runs after every change, and nothing is saved if a rule is broken. Each `proved require`
  // also has `stet prove` show that no mutation can break that rule.
  fn rules(before: State, after: State, edit tx: saved_state.Tx) {
    tx.guard_rule("only staff can set someone else's name", rules.names_are_own(before, after, tx))

    kept_profiles = tx.keeps_rule(
      "only a helper can change their profile",
      rules.profiles_are_own(before, after, tx),
    )
    proved require kept_profiles

    kept_homes = tx.keeps_rule(
      "only its residents can change a household",
      rules.homes_are_own(before, after, tx),
    )
    proved require kept_homes

    kept_residents = tx.keeps_rule(
      "only a household decides who is in it",
      rules.households_choose_residents(before, after, tx),
    )
    proved require kept_residents

    kept_codes = tx.keeps_rule(
      "a household's code ends when someone leaves it",
      rules.leavers_keep_no_code(before, after),
    )
    proved require kept_codes

    tx.guard_rule(
      "an address is kept only while someone lives there or a helper is owed",
      rules.addresses_are_needed(before, after),
    )

    kept_streets =
      tx.keeps_rule("a household stays on its street", rules.streets_are_fixed(before, after))
    proved require kept_streets

    kept_jobs = tx.keeps_rule(
      "only its household can post, edit or remove a job",
      rules.jobs_are_own(before, after, tx),
    )
    proved require kept_jobs

    tx.guard_rule("a household has only so many jobs to be done", rules.jobs_are_few(before, after))

    kept_quotes =
      tx.keeps_rule("only a helper can set their quotes", rules.quotes_are_own(before, after, tx))
    proved require kept_quotes

    kept_apart = tx.keeps_rule(
      "no helper has a quote for their own household",
      rules.quotes_are_for_others(before, after),
    )
    proved require kept_apart

    kept_details = tx.keeps_rule(
      "a job changes only while it's open, and loses its quotes",
      rules.quotes_match_jobs(before, after, tx),
    )
    proved require kept_details

    kept_terms = tx.keeps_rule(
      "a visit's helper, street, length and fee never change",
      visit_rules.terms_are_fixed(before, after),
    )
    proved require kept_terms

    kept_dates = tx.keeps_rule(
      "a visit moves only before it starts, to the time that's proposed",
      move_rules.moves_are_as_proposed(before, after, tx),
    )
    proved require kept_dates

    kept_consent = tx.keeps_rule(
      "a household is moved only if it says yes, and with its jobs as they were",
      move_rules.moves_are_agreed(before, after, tx),
    )
    proved require kept_consent

    kept_proposals = tx.keeps_rule(
      "only its helper proposes a time for a visit",
      move_rules.proposals_are_the_helpers(before, after, tx),
    )
    proved require kept_proposals

    kept_replies = tx.keeps_rule(
      "only a household answers for itself, and for the time that's proposed",
      move_rules.replies_are_own(before, after, tx),
    )
    proved require kept_replies

    kept_offers = tx.keeps_rule(
      "a visit is one that its helper offered",
      visit_rules.terms_were_offered(before, after),
    )
    proved require kept_offers

    kept_bookings = tx.keeps_rule(
      "a job is booked by its household, in time and as quoted",
      visit_rules.bookings_are_as_quoted(before, after, tx),
    )
    proved require kept_bookings

    kept_removals = tx.keeps_rule(
      "a job is taken off only by its household, in time",
      visit_rules.bookings_are_kept(before, after, tx),
    )
    proved require kept_removals

    tx.guard_rule(
      "households stay in the order that they joined",
      visit_rules.places_are_kept(before, after),
    )

    kept_turns = tx.keeps_rule(
      "only its helper sets the order of a round, before the start",
      visit_rules.turns_are_the_helpers(before, after, tx),
    )
    proved require kept_turns

    kept_shares = tx.keeps_rule(
      "once a visit has started, nobody's share goes up",
      visit_rules.shares_are_fixed(before, after, tx),
    )
    proved require kept_shares

    kept_outcome_times = tx.keeps_rule(
      "only the helper or the household says whether a job was done, in their turn",
      visit_rules.outcomes_are_marked_in_time(before, after, tx),
    )
    proved require kept_outcome_times

    kept_outcomes =
      tx.keeps_rule("the first answer is final", visit_rules.outcomes_are_final(before, after))
    proved require kept_outcomes

    kept_no_shows = tx.keeps_rule(
      "a visit is off once every household has marked its jobs not done",
      visit_rules.no_shows_are_called_off(before, after),
    )
    proved require kept_no_shows

    kept_payments = tx.keeps_rule(
      "only the helper says who has paid",
      visit_rules.payments_are_the_helpers(before, after, tx),
    )
    proved require kept_payments
  }

  // These are checked after every change too, and on all the rows when a new release starts.
  fn invariants(before: State, after: State, edit checks: saved_state.Checks) {
    checks.guard_rule(
      "a household has one share of a fee",
      visit_rules.households_have_one_share(before, after),
    )
    checks.guard_rule(
      "a job is on one visit at a time",
      visit_rules.jobs_are_charged_once(before, after),
    )
    checks.guard_rule(
      "each household on a visit has a job, and no job is listed twice",
      visit_rules.stops_have_distinct_jobs(before, after),
    )
    checks.guard_rule(
      "a helper is never booked in two places at once",
      visit_rules.helpers_are_in_one_place(before, after),
    )

    // A proof can't follow that guard through a start, where `before` is empty.
    if before.visits.size() == 0 { visit_rules.guard_all_visits(after, edit checks) }

    // So a claim may take it that the saved visits have no clash.
    proved require if visit_rules.has_no_clash(before) and checks.have_passed() {
      visit_rules.has_no_clash(after)
    }
  }
}
