// The rules that every change to a visit has to follow. `State.rules` names and applies them. That
// a visit never runs over its length is part of its type.
import server/saved_state { Tx }
import ./move_rules
import ./roles { Role }
import ./rules { lives_in }
import ./state { State }
import ./visit { Booking, Stop, Visit }

// move_rules.stet says when its start may change.
pub fn terms_are_fixed(before: State, after: State) -> Bool {
  after.visits.all_changes(before.visits, (_, old_row, new_row) => {
    earlier = old_row else return true
    new_row is some(visit)
      and visit.helper_id == earlier.helper_id
      and visit.street_id == earlier.street_id
      and visit.terms.length == earlier.terms.length
      and visit.terms.fee == earlier.terms.fee
  })
}

pub fn terms_were_offered(before: State, after: State) -> Bool {
  after.visits.all_changes(before.visits, (_, old_row, new_row) => {
    visit = new_row else return true
    old_row is not none or visit.stops.any(stop => stop.bookings.any(booking => {
      before.quotes.get((booking.job_id, visit.helper_id))?.offer == visit.terms
    }))
  })
}

pub fn bookings_are_as_quoted(before: State, after: State, tx: Tx) -> Bool {
  after.visits.all_changes(before.visits, (_, old_row, new_row) => {
    visit = new_row else return true
    visit.stops.all(stop => stop.bookings.all(booking => {
      (old_row is some(earlier) and has_booking(earlier, stop.household_id, booking))
        or (tx.now < visit.terms.starts
          and lives_in(before, tx.user_id, stop.household_id)
          and was_quoted(before, visit, stop.household_id, booking))
    }))
  })
}

// Until the start, a job may be taken off by its household, or by staff once its residents are all
// disabled. The whole visit may be called off by its helper, in time by staff once the helper is
// disabled, or as a no-show. A helper who moves it leaves behind those who haven't said yes.
pub fn bookings_are_kept(before: State, after: State, tx: Tx) -> Bool {
  after.visits.all_changes(before.visits, (_, old_row, new_row) => {
    (some(earlier), some(visit)) = (old_row, new_row) else return true
    is_staff_in_time = tx.role >= Role.staff.rank()
      and tx.now < visit.terms.starts
      and rules.is_disabled(tx.members, visit.helper_id)
    if visit.stops.is_empty()
        and (tx.user_id == visit.helper_id
          or is_staff_in_time
          or has_last_word(before, tx, earlier)) {
      return true
    }

    earlier.stops.all(stop => {
      (tx.now < visit.terms.starts
          and (lives_in(before, tx.user_id, stop.household_id)
            or rules.may_retire(before, tx, stop.household_id)))
        or (tx.user_id == visit.helper_id
          and move_rules.has_moved(earlier, visit)
          and stop.reply != :yes)
        or stop.bookings.all(booking => has_booking(visit, stop.household_id, booking))
    })
  })
}

// Whether the visit is over, and lacks only the user's marking one job to be a no-show.
fn has_last_word(db: State, tx: Tx, visit: Visit) -> Bool {
  tx.now >= visit.terms.ends() and visit.stops.any(ours => {
    lives_in(db, tx.user_id, ours.household_id)
      and ours.bookings.any(
        last => last.outcome is :planned and are_others_denied(visit, last.job_id)
      )
  })
}

fn are_others_denied(visit: Visit, job_id: Str) -> Bool {
  visit.stops.all(stop => stop.bookings.all(other => other.job_id == job_id or is_denied(other)))
}

pub fn has_booking(visit: Visit, household_id: Str, booking: Booking) -> Bool {
  visit.stops.any(
    stop => stop.household_id == household_id and stop.bookings.any(agreed => {
      agreed.job_id == booking.job_id
        and agreed.price == booking.price
        and agreed.minutes == booking.minutes
    })
  )
}

// Whether the visit has each of that stop's jobs, as it was agreed.
pub spec fn is_all_on(visit: Visit, stop: Stop) -> Bool {
  every booking in stop.bookings { has_booking(visit, stop.household_id, booking) }
}

fn was_quoted(db: State, visit: Visit, household_id: Str, booking: Booking) -> Bool {
  job = db.jobs.get(booking.job_id) else return false
  quote = db.quotes.get((booking.job_id, visit.helper_id)) else return false
  job.household_id == household_id
    and job.street_id == visit.street_id
    and quote.price == booking.price
    and quote.minutes == booking.minutes
}

// The order decides who pays the odd cents, so those who stay keep it, and newcomers go after them.
pub fn places_are_kept(before: State, after: State) -> Bool {
  after.visits.all_changes(before.visits, (_, old_row, new_row) => {
    (some(earlier), some(visit)) = (old_row, new_row) else return true
    ids = visit.stops.map(stop => stop.household_id)
    stayed = earlier.stops.map(stop => stop.household_id).filter(id => ids.has(id))
    ids[..stayed.size] == stayed
  })
}

// Unless the helper sets an order in time, those who stay keep their turns, and a newcomer has
// none.
pub fn turns_are_the_helpers(before: State, after: State, tx: Tx) -> Bool {
  after.visits.all_changes(before.visits, (_, old_row, new_row) => {
    (some(earlier), some(visit)) = (old_row, new_row) else return true
    (tx.user_id == earlier.helper_id and not earlier.has_begun(tx.now)) or visit.stops.all(stop => {
      has_turn(earlier, stop) or (stop.turn is none and earlier.place_of(stop.household_id) is none)
    })
  })
}

pub fn has_turn(visit: Visit, stop: Stop) -> Bool {
  visit.stops.any(other => other.turn == stop.turn and other.household_id == stop.household_id)
}

// From the start, each household's share stays as it is, unless the whole visit is called off.
pub fn shares_are_fixed(before: State, after: State, tx: Tx) -> Bool {
  after.visits.all_changes(before.visits, (_, old_row, new_row) => {
    (some(earlier), some(visit)) = (old_row, new_row) else return true
    if tx.now < earlier.terms.starts or visit.stops.is_empty() { return true }
    visit.stops.map(stop => stop.household_id) == earlier.stops.map(stop => stop.household_id)
      and visit.shares() == earlier.shares()
  })
}

// The helper may say whether a job was done once the visit starts, and its household once it's
// over. Neither can pass an outcome off as the other's.
pub fn outcomes_are_marked_in_time(before: State, after: State, tx: Tx) -> Bool {
  after.visits.all_changes(before.visits, (_, old_row, new_row) => {
    visit = new_row else return true
    visit.stops.all(stop => stop.bookings.all(booking => {
      booking.outcome is :planned
        or (old_row is some(earlier) and has_outcome(earlier, booking))
        or if tx.user_id == visit.helper_id {
          tx.now >= visit.terms.starts and not booking.is_marked_by_household
        } else {
          tx.now >= visit.terms.ends()
            and lives_in(before, tx.user_id, stop.household_id)
            and booking.is_marked_by_household
        }
    }))
  })
}

// Calling a visit off drops the jobs that weren't done along with the rest.
pub fn outcomes_are_final(before: State, after: State) -> Bool {
  after.visits.all_changes(before.visits, (_, old_row, new_row) => {
    (some(earlier), some(visit)) = (old_row, new_row) else return true
    earlier.stops.all(stop => stop.bookings.all(booking => {
      booking.outcome is :planned
        or has_outcome(visit, booking)
        or (booking.outcome is :not_done and visit.stops.is_empty())
    }))
  })
}

fn has_outcome(visit: Visit, booking: Booking) -> Bool {
  visit.stops.any(stop => stop.bookings.any(other => {
    other.job_id == booking.job_id
      and other.outcome == booking.outcome
      and other.is_marked_by_household == booking.is_marked_by_household
  }))
}

// If a visit is still on after an outcome, then something has to suggest that the helper may have
// come.
pub fn no_shows_are_called_off(before: State, after: State) -> Bool {
  after.visits.all_changes(before.visits, (_, old_row, new_row) => {
    (some(earlier), some(visit)) = (old_row, new_row) else return true
    has_no_new_outcome = visit.stops.all(stop => stop.bookings.all(booking => {
      booking.outcome is :planned or has_outcome(earlier, booking)
    }))

    has_no_new_outcome
      or visit.stops.any(
        stop => stop.is_paid or stop.bookings.any(booking => not is_denied(booking))
      )
  })
}

fn is_denied(booking: Booking) -> Bool {
  booking.outcome is :not_done and booking.is_marked_by_household
}

// A bill is marked paid only once all its jobs have an outcome, and then can't drop off the visit.
pub fn payments_are_the_helpers(before: State, after: State, tx: Tx) -> Bool {
  after.visits.all_changes(before.visits, (_, old_row, new_row) => {
    visit = new_row else return false
    is_helper = visit.helper_id == tx.user_id
    may_mark = visit.stops.all(stop => {
      not stop.is_paid
        or (old_row is some(earlier) and has_bill(earlier, stop.household_id, is_paid: true))
        or (is_helper and stop.bookings.all(booking => booking.outcome is :done | :not_done))
    })

    earlier = old_row else return may_mark
    may_mark and earlier.stops.all(stop => {
      not stop.is_paid
        or has_bill(visit, stop.household_id, is_paid: true)
        or (is_helper and has_bill(visit, stop.household_id, is_paid: false))
    })
  })
}

fn has_bill(visit: Visit, household_id: Str, is_paid: Bool) -> Bool {
  visit.stops.any(stop => stop.household_id == household_id and stop.is_paid == is_paid)
}

// ## Invariants

pub fn households_have_one_share(before: State, after: State) -> Bool {
  after.visits.all_new_values(
    before.visits,
    visit => visit.stops.map(stop => stop.household_id),
    ids => Set.of(ids).size == ids.size,
  )
}

// The rules above find a household by its jobs, and a job by its id. So they would miss a household
// that was billed a share for no job, or a second outcome on a second copy of a job.
pub fn stops_have_distinct_jobs(before: State, after: State) -> Bool {
  after.visits.all_changes(before.visits, (_, _, new_row) => {
    visit = new_row else return true
    ids = visit.bookings().map(booking => booking.job_id)
    Set.of(ids).size == ids.size and visit.stops.all(stop => not stop.bookings.is_empty())
  })
}

// A job names one visit. That one charges for it once, and no other does at all.
pub fn jobs_are_charged_once(before: State, after: State) -> Bool {
  visits_agree = after.visits.all_changes(before.visits, (id, _, _) => {
    charged = charged_jobs(after, id)
    Set.of(charged).size == charged.size
      and charged.all(job_id => after.jobs.get(job_id)?.visit_id == id)
      and charged_jobs(before, id)
        .all(job_id => charged.has(job_id) or after.jobs.get(job_id)?.visit_id != id)
  })

  jobs_agree = after.jobs.all_changes(before.jobs, (id, old_row, new_row) => {
    [old_row?.visit_id, new_row?.visit_id].all(named => {
      visit_id = named else return true
      charged_jobs(after, visit_id).has(id) == (new_row?.visit_id == visit_id)
    })
  })

  visits_agree and jobs_agree
}

fn charged_jobs(db: State, visit_id: Str) -> List<Text> {
  visit = db.visits.get(visit_id) else return []
  bookings = visit.stops.flat_map(stop => stop.bookings)
  bookings.filter(booking => booking.outcome != :not_done).map(booking => booking.job_id)
}

pub fn helpers_are_in_one_place(before: State, after: State) -> Bool {
  after.visits.all_changes(before.visits, (id, _, new_row) => {
    visit = new_row else return true
    is_clear(after, id, visit)
  })
}

pub fn guard_all_visits(db: State, edit checks: saved_state.Checks) {
  claim if checks.have_passed() { has_no_clash(db) }

  checks.guard_rule("no saved visits clash", all_are_clear(db))
}

fn all_are_clear(db: State) -> Bool {
  claim if result { has_no_clash(db) }

  for (id, visit) in db.visits.all().to_list() {
    if not is_clear(db, id, visit) { return false }
  }

  true
}

fn is_clear(db: State, id: Str, visit: Visit) -> Bool {
  claim if result {
    every other_id: Text {
      if other_id != id and db.visits.row(other_id) is some(other) {
        not clash(visit, other) and not clash(other, visit)
      }
    }
  }

  visit.stops.is_empty()
    or db.visits_around(visit.helper_id, visit.terms)
      .all(((other_id, other)) => other_id == id or not other.terms.overlaps(visit.terms))
}

// What `helpers_are_in_one_place` keeps true of all the visits, by looking at those that changed.
pub spec fn has_no_clash(db: State) -> Bool {
  every id: Text {
    every other_id: Text {
      if id != other_id
          and db.visits.row(id) is some(visit)
          and db.visits.row(other_id) is some(other) {
        not clash(visit, other)
      }
    }
  }
}

spec fn clash(visit: Visit, other: Visit) -> Bool {
  visit.helper_id == other.helper_id
    and not visit.stops.is_empty()
    and not other.stops.is_empty()
    and visit.terms.overlaps(other.terms)
}

pub proof fn a_new_server_has_no_clash() { claim has_no_clash(State {}) }
