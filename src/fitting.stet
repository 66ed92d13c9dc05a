// When a quote can be accepted, and what share that adds to the bill. This is only for claims. Both
// the code that shows the choices (choices.stet) and the code that accepts one (booking.stet) are
// proved to follow it, so a job is shown as fitting exactly when accepting it would work. It
// doesn't call their helpers for what fits, or one slip would change all three.
import ../share/money { Usd }
import ../share/terms { Terms }
import ./booking { Deal }
import ./state { Job, State }
import ./visit { Visit }

pub spec fn is_on_offer(db: State, now: Moment, deal: Deal, share: Usd) -> Bool {
  can_start(db, now, deal, share) or any id: Text {
    db.visits.row(id) is some(visit) and can_join(db, now, visit, deal, share)
  }
}

// Whether the job fits a visit that someone has already arranged.
pub spec fn can_join(db: State, now: Moment, visit: Visit, deal: Deal, share: Usd) -> Bool {
  job = db.jobs.row(deal.job_id) else return false
  taken = visit.stops.sum(stop => stop.bookings.sum(booked => booked.minutes))
  has_share = visit.place_of(job.household_id) is not none
  is_still_open(db, now, job, deal)
    and visit.helper_id == deal.helper_id
    and visit.street_id == job.street_id
    and visit.terms == deal.terms
    and deal.proposed == open_proposal(visit, now)
    and not visit.stops.is_empty()
    and is_all_planned(visit)
    and taken + deal.minutes <= deal.terms.length
    and share == if has_share { 0.00 } else { visit.next_share() }
}

// Whether it can start the visit that its quote offers.
pub spec fn can_start(db: State, now: Moment, deal: Deal, share: Usd) -> Bool {
  job = db.jobs.row(deal.job_id) else return false
  is_still_open(db, now, job, deal)
    and db.quotes.row((deal.job_id, deal.helper_id))?.offer == deal.terms
    and deal.proposed is none
    and is_free(db, deal.helper_id, deal.terms)
    and is_not_held(db, now, deal.helper_id, deal.terms)
    and deal.minutes <= deal.terms.length
    and share == deal.terms.fee
}

pub spec fn is_free(db: State, helper_id: Str, terms: Terms) -> Bool {
  every id: Text {
    if db.visits.row(id) is some(visit) and visit.helper_id == helper_id {
      visit.stops.is_empty() or not visit.terms.overlaps(terms)
    }
  }
}

spec fn is_not_held(db: State, now: Moment, helper_id: Str, terms: Terms) -> Bool {
  every id: Text {
    if db.visits.row(id) is some(visit)
        and visit.helper_id == helper_id
        and open_proposal(visit, now) is some(starts) {
      not Terms { ..visit.terms, starts }.overlaps(terms)
    }
  }
}

// A proposal ends when its visit is off, or either start arrives.
pub spec fn open_proposal(visit: Visit, now: Moment) -> Moment? {
  starts = try visit.proposed
  is_in_time = now < starts and now < visit.terms.starts and is_all_planned(visit)
  if is_in_time and not visit.stops.is_empty() { starts } else { none }
}

spec fn is_still_open(db: State, now: Moment, job: Job, deal: Deal) -> Bool {
  quote = db.quotes.row((deal.job_id, deal.helper_id)) else return false
  job.visit_id is none
    and quote.price == deal.price
    and quote.minutes == deal.minutes
    and now < deal.terms.starts
}

// This holds of any visit that hasn't started, unless the clock has been put back.
spec fn is_all_planned(visit: Visit) -> Bool {
  every stop in visit.stops {
    not stop.is_paid and every booked in stop.bookings { booked.outcome is :planned }
  }
}
