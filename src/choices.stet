// The ways in which a quote could be accepted right now.
import ../share/money { Usd }
import ../share/terms { Terms }
import ./booking { Deal }
import ./fitting
import ./state { Job, Quote, State }
import ./visit { Visit }

// A household that's `adding` a job is already on the visit, so it already has its share.
pub type Way = starting | joining | adding

// `share` is how much of the fee this would add to the household's bill. `households` is how many
// would share the fee, including this one.
pub data Choice { deal: Deal, way: Way, share: Usd, households: Int }

// The visits that the job could join come first, by date, and then the new one that's on offer.
pub fn for_quote(
  db: State,
  now: Moment,
  job_id: Str,
  job: Job,
  helper_id: Str,
  quote: Quote,
) -> List<Choice> {
  spec is_saved = db.jobs.row(job_id) == job and db.quotes.row((job_id, helper_id)) == quote
  claim if is_saved { are_all_on_offer(db, now, job_id, helper_id, result) }
  claim if is_saved { leave_none_out(db, now, job_id, helper_id, result) }

  if job.visit_id is not none { return [] }

  var choices = on_visits(db, now, job_id, job, helper_id, quote)
  choices.sort_by(choice => choice.deal.terms.starts)
  if quote.offer is some(offer)
      and offer.starts > now
      and quote.minutes <= offer.length
      and not db.is_busy(helper_id, offer)
      and not db.is_held(helper_id, offer, now) {
    deal = deal_for(job_id, helper_id, quote, offer, proposed: none)
    choices.push(Choice { deal, way: :starting, share: offer.fee, households: 1 })
  }

  choices
}

pub spec fn are_all_on_offer(
  db: State,
  now: Moment,
  job_id: Str,
  helper_id: Str,
  choices: [Choice],
) -> Bool {
  every choice in choices {
    choice.deal.job_id == job_id
      and choice.deal.helper_id == helper_id
      and fitting.is_on_offer(db, now, choice.deal, choice.share)
  }
}

pub spec fn leave_none_out(
  db: State,
  now: Moment,
  job_id: Str,
  helper_id: Str,
  choices: [Choice],
) -> Bool {
  every deal: Deal {
    every share: Usd {
      if deal.job_id == job_id
          and deal.helper_id == helper_id
          and fitting.is_on_offer(db, now, deal, share) {
        any choice in choices { choice.deal == deal and choice.share == share }
      }
    }
  }
}

fn on_visits(
  db: State,
  now: Moment,
  job_id: Str,
  job: Job,
  helper_id: Str,
  quote: Quote,
) -> List<Choice> {
  spec is_saved = db.jobs.row(job_id) == job
    and db.quotes.row((job_id, helper_id)) == quote
    and job.visit_id is none
  claim if is_saved { are_all_on_offer(db, now, job_id, helper_id, result) }
  claim every id: Text {
    if is_saved and db.visits.row(id) is some(visit) and visit.helper_id == helper_id {
      every deal: Deal {
        every share: Usd {
          if deal.job_id == job_id and fitting.can_join(db, now, visit, deal, share) {
            any choice in result { choice.deal == deal and choice.share == share }
          }
        }
      }
    }
  }

  db.coming_visits(helper_id, now)
    .filter_map(((_, visit)) => on_visit(visit, now, job_id, job, quote))
}

fn deal_for(job_id: Str, helper_id: Str, quote: Quote, terms: Terms, proposed: Moment?) -> Deal {
  Deal { job_id, helper_id, price: quote.price, minutes: quote.minutes, terms, proposed }
}

// Returns none unless the job could join the visit. `quote` is from the visit's helper.
fn on_visit(visit: Visit, now: Moment, job_id: Str, job: Job, quote: Quote) -> Choice? {
  // The page says "no extra call-out fee" only to a household that already has a share.
  claim if result is some(choice) {
    (choice.way is :adding) == any stop in visit.stops { stop.household_id == job.household_id }
  }

  if visit.street_id != job.street_id or not visit.has_room(now, quote.minutes) { return none }

  deal = deal_for(job_id, visit.helper_id, quote, visit.terms, visit.proposal(now)?.starts)
  share = visit.extra_share(job.household_id)
  if visit.place_of(job.household_id) is none {
    Choice { deal, way: :joining, share, households: visit.stops.size + 1 }
  } else {
    Choice { deal, way: :adding, share, households: visit.stops.size }
  }
}

// The open jobs on the visit's street that its helper has quoted for, and that fit the time left.
pub fn for_visit(db: State, now: Moment, visit: Visit) -> List<(Job, Choice)> {
  claim every (job, choice) in result {
    db.jobs.row(choice.deal.job_id) == job
      and fitting.can_join(db, now, visit, choice.deal, choice.share)
  }

  claim every deal: Deal {
    every share: Usd {
      if fitting.can_join(db, now, visit, deal, share) {
        any (_, choice) in result { choice.deal == deal and choice.share == share }
      }
    }
  }

  db.open_jobs_on(visit.street_id).filter_map(((job_id, job)) => {
    quote = try db.quotes.get((job_id, visit.helper_id))
    some((job, try on_visit(visit, now, job_id, job, quote)))
  })
}
