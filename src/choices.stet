// The ways in which a quote could be accepted right now.
import ../share/money { Usd }
import ../share/terms { Terms }
import ./booking { Deal }
import ./state { Job, Quote, State }
import ./visit { Visit }

// A household that's `adding` a job is already on the visit, so it already has its share.
pub type Way = starting | joining | adding

// `households` is how many would share the fee, including this one.
pub data Choice { deal: Deal, way: Way, share: Usd, households: Int }

// The visits that the job could join come first, by date, and then the new one that's on offer.
pub fn for_quote(
  db: State,
  now: Moment,
  job_id: Str,
  job: Job,
  helper_id: Str,
  quote: Quote,
) -> List<Choice> {
  var choices = List<Choice>()
  if job.visit_id is not none { return choices }

  for (_, visit) in db.visits_by(helper_id) {
    if on_visit(visit, now, job_id, job, quote) is some(choice) { choices.push(choice) }
  }

  choices.sort_by(choice => choice.deal.terms.starts)
  if quote.offer is some(offer) and offer.starts > now and not db.is_busy(helper_id, offer) {
    deal = deal_for(job_id, helper_id, quote, offer)
    choices.push(Choice { deal, way: :starting, share: offer.fee, households: 1 })
  }

  choices
}

fn deal_for(job_id: Str, helper_id: Str, quote: Quote, terms: Terms) -> Deal {
  Deal { job_id, helper_id, price: quote.price, minutes: quote.minutes, terms }
}

// Returns none unless the job could join the visit. `quote` is from the visit's helper.
fn on_visit(visit: Visit, now: Moment, job_id: Str, job: Job, quote: Quote) -> Choice? {
  if visit.street_id != job.street_id or not visit.has_room(now, quote.minutes) { return none }

  deal = deal_for(job_id, visit.helper_id, quote, visit.terms)
  share = visit.share_after_joining(job.household_id)
  if visit.place_of(job.household_id) is none {
    Choice { deal, way: :joining, share, households: visit.stops.size + 1 }
  } else {
    Choice { deal, way: :adding, share, households: visit.stops.size }
  }
}

// The open jobs on the visit's street that its helper has quoted for, and that fit the time left.
pub fn for_visit(db: State, now: Moment, visit: Visit) -> List<(Job, Choice)> {
  db.open_jobs_on(visit.street_id).filter_map(((job_id, job)) => {
    quote = try db.quotes.get((job_id, visit.helper_id))
    some((job, try on_visit(visit, now, job_id, job, quote)))
  })
}
