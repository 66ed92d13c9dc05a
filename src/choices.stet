// The ways in which a quote could be accepted right now.
import ../share/money { Usd }
import ../share/terms { Terms }
import ./booking { Deal }
import ./state { Job, Quote, State }
import ./visit { Visit }

// A household that's `adding` a job is already on the visit, so it already has its share.
pub type Way = starting | joining | adding

// `households` is how many would share the fee, including this one.
pub data Choice { deal: Deal, way: Way, share: Usd, households: Int }

// The visits that the job could join come first, by date, and then the new one that's on offer.
pub fn for_quote(
  db: State,
  now: Moment,
  job_id: Str,
  job: Job,
  helper_id: Str,
  quote: Quote,
) -> List<Choice> {
  var choices = List<Choice>()
  if job.visit_id is not none { return choices }

  for (_, visit) in db.visits_by(helper_id) {
    if fits(visit, now, job, quote) {
      choices.push(on_visit(visit, job, deal_for(job_id, helper_id, quote, visit.terms)))
    }
  }

  choices.sort_by(choice => choice.deal.terms.starts)
  if quote.offer is some(offer) and offer.starts > now and not db.is_busy(helper_id, offer) {
    deal = deal_for(job_id, helper_id, quote, offer)
    choices.push(Choice { deal, way: :starting, share: offer.fee, households: 1 })
  }

  choices
}

// `quote` has to be from the visit's helper.
pub fn fits(visit: Visit, now: Moment, job: Job, quote: Quote) -> Bool {
  visit.street_id == job.street_id
    and visit.stage(now) is :upcoming
    and quote.minutes <= visit.minutes_left()
}

fn deal_for(job_id: Str, helper_id: Str, quote: Quote, terms: Terms) -> Deal {
  Deal { job_id, helper_id, price: quote.price, minutes: quote.minutes, terms }
}

fn on_visit(visit: Visit, job: Job, take deal: Deal) -> Choice {
  share = visit.share_after_joining(job.household_id)
  if visit.place_of(job.household_id) is none {
    Choice { deal, way: :joining, share, households: visit.stops.size + 1 }
  } else {
    Choice { deal, way: :adding, share, households: visit.stops.size }
  }
}
