// Accepting a quote, which puts a job on a visit.
import calls { Seen }
import server/backend { Tx }
import ../share/money { Price, Usd }
import ../share/terms { Minutes, Terms }
import ./access
import ./fitting
import ./news
import ./state { Job, Quote, State }
import ./updates
import ./visit { Booking, Visit }
import ./visit_rules

// What a resident agrees to. It names the visit by its terms, since that may not exist yet. So if
// two neighbors accept the same offer together, the first creates the visit and the second joins
// it. `proposed` is the start that they were shown its helper wants to move it to.
pub data Deal {
  job_id: Text,
  helper_id: Text,
  price: Price,
  minutes: Minutes,
  terms: Terms,
  proposed: Moment? = none,
}

// `share` is how much of the fee the resident was shown that this would add to their bill. It may
// add less, but never more. Returns the visit's id.
export mutation accept(edit db: State, edit tx: Tx, seen: Seen<Deal>, share: Usd) -> Text {
  // It works only for a deal that's on offer, and the share on offer is what it adds to the bill.
  claim if succeeds {
    added_share(old db, db, result, seen.value) is some(added)
      and added <= share
      and fitting.is_on_offer(old db, old tx.now, seen.value, added)
  }

  // A resident who accepts what's on offer for their job is never refused, and is billed that
  // share.
  claim if visit_rules.has_no_clash(old db)
      and is_own(old db, old tx.user_id, seen.value)
      and fitting.is_on_offer(old db, old tx.now, seen.value, share) {
    succeeds and added_share(old db, db, result, seen.value) == share
  }

  deal = seen.value
  job = access.own_open_job(db, tx.user_id, deal.job_id)
  quote = db.quotes.get((deal.job_id, deal.helper_id))
    else fail calls.invalid("That quote has been withdrawn.")
  seen.check_unchanged(Deal { ..deal, price: quote.price, minutes: quote.minutes })

  existing = db.find_visit(deal.helper_id, job.street_id, deal.terms)
  if deal.terms.starts <= tx.now or (existing is some((_, found)) and found.has_begun(tx.now)) {
    fail calls.invalid("It's too late to book that visit.")
  }

  was = existing?.1 else new_visit(db, tx.now, deal, quote, job.street_id)
  seen.check_unchanged(Deal { ..deal, proposed: was.proposal(tx.now)?.starts })
  if was.extra_share(job.household_id) > share {
    fail calls.invalid("That visit has changed, so your share has gone up. Have another look.")
  }

  booking = Booking {
    job_id: deal.job_id,
    title: job.details.title,
    price: quote.price,
    minutes: quote.minutes,
  }

  var visit = copy was
  if not visit.add(job.household_id, booking) {
    left = visit.minutes_left().with_noun("minute", "minutes")
    fail calls.invalid("That visit now has {left} left, and your job needs {quote.minutes}.")
  }

  id = existing?.0 else tx.new_id()
  if existing is none { db.visits.insert(id, visit) } else { db.visits.put(id, visit) }
  db.jobs.put(deal.job_id, Job { ..job, visit_id: id })
  told = news.of_visit(db, tx.now, id, was, visit)
  updates.deliver(edit db, edit tx, told)
  id
}

fn new_visit(db: State, now: Moment, deal: Deal, quote: Quote, street_id: Str) -> Visit {
  if quote.offer != deal.terms { fail calls.invalid("That visit is no longer on offer.") }
  if db.is_busy(deal.helper_id, deal.terms) {
    fail calls.invalid("That helper now has another visit at that time.")
  }

  if db.is_held(deal.helper_id, deal.terms, now) {
    fail calls.invalid("That helper is holding that time for another visit.")
  }

  Visit { helper_id: deal.helper_id, street_id, terms: deal.terms }
}

spec fn is_own(db: State, user_id: Str, deal: Deal) -> Bool {
  job = db.jobs.row(deal.job_id) else return false
  db.residents.row(user_id) == job.household_id and db.households.row(job.household_id) is not none
}

// How much more of the fee the household owes than it did before, if its job is now booked on this
// visit and that's the deal's.
spec fn added_share(before: State, db: State, visit_id: Str, deal: Deal) -> Usd? {
  job = try db.jobs.row(deal.job_id)
  visit = try db.visits.row(visit_id)
  if job.visit_id != visit_id or visit.helper_id != deal.helper_id or visit.terms != deal.terms {
    return none
  }

  owed = visit.shares()[try visit.place_of(job.household_id)]
  was = before.visits.row(visit_id) else return owed
  place = was.place_of(job.household_id) else return owed
  owed - was.shares()[place]
}
