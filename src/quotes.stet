// A helper's answers to jobs.
import calls { Seen }
import server/backend { Tx }
import ../share/job_details { JobDetails }
import ./access
import ./state { Quote, State }

// What a helper had in front of them when they quoted: the job, and their quote until then.
pub data Request { job_id: Text, details: JobDetails, quote: Quote? }

const furthest_ahead = 24h * 365

// This replaces any quote that the helper has already given for the job.
// allow(mass-assignment): all of a quote is the helper's to set.
export mutation send(edit db: State, edit tx: Tx, seen: Seen<Request>, quote: Quote) {
  job_id = seen.value.job_id
  check_unchanged(db, tx.user_id, seen)
  check_offer(quote, tx.now)
  db.quotes.put((job_id, tx.user_id), quote)
}

// allow(mass-assignment): the quote that was seen is only compared.
export mutation withdraw(edit db: State, edit tx: Tx, seen: Seen<Request>) {
  check_unchanged(db, tx.user_id, seen)
  db.quotes.remove((seen.value.job_id, tx.user_id))
}

fn check_unchanged(db: State, helper_id: Str, seen: Seen<Request>) {
  job_id = seen.value.job_id
  job = access.job_to_quote(db, helper_id, job_id)
  quote = access.own_quote(db, helper_id, job_id)
  seen.check_unchanged(Request { job_id, details: job.details, quote })
}

fn check_offer(quote: Quote, now: Moment) {
  offer = quote.offer else return
  if not (now < offer.starts <= now + furthest_ahead) {
    fail calls.invalid("Choose a time in the coming year.", field: "offer.starts")
  }

  if offer.length < quote.minutes {
    fail calls.invalid("The visit has to be at least as long as the job.", field: "offer.length")
  }
}

// A quote is for the job as it was described, so it goes when that's changed or removed.
pub fn clear(edit db: State, job_id: Str) {
  for key in db.quotes.all().under(job_id).keys() { db.quotes.remove(key) }
}
