// A helper's quotes for jobs, and the visits that those offer.
import calls { Seen }
import server/backend { Tx }
import ../share/job_details { JobDetails }
import ../share/terms { Terms }
import ./access
import ./availability
import ./news
import ./state { Job, Quote, State }
import ./update_kinds { UpdateKind }
import ./updates

// What a helper had in front of them when they quoted: the job, and their quote until then.
pub data Request { job_id: Text, details: JobDetails, quote: Quote? }

// This replaces any quote that the helper has already given for the job.
// allow(mass-assignment): all of a quote is the helper's to set.
export mutation send(edit db: State, edit tx: Tx, seen: Seen<Request>, quote: Quote) {
  job = job_as_seen(db, tx.user_id, seen)
  check_offer(db, tx.now, tx.user_id, job.street_id, quote)

  key: (Text, Text) = (seen.value.job_id, tx.user_id)
  has_quoted = db.quotes.has(key) or db.withdrawn.has(key)
  kind: UpdateKind = if has_quoted { :revised_quote } else { :first_quote }
  db.quotes.put(key, quote)
  told = news.of_quote(db, tx.now, seen.value.job_id, job, tx.user_id, quote, kind)
  updates.deliver(edit db, edit tx, told)
}

// allow(mass-assignment): the quote that was seen is only compared.
export mutation withdraw(edit db: State, edit tx: Tx, seen: Seen<Request>) {
  _ = job_as_seen(db, tx.user_id, seen)
  take_back(edit db, tx.now, (seen.value.job_id, tx.user_id))
}

// The helper's next quote for the job then doesn't count as their first.
pub fn take_back(edit db: State, now: Moment, key: (Text, Text)) {
  if db.quotes.has(key) { db.withdrawn.put(key, now) }
  db.quotes.remove(key)
}

fn job_as_seen(db: State, helper_id: Str, seen: Seen<Request>) -> Job {
  job_id = seen.value.job_id
  job = access.job_to_quote(db, helper_id, job_id)
  quote = access.own_quote(db, helper_id, job_id)
  seen.check_unchanged(Request { job_id, details: job.details, quote })
  job
}

fn check_offer(db: State, now: Moment, helper_id: Str, street_id: Str, quote: Quote) {
  offer = quote.offer else return
  availability.check_in_coming_year(offer.starts, now, field: "offer.starts")
  if offer.length < quote.minutes {
    fail calls.invalid("The visit has to be at least as long as the job.", field: "offer.length")
  }

  // A helper may go on offering a visit that a neighbor has since booked.
  if db.find_visit(helper_id, street_id, offer) is none {
    availability.check_free(db, now, helper_id, offer, field: "offer.starts")
  }
}

// A quote is for the job as it was described, so it goes when that's changed or removed.
pub fn clear(edit db: State, job_id: Str) {
  _ = db.quotes.remove_range(:under(job_id))
  _ = db.withdrawn.remove_range(:under(job_id))
}

// A helper can't quote for their own household, so those quotes go when they move in.
pub fn withdraw_for_home(edit db: State, now: Moment, helper_id: Str, household_id: Str) {
  claim every key: (Text, Text) {
    is_for_home = key.1 == helper_id and db.jobs.row(key.0)?.household_id == household_id
    db.quotes.row(key) == if is_for_home { none } else { (old db).quotes.row(key) }
  }

  keys = db.quotes
    .all_with_key(it => it.helper, helper_id)
    .keys()
    .filter(key => db.jobs.get(key.0)?.household_id == household_id)
  for done, key in keys {
    invariant every other: (Text, Text) {
      db.quotes.row(other)
        == if keys[..done].has(other) { none } else { (old db).quotes.row(other) }
    }

    take_back(edit db, now, key)
  }
}

// Without this, a resident could book the very time that the helper has just called off, or left.
pub fn stop_offering(edit db: State, helper_id: Str, terms: Terms) {
  claim only_ends_offers(old db, db, helper_id, terms)

  spec start = db
  for (key, quote) in db.quotes.all_with_key(it => it.helper, helper_id).to_list() {
    invariant only_ends_offers(start, db, helper_id, terms)

    if quote.offer is some(offer) and offer.overlaps(terms) {
      db.quotes.put((key.0, helper_id), Quote { ..quote, offer: none })
    }
  }
}

pub spec fn only_ends_offers(start: State, db: State, helper_id: Str, terms: Terms) -> Bool {
  every key: (Text, Text) {
    db.quotes.row(key) == start.quotes.row(key)
      or (key.1 == helper_id
        and start.quotes.row(key) is some(quote)
        and quote.offer is some(offer)
        and offer.overlaps(terms)
        and db.quotes.row(key) == Quote { ..quote, offer: none })
  }
}
