// The open jobs, as a helper finds them.
import server/backend { Now, User }
import ../share/job_details { JobDetails, Kind }
import ../share/terms { Terms }
import ../share/words { Search }
import ./access
import ./choices
import ./searching { Finder }
import ./state { Job, Quote, State }
import ./streets { Place }

// `quote` is the helper's own. It needs a date if there's no visit on which it could be accepted.
pub data OpenJob {
  key id: Text,
  details: JobDetails,
  posted: Moment,
  quote: Quote?,
  needs_date: Bool = false,
}

// Time that's still free on one of the helper's visits.
pub data Gap { key visit_id: Text, starts: Moment, minutes: Int }

pub data StreetJobs { key id: Text, place: Place, gaps: List<Gap> = [], jobs: List<OpenJob> = [] }

// `left_out` counts the jobs that matched, but were too many to send.
pub data Board { streets: List<StreetJobs>, left_out: Int }

// `usual_offer` is a visit that the helper has offered for another job on the street. If they offer
// the same one again, the two households can share it.
pub data Listing { job: OpenJob, place: Place, gaps: List<Gap>, usual_offer: Terms? }

const most_streets = 30

fn shown(db: State, user: User, now: Moment, id: Str, job: Job) -> OpenJob {
  quote = access.own_quote(db, user.id, id)
  needs_date = quote is some(sent) and choices.for_quote(db, now, id, job, user.id, sent).is_empty()
  OpenJob { id, details: job.details, posted: job.posted, quote, needs_date }
}

export query listing(user: User, db: State, now: Now, id: Text) -> Listing {
  job = access.job_to_quote(db, user.id, id)
  nearby = db.open_jobs_on(job.street_id)
  offers = nearby.filter_map(((other_id, _)) => access.own_quote(db, user.id, other_id)?.offer)
  Listing {
    job: shown(db, user, now, id, job),
    place: streets.place_of(db, job.street_id),
    gaps: gaps_on(db, user, now, job.street_id),
    usual_offer: offers.filter(offer => offer.starts > now).min_by(offer => offer.starts),
  }
}

export query search(user: User, db: State, now: Now, words: Search, kind: Kind?) -> Board {
  var finder = Finder(words), by_street = Map<Text, StreetJobs>()
  for (id, job) in access.jobs_to_quote(db, user.id).reversed() {
    if kind is not none and kind != job.details.kind { continue }

    place = streets.place_of(db, job.street_id)
    text = "{job.details.title} {job.details.description} {place.name}, {place.town}"
    if not finder.finds(text, place) { continue }

    if not by_street.has(job.street_id) {
      gaps = gaps_on(db, user, now, job.street_id)
      by_street[job.street_id] = StreetJobs { id: job.street_id, place, gaps }
    }

    by_street[job.street_id].jobs.push(shown(db, user, now, id, job))
  }

  best_streets(by_street.values(), most_streets)
}

fn gaps_on(db: State, user: User, now: Moment, street_id: Str) -> List<Gap> {
  db.coming_visits(user.id, now)
    .filter(((_, visit)) => visit.street_id == street_id and visit.has_room(now, 1))
    .map(((visit_id, visit)) => Gap {
      visit_id,
      starts: visit.terms.starts,
      minutes: visit.minutes_left(),
    })
}

// The best is one that the helper is going to anyway, and then the one with the most jobs.
fn best_streets(take found: List<StreetJobs>, limit: Size) -> Board {
  found.sort_by(street => (street.gaps.is_empty(), -street.jobs.size))
  left_out = found[min(limit, found.size)..].sum(street => street.jobs.size)
  found.truncate(limit)
  Board { streets: found, left_out }
}
