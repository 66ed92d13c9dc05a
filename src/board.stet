// The open jobs, as a helper finds them.
import text_search
import server/backend { Now, User }
import ../share/job_details { JobDetails, Kind }
import ../share/terms { Terms }
import ./access
import ./state { Job, Quote, State }
import ./streets { Place }

// `quote` is the helper's own.
pub data OpenJob { key id: Text, details: JobDetails, posted: Moment, quote: Quote? }
pub data StreetJobs { key id: Text, place: Place, jobs: List<OpenJob> = [] }

// `left_out` counts the jobs that matched, but were too many to send.
pub data Board { streets: List<StreetJobs>, left_out: Int }

// `usual_offer` is a visit that the helper has offered for another job on the street. If they offer
// the same one again, the two households can share it.
pub data Listing { job: OpenJob, place: Place, usual_offer: Terms? }

const most_streets = 30

fn shown(db: State, user: User, id: Str, job: Job) -> OpenJob {
  OpenJob { id, details: job.details, posted: job.posted, quote: access.own_quote(db, user.id, id) }
}

export query listing(user: User, db: State, now: Now, id: Text) -> Listing {
  job = access.job_to_quote(db, user.id, id)
  nearby =
    access.jobs_to_quote(db, user.id).filter(((_, other)) => other.street_id == job.street_id)
  offers = nearby.filter_map(((other_id, _)) => access.own_quote(db, user.id, other_id)?.offer)
  Listing {
    job: shown(db, user, id, job),
    place: streets.place_of(db, job.street_id),
    usual_offer: offers.filter(offer => offer.starts > now).min_by(offer => offer.starts),
  }
}

export query search(user: User, db: State, words: Text, kind: Kind?) -> Board {
  var by_street = Map<Text, StreetJobs>()
  for (id, job) in access.jobs_to_quote(db, user.id).reversed() {
    place = streets.place_of(db, job.street_id)
    if not matches(job, place, words, kind) { continue }

    edit street = by_street.get_or_insert(job.street_id, StreetJobs { id: job.street_id, place })
    street.jobs.push(shown(db, user, id, job))
  }

  best_streets(by_street.values(), most_streets)
}

fn matches(job: Job, place: Place, words: Str, kind: Kind?) -> Bool {
  text = "{job.details.title} {job.details.description} {place.name}, {place.town}"
  (kind is none or kind == job.details.kind)
    and words.split(' ').list().all(word => text_search.contains(text, word))
}

// A street with more jobs makes for a better trip.
fn best_streets(take found: List<StreetJobs>, limit: Size) -> Board {
  found.sort_by(street => -street.jobs.size)
  left_out = found[min(limit, found.size)..].sum(street => street.jobs.size)
  found.truncate(limit)
  Board { streets: found, left_out }
}
