// The times that a helper may offer for a visit, or propose moving one to. Each check refuses the
// call, and `field` is where the form shows why.
import calls
import ../share/terms { Terms }
import ./state { State }

const furthest_ahead = 24h * 365

pub fn check_in_coming_year(starts: Moment, now: Moment, field: Str) {
  if not (now < starts <= now + furthest_ahead) {
    fail calls.invalid("Choose a time in the coming year.", field: field)
  }
}

// `apart_from` is the id of the visit that's to be moved.
pub fn check_free(
  db: State,
  now: Moment,
  helper_id: Str,
  terms: Terms,
  field: Str,
  apart_from: Str? = none,
) {
  if db.is_busy(helper_id, terms, apart_from) {
    fail calls.invalid("You already have a visit at that time.", field: field)
  }

  if db.is_held(helper_id, terms, now, apart_from) {
    fail calls.invalid("You've proposed moving a visit to that time.", field: field)
  }
}
