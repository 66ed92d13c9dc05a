// What's happening on a resident's own street.
import server/backend { Now, User }
import ../share/job_details { Kind }
import ../share/money { Usd }
import ./access
import ./households
import ./state { State }
import ./streets { Place }
import ./visits { SharedVisit }

pub data WaitingJob { key id: Text, title: Text, kind: Kind, household: Text, is_ours: Bool }

// `saved` is how much more the households would have paid if each had called the helper out alone.
pub data Overview {
  place: Place,
  household_count: Int,
  saved: Usd,
  visits: List<SharedVisit>,
  waiting: List<WaitingJob>,
}

// Gives none to someone who has no household.
export query overview(user: User, db: State, now: Now) -> Overview? {
  // A resident is shown every visit that's coming to their street, and none on any other.
  claim succeeds and match access.street_of(db, user.id) {
    some(street_id) => result is some(seen)
      and are_on_street(db, user.id, now, street_id, seen.visits)
      and leave_none_out(db, now, street_id, seen.visits)
    none => result is none
  }

  home = try access.find_home(db, user.id)
  all = access.street_visits(db, home)
  current = all.filter(((_, visit)) => visit.stage(now) is :upcoming | :under_way)
  Overview {
    place: streets.place_of(db, home.street_id),
    household_count: household_count(db, home.street_id),
    saved: all.sum(((_, visit)) => visit.saving()),
    visits: current.map(((id, visit)) => visits.shown(db, user, now, id, visit)),
    waiting: waiting_jobs(db, home),
  }
}

// A household that everyone has left is kept, for the sake of its old bills.
fn household_count(db: State, street_id: Str) -> Int {
  ids = db.households.all_with_key(it => it.street, street_id).keys()
  ids.count(id => not db.residents_of(id).is_empty())
}

fn waiting_jobs(db: State, home: access.Home) -> List<WaitingJob> {
  access.street_jobs(db, home).reversed().map(((id, job)) => WaitingJob {
    id,
    title: job.details.title,
    kind: job.details.kind,
    household: households.name_of(db, job.household_id),
    is_ours: job.household_id == home.id,
  })
}

spec fn are_on_street(
  db: State,
  user_id: Str,
  now: Moment,
  street_id: Str,
  listed: [SharedVisit],
) -> Bool {
  every seen in listed {
    db.visits.row(seen.id) is some(visit)
      and visit.street_id == street_id
      and visits.is_true_to(db, user_id, now, visit, seen)
  }
}

spec fn leave_none_out(db: State, now: Moment, street_id: Str, listed: [SharedVisit]) -> Bool {
  every id: Text {
    if db.visits.row(id) is some(visit)
        and visit.street_id == street_id
        and not visit.stops.is_empty()
        and now < visit.terms.starts {
      any seen in listed { seen.id == id }
    }
  }
}
