// What each household owes for a visit. Only that household and the helper see it.
import server/backend { Now, User }
import ../share/money { Usd }
import ./access
import ./households
import ./state { State }
import ./streets
import ./visit { Booking, Outcome, Visit }

// The helper gets the household's address. The household gets just the helper's phone.
pub data Contact { address: Text = "", phone: Text = "", directions: Text = "" }

pub data Line { key job_id: Text, title: Text, description: Text, charge: Usd, outcome: Outcome }

pub data Bill {
  key household_id: Text,
  household: Text,
  expected: Moment,
  contact: Contact,
  lines: List<Line>,
  share: Usd,
  total: Usd,
  is_final: Bool,
  is_paid: Bool,
  may_record: Bool,
}

export query on_visit(user: User, db: State, now: Now, id: Text) -> List<Bill> {
  // The helper gets every household's bill, and anyone else gets just their own.
  claim if succeeds {
    db.visits.row(id) is some(saved)
      and every bill in result {
        any place in 0..saved.stops.size {
          is_for(db, user.id, saved, place) and is_right(bill, saved, place)
        }
      }
      and every place in 0..saved.stops.size {
        if is_for(db, user.id, saved, place) {
          any bill in result { is_right(bill, saved, place) }
        }
      }
  }

  // The helper's are in the order of the round.
  claim if succeeds and db.visits.row(id) is some(saved) and saved.helper_id == user.id {
    result.map(bill => bill.household_id)
      == saved.round().map(place => saved.stops[place].household_id)
  }

  visit = access.visible_visit(db, user.id, id)
  places = access.visible_bills(db, user.id, visit)
  places.map(place => bill_at(db, user, now, id, visit, place))
}

pub fn bill_at(db: State, user: User, now: Moment, id: Str, visit: Visit, place: Size) -> Bill {
  claim is_right(result, visit, place)

  stop = visit.stops[place]
  Bill {
    household_id: stop.household_id,
    household: households.name_of(db, stop.household_id),
    expected: visit.expected_at(place),
    contact: contact(db, user, now, id, visit, stop.household_id),
    lines: stop.bookings.map(booking => line_for(db, booking)),
    share: visit.shares()[place],
    total: visit.total_at(place),
    is_final: stop.is_final(),
    is_paid: stop.is_paid,
    may_record: access.why_not_record(db, user.id, now, visit, stop) is none,
  }
}

spec fn is_for(db: State, user_id: Str, visit: Visit, place: Int) -> Bool {
  visit.helper_id == user_id or db.residents.row(user_id) == visit.stops[place].household_id
}

// A bill is the household's share plus its jobs that are charged, and its lines add up to that.
spec fn is_right(bill: Bill, visit: Visit, place: Int) -> Bool {
  stop = visit.stops[place]
  bill.household_id == stop.household_id
    and bill.share == visit.shares()[place]
    and bill.total.units == bill.share.units + stop.cents_charged()
    and bill.total.units == bill.share.units + bill.lines.sum(line => line.charge.units)
    and bill.is_paid == stop.is_paid
    and visit.is_time_of(place, bill.expected)
}

// A job that has reopened may since have been changed or removed, so it gets no description.
fn line_for(db: State, booking: Booking) -> Line {
  job = if booking.outcome is :not_done { none } else { db.jobs.get(booking.job_id) }
  Line {
    job_id: booking.job_id,
    title: booking.title,
    description: job?.details.description else "",
    charge: booking.charge(),
    outcome: booking.outcome,
  }
}

fn contact(
  db: State,
  user: User,
  now: Moment,
  visit_id: Str,
  visit: Visit,
  household_id: Str,
) -> Contact {
  if visit.helper_id != user.id {
    return Contact { phone: db.helpers.get(visit.helper_id)?.profile.phone else "" }
  }

  doorstep = access.doorstep_on_visit(db, user, now, visit_id, household_id) else return Contact {}
  street = streets.place_of(db, visit.street_id).name
  Contact {
    address: "{doorstep.number} {street}",
    phone: doorstep.phone,
    directions: doorstep.directions,
  }
}
