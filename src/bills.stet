// What each household owes for a visit. Only that household and the helper see it.
import server/backend { User }
import ../share/money { Usd }
import ./access
import ./households
import ./state { State }
import ./streets
import ./visit { Booking, Visit }

// The helper gets the household's address. The household gets just the helper's phone.
pub data Contact { address: Text = "", phone: Text = "", directions: Text = "" }

pub data Bill {
  key household_id: Text,
  household: Text,
  expected: Moment,
  contact: Contact,
  bookings: List<Booking>,
  share: Usd,
  total: Usd,
}

export query on_visit(user: User, db: State, id: Text) -> List<Bill> {
  visit = access.visible_visit(db, user.id, id)
  var bills = List<Bill>()
  for place, stop in visit.stops {
    if not access.may_see_bill(db, user.id, visit, stop) { continue }

    bills.push(Bill {
      household_id: stop.household_id,
      household: households.name_of(db, stop.household_id),
      expected: visit.expected_at(place),
      contact: contact(db, user, id, visit, stop.household_id),
      bookings: stop.bookings,
      share: visit.shares()[place],
      total: visit.total_at(place),
    })
  }

  bills
}

fn contact(db: State, user: User, visit_id: Str, visit: Visit, household_id: Str) -> Contact {
  if visit.helper_id != user.id {
    return Contact { phone: db.helpers.get(visit.helper_id)?.profile.phone else "" }
  }

  doorstep = access.doorstep_on_visit(db, user, visit_id, household_id) else return Contact {}
  street = streets.place_of(db, visit.street_id).name
  Contact {
    address: "{doorstep.number} {street}",
    phone: doorstep.phone,
    directions: doorstep.directions,
  }
}
