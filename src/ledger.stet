// All of a household's bills, or all that a helper has sent, newest first.
import server/backend { User }
import ../share/entry { Entry }
import ./access
import ./account
import ./households
import ./state { State }
import ./visit { Visit }

export query spending(user: User, db: State) -> List<Entry> {
  claim if succeeds {
    every listed in result {
      db.visits.row(listed.visit_id) is some(saved) and any place in 0..saved.stops.size {
        db.residents.row(user.id) == saved.stops[place].household_id
          and is_right(listed, saved, place)
      }
    }
  }

  // No bill is left out.
  claim if succeeds {
    every id: Text {
      if db.visits.row(id) is some(saved)
          and access.street_of(db, user.id) == saved.street_id
          and any stop in saved.stops { db.residents.row(user.id) == stop.household_id } {
        any listed in result { listed.visit_id == id }
      }
    }
  }

  home = access.home(db, user.id)
  access.street_visits(db, home).reversed().filter_map(((id, visit)) => {
    some(entry_for(id, visit, try visit.place_of(home.id), account.name_of(db, visit.helper_id)))
  })
}

export query earnings(user: User, db: State) -> List<Entry> {
  claim succeeds and every listed in result { is_earned(db, user.id, listed) }

  var entries = List<Entry>()
  for (id, visit) in access.own_visits(db, user.id).reversed() {
    invariant every listed in entries { is_earned(db, user.id, listed) }

    prove db.visits.row(id) is some(saved)
      and identical(saved, visit)
      and saved.helper_id == user.id
    for place, stop in visit.stops {
      invariant every listed in entries { is_earned(db, user.id, listed) }

      entries.push(entry_for(id, visit, place, households.name_of(db, stop.household_id)))
    }
  }

  entries
}

fn entry_for(visit_id: Str, visit: Visit, place: Size, who: Str) -> Entry {
  claim result.visit_id == visit_id and is_right(result, visit, place)

  (stop, share) = (visit.stops[place], visit.shares()[place])
  Entry {
    id: "{visit_id} {stop.household_id}",
    visit_id,
    date: visit.terms.starts,
    who,
    jobs: stop.bookings.map(booking => Text(booking.title)).join(", "),
    share,
    saved: visit.terms.fee - share,
    total: visit.total_at(place),
    standing: if stop.is_paid { :paid } else if stop.is_final() { :due } else { :planned },
  }
}

spec fn is_right(listed: Entry, visit: Visit, place: Int) -> Bool {
  listed.share == visit.shares()[place]
    and listed.total.units == listed.share.units + visit.stops[place].cents_charged()
    and listed.saved + listed.share == visit.terms.fee
    and (listed.standing is :paid) == visit.stops[place].is_paid
}

spec fn is_earned(db: State, helper_id: Str, listed: Entry) -> Bool {
  visit = db.visits.row(listed.visit_id) else return false
  visit.helper_id == helper_id
    and any place in 0..visit.stops.size { is_right(listed, visit, place) }
}
