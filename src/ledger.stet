// All of a household's bills, or all that a helper has sent, newest first.
import server/backend { User }
import ../share/entry { Entry }
import ./access
import ./account
import ./households
import ./state { State }
import ./visit { Visit }

export query spending(user: User, db: State) -> List<Entry> {
  home = access.home(db, user.id)
  access.street_visits(db, home).reversed().filter_map(((id, visit)) => {
    some(entry_for(id, visit, try visit.place_of(home.id), account.name_of(db, visit.helper_id)))
  })
}

export query earnings(user: User, db: State) -> List<Entry> {
  var entries = List<Entry>()
  for (id, visit) in access.own_visits(db, user.id).reversed() {
    for place, stop in visit.stops {
      entries.push(entry_for(id, visit, place, households.name_of(db, stop.household_id)))
    }
  }

  entries
}

fn entry_for(visit_id: Str, visit: Visit, place: Size, who: Str) -> Entry {
  (stop, share) = (visit.stops[place], visit.shares()[place])
  Entry {
    id: "{visit_id} {stop.household_id}",
    visit_id,
    date: visit.terms.starts,
    who,
    jobs: stop.bookings.map(booking => Text(booking.title)).join(", "),
    share,
    saved: visit.terms.fee - share,
    total: visit.total_at(place),
    standing: if stop.is_paid { :paid } else if stop.is_final() { :due } else { :planned },
  }
}
