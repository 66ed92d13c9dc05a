// Setting up a household on a street, and keeping its details up to date.
import calls { Edit }
import server/backend { Tx, User }
import server/private_rows { Private }
import ../share/words { Name, Phone, Remark }
import ./access
import ./housemates { Housemate }
import ./state { Doorstep, Household, State }
import ./streets { Place }

pub data HomeDetails { name: Name, number: Name, phone: Phone, directions: Remark }
pub data OurHousehold { place: Place, details: HomeDetails, people: List<Housemate> }

export query ours(user: User, db: State) -> OurHousehold? {
  home = try access.find_home(db, user.id)
  OurHousehold {
    place: streets.place_of(db, home.street_id),
    details: try details_of(db, user, home.id),
    people: housemates.everyone_in(db, user, home),
  }
}

pub fn name_of(db: State, household_id: Str) -> Name {
  db.households.get(household_id)?.name else panic("a household is never removed")
}

// Returns none if the user may not see them.
pub fn details_of(db: State, user: User, id: Str) -> HomeDetails? {
  Doorstep { number, phone, directions } = try access.doorstep(db, user, id)
  HomeDetails { name: name_of(db, id), number, phone, directions }
}

fn private_doorstep(id: Str, details: HomeDetails) -> Private<Doorstep> {
  Private(id, Doorstep {
    number: details.number,
    phone: details.phone,
    directions: details.directions,
  })
}

// allow(mass-assignment): all of a new street is its first household's to set.
export mutation set_up(edit db: State, edit tx: Tx, place: Place, details: HomeDetails) {
  if db.residents.has(tx.user_id) { fail calls.invalid("You're already in a household.") }

  id = tx.new_id()
  street_id = streets.find_or_add(edit db, place)
  db.households.insert(id, Household { name: details.name, street_id })
  db.doorsteps.insert(id, private_doorstep(id, details))
  db.residents.insert(tx.user_id, id)
}

export mutation update(
  user: User,
  edit db: State,
  edit tx: Tx,
  change: Edit<HomeDetails>,
) -> HomeDetails {
  home = access.home(db, tx.user_id)
  details = change.over(details_of(db, user, home.id) else fail calls.not_found())
  db.households.put(home.id, Household { name: details.name, street_id: home.street_id })
  db.doorsteps.put(home.id, private_doorstep(home.id, details))
  details
}
