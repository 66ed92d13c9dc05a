// The streets that people live on. The first household on each one adds it.
import json { Json }
import server/backend { User }
import ../share/words { Name, Search }
import ./old_street_names
import ./searching { Finder }
import ./state { State }
import ./street_names

// A street, as it was written. This is also its saved row, and anyone who is signed in may see all
// of it.
pub data Place { name: Name, town: Name }

pub Place is Json

const most_suggestions = 8

// Those that are written as it was typed come first.
export query suggest(_user: User, db: State, typed: Search) -> List<Place> {
  var finder = Finder(typed)
  var as_typed = List<Place>(), respelled = List<Place>()
  for row in db.streets.all() {
    place = row.value()
    text: Text = "{place.name} {place.town}"
    if finder.finds_as_written(text) {
      as_typed.push(place)
    } else if as_typed.size + respelled.size < most_suggestions and finder.finds(text, place) {
      respelled.push(place)
    }
  }

  var places = as_typed + respelled
  places.truncate(most_suggestions)
  places
}

pub fn place_of(db: State, street_id: Str) -> Place {
  db.streets.get(street_id) else panic("a street is never removed")
}

// Returns the street's id.
pub fn find_or_add(edit db: State, place: Place) -> Text {
  key = street_names.key_of(place)
  known = db.streets.all_with_key(it => it.spelling, key).to_list()
  if old_street_names.closest(known, place) is some(id) { return id }

  if not db.streets.has(key) { db.streets.put(key, place) }
  key
}
