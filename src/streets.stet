// The streets that people live on. The first household on each one adds it.
import text_search
import unicode
import server/backend { User }
import ../share/words { Name }
import ./state { State, Street }

pub data Place { name: Name, town: Name }

const most_suggestions = 8

export query suggest(_user: User, db: State, typed: Text) -> List<Place> {
  var places = db.streets.all().map(row => place_of(db, row.key()))
  places.retain(place => text_search.contains("{place.name} {place.town}", typed))
  places.truncate(most_suggestions)
  places
}

pub fn place_of(db: State, street_id: Str) -> Place {
  street = db.streets.get(street_id) else panic("a street is never removed")
  Place { name: street.name, town: street.town }
}

// Returns the street's id.
pub fn find_or_add(edit db: State, place: Place) -> Text {
  id = id_of(place)
  if not db.streets.has(id) {
    db.streets.put(id, Street { name: place.name, town: place.town })
  }

  id
}

// Neighbors have to land on the same street, however each of them spells it.
fn id_of(place: Place) -> Text {
  "{plain_words(place.town).join(" ")}, {plain_words(place.name).map(word => in_full(word)).join(" ")}"
}

fn plain_words(text: Str) -> List<Text> {
  plain =
    unicode.name_key(text).replace(".", " ").replace(",", " ").replace("'", "").replace("’", "")
  plain.split(' ').list().filter(word => not word.is_empty()).map(word => Text(word))
}

fn in_full(word: Str) -> Text {
  match word {
    "st" => "street"
    "rd" => "road"
    "ave" => "avenue"
    "ln" => "lane"
    "dr" => "drive"
    "ct" => "court"
    "pl" => "place"
    "blvd" => "boulevard"
    else => Text(word)
  }
}

test "a street is the same however it's spelled, but only in the same town" {
  elm = id_of(Place { name: "Elm Street", town: "Millbrook" })
  expect id_of(Place { name: each("elm st", " ELM  St. "), town: "millbrook " }) == elm
  expect id_of(Place { name: "Elm Road", town: "Millbrook" }) != elm
  expect id_of(Place { name: "Elm Street", town: "Oakham" }) != elm
}

expect id_of(Place { name: "St Rd Ave Ln Dr Ct Pl Blvd", town: "Oakham" })
  == "oakham, street road avenue lane drive court place boulevard"
