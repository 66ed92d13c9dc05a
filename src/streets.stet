// The streets that people live on. The first household on each one adds it.
import unicode
import server/backend { User }
import ../share/words { Name, Search }
import ./searching
import ./state { State, Street }

pub data Place { name: Name, town: Name }

const most_suggestions = 8

export query suggest(_user: User, db: State, typed: Search) -> List<Place> {
  var places = db.streets.all().map(row => place_of(db, row.key()))
  places.retain(place => searching.has_words("{place.name} {place.town}", typed))
  places.truncate(most_suggestions)
  places
}

pub fn place_of(db: State, street_id: Str) -> Place {
  street = db.streets.get(street_id) else panic("a street is never removed")
  Place { name: street.name, town: street.town }
}

// Returns the street's id. An earlier release may have saved it under another key, or saved two of
// its spellings as two streets. Each of those keeps the spellings that led to it then.
pub fn find_or_add(edit db: State, place: Place) -> Text {
  (key, street) = (key_of(place), Street { name: place.name, town: place.town })
  known = db.streets.all_with_key(it => it.spelling, key).to_list()
  closest = known.first_where(((_, saved)) => saved == street)
    else known.first_where(((_, saved)) => has_same_plain_words(saved, street))
    else known.first()
  if closest is some((id, _)) { return id }

  if not db.streets.has(key) { db.streets.put(key, street) }
  key
}

// Neighbors have to land on the same street, however each of them spells it.
pub fn key_of(place: Place) -> Text {
  town = plain_words(place.town).map(word => rarer_in_full(word))
  var name = plain_words(place.name).map(word => rarer_in_full(word))
  if name.size >= 3 { name[0] = direction_in_full(name[0]) }  // "N Street" is named by a letter.
  "{town.join(" ")}, {name.join(" ")}"
}

fn has_same_plain_words(one: Street, other: Street) -> Bool {
  plain_words(one.name) == plain_words(other.name)
    and plain_words(one.town) == plain_words(other.town)
}

// Streets were once matched by these alone, so a new short form belongs in `key_of`.
fn plain_words(text: Str) -> List<Text> {
  unmarked = unicode.split_where(text, is_inside_word).join("")
  plain =
    unicode.split_where(unicode.name_key(unmarked), unicode.is_punctuation_or_symbol).join(" ")
  unicode.words(plain).map(word => in_full(word))
}

// An apostrophe or an invisible character doesn't end a word.
fn is_inside_word(c: Char) -> Bool {
  c is '\'' | '’' | '‘' | '`' | '´' | 'ʼ' or unicode.is_default_ignorable(c)
}

fn in_full(word: Str) -> Text {
  match word {
    "st" | "saint" => "street"  // "St" is short for both, so they have to count as one.
    "rd" => "road"
    "ave" => "avenue"
    "ln" => "lane"
    "dr" => "drive"
    "ct" => "court"
    "pl" => "place"
    "blvd" => "boulevard"
    else => Text(word)
  }
}

fn rarer_in_full(word: Str) -> Text {
  match word {
    "ter" => "terrace"
    "cir" => "circle"
    "pkwy" => "parkway"
    "hwy" => "highway"
    else => Text(word)
  }
}

fn direction_in_full(word: Str) -> Text {
  match word {
    "n" => "north"
    "s" => "south"
    "e" => "east"
    "w" => "west"
    else => Text(word)
  }
}

test "a street is the same however it's spelled, but only in the same town" {
  elm = key_of(Place { name: "Elm Street", town: "Millbrook" })
  expect key_of(Place { name: each("elm st", " ELM  St. "), town: "millbrook " }) == elm
  expect key_of(Place { name: "Elm Road", town: "Millbrook" }) != elm
  expect key_of(Place { name: "Elm Street", town: "Oakham" }) != elm
}

expect key_of(Place { name: "St Rd Ave Ln Dr Ct Pl Blvd", town: "Oakham" })
  == "oakham, street road avenue lane drive court place boulevard"
