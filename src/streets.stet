// The streets that people live on. The first household on each one adds it.
import unicode
import server/backend { User }
import ../share/words { Name, Search }
import ./searching
import ./state { State, Street }

pub data Place { name: Name, town: Name }

const most_suggestions = 8

export query suggest(_user: User, db: State, typed: Search) -> List<Place> {
  var places = db.streets.all().map(row => place_of(db, row.key()))
  places.retain(place => searching.has_words("{place.name} {place.town}", typed))
  places.truncate(most_suggestions)
  places
}

pub fn place_of(db: State, street_id: Str) -> Place {
  street = db.streets.get(street_id) else panic("a street is never removed")
  Place { name: street.name, town: street.town }
}

// Returns the street's id. An earlier release may have saved it under another key, or saved two of
// its spellings as two streets. Each of those keeps the spellings that led to it then.
pub fn find_or_add(edit db: State, place: Place) -> Text {
  key = key_of(place)
  known = db.streets.all_with_key(it => it.spelling, key).keys()
  closest = known.first_where(id => place_of(db, id) == place)
    else known.first_where(id => has_same_plain_words(place_of(db, id), place))
    else known.first_where(id => full_words(place_of(db, id)) == full_words(place))
    else known.first()
  if closest is some(id) { return id }

  if not db.streets.has(key) {
    db.streets.put(key, Street { name: place.name, town: place.town })
  }

  key
}

// Neighbors have to land on the same street, however each of them spells it. So this is its words
// in full, with no gaps between them.
pub fn key_of(place: Place) -> Text {
  var (name, town) = full_words(place)
  if name.size >= 2 { name[0] = quadrant_in_full(name[0]) }
  "{town.join("")}, {name.join("")}"
}

// The words of its name, and of its town. Streets were once matched by these, gaps and all.
fn full_words(place: Place) -> (List<Text>, List<Text>) {
  var name = plain_words(place.name).map(word => rarer_in_full(word))
  if name.size >= 3 { name[0] = direction_in_full(name[0]) }  // "N Street" is named by a letter.
  (name, plain_words(place.town).map(word => rarer_in_full(word)))
}

fn has_same_plain_words(one: Place, other: Place) -> Bool {
  plain_words(one.name) == plain_words(other.name)
    and plain_words(one.town) == plain_words(other.town)
}

// Streets were first matched by these alone, so a new short form belongs in `key_of`.
fn plain_words(text: Str) -> List<Text> {
  unmarked = unicode.split_where(text, is_inside_word).join("")
  plain =
    unicode.split_where(unicode.name_key(unmarked), unicode.is_punctuation_or_symbol).join(" ")
  unicode.words(plain).map(word => in_full(word))
}

// An apostrophe or an invisible character doesn't end a word.
fn is_inside_word(c: Char) -> Bool {
  c is '\'' | '’' | '‘' | '`' | '´' | 'ʼ' or unicode.is_default_ignorable(c)
}

fn in_full(word: Str) -> Text {
  match word {
    "st" | "saint" => "street"  // "St" is short for both, so they have to count as one.
    "rd" => "road"
    "ave" => "avenue"
    "ln" => "lane"
    "dr" => "drive"
    "ct" => "court"
    "pl" => "place"
    "blvd" => "boulevard"
    else => Text(word)
  }
}

fn rarer_in_full(word: Str) -> Text {
  match word {
    "ter" => "terrace"
    "cir" => "circle"
    "pkwy" => "parkway"
    "hwy" => "highway"
    else => Text(word)
  }
}

fn direction_in_full(word: Str) -> Text {
  match word {
    "n" => "north"
    "s" => "south"
    "e" => "east"
    "w" => "west"
    else => Text(word)
  }
}

// These have to come out as "N.W." and the rest do, where only the first letter is a direction.
fn quadrant_in_full(word: Str) -> Text {
  if word is "ne" | "nw" | "se" | "sw" {
    direction_in_full(word[..1]) + word[1..]
  } else {
    Text(word)
  }
}

test "a street is the same however it's spelled, but only in the same town" {
  elm = key_of(Place { name: "Elm Street", town: "Millbrook" })
  expect key_of(Place { name: each("elm st", " ELM  St. "), town: "millbrook " }) == elm
  expect key_of(Place { name: "Elm Road", town: "Millbrook" }) != elm
  expect key_of(Place { name: "Elm Street", town: "Oakham" }) != elm
}

expect key_of(Place { name: "St Rd Ave Ln Dr Ct Pl Blvd", town: "Oakham" })
  == "oakham, streetroadavenuelanedrivecourtplaceboulevard"
