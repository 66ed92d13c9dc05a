// The streets that people live on. The first household on each one adds it.
import unicode
import server/backend { User }
import ../share/words { Name, Search }
import ./searching
import ./state { State, Street }

pub data Place { name: Name, town: Name }

const most_suggestions = 8

// Those that are written as it was typed come first.
export query suggest(_user: User, db: State, typed: Search) -> List<Place> {
  terms = searching.terms_of(typed)
  var as_typed = List<Place>(), respelled = List<Place>()
  for row in db.streets.all() {
    place = place_of(db, row.key())
    text: Text = "{place.name} {place.town}"
    if searching.has_words(text, typed) {
      as_typed.push(place)
    } else if as_typed.size + respelled.size < most_suggestions
        and searching.has_words(text, searching.without_street(terms, place)) {
      respelled.push(place)
    }
  }

  var places = as_typed + respelled
  places.truncate(most_suggestions)
  places
}

pub fn place_of(db: State, street_id: Str) -> Place {
  street = db.streets.get(street_id) else panic("a street is never removed")
  Place { name: street.name, town: street.town }
}

// Returns the street's id. An earlier release may have saved it under another key, or saved two of
// its spellings as two streets. Each of those keeps the spellings that led to it then.
pub fn find_or_add(edit db: State, place: Place) -> Text {
  key = key_of(place)
  known = db.streets.all_with_key(it => it.spelling, key).keys()
  closest = known.first_where(id => place_of(db, id) == place)
    else known.first_where(id => has_same_plain_words(place_of(db, id), place))
    else known.first_where(id => full_words(place_of(db, id)) == full_words(place))
    else known.first()
  if closest is some(id) { return id }

  if not db.streets.has(key) {
    db.streets.put(key, Street { name: place.name, town: place.town })
  }

  key
}

// Neighbors have to land on the same street, however each of them spells it. So this is its words
// in full, with no gaps between them.
pub fn key_of(place: Place) -> Text {
  (name, town) = key_words(place)
  "{town.join("")}, {name.join("")}"
}

// The words of its name, and of its town.
pub fn key_words(place: Place) -> (List<Text>, List<Text>) {
  var (name, town) = full_words(place)
  if name.size >= 2 { name[0] = in_full(name[0], :quadrant) }
  (name, town)
}

// Streets were once matched by these, gaps and all.
fn full_words(place: Place) -> (List<Text>, List<Text>) {
  var name = plain_words(place.name).map(word => in_full(word, :rarer))
  if name.size >= 3 { name[0] = in_full(name[0], :direction) }  // "N Street" is named by a letter.
  (name, plain_words(place.town).map(word => in_full(word, :rarer)))
}

fn has_same_plain_words(one: Place, other: Place) -> Bool {
  plain_words(one.name) == plain_words(other.name)
    and plain_words(one.town) == plain_words(other.town)
}

// Streets were first matched by these alone.
fn plain_words(text: Str) -> List<Text> { words_of(text).map(word => in_full(word, :common)) }

// In lower case, and with no punctuation.
pub fn words_of(text: Str) -> List<Text> {
  unmarked = unicode.split_where(text, is_inside_word).join("")
  plain =
    unicode.split_where(unicode.name_key(unmarked), unicode.is_punctuation_or_symbol).join(" ")
  unicode.words(plain).map(word => Text(word))
}

// An apostrophe or an invisible character doesn't end a word.
fn is_inside_word(c: Char) -> Bool {
  c is '\'' | '’' | '‘' | '`' | '´' | 'ʼ' or unicode.is_default_ignorable(c)
}

// The first three kinds say how earlier releases matched streets, so add no short form to those.
type FormKind = common | rarer | direction | quadrant

// "St" is short for both Street and Saint, so they have to count as one. A quadrant has to come out
// as "N.W." does, where only the first letter is a direction.
table ShortForm | kind: FormKind | full: Str {
  st            | :common        | "street"
  saint         | :common        | "street"
  rd            | :common        | "road"
  ave           | :common        | "avenue"
  ln            | :common        | "lane"
  dr            | :common        | "drive"
  ct            | :common        | "court"
  pl            | :common        | "place"
  blvd          | :common        | "boulevard"
  ter           | :rarer         | "terrace"
  cir           | :rarer         | "circle"
  pkwy          | :rarer         | "parkway"
  hwy           | :rarer         | "highway"
  n             | :direction     | "north"
  s             | :direction     | "south"
  e             | :direction     | "east"
  w             | :direction     | "west"
  ne            | :quadrant      | "northe"
  nw            | :quadrant      | "northw"
  se            | :quadrant      | "southe"
  sw            | :quadrant      | "southw"
}

fn in_full(word: Str, kind: FormKind) -> Text {
  Text(if ShortForm.from_name(word) is some(form) and form.kind == kind { form.full } else { word })
}

// What a word may stand for if it's a short form, or the start of one.
pub fn full_forms_of(word: Str) -> List<Text> {
  ShortForm.all.filter(form => form.name.starts_with(word)).map(form => Text(form.full))
}

test "a street is the same however it's spelled, but only in the same town" {
  elm = key_of(Place { name: "Elm Street", town: "Millbrook" })
  expect key_of(Place { name: each("elm st", " ELM  St. "), town: "millbrook " }) == elm
  expect key_of(Place { name: "Elm Road", town: "Millbrook" }) != elm
  expect key_of(Place { name: "Elm Street", town: "Oakham" }) != elm
}

expect key_of(Place { name: "St Rd Ave Ln Dr Ct Pl Blvd", town: "Oakham" })
  == "oakham, streetroadavenuelanedrivecourtplaceboulevard"
