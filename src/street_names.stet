// When two spellings are one street. Neighbors have to land on the same street, however each of
// them spells it.
import unicode
import ./streets { Place }

// Two places are one street if they have the same key: their words in full, with no gaps between.
pub fn key_of(place: Place) -> Text {
  (name, town) = words_in_full(place)
  "{town.join("")}, {name.join("")}"
}

// The words of its name and of its town, with the short forms spelled out.
pub fn words_in_full(place: Place) -> (List<Text>, List<Text>) {
  var name = words_of(place.name).map(word => in_full(word, :any_word))
  if name.size >= 3 { name[0] = in_full(name[0], :direction) }  // "N Street" is named by a letter.
  if name.size >= 2 { name[0] = in_full(name[0], :quadrant) }
  (name, words_of(place.town).map(word => in_full(word, :any_word)))
}

// In lower case, and with no punctuation.
pub fn words_of(text: Str) -> List<Text> {
  unmarked = unicode.split_where(text, is_inside_word).join("")
  plain =
    unicode.split_where(unicode.name_key(unmarked), unicode.is_punctuation_or_symbol).join(" ")
  unicode.words(plain).map(word => Text(word))
}

// An apostrophe or an invisible character doesn't end a word.
fn is_inside_word(c: Char) -> Bool {
  c is '\'' | '’' | '‘' | '`' | '´' | 'ʼ' or unicode.is_default_ignorable(c)
}

// A direction or a quadrant is short for something only at the start of a street's name.
pub type FormKind = any_word | direction | quadrant

// A new short form is a row here. It may join streets that are already saved apart, so see
// old_street_names.stet too.
//
// "St" is short for both Street and Saint, so they have to count as one. A quadrant has to come out
// as "N.W." does, where only the first letter is a direction.
pub table ShortForm | kind: FormKind | full: Str {
  st                | :any_word      | "street"
  saint             | :any_word      | "street"
  rd                | :any_word      | "road"
  ave               | :any_word      | "avenue"
  ln                | :any_word      | "lane"
  dr                | :any_word      | "drive"
  ct                | :any_word      | "court"
  pl                | :any_word      | "place"
  blvd              | :any_word      | "boulevard"
  ter               | :any_word      | "terrace"
  cir               | :any_word      | "circle"
  pkwy              | :any_word      | "parkway"
  hwy               | :any_word      | "highway"
  n                 | :direction     | "north"
  s                 | :direction     | "south"
  e                 | :direction     | "east"
  w                 | :direction     | "west"
  ne                | :quadrant      | "northe"
  nw                | :quadrant      | "northw"
  se                | :quadrant      | "southe"
  sw                | :quadrant      | "southw"
}

fn in_full(word: Str, kind: FormKind) -> Text {
  Text(if ShortForm.from_name(word) is some(form) and form.kind == kind { form.full } else { word })
}

// What a word may stand for if it's a short form, or the start of one.
pub fn full_forms_of(word: Str) -> List<Text> {
  ShortForm.all.filter(form => form.name.starts_with(word)).map(form => Text(form.full))
}

test "a street is the same however it's spelled, but only in the same town" {
  elm = key_of(Place { name: "Elm Street", town: "Millbrook" })
  expect key_of(Place { name: each("elm st", " ELM  St. "), town: "millbrook " }) == elm
  expect key_of(Place { name: "Elm Road", town: "Millbrook" }) != elm
  expect key_of(Place { name: "Elm Street", town: "Oakham" }) != elm
}

expect key_of(Place { name: "St Rd Ave Ln Dr Ct Pl Blvd", town: "Oakham" })
  == "oakham, streetroadavenuelanedrivecourtplaceboulevard"
