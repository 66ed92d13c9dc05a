// What a keyboard, a phone or a paste may put between two words, and inside one.
const gaps: List<Text> = [
  " ",
  "  ",
  "\t",
  "\u{a0}",
  "\u{3000}",
  ".",
  ", ",
  "-",
  " – ",
  "/",
  "_",
  " (",
  "; ",
  "·",
]

const marks: List<Text> = ["", "'", "’", "‘", "`", "´", "ʼ", "\u{ad}", "\u{200b}"]

table Word  | full: Str   | short: Str {
  elm       | "Elm"       | "elm"
  oak       | "Oak"       | "OAK"
  ninth     | "9th"       | "9TH"
  eglise    | "Église"    | "e\u{301}glise"
  saint     | "Saint"     | "St"
  road      | "Road"      | "Rd"
  avenue    | "Avenue"    | "Ave"
  lane      | "Lane"      | "Ln"
  drive     | "Drive"     | "Dr"
  court     | "Court"     | "Ct"
  place     | "Place"     | "Pl"
  boulevard | "Boulevard" | "Blvd"
  terrace   | "Terrace"   | "Ter"
  circle    | "Circle"    | "Cir"
  parkway   | "Parkway"   | "Pkwy"
  highway   | "Highway"   | "Hwy"
  north     | "North"     | "N"
  south     | "South"     | "S"
  east      | "East"      | "E"
  west      | "West"      | "W"
}

data Typed { word: Word, is_short: Bool, gap: u8, mark: u8 }
type Phrase = List<Typed> where 1 <= it.size <= 4

fn Typed.text(self) -> Text {
  letters = if @is_short { @word.short } else { @word.full }
  last = letters.size - 1
  "{letters[..last]}{marks[@mark % marks.size]}{letters[last..]}{gaps[@gap % gaps.size]}"
}

fn typed_place(name: Phrase, town: Phrase) -> Place {
  Place { name: name.map(it => it.text()).join(""), town: town.map(it => it.text()).join("") }
}

// What a phrase means. A letter is a direction only if it begins a street's name of three words or
// more.
fn plainly(phrase: Phrase, is_street: Bool) -> Text {
  var words = List<Text>()
  for n, typed in phrase {
    is_letter = typed.is_short and typed.word.short.size == 1
    is_direction = is_street and n == 0 and phrase.size >= 3
    words.push(if is_letter and not is_direction { typed.word.short } else { typed.word.full })
  }

  words.join(" ")
}

test "a street is known by its words, however they're typed" (
  name: Phrase,
  town: Phrase,
  other: Phrase,
) {
  key = key_of(typed_place(name, town))
  meant = Place { name: plainly(name, is_street: true), town: plainly(town, is_street: false) }
  expect key == key_of(meant)
  for rival in [copy other, spelled_out(name), spelled_out(town)] {
    expect (key_of(typed_place(rival, town)) == key)
      == (plainly(rival, is_street: true) == meant.name)
    expect (key_of(typed_place(name, rival)) == key)
      == (plainly(rival, is_street: false) == meant.town)
  }
}

fn spelled_out(phrase: Phrase) -> Phrase { phrase.map(typed => Typed { ..typed, is_short: false }) }

test "a street that was saved under an older key is still found" {
  var db = State {}
  db.streets.put("winston-salem, elm street", Street { name: "Elm St", town: "Winston-Salem" })
  (hyphened, spaced) = (
    Place { name: "Elm St", town: "Winston-Salem" },
    Place { name: "Elm St", town: "Winston Salem" },
  )
  expect find_or_add(edit db, spaced) == "winston-salem, elm street"

  db.streets.put("winston salem, elm street", Street { name: "Elm St", town: "Winston Salem" })
  expect find_or_add(edit db, hyphened) == "winston-salem, elm street"
  expect find_or_add(edit db, spaced) == "winston salem, elm street"
}

fn in_millbrook(edit db: State, name: Name) -> Text {
  find_or_add(edit db, Place { name, town: "Millbrook" })
}

test "a street that's already saved is found by a short form, or by its name in full" {
  var db = State {}
  db.streets.put("millbrook, north elm street", Street {
    name: "North Elm Street",
    town: "Millbrook",
  })

  db.streets.put("millbrook, oak ter", Street { name: "Oak Ter", town: "Millbrook" })
  expect in_millbrook(edit db, "N. Elm St") == "millbrook, north elm street"
  expect in_millbrook(edit db, "Oak Terrace") == "millbrook, oak ter"
}

test "streets that differ by a direction, or are named by a letter, are apart" {
  var db = State {}
  for name in ["S Elm St", "N Elm St", "Elm St", "N Street", "North Street"] {
    _ = in_millbrook(edit db, name)
  }

  expect db.streets.size() == 5
}

test "each short form stands for its own word, and no other" {
  var db = State {}
  for word in Word.all {
    expect in_millbrook(edit db, "{word.short} Elm St")
      == in_millbrook(edit db, "{word.full} Elm St")
  }

  expect db.streets.size() == Word.all.size
}

test "streets that were saved apart each keep the spellings that led to them" {
  var db = State {}
  db.streets.put("millbrook, n elm street", Street { name: "N Elm St", town: "Millbrook" })
  db.streets.put("millbrook, north elm street", Street { name: "North Elm St", town: "Millbrook" })
  expect in_millbrook(edit db, "n. elm street") == "millbrook, n elm street"
  expect in_millbrook(edit db, "north elm street") == "millbrook, north elm street"
  expect db.streets.size() == 2
}
