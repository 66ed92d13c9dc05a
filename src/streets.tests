// What a keyboard, a phone or a paste may put between two words, and inside one.
const gaps: List<Text> = [
  " ",
  "  ",
  "\t",
  "\u{a0}",
  "\u{3000}",
  ".",
  ", ",
  "-",
  " – ",
  "/",
  "_",
  " (",
  "; ",
  "·",
]

const marks: List<Text> = ["", "'", "’", "‘", "`", "´", "ʼ", "\u{ad}", "\u{200b}"]

table Word | full: Str | short: Str {
  elm      | "Elm"     | "elm"
  oak      | "Oak"     | "OAK"
  ninth    | "9th"     | "9TH"
  eglise   | "Église"  | "e\u{301}glise"
  saint    | "Saint"   | "St"
  road     | "Road"    | "Rd"
}

data Typed { word: Word, is_short: Bool, gap: u8, mark: u8 }
type Phrase = (Typed, Typed)

fn Typed.text(self) -> Text {
  letters = if @is_short { @word.short } else { @word.full }
  last = letters.size - 1
  "{letters[..last]}{marks[@mark % marks.size]}{letters[last..]}{gaps[@gap % gaps.size]}"
}

fn typed_place(name: Phrase, town: Phrase) -> Place {
  Place { name: name.0.text() + name.1.text(), town: town.0.text() + town.1.text() }
}

fn plainly(phrase: Phrase) -> Text { "{phrase.0.word.full} {phrase.1.word.full}" }

test "a street is known by its words, however they're typed" (
  name: Phrase,
  town: Phrase,
  other: Phrase,
) {
  key = key_of(typed_place(name, town))
  expect key == key_of(Place { name: plainly(name), town: plainly(town) })
  expect (key_of(typed_place(other, town)) == key) == (plainly(other) == plainly(name))
  expect (key_of(typed_place(name, other)) == key) == (plainly(other) == plainly(town))
}

test "a street that was saved under an older key is still found" {
  var db = State {}
  db.streets.put("winston-salem, elm street", Street { name: "Elm St", town: "Winston-Salem" })
  (hyphened, spaced) = (
    Place { name: "Elm St", town: "Winston-Salem" },
    Place { name: "Elm St", town: "Winston Salem" },
  )
  expect find_or_add(edit db, spaced) == "winston-salem, elm street"

  db.streets.put("winston salem, elm street", Street { name: "Elm St", town: "Winston Salem" })
  expect find_or_add(edit db, hyphened) == "winston-salem, elm street"
  expect find_or_add(edit db, spaced) == "winston salem, elm street"
}

fn in_millbrook(edit db: State, name: Name) -> Text {
  find_or_add(edit db, Place { name, town: "Millbrook" })
}

test "a street that's already saved is found by a short form, or by its name in full" {
  var db = State {}
  db.streets.put("millbrook, north elm street", Street {
    name: "North Elm Street",
    town: "Millbrook",
  })

  db.streets.put("millbrook, oak ter", Street { name: "Oak Ter", town: "Millbrook" })
  expect in_millbrook(edit db, "N. Elm St") == "millbrook, north elm street"
  expect in_millbrook(edit db, "Oak Terrace") == "millbrook, oak ter"
}

test "streets that differ by a direction, or are named by a letter, are apart" {
  var db = State {}
  for name in ["S Elm St", "N Elm St", "Elm St", "N Street", "North Street"] {
    _ = in_millbrook(edit db, name)
  }

  expect db.streets.size() == 5
}
