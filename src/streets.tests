import text_search
import server/backend
import server/saved_state
import server/scenarios
import ./board
import ./households
import ./main { play }
import ./our_street
import ./state { Job }
import ./street_names { key_of, words_of }
import ./testing/cast { home_details, joined }
import ./testing/samples { sample }

// What a keyboard, a phone or a paste may put between two words, and inside one.
const gaps: List<Text> = [
  " ",
  "  ",
  "\t",
  "\u{a0}",
  "\u{3000}",
  ".",
  ", ",
  "-",
  " – ",
  "/",
  "_",
  " (",
  "; ",
  "·",
]

const marks: List<Text> = ["", "'", "’", "‘", "`", "´", "ʼ", "\u{ad}", "\u{200b}"]

table Word  | full: Str   | short: Str {
  elm       | "Elm"       | "elm"
  oak       | "Oak"       | "OAK"
  ninth     | "9th"       | "9TH"
  eglise    | "Église"    | "e\u{301}glise"
  saint     | "Saint"     | "St"
  road      | "Road"      | "Rd"
  avenue    | "Avenue"    | "Ave"
  lane      | "Lane"      | "Ln"
  drive     | "Drive"     | "Dr"
  court     | "Court"     | "Ct"
  place     | "Place"     | "Pl"
  boulevard | "Boulevard" | "Blvd"
  terrace   | "Terrace"   | "Ter"
  circle    | "Circle"    | "Cir"
  parkway   | "Parkway"   | "Pkwy"
  highway   | "Highway"   | "Hwy"
  north     | "North"     | "N"
  south     | "South"     | "S"
  east      | "East"      | "E"
  west      | "West"      | "W"
}

data Typed { word: Word, is_short: Bool, gap: u8, mark: u8 }
type Phrase = List<Typed> where 1 <= it.size <= 4

fn Typed.text(self) -> Text {
  letters = if @is_short { @word.short } else { @word.full }
  last = letters.size - 1
  "{letters[..last]}{marks[@mark % marks.size]}{letters[last..]}{gaps[@gap % gaps.size]}"
}

fn typed_place(name: Phrase, town: Phrase) -> Place {
  Place { name: name.map(it => it.text()).join(""), town: town.map(it => it.text()).join("") }
}

// What a phrase means. A letter is a direction only if it begins a street's name of three words or
// more.
fn plainly(phrase: Phrase, is_street: Bool) -> Text {
  var words = List<Text>()
  for n, typed in phrase {
    is_letter = typed.is_short and typed.word.short.size == 1
    is_direction = is_street and n == 0 and phrase.size >= 3
    words.push(if is_letter and not is_direction { typed.word.short } else { typed.word.full })
  }

  words.join(" ")
}

test "a street is known by its words, however they're typed" (
  name: Phrase,
  town: Phrase,
  other: Phrase,
) {
  key = key_of(typed_place(name, town))
  meant = Place { name: plainly(name, is_street: true), town: plainly(town, is_street: false) }
  expect key == key_of(meant)
  for rival in [copy other, spelled_out(name), spelled_out(town)] {
    expect (key_of(typed_place(rival, town)) == key)
      == (plainly(rival, is_street: true) == meant.name)
    expect (key_of(typed_place(name, rival)) == key)
      == (plainly(rival, is_street: false) == meant.town)
  }
}

fn spelled_out(phrase: Phrase) -> Phrase { phrase.map(typed => Typed { ..typed, is_short: false }) }

// Names that people write with and without gaps. No part of one is a short form, and the street's
// first letter is a direction only in NW and SE.
table Lettered | street: Str | town: Str {
  jfk          | "JFK"       | "WashingtonDC"
  oneil        | "ONeil"     | "LaSalle"
  mcdonald     | "McDonald"  | "NewYorkNY"
  northwest    | "NW"        | "NW"
  southeast    | "SE"        | "ElPaso"
}

// Each is the gap after a letter, if there is one.
type Cuts = [u8?; 12]

fn cut_up(letters: Str, cuts: Cuts) -> Text {
  var text = ""
  for n in 0..letters.size {
    text.add(letters[n..n + 1])
    if cuts[n] is some(gap) { text.add(gaps[gap % gaps.size]) }
  }

  text
}

data Spelling { street: Lettered, town: Lettered, street_cuts: Cuts, town_cuts: Cuts, kind: Typed }

fn Spelling.place(self) -> Place {
  Place {
    name: "{cut_up(@street.street, @street_cuts)} 5th {@kind.text()}",
    town: cut_up(@town.town, @town_cuts),
  }
}

test "a street is known by its letters, wherever the gaps fall" (one: Spelling, other: Spelling) {
  for rival in [
    Spelling { ..other, street: one.street, town: one.town, kind: one.kind },
    Spelling { ..other, town: one.town, kind: one.kind },
    Spelling { ..other, street: one.street, kind: one.kind },
  ] {
    var db = State {}
    is_shared = find_or_add(edit db, one.place()) == find_or_add(edit db, rival.place())
    expect is_shared == (rival.street == one.street and rival.town == one.town)
  }
}

test "a street that was saved under an older key is still found" {
  var db = State {}
  db.streets.put("winston-salem, elm street", Place { name: "Elm St", town: "Winston-Salem" })
  (hyphened, spaced) = (
    Place { name: "Elm St", town: "Winston-Salem" },
    Place { name: "Elm St", town: "Winston Salem" },
  )
  expect find_or_add(edit db, spaced) == "winston-salem, elm street"

  db.streets.put("winston salem, elm street", Place { name: "Elm St", town: "Winston Salem" })
  expect find_or_add(edit db, hyphened) == "winston-salem, elm street"
  expect find_or_add(edit db, spaced) == "winston salem, elm street"
}

fn in_millbrook(edit db: State, name: Name) -> Text {
  find_or_add(edit db, Place { name, town: "Millbrook" })
}

test "a street that's already saved is found by a short form, or by its name in full" {
  var db = State {}
  db.streets.put("millbrook, north elm street", Place {
    name: "North Elm Street",
    town: "Millbrook",
  })

  db.streets.put("millbrook, oak ter", Place { name: "Oak Ter", town: "Millbrook" })
  expect in_millbrook(edit db, "N. Elm St") == "millbrook, north elm street"
  expect in_millbrook(edit db, "Oak Terrace") == "millbrook, oak ter"
}

test "streets that differ by a direction, or are named by a letter, are apart" {
  var db = State {}
  for name in ["S Elm St", "N Elm St", "Elm St", "N Street", "North Street"] {
    _ = in_millbrook(edit db, name)
  }

  expect db.streets.size() == 5
}

test "each short form stands for its own word, and no other" {
  var db = State {}
  for word in Word.all {
    expect in_millbrook(edit db, "{word.short} Elm St")
      == in_millbrook(edit db, "{word.full} Elm St")
  }

  expect db.streets.size() == Word.all.size
}

test "streets that were saved apart each keep the spellings that led to them" {
  var db = State {}
  db.streets.put("millbrook, n elm street", Place { name: "N Elm St", town: "Millbrook" })
  db.streets.put("millbrook, north elm street", Place { name: "North Elm St", town: "Millbrook" })
  expect in_millbrook(edit db, "n. elm street") == "millbrook, n elm street"
  expect in_millbrook(edit db, "north elm street") == "millbrook, north elm street"
  expect db.streets.size() == 2
}

fn place(name: Name, town: Name = "Millbrook") -> Place { Place { name, town } }

// How many households the second finds on its street.
fn households_found(first: Place, second: Place) -> Int {
  (ann, bo) = (joined("Ann"), joined("Bo"))
  ann.send(Server.households.set_up(first, home_details("Ann")))
  bo.send(Server.households.set_up(second, home_details("Bo")))
  bo.send(Server.our_street.overview())?.household_count else panic("Bo has set up")
}

test "neighbors who space or punctuate a name differently are on one street" with scenarios {
  (one, other) = each(
    (place("Elm Street", "Washington, D.C."), place("Elm Street", "Washington DC")),
    (place("J.F.K. Blvd"), place("JFK Blvd")),
    (place("N.W. 5th St"), place("NW 5th St")),
    (place("O'Neil Ave"), place("O Neil Ave")),
    (place("Mc Donald Ave"), place("McDonald Ave")),
    (place("N. Main St"), place("North Main Street")),
    (place("S. K Street"), place("South K Street")),
    (place("N.W. 5th St"), place("North W 5th St")),
    (place("W. O'Neil Ave"), place("West O Neil Ave")),
  )
  (first, second) = if each(false, true) { (other, one) } else { (one, other) }
  play(() => { expect households_found(first, second) == 2 })
}

test "streets whose names are only alike stay two" with scenarios {
  (first, second) = each(
    (place("N Street"), place("North Street")),
    (place("N Ash St"), place("Nash St")),
    (place("Elm St"), place("Elm Rd")),
    (place("NW 5th St"), place("NE 5th St")),
    (place("Elm St", "Oak Hill"), place("Hill Elm St", "Oak")),
  )
  play(() => { expect households_found(first, second) == 1 })
}

test "streets that were saved apart by their spacing keep their spellings, and others are found" {
  var db = State {}
  for (id, name) in [
    ("millbrook, j f k boulevard", "J.F.K. Blvd"),
    ("millbrook, jfk boulevard", "JFK Blvd"),
    ("millbrook, mc donald avenue", "Mc Donald Ave"),
    ("millbrook, north o neil terrace", "N O Neil Ter"),
    ("millbrook, north oneil terrace", "N O'Neil Ter"),
  ] {
    db.streets.put(id, Place { name, town: "Millbrook" })
  }

  expect in_millbrook(edit db, "J.F.K. Blvd") == "millbrook, j f k boulevard"
  expect in_millbrook(edit db, "JFK Blvd") == "millbrook, jfk boulevard"
  expect in_millbrook(edit db, "North O-Neil Terrace") == "millbrook, north o neil terrace"
  expect in_millbrook(edit db, "North ONeil Terrace") == "millbrook, north oneil terrace"
  expect in_millbrook(edit db, "McDonald Ave") == "millbrook, mc donald avenue"
  expect db.streets.size() == 5
}

test "what README.md says is still split, or wrongly joined" {
  for (one, other) in [
    ("E.B. White Rd", "EB White Rd"),
    ("St. John Ave", "StJohn Ave"),
    ("D.R. Horton Way", "DR Horton Way"),
    ("N Broadway", "North Broadway"),
    ("NW 5th St", "Northwest 5th St"),
    ("5th St", "Fifth St"),
    ("Église St", "Eglise St"),
  ] {
    expect key_of(place(one)) != key_of(place(other))
  }

  for (one, other) in [
    ("Green Wood Ln", "Greenwood Ln"),
    ("Oak Park Way", "Oak Pkwy"),
    ("Road 1.5", "Road 15"),
    ("S Park", "Spark"),
    ("E Street NW", "East Street NW"),
  ] {
    expect key_of(place(one)) == key_of(place(other))
  }
}

// The street has the open job "Gate". Returns its id too.
fn with_job_on(saved: Place) -> (State, Text) {
  var db = sample()
  id = find_or_add(edit db, saved)
  db.jobs.put("gate", Job { ..db.jobs.get("ann-job") else never, street_id: id })
  (db, id)
}

fn is_on_board(db: State, id: Str, typed: Search) -> Bool {
  now = saved_state.fake_tx("sam", Moment.epoch()).now
  board.search(backend.fake_user("sam"), db, now, typed, none).streets.any(it => it.id == id)
}

fn is_offered(db: State, id: Str, typed: Search) -> Bool {
  suggest(backend.fake_user("di"), db, typed).has(place_of(db, id))
}

fn expect_found_by(saved: Place, typed: Place) {
  var (db, id) = with_job_on(saved)
  if find_or_add(edit db, typed) != id { return }

  expect is_on_board(db, id, "gate {typed.name}")
    and is_on_board(db, id, "{typed.town} {typed.name} gate")
  expect not is_on_board(db, id, "{typed.name} tap") and not is_offered(db, id, "{typed.name} tap")
  var so_far = ""
  for letter in "{typed.name} {typed.town}".chars {
    so_far.push_char(letter)
    if words_of(so_far).is_empty() { continue }
    expect is_on_board(db, id, so_far) and is_offered(db, id, so_far)
  }
}

test "a street is found, letter by letter, by any words that would put a household on it" (
  name: Phrase,
  town: Phrase,
  styles: [Typed; 4],
) {
  (first, second) =
    (typed_place(name, town), typed_place(restyled(name, styles), restyled(town, styles)))
  expect_found_by(first, second)
  expect_found_by(second, first)
}

fn restyled(phrase: Phrase, styles: [Typed; 4]) -> Phrase {
  List.filled_by(phrase.size, n => Typed { ..styles[n], word: phrase[n].word })
}

test "a street is found, letter by letter, wherever the gaps fall" (
  one: Spelling,
  other: Spelling,
) {
  kind = Typed { ..other.kind, word: one.kind.word }
  expect_found_by(
    one.place(),
    Spelling { ..other, street: one.street, town: one.town, kind }.place(),
  )
}

test "a street is found by any parts of its name and town as they were written" (
  name: Phrase,
  town: Phrase,
  parts: [(u8, u8); 3],
) {
  saved = typed_place(name, town)
  letters = text_search.fold("{saved.name} {saved.town}").chars.list()
  var typed = ""
  for (skipped, size) in parts {
    from = Int(skipped) % letters.size
    for letter in letters[from..min(from + Int(size % 8), letters.size)] { typed.push_char(letter) }
    typed.add(" ")
  }

  (db, id) = with_job_on(saved)
  expect is_on_board(db, id, typed) and is_offered(db, id, typed)
}

test "a street that's spelled another way doesn't push out one that's written as it was typed" {
  var db = State {}
  for n in 0..8 { _ = find_or_add(edit db, place("Elm St", "Town {n}")) }
  _ = find_or_add(edit db, place("Elm Street", "Zion"))
  offered = suggest(backend.fake_user("di"), db, "Elm Street")
  expect offered.size == 8 and offered[0].town == "Zion" and offered[1].town == "Town 0"
}

test "a search ignores punctuation by itself only beside the street's name" {
  (db, id) = with_job_on(place("Elm St"))
  expect is_on_board(db, id, "Elm - Street") and not is_on_board(db, id, "gate -")
  (unnamed, its_id) = with_job_on(place("???"))
  expect is_on_board(unnamed, its_id, "- -")
}

test "a search that can be read in very many ways is still quick" {
  (db, id) = with_job_on(place("St ".repeat(20), "St ".repeat(20)))
  expect is_on_board(db, id, "s. ".repeat(80))
}
