// Matching rows against what someone has typed into a search.
import text_search
import ../share/words { Search }
import ./street_names
import ./streets { Place }

// What was typed between two spaces. `parts` has it folded, as it's looked for in a text. Each of
// its `words` has a list of the ways to read it in a street's name, as "dr" may be the start of
// Drake, or short for Drive.
type Term { parts: List<Text>, words: List<List<Text>> }

// A search, to be tried on many rows. That's why a Search is short. A street may have many rows, so
// `unspelled` remembers what each has left to be found.
pub type Finder { terms: List<Term>, unspelled: Map<Place, List<Text>> = Map() }

pub fn Finder.new(search: Search) -> Finder {
  terms = search.split(' ').list().filter(typed => not typed.is_empty()).map(typed => Term {
    parts: text_search.fold(typed).split(' ').list().map(part => Text(part)),
    words: street_names.words_of(typed)
      .map(word => street_names.full_forms_of(word) + [text_search.fold(word)]),
  })

  Finder { terms }
}

// Whether each term is somewhere in the text.
pub fn Finder.finds_as_written(self, text: Str) -> Bool {
  folded = text_search.fold(text)
  @terms.all(term => term.parts.all(part => folded.contains(part)))
}

// Whether each term is somewhere in the text, or spells some of the street's name or its town.
pub fn Finder.finds(edit self, text: Str, place: Place) -> Bool {
  if not @unspelled.has(place) { @unspelled[place] = unspelled_by(place, @terms) }
  folded = text_search.fold(text)
  @unspelled[place].all(part => folded.contains(part))
}

// The parts of the terms that spell nothing of the street's name or its town. A word has to begin
// where one of theirs does, or where the last one ended. So "Mc Donald" spells McDonald, but "tree"
// isn't in Elm St.
fn unspelled_by(place: Place, terms: [Term]) -> List<Text> {
  if terms.is_empty() { return [] }

  (name, town) = street_names.words_in_full(place)
  var letters = "", starts = List<Size>()
  for word in name + town {
    starts.push(letters.size)
    letters.add(text_search.fold(word))
  }

  // Punctuation by itself is ignored beside a street's words, or if its name is nothing else.
  var rest = List<Term>(), ends = List<Size>(), is_named = name.is_empty()
  for term in terms {
    var is_spelled = not term.words.is_empty()
    for readings in term.words {
      ends.extend(starts)
      ends = ends_of(readings, letters, ends)
      if ends.is_empty() { is_spelled = false }
    }

    if is_spelled { is_named = true } else { rest.push(term) }
  }

  if is_named { rest.retain(term => not term.words.is_empty()) }
  rest.flat_map(term => term.parts)
}

// Where a word can end in these letters, if it begins at one of the starts.
fn ends_of(readings: [Text], letters: [u8], starts: [Size]) -> List<Size> {
  var ends = List<Size>()
  for start in starts {
    for reading in readings {
      end = start + reading.size
      if letters[start..].starts_with(reading) and not ends.has(end) { ends.push(end) }
    }
  }

  ends
}
