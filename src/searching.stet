// Matching rows against what someone has typed into a search.
import text_search
import ../share/words { Search }
import ./street_names
import ./streets { Place }

// This runs for each row, which is why a Search is short.
pub fn has_words(text: Str, search: Search) -> Bool {
  folded = text_search.fold(text)
  text_search.fold(search).split(' ').list().all(word => folded.contains(word))
}

// What was typed between two spaces. Each of its words has a list of the ways to read it, as "dr"
// may be the start of Drake, or short for Drive.
pub type Term { typed: Text, words: List<List<Text>> }

pub fn terms_of(search: Search) -> List<Term> {
  search.split(' ').list().filter(typed => not typed.is_empty()).map(typed => Term {
    typed,
    words: street_names.words_of(typed)
      .map(word => street_names.full_forms_of(word) + [text_search.fold(word)]),
  })
}

// The rest of a search, less the terms that spell some of the street's name or its town. A word has
// to begin where one of theirs does, or where the last one ended. So "Mc Donald" spells McDonald,
// but "tree" isn't in Elm St.
pub fn without_street(terms: [Term], place: Place) -> Search {
  if terms.is_empty() { return "" }

  (name, town) = street_names.words_in_full(place)
  var letters = "", starts = List<Size>()
  for word in name + town {
    starts.push(letters.size)
    letters.add(text_search.fold(word))
  }

  // Punctuation by itself is ignored beside a street's words, or if its name is nothing else.
  var rest = List<Term>(), ends = List<Size>(), is_named = name.is_empty()
  for term in terms {
    var is_spelled = not term.words.is_empty()
    for readings in term.words {
      ends.extend(starts)
      ends = ends_of(readings, letters, ends)
      if ends.is_empty() { is_spelled = false }
    }

    if is_spelled { is_named = true } else { rest.push(term) }
  }

  if is_named { rest.retain(term => not term.words.is_empty()) }
  rest.map(term => term.typed).join(" ")
}

// Where a word can end in these letters, if it begins at one of the starts.
fn ends_of(readings: [Text], letters: [u8], starts: [Size]) -> List<Size> {
  var ends = List<Size>()
  for start in starts {
    for reading in readings {
      end = start + reading.size
      if letters[start..].starts_with(reading) and not ends.has(end) { ends.push(end) }
    }
  }

  ends
}
