// Matching rows against what someone has typed into a search.
import text_search
import ../share/words { Search }

// This runs for each row, which is why a Search is short.
pub fn has_words(text: Str, search: Search) -> Bool {
  folded = text_search.fold(text)
  text_search.fold(search).split(' ').list().all(word => folded.contains(word))
}
