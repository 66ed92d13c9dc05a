// How earlier releases matched streets. They saved some spellings as two streets that
// street_names.stet counts as one, and each of those keeps the spellings that led to it then.
//
// These rules are history, so don't change them. When today's rule comes to join more, add what it
// was until then, last in `closest`.
import ./street_names { ShortForm }
import ./streets { Place }

// Chooses among the saved streets that have this place's key, and returns its id.
pub fn closest(known: [(Text, Place)], place: Place) -> Text? {
  found = known.first_where(((_, saved)) => saved == place)
    else known.first_where(((_, saved)) => by_first_rule(saved) == by_first_rule(place))
    else known.first_where(((_, saved)) => by_second_rule(saved) == by_second_rule(place))
    else known.first()
  found?.0
}

const first_forms: List<ShortForm> = [:st, :saint, :rd, :ave, :ln, :dr, :ct, :pl, :blvd]
const second_forms: List<ShortForm> = first_forms + [:ter, :cir, :pkwy, :hwy]
const second_directions: List<ShortForm> = [:n, :s, :e, :w]

// Both rules compared the words of the name and of the town, gaps and all.
fn by_first_rule(place: Place) -> (List<Text>, List<Text>) {
  (words_with(first_forms, place.name), words_with(first_forms, place.town))
}

fn by_second_rule(place: Place) -> (List<Text>, List<Text>) {
  var name = words_with(second_forms, place.name)
  if name.size >= 3 { name[0] = spelled_out(second_directions, name[0]) }
  (name, words_with(second_forms, place.town))
}

fn words_with(forms: [ShortForm], text: Str) -> List<Text> {
  street_names.words_of(text).map(word => spelled_out(forms, word))
}

fn spelled_out(forms: [ShortForm], word: Str) -> Text {
  Text(if ShortForm.from_name(word) is some(form) and forms.has(form) { form.full } else { word })
}
