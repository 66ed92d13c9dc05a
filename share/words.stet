// The texts that people type. A form shows the message that follows each `where`.

pub type Phone = Text where it.char_count() <= 30, "Keep the phone number to 30 characters."
pub type Remark = Text where it.char_count() <= 300, "Keep this to 300 characters."

pub type Title = Text
  where not it.is_blank() and it.char_count() <= 80, "Say what needs doing, in up to 80 characters."

pub type Name = Text
  where not it.is_blank() and it.char_count() <= 60, "Fill this in, with up to 60 characters."

// This many bytes hold any street's name.
const longest_search = 240

pub type Search = Text where it.size <= longest_search, "Shorten your search."

// A long paste shouldn't put an error in place of the screen that's being searched.
pub fn as_search(typed: Str) -> Search { Text(typed.first_bytes(longest_search)) }
