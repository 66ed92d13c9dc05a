// One household's bill for one visit, as a row in a table.
import fields
import ./money { Usd }

pub table Standing | label: Str {
  planned          | "Planned"
  due              | "Due"
  paid             | "Paid"
}

// `who` is the other side: the helper for a household, and the household for a helper.
pub data Entry {
  key id: Text,
  visit_id: Text,
  date: Moment,
  who: Text,
  jobs: Text,
  share: Usd,
  saved: Usd,
  total: Usd,
  standing: Standing,
}

pub Entry is fields.Fields
