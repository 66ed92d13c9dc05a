// How the page writes money and time.
import locale
import ../../share/money { Usd }
import ../../share/terms { Terms }

pub fn dollars(amount: Usd) -> Text { locale.money_minor(amount.units, "USD") }

// This is done in the text and not by a style, so that it also holds in a dialog's question.
pub fn on_one_line(text: Str) -> Text { text.replace(" ", "\u{a0}") }

pub fn day(at: Moment) -> Text {
  on_one_line("{locale.moment_date(at, :short_weekday)}, {locale.moment_date(at, :month_and_day)}")
}

pub fn time_of_day(at: Moment) -> Text { on_one_line(locale.moment_time(at)) }

pub fn when(terms: Terms) -> Text {
  "{day(terms.starts)}, {time_of_day(terms.starts)} – {time_of_day(terms.ends())}"
}

pub fn length(minutes: Int) -> Text {
  match (minutes / 60, minutes % 60) {
    (0, rest) => "{rest} min"
    (hours, 0) => "{hours} hr"
    (hours, rest) => "{hours} hr {rest} min"
  }
}

expect [59, 60, 135].map(minutes => length(minutes)) == ["59 min", "1 hr", "2 hr 15 min"]
