// How the page writes money and time.
import locale
import ../../share/money { Usd }
import ../../share/terms { Terms }

pub fn dollars(amount: Usd) -> Text { locale.money_minor(amount.units, "USD") }

pub fn day(at: Moment) -> Text {
  "{locale.moment_date(at, :short_weekday)}, {locale.moment_date(at, :month_and_day)}"
}

pub fn when(terms: Terms) -> Text {
  "{day(terms.starts)}, {locale.moment_time(terms.starts)} – {locale.moment_time(terms.ends())}"
}

pub fn length(minutes: Int) -> Text {
  match (minutes / 60, minutes % 60) {
    (0, rest) => "{rest} min"
    (hours, 0) => "{hours} hr"
    (hours, rest) => "{hours} hr {rest} min"
  }
}

expect [59, 60, 135].map(minutes => length(minutes)) == ["59 min", "1 hr", "2 hr 15 min"]
