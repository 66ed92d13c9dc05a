// When the visits in scenes are. A scene starts on Monday, March 1, 2027, just after 9:00 AM.
import time
import ../../share/money { Price }
import ../../share/terms { Terms }

// From 10:00 AM to noon, so it's a day away.
pub fn tuesday(fee: Price = 40.00) -> Terms {
  Terms { starts: time.parse("2027-03-02T10:00:00Z") else never, length: 120, fee }
}

// The same visit, two days later.
pub fn thursday_at_ten() -> Terms { tuesday().at(tuesday().starts + 48h) }

// The start that a scene proposes, unless it names another.
pub fn thursday_at_two() -> Moment { tuesday().starts + 52h }

// A line can break only at a plain space, so not within a date or a time of day.
pub const tuesday_slot = "Tue,\u{a0}Mar\u{a0}2, 10:00\u{a0}AM – 12:00\u{a0}PM"
pub const thursday_slot = "Thu,\u{a0}Mar\u{a0}4, 2:00\u{a0}PM – 4:00\u{a0}PM"
