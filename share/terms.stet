// When a visit is, how long it lasts and what it costs to call the helper out.
import ./money { Price }

// Nothing that takes over twelve hours is an odd job.
pub type Minutes = Int where 1 <= it <= 720, "Enter a number of minutes from 1 to 720."

pub data Terms { starts: Moment, length: Minutes, fee: Price }

pub fn Terms.ends(self) -> Moment { @starts + 1m * @length }

pub fn Terms.at(self, starts: Moment) -> Terms { Terms { ..self, starts } }

// One visit may start at the moment when another ends.
pub fn Terms.overlaps(self, other: Terms) -> Bool {
  claim result == any moment: Moment { @covers(moment) and other.covers(moment) }

  later_start = max(@starts, other.starts)
  later_start - @starts < 1m * @length and later_start - other.starts < 1m * other.length
}

spec fn Terms.covers(self, moment: Moment) -> Bool {
  0 <= moment.micros() - @starts.micros() < @length * 60_000_000
}

test "two visits overlap only if they share some time" {
  hour = Terms { starts: Moment.epoch(), length: 60, fee: 0.00 }
  expect hour.overlaps(Terms { ..hour, starts: hour.starts + each(-59m, 0m, 59m) })
  expect hour.overlaps(Terms { ..hour, starts: hour.starts + 10m, length: 5 })
  expect not hour.overlaps(Terms { ..hour, starts: hour.starts + each(-60m, 60m) })

  // Its end is clamped to its start.
  last_of_all = Terms { ..hour, starts: Moment.checked_from_micros(1 << 59) else never }
  expect last_of_all.overlaps(last_of_all)
}
