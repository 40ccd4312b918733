// Times are whole seconds since 1970 in UTC, and a day is the unit of storage.
import time

pub const day_seconds = 86_400

// The years 0 to 9999, which are all that RFC 3339 can write.
pub const earliest = -62_167_219_200
pub const latest = 253_402_300_799

pub type Second = Int where earliest <= it <= latest
pub type Day = time.DayNumber

// Includes `from`, and leaves out `until`.
pub data Period { from: Int, until: Int }

pub fn Period.has(self, at: Int) -> Bool { @from <= at < @until }

pub fn Period.overlaps(self, other: Period) -> Bool {
  max(@from, other.from) < min(@until, other.until)
}

pub fn day_of(at: Second) -> Day { at.floor_div(day_seconds) }

pub fn whole_day(day: Day) -> Period {
  Period { from: day * day_seconds, until: (day + 1) * day_seconds }
}

// Reads an RFC 3339 time with any offset from UTC. A fraction has to be under a microsecond.
pub fn parse(text: [u8]) -> Second? {
  micros = (try time.parse(text)).micros()
  if micros % 1_000_000 != 0 { return none }
  Second.of(micros / 1_000_000)
}

pub fn format(at: Second) -> Text { time.Timestamp.of(Moment.from_seconds(at)).format_fixed(0) }

pub fn format_day(day: Day) -> Text { "{time.Date.from_day_number(day)}" }

expect parse("1970-01-01T01:01:00+01:00") == 60
expect parse("1970-01-01T00:00:00.000Z") == 0
expect parse("1970-01-01T00:00:00.5Z") is none
expect parse("1970-01-01T00:00:00.000001Z") is none
expect parse("1970-01-01T00:00:00.0000009Z") == 0
expect parse("1972-06-30T23:59:60Z") == parse("1972-07-01T00:00:00Z")
expect parse("1972-06-30T06:29:60Z") is none
expect parse("1970-01-01T00:00:00") is none
expect format(latest) == "9999-12-31T23:59:59Z"
expect format_day(day_of(-1)) == "1969-12-31"

test "a time reads back, and lies in its day" (at: Second) {
  expect parse(format(at)) == at
  expect whole_day(day_of(at)).has(at)
}
