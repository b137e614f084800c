// The meter's own clock, which shows local time. Lahore's clocks don't change for the summer, so
// every day is the same length.
import time

pub const seconds_per_day = 86_400

// Seconds since 1970 began, up to the end of the year 9999.
pub type LocalTime = Int where 0 <= it <= last_time

pub const last_time = 253_402_300_799

pub type MinuteOfDay = Int where 0 <= it < 24 * 60

// It's the same at every start, so that a ride costs the same whenever it's replayed.
pub const initial_time: LocalTime = parse("2027-01-01T12:00:00") else panic("that's a time")

// Reads a time such as 2027-01-07T21:30:00, or the same without its seconds.
pub fn parse(text: Str) -> LocalTime? {
  (date, rest) = text.cut('T')
  time_of_day = try time.TimeOfDay.parse(try rest)
  if text.has('.') { return none }
  LocalTime.of((try time.Date.parse(date)).at(time_of_day).seconds())
}

pub fn format(at: LocalTime) -> Text {
  moment = Moment.from_seconds(at)
  "{time.date(moment)}T{format_minute(minute_of_day(at))}:{(at % 60).zero_pad(2)}"
}

pub fn minute_of_day(at: LocalTime) -> MinuteOfDay { at % seconds_per_day / 60 }

// Reads a time such as 21:30.
pub fn parse_minute(text: Str) -> MinuteOfDay? {
  if text.count(":") != 1 { return none }
  time_of_day = try time.TimeOfDay.parse(text)
  time_of_day.hour * 60 + time_of_day.minute
}

pub fn format_minute(minute: MinuteOfDay) -> Text {
  "{(minute / 60).zero_pad(2)}:{(minute % 60).zero_pad(2)}"
}

test "any time reads back as it was written" (at: LocalTime) { expect parse(format(at)) == at }
