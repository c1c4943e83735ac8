// The satellite's times, which are whole seconds since 1970 in UTC.
import time

pub const last_time = 253_402_300_799  // the end of the year 9999
pub const end_of_time = last_time + 1  // for a range that leaves out its end

pub type Time = Int where 0 <= it <= last_time

pub const hint = "expected a time such as 2027-03-01T10:00:00Z"

// Reads an RFC 3339 time that has no fraction of a second.
pub fn parse(text: Str) -> Time? {
  if text.has('.') { return none }
  Time.of((try time.parse(text)).seconds())
}

pub fn format(at: Time) -> Text { time.format(Moment.from_seconds(at)).replace(".000", "") }

pub fn of_moment(moment: Moment) -> Time {
  Time.of(moment.seconds()) else panic("the clock is outside the years 1970 to 9999")
}

expect parse("1970-01-01T01:01:00+01:00") == 60
expect format(last_time) == "9999-12-31T23:59:59Z"
expect parse(each("1969-12-31T23:59:59Z", "2027-03-01T10:00:00.5Z", "10:00", "")) is none

test "a time reads back as it was written" (at: Time) { expect parse(format(at)) == at }
