// How a copy writes amounts and times.
import time

pub fn dollars(cents: i128) -> Text {
  whole = "${Int(cents / 100).with_commas()}"
  if cents % 100 == 0 { whole } else { "{whole}.{Int(cents % 100).zero_pad(2)}" }
}

// The date is in figures, since a month's name would be withheld if Jan or May were listed.
pub fn timestamp(moment: Moment, offset: Duration) -> Text {
  clock = time.time_of_day(moment + offset)
  "{time.date(moment + offset)} {clock.hour.zero_pad(2)}:{clock.minute.zero_pad(2)} {zone(offset)}"
}

fn zone(offset: Duration) -> Text {
  if offset == 0s { return "UTC" }
  sign = if offset < 0s { "-" } else { "+" }
  minutes = offset.abs() / 1m
  "UTC{sign}{(minutes / 60).zero_pad(2)}:{(minutes % 60).zero_pad(2)}"
}

expect dollars(1_137_000) == "$11,370" and dollars(5) == "$0.05"
expect timestamp(Moment.epoch(), -210m) == "1969-12-31 20:30 UTC-03:30"
