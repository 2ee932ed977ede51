// How amounts and times are written.
import time

pub fn dollars(cents: i128) -> Text {
  whole = "${Int(cents / 100).with_commas()}"
  if cents % 100 == 0 { whole } else { "{whole}.{Int(cents % 100).zero_pad(2)}" }
}

// The date is in figures, since a month's name would be withheld if Jan or May were listed.
pub fn timestamp(moment: Moment, offset: Duration) -> Text {
  clock = time.time_of_day(moment + offset)
  "{time.date(moment + offset)} {clock.hour.zero_pad(2)}:{clock.minute.zero_pad(2)} {zone(offset)}"
}

fn zone(offset: Duration) -> Text {
  if offset == 0s { return "UTC" }
  sign = if offset < 0s { "-" } else { "+" }
  minutes = offset.abs() / 1m
  "UTC{sign}{(minutes / 60).zero_pad(2)}:{(minutes % 60).zero_pad(2)}"
}

// The time that the policy allows for a notice.
pub fn allowance(hours: Int) -> Text {
  if hours > 72 and hours % 24 == 0 {
    "{hours / 24} days"
  } else {
    hours.with_noun("hour", "hours")
  }
}

// This rounds down, so a countdown never promises more time than there is.
pub fn span(length: Duration) -> Text {
  (days, hours, minutes) = (length / 24h, length / 1h % 24, length / 1m % 60)
  if days > 0 {
    return if hours > 0 { "{days}d {hours}h" } else { "{days}d" }
  }

  if hours > 0 {
    return if minutes > 0 { "{hours}h {minutes}m" } else { "{hours}h" }
  }

  "{minutes}m"
}

expect [allowance(1), allowance(72), allowance(120)] == ["1 hour", "72 hours", "5 days"]
expect [span(0s), span(61m), span(24h + 59m), span(49h)] == ["0m", "1h 1m", "1d", "2d 1h"]
expect dollars(1_137_000) == "$11,370" and dollars(5) == "$0.05"
expect timestamp(Moment.epoch(), -210m) == "1969-12-31 20:30 UTC-03:30"
