// Times that can't be right. The form points these out, and never corrects one by itself.
import ./report { Report }

pub table TimeProblem | message: Str {
  happened_in_future  | "The time that it happened is in the future."
  known_in_future     | "The time that it became known is in the future, which makes every deadline too late."
  known_too_early     | "It can't have become known before it happened."
  told_in_future      | "This time is in the future."
  told_too_early      | "This is before the incident became known."
}

pub fn time_problem(report: Report, now: Moment) -> TimeProblem? {
  if report.known_at is some(known) {
    if known > now { return :known_in_future }
    if report.happened_at is some(happened) and known < happened <= now { return :known_too_early }
  }

  if (try report.happened_at) > now { :happened_in_future } else { none }
}

pub fn telling_problem(report: Report, told_at: Moment, now: Moment) -> TimeProblem? {
  if told_at > now { return :told_in_future }
  if told_at < (try report.known_at) { :told_too_early } else { none }
}
