// Whether a telling came after its deadline, and by how long.
import ./notices { meets }
import ./policy { Duty }
import ./report { Report }
import ./telling { Telling }

// The telling at this place was the earliest to cover a duty that still applies, and came this long
// after that duty's own deadline. Of two at one time, the earlier is the one that was entered
// first.
spec fn missed(report: Report, place: Int, duty: Duty, by: Duration, now: Moment) -> Bool {
  report.tellings.get(place) is some(telling)
    and report.known_at is some(known)
    and report.policy.recipient_named(telling.recipient) is some(recipient)
    and recipient.duties.has(duty)
    and telling.covers_duty(duty)
    and meets(report, duty.condition)
    and known + 1h * duty.hours < telling.at <= now
    and by == telling.at - (known + 1h * duty.hours)
    and every i, other in report.tellings {
      if other.is_to(telling.recipient) and other.covers_duty(duty) {
        other.at > telling.at or (other.at == telling.at and i >= place)
      }
    }
}

// How late the telling at this place in `report.tellings` was, or none if it wasn't.
pub fn lateness(report: Report, place: Int, now: Moment) -> Duration? {
  require 0 <= place < report.tellings.size
  claim if result is some(by) {
    any duty: Duty { missed(report, place, duty, by, now) }
  }

  claim every duty: Duty {
    every by: Duration {
      if missed(report, place, duty, by, now) { result is some(longest) and by <= longest }
    }
  }

  recipient = try report.policy.recipient_named(report.tellings[place].recipient)
  duties = recipient.duties.filter(
    duty => is_first_to_cover(report.tellings, place, duty) and meets(report, duty.condition)
  )
  urgent = try duties.min_by(duty => duty.hours)
  due = (try report.known_at) + 1h * urgent.hours
  at = report.tellings[place].at
  if due < at <= now { at - due } else { none }
}

fn is_first_to_cover(tellings: [Telling], place: Int, duty: Duty) -> Bool {
  (at, name) = (tellings[place].at, tellings[place].recipient[..])
  tellings[place].covers_duty(duty)
    and not tellings.any(other => other.at < at and other.covers_duty(duty) and other.is_to(name))
    and not tellings[..place].any(
      other => other.at == at and other.covers_duty(duty) and other.is_to(name)
    )
}
