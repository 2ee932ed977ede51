// Who must be told and by when, by a report's policy.
import ./lateness { lateness }
import ./policy { Condition, Duty, Recipient, is_same_name }
import ./report { Person, Report }
import ./severity { severity_of }
import ./telling { history_of }
import ./telling_again { is_up_to_date }
import ./telling_claims { has_been_told }

// What happened to this person is enough to meet the condition.
pub fn fits(person: Person, condition: Condition) -> Bool {
  condition is :outcome(harm, relation)
    and person.harm.is_at_least(harm)
    and (relation is none or relation == person.relation)
}

pub fn must_hear_of(recipient: Recipient, person: Person) -> Bool {
  (recipient.hears_of_each_death and person.harm == :died)
    or recipient.duties.any(duty => fits(person, duty.condition))
}

pub fn meets(report: Report, condition: Condition) -> Bool {
  match condition {
    :every_incident => true
    :severity(severity) => severity_of(report).is_at_least(severity)
    :hazard(hazard) => report.hazards.has(hazard)
    :damage(amount) => not report.damage.is_empty() and report.damage_cents() >= amount.units
    :outcome(_, _) => report.people.any((_, person) => fits(person, condition))
  }
}

// `due` is none until the report says when the incident became known.
pub data Notice { recipient: Recipient, duty: Duty, due: Moment? }

// A recipient gets one notice, under the most urgent of their duties. This isn't given the present
// time, so filling in the form late can't move a deadline.
pub fn notice_for(report: Report, recipient: Recipient) -> Notice? {
  claim every duty in recipient.duties {
    if meets(report, duty.condition) { result is some(notice) and notice.duty.hours <= duty.hours }
  }

  claim if result is some(notice) {
    notice.recipient == recipient
      and recipient.duties.has(notice.duty)
      and meets(report, notice.duty.condition)
      and runs_from(notice, report.known_at)
  }

  duties = recipient.duties.filter(duty => meets(report, duty.condition))
  urgent = try duties.min_by(duty => duty.hours)
  Notice { recipient, duty: urgent, due: report.known_at.map(known => known + 1h * urgent.hours) }
}

// The notice to whoever has this name in the report's policy.
pub fn notice_to(report: Report, name: Str) -> Notice? {
  claim every recipient in report.policy.terms.recipients {
    if is_same_name(recipient.name, name) { result == notice_for(report, recipient) }
  }

  claim if result is some(notice) {
    report.policy.terms.recipients.has(notice.recipient)
      and is_same_name(notice.recipient.name, name)
  }

  notice_for(report, try report.policy.recipient_named(name))
}

spec fn runs_from(notice: Notice, known_at: Moment?) -> Bool {
  if known_at is some(known) {
    notice.due == known + 1h * notice.duty.hours
  } else {
    notice.due is none
  }
}

// Everyone who must be told, with the most urgent first.
pub fn notices_of(report: Report) -> List<Notice> {
  claim every notice in result {
    runs_from(notice, report.known_at)
      and meets(report, notice.duty.condition)
      and notice.recipient.duties.has(notice.duty)
      and report.policy.terms.recipients.has(notice.recipient)
  }

  claim every recipient in report.policy.terms.recipients {
    if notice_for(report, recipient) is some(notice) { result.has(notice) }
  }

  claim every later in 0..result.size {
    every earlier in 0..later { result[earlier].duty.hours <= result[later].duty.hours }
  }

  report.policy.terms.recipients
    .filter_map(recipient => notice_for(report, recipient))
    .sorted_by(notice => notice.duty.hours)
}

pub type Standing =
  | undated
  | open(left: Duration)
  | overdue(by: Duration)
  | told
  | told_late(by: Duration)
  | outdated  // They were told, but there's more for them to hear of now.

pub fn Notice.standing(self, report: Report, now: Moment) -> Standing {
  spec has_telling = any told in report.tellings { told.is_to(@recipient.name) and told.at <= now }
  claim (result is :told | :told_late(_)) == has_been_told(report, @recipient, now)
  claim match result {
    :undated => not has_telling and @due is none
    :open(left) => not has_telling and @due is some(due) and now <= due and left == due - now
    :overdue(by) => not has_telling and @due is some(due) and now > due and by == now - due
    :told => every place, telling in report.tellings {
      if telling.is_to(@recipient.name) { lateness(report, place, now) is none }
    }
    :told_late(by) => is_longest_delay(by, report, @recipient.name, now)
    :outdated => has_telling
  }

  history = history_of(report, @recipient.name, now)
  if not history.is_empty() {
    if not history.any(place => is_up_to_date(report.tellings[place], @recipient, report)) {
      return :outdated
    }

    longest = history.filter_map(place => lateness(report, place, now)).max() else return :told
    return :told_late(longest)
  }

  due = @due else return :undated
  if now > due { :overdue(now - due) } else { :open(due - now) }
}

spec fn is_longest_delay(by: Duration, report: Report, name: Str, now: Moment) -> Bool {
  (any place, telling in report.tellings {
    telling.is_to(name) and lateness(report, place, now) == by
  })
    and every place, telling in report.tellings {
      if telling.is_to(name) and lateness(report, place, now) is some(delay) { delay <= by }
    }
}

// The notices that are still to be given, or given again, with the most urgent first.
pub fn outstanding_notices(report: Report, now: Moment) -> List<Notice> {
  claim every notice in notices_of(report) {
    result.has(notice) == not has_been_told(report, notice.recipient, now)
  }

  claim every notice in result {
    is_owed(report, notice.recipient, notice.duty, now) and runs_from(notice, report.known_at)
  }

  // The page shows the first of these, and says "Everyone has been told" if there's none. Neither
  // can hide a duty that's more urgent.
  claim every recipient in report.policy.terms.recipients {
    every duty in recipient.duties {
      if is_owed(report, recipient, duty, now) {
        result.first() is some(next) and next.duty.hours <= duty.hours
      }
    }
  }

  notices = notices_of(report)
  left = notices.filter(notice => notice.standing(report, now) is not :told | :told_late(_))
  prove every notice in left { left[0].duty.hours <= notice.duty.hours }
  left
}

spec fn is_owed(report: Report, recipient: Recipient, duty: Duty, now: Moment) -> Bool {
  recipient.duties.has(duty)
    and meets(report, duty.condition)
    and not has_been_told(report, recipient, now)
}
