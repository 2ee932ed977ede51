// Who must be told and by when, by a report's policy.
import ./policy { Condition, Duty, Recipient, distinct_names, is_same_name }
import ./report { Harm, Person, PersonNumber, Relation, Report }
import ./severity { Severity, severity_of }

// What happened to this person is enough to meet the condition.
pub fn fits(person: Person, condition: Condition) -> Bool {
  condition is :outcome(harm, relation)
    and person.harm.is_at_least(harm)
    and (relation is none or relation == person.relation)
}

pub fn must_hear_of(recipient: Recipient, person: Person) -> Bool {
  (recipient.hears_of_each_death and person.harm == :died)
    or recipient.duties.any(duty => fits(person, duty.condition))
}

pub fn meets(report: Report, condition: Condition) -> Bool {
  match condition {
    :every_incident => true
    :severity(severity) => severity_of(report).is_at_least(severity)
    :hazard(hazard) => report.hazards.has(hazard)
    :damage(amount) => not report.damage.is_empty() and report.damage_cents() >= amount.units
    :outcome(_, _) => report.people.any((_, person) => fits(person, condition))
  }
}

// `due` is none until the report says when the incident became known.
pub data Notice { recipient: Recipient, duty: Duty, due: Moment? }

// A recipient gets one notice, under the most urgent of their duties. This isn't given the present
// time, so filling in the form late can't move a deadline.
pub fn notice_for(report: Report, recipient: Recipient) -> Notice? {
  claim every duty in recipient.duties {
    if meets(report, duty.condition) { result is some(notice) and notice.duty.hours <= duty.hours }
  }

  claim if result is some(notice) {
    notice.recipient == recipient
      and recipient.duties.has(notice.duty)
      and meets(report, notice.duty.condition)
      and runs_from(notice, report.known_at)
  }

  duties = recipient.duties.filter(duty => meets(report, duty.condition))
  urgent = try duties.min_by(duty => duty.hours)
  Notice { recipient, duty: urgent, due: report.known_at.map(known => known + 1h * urgent.hours) }
}

// The notice to whoever has this name in the report's policy.
pub fn notice_to(report: Report, name: Str) -> Notice? {
  claim every recipient in report.policy.terms.recipients {
    if is_same_name(recipient.name, name) { result == notice_for(report, recipient) }
  }

  claim if result is some(notice) {
    report.policy.terms.recipients.has(notice.recipient)
      and is_same_name(notice.recipient.name, name)
  }

  notice_for(report, try report.policy.recipient_named(name))
}

spec fn runs_from(notice: Notice, known_at: Moment?) -> Bool {
  if known_at is some(known) {
    notice.due == known + 1h * notice.duty.hours
  } else {
    notice.due is none
  }
}

// Everyone who must be told, with the most urgent first.
pub fn notices_of(report: Report) -> List<Notice> {
  claim every notice in result {
    runs_from(notice, report.known_at)
      and meets(report, notice.duty.condition)
      and notice.recipient.duties.has(notice.duty)
      and report.policy.terms.recipients.has(notice.recipient)
  }

  claim every recipient in report.policy.terms.recipients {
    if notice_for(report, recipient) is some(notice) { result.has(notice) }
  }

  claim every later in 0..result.size {
    every earlier in 0..later { result[earlier].duty.hours <= result[later].duty.hours }
  }

  report.policy.terms.recipients
    .filter_map(recipient => notice_for(report, recipient))
    .sorted_by(notice => notice.duty.hours)
}

// What had happened to one person when a notice was ticked.
pub data Outcome { number: PersonNumber, relation: Relation, harm: Harm }

// When someone was told, and how bad the incident was when that was recorded. The harm is kept too,
// since a death is news even if the incident was already critical, and so is a second death.
pub data Telling {
  // This is the name that they had then, which the report's policy may no longer have.
  recipient: Text,
  at: Moment,
  severity: Severity,
  worst_harm: Harm,
  // This is none in a tick that was saved before outcomes were kept.
  outcomes: List<Outcome>? = none,
  // The conditions of the recipient's duties that it covered.
  conditions: List<Condition>,
}

pub fn Telling.new(report: Report, recipient: Recipient, at: Moment) -> Telling {
  outcomes = report.people.map((number, person) => Outcome {
    number,
    relation: person.relation,
    harm: person.harm,
  })

  duties = recipient.duties.filter(duty => meets(report, duty.condition))
  Telling {
    recipient: recipient.name,
    at,
    severity: severity_of(report),
    worst_harm: report.worst_harm(),
    outcomes,
    conditions: duties.map(duty => duty.condition),
  }
}

pub fn Telling.is_to(self, name: Str) -> Bool { is_same_name(@recipient, name) }

pub fn tell(edit report: Report, recipient: Recipient, at: Moment) {
  claim report.tellings == old report.tellings + [Telling(old report, recipient, at)]

  report.tellings.push(Telling(report, recipient, at))
}

// The places in `report.tellings` of this recipient's tellings whose time has come, earliest first.
pub fn history_of(report: Report, name: Str, now: Moment) -> List<Int> {
  claim every place in result { 0 <= place < report.tellings.size }
  claim every place, telling in report.tellings {
    result.has(place) == (telling.is_to(name) and telling.at <= now)
  }

  claim every later in 0..result.size {
    every earlier in 0..later {
      report.tellings[result[earlier]].at <= report.tellings[result[later]].at
    }
  }

  var places = List<Int>()
  for place, telling in report.tellings {
    if telling.is_to(name) and telling.at <= now { places.push(place) }
  }

  places.sorted_by(place => report.tellings[place].at)
}

// "They already knew", so the last telling that counts covers the present facts, at its old time.
pub fn amend_last_telling(edit report: Report, recipient: Recipient, now: Moment) {
  claim report.tellings.size == old report.tellings.size
  claim every place, was in old report.tellings {
    if history_of(old report, recipient.name, now).last() == place {
      is_amended_from(
        report.tellings[place],
        was,
        Telling(old report, recipient, was.at),
        old report,
      )
    } else {
      report.tellings[place] == was
    }
  }

  last = history_of(report, recipient.name, now).last() else return
  was = copy report.tellings[last]
  fresh = Telling(report, recipient, was.at)

  // What it covered under an earlier policy counts again if the report is moved back.
  kept = was.conditions.filter(
    condition => meets(report, condition) and not fresh.conditions.has(condition)
  )
  report.tellings[last] = Telling {
    ..fresh,
    recipient: was.recipient,
    conditions: fresh.conditions + kept,
  }
}

spec fn is_amended_from(telling: Telling, was: Telling, fresh: Telling, report: Report) -> Bool {
  telling == Telling { ..fresh, recipient: was.recipient, conditions: telling.conditions }
    and every condition: Condition {
      telling.conditions.has(condition)
        == (fresh.conditions.has(condition)
          or (was.conditions.has(condition) and meets(report, condition)))
    }
}

// The names of those who have a telling, though no notice to them applies any longer.
pub fn former_recipients(report: Report) -> List<Text> {
  claim every name in result { notice_to(report, name) is none }
  claim every telling in report.tellings {
    (any name in result { telling.is_to(name) }) or notice_to(report, telling.recipient) is not none
  }

  listed = report.policy.names().filter(name => report.tellings.any(telling => telling.is_to(name)))
  names = listed + report.tellings.map(telling => telling.recipient)
  distinct_names(names.filter(name => notice_to(report, name) is none))
}

// The telling at this place was the earliest to cover a duty that still applies, and came this long
// after that duty's own deadline. Of two at one time, the earlier is the one that was entered
// first.
spec fn missed(report: Report, place: Int, duty: Duty, by: Duration, now: Moment) -> Bool {
  report.tellings.get(place) is some(telling)
    and report.known_at is some(known)
    and report.policy.recipient_named(telling.recipient) is some(recipient)
    and recipient.duties.has(duty)
    and telling.knew_of(duty)
    and meets(report, duty.condition)
    and known + 1h * duty.hours < telling.at <= now
    and by == telling.at - (known + 1h * duty.hours)
    and every i, other in report.tellings {
      if other.is_to(telling.recipient) and other.knew_of(duty) {
        other.at > telling.at or (other.at == telling.at and i >= place)
      }
    }
}

// How late the telling at this place in `report.tellings` was, or none if it wasn't.
pub fn lateness(report: Report, place: Int, now: Moment) -> Duration? {
  require 0 <= place < report.tellings.size
  claim if result is some(by) {
    any duty: Duty { missed(report, place, duty, by, now) }
  }

  claim every duty: Duty {
    every by: Duration {
      if missed(report, place, duty, by, now) { result is some(longest) and by <= longest }
    }
  }

  recipient = try report.policy.recipient_named(report.tellings[place].recipient)
  duties = recipient.duties.filter(
    duty => is_first_to_cover(report.tellings, place, duty) and meets(report, duty.condition)
  )
  urgent = try duties.min_by(duty => duty.hours)
  due = (try report.known_at) + 1h * urgent.hours
  at = report.tellings[place].at
  if due < at <= now { at - due } else { none }
}

fn is_first_to_cover(tellings: [Telling], place: Int, duty: Duty) -> Bool {
  (at, name) = (tellings[place].at, tellings[place].recipient[..])
  tellings[place].knew_of(duty)
    and not tellings.any(other => other.at < at and other.covers_duty(name, duty))
    and not tellings[..place].any(other => other.at == at and other.covers_duty(name, duty))
}

fn Telling.covers_duty(self, name: Str, duty: Duty) -> Bool { @knew_of(duty) and @is_to(name) }

pub type Standing =
  | undated
  | open(left: Duration)
  | overdue(by: Duration)
  | told
  | told_late(by: Duration)
  | outdated  // They were told, but there's more for them to hear of now.

// They have a telling whose time has come, and nothing is worse than that one said.
pub spec fn has_been_told(report: Report, recipient: Recipient, now: Moment) -> Bool {
  any told in report.tellings {
    told.is_to(recipient.name) and told.at <= now and leaves_no_news(told, recipient, report)
  }
}

pub spec fn leaves_no_news(told: Telling, recipient: Recipient, report: Report) -> Bool {
  told.severity.is_at_least(severity_of(report))
    and not told.may_lack_a_death(recipient, report)
    and (every duty in recipient.duties {
      if meets(report, duty.condition) { told.knew_of(duty) }
    })
    and every number, person in report.people {
      told.worst_harm.is_at_least(person.harm)
        and if must_hear_of(recipient, person) { told.covers(number, person, recipient) }
    }
}

pub fn Notice.standing(self, report: Report, now: Moment) -> Standing {
  spec is_ticked = any tick in report.tellings { tick.is_to(@recipient.name) and tick.at <= now }
  claim (result is :told | :told_late(_)) == has_been_told(report, @recipient, now)
  claim match result {
    :undated => not is_ticked and @due is none
    :open(left) => not is_ticked and @due is some(due) and now <= due and left == due - now
    :overdue(by) => not is_ticked and @due is some(due) and now > due and by == now - due
    :told => every place, telling in report.tellings {
      if telling.is_to(@recipient.name) { lateness(report, place, now) is none }
    }
    :told_late(by) => is_longest_delay(by, report, @recipient.name, now)
    :outdated => is_ticked
  }

  // Nobody is blamed for a deadline unless a telling covered its duty, and missed it.
  claim if result is :told_late(by) {
    report.known_at is some(known) and any telling in report.tellings {
      any duty: Duty {
        telling.knew_of(duty) and by == telling.at - (known + 1h * duty.hours)
      }
    }
  }

  history = history_of(report, @recipient.name, now)
  if not history.is_empty() {
    if not history.any(place => report.tellings[place].is_up_to_date(@recipient, report)) {
      return :outdated
    }

    longest = history.filter_map(place => lateness(report, place, now)).max() else return :told
    return :told_late(longest)
  }

  due = @due else return :undated
  if now > due { :overdue(now - due) } else { :open(due - now) }
}

spec fn is_longest_delay(by: Duration, report: Report, name: Str, now: Moment) -> Bool {
  (any place, telling in report.tellings {
    telling.is_to(name) and lateness(report, place, now) == by
  })
    and every place, telling in report.tellings {
      if telling.is_to(name) and lateness(report, place, now) is some(delay) { delay <= by }
    }
}

pub fn Telling.is_up_to_date(self, recipient: Recipient, report: Report) -> Bool {
  claim result == leaves_no_news(self, recipient, report)

  @severity.is_at_least(severity_of(report))
    and @worst_harm.is_at_least(report.worst_harm())
    and not @may_lack_a_death(recipient, report)
    and recipient.duties.all(duty => @knew_of(duty) or not meets(report, duty.condition))
    and report.people.all(
      (number, person) => @covers(number, person, recipient) or not must_hear_of(recipient, person)
    )
}

// An old tick that has only the worst outcome can't vouch for more than one death.
fn Telling.may_lack_a_death(self, recipient: Recipient, report: Report) -> Bool {
  @outcomes is none
    and recipient.hears_of_each_death
    and report.people.count((_, person) => person.harm == :died) > 1
}

// The hours play no part, so a telling still covers a duty that another policy gives other hours.
fn Telling.knew_of(self, duty: Duty) -> Bool { @conditions.has(duty.condition) }

// What the person was on site as only matters to a row that's just for some people.
fn Telling.covers(self, number: PersonNumber, person: Person, recipient: Recipient) -> Bool {
  outcomes = @outcomes else return true
  outcomes.any(
    known => known.number == number
      and known.harm.is_at_least(person.harm)
      and recipient.duties.all(
        duty => not fits(person, duty.condition) or is_open_to(known.relation, duty.condition)
      )
  )
}

fn is_open_to(relation: Relation, condition: Condition) -> Bool {
  if condition is :outcome(_, some(only)) { only == relation } else { true }
}

// The notices that are still to be given, or given again, with the most urgent first.
pub fn outstanding_notices(report: Report, now: Moment) -> List<Notice> {
  claim every notice in notices_of(report) {
    result.has(notice) == not has_been_told(report, notice.recipient, now)
  }

  claim every notice in result {
    is_owed(report, notice.recipient, notice.duty, now) and runs_from(notice, report.known_at)
  }

  // The page shows the first of these, and says "Everyone has been told" if there's none. Neither
  // can hide a duty that's more urgent.
  claim every recipient in report.policy.terms.recipients {
    every duty in recipient.duties {
      if is_owed(report, recipient, duty, now) {
        result.first() is some(next) and next.duty.hours <= duty.hours
      }
    }
  }

  notices = notices_of(report)
  left = notices.filter(notice => notice.standing(report, now) is not :told | :told_late(_))
  prove every notice in left { left[0].duty.hours <= notice.duty.hours }
  left
}

spec fn is_owed(report: Report, recipient: Recipient, duty: Duty, now: Moment) -> Bool {
  recipient.duties.has(duty)
    and meets(report, duty.condition)
    and not has_been_told(report, recipient, now)
}
