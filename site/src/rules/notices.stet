// The second half of the sample policy, which says who must be told and by when.
import ./report { Harm, Person, PersonNumber, Relation, Report }
import ./severity { Severity, severity_of }

pub table Recipient | label: Str {
  site_manager      | "Site manager"
  family            | "Emergency contacts"
  director          | "Managing director"
  regulator         | "Safety regulator"
  environment       | "Environmental agency"
  human_resources   | "Human resources"
  contractor        | "Contractor's employer"
  insurer           | "Insurer"
  committee         | "Safety committee"
  staff             | "Staff notice board"
}

// The hours are hours that really pass, so nights, weekends and changes of the clocks all count.
pub table Duty        | recipient: Recipient | hours: Int | reason: Str {
  manager_at_once     | :site_manager        | 1          | "The incident is serious or critical"
  manager_routine     | :site_manager        | 24         | "Every incident is reported"
  family              | :family              | 2          | "A hospital admission or worse"
  director            | :director            | 4          | "The incident is critical"
  regulator_death     | :regulator           | 8          | "Someone died"
  regulator_admission | :regulator           | 24         | "A hospital admission or worse"
  environment         | :environment         | 24         | "A chemical escaped"
  human_resources     | :human_resources     | 48         | "An employee needed more than first aid"
  contractor          | :contractor          | 24         | "A contractor was hurt"
  insurer_visitor     | :insurer             | 48         | "A visitor was hurt"
  insurer_injury      | :insurer             | 72         | "Time off work or worse"
  insurer_damage      | :insurer             | 120        | "Damage of $2,500 or more"
  committee_early     | :committee           | 72         | "The incident is serious or critical"
  committee_routine   | :committee           | 168        | "Every incident is reviewed"
  staff               | :staff               | 168        | "The incident is moderate or worse"
}

// What happened to this person is enough to bring the duty, and its recipient must hear of them.
pub fn Duty.is_about(self, person: Person) -> Bool {
  match self {
    :family | :regulator_admission => person.harm.is_at_least(:admitted)
    :regulator_death | :manager_at_once | :director => person.harm == :died
    :human_resources => person.relation == :employee and person.harm.is_at_least(:treated)
    :contractor => person.relation == :contractor and person.harm != :unhurt
    :insurer_visitor => person.relation == :visitor and person.harm != :unhurt
    :insurer_injury => person.harm.is_at_least(:time_off)
    else => false
  }
}

pub fn Duty.applies(self, report: Report) -> Bool {
  match self {
    :manager_routine | :committee_routine => true
    :staff => severity_of(report).is_at_least(:moderate)
    :manager_at_once | :committee_early => severity_of(report).is_at_least(:serious)
    :director => severity_of(report).is_at_least(:critical)
    :environment => report.hazards.has(:chemical)
    :insurer_damage => report.damage_cents() >= 2_500_00
    :family | :regulator_admission | :regulator_death | :human_resources | :contractor
      | :insurer_visitor | :insurer_injury => report.people.any((_, person) => @is_about(person))
  }
}

// `due` is none until the report says when the incident became known.
pub data Notice { key recipient: Recipient, duty: Duty, due: Moment? }

// A recipient gets one notice, under the most urgent of their duties. This isn't given the present
// time, so filling in the form late can't move a deadline.
pub fn notice_for(report: Report, recipient: Recipient) -> Notice? {
  claim every duty: Duty {
    if duty.recipient == recipient and duty.applies(report) {
      result is some(notice) and notice.duty.hours <= duty.hours
    }
  }

  claim if result is some(notice) {
    notice.recipient == recipient
      and notice.duty.recipient == recipient
      and notice.duty.applies(report)
      and runs_from(notice, report.known_at)
  }

  duties = Duty.all.filter(duty => duty.recipient == recipient and duty.applies(report))
  urgent = try duties.min_by(duty => duty.hours)
  Notice { recipient, duty: urgent, due: report.known_at.map(known => known + 1h * urgent.hours) }
}

spec fn runs_from(notice: Notice, known_at: Moment?) -> Bool {
  if known_at is some(known) {
    notice.due == known + 1h * notice.duty.hours
  } else {
    notice.due is none
  }
}

// Everyone who must be told, with the most urgent first.
pub fn notices_of(report: Report) -> List<Notice> {
  claim every notice in result {
    runs_from(notice, report.known_at)
      and notice.duty.applies(report)
      and notice.duty.recipient == notice.recipient
  }

  claim every recipient: Recipient {
    if notice_for(report, recipient) is some(notice) { result.has(notice) }
  }

  claim every later in 0..result.size {
    every earlier in 0..later { result[earlier].duty.hours <= result[later].duty.hours }
  }

  Recipient.all
    .filter_map(recipient => notice_for(report, recipient))
    .sorted_by(notice => notice.duty.hours)
}

// What had happened to one person when a notice was ticked.
pub data Outcome { number: PersonNumber, relation: Relation, harm: Harm }

// When someone was told, and how bad the incident was when that was recorded. The harm is kept too,
// since a death is news even if the incident was already critical, and so is a second death.
pub data Telling {
  recipient: Recipient,
  at: Moment,
  severity: Severity,
  worst_harm: Harm,
  // These are none in a tick that was saved before they were kept.
  outcomes: List<Outcome>? = none,
  duties: List<Duty>? = none,
}

pub fn Telling.new(report: Report, recipient: Recipient, at: Moment) -> Telling {
  outcomes = report.people.map((number, person) => Outcome {
    number,
    relation: person.relation,
    harm: person.harm,
  })

  duties = Duty.all.filter(duty => duty.applies(report))
  Telling {
    recipient,
    at,
    severity: severity_of(report),
    worst_harm: report.worst_harm(),
    outcomes,
    duties,
  }
}

pub fn tell(edit report: Report, recipient: Recipient, at: Moment) {
  claim report.tellings == old report.tellings + [Telling(old report, recipient, at)]

  report.tellings.push(Telling(report, recipient, at))
}

// The places in `report.tellings` of this recipient's tellings whose time has come, earliest first.
pub fn history_of(report: Report, recipient: Recipient, now: Moment) -> List<Int> {
  claim every place in result { 0 <= place < report.tellings.size }
  claim every place, telling in report.tellings {
    result.has(place) == (telling.recipient == recipient and telling.at <= now)
  }

  claim every later in 0..result.size {
    every earlier in 0..later {
      report.tellings[result[earlier]].at <= report.tellings[result[later]].at
    }
  }

  var places = List<Int>()
  for place, telling in report.tellings {
    if telling.recipient == recipient and telling.at <= now { places.push(place) }
  }

  places.sorted_by(place => report.tellings[place].at)
}

// "They already knew", so the last telling that counts covers the present facts, at its old time.
pub fn amend_last_telling(edit report: Report, recipient: Recipient, now: Moment) {
  claim report.tellings.size == old report.tellings.size
  claim every place, was in old report.tellings {
    if history_of(old report, recipient, now).last() == place {
      report.tellings[place] == Telling(old report, was.recipient, was.at)
    } else {
      report.tellings[place] == was
    }
  }

  last = history_of(report, recipient, now).last() else return
  report.tellings[last] = Telling(report, recipient, report.tellings[last].at)
}

// Those who have a telling, though no notice to them applies any longer.
pub fn former_recipients(report: Report) -> List<Recipient> {
  claim every recipient in result { notice_for(report, recipient) is none }
  claim every telling in report.tellings {
    result.has(telling.recipient) or notice_for(report, telling.recipient) is not none
  }

  Recipient.all.filter(
    recipient => notice_for(report, recipient) is none
      and report.tellings.any(telling => telling.recipient == recipient)
  )
}

// The telling at this place was the earliest to cover a duty that still applies, and came this long
// after that duty's own deadline. Of two at one time, the earlier is the one that was entered
// first.
spec fn missed(report: Report, place: Int, duty: Duty, by: Duration, now: Moment) -> Bool {
  report.tellings.get(place) is some(telling)
    and report.known_at is some(known)
    and telling.recipient == duty.recipient
    and telling.knew_of(duty)
    and duty.applies(report)
    and known + 1h * duty.hours < telling.at <= now
    and by == telling.at - (known + 1h * duty.hours)
    and every i, other in report.tellings {
      if other.recipient == duty.recipient and other.knew_of(duty) {
        other.at > telling.at or (other.at == telling.at and i >= place)
      }
    }
}

// How late the telling at this place in `report.tellings` was, or none if it wasn't.
pub fn lateness(report: Report, place: Int, now: Moment) -> Duration? {
  require 0 <= place < report.tellings.size
  claim if result is some(by) {
    any duty: Duty { missed(report, place, duty, by, now) }
  }

  claim every duty: Duty {
    every by: Duration {
      if missed(report, place, duty, by, now) { result is some(longest) and by <= longest }
    }
  }

  duties = Duty.all.filter(
    duty => is_first_to_cover(report.tellings, place, duty) and duty.applies(report)
  )
  urgent = try duties.min_by(duty => duty.hours)
  due = (try report.known_at) + 1h * urgent.hours
  at = report.tellings[place].at
  if due < at <= now { at - due } else { none }
}

fn is_first_to_cover(tellings: [Telling], place: Int, duty: Duty) -> Bool {
  at = tellings[place].at
  tellings[place].covers_duty(duty)
    and not tellings.any(other => other.at < at and other.covers_duty(duty))
    and not tellings[..place].any(other => other.at == at and other.covers_duty(duty))
}

fn Telling.covers_duty(self, duty: Duty) -> Bool { @recipient == duty.recipient and @knew_of(duty) }

pub type Standing =
  | undated
  | open(left: Duration)
  | overdue(by: Duration)
  | told
  | told_late(by: Duration)
  | outdated  // They were told, but things have become worse since.

// They have a telling whose time has come, and nothing is worse than that one said.
pub spec fn has_been_told(report: Report, recipient: Recipient, now: Moment) -> Bool {
  any told in report.tellings {
    told.recipient == recipient and told.at <= now and leaves_no_news(told, report)
  }
}

pub spec fn leaves_no_news(told: Telling, report: Report) -> Bool {
  told.severity.is_at_least(severity_of(report))
    and not told.may_lack_a_death(report)
    and (every duty: Duty {
      if duty.recipient == told.recipient and duty.applies(report) { told.knew_of(duty) }
    })
    and every number, person in report.people {
      told.worst_harm.is_at_least(person.harm) and every duty: Duty {
        if duty.recipient == told.recipient and duty.is_about(person) {
          told.covers(number, person)
        }
      }
    }
}

pub fn Notice.standing(self, report: Report, now: Moment) -> Standing {
  spec is_ticked = any tick in report.tellings { tick.recipient == @recipient and tick.at <= now }
  claim (result is :told | :told_late(_)) == has_been_told(report, @recipient, now)
  claim match result {
    :undated => not is_ticked and @due is none
    :open(left) => not is_ticked and @due is some(due) and now <= due and left == due - now
    :overdue(by) => not is_ticked and @due is some(due) and now > due and by == now - due
    :told => every place, telling in report.tellings {
      if telling.recipient == @recipient { lateness(report, place, now) is none }
    }
    :told_late(by) => is_longest_delay(by, report, @recipient, now)
    :outdated => is_ticked
  }

  // Nobody is blamed for a deadline unless a telling covered its duty, and missed it.
  claim if result is :told_late(by) {
    report.known_at is some(known) and any telling in report.tellings {
      any duty: Duty {
        telling.knew_of(duty) and by == telling.at - (known + 1h * duty.hours)
      }
    }
  }

  history = history_of(report, @recipient, now)
  if not history.is_empty() {
    if not history.any(place => report.tellings[place].is_up_to_date(report)) { return :outdated }
    longest = history.filter_map(place => lateness(report, place, now)).max() else return :told
    return :told_late(longest)
  }

  due = @due else return :undated
  if now > due { :overdue(now - due) } else { :open(due - now) }
}

spec fn is_longest_delay(by: Duration, report: Report, recipient: Recipient, now: Moment) -> Bool {
  (any place, telling in report.tellings {
    telling.recipient == recipient and lateness(report, place, now) == by
  })
    and every place, telling in report.tellings {
      if telling.recipient == recipient and lateness(report, place, now) is some(delay) {
        delay <= by
      }
    }
}

fn Telling.is_up_to_date(self, report: Report) -> Bool {
  claim result == leaves_no_news(self, report)

  duties = Duty.all.filter(duty => duty.recipient == @recipient)
  @severity.is_at_least(severity_of(report))
    and @worst_harm.is_at_least(report.worst_harm())
    and not @may_lack_a_death(report)
    and duties.all(duty => @knew_of(duty) or not duty.applies(report))
    and report.people.all(
      (number, person) => @covers(number, person) or not duties.any(duty => duty.is_about(person))
    )
}

// An old tick that has only the worst outcome can't vouch for more than one death.
fn Telling.may_lack_a_death(self, report: Report) -> Bool {
  @outcomes is none
    and @recipient is :site_manager | :director
    and report.people.count((_, person) => person.harm == :died) > 1
}

fn Telling.knew_of(self, duty: Duty) -> Bool {
  if @duties is some(duties) { return duties.has(duty) }

  // An old tick covered its recipient's only duty, or those of several that its facts allow.
  match duty {
    :manager_at_once | :committee_early => @severity.is_at_least(:serious)
    :regulator_death => @worst_harm == :died
    :insurer_injury => @worst_harm.is_at_least(:time_off)
    :insurer_damage => @severity.is_at_least(:moderate)
    :insurer_visitor => if @outcomes is some(outcomes) {
      outcomes.any(known => known.relation == :visitor and known.harm != :unhurt)
    } else {
      @worst_harm != :unhurt
    }
    else => true
  }
}

fn Telling.covers(self, number: PersonNumber, person: Person) -> Bool {
  outcomes = @outcomes else return true
  outcomes.any(
    known => known.number == number
      and known.relation == person.relation
      and known.harm.is_at_least(person.harm)
  )
}

// The notices that are still to be given, or given again, with the most urgent first.
pub fn outstanding_notices(report: Report, now: Moment) -> List<Notice> {
  claim every notice in notices_of(report) {
    result.has(notice) == not has_been_told(report, notice.recipient, now)
  }

  claim every notice in result {
    is_owed(report, notice.duty, now) and runs_from(notice, report.known_at)
  }

  // The page shows the first of these, and says "Everyone has been told" if there's none. Neither
  // can hide a duty that's more urgent.
  claim every duty: Duty {
    if is_owed(report, duty, now) {
      result.first() is some(next) and next.duty.hours <= duty.hours
    }
  }

  notices = notices_of(report)
  left = notices.filter(notice => notice.standing(report, now) is not :told | :told_late(_))
  prove every notice in left { left[0].duty.hours <= notice.duty.hours }
  left
}

spec fn is_owed(report: Report, duty: Duty, now: Moment) -> Bool {
  duty.applies(report) and not has_been_told(report, duty.recipient, now)
}
