// A telling is the record that someone was told, when, and of what.
import ./notices { fits, meets, notice_to }
import ./policy { Condition, Duty, Recipient, distinct_names, is_same_name }
import ./report { Harm, Person, PersonNumber, Relation, Report }
import ./severity { Severity, severity_of }

// What had happened to one person when a telling was recorded.
pub data Outcome { number: PersonNumber, relation: Relation, harm: Harm }

// When someone was told, and how bad the incident was when that was recorded. The harm is kept too,
// since a death is news even if the incident was already critical, and so is a second death.
pub data Telling {
  // This is the name that they had then, which the report's policy may no longer have.
  recipient: Text,
  at: Moment,
  severity: Severity,
  worst_harm: Harm,
  // This is none in a telling that was saved before outcomes were kept.
  outcomes: List<Outcome>? = none,
  // The conditions of the recipient's duties that it covered.
  conditions: List<Condition>,
}

pub fn Telling.new(report: Report, recipient: Recipient, at: Moment) -> Telling {
  outcomes = report.people.map((number, person) => Outcome {
    number,
    relation: person.relation,
    harm: person.harm,
  })

  duties = recipient.duties.filter(duty => meets(report, duty.condition))
  Telling {
    recipient: recipient.name,
    at,
    severity: severity_of(report),
    worst_harm: report.worst_harm(),
    outcomes,
    conditions: duties.map(duty => duty.condition),
  }
}

pub fn Telling.is_to(self, name: Str) -> Bool { is_same_name(@recipient, name) }

// An old telling that has only the worst outcome can't vouch for more than one death.
pub fn Telling.may_lack_a_death(self, recipient: Recipient, report: Report) -> Bool {
  @outcomes is none
    and recipient.hears_of_each_death
    and report.people.count((_, person) => person.harm == :died) > 1
}

// The hours play no part, so a telling still covers a duty that another policy gives other hours.
pub fn Telling.covers_duty(self, duty: Duty) -> Bool { @conditions.has(duty.condition) }

// The telling had this person, at least as badly hurt. What they were on site as only matters to a
// row that's just for some people.
pub fn Telling.covers_person(
  self,
  number: PersonNumber,
  person: Person,
  recipient: Recipient,
) -> Bool {
  outcomes = @outcomes else return true
  outcomes.any(
    known => known.number == number
      and known.harm.is_at_least(person.harm)
      and recipient.duties.all(
        duty => not fits(person, duty.condition) or is_open_to(known.relation, duty.condition)
      )
  )
}

fn is_open_to(relation: Relation, condition: Condition) -> Bool {
  if condition is :outcome(_, some(only)) { only == relation } else { true }
}

pub fn tell(edit report: Report, recipient: Recipient, at: Moment) {
  claim report.tellings == old report.tellings + [Telling(old report, recipient, at)]

  report.tellings.push(Telling(report, recipient, at))
}

// The places in `report.tellings` of this recipient's tellings whose time has come, earliest first.
pub fn history_of(report: Report, name: Str, now: Moment) -> List<Int> {
  claim every place in result { 0 <= place < report.tellings.size }
  claim every place, telling in report.tellings {
    result.has(place) == (telling.is_to(name) and telling.at <= now)
  }

  claim every later in 0..result.size {
    every earlier in 0..later {
      report.tellings[result[earlier]].at <= report.tellings[result[later]].at
    }
  }

  var places = List<Int>()
  for place, telling in report.tellings {
    if telling.is_to(name) and telling.at <= now { places.push(place) }
  }

  places.sorted_by(place => report.tellings[place].at)
}

// "They already knew", so the last telling that counts covers the present facts, at its old time.
pub fn amend_last_telling(edit report: Report, recipient: Recipient, now: Moment) {
  claim report.tellings.size == old report.tellings.size
  claim every place, was in old report.tellings {
    if history_of(old report, recipient.name, now).last() == place {
      is_amended_from(
        report.tellings[place],
        was,
        Telling(old report, recipient, was.at),
        old report,
      )
    } else {
      report.tellings[place] == was
    }
  }

  last = history_of(report, recipient.name, now).last() else return
  was = copy report.tellings[last]
  fresh = Telling(report, recipient, was.at)

  // What it covered under an earlier policy counts again if the report is moved back.
  kept = was.conditions.filter(
    condition => meets(report, condition) and not fresh.conditions.has(condition)
  )
  report.tellings[last] = Telling {
    ..fresh,
    recipient: was.recipient,
    conditions: fresh.conditions + kept,
  }
}

spec fn is_amended_from(telling: Telling, was: Telling, fresh: Telling, report: Report) -> Bool {
  telling == Telling { ..fresh, recipient: was.recipient, conditions: telling.conditions }
    and every condition: Condition {
      telling.conditions.has(condition)
        == (fresh.conditions.has(condition)
          or (was.conditions.has(condition) and meets(report, condition)))
    }
}

// The names of those who have a telling, though no notice to them applies any longer.
pub fn former_recipients(report: Report) -> List<Text> {
  claim every name in result { notice_to(report, name) is none }
  claim every telling in report.tellings {
    (any name in result { telling.is_to(name) }) or notice_to(report, telling.recipient) is not none
  }

  listed = report.policy.names().filter(name => report.tellings.any(telling => telling.is_to(name)))
  names = listed + report.tellings.map(telling => telling.recipient)
  distinct_names(names.filter(name => notice_to(report, name) is none))
}
