// What it means to have been told, once the report has gone on changing. This has only claims and
// the terms that they use.
import ./notices { fits, meets, must_hear_of }
import ./policy { Duty, Recipient, is_same_name }
import ./report { Harm, Person, Report }
import ./severity { Ground, anyone_suffered, severity_of }
import ./telling { Outcome, Telling }

// They have a telling whose time has come, and nothing is worse than that one said.
pub spec fn has_been_told(report: Report, recipient: Recipient, now: Moment) -> Bool {
  any told in report.tellings {
    told.is_to(recipient.name) and told.at <= now and leaves_no_news(told, recipient, report)
  }
}

pub spec fn leaves_no_news(told: Telling, recipient: Recipient, report: Report) -> Bool {
  told.severity.is_at_least(severity_of(report))
    and not told.may_lack_a_death(recipient, report)
    and (every duty in recipient.duties {
      if meets(report, duty.condition) { told.covers_duty(duty) }
    })
    and every number, person in report.people {
      told.worst_harm.is_at_least(person.harm)
        and if must_hear_of(recipient, person) { told.covers_person(number, person, recipient) }
    }
}

pub proof fn a_telling_settles_its_notice(
  before: Report,
  after: Report,
  recipient: Recipient,
  now: Moment,
) {
  require identical(after, Report { ..before, tellings: after.tellings })
  require after.tellings.has(Telling(before, recipient, now))
  claim if is_same_name(recipient.name, recipient.name) returns _ {
    has_been_told(after, recipient, now)
  }
}

// A telling never stands for more than the report said when it was made. So calling one family
// doesn't count as calling the family of someone who's admitted later. The report may since have
// been moved to another policy, in which `told` has become `recipient`.
pub proof fn a_telling_covers_only_what_was_known(
  then: Report,
  told: Recipient,
  told_at: Moment,
  report: Report,
  recipient: Recipient,
  duty: Duty,
) {
  require recipient.duties.has(duty)
  require leaves_no_news(Telling(then, told, told_at), recipient, report)
  claim severity_of(then).is_at_least(severity_of(report))
  claim if meets(report, duty.condition) {
    meets(then, duty.condition) and any was in told.duties { was.condition == duty.condition }
  }

  claim every _, person in report.people { then.worst_harm().is_at_least(person.harm) }
  claim every number, person in report.people {
    if fits(person, duty.condition) {
      then.people.get(number) is some(was)
        and fits(was, duty.condition)
        and was.harm.is_at_least(person.harm)
    }
  }
}

// Nobody who hears of each death counts as told while there's one that they haven't heard of.
pub proof fn each_death_is_news(
  then: Report,
  told: Recipient,
  told_at: Moment,
  report: Report,
  recipient: Recipient,
) {
  require recipient.hears_of_each_death
  require leaves_no_news(Telling(then, told, told_at), recipient, report)
  claim every number, person in report.people {
    if person.harm == :died { then.people.get(number) is some(was) and was.harm == :died }
  }
}

// Nothing has changed but what people are on site as.
spec fn is_only_corrected(report: Report, then: Report) -> Bool {
  identical(report, Report { ..then, people: report.people, tellings: report.tellings })
    and report.people.keys() == then.people.keys()
    and every number, was in then.people {
      report.people.get(number) is some(person)
        and person == Person { ..was, relation: person.relation }
    }
}

// Such a correction reopens a notice just if one of its rows now applies to someone, and didn't
// when the recipient was told.
pub proof fn a_correction_is_news_only_for_a_new_row(
  then: Report,
  report: Report,
  recipient: Recipient,
  told_at: Moment,
) {
  require is_only_corrected(report, then)
  claim leaves_no_news(Telling(then, recipient, told_at), recipient, report)
    == every number, person in report.people {
      every duty in recipient.duties {
        if fits(person, duty.condition) { fits(then.people[number], duty.condition) }
      }
    }

  correcting_keeps_the_severity(then, report)
  told = Telling(then, recipient, told_at)
  prove every number, person in report.people {
    told.outcomes is some(outcomes) and outcomes.has(Outcome {
      number,
      relation: then.people[number].relation,
      harm: person.harm,
    })
  }

  prove every duty in recipient.duties {
    told.conditions.has(duty.condition) == meets(then, duty.condition)
  }

  prove every _, person in report.people { told.worst_harm.is_at_least(person.harm) }
}

proof fn correcting_keeps_the_severity(then: Report, report: Report) {
  require is_only_corrected(report, then)
  claim severity_of(report) == severity_of(then)

  pigeonhole(then.hurt_people(), number => number, report.hurt_people())
  pigeonhole(report.hurt_people(), number => number, then.hurt_people())
  prove every harm: Harm { anyone_suffered(report, harm) == anyone_suffered(then, harm) }
  prove every ground: Ground { ground.applies(report) == ground.applies(then) }
}
