// What ticking a notice means, once the report has gone on changing.
import ./notices { Duty, Recipient, Telling, has_been_told, leaves_no_news }
import ./report { Report }
import ./severity { severity_of }

pub proof fn a_tick_settles_its_notice(
  before: Report,
  after: Report,
  recipient: Recipient,
  now: Moment,
) {
  require identical(after, Report { ..before, tellings: after.tellings })
  require after.tellings.has(Telling(before, recipient, now))
  claim has_been_told(after, recipient, now)
}

// A tick never stands for more than the report said when it was made. So calling one family doesn't
// count as calling the family of someone who's admitted later.
pub proof fn a_tick_covers_only_what_was_known(
  then: Report,
  ticked_at: Moment,
  report: Report,
  duty: Duty,
) {
  require leaves_no_news(Telling(then, duty.recipient, ticked_at), report)
  claim severity_of(then).is_at_least(severity_of(report))
  claim if duty.applies(report) { duty.applies(then) }
  claim every _, person in report.people { then.worst_harm().is_at_least(person.harm) }
  claim every number, person in report.people {
    if duty.is_about(person) {
      then.people.get(number) is some(was)
        and duty.is_about(was)
        and was.harm.is_at_least(person.harm)
    }
  }
}

// Neither of these two counts as told while there's a death that they haven't heard of.
pub proof fn each_death_is_news(
  then: Report,
  ticked_at: Moment,
  report: Report,
  recipient: Recipient,
) {
  require recipient is :site_manager | :director
  require leaves_no_news(Telling(then, recipient, ticked_at), report)
  claim every number, person in report.people {
    if person.harm == :died { then.people.get(number) is some(was) and was.harm == :died }
  }
}
