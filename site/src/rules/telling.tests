// This changes a report and its policy at random between calls, and compares the full record with
// a plain diary that keeps a copy of the whole report beside each call.
import ./copies { copy_for }
import ./formats { timestamp }
import ./helpers { acme, at, listing, sample_but }
import ./moves { move_to }
import ./notices { Standing, notice_for, outstanding_notices }
import ./policy { Condition, Policy }
import ./report { Damage, Harm, Person, Relation }
import ./sample { sample }

type Hour = Int where 0 <= it <= 6
const hours: List<Int> = [0, 8, 12, 30, 60, 130, 200]
const hours_passed = 150

type Choice = the_sample | with_acme | reshuffled

fn policy_for(choice: Choice) -> Policy {
  match choice {
    :the_sample => sample()
    :with_acme => acme()
    :reshuffled => sample_but(terms => {
      terms.outcomes.treated = :minor
      terms.damage.serious = 3_000
      terms.recipients[0].hears_of_each_death = false
      terms.recipients[3].name = "OSHA"
      terms.recipients[5].duties[0].condition = :outcome(:treated, none)
      terms.recipients[7].duties[0].hours = 10
      terms.recipients[7].duties[2].condition = :damage(1_000)
      terms.recipients[8].hears_of_each_death = true
    })
  }
}

data Facts { harms: [Harm; 2], has_damage: Bool }

// A step either brings new facts, or only corrects what one of the two people is on site as.
type News = facts(Facts) | correction(is_first: Bool, relation: Relation)
type Act = call(Hour) | already_knew | nothing
type Steps = List<(News, Choice, Act)> where it.size <= 6

// `rows` are the conditions of the recipient's rows that the call covered.
data Call { name: Text, hour: Int, said: Report, rows: List<Condition> }

fn rows_that_apply(report: Report, rows: List<Condition>) -> List<Condition> {
  rows.filter(condition => meets(report, condition))
}

fn has_news(report: Report, call: Call, recipient: Recipient) -> Bool {
  duties = recipient.duties
  Int(severity_of(report)) > Int(severity_of(call.said))
    or Int(report.worst_harm()) > Int(call.said.worst_harm())
    or duties.any(duty => meets(report, duty.condition) and not call.rows.has(duty.condition))
    or report.people.any((number, person) => {
      is_worse = Int(person.harm) > Int(call.said.people[number].harm)
      must_hear = person.harm == :died and recipient.hears_of_each_death
      rows = duties.map(duty => duty.condition).filter(condition => fits(person, condition))
      (is_worse and (must_hear or not rows.is_empty()))
        or rows.any(condition => not fits(call.said.people[number], condition))
    })
}

fn is_no_worse(report: Report, call: Call) -> Bool {
  report.damage.size <= call.said.damage.size
    and report.policy.is_same_as(call.said.policy)
    and report.people.all(
      (number, person) => Int(person.harm) <= Int(call.said.people[number].harm)
    )
}

// The calls are given earliest first.
fn hours_late(report: Report, calls: [Call], recipient: Recipient) -> List<Int> {
  var delays = List.filled(calls.size, 0)
  for duty in recipient.duties.filter(duty => meets(report, duty.condition)) {
    first = calls.find_where(call => call.rows.has(duty.condition)) else continue
    delays[first] = max(delays[first], calls[first].hour - duty.hours)
  }

  delays
}

fn after(hour: Int) -> Moment { at("2027-01-04T08:00") + 1h * hour }

fn compare(report: Report, diary: [Call], name: Str, record: [Text]) {
  recipient = report.policy.terms.recipients.first_where(listed => listed.name == name)
    else Recipient { name, hears_of_each_death: false, duties: [] }
  now = after(hours_passed)
  calls = diary.filter(call => call.name == name and call.hour <= hours_passed)
  delays = hours_late(report, calls, recipient)
  notice = notice_for(report, recipient)
  row = record.filter(line => line.starts_with("{recipient.name}:")).join("")
  entries = row.split_text("Told ").list()[1..]
  expect entries.size == calls.size
  for i, call in calls {
    covered = "({severity_of(call.said).label}, {call.said.worst_harm().label})"
    expect entries[i].starts_with("{timestamp(after(call.hour), 0s)} {covered}")
    expect entries[i].contains("late") == (delays[i] > 0)
    expect entries[i].contains("no longer required") == (notice is none)
  }

  knows_all = calls.any(call => not has_news(report, call, recipient))
  is_outstanding = outstanding_notices(report, now).any(left => left.recipient == recipient)
  expect is_outstanding == (notice is not none and not knows_all)
  if calls.any(call => is_no_worse(report, call)) { expect not row.contains("worse") }
  if notice is some(given) and delays.max() is some(longest) {
    wanted: Standing = if not knows_all {
      :outdated
    } else if longest > 0 {
      :told_late(1h * longest)
    } else {
      :told
    }

    expect given.standing(report, now) == wanted
  }
}

test "the record and each notice agree with a diary of the calls" (steps: Steps) {
  set_time_limit(2m)
  is_ever_moved = each(false, true)
  names = acme().terms.recipients.map(listed => listed.name) + ["OSHA"]
  var report = Report { ..listing([Person {}, Person { relation: :visitor }]), known_at: after(0) }
  var diary = List<Call>()
  for (news, choice, act) in steps {
    match news {
      :facts(facts) => {
        for i, harm in facts.harms { report.people[i + 1].harm = harm }
        report.damage = if facts.has_damage { [Damage { id: 1, cost: 3000 }] } else { [] }
      }
      :correction(is_first, relation) =>
        report.people[if is_first { 1 } else { 2 }].relation = relation
    }

    if is_ever_moved {
      move_to(edit report, policy_for(choice), after(hours_passed))
    }

    said = Report { ..report, tellings: [], moves: [] }
    for recipient in said.policy.terms.recipients {
      (name, rows) = (recipient.name, recipient.duties.map(duty => duty.condition))
      match act {
        :call(pick) => {
          diary.push(Call { name, hour: hours[pick], said, rows: rows_that_apply(said, rows) })
          diary.sort_by(call => call.hour)
          tell(edit report, recipient, after(hours[pick]))
        }
        :already_knew => {
          if diary.find_last_where(call => call.name == name and call.hour <= hours_passed)
              is some(last) {
            diary[last].said = said
            diary[last].rows = rows_that_apply(said, rows + diary[last].rows)
          }

          amend_last_telling(edit report, recipient, after(hours_passed))
        }
        :nothing => {}
      }
    }

    record = copy_for(:record, report, after(hours_passed), _ => 0s).map(row => row.line.text())
    for name in names { compare(report, diary, name, record) }
  }
}
