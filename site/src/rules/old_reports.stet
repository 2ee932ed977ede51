// Reports as earlier versions saved them. In the first, each recipient had at most one telling, and
// until the third, every report was under the sample policy.
import json { Json }
import ./answers { Answer }
import ./policy { Condition }
import ./report { Damage, Event, FollowUp, Harm, Hazard, Person, PersonNumber, Report }
import ./sample { sample }
import ./severity { Severity }
import ./telling { Outcome, Telling }

// The sample's recipients and rows, by the names that they were saved under.
pub table Recipient | label: Str {
  site_manager      | "Site manager"
  family            | "Emergency contacts"
  director          | "Managing director"
  regulator         | "Safety regulator"
  environment       | "Environmental agency"
  human_resources   | "Human resources"
  contractor        | "Contractor's employer"
  insurer           | "Insurer"
  committee         | "Safety committee"
  staff             | "Staff notice board"
}

pub table Duty        | recipient: Recipient | condition: Condition {
  manager_at_once     | :site_manager        | :severity(:serious)
  manager_routine     | :site_manager        | :every_incident
  family              | :family              | :outcome(:admitted, none)
  director            | :director            | :severity(:critical)
  regulator_death     | :regulator           | :outcome(:died, none)
  regulator_admission | :regulator           | :outcome(:admitted, none)
  environment         | :environment         | :hazard(:chemical)
  human_resources     | :human_resources     | :outcome(:treated, :employee)
  contractor          | :contractor          | :outcome(:first_aid, :contractor)
  insurer_visitor     | :insurer             | :outcome(:first_aid, :visitor)
  insurer_injury      | :insurer             | :outcome(:time_off, none)
  insurer_damage      | :insurer             | :damage(2_500)
  committee_early     | :committee           | :severity(:serious)
  committee_routine   | :committee           | :every_incident
  staff               | :staff               | :severity(:moderate)
}

pub data Told {
  at: Moment,
  severity: Severity,
  worst_harm: Harm,
  outcomes: List<Outcome>? = none,
  duties: List<Duty>? = none,
}

pub data ReportV1 {
  title: Text = "",
  place: Text = "",
  happened_at: Moment? = none,
  known_at: Moment? = none,
  hazards: List<Hazard> = [],
  people: Map<PersonNumber, Person> = Map(),
  people_added: Size = 0,
  author: PersonNumber? = none,
  events: List<Event> = [],
  damage: List<Damage> = [],
  cause: Text = "",
  follow_ups: List<FollowUp> = [],
  rows_added: Size = 0,
  answers: List<Answer> = [],
  told: Map<Recipient, Told> = Map(),
}

pub ReportV1 is Json

pub data TellingV2 {
  recipient: Recipient,
  at: Moment,
  severity: Severity,
  worst_harm: Harm,
  // These are none in a telling that was saved before they were kept.
  outcomes: List<Outcome>? = none,
  duties: List<Duty>? = none,
}

pub data ReportV2 {
  title: Text = "",
  place: Text = "",
  happened_at: Moment? = none,
  known_at: Moment? = none,
  hazards: List<Hazard> = [],
  people: Map<PersonNumber, Person> = Map(),
  people_added: Size = 0,
  author: PersonNumber? = none,
  events: List<Event> = [],
  damage: List<Damage> = [],
  cause: Text = "",
  follow_ups: List<FollowUp> = [],
  rows_added: Size = 0,
  answers: List<Answer> = [],
  tellings: List<TellingV2> = [],
}

pub ReportV2 is Json {
  version = 2
  fn upgrade(take old: ReportV1) -> ReportV2 { with_tellings(old) }
}

fn with_tellings(saved: ReportV1) -> ReportV2 {
  ReportV2 {
    title: saved.title,
    place: saved.place,
    happened_at: saved.happened_at,
    known_at: saved.known_at,
    hazards: saved.hazards,
    people: saved.people,
    people_added: saved.people_added,
    author: saved.author,
    events: saved.events,
    damage: saved.damage,
    cause: saved.cause,
    follow_ups: saved.follow_ups,
    rows_added: saved.rows_added,
    answers: saved.answers,
    tellings: saved.told.map((recipient, told) => TellingV2 {
      recipient,
      at: told.at,
      severity: told.severity,
      worst_harm: told.worst_harm,
      outcomes: told.outcomes,
      duties: told.duties,
    }),
  }
}

pub fn upgraded(saved: ReportV2) -> Report {
  Report {
    title: saved.title,
    place: saved.place,
    happened_at: saved.happened_at,
    known_at: saved.known_at,
    hazards: saved.hazards,
    people: saved.people,
    people_added: saved.people_added,
    author: saved.author,
    events: saved.events,
    damage: saved.damage,
    cause: saved.cause,
    follow_ups: saved.follow_ups,
    rows_added: saved.rows_added,
    answers: saved.answers,
    tellings: saved.tellings.map(telling => telling.upgraded()),
    policy: sample(),
    moves: [],
  }
}

pub fn TellingV2.upgraded(self) -> Telling {
  duties = Duty.all.filter(duty => duty.recipient == @recipient and @covers_duty(duty))
  Telling {
    recipient: @recipient.label,
    at: @at,
    severity: @severity,
    worst_harm: @worst_harm,
    outcomes: @outcomes,
    conditions: duties.map(duty => duty.condition),
  }
}

fn TellingV2.covers_duty(self, duty: Duty) -> Bool {
  if @duties is some(duties) { return duties.has(duty) }

  // An old telling covered its recipient's only duty, or those of several that its facts allow.
  match duty {
    :manager_at_once | :committee_early => @severity.is_at_least(:serious)
    :regulator_death => @worst_harm == :died
    :insurer_injury => @worst_harm.is_at_least(:time_off)
    :insurer_damage => @severity.is_at_least(:moderate)
    :insurer_visitor => if @outcomes is some(outcomes) {
      outcomes.any(known => known.relation == :visitor and known.harm != :unhurt)
    } else {
      @worst_harm != :unhurt
    }
    else => true
  }
}
