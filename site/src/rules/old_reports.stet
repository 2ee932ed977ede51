// Reports as earlier versions saved them. In the first, each recipient had one tick, and until the
// third, every report was under the sample policy.
import json { Json }
import ./answers { Answer }
import ./notices { Duty, Outcome, Recipient, Telling }
import ./report { Damage, Event, FollowUp, Harm, Hazard, Person, PersonNumber, Report }
import ./sample { sample }
import ./severity { Severity }

pub data Told {
  at: Moment,
  severity: Severity,
  worst_harm: Harm,
  outcomes: List<Outcome>? = none,
  duties: List<Duty>? = none,
}

pub data ReportV1 {
  title: Text = "",
  place: Text = "",
  happened_at: Moment? = none,
  known_at: Moment? = none,
  hazards: List<Hazard> = [],
  people: Map<PersonNumber, Person> = Map(),
  people_added: Size = 0,
  author: PersonNumber? = none,
  events: List<Event> = [],
  damage: List<Damage> = [],
  cause: Text = "",
  follow_ups: List<FollowUp> = [],
  rows_added: Size = 0,
  answers: List<Answer> = [],
  told: Map<Recipient, Told> = Map(),
}

pub ReportV1 is Json

pub data ReportV2 {
  title: Text = "",
  place: Text = "",
  happened_at: Moment? = none,
  known_at: Moment? = none,
  hazards: List<Hazard> = [],
  people: Map<PersonNumber, Person> = Map(),
  people_added: Size = 0,
  author: PersonNumber? = none,
  events: List<Event> = [],
  damage: List<Damage> = [],
  cause: Text = "",
  follow_ups: List<FollowUp> = [],
  rows_added: Size = 0,
  answers: List<Answer> = [],
  tellings: List<Telling> = [],
}

pub ReportV2 is Json {
  version = 2
  fn upgrade(take old: ReportV1) -> ReportV2 { with_tellings(old) }
}

fn with_tellings(saved: ReportV1) -> ReportV2 {
  ReportV2 {
    title: saved.title,
    place: saved.place,
    happened_at: saved.happened_at,
    known_at: saved.known_at,
    hazards: saved.hazards,
    people: saved.people,
    people_added: saved.people_added,
    author: saved.author,
    events: saved.events,
    damage: saved.damage,
    cause: saved.cause,
    follow_ups: saved.follow_ups,
    rows_added: saved.rows_added,
    answers: saved.answers,
    tellings: saved.told.map((recipient, tick) => Telling {
      recipient,
      at: tick.at,
      severity: tick.severity,
      worst_harm: tick.worst_harm,
      outcomes: tick.outcomes,
      duties: tick.duties,
    }),
  }
}

pub fn upgraded(saved: ReportV2) -> Report {
  Report {
    title: saved.title,
    place: saved.place,
    happened_at: saved.happened_at,
    known_at: saved.known_at,
    hazards: saved.hazards,
    people: saved.people,
    people_added: saved.people_added,
    author: saved.author,
    events: saved.events,
    damage: saved.damage,
    cause: saved.cause,
    follow_ups: saved.follow_ups,
    rows_added: saved.rows_added,
    answers: saved.answers,
    tellings: saved.tellings,
    policy: sample,
  }
}
