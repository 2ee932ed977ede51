// The facts that a supervisor records. The severity, the notices and the copies are all worked out
// from these.
import json { Json }
import time
import unicode
import ./answers { Answer }
import ./moves { Move }
import ./old_reports { ReportV2, upgraded }
import ./policy { Policy }
import ./sample { sample }
import ./telling { Telling }

// A person's number is theirs for good, and isn't given out again if they're removed.
pub type PersonNumber = Int where it >= 1

pub type Dollars = Decimal(2)
pub type Cost = Dollars where it >= 0, "Enter an amount of 0 or more."

// These run from the least harm to the most.
pub table Harm | label: Str {
  unhurt       | "Not hurt"
  first_aid    | "First aid only"
  treated      | "Medical treatment"
  time_off     | "Time off work"
  admitted     | "Admitted to hospital"
  permanent    | "Permanent injury"
  died         | "Died"
}

pub fn Harm.is_at_least(self, other: Harm) -> Bool { Int(self) >= Int(other) }

pub table Relation | label: Str {
  employee         | "Employee"
  contractor       | "Contractor"
  visitor          | "Visitor"
}

pub table Involvement | label: Str {
  involved            | "Directly involved"
  witness             | "Witness"
  responder           | "Helped at the scene"
  other               | "Not at the scene"
}

pub table Hazard | label: Str {
  collapse       | "Shelving or a structure collapsed"
  vehicle        | "A vehicle hit something"
  fall           | "Someone fell from a height"
  electric       | "Contact with live electricity"
  fire           | "Fire or explosion"
  chemical       | "A chemical escaped"
}

pub data Person {
  name: Text = "",
  nicknames: List<Text> = [],
  role: Text = "",
  relation: Relation = :employee,
  involvement: Involvement = :involved,
  harm: Harm = :unhurt,
  injury: Text = "",
}

pub data Event { key id: Int, text: Text = "" }
pub data Damage { key id: Int, item: Text = "", cost: Cost? = none }

pub data FollowUp {
  key id: Int,
  text: Text = "",
  owner: PersonNumber? = none,
  due: time.Date? = none,
  is_done: Bool = false,
}

pub data Report {
  title: Text = "",
  place: Text = "",
  happened_at: Moment? = none,
  // This has no default, since taking the time that the form was opened would move the deadlines.
  known_at: Moment? = none,
  hazards: List<Hazard> = [],
  people: Map<PersonNumber, Person> = Map(),
  people_added: Size = 0,
  author: PersonNumber? = none,
  events: List<Event> = [],
  damage: List<Damage> = [],
  cause: Text = "",
  follow_ups: List<FollowUp> = [],
  rows_added: Size = 0,
  answers: List<Answer> = [],
  // These are in the order in which they were entered, whatever their times.
  tellings: List<Telling> = [],
  // This is the report's own copy, which a change to the policy in force can't reach.
  policy: Policy = sample(),
  moves: List<Move> = [],
}

pub Report is Json {
  is_saved = true
  version = 3
  fn upgrade(take old: ReportV2) -> Report { upgraded(old) }
}

pub const untitled = "Untitled incident"

pub fn Report.heading(self) -> Text {
  if @title.is_blank() { untitled } else { @title.trim() }
}

pub fn Report.set_hazard(edit self, hazard: Hazard, has_happened: Bool) {
  claim @tellings == old @tellings

  @hazards =
    Hazard.all.filter(other => if other == hazard { has_happened } else { @hazards.has(other) })
}

// Events, damage and follow-ups never reuse an id, so a new row can't inherit an old one's answers.
pub fn Report.new_row_id(edit self) -> Int {
  @rows_added += 1
  @rows_added
}

pub fn Report.add_person(edit self, person: Person) -> ignorable PersonNumber {
  claim result > old @people_added and @people_added == result
  claim @people.get(result) == person
  claim every number, other in old @people { @people.get(number) == other }
  claim @tellings == old @tellings

  number = max(@people_added, @people.keys().max() else 0) + 1
  @people_added = number
  @people[number] = person
  number
}

pub fn Report.remove_person(edit self, removed: PersonNumber) {
  claim not @people.has(removed) and @people_added == old @people_added
  claim every number, other in old @people { number == removed or @people.get(number) == other }
  claim every given in old @answers { @answers.has(given) or @answers.has(given.lapsed()) }
  claim @tellings == old @tellings

  @people.retain((number, _) => number != removed)
  @answers =
    @answers.map(given => if given.meaning == :person(removed) { given.lapsed() } else { given })
  if @author == removed { @author = none }
  for edit follow_up in @follow_ups {
    if follow_up.owner == removed { follow_up.owner = none }
  }
}

// Each person's outcome stays, but not the words that describe their injury.
pub fn Report.without_injuries(self) -> Report {
  claim identical(result, Report { ..self, people: result.people })
  claim result.people.keys() == @people.keys()
  claim every number, person in @people {
    result.people.get(number) == Person { ..person, injury: "" }
  }

  var report = self
  for _, edit person in report.people { person.injury = "" }
  report
}

pub fn Report.hurt_people(self) -> List<PersonNumber> {
  @people.keys().filter(number => @people.get(number) is some(person) and person.harm != :unhurt)
}

pub fn Report.worst_harm(self) -> Harm {
  claim every _, person in @people { result.is_at_least(person.harm) }
  claim result == :unhurt or any _, person in @people { person.harm == result }

  @people.map((_, person) => person.harm).max_by(harm => Int(harm)) else :unhurt
}

// A name that could be taken for someone else's is followed by the person's number.
pub fn Report.name_of(self, number: PersonNumber) -> Text {
  name = @plain_name_of(number)
  key = name_key(name)
  has_namesake = @people.any((other, _) => {
    other_key = name_key(@plain_name_of(other))
    other != number and (key == other_key or key == "{other_key} ({other})")
  })

  if has_namesake { "{name} ({number})" } else { name }
}

fn name_key(name: Str) -> Text { unicode.name_key(name).words().list().join(" ") }

fn Report.plain_name_of(self, number: PersonNumber) -> Text {
  if @people.get(number) is some(person) and not person.name.is_blank() {
    return person.name.trim()
  }

  "Person {number}"
}

pub fn Report.name_and_role(self, number: PersonNumber) -> Text {
  if @people.get(number) is some(person) and not person.role.is_blank() {
    return "{@name_of(number)}, {person.role.trim()}"
  }

  @name_of(number)
}

pub fn Report.listed_names(self) -> List<Text> {
  claim every _, person in @people {
    result.has(person.name) and every nickname in person.nicknames { result.has(nickname) }
  }

  claim every name in result {
    any _, person in @people { name == person.name or person.nicknames.has(name) }
  }

  @people.values().map(person => person.name)
    + @people.values().flat_map(person => person.nicknames)
}

pub fn Damage.cents(self) -> i128 {
  if @cost is some(cost) { i128(cost.units) } else { 0 }
}

pub fn Report.damage_cents(self) -> i128 { @damage.sum(damage => damage.cents()) }
