// A company's policy: what makes an incident how severe, and who must be told by when.
import json { Json }
import unicode
import ./report { Dollars, Harm, Hazard, Relation }
import ./severity { Severity }
import ./vetting { accept }

pub const most_hours = 8760

pub type Condition =
  | every_incident
  | severity(Severity)
  | hazard(Hazard)
  | damage(Dollars)
  | outcome(Harm, Relation?)  // With no relation, it's for anyone.

// One of a recipient's rows. The hours are hours that really pass, so nights, weekends and changes
// of the clocks all count.
pub data Duty { condition: Condition, hours: Int }

pub data Recipient { name: Text, hears_of_each_death: Bool, duties: List<Duty> }

pub data OutcomeLevels {
  first_aid: Severity,
  treated: Severity,
  time_off: Severity,
  admitted: Severity,
  permanent: Severity,
  died: Severity,
}

pub data HazardLevels {
  collapse: Severity,
  vehicle: Severity,
  fall: Severity,
  electric: Severity,
  fire: Severity,
  chemical: Severity,
}

// The totals from which damage has each severity.
pub data DamageLevels { moderate: Dollars, serious: Dollars, critical: Dollars }

// What someone has written, which may yet be refused. No field has a default, so that a file that
// has lost one can't be read.
pub data Terms {
  name: Text,
  outcomes: OutcomeLevels,
  hazards: HazardLevels,
  damage: DamageLevels,
  serious_when_hurt: Int,
  recipients: List<Recipient>,
}

// `saved_at` is none for the sample, which comes with the page.
pub type Policy { pub readonly terms: Terms, pub readonly saved_at: Moment? }
  claim is_acceptable(@terms)

pub data SavedPolicy { terms: Terms, saved_at: Moment? }

// What's in storage is vetted again as it's read.
pub Policy is StandIn {
  fn stand_in(self) -> SavedPolicy { SavedPolicy { terms: @terms, saved_at: @saved_at } }

  fn from_stand_in(take saved: SavedPolicy) -> Policy? {
    accept(saved.terms, saved.saved_at) catch _ { return none }
  }
}

pub Policy is Json

pub fn Policy.new(terms: Terms, saved_at: Moment?) -> Policy {
  proved require is_acceptable(terms)

  Policy { terms, saved_at }
}

pub spec fn is_acceptable(terms: Terms) -> Bool {
  not is_blank_name(terms.name)
    and terms.outcomes.are_acceptable()
    and 0 < terms.damage.moderate < terms.damage.serious < terms.damage.critical
    and terms.serious_when_hurt >= 2
    and (every recipient in terms.recipients { recipient.is_acceptable() })
    and have_distinct_names(terms.recipients)
}

pub spec fn have_distinct_names(recipients: [Recipient]) -> Bool {
  every later in 0..recipients.size {
    every earlier in 0..later {
      not is_same_name(recipients[earlier].name, recipients[later].name)
    }
  }
}

pub spec fn OutcomeLevels.are_acceptable(self) -> Bool {
  @died == :critical
    and @permanent.is_at_least(@admitted)
    and @admitted.is_at_least(@time_off)
    and @time_off.is_at_least(@treated)
    and @treated.is_at_least(@first_aid)
    and @first_aid != :near_miss
}

pub spec fn Recipient.is_acceptable(self) -> Bool {
  not is_blank_name(@name) and every duty in @duties {
    1 <= duty.hours <= most_hours and match duty.condition {
      :damage(amount) => amount >= 0
      :outcome(harm, _) => harm != :unhurt
      else => true
    }
  }
}

pub fn is_blank_name(name: Str) -> Bool { unicode.trim(name).is_empty() }

pub fn is_same_name(one: Str, other: Str) -> Bool { key_of(one) == key_of(other) }

// Both ways give the same key. The first is quicker, and a proof can follow it for the sample.
fn key_of(name: Str) -> Text {
  if name.is_ascii() { unicode.trim(name).lower_ascii() } else { unicode.name_key(name) }
}

// The first spelling of each name.
pub fn distinct_names(names: [Text]) -> List<Text> {
  claim every kept in result { names.has(kept) }
  claim every name in names {
    any kept in result { is_same_name(name, kept) }
  }

  var found = List<Text>(), keys = List<Text>()
  for i, name in names {
    invariant keys.size == found.size and every at, kept in found {
      names.has(kept) and key_of(kept) returns _ and keys[at] == key_of(kept)
    }

    // Each name so far has a spelling among those that were found.
    invariant every done in names[..i] { key_of(done) returns _ and keys.has(key_of(done)) }

    key = key_of(name)
    if not keys.has(key) {
      found.push(name)
      keys.push(key)
    }
  }

  found
}

pub fn Policy.names(self) -> List<Text> { @terms.recipients.map(recipient => recipient.name) }

// Saving a policy again, or loading it in another browser, doesn't make it another policy.
pub fn Policy.is_same_as(self, other: Policy) -> Bool { @terms == other.terms }

// What the full record calls a policy.
pub data Edition { name: Text, saved_at: Moment? }

pub fn Policy.edition(self) -> Edition { Edition { name: @terms.name, saved_at: @saved_at } }

pub fn Policy.recipient_named(self, name: Str) -> read Recipient? {
  claim if result is some(found) {
    @terms.recipients.has(found) and is_same_name(found.name, name)
  }

  claim every recipient in @terms.recipients {
    if is_same_name(recipient.name, name) { result == recipient }
  }

  @terms.recipients.first_where(recipient => is_same_name(recipient.name, name))
}

// These run from the least harm to the most.
pub const injuries: List<Harm> = Harm.all.filter(harm => harm != :unhurt)

pub fn OutcomeLevels.level(self, harm: Harm) -> Severity {
  match harm {
    :unhurt => :near_miss
    :first_aid => @first_aid
    :treated => @treated
    :time_off => @time_off
    :admitted => @admitted
    :permanent => @permanent
    :died => @died
  }
}

pub fn HazardLevels.level(self, hazard: Hazard) -> Severity {
  match hazard {
    :collapse => @collapse
    :vehicle => @vehicle
    :fall => @fall
    :electric => @electric
    :fire => @fire
    :chemical => @chemical
  }
}
