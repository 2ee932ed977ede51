// Adding a worse outcome never lowers the severity, drops a notice or allows more time for one.
import ./notices { meets, notice_for }
import ./policy { Condition, Recipient }
import ./report { Report }
import ./severity { severity_of }

// Everything that went wrong in `before` is at least as bad in `after`, which may also have more
// people, damage and hazards. They have the same policy, which can be any that's accepted.
pub spec fn is_at_least_as_bad(after: Report, before: Report) -> Bool {
  identical(after.policy, before.policy)
    and are_people_no_better(after, before)
    and is_damage_no_less(after, before)
    and every hazard in before.hazards { after.hazards.has(hazard) }
}

spec fn are_people_no_better(after: Report, before: Report) -> Bool {
  every number, was in before.people {
    after.people.get(number) is some(now)
      and now.harm.is_at_least(was.harm)
      and now.relation == was.relation
  }
}

spec fn is_damage_no_less(after: Report, before: Report) -> Bool {
  before.damage.size <= after.damage.size
    and every i, was in before.damage { after.damage[i].cents() >= was.cents() }
}

pub proof fn worse_never_lowers_the_severity(before: Report, after: Report) {
  require is_at_least_as_bad(after, before)
  claim severity_of(after).is_at_least(severity_of(before))

  no_fewer_are_hurt(before, after)
  damage_costs_no_less(before, after)
}

pub proof fn worse_never_relaxes_a_notice(before: Report, after: Report, recipient: Recipient) {
  require is_at_least_as_bad(after, before)
  claim if notice_for(before, recipient) is some(was) {
    notice_for(after, recipient) is some(now) and now.duty.hours <= was.duty.hours
  }

  if notice_for(before, recipient) is some(was) {
    condition_is_still_met(before, after, was.duty.condition)
  }
}

proof fn condition_is_still_met(before: Report, after: Report, condition: Condition) {
  require is_at_least_as_bad(after, before), meets(before, condition)
  claim meets(after, condition)

  worse_never_lowers_the_severity(before, after)
  damage_costs_no_less(before, after)
}

proof fn no_fewer_are_hurt(before: Report, after: Report) {
  require are_people_no_better(after, before)
  claim after.hurt_people().size >= before.hurt_people().size

  pigeonhole(before.hurt_people(), number => number, after.hurt_people())
}

proof fn damage_costs_no_less(before: Report, after: Report) {
  require is_damage_no_less(after, before)
  claim after.damage_cents() >= before.damage_cents()
}
