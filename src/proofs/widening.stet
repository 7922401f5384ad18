// Shows that a longer zone never finds a cycle or a row that a shorter one lacked, and that new
// signs make no difference to the cycle.
part of pairs

proof fn a_pass_needs_a_cycle_and_rows(
  given: Layout,
  near: Layout,
  far: Layout,
  agency: Tables,
  cycle: Int?,
) {
  require promises.is_rearranged(given, near), promises.is_rearranged(given, far)
  require far.up.flagger <= near.up.flagger, near.down.flagger <= far.down.flagger
  require safety.is_cycle(near, agency.queues, cycle), promises.passes(far, agency)

  claim cycle is not none
    and if safety.has_every_row(given, agency) { safety.has_every_row(near, agency) }

  queues.turns_only_lengthen(near, far, agency.queues)

  // So any cycle that clears the longer zone clears the shorter one.
  prove every seconds in 1..=3600 {
    if safety.can_clear(far, agency.queues, seconds) {
      safety.can_clear(near, agency.queues, seconds)
    }
  }

  prove safety.has_every_row(far, agency)
}

pub proof fn widening_mends_nothing(given: Layout, near: Layout, agency: Tables, cycle: Int?) {
  require promises.is_rearranged(given, near)
  require safety.is_cycle(near, agency.queues, cycle)

  claim if cycle is none
      or (safety.has_every_row(given, agency) and not safety.has_every_row(near, agency)) {
    promises.is_hopeless(given, agency, near.up.flagger, near.down.flagger)
  }

  prove every far: Layout {
    if promises.is_rearranged(given, far)
        and far.up.flagger <= near.up.flagger
        and near.down.flagger <= far.down.flagger
        and promises.passes(far, agency) {
      cycle is not none
        and if safety.has_every_row(given, agency) { safety.has_every_row(near, agency) }
    }
  } by {
    a_pass_needs_a_cycle_and_rows(given, near, far, agency, cycle)
  }
}

proof fn signs_leave_the_cycle(before: Layout, after: Layout, rules: QueueRules, cycle: Int) {
  require has_only_new_signs(before, after), safety.is_cycle(before, rules, cycle)

  claim safety.is_cycle(after, rules, cycle)

  queues.turns_only_lengthen(before, after, rules)
  queues.turns_only_lengthen(after, before, rules)
}
