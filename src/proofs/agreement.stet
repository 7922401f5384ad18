// The two halves of the_check_passes_a_suggestion. Passing says nothing of a layout's names, so the
// first half is about those, and the second is about the rest of the layout.
part of suggest

// Rearranging a layout never makes two of its names alike.
proof fn names_stay_apart(given: Layout, trial: Layout) {
  require promises.is_rearranged(given, trial), safety.has_no_repeated_name(given)

  claim safety.has_no_repeated_name(trial)
}

// If a layout with no repeated name is said to pass, the check neither refuses it nor fails it.
proof fn the_check_agrees(site: Layout, agency: Tables) {
  require promises.passes(site, agency)

  claim safety.has_every_row(site, agency) and safety.has_no_stray_flagger(site)
  claim safety.has_no_disallowed_cycle(site, agency.queues)
  claim if check.run(site, agency) returns outcome { outcome.passes() }
}
