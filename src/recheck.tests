import random
import ./check
import ./pairs
import ./random_layouts { random_case, with_random_cycle }
import ./samples { flat_road, sample_tables }

fn full_verdicts(site: Layout, agency: Tables) -> List<Bool> {
  check.run(site, agency).checked.map(one => one.problems.is_empty())
}

// The pairs come in any order, and may be off the profile.
test "one checker gives the check's verdicts on a layout and its arrangements" (seed: u64) {
  is_planned = each(false, true)
  var rng = random.new(seed)
  for _ in 0..10 {
    var (site, agency) = random_case(edit rng)
    if is_planned { site = with_random_cycle(edit rng, site, agency) }
    var checker = Checker(site, agency)
    expect checker.verdicts(site, agency) == full_verdicts(site, agency)
    for _ in 0..10 {
      (up, down) = (site.up.flagger - rng.below(40), site.down.flagger + rng.below(40))
      trial = pairs.arrange(site, agency, up, down)?.layout else continue
      expect checker.verdicts(trial, agency) == full_verdicts(trial, agency)
    }
  }
}

test "a queue may run past the last station that a layout can hold" {
  var site = flat_road(), agency = sample_tables()
  site.profile = [(9_990_000, 100.0), (10_000_000, 100.0)]
  site.down.flagger = 10_000_000
  site.up.flagger = 9_999_000
  var checker = Checker(site, agency)
  expect checker.verdicts(site, agency) == full_verdicts(site, agency)
}
