// Tries the pairs of flagger stations, for the passing layout whose main flaggers have moved least.
import ./layout { Layout }
import ./pairs { Arrangement }
import ./profile { Heading }
import ./promises
import ./recheck { Checker }
import ./safety
import ./tables { Tables }
import ./units { Station }

// A flagger moves by a multiple of this many feet.
pub type Step = Int where 10 <= it <= 1000

pub data Search {
  best: Arrangement?,
  has_passed: List<Bool>,  // whether each approach, in the report's order, passed at any pair tried
  farthest_up: Station,    // the ends of the longest zone that the step allows, tried or not
  farthest_down: Station,
}

spec fn is_nearest_first(stations: [Station], heading: Heading) -> Bool {
  every near in 0..stations.size {
    every far in near + 1..stations.size {
      if heading == :up { stations[far] < stations[near] } else { stations[far] > stations[near] }
    }
  }
}

// Where this flagger may stand, nearest first.
fn stations(site: Layout, heading: Heading, step: Step) -> List<Station> {
  claim every station in result { promises.may_stand(site, heading, step, station) }
  claim every station: Station {
    if promises.may_stand(site, heading, step, station) { result.has(station) }
  }

  claim is_nearest_first(result, heading)

  ruler = site.ruler(heading)
  (first, last) = (site.profile[0].0, site.profile[site.profile.size - 1].0)
  farthest_ft = max(ruler.feet_before(first), ruler.feet_before(last))
  var found: List<Station> = [ruler.end]
  for steps in 1..farthest_ft / step + 1 {
    invariant every station in found { ruler.feet_before(station) < steps * step }
    invariant every station: Station {
      if promises.may_stand(site, heading, step, station)
          and ruler.feet_before(station) < steps * step {
        found.has(station)
      }
    }

    station = ruler.station(steps * step)
    if first <= station <= last { found.push(station) }
  }

  found
}

pub spec fn is_suggestible(site: Layout, agency: Tables, step: Int, found: Layout) -> Bool {
  promises.passes(found, agency)
    and promises.is_rearranged(site, found)
    and promises.may_stand(site, :up, step, found.up.flagger)
    and promises.may_stand(site, :down, step, found.down.flagger)
}

// The layout that the rules give for this pair passes.
pub spec fn passes_at(site: Layout, agency: Tables, up: Station, down: Station) -> Bool {
  opaque

  up <= site.up.flagger
    and site.down.flagger <= down
    and pairs.arrange(site, agency, up, down) is some(trial)
    and promises.passes(trial.layout, agency)
}

// This layout's flaggers have moved less in all than that pair's, or as far but with `up` no
// farther.
pub spec fn is_no_worse(found: Layout, up: Int, down: Int) -> Bool {
  zone_ft = found.down.flagger - found.up.flagger
  zone_ft < down - up or (zone_ft == down - up and found.up.flagger >= up)
}

pub spec fn may_be_covered(site: Layout, step: Int, junction: Int) -> Bool {
  (any up: Station { promises.may_stand(site, :up, step, up) and up <= junction })
    and any down: Station {
      promises.may_stand(site, :down, step, down) and junction <= down
    }
}

spec fn is_settled(
  site: Layout,
  agency: Tables,
  best: Arrangement?,
  up: Station,
  down: Station,
) -> Bool {
  not passes_at(site, agency, up, down)
    or (best is some(found) and is_no_worse(found.layout, up, down))
}

proof fn nothing_farther_passes(site: Layout, agency: Tables, up: Int, down: Int) {
  require promises.is_hopeless(site, agency, up, down)

  claim every far_up: Station, far_down: Station {
    if far_up <= up and down <= far_down { not passes_at(site, agency, far_up, far_down) }
  }
}

pub fn run(site: Layout, agency: Tables, step: Step) -> Search {
  proved require safety.has_every_row(site, agency)

  claim if result.best is some(found) {
    is_suggestible(site, agency, step, found.layout)
      and safety.is_cycle(found.layout, agency.queues, found.cycle_seconds)
  }

  // If any pair passes, one is found, and no such pair is better.
  claim every up: Station, down: Station {
    if promises.may_stand(site, :up, step, up)
        and promises.may_stand(site, :down, step, down)
        and passes_at(site, agency, up, down) {
      result.best is some(found) and is_no_worse(found.layout, up, down)
    }
  }

  claim every junction: Station {
    (result.farthest_up <= junction <= result.farthest_down) == may_be_covered(site, step, junction)
  }

  var best: Arrangement? = none, has_passed = List.filled(2 + site.side_roads.size, false)
  var checker = Checker(site, agency)
  (ups, downs) = (stations(site, :up, step), stations(site, :down, step))
  for up_index, up in ups {
    // No pair with a nearer `up` beats the best so far.
    invariant every near in 0..up_index {
      every down in downs { is_settled(site, agency, best, ups[near], down) }
    }

    invariant if best is some(found) {
      is_suggestible(site, agency, step, found.layout)
        and safety.is_cycle(found.layout, agency.queues, found.cycle_seconds)
    }

    // Once the lane is overloaded or a side road has no row, it stays so for every longer zone.
    if pairs.arrange(site, agency, up, site.down.flagger) is none { break }

    for down_index, down in downs {
      invariant if best is some(found) { found.layout.up.flagger >= up }
      invariant every near in 0..up_index {
        every other in downs { is_settled(site, agency, best, ups[near], other) }
      }

      invariant every near in 0..down_index { is_settled(site, agency, best, up, downs[near]) }

      // The least total move makes the shortest zone. On a tie, the earlier `up` has moved less.
      if best is some(shortest) and down - up >= shortest.layout.zone_ft() { break }

      trial = pairs.arrange(site, agency, up, down) else {
        proof nothing_farther_passes(site, agency, up, down)
        break
      }

      verdicts = checker.verdicts(trial.layout, agency) catch _ { panic("it has every row") }
      tally(edit has_passed, verdicts)
      if verdicts.all(passes => passes) { best = trial }
    }
  }

  Search { best, has_passed, farthest_up: ups[ups.size - 1], farthest_down: downs[downs.size - 1] }
}

fn tally(edit has_passed: [Bool], verdicts: [Bool]) {
  for index, passes in verdicts {
    if passes { has_passed[index] = true }
  }
}
