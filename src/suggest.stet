// Searches for the passing layout whose main flaggers have moved least.
import ./check { Outcome }
import ./layout { Layout, SideRoad }
import ./pairs
import ./profile { Heading }
import ./promises
import ./queues
import ./recheck { Checker }
import ./safety
import ./tables { CycleSeconds, Tables }
import ./units { Name, Station }

// A flagger moves by a multiple of this many feet.
pub type Step = Int where 10 <= it <= 1000

pub type Suggestion = found(Layout, Outcome) | overloaded | no_pair(Obstacles)

// What stands in the way when no pair passes.
pub data Obstacles {
  never_passed: List<Name>,
  rowless: List<SideRoad>,           // pairs that cover these junctions were skipped
  unplanned_seconds: CycleSeconds?,  // the suggestion's cycle, if there's one without the plan
}

spec fn is_nearest_first(stations: [Station], heading: Heading) -> Bool {
  every near in 0..stations.size {
    every far in near + 1..stations.size {
      if heading == :up { stations[far] < stations[near] } else { stations[far] > stations[near] }
    }
  }
}

// Where this flagger may stand, nearest first.
fn stations(site: Layout, heading: Heading, step: Step) -> List<Station> {
  claim every station in result { promises.may_stand(site, heading, step, station) }
  claim every station: Station {
    if promises.may_stand(site, heading, step, station) { result.has(station) }
  }

  claim is_nearest_first(result, heading)

  ruler = site.ruler(heading)
  (first, last) = (site.profile[0].0, site.profile[site.profile.size - 1].0)
  farthest_ft = max(ruler.feet_before(first), ruler.feet_before(last))
  var found: List<Station> = [ruler.end]
  for steps in 1..farthest_ft / step + 1 {
    invariant every station in found { ruler.feet_before(station) < steps * step }
    invariant every station: Station {
      if promises.may_stand(site, heading, step, station)
          and ruler.feet_before(station) < steps * step {
        found.has(station)
      }
    }

    station = ruler.station(steps * step)
    if first <= station <= last { found.push(station) }
  }

  found
}

fn never_refused() -> never { panic("an arrangement of a checked layout is never refused") }

spec fn is_suggestible(site: Layout, agency: Tables, step: Int, found: Layout) -> Bool {
  promises.passes(found, agency)
    and promises.is_rearranged(site, found)
    and promises.may_stand(site, :up, step, found.up.flagger)
    and promises.may_stand(site, :down, step, found.down.flagger)
}

// The layout that the rules give for this pair passes.
spec fn passes_at(site: Layout, agency: Tables, up: Station, down: Station) -> Bool {
  opaque

  up <= site.up.flagger
    and site.down.flagger <= down
    and pairs.arrange(site, agency, up, down) is some(trial)
    and promises.passes(trial, agency)
}

// This layout's flaggers have moved less in all than that pair's, or as far but with `up` no
// farther.
spec fn is_no_worse(found: Layout, up: Int, down: Int) -> Bool {
  zone_ft = found.down.flagger - found.up.flagger
  zone_ft < down - up or (zone_ft == down - up and found.up.flagger >= up)
}

spec fn is_settled(
  site: Layout,
  agency: Tables,
  best: Layout?,
  up: Station,
  down: Station,
) -> Bool {
  not passes_at(site, agency, up, down) or (best is some(found) and is_no_worse(found, up, down))
}

spec fn may_be_covered(site: Layout, step: Int, junction: Int) -> Bool {
  (any up: Station { promises.may_stand(site, :up, step, up) and up <= junction })
    and any down: Station {
      promises.may_stand(site, :down, step, down) and junction <= down
    }
}

// With no plan, this is the cycle of a layout that could be suggested. It's none only if there was
// no plan anyway, or no pair passes without it.
spec fn is_unplanned_cycle(site: Layout, agency: Tables, step: Int, seconds: Int?) -> Bool {
  opaque

  if site.cycle_seconds is none { return seconds is none }
  plain = Layout { ..site, cycle_seconds: none }
  if seconds is not none {
    return any found: Layout {
      is_suggestible(plain, agency, step, found) and safety.is_cycle(found, agency.queues, seconds)
    }
  }

  every up: Station, down: Station {
    if promises.may_stand(plain, :up, step, up) and promises.may_stand(plain, :down, step, down) {
      not passes_at(plain, agency, up, down)
    }
  }
}

proof fn nothing_farther_passes(site: Layout, agency: Tables, up: Int, down: Int) {
  require promises.is_hopeless(site, agency, up, down)

  claim every far_up: Station, far_down: Station {
    if far_up <= up and down <= far_down { not passes_at(site, agency, far_up, far_down) }
  }
}

pub fn find(site: Layout, agency: Tables, step: Step) -> Suggestion {
  proved require safety.has_every_row(site, agency)

  // A suggestion passes, keeps the whole zone, and changes nothing but flaggers and signs.
  claim if result is :found(found, outcome) {
    is_suggestible(site, agency, step, found)
      and outcome.passes()
      and outcome.flow.cycle_seconds is some(cycle)
      and safety.is_cycle(found, agency.queues, cycle)
  }

  // If any pair passes, there's a suggestion, and no such pair is better.
  claim every up: Station, down: Station {
    if promises.may_stand(site, :up, step, up)
        and promises.may_stand(site, :down, step, down)
        and passes_at(site, agency, up, down) {
      result is :found(found, _) and is_no_worse(found, up, down)
    }
  }

  claim (result is :overloaded) == safety.is_cycle(site, agency.queues, none)

  // A missing row is pointed out for just the roads that it costs a pair.
  claim if result is :no_pair(obstacles) {
    every road in site.side_roads {
      obstacles.rowless.has(road)
        == (safety.row_for(agency.side_road_inside, road.mph) is none
          and may_be_covered(site, step, road.junction))
    }
  }

  // The planned cycle is blamed if any pair passes without it, and only for a layout that does.
  claim if result is :no_pair(obstacles) {
    is_unplanned_cycle(site, agency, step, obstacles.unplanned_seconds)
  }

  if queues.flow(site, agency.queues).cycle_seconds is none {
    proof pairs.widening_mends_nothing(site, site, agency, none)
    return :overloaded
  }

  names = site.approach_names()
  var best: Layout? = none, has_passed = List.filled(names.size, false)
  var checker = Checker(site, agency)
  (ups, downs) = (stations(site, :up, step), stations(site, :down, step))
  for row, up in ups {
    // No pair in an earlier row beats the best so far.
    invariant every near in 0..row {
      every down in downs { is_settled(site, agency, best, ups[near], down) }
    }

    invariant checker.is_for(site, agency)
    invariant if best is some(found) { is_suggestible(site, agency, step, found) }

    // Once the lane is overloaded or a row is missing, it stays so for every longer zone.
    if pairs.arrange(site, agency, up, site.down.flagger) is none {
      proof nothing_farther_passes(site, agency, up, site.down.flagger)
      break
    }

    for column, down in downs {
      invariant if best is some(found) { found.up.flagger >= up }
      invariant every near in 0..row {
        every other in downs { is_settled(site, agency, best, ups[near], other) }
      }

      invariant every near in 0..column { is_settled(site, agency, best, up, downs[near]) }
      invariant checker.is_for(site, agency)

      // The least total move makes the shortest zone. On a tie, the earlier `up` has moved less.
      if best is some(shortest) and down - up >= shortest.zone_ft() { break }

      trial = pairs.arrange(site, agency, up, down) else {
        proof nothing_farther_passes(site, agency, up, down)
        break
      }

      verdicts = checker.verdicts(trial, agency) catch _ { never_refused() }
      for index, passes in verdicts {
        if passes { has_passed[index] = true }
      }

      if verdicts.all(passes => passes) { best = trial }
    }
  }

  if best is some(found) {
    return :found(found, check.run(found, agency) catch _ { never_refused() })
  }

  var never_passed = List<Name>()
  for index, name in names {
    if not has_passed[index] { never_passed.push(name) }
  }

  :no_pair(Obstacles {
    never_passed,
    rowless: rowless_roads(site, agency, ups[ups.size - 1], downs[downs.size - 1]),
    unplanned_seconds: unplanned_seconds(site, agency, step),
  })
}

// The side roads that join between these stations, and have no row for inside the zone.
fn rowless_roads(site: Layout, agency: Tables, up: Station, down: Station) -> List<SideRoad> {
  site.side_roads.filter(road => {
    up <= road.junction <= down and not agency.side_road_inside.any(row => row.mph == road.mph)
  })
}

fn unplanned_seconds(site: Layout, agency: Tables, step: Step) -> CycleSeconds? {
  proved require safety.has_every_row(site, agency)

  claim is_unplanned_cycle(site, agency, step, result)

  if site.cycle_seconds is none { return none }
  :found(_, outcome) = find(Layout { ..site, cycle_seconds: none }, agency, step) else return none
  outcome.flow.cycle_seconds
}

// Rearranging a layout never makes two of its names alike.
pub proof fn names_stay_apart(given: Layout, trial: Layout) {
  require promises.is_rearranged(given, trial), safety.has_no_repeated_name(given)

  claim safety.has_no_repeated_name(trial)
}

// If a layout with no repeated name is said to pass, the check neither refuses it nor fails it.
pub proof fn the_check_agrees(site: Layout, agency: Tables) {
  require promises.passes(site, agency)

  claim safety.has_every_row(site, agency) and safety.has_no_stray_flagger(site)
  claim safety.has_no_disallowed_cycle(site, agency.queues)
  claim if check.run(site, agency) returns outcome { outcome.passes() }
}
