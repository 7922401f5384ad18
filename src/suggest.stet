// Answers --suggest with the layout that the search finds, or with what stands in the way.
part proofs/agreement

import ./check
import ./layout { Layout, SideRoad }
import ./pairs { Arrangement }
import ./promises
import ./queues
import ./safety
import ./search { Search, Step, is_no_worse, is_suggestible, may_be_covered, passes_at }
import ./tables { CycleSeconds, Tables }
import ./units { Name, Station }

pub type Suggestion = found(Arrangement) | overloaded | no_pair(Obstacles)

// What stands in the way when no pair passes.
pub data Obstacles {
  never_passed: List<Name>,
  rowless: List<SideRoad>,           // pairs that cover these junctions were skipped
  unplanned_seconds: CycleSeconds?,  // the suggestion's cycle, if there's one without the plan
}

// With no plan, this is the cycle of a layout that could be suggested. It's none only if there was
// no plan anyway, or no pair passes without it.
spec fn is_unplanned_cycle(site: Layout, agency: Tables, step: Int, seconds: Int?) -> Bool {
  opaque

  if site.cycle_seconds is none { return seconds is none }
  plain = Layout { ..site, cycle_seconds: none }
  if seconds is not none {
    return any found: Layout {
      is_suggestible(plain, agency, step, found) and safety.is_cycle(found, agency.queues, seconds)
    }
  }

  every up: Station, down: Station {
    if promises.may_stand(plain, :up, step, up) and promises.may_stand(plain, :down, step, down) {
      not passes_at(plain, agency, up, down)
    }
  }
}

pub fn find(site: Layout, agency: Tables, step: Step) -> Suggestion {
  proved require safety.has_every_row(site, agency)

  // A suggestion passes, keeps the whole zone, and changes nothing but flaggers and signs.
  claim if result is :found(found) {
    is_suggestible(site, agency, step, found.layout)
      and safety.is_cycle(found.layout, agency.queues, found.cycle_seconds)
      and if check.run(found.layout, agency) returns outcome { outcome.passes() }
  }

  // If any pair passes, there's a suggestion, and no such pair is better.
  claim every up: Station, down: Station {
    if promises.may_stand(site, :up, step, up)
        and promises.may_stand(site, :down, step, down)
        and passes_at(site, agency, up, down) {
      result is :found(found) and is_no_worse(found.layout, up, down)
    }
  }

  claim (result is :overloaded) == safety.is_cycle(site, agency.queues, none)

  // A missing row is pointed out for just the roads that it costs a pair.
  claim if result is :no_pair(obstacles) {
    every road in site.side_roads {
      obstacles.rowless.has(road)
        == (safety.row_for(agency.side_road_inside, road.mph) is none
          and may_be_covered(site, step, road.junction))
    }
  }

  // The planned cycle is blamed if any pair passes without it, and only for a layout that does.
  claim if result is :no_pair(obstacles) {
    is_unplanned_cycle(site, agency, step, obstacles.unplanned_seconds)
  }

  if queues.flow(site, agency.queues).cycle_seconds is none {
    proof pairs.widening_mends_nothing(site, site, agency, none)
    return :overloaded
  }

  searched = search.run(site, agency, step)
  if searched.best is some(found) { return :found(found) }

  :no_pair(Obstacles {
    never_passed: never_passed(site, searched),
    rowless: rowless_roads(site, agency, searched),
    unplanned_seconds: unplanned_seconds(site, agency, step),
  })
}

// If the check accepts a layout, it neither refuses nor fails a suggestion for it.
pub proof fn the_check_passes_a_suggestion(given: Layout, found: Layout, agency: Tables) {
  require safety.is_checkable(given, agency)
  require promises.is_rearranged(given, found), promises.passes(found, agency)

  claim safety.is_checkable(found, agency)
  claim if check.run(found, agency) returns outcome { outcome.passes() }

  // These are its two halves.
  names_stay_apart(given, found)
  the_check_agrees(found, agency)
}

fn never_passed(site: Layout, searched: Search) -> List<Name> {
  var names = List<Name>()
  for index, name in site.approach_names() {
    if not searched.has_passed[index] { names.push(name) }
  }

  names
}

// The side roads whose junction some pair covers, and that have no row for inside the zone.
fn rowless_roads(site: Layout, agency: Tables, searched: Search) -> List<SideRoad> {
  site.side_roads.filter(road => {
    searched.farthest_up <= road.junction <= searched.farthest_down
      and not agency.side_road_inside.any(row => row.mph == road.mph)
  })
}

fn unplanned_seconds(site: Layout, agency: Tables, step: Step) -> CycleSeconds? {
  proved require safety.has_every_row(site, agency)

  claim is_unplanned_cycle(site, agency, step, result)

  if site.cycle_seconds is none { return none }
  search.run(Layout { ..site, cycle_seconds: none }, agency, step).best?.cycle_seconds
}
