// What a suggestion may change, and what it means for one to pass. Only claims use this, and like
// safety.stet it calls none of the program's code.
import ./layout { Direction, Layout, SideRoad }
import ./profile { Heading }
import ./safety
import ./tables { Tables }

// The planned cycle, or else the shortest, clears the traffic, and every approach is safe with it.
pub spec fn passes(site: Layout, agency: Tables) -> Bool {
  opaque

  any cycle in 1..=3600 {
    safety.is_cycle(site, agency.queues, cycle) and safety.layout_is_safe(site, agency, cycle)
  }
}

// None of the zone is given up, and only flaggers and signs have changed.
pub spec fn is_rearranged(given: Layout, trial: Layout) -> Bool {
  trial.up.flagger <= given.up.flagger
    and given.down.flagger <= trial.down.flagger
    and trial.name == given.name
    and identical(trial.profile, given.profile)
    and trial.zone_mph == given.zone_mph
    and trial.cycle_seconds == given.cycle_seconds
    and is_same_direction(given.up, trial.up)
    and is_same_direction(given.down, trial.down)
    and trial.side_roads.size == given.side_roads.size
    and every index, road in given.side_roads { is_same_road(road, trial.side_roads[index]) }
}

spec fn is_same_direction(given: Direction, trial: Direction) -> Bool {
  trial.name == given.name and trial.mph == given.mph and trial.vph == given.vph
}

// A side road's flagger stays where it was. One may be added, but only at side station 0.
pub spec fn is_same_road(given: SideRoad, trial: SideRoad) -> Bool {
  trial.name == given.name
    and trial.junction == given.junction
    and trial.mph == given.mph
    and trial.vph == given.vph
    and identical(trial.profile, given.profile)
    and (trial.flagger == given.flagger or (given.flagger is none and trial.flagger == 0))
}

// The flagger stays, or moves away from the zone by whole steps to a station on the profile.
pub spec fn may_stand(given: Layout, heading: Heading, step: Int, station: Int) -> Bool {
  moved_ft = if heading == :up { given.up.flagger - station } else { station - given.down.flagger }
  moved_ft == 0
    or (moved_ft > 0
      and step > 0
      and moved_ft % step == 0
      and profile.is_surveyed(given.profile, station))
}

// No layout whose zone covers these two stations passes, whatever its signs are.
pub spec fn is_hopeless(given: Layout, agency: Tables, up: Int, down: Int) -> Bool {
  opaque

  every trial: Layout {
    if is_rearranged(given, trial) and trial.up.flagger <= up and down <= trial.down.flagger {
      not passes(trial, agency)
    }
  }
}

// A layout has only one cycle to be checked at.
pub proof fn passes_at_its_cycle(site: Layout, agency: Tables, cycle: Int?) {
  require safety.is_cycle(site, agency.queues, cycle)

  claim passes(site, agency) == safety.layout_is_safe(site, agency, cycle)
}
