// Estimates queues. In one cycle, each direction of the main road and each side road inside the
// work zone gets a turn, and after each turn everyone waits for the lane to empty.
part proofs/turns

import ./layout { Layout, Setback, SideRoad }
import ./safety
import ./tables { CycleSeconds, QueueRules }
import ./units { Mph }

const seconds_per_hour = 3600
const feet_per_mile = 5280

pub data Flow {
  arriving_vph: Int,
  capacity_vph: Int,  // the most that the agency's longest cycle can clear
  shortest_seconds: CycleSeconds?,  // none if no cycle that the agency allows clears the traffic
  planned_seconds: Int?,  // the layout's own cycle, if it gives one
  cycle_seconds: CycleSeconds?,  // what queues are checked at, or none if they'd grow without end
}

fn crossing_seconds(feet: Int, mph: Mph) -> Int {
  (feet * seconds_per_hour).ceil_div(mph * feet_per_mile)
}

// The time that's lost after a turn whose flagger stands `setback_ft` from the zone. A side road's
// turn is charged for the whole zone too, since its drivers may leave by either end.
fn turn_seconds(site: Layout, rules: QueueRules, setback_ft: Setback) -> Int {
  claim result >= 1
  claim result == safety.turn_seconds(site, rules, setback_ft)

  crossing_seconds(setback_ft + site.zone_ft(), site.zone_mph) + rules.changeover_seconds
}

// The part of each cycle in which nobody may enter the lane.
fn idle_seconds(site: Layout, rules: QueueRules) -> Int {
  claim result >= 2
  claim result == safety.lost_seconds(site, rules)

  2 * turn_seconds(site, rules, 0) + site.side_roads.sum(road => {
    if site.heading_from(road) is none { turn_seconds(site, rules, road.flagger else 0) } else { 0 }
  })
}

// All that arrives during a cycle gets through in the part of it that isn't idle.
spec fn clears(cycle: Int, arriving_vph: Int, idle: Int, rules: QueueRules) -> Bool {
  arriving_vph * cycle <= rules.lane_vph * (cycle - idle)
}

fn shortest_cycle(arriving_vph: Int, idle: Int, rules: QueueRules) -> CycleSeconds? {
  require arriving_vph >= 0, idle >= 1

  claim if result is some(cycle) {
    cycle <= rules.longest_cycle_seconds and clears(cycle, arriving_vph, idle, rules)
  }

  claim every other in 1..=rules.longest_cycle_seconds {
    if clears(other, arriving_vph, idle, rules) { result is some(cycle) and cycle <= other }
  }

  spare_vph = rules.lane_vph - arriving_vph
  if spare_vph <= 0 { return none }
  seconds = (idle * rules.lane_vph).ceil_div(spare_vph)
  if seconds > rules.longest_cycle_seconds { return none }
  seconds
}

// A planned cycle that's less than the shortest leaves vehicles over at every turn, so its queues
// have no length to check.
fn cycle_to_check(shortest: CycleSeconds?, planned: Int?, rules: QueueRules) -> CycleSeconds? {
  seconds = planned else return shortest
  if (try shortest) <= seconds <= rules.longest_cycle_seconds { seconds } else { none }
}

pub fn flow(site: Layout, rules: QueueRules) -> Flow {
  claim result.arriving_vph == safety.arriving_vph(site)
  claim safety.is_shortest_cycle(site, rules, result.shortest_seconds)
  claim result.planned_seconds == site.cycle_seconds
  claim safety.is_cycle(site, rules, result.cycle_seconds)

  // Taking turns never clears as much as the lane would carry one way.
  claim if result.cycle_seconds is not none { safety.arriving_vph(site) < rules.lane_vph }

  // The capacity in the report is exactly where the last cycle that could clear the traffic is
  // lost.
  claim if safety.arriving_vph(site) > 0 {
    (result.shortest_seconds is none) == (safety.arriving_vph(site) > result.capacity_vph)
  }

  idle = idle_seconds(site, rules)
  flowing_seconds = max(rules.longest_cycle_seconds - idle, 0)
  shortest = shortest_cycle(site.total_vph(), idle, rules)
  Flow {
    arriving_vph: site.total_vph(),
    capacity_vph: rules.lane_vph * flowing_seconds / rules.longest_cycle_seconds,
    shortest_seconds: shortest,
    planned_seconds: site.cycle_seconds,
    cycle_seconds: cycle_to_check(shortest, site.cycle_seconds, rules),
  }
}

// Moving side roads' flaggers back never raises the capacity or shortens the cycle, and never finds
// a cycle for a lane that had none. Their signs may move with them.
pub proof fn a_setback_gains_nothing(near: Layout, far: Layout, rules: QueueRules) {
  require far.up == near.up, far.down == near.down, far.zone_mph == near.zone_mph
  require far.cycle_seconds == near.cycle_seconds, are_moved_back(near.side_roads, far.side_roads)

  claim flow(far, rules).capacity_vph <= flow(near, rules).capacity_vph
  claim if flow(far, rules).shortest_seconds is some(longer) {
    flow(near, rules).shortest_seconds is some(shorter) and shorter <= longer
  }

  claim if flow(far, rules).cycle_seconds is some(longer) {
    flow(near, rules).cycle_seconds is some(shorter) and shorter <= longer
  }

  turns_only_lengthen(near, far, rules)
  prove if flow(far, rules).shortest_seconds is some(longer) {
    safety.can_clear(near, rules, longer)
  }
}

pub spec fn are_moved_back(near: [SideRoad], far: [SideRoad]) -> Bool {
  near.size == far.size and every index, road in near {
    far[index].junction == road.junction
      and far[index].vph == road.vph
      and (far[index].flagger else 0) >= (road.flagger else 0)
  }
}

// How far back a queue reaches. Vehicles keep joining the back after the front has begun to move,
// so it holds a whole cycle's arrivals. Even on a road counted at zero, someone may have to stop.
pub fn length_ft(vph: Int, cycle: CycleSeconds, rules: QueueRules) -> Int {
  require vph >= 0

  claim result == safety.queue_ft(vph, cycle, rules)
  claim result >= rules.feet_per_vehicle
  claim result * seconds_per_hour * 100
    >= vph * cycle * rules.surge_percent * rules.feet_per_vehicle

  vehicles = (vph * cycle * rules.surge_percent).ceil_div(seconds_per_hour * 100)
  max(vehicles, 1) * rules.feet_per_vehicle
}
