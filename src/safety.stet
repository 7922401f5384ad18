// What a safe layout is, in terms of the two input files alone. Only claims use this. It calls none
// of the program's code, and has to stay that way, so that a slip there can't change it too.
import ./layout { Layout, SideRoad }
import ./profile { Heading }
import ./tables { QueueRules }

pub spec fn is_inside(site: Layout, road: SideRoad) -> Bool {
  site.up.flagger <= road.junction <= site.down.flagger
}

// The side road joins the traffic that has this heading, before it reaches its flagger.
pub spec fn feeds(site: Layout, road: SideRoad, heading: Heading) -> Bool {
  if heading == :up { road.junction < site.up.flagger } else { road.junction > site.down.flagger }
}

// The vehicles that reach one of the main road's flaggers in an hour.
pub spec fn stopped_vph(site: Layout, heading: Heading) -> Int {
  (if heading == :up { site.up.vph } else { site.down.vph })
    + site.side_roads.sum(road => if feeds(site, road, heading) { road.vph } else { 0 })
}

// The vehicles that reach the work zone in an hour, by every way in.
pub spec fn arriving_vph(site: Layout) -> Int {
  stopped_vph(site, :up)
    + stopped_vph(site, :down)
    + site.side_roads.sum(road => if is_inside(site, road) { road.vph } else { 0 })
}

// Each way in has a turn, and after it the others wait until the whole zone has been driven.
pub spec fn lost_seconds(site: Layout, rules: QueueRules) -> Int {
  turns = 2 + site.side_roads.count(road => is_inside(site, road))
  crossing = ((site.down.flagger - site.up.flagger) * 3600).ceil_div(site.zone_mph * 5280)
  turns * (crossing + rules.changeover_seconds)
}

// The agency allows a cycle of this many seconds, and all that arrives during it gets through.
pub spec fn can_clear(site: Layout, rules: QueueRules, cycle: Int) -> Bool {
  1 <= cycle <= rules.longest_cycle_seconds
    and arriving_vph(site) * cycle <= rules.lane_vph * (cycle - lost_seconds(site, rules))
}

// This is the shortest cycle that clears the traffic, or none if there's no such cycle.
pub spec fn is_cycle(site: Layout, rules: QueueRules, cycle: Int?) -> Bool {
  (if cycle is some(seconds) { can_clear(site, rules, seconds) })
    and every other in 1..=rules.longest_cycle_seconds {
      if can_clear(site, rules, other) { cycle is some(seconds) and seconds <= other }
    }
}

// A cycle's arrivals times the surge, in whole vehicles, and never fewer than one.
pub spec fn queue_ft(vph: Int, cycle: Int, rules: QueueRules) -> Int {
  max((vph * cycle * rules.surge_percent).ceil_div(360_000), 1) * rules.feet_per_vehicle
}
