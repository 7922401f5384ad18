// What a safe layout is, in terms of the two input files alone. Only claims use this. It calls none
// of the program's code, and has to stay that way, so that a slip there can't change it too.
import unicode
import ./layout { Direction, Layout, SideRoad, Sign }
import ./profile { Heading, Profile, Ruler }
import ./signs { Placed }
import ./tables { Heights, QueueRules, Row, Tables }
import ./units { Height }

pub spec fn direction(site: Layout, heading: Heading) -> Direction {
  if heading == :up { site.up } else { site.down }
}

pub spec fn is_inside(site: Layout, road: SideRoad) -> Bool {
  site.up.flagger <= road.junction <= site.down.flagger
}

// The side road joins the traffic that has this heading, before it reaches its flagger.
pub spec fn feeds(site: Layout, road: SideRoad, heading: Heading) -> Bool {
  if heading == :up { road.junction < site.up.flagger } else { road.junction > site.down.flagger }
}

// The vehicles that reach one of the main road's flaggers in an hour.
pub spec fn stopped_vph(site: Layout, heading: Heading) -> Int {
  direction(site, heading).vph
    + site.side_roads.sum(road => if feeds(site, road, heading) { road.vph } else { 0 })
}

// The vehicles that reach the work zone in an hour, by every way in.
pub spec fn arriving_vph(site: Layout) -> Int {
  stopped_vph(site, :up)
    + stopped_vph(site, :down)
    + site.side_roads.sum(road => if is_inside(site, road) { road.vph } else { 0 })
}

// After a turn, the others wait until its flagger's setback and the whole zone have been driven.
pub spec fn turn_seconds(site: Layout, rules: QueueRules, setback_ft: Int) -> Int {
  feet = setback_ft + site.down.flagger - site.up.flagger
  (feet * 3600).ceil_div(site.zone_mph * 5280) + rules.changeover_seconds
}

// Only a side road inside the zone has a turn.
pub spec fn side_turn_seconds(site: Layout, rules: QueueRules, road: SideRoad) -> Int {
  if is_inside(site, road) { turn_seconds(site, rules, road.flagger else 0) } else { 0 }
}

// Each direction has a turn too.
pub spec fn lost_seconds(site: Layout, rules: QueueRules) -> Int {
  2 * turn_seconds(site, rules, 0)
    + site.side_roads.sum(road => side_turn_seconds(site, rules, road))
}

// The agency allows a cycle of this many seconds, and all that arrives during it gets through.
pub spec fn can_clear(site: Layout, rules: QueueRules, cycle: Int) -> Bool {
  1 <= cycle <= rules.longest_cycle_seconds
    and arriving_vph(site) * cycle <= rules.lane_vph * (cycle - lost_seconds(site, rules))
}

// This is the shortest cycle that clears the traffic, or none if there's no such cycle.
pub spec fn is_shortest_cycle(site: Layout, rules: QueueRules, cycle: Int?) -> Bool {
  (if cycle is some(seconds) { can_clear(site, rules, seconds) })
    and every other in 1..=rules.longest_cycle_seconds {
      if can_clear(site, rules, other) { cycle is some(seconds) and seconds <= other }
    }
}

// The cycle that queues are checked at is the planned one, or else the shortest. It's none if the
// traffic isn't cleared.
pub spec fn is_cycle(site: Layout, rules: QueueRules, cycle: Int?) -> Bool {
  planned = site.cycle_seconds else return is_shortest_cycle(site, rules, cycle)
  if can_clear(site, rules, planned) { cycle == planned } else { cycle is none }
}

// A cycle's arrivals times the surge, in whole vehicles, and never fewer than one.
pub spec fn queue_ft(vph: Int, cycle: Int, rules: QueueRules) -> Int {
  opaque

  max((vph * cycle * rules.surge_percent).ceil_div(360_000), 1) * rules.feet_per_vehicle
}

pub spec fn row_for(rows: [Row], mph: Int) -> Row? { rows.first_where(row => row.mph == mph) }

// The sign at this index of the row's list is the one that it names, or else it names none.
pub spec fn warns_of_queue(row: Row, rank: Int) -> Bool {
  opaque

  name = row.warning_sign else return true
  row.signs.get(rank) is some(spacing) and unicode.name_key(spacing.sign) == unicode.name_key(name)
}

pub spec fn lists_its_warning_sign(row: Row) -> Bool {
  opaque

  any rank in 0..row.signs.size { warns_of_queue(row, rank) }
}

// The drive along one road, to the end of `ruler`. Positions are in feet before that.
pub spec data Drive { profile: Profile, ruler: Ruler, row: Row, heights: Heights }

pub spec fn Drive.is_surveyed(self, feet: Int) -> Bool {
  profile.is_surveyed(@profile, profile.station_before(@ruler, feet))
}

pub spec fn Drive.level(self, feet: Int) -> Int {
  profile.surveyed_level(@profile, profile.station_before(@ruler, feet))
}

// The line from the driver's eye to the top of the target is above all the ground between them.
pub spec fn Drive.sees(self, height: Height, target: Int, driver: Int) -> Bool {
  top = @level(target) + height.units
  eye = @level(driver) + @heights.eye_ft.units
  every point in target + 1..driver {
    (@level(point) - top) * (driver - target) < (eye - top) * (point - target)
  }
}

// A driver who starts at `start_ft` sees the target all the way in from the sight distance.
pub spec fn Drive.keeps_in_view(self, height: Height, target: Int, start_ft: Int) -> Bool {
  every driver in target + 1..=min(target + @row.sight_ft, start_ft) {
    @sees(height, target, driver)
  }
}

// The road is surveyed from `start_ft` on, and hides no flagger and no foot of the queue.
pub spec fn Drive.is_clear(self, start_ft: Int, queue: Int, has_flagger: Bool) -> Bool {
  opaque

  (every feet in 0..=start_ft { @is_surveyed(feet) })
    and (if has_flagger { @keeps_in_view(@heights.flagger_ft, 0, start_ft) })
    and every target in 0..=min(queue, start_ft) {
      @keeps_in_view(@heights.vehicle_ft, target, start_ft)
    }
}

pub spec fn Drive.counted(self, posted: [Sign]) -> [Placed] {
  posted.filter_map(sign => signs.counts_as(sign, @ruler, @row.signs))
}

// These include a copy of every sign in the row.
pub spec fn has_every_sign(met: [Placed], row: Row) -> Bool {
  opaque

  every rank in 0..row.signs.size { met.any(sign => sign.rank == rank) }
}

// The signs are as the row asks, and one that warns of the queue is far enough before it.
pub spec fn Drive.is_warned(self, met: [Placed], queue: Int) -> Bool {
  signs.follow_series(met, @row.signs) and any sign in met {
    warns_of_queue(@row, sign.rank) and sign.feet >= queue + @row.warning_ft
  }
}

pub spec fn Drive.is_safe(self, posted: [Sign], queue: Int, has_flagger: Bool) -> Bool {
  @is_warned(@counted(posted), queue) and @is_clear(queue + @row.sight_ft, queue, has_flagger)
}

// This is none if the tables have no row for that direction's speed.
pub spec fn main_drive(site: Layout, agency: Tables, heading: Heading) -> Drive? {
  way = direction(site, heading)
  Drive {
    profile: site.profile,
    ruler: Ruler { end: way.flagger, heading },
    row: try row_for(agency.main_road, way.mph),
    heights: agency.heights,
  }
}

pub spec fn main_road_is_safe(site: Layout, agency: Tables, heading: Heading, cycle: Int?) -> Bool {
  drive = main_drive(site, agency, heading) else return false
  seconds = cycle else return false
  queue = queue_ft(stopped_vph(site, heading), seconds, agency.queues)
  drive.is_safe(direction(site, heading).signs, queue, true)
}

// A side road is driven to its flagger, or to the junction if it has none.
pub spec fn side_drive(site: Layout, agency: Tables, road: SideRoad) -> Drive? {
  rows = if is_inside(site, road) { agency.side_road_inside } else { agency.side_road_outside }
  Drive {
    profile: road.profile,
    ruler: Ruler { end: road.flagger else 0, heading: :down },
    row: try row_for(rows, road.mph),
    heights: agency.heights,
  }
}

pub spec fn side_road_is_safe(site: Layout, agency: Tables, road: SideRoad, cycle: Int?) -> Bool {
  opaque

  side = side_drive(site, agency, road) else return false
  seconds = cycle else return false
  own_queue = queue_ft(road.vph, seconds, agency.queues)
  if is_inside(site, road) {
    return road.flagger is not none and side.is_safe(road.signs, own_queue, true)
  }

  if road.flagger is not none { return false }

  // These drivers turn toward the work, and drive the last `junction_ft` of the main road.
  heading: Heading = if feeds(site, road, :up) { :up } else { :down }
  main = main_drive(site, agency, heading) else return false
  junction_ft = (road.junction - main.ruler.end).abs()
  queue = queue_ft(stopped_vph(site, heading), seconds, agency.queues)
  if not main.is_clear(min(queue + main.row.sight_ft, junction_ft), queue, true) { return false }
  if queue >= junction_ft { return side.is_safe(road.signs, own_queue, false) }
  if not side.is_clear(side.row.sight_ft, 0, false) { return false }

  own_signs = side.counted(road.signs)
  passed = main.counted(direction(site, heading).signs).filter(sign => sign.feet < junction_ft)
  if own_signs.is_empty() and has_every_sign(passed, main.row) {
    return main.is_warned(passed, queue)
  }

  side.is_warned(own_signs, queue - junction_ft)
}

pub spec fn layout_is_safe(site: Layout, agency: Tables, cycle: Int?) -> Bool {
  main_road_is_safe(site, agency, :up, cycle)
    and main_road_is_safe(site, agency, :down, cycle)
    and every road in site.side_roads { side_road_is_safe(site, agency, road, cycle) }
}

// The two directions come first, and then the side roads.
pub spec fn approach_name(site: Layout, index: Int) -> Str {
  if index == 0 { return site.up.name }
  if index == 1 { return site.down.name }
  site.side_roads.get(index - 2)?.name else ""
}

pub spec fn has_no_repeated_name(site: Layout) -> Bool {
  opaque

  every later in 0..2 + site.side_roads.size {
    every earlier in 0..later {
      unicode.name_key(approach_name(site, earlier)) != unicode.name_key(approach_name(site, later))
    }
  }
}

pub spec fn has_no_stray_flagger(site: Layout) -> Bool {
  every road in site.side_roads { road.flagger is none or is_inside(site, road) }
}

pub spec fn has_no_disallowed_cycle(site: Layout, rules: QueueRules) -> Bool {
  if site.cycle_seconds is some(planned) { 1 <= planned <= rules.longest_cycle_seconds }
}

// This goes for the rows that no approach uses too.
pub spec fn lists_every_warning_sign(agency: Tables) -> Bool {
  (every row in agency.main_road { lists_its_warning_sign(row) })
    and (every row in agency.side_road_inside { lists_its_warning_sign(row) })
    and every row in agency.side_road_outside { lists_its_warning_sign(row) }
}

// The right table has a row for the speed of each direction and each side road.
pub spec fn has_every_row(site: Layout, agency: Tables) -> Bool {
  main_drive(site, agency, :up) is not none
    and main_drive(site, agency, :down) is not none
    and every road in site.side_roads { side_drive(site, agency, road) is not none }
}

// A speed that the tables don't list is never guessed at, and no repeated name, flagger outside the
// zone, disallowed cycle or unknown warning sign is ignored.
pub spec fn is_checkable(site: Layout, agency: Tables) -> Bool {
  has_every_row(site, agency)
    and has_no_repeated_name(site)
    and has_no_stray_flagger(site)
    and has_no_disallowed_cycle(site, agency.queues)
    and lists_every_warning_sign(agency)
}
