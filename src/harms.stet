// What must never happen to a driver, whatever the rules in safety.stet say. These are worded in
// plain stations. They hold of every layout that passes, since check.run passes just the safe ones.
part proofs/naming, proofs/planning

import unicode
import ./check
import ./layout { Layout, SideRoad, Sign }
import ./profile { Heading, Profile }
import ./queues
import ./safety { Drive }
import ./signs { Placed }
import ./tables { QueueRules, Row, Tables }
import ./units { Height }

// The row asks for this sign, so it isn't an END ROAD WORK or a name that's misspelled.
spec fn warns(sign: Sign, row: Row) -> Bool {
  opaque

  row.signs.any(spacing => unicode.name_key(spacing.sign) == unicode.name_key(sign.sign))
}

// It's also the sign that the agency chose to warn of a queue, if it chose one.
spec fn warns_of_stopping(sign: Sign, row: Row) -> Bool {
  opaque

  warns(sign, row)
    and if row.warning_sign is some(name) { unicode.name_key(sign.sign) == unicode.name_key(name) }
}

// Every sign that's counted is a warning that was posted, at that many feet before the end of the
// drive.
proof fn counted_signs_are_posted(drive: Drive, posted: [Sign]) {
  claim every met in drive.counted(posted) {
    met.feet > 0 and any sign in posted {
      warns(sign, drive.row)
        and sign.at == profile.station_before(drive.ruler, met.feet)
        and if safety.warns_of_queue(drive.row, met.rank) { warns_of_stopping(sign, drive.row) }
    }
  }
}

// On the main road, neither the warnings nor the survey run out before the back of the queue.
pub proof fn no_queue_outruns_its_warning(
  site: Layout,
  agency: Tables,
  cycle: Int,
  heading: Heading,
) {
  require safety.layout_is_safe(site, agency, cycle)

  spec way = safety.direction(site, heading)
  spec queue = safety.queue_ft(safety.stopped_vph(site, heading), cycle, agency.queues)
  claim any row in agency.main_road {
    row.mph == way.mph and match heading {
      :up => way.signs.any(
        sign => warns_of_stopping(sign, row) and sign.at <= way.flagger - queue - row.warning_ft
      ) and site.profile[0].0 <= way.flagger - queue - row.sight_ft
      :down => way.signs.any(
        sign => warns_of_stopping(sign, row) and sign.at >= way.flagger + queue + row.warning_ft
      ) and site.profile[site.profile.size - 1].0 >= way.flagger + queue + row.sight_ft
    }
  }

  if safety.main_drive(site, agency, heading) is some(drive) {
    counted_signs_are_posted(drive, way.signs)
    prove drive.is_safe(way.signs, queue, true)
    prove drive.is_surveyed(queue + drive.row.sight_ft)
  }
}

// Nobody can drive from a side road to the work zone without passing a warning from the tables.
pub proof fn no_entrance_is_unsigned(site: Layout, agency: Tables, cycle: Int, road: SideRoad) {
  require safety.layout_is_safe(site, agency, cycle), site.side_roads.has(road)

  spec side_rows = if safety.is_inside(site, road) {
    agency.side_road_inside
  } else {
    agency.side_road_outside
  }

  claim (any row in side_rows {
    road.signs.any(sign => warns(sign, row) and sign.at > (road.flagger else 0))
  })
    or any row in agency.main_road {
      site.up.signs.any(sign => warns(sign, row) and road.junction < sign.at < site.up.flagger)
        or site.down.signs.any(
          sign => warns(sign, row) and site.down.flagger < sign.at < road.junction
        )
    }

  prove safety.side_road_is_safe(site, agency, road, cycle)

  if safety.side_drive(site, agency, road) is some(side) {
    counted_signs_are_posted(side, road.signs)
  }

  if safety.main_drive(site, agency, :up) is some(up) {
    counted_signs_are_posted(up, site.up.signs)
  }

  if safety.main_drive(site, agency, :down) is some(down) {
    counted_signs_are_posted(down, site.down.signs)
  }
}

// No ground between these two stations is as high as both the driver's eye and the target's top.
spec fn no_hill_between(
  points: Profile,
  driver: Int,
  eye: Height,
  target: Int,
  top: Height,
) -> Bool {
  opaque

  every hill in min(driver, target) + 1..max(driver, target) {
    profile.surveyed_level(points, hill) < max(
      profile.surveyed_level(points, driver) + eye.units,
      profile.surveyed_level(points, target) + top.units,
    )
  }
}

// Nobody is taken to see through a hill that's as high as both their eye and what they look for.
proof fn what_is_seen_is_behind_no_hill(drive: Drive, height: Height, target: Int, driver: Int) {
  require target < driver, drive.sees(height, target, driver)

  spec from = profile.station_before(drive.ruler, driver)
  spec to = profile.station_before(drive.ruler, target)
  claim no_hill_between(drive.profile, from, drive.heights.eye_ft, to, height)

  prove every hill in min(from, to) + 1..max(from, to) {
    profile.surveyed_level(drive.profile, hill)
      < max(drive.level(driver) + drive.heights.eye_ft.units, drive.level(target) + height.units)
  } by {
    spec feet = if drive.ruler.heading == :up {
      drive.ruler.end - hill
    } else {
      hill - drive.ruler.end
    }

    prove target < feet < driver
      and drive.level(feet) == profile.surveyed_level(drive.profile, hill)
  }
}

// On the main road, no hill stands between a driver who needs to stop and the flagger, or a vehicle
// anywhere in the queue.
pub proof fn no_hill_hides_a_main_road_stop(
  site: Layout,
  agency: Tables,
  cycle: Int,
  heading: Heading,
  stopped: Int,
  driver: Int,
) {
  spec way = safety.direction(site, heading)
  spec queue = safety.queue_ft(safety.stopped_vph(site, heading), cycle, agency.queues)

  require safety.layout_is_safe(site, agency, cycle)
  require safety.row_for(agency.main_road, way.mph) is some(row) and match heading {
    :up => way.flagger - queue <= stopped <= way.flagger
      and stopped - row.sight_ft <= driver < stopped
    :down =>
      way.flagger <= stopped <= way.flagger + queue and stopped < driver <= stopped + row.sight_ft
  }

  spec heights = agency.heights
  claim no_hill_between(site.profile, driver, heights.eye_ft, stopped, heights.vehicle_ft)
  claim if stopped == way.flagger {
    no_hill_between(site.profile, driver, heights.eye_ft, stopped, heights.flagger_ft)
  }

  if safety.main_drive(site, agency, heading) is some(drive) {
    (target_ft, driver_ft) = ((stopped - way.flagger).abs(), (driver - way.flagger).abs())
    prove drive.keeps_in_view(heights.vehicle_ft, target_ft, queue + drive.row.sight_ft)
    what_is_seen_is_behind_no_hill(drive, heights.vehicle_ft, target_ft, driver_ft)
    if target_ft == 0 {
      what_is_seen_is_behind_no_hill(drive, heights.flagger_ft, 0, driver_ft)
    }
  }
}

// The survey covers these two stations and all that's between them.
spec fn is_surveyed_between(points: Profile, low: Int, high: Int) -> Bool {
  points[0].0 <= low and high <= points[points.size - 1].0
}

// The same goes for a side road inside the work zone, and none of that ground is unsurveyed.
pub proof fn no_hill_hides_a_side_road_stop(
  site: Layout,
  agency: Tables,
  cycle: Int,
  road: SideRoad,
  stopped: Int,
  driver: Int,
) {
  spec flagger = road.flagger else 0
  spec queue = safety.queue_ft(road.vph, cycle, agency.queues)

  require safety.layout_is_safe(site, agency, cycle), site.side_roads.has(road)
  require site.up.flagger <= road.junction <= site.down.flagger
  require flagger <= stopped <= flagger + queue
  require safety.row_for(agency.side_road_inside, road.mph) is some(row)
    and stopped < driver <= stopped + row.sight_ft

  spec heights = agency.heights
  claim is_surveyed_between(road.profile, stopped, driver)
  claim no_hill_between(road.profile, driver, heights.eye_ft, stopped, heights.vehicle_ft)
  claim if stopped == flagger {
    no_hill_between(road.profile, driver, heights.eye_ft, stopped, heights.flagger_ft)
  }

  prove safety.side_road_is_safe(site, agency, road, cycle)

  if safety.side_drive(site, agency, road) is some(drive) {
    (target_ft, driver_ft) = (stopped - flagger, driver - flagger)
    prove drive.is_safe(road.signs, queue, true)
    prove drive.is_surveyed(target_ft) and drive.is_surveyed(driver_ft)
    what_is_seen_is_behind_no_hill(drive, heights.vehicle_ft, target_ft, driver_ft)
    if target_ft == 0 {
      what_is_seen_is_behind_no_hill(drive, heights.flagger_ft, 0, driver_ft)
    }
  }
}

// Outside the zone, whatever signs a side road has, no hill or unsurveyed ground hides a vehicle
// that waits at its junction, or in the queue that forms there once the main road's has reached it.
pub proof fn no_hill_hides_a_junction(
  site: Layout,
  agency: Tables,
  cycle: Int,
  road: SideRoad,
  heading: Heading,
  stopped: Int,
  driver: Int,
) {
  spec main_queue = safety.queue_ft(safety.stopped_vph(site, heading), cycle, agency.queues)
  spec is_reached = (road.junction - safety.direction(site, heading).flagger).abs() <= main_queue
  spec queue = if is_reached { safety.queue_ft(road.vph, cycle, agency.queues) } else { 0 }

  require safety.layout_is_safe(site, agency, cycle), site.side_roads.has(road)
  require safety.feeds(site, road, heading), 0 <= stopped <= queue
  require safety.row_for(agency.side_road_outside, road.mph) is some(row)
    and stopped < driver <= stopped + row.sight_ft

  spec heights = agency.heights
  claim is_surveyed_between(road.profile, stopped, driver)
  claim no_hill_between(road.profile, driver, heights.eye_ft, stopped, heights.vehicle_ft)

  prove safety.side_road_is_safe(site, agency, road, cycle)

  if safety.side_drive(site, agency, road) is some(drive) {
    prove drive.is_clear(queue + drive.row.sight_ft, queue, false)
    prove drive.is_surveyed(stopped) and drive.is_surveyed(driver)
    what_is_seen_is_behind_no_hill(drive, heights.vehicle_ft, stopped, driver)
  }
}

// From this side road's flagger to the far end of the zone, or 0 for a road that has no turn.
spec fn driven_ft(site: Layout, road: SideRoad) -> Int {
  if not safety.is_inside(site, road) { return 0 }
  (road.flagger else 0) + site.down.flagger - site.up.flagger
}

proof fn setbacks_are_charged(site: Layout, rules: QueueRules, roads: [SideRoad]) {
  spec turns = roads.count(road => safety.is_inside(site, road))
  spec lost = roads.sum(road => safety.side_turn_seconds(site, rules, road))
  claim (lost - turns * rules.changeover_seconds) * site.zone_mph * 5280
    >= roads.sum(road => driven_ft(site, road)) * 3600

  if roads.size > 0 { setbacks_are_charged(site, rules, roads[..roads.size - 1]) }
}

// The lane is never promised to more traffic than it has time for. A cycle is long enough for all
// that arrives during it, for every changeover, and for the last driver whom each flagger lets go
// to get out of the zone.
pub proof fn no_drive_is_free(site: Layout, rules: QueueRules, cycle: Int) {
  require safety.can_clear(site, rules, cycle)

  spec turns = 2 + site.side_roads.count(road => safety.is_inside(site, road))
  spec flowing = (safety.arriving_vph(site) * cycle).ceil_div(rules.lane_vph)
  spec feet =
    2 * (site.down.flagger - site.up.flagger) + site.side_roads.sum(road => driven_ft(site, road))
  claim (cycle - flowing - turns * rules.changeover_seconds) * site.zone_mph * 5280 >= feet * 3600

  spec lost = safety.lost_seconds(site, rules)
  setbacks_are_charged(site, rules, site.side_roads)
  prove (lost - turns * rules.changeover_seconds) * site.zone_mph * 5280 >= feet * 3600
}

// The rows are the same, but that `named` may have a warning sign where `plain` has none.
spec fn rows_only_add_names(named: [Row], plain: [Row]) -> Bool {
  named.size == plain.size and every index, row in plain { row_only_adds_a_name(named[index], row) }
}

spec fn row_only_adds_a_name(named: Row, plain: Row) -> Bool {
  named.mph == plain.mph
    and named.sight_ft == plain.sight_ft
    and named.warning_ft == plain.warning_ft
    and identical(named.signs, plain.signs)
    and (plain.warning_sign is none or plain.warning_sign == named.warning_sign)
}

spec fn only_adds_names(named: Tables, plain: Tables) -> Bool {
  named.heights == plain.heights
    and named.queues == plain.queues
    and rows_only_add_names(named.main_road, plain.main_road)
    and rows_only_add_names(named.side_road_inside, plain.side_road_inside)
    and rows_only_add_names(named.side_road_outside, plain.side_road_outside)
}

// Naming a warning sign, in any number of rows, never turns a fail into a pass.
pub proof fn naming_a_sign_passes_nothing_new(site: Layout, named: Tables, plain: Tables) {
  require only_adds_names(named, plain)

  claim if check.run(site, named) returns strict and check.run(site, plain) returns lax {
    if strict.passes() { lax.passes() }
  }

  if queues.flow(site, named.queues).cycle_seconds is some(cycle)
      and safety.layout_is_safe(site, named, cycle) {
    naming_passes_no_main_road(site, named, plain, cycle, :up)
    naming_passes_no_main_road(site, named, plain, cycle, :down)
    prove every road in site.side_roads { safety.side_road_is_safe(site, plain, road, cycle) } by {
      naming_passes_no_side_road(site, named, plain, cycle, road)
    }
  }
}

// Planning a cycle, however short or long, never turns a fail into a pass.
pub proof fn planning_a_cycle_passes_nothing_new(site: Layout, agency: Tables) {
  spec plain = Layout { ..site, cycle_seconds: none }
  claim if check.run(site, agency) returns planned and check.run(plain, agency) returns unplanned {
    if planned.passes() { unplanned.passes() }
  }

  if site.cycle_seconds is some(long)
      and safety.can_clear(site, agency.queues, long)
      and safety.layout_is_safe(site, agency, long) {
    prove safety.can_clear(plain, agency.queues, long)
    prove every short in 1..=long { safety.layout_is_safe(plain, agency, short) } by {
      a_main_road_stays_safe(site, agency, short, long, :up)
      a_main_road_stays_safe(site, agency, short, long, :down)
      prove every road in site.side_roads {
        safety.side_road_is_safe(plain, agency, road, short)
      } by {
        a_side_road_stays_safe(site, agency, short, long, road)
      }
    }
  }
}
