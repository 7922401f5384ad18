// What must never happen to a driver, whatever the rules in safety.stet say. These are worded in
// plain stations. They hold of every layout that passes, since check.run passes just the safe ones.
import unicode
import ./layout { Layout, SideRoad, Sign }
import ./profile { Heading }
import ./safety { Drive }
import ./signs
import ./tables { Row, Tables }
import ./units { Height }

// The row asks for this sign, so it isn't an END ROAD WORK or a name that's misspelled.
spec fn warns(sign: Sign, row: Row) -> Bool {
  opaque

  row.signs.any(spacing => unicode.name_key(spacing.sign) == unicode.name_key(sign.sign))
}

proof fn counted_sign_warns(drive: Drive, sign: Sign) {
  claim if signs.counts_as(sign, drive.ruler, drive.row.signs) is some(met) {
    met.feet > 0
      and warns(sign, drive.row)
      and sign.at == profile.station_before(drive.ruler, met.feet)
  }
}

// Every sign that's counted is a warning that was posted, at that many feet before the end of the
// drive.
proof fn counted_signs_are_posted(drive: Drive, posted: [Sign]) {
  claim every met in drive.counted(posted) {
    met.feet > 0 and any sign in posted {
      warns(sign, drive.row) and sign.at == profile.station_before(drive.ruler, met.feet)
    }
  }

  prove every sign in posted {
    if signs.counts_as(sign, drive.ruler, drive.row.signs) is some(met) {
      met.feet > 0
        and warns(sign, drive.row)
        and sign.at == profile.station_before(drive.ruler, met.feet)
    }
  } by {
    counted_sign_warns(drive, sign)
  }
}

// On the main road, neither the warnings nor the survey run out before the back of the queue.
pub proof fn no_queue_outruns_its_warning(
  site: Layout,
  agency: Tables,
  cycle: Int,
  heading: Heading,
) {
  require safety.layout_is_safe(site, agency, cycle)

  spec way = safety.direction(site, heading)
  spec queue = safety.queue_ft(safety.stopped_vph(site, heading), cycle, agency.queues)
  claim any row in agency.main_road {
    row.mph == way.mph and match heading {
      :up => way.signs.any(
        sign => warns(sign, row) and sign.at <= way.flagger - queue - row.warning_ft
      ) and site.profile[0].0 <= way.flagger - queue - row.sight_ft
      :down => way.signs.any(
        sign => warns(sign, row) and sign.at >= way.flagger + queue + row.warning_ft
      ) and site.profile[site.profile.size - 1].0 >= way.flagger + queue + row.sight_ft
    }
  }

  if safety.main_drive(site, agency, heading) is some(drive) {
    counted_signs_are_posted(drive, way.signs)
    prove drive.is_safe(way.signs, queue, true)
    prove drive.is_surveyed(queue + drive.row.sight_ft)
  }
}

// Nobody can drive from a side road to the work zone without passing a warning from the tables.
pub proof fn no_entrance_is_unsigned(site: Layout, agency: Tables, cycle: Int, road: SideRoad) {
  require safety.layout_is_safe(site, agency, cycle), site.side_roads.has(road)

  spec side_rows = if safety.is_inside(site, road) {
    agency.side_road_inside
  } else {
    agency.side_road_outside
  }

  claim (any row in side_rows {
    road.signs.any(sign => warns(sign, row) and sign.at > (road.flagger else 0))
  })
    or any row in agency.main_road {
      site.up.signs.any(sign => warns(sign, row) and road.junction < sign.at < site.up.flagger)
        or site.down.signs.any(
          sign => warns(sign, row) and site.down.flagger < sign.at < road.junction
        )
    }

  prove safety.side_road_is_safe(site, agency, road, cycle)

  if safety.side_drive(site, agency, road) is some(side) {
    counted_signs_are_posted(side, road.signs)
  }

  if safety.main_drive(site, agency, :up) is some(up) {
    counted_signs_are_posted(up, site.up.signs)
  }

  if safety.main_drive(site, agency, :down) is some(down) {
    counted_signs_are_posted(down, site.down.signs)
  }
}

// Nobody is taken to see through a hill that's as high as both their eye and what they look for.
pub proof fn nobody_sees_through_a_hill(
  drive: Drive,
  height: Height,
  target: Int,
  hill: Int,
  driver: Int,
) {
  require target < hill < driver
  require drive.level(hill) >= drive.level(target) + height.units
  require drive.level(hill) >= drive.level(driver) + drive.heights.eye_ft.units

  claim not drive.sees(height, target, driver)
}
