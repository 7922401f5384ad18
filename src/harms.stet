// What must never happen to a driver, whatever the rules in safety.stet say. These are worded in
// plain stations. They hold of every layout that passes, since check.run passes just the safe ones.
import ./layout { Layout, SideRoad, Sign }
import ./profile { Heading }
import ./safety { Drive }
import ./tables { Tables }
import ./units { Height }

// Every sign that's counted was really posted, at that many feet before the end of the drive.
proof fn counted_signs_are_posted(drive: Drive, posted: [Sign]) {
  claim every met in drive.counted(posted) {
    met.feet > 0 and any sign in posted { sign.at == profile.station_before(drive.ruler, met.feet) }
  }
}

// On the main road, neither the signs nor the survey run out before the back of the queue.
pub proof fn no_queue_outruns_its_warning(
  site: Layout,
  agency: Tables,
  cycle: Int,
  heading: Heading,
) {
  require safety.layout_is_safe(site, agency, cycle)

  spec way = safety.direction(site, heading)
  spec queue = safety.queue_ft(safety.stopped_vph(site, heading), cycle, agency.queues)
  claim any row in agency.main_road {
    row.mph == way.mph and match heading {
      :up => way.signs.any(sign => sign.at <= way.flagger - queue - row.warning_ft)
        and site.profile[0].0 <= way.flagger - queue - row.sight_ft
      :down => way.signs.any(sign => sign.at >= way.flagger + queue + row.warning_ft)
        and site.profile[site.profile.size - 1].0 >= way.flagger + queue + row.sight_ft
    }
  }

  if safety.main_drive(site, agency, heading) is some(drive) {
    counted_signs_are_posted(drive, way.signs)
    prove drive.is_safe(way.signs, queue, true)
    prove drive.is_surveyed(queue + drive.row.sight_ft)
  }
}

// Nobody can drive from a side road to the work zone without passing a sign.
pub proof fn no_entrance_is_unsigned(site: Layout, agency: Tables, cycle: Int, road: SideRoad) {
  require safety.layout_is_safe(site, agency, cycle), site.side_roads.has(road)

  claim road.signs.any(sign => sign.at > (road.flagger else 0))
    or site.up.signs.any(sign => road.junction < sign.at < site.up.flagger)
    or site.down.signs.any(sign => site.down.flagger < sign.at < road.junction)

  prove safety.side_road_is_safe(site, agency, road, cycle)

  if safety.side_drive(site, agency, road) is some(side) {
    counted_signs_are_posted(side, road.signs)
  }

  if safety.main_drive(site, agency, :up) is some(up) {
    counted_signs_are_posted(up, site.up.signs)
  }

  if safety.main_drive(site, agency, :down) is some(down) {
    counted_signs_are_posted(down, site.down.signs)
  }
}

// Nobody is taken to see through a hill that's as high as both their eye and what they look for.
pub proof fn nobody_sees_through_a_hill(
  drive: Drive,
  height: Height,
  target: Int,
  hill: Int,
  driver: Int,
) {
  require target < hill < driver
  require drive.level(hill) >= drive.level(target) + height.units
  require drive.level(hill) >= drive.level(driver) + drive.heights.eye_ft.units

  claim not drive.sees(height, target, driver)
}
