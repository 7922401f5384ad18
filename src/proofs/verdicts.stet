// Shows that an approach is safe exactly when its way in, its own ground and its signs all are.
part of recheck

spec fn main_queue_ft(site: Layout, agency: Tables, cycle: Int, heading: Heading) -> Int {
  safety.queue_ft(safety.stopped_vph(site, heading), cycle, agency.queues)
}

spec fn is_main_blind(
  site: Layout,
  agency: Tables,
  cycle: Int,
  heading: Heading,
  blind_ft: Int?,
) -> Bool {
  queue = main_queue_ft(site, agency, cycle, heading)
  safety.main_drive(site, agency, heading) is some(drive)
    and sightlines.is_nearest_blind(blind_ft, drive, queue, true)
}

proof fn main_road_verdict(
  site: Layout,
  agency: Tables,
  cycle: Int,
  heading: Heading,
  stop: Stop,
  blind_ft: Int?,
) {
  require stop.is_on_main_road(site, agency, cycle, heading)
  require is_main_blind(site, agency, cycle, heading, blind_ft)

  claim safety.main_road_is_safe(site, agency, heading, cycle)
    == (blind_ft is none and stop.has_warning(stop.counts(safety.direction(site, heading).signs)))

  if safety.main_drive(site, agency, heading) is some(drive) {
    sightlines.is_clear_from(
      blind_ft,
      drive,
      stop.queue_ft,
      true,
      stop.queue_ft + drive.row.sight_ft,
    )
  }
}

// The road has a flagger inside the zone. Outside, it has none, and a clear view of the main road.
spec fn can_get_in(site: Layout, agency: Tables, cycle: Int, road: SideRoad) -> Bool {
  if safety.is_inside(site, road) { return road.flagger is not none }
  heading = stops.joined_heading(site, road)
  main = safety.main_drive(site, agency, heading) else return false
  queue = main_queue_ft(site, agency, cycle, heading)
  junction_ft = (road.junction - main.ruler.end).abs()
  road.flagger is none and main.is_clear(min(queue + main.row.sight_ft, junction_ft), queue, true)
}

proof fn joining_in_view(
  site: Layout,
  agency: Tables,
  cycle: Int,
  road: SideRoad,
  heading: Heading,
  blind_ft: Int?,
) {
  require is_main_blind(site, agency, cycle, heading, blind_ft)

  spec junction_ft = (road.junction - safety.direction(site, heading).flagger).abs()
  claim if safety.feeds(site, road, heading) {
    can_get_in(site, agency, cycle, road)
      == (road.flagger is none and not (blind_ft is some(feet) and feet <= junction_ft))
  }

  claim if safety.side_road_is_safe(site, agency, road, cycle) {
    can_get_in(site, agency, cycle, road)
  }

  if safety.main_drive(site, agency, heading) is some(drive) {
    queue = main_queue_ft(site, agency, cycle, heading)
    sightlines.is_clear_from(
      blind_ft,
      drive,
      queue,
      true,
      min(queue + drive.row.sight_ft, junction_ft),
    )
  }
}

proof fn side_road_verdict(
  site: Layout,
  agency: Tables,
  cycle: Int,
  road: SideRoad,
  stop: Stop,
  blind_ft: Int?,
) {
  spec queue = max(stop.queue_ft, 0)

  require stop.is_on_side_road(site, agency, cycle, road), can_get_in(site, agency, cycle, road)
  require safety.side_drive(site, agency, road) is some(drive)
    and sightlines.is_nearest_blind(blind_ft, drive, queue, road.flagger is not none)

  claim safety.side_road_is_safe(site, agency, road, cycle)
    == (blind_ft is none and stop.side_road_has_warning(site, agency, cycle, road))

  if safety.side_drive(site, agency, road) is some(drive) {
    sightlines.is_clear_from(
      blind_ft,
      drive,
      queue,
      road.flagger is not none,
      queue + drive.row.sight_ft,
    )
  }

  heading = stops.joined_heading(site, road)
  if safety.main_drive(site, agency, heading) is some(main) {
    posted = safety.direction(site, heading).signs
    junction_ft = (road.junction - main.ruler.end).abs()
    a_whole_series_misses_no_sign(
      main.row,
      main.counted(posted).filter(sign => sign.feet < junction_ft),
    )
  }
}

// This is why Stop.is_side_road_warned needn't ask whether the whole row is passed.
proof fn a_whole_series_misses_no_sign(row: Row, passed: [Placed]) {
  claim if signs.follow_series(passed, row.signs) { safety.has_every_sign(passed, row) }
}
