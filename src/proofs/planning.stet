// Shows that an approach that's safe with one cycle's queues is safe with a shorter cycle's.
part of harms

proof fn queues_only_shorten(vph: Int, short: Int, long: Int, rules: QueueRules) {
  require vph >= 0, short <= long

  claim 1 <= safety.queue_ft(vph, short, rules) <= safety.queue_ft(vph, long, rules)
}

// Where drivers start, and how far back the queue reaches, in feet before the stop.
spec data Stretch { start_ft: Int, queue_ft: Int }

// The stretch for a driver who comes from a whole sight distance behind this queue.
spec fn whole_stretch(drive: Drive, queue_ft: Int) -> Stretch {
  Stretch { start_ft: queue_ft + drive.row.sight_ft, queue_ft }
}

// The part of it that's driven by someone who joins the road `feet` before the stop.
spec fn Stretch.joined_at(self, feet: Int) -> Stretch {
  Stretch { start_ft: min(@start_ft, feet), queue_ft: @queue_ft }
}

proof fn less_road_is_clear_too(drive: Drive, less: Stretch, more: Stretch, has_flagger: Bool) {
  require less.start_ft <= more.start_ft, less.queue_ft <= more.queue_ft

  claim if drive.is_clear(more.start_ft, more.queue_ft, has_flagger) {
    drive.is_clear(less.start_ft, less.queue_ft, has_flagger)
  }
}

proof fn a_main_road_stays_safe(
  site: Layout,
  agency: Tables,
  short: Int,
  long: Int,
  heading: Heading,
) {
  require short <= long, safety.main_road_is_safe(site, agency, heading, long)

  spec plain = Layout { ..site, cycle_seconds: none }
  claim safety.main_road_is_safe(plain, agency, heading, short)

  spec vph = safety.stopped_vph(site, heading)
  spec near = safety.queue_ft(vph, short, agency.queues)
  spec far = safety.queue_ft(vph, long, agency.queues)
  if safety.main_drive(site, agency, heading) is some(main) {
    less_road_is_clear_too(main, whole_stretch(main, near), whole_stretch(main, far), true)
  }
}

proof fn a_side_road_stays_safe(
  site: Layout,
  agency: Tables,
  short: Int,
  long: Int,
  road: SideRoad,
) {
  require short <= long, safety.side_road_is_safe(site, agency, road, long)

  spec plain = Layout { ..site, cycle_seconds: none }
  claim safety.side_road_is_safe(plain, agency, road, short)

  if safety.side_drive(site, agency, road) is some(side) {
    spec near = whole_stretch(side, safety.queue_ft(road.vph, short, agency.queues))
    spec far = whole_stretch(side, safety.queue_ft(road.vph, long, agency.queues))
    less_road_is_clear_too(side, near, far, safety.is_inside(site, road))
    less_road_is_clear_too(side, whole_stretch(side, 0), far, false)
  }

  spec heading: Heading = if safety.feeds(site, road, :up) { :up } else { :down }
  spec vph = safety.stopped_vph(site, heading)

  // A shorter cycle never makes the main road's queue reach a junction that it didn't.
  queues_only_shorten(vph, short, long, agency.queues)
  if safety.main_drive(site, agency, heading) is some(main) {
    spec near = whole_stretch(main, safety.queue_ft(vph, short, agency.queues))
    spec far = whole_stretch(main, safety.queue_ft(vph, long, agency.queues))
    spec junction_ft = (road.junction - main.ruler.end).abs()
    less_road_is_clear_too(main, near.joined_at(junction_ft), far.joined_at(junction_ft), true)
  }
}
