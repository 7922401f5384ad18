// Shows that an approach that's safe with one cycle's queues is safe with a shorter cycle's.
part of harms

proof fn queues_only_shorten(vph: Int, short: Int, long: Int, rules: QueueRules) {
  require vph >= 0, short <= long

  claim 1 <= safety.queue_ft(vph, short, rules) <= safety.queue_ft(vph, long, rules)
}

proof fn less_road_is_clear_too(
  drive: Drive,
  near: (Int, Int),
  far: (Int, Int),
  has_flagger: Bool,
) {
  require near.0 <= far.0, near.1 <= far.1

  claim if drive.is_clear(far.0, far.1, has_flagger) { drive.is_clear(near.0, near.1, has_flagger) }
}

proof fn a_main_road_stays_safe(
  site: Layout,
  agency: Tables,
  short: Int,
  long: Int,
  heading: Heading,
) {
  require short <= long, safety.main_road_is_safe(site, agency, heading, long)

  spec plain = Layout { ..site, cycle_seconds: none }
  claim safety.main_road_is_safe(plain, agency, heading, short)

  spec vph = safety.stopped_vph(site, heading)
  spec near = safety.queue_ft(vph, short, agency.queues)
  spec far = safety.queue_ft(vph, long, agency.queues)
  if safety.main_drive(site, agency, heading) is some(main) {
    less_road_is_clear_too(
      main,
      (near + main.row.sight_ft, near),
      (far + main.row.sight_ft, far),
      true,
    )
  }
}

proof fn a_side_road_stays_safe(
  site: Layout,
  agency: Tables,
  short: Int,
  long: Int,
  road: SideRoad,
) {
  require short <= long, safety.side_road_is_safe(site, agency, road, long)

  spec plain = Layout { ..site, cycle_seconds: none }
  claim safety.side_road_is_safe(plain, agency, road, short)

  if safety.side_drive(site, agency, road) is some(side) {
    spec near = safety.queue_ft(road.vph, short, agency.queues)
    spec far = safety.queue_ft(road.vph, long, agency.queues)
    spec sight_ft = side.row.sight_ft
    less_road_is_clear_too(
      side,
      (near + sight_ft, near),
      (far + sight_ft, far),
      safety.is_inside(site, road),
    )
    less_road_is_clear_too(side, (sight_ft, 0), (far + sight_ft, far), false)
  }

  spec heading: Heading = if safety.feeds(site, road, :up) { :up } else { :down }
  spec vph = safety.stopped_vph(site, heading)
  queues_only_shorten(vph, short, long, agency.queues)
  if safety.main_drive(site, agency, heading) is some(main) {
    spec near = safety.queue_ft(vph, short, agency.queues)
    spec far = safety.queue_ft(vph, long, agency.queues)
    spec junction_ft = (road.junction - main.ruler.end).abs()
    less_road_is_clear_too(
      main,
      (min(near + main.row.sight_ft, junction_ft), near),
      (min(far + main.row.sight_ft, junction_ft), far),
      true,
    )
  }
}
