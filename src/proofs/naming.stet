// Shows that an approach that's safe with a warning sign named is safe without it.
part of harms

proof fn the_same_row_is_found(named: [Row], plain: [Row], mph: Int) {
  require rows_only_add_names(named, plain)

  claim if safety.row_for(named, mph) is some(row) {
    safety.row_for(plain, mph) is some(other) and row_only_adds_a_name(row, other)
  }
}

// Two drives that differ only in whether their row names a warning sign.
spec fn is_named_drive(named: Drive, plain: Drive) -> Bool {
  identical(named.profile, plain.profile)
    and named.ruler == plain.ruler
    and named.heights == plain.heights
    and row_only_adds_a_name(named.row, plain.row)
}

proof fn naming_asks_more_of_the_signs(named: Drive, plain: Drive, met: [Placed], queue: Int) {
  require is_named_drive(named, plain)

  claim if named.is_warned(met, queue) { plain.is_warned(met, queue) }
}

proof fn naming_leaves_the_view(
  named: Drive,
  plain: Drive,
  start_ft: Int,
  queue: Int,
  has_flagger: Bool,
) {
  require is_named_drive(named, plain)

  claim if named.is_clear(start_ft, queue, has_flagger) {
    plain.is_clear(start_ft, queue, has_flagger)
  }
}

proof fn naming_keeps_a_drive_unsafe(
  named: Drive,
  plain: Drive,
  posted: [Sign],
  queue: Int,
  has_flagger: Bool,
) {
  require is_named_drive(named, plain)

  claim named.counted(posted) == plain.counted(posted)
  claim if named.is_safe(posted, queue, has_flagger) { plain.is_safe(posted, queue, has_flagger) }

  naming_leaves_the_view(named, plain, queue + named.row.sight_ft, queue, has_flagger)
}

proof fn naming_passes_no_main_road(
  site: Layout,
  named: Tables,
  plain: Tables,
  cycle: Int,
  heading: Heading,
) {
  require only_adds_names(named, plain), safety.main_road_is_safe(site, named, heading, cycle)

  claim safety.main_road_is_safe(site, plain, heading, cycle)

  spec way = safety.direction(site, heading)
  spec queue = safety.queue_ft(safety.stopped_vph(site, heading), cycle, named.queues)
  the_same_row_is_found(named.main_road, plain.main_road, way.mph)
  if safety.main_drive(site, named, heading) is some(main)
      and safety.main_drive(site, plain, heading) is some(plain_main) {
    naming_keeps_a_drive_unsafe(main, plain_main, way.signs, queue, true)
  }
}

proof fn naming_passes_no_side_road(
  site: Layout,
  named: Tables,
  plain: Tables,
  cycle: Int,
  road: SideRoad,
) {
  require only_adds_names(named, plain), safety.side_road_is_safe(site, named, road, cycle)

  claim safety.side_road_is_safe(site, plain, road, cycle)

  spec heading: Heading = if safety.feeds(site, road, :up) { :up } else { :down }
  spec way = safety.direction(site, heading)
  spec queue = safety.queue_ft(safety.stopped_vph(site, heading), cycle, named.queues)
  spec own_queue = safety.queue_ft(road.vph, cycle, named.queues)
  spec junction_ft = (road.junction - way.flagger).abs()
  the_same_row_is_found(named.side_road_inside, plain.side_road_inside, road.mph)
  the_same_row_is_found(named.side_road_outside, plain.side_road_outside, road.mph)
  if safety.side_drive(site, named, road) is some(side)
      and safety.side_drive(site, plain, road) is some(plain_side) {
    naming_keeps_a_drive_unsafe(
      side,
      plain_side,
      road.signs,
      own_queue,
      safety.is_inside(site, road),
    )
    naming_leaves_the_view(side, plain_side, side.row.sight_ft, 0, false)
    naming_asks_more_of_the_signs(side, plain_side, side.counted(road.signs), queue - junction_ft)
  }

  if safety.main_drive(site, named, heading) is some(main)
      and safety.main_drive(site, plain, heading) is some(plain_main) {
    naming_keeps_a_drive_unsafe(main, plain_main, way.signs, queue, true)
  }
}
