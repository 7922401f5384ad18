// Where each approach's drivers stop, and whether its signs warn them. A search asks this of
// thousands of layouts, so unlike approaches.stet it traces no ground and names no problems.
import ./layout { Layout, SideRoad, Sign }
import ./profile { Heading, Ruler }
import ./queues
import ./safety
import ./signs { Placed }
import ./tables { CycleSeconds, Row, Tables }

// A flagger or junction, and the row that the road before it is held to. The queue ends `queue_ft`
// before it, which is negative on a side road that the main road's queue doesn't reach.
pub data Stop { row: read Row, ruler: Ruler, queue_ft: Int }

// The traffic that a side road outside the zone joins.
pub spec fn joined_heading(site: Layout, road: SideRoad) -> Heading {
  if safety.feeds(site, road, :up) { :up } else { :down }
}

pub spec fn Stop.is_on_main_road(
  self,
  site: Layout,
  agency: Tables,
  cycle: Int,
  heading: Heading,
) -> Bool {
  safety.main_drive(site, agency, heading) is some(drive)
    and @row == drive.row
    and @ruler == drive.ruler
    and @queue_ft == safety.queue_ft(safety.stopped_vph(site, heading), cycle, agency.queues)
}

pub spec fn Stop.is_on_side_road(
  self,
  site: Layout,
  agency: Tables,
  cycle: Int,
  road: SideRoad,
) -> Bool {
  heading = joined_heading(site, road)
  main_ft = safety.queue_ft(safety.stopped_vph(site, heading), cycle, agency.queues)
  junction_ft = (road.junction - safety.direction(site, heading).flagger).abs()
  own_ft = safety.queue_ft(road.vph, cycle, agency.queues)
  has_queue = safety.is_inside(site, road) or main_ft >= junction_ft
  safety.side_drive(site, agency, road) is some(drive)
    and @row == drive.row
    and @ruler == drive.ruler
    and @queue_ft == if has_queue { own_ft } else { main_ft - junction_ft }
    and (@queue_ft >= 0) == has_queue
}

pub spec fn Stop.counts(self, posted: [Sign]) -> [Placed] {
  posted.filter_map(sign => signs.counts_as(sign, @ruler, @row.signs))
}

// The half of safety.side_road_is_safe that's about signs.
pub spec fn Stop.side_road_has_warning(
  self,
  site: Layout,
  agency: Tables,
  cycle: Int,
  road: SideRoad,
) -> Bool {
  own = @counts(road.signs)
  if @queue_ft >= 0 or not own.is_empty() { return @has_warning(own) }

  heading = joined_heading(site, road)
  main = safety.main_drive(site, agency, heading) else return false
  junction_ft = (road.junction - main.ruler.end).abs()
  main.is_warned(
    main.counted(safety.direction(site, heading).signs).filter(sign => sign.feet < junction_ft),
    safety.queue_ft(safety.stopped_vph(site, heading), cycle, agency.queues),
  )
}

// The signs are as the row asks, and one that warns of the queue is far enough before it.
pub spec fn Stop.has_warning(self, met: [Placed]) -> Bool {
  signs.follow_series(met, @row.signs) and any sign in met {
    safety.warns_of_queue(@row, sign.rank) and sign.feet >= @queue_ft + @row.warning_ft
  }
}

pub fn on_main_road(site: Layout, agency: Tables, cycle: CycleSeconds, heading: Heading) -> Stop {
  from agency

  claim succeeds == (safety.main_drive(site, agency, heading) is not none)
  claim if succeeds { result.is_on_main_road(site, agency, cycle, heading) }

  Stop {
    row: agency.row(:main_road, site.direction(heading).mph),
    ruler: site.ruler(heading),
    queue_ft: queues.length_ft(site.vph_at_flagger(heading), cycle, agency.queues),
  }
}

pub fn on_side_road(site: Layout, agency: Tables, cycle: CycleSeconds, road: SideRoad) -> Stop {
  from agency

  claim succeeds == (safety.side_drive(site, agency, road) is not none)
  claim if succeeds { result.is_on_side_road(site, agency, cycle, road) }

  ruler = road.ruler()
  own_ft = queues.length_ft(road.vph, cycle, agency.queues)
  heading = site.heading_from(road)
    else return Stop { row: agency.row(:side_road_inside, road.mph), ruler, queue_ft: own_ft }

  main_ft = queues.length_ft(site.vph_at_flagger(heading), cycle, agency.queues)
  junction_ft = site.ruler(heading).feet_before(road.junction)
  Stop {
    row: agency.row(:side_road_outside, road.mph),
    ruler,
    queue_ft: if main_ft >= junction_ft { own_ft } else { main_ft - junction_ft },
  }
}

fn Stop.counted(self, posted: [Sign]) -> List<Placed> {
  claim result == @counts(posted)

  posted.filter_map(sign => signs.place(sign, @ruler, @row.signs))
}

fn Stop.is_warned(self, met: [Placed]) -> Bool {
  require every sign in met { sign.rank < @row.signs.size }

  claim result == @has_warning(met)

  met.any(sign => sign.feet >= @queue_ft + @row.warning_ft and @row.warns_of_queue(sign.rank))
    and signs.faults(met, @row.signs).is_empty()
}

// The check would find no fault with these signs, or with their warning of the queue.
pub fn Stop.is_warned_by(self, posted: [Sign]) -> Bool {
  claim result == @has_warning(@counts(posted))

  @is_warned(@counted(posted))
}

// The same for a side road with this stop, whether by its own signs or by the main road's.
pub fn Stop.is_side_road_warned(
  self,
  site: Layout,
  agency: Tables,
  cycle: CycleSeconds,
  road: SideRoad,
) -> Bool {
  proved require @is_on_side_road(site, agency, cycle, road)

  claim if safety.main_drive(site, agency, :up) is not none
      and safety.main_drive(site, agency, :down) is not none {
    succeeds
  }

  claim if succeeds { result == @side_road_has_warning(site, agency, cycle, road) }

  own = @counted(road.signs)
  if @queue_ft >= 0 or not own.is_empty() { return @is_warned(own) }

  // The main road's signs only serve drivers who pass its whole row, but there's no need to ask. If
  // they miss a sign, the answer is no either way: the main road's series has a fault for them, and
  // they have no signs of their own. The proof's step for this is a_whole_series_misses_no_sign.
  heading = site.heading_from(road) else panic("a road inside the zone has a queue of its own")
  main = on_main_road(site, agency, cycle, heading)
  junction_ft = main.ruler.feet_before(road.junction)
  passed = main.counted(site.direction(heading).signs).filter(sign => sign.feet < junction_ft)
  main.is_warned(passed)
}
