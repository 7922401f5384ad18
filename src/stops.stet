// Where each approach's drivers stop, and whether its signs warn them. A search asks this of
// thousands of layouts, so unlike approaches.stet it traces no ground and names no problems.
import ./layout { Layout, SideRoad, Sign }
import ./profile { Heading, Ruler }
import ./queues
import ./signs { Placed }
import ./tables { CycleSeconds, Row, Tables }

// A flagger or junction, and the row that the road before it is held to. The queue ends `queue_ft`
// before it, which is negative on a side road that the main road's queue doesn't reach.
pub data Stop { row: Row, ruler: Ruler, queue_ft: Int }

pub fn on_main_road(site: Layout, agency: Tables, cycle: CycleSeconds, heading: Heading) -> Stop {
  Stop {
    row: agency.row(:main_road, site.direction(heading).mph),
    ruler: site.ruler(heading),
    queue_ft: queues.length_ft(site.vph_at_flagger(heading), cycle, agency.queues),
  }
}

pub fn on_side_road(site: Layout, agency: Tables, cycle: CycleSeconds, road: SideRoad) -> Stop {
  ruler = Ruler { end: road.flagger else 0, heading: :down }
  own_ft = queues.length_ft(road.vph, cycle, agency.queues)
  heading = site.heading_from(road)
    else return Stop { row: agency.row(:side_road_inside, road.mph), ruler, queue_ft: own_ft }

  main_ft = queues.length_ft(site.vph_at_flagger(heading), cycle, agency.queues)
  junction_ft = site.ruler(heading).feet_before(road.junction)
  Stop {
    row: agency.row(:side_road_outside, road.mph),
    ruler,
    queue_ft: if main_ft >= junction_ft { own_ft } else { main_ft - junction_ft },
  }
}

fn Stop.counted(self, posted: [Sign]) -> List<Placed> {
  posted.filter_map(sign => signs.place(sign, @ruler, @row.signs))
}

fn Stop.is_warned(self, met: [Placed]) -> Bool {
  require every sign in met { sign.rank < @row.signs.size }

  met.any(sign => sign.feet >= @queue_ft + @row.warning_ft and @row.warns_of_queue(sign.rank))
    and signs.faults(met, @row.signs).is_empty()
}

// The check would find no fault with these signs, or with their warning of the queue.
pub fn Stop.is_warned_by(self, posted: [Sign]) -> Bool { @is_warned(@counted(posted)) }

// The same for a side road with this stop, whether by its own signs or by the main road's.
pub fn Stop.is_side_road_warned(
  self,
  site: Layout,
  agency: Tables,
  cycle: CycleSeconds,
  road: SideRoad,
) -> Bool {
  own = @counted(road.signs)
  if @queue_ft >= 0 or not own.is_empty() { return @is_warned(own) }

  heading = site.heading_from(road) else panic("a road inside the zone has a queue of its own")
  main = on_main_road(site, agency, cycle, heading)
  junction_ft = main.ruler.feet_before(road.junction)
  passed = main.counted(site.direction(heading).signs).filter(sign => sign.feet < junction_ft)
  main.is_warned(passed)
}
