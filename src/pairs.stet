// Arranges a layout around one pair of stations for the main road's flaggers.
part proofs/widening

import ./layout { Layout, SideRoad, Sign }
import ./promises
import ./queues
import ./safety
import ./series { Renewal }
import ./stops { Stop }
import ./tables { CycleSeconds, NoRow, QueueRules, Tables }
import ./units { Station }

// The layout for one pair, the cycle that it's checked at, and what was done to its signs.
pub data Arrangement { layout: Layout, cycle_seconds: CycleSeconds, renewals: Renewals }

pub data Renewals { up: Renewal, down: Renewal, side_roads: List<Renewal> }

// Returns none if the lane would be overloaded, or a side road would have no row.
pub fn arrange(site: Layout, agency: Tables, up: Station, down: Station) -> Arrangement? {
  require up <= site.up.flagger, site.down.flagger <= down

  claim if result is some(trial) {
    promises.is_rearranged(site, trial.layout)
      and trial.layout.up.flagger == up
      and trial.layout.down.flagger == down
      and safety.is_cycle(trial.layout, agency.queues, trial.cycle_seconds)
  }

  claim if result is none and safety.has_every_row(site, agency) {
    promises.is_hopeless(site, agency, up, down)
  }

  var trial = with_flaggers(site, up, down)
  proof widening_mends_nothing(site, trial, agency, queues.flow(trial, agency.queues).cycle_seconds)
  cycle = try queues.flow(trial, agency.queues).cycle_seconds
  spec unsigned = trial
  renewals = settle_signs(edit trial, agency, cycle) catch NoRow(_) { return none }
  proof signs_leave_the_cycle(unsigned, trial, agency.queues, cycle)
  Arrangement { layout: trial, cycle_seconds: cycle, renewals }
}

fn with_flaggers(take site: Layout, up: Station, down: Station) -> Layout {
  require up <= site.up.flagger, site.down.flagger <= down

  claim promises.is_rearranged(old site, result)
  claim result.up.flagger == up and result.down.flagger == down

  site.up.flagger = up
  site.down.flagger = down
  for edit road in site.side_roads {
    if up <= road.junction <= down and road.flagger is none { road.flagger = 0 }
  }

  site
}

spec fn has_only_new_signs(before: Layout, after: Layout) -> Bool {
  promises.is_rearranged(before, after)
    and after.up.flagger == before.up.flagger
    and after.down.flagger == before.down.flagger
    and every index, road in before.side_roads { after.side_roads[index].flagger == road.flagger }
}

// The main road goes first, since its signs may serve a side road.
fn settle_signs(edit trial: Layout, agency: Tables, cycle: CycleSeconds) -> Renewals {
  claim has_only_new_signs(old trial, trial)
  claim if safety.has_every_row(old trial, agency) { succeeds }

  up = settle_main_road(edit trial.up.signs, stops.on_main_road(trial, agency, cycle, :up))
  down = settle_main_road(edit trial.down.signs, stops.on_main_road(trial, agency, cycle, :down))
  var side_roads = List.filled(trial.side_roads.size, Renewal {})
  for index in 0..trial.side_roads.size {
    stop = stops.on_side_road(trial, agency, cycle, trial.side_roads[index])
    if not stop.is_side_road_warned(trial, agency, cycle, trial.side_roads[index]) {
      side_roads[index] = renew(edit trial.side_roads[index].signs, stop)
    }
  }

  Renewals { up, down, side_roads }
}

fn settle_main_road(edit posted: List<Sign>, stop: Stop) -> Renewal {
  if stop.is_warned_by(posted) { Renewal {} } else { renew(edit posted, stop) }
}

// Where no series will do, the faulty signs stay, and so the approach fails.
fn renew(edit posted: List<Sign>, stop: Stop) -> Renewal {
  series.renew(edit posted, stop.row, stop.ruler, stop.queue_ft)
}
