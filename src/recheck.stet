// Gives check.run's verdicts on many arrangements of one site, without tracing its ground again.
import ./layout { Layout, SideRoad }
import ./profile { Heading, Ruler }
import ./queues
import ./sightlines { Sightlines }
import ./stops
import ./tables { CycleSeconds, Tables }

pub type Checker { up: Sightlines, down: Sightlines, sides: List<Sightlines> }

pub fn Checker.new(site: Layout, agency: Tables) -> Checker {
  Checker {
    up: Sightlines(site.profile, site.ruler(:up), agency.heights),
    down: Sightlines(site.profile, site.ruler(:down), agency.heights),
    sides: site.side_roads.map(road => {
      Sightlines(road.profile, Ruler { end: road.flagger else 0, heading: :down }, agency.heights)
    }),
  }
}

// Whether each approach passes, in the report's order.
pub fn Checker.verdicts(edit self, trial: Layout, agency: Tables) -> List<Bool> {
  cycle = queues.flow(trial, agency.queues).cycle_seconds
    else return List.filled(2 + trial.side_roads.size, false)
  up = stops.on_main_road(trial, agency, cycle, :up)
  down = stops.on_main_road(trial, agency, cycle, :down)
  up_blind_ft = @up.nearest_blind_ft(up, true)
  down_blind_ft = @down.nearest_blind_ft(down, true)
  var verdicts: List<Bool> = [
    up_blind_ft is none and up.is_warned_by(trial.up.signs),
    down_blind_ft is none and down.is_warned_by(trial.down.signs),
  ]
  for index, road in trial.side_roads {
    has_clear_way_in = match trial.heading_from(road) {
      some(:up) => joins_in_view(up.ruler, road, up_blind_ft)
      some(:down) => joins_in_view(down.ruler, road, down_blind_ft)
      none => road.flagger is not none
    }

    verdicts.push(
      has_clear_way_in and side_road_passes(edit @sides[index], trial, agency, cycle, road)
    )
  }

  verdicts
}

// These drivers join the main road nearer to its flagger than any spot where the view is blocked.
fn joins_in_view(main: Ruler, road: SideRoad, blind_ft: Int?) -> Bool {
  main.feet_before(road.junction) < (blind_ft else return true)
}

// The road's own ground is clear, and its drivers are warned.
fn side_road_passes(
  edit ground: Sightlines,
  trial: Layout,
  agency: Tables,
  cycle: CycleSeconds,
  road: SideRoad,
) -> Bool {
  stop = stops.on_side_road(trial, agency, cycle, road)
  ground.nearest_blind_ft(stop, road.flagger is not none) is none
    and stop.is_side_road_warned(trial, agency, cycle, road)
}
