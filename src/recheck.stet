// Gives check.run's verdicts on many arrangements of one site, without tracing its ground again.
part proofs/verdicts

import ./layout { Layout, SideRoad, Sign }
import ./profile { Heading }
import ./promises
import ./queues
import ./safety { Drive }
import ./sightlines { Sightlines }
import ./signs { Placed }
import ./stops { Stop }
import ./tables { CycleSeconds, Row, Tables }

pub type Checker { up: Sightlines, down: Sightlines, sides: List<Sightlines> }

// The checker has this layout's ground and these tables' heights, and can see its stops.
pub spec fn Checker.is_for(self, site: Layout, agency: Tables) -> Bool {
  @up.is_for(site.profile, site.ruler(:up), agency.heights)
    and @down.is_for(site.profile, site.ruler(:down), agency.heights)
    and @sides.size == site.side_roads.size
    and every index, road in site.side_roads { is_for_road(@sides[index], road, agency) }
}

spec fn is_for_road(ground: Sightlines, road: SideRoad, agency: Tables) -> Bool {
  ground.is_for(road.profile, road.ruler(), agency.heights)
}

pub fn Checker.new(site: Layout, agency: Tables) -> Checker {
  claim result.is_for(site, agency)

  Checker {
    up: Sightlines(site.profile, site.ruler(:up), agency.heights),
    down: Sightlines(site.profile, site.ruler(:down), agency.heights),
    sides: site.side_roads.map(road => Sightlines(road.profile, road.ruler(), agency.heights)),
  }
}

// Whether each approach passes, in the report's order.
pub fn Checker.verdicts(edit self, trial: Layout, agency: Tables) -> List<Bool> {
  proved require @is_for(trial, agency)

  claim @up.is_like(old @up) and @down.is_like(old @down) and @sides.size == old @sides.size
  claim every index, side in @sides { side.is_like((old @sides)[index]) }
  claim if safety.has_every_row(trial, agency) { succeeds }
  claim if succeeds {
    result.size == 2 + trial.side_roads.size
      and result.all(passes => passes) == promises.passes(trial, agency)
  }

  cycle = queues.flow(trial, agency.queues).cycle_seconds
    else return List.filled(2 + trial.side_roads.size, false)
  up = stops.on_main_road(trial, agency, cycle, :up)
  down = stops.on_main_road(trial, agency, cycle, :down)
  up_blind_ft = @up.nearest_blind_ft(up, true)
  down_blind_ft = @down.nearest_blind_ft(down, true)
  var verdicts: List<Bool> = [
    up_blind_ft is none and up.is_warned_by(trial.up.signs),
    down_blind_ft is none and down.is_warned_by(trial.down.signs),
  ]
  proof main_road_verdict(trial, agency, cycle, :up, up, up_blind_ft)
  proof main_road_verdict(trial, agency, cycle, :down, down, down_blind_ft)
  for index, road in trial.side_roads {
    invariant verdicts.size == 2 + index
    invariant verdicts[0] == safety.main_road_is_safe(trial, agency, :up, cycle)
    invariant verdicts[1] == safety.main_road_is_safe(trial, agency, :down, cycle)
    invariant every at in 0..index {
      verdicts[2 + at] == safety.side_road_is_safe(trial, agency, trial.side_roads[at], cycle)
    }

    blind_ft = if trial.heading_from(road) == :up { up_blind_ft } else { down_blind_ft }
    verdicts.push(side_road_passes(edit @sides[index], trial, agency, cycle, road, blind_ft))
  }

  // For the proof: every approach is safe with this cycle, and the layout has no other.
  prove verdicts.all(passes => passes) == safety.layout_is_safe(trial, agency, cycle)
  proof promises.passes_at_its_cycle(trial, agency, cycle)
  verdicts
}

// For a road outside the zone, `main_blind_ft` is where the view fails on the main road it joins.
fn side_road_passes(
  edit ground: Sightlines,
  trial: Layout,
  agency: Tables,
  cycle: CycleSeconds,
  road: SideRoad,
  main_blind_ft: Int?,
) -> Bool {
  spec way = stops.joined_heading(trial, road)
  proved require is_for_road(ground, road, agency)
  proved require is_main_blind(trial, agency, cycle, way, main_blind_ft)

  claim ground.is_like(old ground)
  claim if safety.side_drive(trial, agency, road) is not none { succeeds }
  claim if succeeds {
    result == safety.side_road_is_safe(trial, agency, road, cycle)
  }

  has_way_in = match trial.heading_from(road) {
    some(heading) => road.flagger is none
      and not (main_blind_ft is some(feet)
        and feet <= trial.ruler(heading).feet_before(road.junction))
    none => road.flagger is not none
  }

  proof joining_in_view(trial, agency, cycle, road, way, main_blind_ft)
  if not has_way_in { return false }

  stop = stops.on_side_road(trial, agency, cycle, road)
  blind_ft = ground.nearest_blind_ft(stop, road.flagger is not none)
  proof side_road_verdict(trial, agency, cycle, road, stop, blind_ft)
  blind_ft is none and stop.is_side_road_warned(trial, agency, cycle, road)
}
