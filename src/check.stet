// Judges each approach by itself, and the layout by all of them.
import unicode
import ./approaches { Approach, Leg, Spot, Track, is_clear, is_safe }
import ./layout { Layout }
import ./queues { Flow }
import ./refusals { Refusal }
import ./safety
import ./sight { BlindSpot, Block }
import ./signs { Placed }
import ./tables { Heights, Tables }

pub type Problem =
  | no_warning
  | sign(signs.Fault)
  | endless_queue
  | late_warning(sign: Placed, queue_end: Spot)
  | no_flagger
  | hidden_flagger(Track, Block)
  | hidden_queue(Track, BlindSpot)
  | unsurveyed(from: Spot, to: Spot)

pub data Checked { approach: Approach, problems: List<Problem> }
pub data Outcome { flow: Flow, checked: List<Checked> }

pub fn Outcome.passes(self) -> Bool { @checked.all(one => one.problems.is_empty()) }

pub fn run(site: Layout, agency: Tables) -> Outcome {
  // A layout passes exactly when it's safe with its cycle's queues. That's the planned cycle, or
  // else the shortest, and nothing is safe if it doesn't clear the traffic.
  claim if succeeds {
    cycle = result.flow.cycle_seconds
    safety.is_cycle(site, agency.queues, cycle)
      and result.passes() == safety.layout_is_safe(site, agency, cycle)
  }

  // Input that can't be checked is refused, and any other gets a verdict.
  claim succeeds == safety.is_checkable(site, agency)

  // Each direction and each side road is judged, and the layout passes only if all are safe.
  claim if succeeds {
    result.checked.size == 2 + site.side_roads.size
      and result.passes() == every one in result.checked { is_safe(one.approach, agency.heights) }
  }

  // Each verdict follows from the layout and the tables as they were supplied.
  claim if succeeds {
    cycle = result.flow.cycle_seconds
    result.checked[0].problems.is_empty() == safety.main_road_is_safe(site, agency, :up, cycle)
      and result.checked[1].problems.is_empty()
        == safety.main_road_is_safe(site, agency, :down, cycle)
      and every index, road in site.side_roads {
        result.checked[2 + index].problems.is_empty()
          == safety.side_road_is_safe(site, agency, road, cycle)
      }
  }

  // Each verdict goes under the name of the approach that earned it.
  claim if succeeds {
    result.checked[0].approach.name == site.up.name
      and result.checked[1].approach.name == site.down.name
      and every index, road in site.side_roads {
        result.checked[2 + index].approach.name == road.name
      }
  }

  // A name in a report means just one approach.
  claim if succeeds {
    every later, one in result.checked {
      every earlier in 0..later {
        unicode.name_key(result.checked[earlier].approach.name)
          != unicode.name_key(one.approach.name)
      }
    }
  }

  // An overloaded lane never passes.
  claim if succeeds and result.passes() {
    safety.arriving_vph(site) <= result.flow.capacity_vph
      and safety.arriving_vph(site) < agency.queues.lane_vph
      and result.flow.cycle_seconds is some(cycle)
      and safety.can_clear(site, agency.queues, cycle)
  }

  // Nobody can drive into the work zone from a side road with no sign or no flagger.
  claim if succeeds and result.passes() {
    every road in site.side_roads {
      if site.up.flagger <= road.junction <= site.down.flagger {
        road.flagger is not none and road.signs.size > 0
      }
    }
  }

  refusals.screen(site, agency)
  flow = queues.flow(site, agency.queues)
  all = approaches.list(site, agency, flow.cycle_seconds) catch row { fail Refusal.no_row(row) }
  checked = all.map(approach => Checked { approach, problems: problems(approach, agency.heights) })
  Outcome { flow, checked }
}

fn problems(approach: Approach, heights: Heights) -> List<Problem> {
  proved require safety.lists_its_warning_sign(approach.signing.row)

  claim result.is_empty() == is_safe(approach, heights)

  var found = sign_problems(approach)
  if queue_problem(approach) is some(problem) { found.push(problem) }
  for leg in approach.legs { found.append(leg_problems(leg, heights)) }
  found
}

fn sign_problems(approach: Approach) -> List<Problem> {
  signing = approach.signing
  if signing.placed.is_empty() { return [:no_warning] }
  signs.faults(signing.placed, signing.row.signs).map(fault => Problem.sign(fault))
}

fn queue_problem(approach: Approach) -> Problem? {
  signing = approach.signing
  queue_end = approach.queue_end else return :endless_queue

  // An approach with no such sign is already reported for that.
  warnings = signing.placed.filter(sign => signing.row.warns_of_queue(sign.rank))
  first = try warnings.max_by(sign => sign.feet)
  lead_ft = signing.track.spot(first.feet).to_go_ft - queue_end.to_go_ft
  if lead_ft >= signing.row.warning_ft { return none }
  :late_warning(first, queue_end)
}

fn leg_problems(leg: Leg, heights: Heights) -> List<Problem> {
  claim result.is_empty() == is_clear(leg, heights)

  var found = List<Problem>()
  match leg.end {
    :flagger => if leg.shortfall_ft == 0 {
      for spot in leg.view.blind_spots(heights.flagger_ft, 0) {
        found.push(:hidden_flagger(leg.track, spot.worst))
      }
    }
    :open_lane => found.push(:no_flagger)
    :junction => {}
  }

  // A queue grows through every length on the way to its longest, and a short one may be the one
  // that's hidden.
  for spot in leg.view.blind_spots(heights.vehicle_ft, leg.stopped_ft - leg.shortfall_ft) {
    found.push(:hidden_queue(leg.track.moved_back(leg.shortfall_ft), spot))
  }

  found + survey_problems(leg)
}

// The survey may fall short at either end of the leg.
fn survey_problems(leg: Leg) -> List<Problem> {
  var found = List<Problem>()
  if leg.shortfall_ft > 0 {
    last_ft = min(leg.shortfall_ft - 1, leg.length_ft)
    found.push(:unsurveyed(leg.track.spot(0), leg.track.spot(last_ft)))
  }

  beyond_ft = leg.shortfall_ft + leg.view.ground.size
  if beyond_ft <= leg.length_ft {
    found.push(:unsurveyed(leg.track.spot(beyond_ft), leg.track.spot(leg.length_ft)))
  }

  found
}
