// Judges each approach by itself, and the layout by all of them.
import ./approaches { Approach, Leg, Spot, Track }
import ./layout { Layout }
import ./queues { Flow }
import ./sight { BlindSpot, Block }
import ./signs
import ./tables { Heights, Tables }

pub type Problem =
  | no_warning
  | sign(signs.Fault)
  | endless_queue
  | late_warning(first_sign: Spot, queue_end: Spot)
  | no_flagger
  | hidden_flagger(Track, Block)
  | hidden_queue(Track, BlindSpot)
  | unsurveyed(from: Spot, to: Spot)

pub data Checked { approach: Approach, problems: List<Problem> }
pub data Outcome { flow: Flow, checked: List<Checked> }

pub fn Outcome.passes(self) -> Bool { @checked.all(one => one.problems.is_empty()) }

pub fn run(site: Layout, agency: Tables) -> Outcome {
  flow = queues.flow(site, agency.queues)
  checked = approaches.list(site, agency, flow.cycle_seconds)
    .map(approach => Checked { approach, problems: problems(approach, agency.heights) })
  Outcome { flow, checked }
}

fn problems(approach: Approach, heights: Heights) -> List<Problem> {
  var found = sign_problems(approach)
  if queue_problem(approach) is some(problem) { found.push(problem) }
  for leg in approach.legs { found.append(leg_problems(leg, heights)) }
  found
}

fn sign_problems(approach: Approach) -> List<Problem> {
  signing = approach.signing
  if signing.placed.is_empty() { return [:no_warning] }
  signs.faults(signing.placed, signing.row.signs).map(fault => Problem.sign(fault))
}

fn queue_problem(approach: Approach) -> Problem? {
  signing = approach.signing
  queue_end = approach.queue_end else return :endless_queue

  // An approach with no signs at all is already reported for that.
  first = try signing.placed.max_by(sign => sign.feet)
  first_sign = signing.track.spot(first.feet)
  if first_sign.to_go_ft - queue_end.to_go_ft >= signing.row.warning_ft { return none }
  :late_warning(first_sign, queue_end)
}

fn leg_problems(leg: Leg, heights: Heights) -> List<Problem> {
  var found = List<Problem>()
  match leg.end {
    :flagger => for spot in leg.view.blind_spots(heights.flagger_ft, 0) {
      found.push(:hidden_flagger(leg.track, spot.worst))
    }
    :open_lane => found.push(:no_flagger)
    :junction => {}
  }

  // A queue grows through every length on the way to its longest, and a short one may be the one
  // that's hidden.
  for spot in leg.view.blind_spots(heights.vehicle_ft, leg.stopped_ft) {
    found.push(:hidden_queue(leg.track, spot))
  }

  surveyed = leg.view.ground.size
  if surveyed <= leg.length_ft {
    found.push(:unsurveyed(leg.track.spot(surveyed), leg.track.spot(leg.length_ft)))
  }

  found
}
