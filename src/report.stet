// Puts an outcome into words.
import ./approaches { Signing, Spot, Track }
import ./check { Checked, Outcome, Problem }
import ./queues { Flow }
import ./sight { Block }
import ./signs { Fault, Placed }
import ./tables { RoadKind }

pub fn text(title: Str, outcome: Outcome) -> Text {
  var sections: List<Text> = ["{title}\n{traffic(outcome.flow)}"]
  for checked in outcome.checked { sections.push(section(checked)) }
  sections.push(verdict(outcome))
  sections.join("\n\n") + "\n"
}

fn traffic(flow: Flow) -> Text {
  load =
    "{flow.arriving_vph} vehicles an hour arrive, and taking turns can clear {flow.capacity_vph}."
  shortest = flow.shortest_seconds else return "{load} OVER CAPACITY."
  planned = flow.planned_seconds else return "{load} A cycle takes {shortest} s."
  line = "{load} The planned cycle takes {planned} s."
  if flow.cycle_seconds is not none { return line }
  "{line}\nOVER CAPACITY at that cycle: clearing the traffic takes at least {shortest} s."
}

fn verdict(outcome: Outcome) -> Text {
  total = outcome.checked.size
  if outcome.passes() { return "PASS: no problems on any of {total} approaches." }
  failed = outcome.checked.count(checked => not checked.problems.is_empty())
  "FAIL: problems on {failed} of {total} approaches."
}

table kind_name(kind: RoadKind) -> Str {
  :main_road         => "main road"
  :side_road_inside  => "side road inside the zone"
  :side_road_outside => "side road outside the zone"
}

fn section(checked: Checked) -> Text {
  approach = checked.approach
  status = if checked.problems.is_empty() {
    "ok"
  } else {
    checked.problems.size.with_noun("problem", "problems")
  }

  var lines: List<Text> = [
    "{approach.name} ({kind_name(approach.kind)}, {approach.mph} mph): {status}",
  ]
  if approach.queue_end is some(end) {
    lines.push("  The queue reaches back {end.to_go_ft} ft, to {place(end)}.")
  }

  for sign in approach.uncounted {
    at = station(approach.own_road(), sign.at)
    lines.push("  {sign.sign} at {at} isn't counted: it's not in the table, or comes too late.")
  }

  for problem in checked.problems { lines.push("  - {describe(problem, approach.signing)}") }
  lines.join("\n")
}

fn describe(problem: Problem, signing: Signing) -> Text {
  match problem {
    :no_warning => {
      needed = signing.row.signs.map(spacing => spacing.sign).join(", then ")
      "No warning: this approach needs {needed}."
    }
    :sign(fault) => describe_fault(fault, signing)
    :no_flagger => "No flagger: nobody stops these drivers from entering the open lane."
    :endless_queue => "Endless queue: it would outgrow any signs, since traffic can't be cleared."
    :late_warning(sign, queue_end) => {
      spot = signing.track.spot(sign.feet)
      lead = spot.to_go_ft - queue_end.to_go_ft
      ending = if lead < 0 {
        "beyond the signs: it ends {-lead} ft before"
      } else {
        "too near the signs: it ends {lead} ft after"
      }

      warning = if signing.row.warning_sign is none {
        "the first sign, at {place(spot)}"
      } else {
        posted(sign, signing)
      }

      "Queue {ending} {warning}. Drivers need {signing.row.warning_ft} ft of warning."
    }
    :hidden_flagger(track, block) => "Flagger hidden: {describe_block("the flagger", block, track)}"
    :hidden_queue(track, spot) => {
      stretch = span(track.spot(spot.first), track.spot(spot.last))
      "Queue hidden at {stretch}: {describe_block("a vehicle", spot.worst, track)}"
    }
    :unsurveyed(from, to) => "Profile too short: sight lines need heights for {span(from, to)}."
  }
}

fn describe_fault(fault: Fault, signing: Signing) -> Text {
  match fault {
    :missing(rank) => "Sign missing: {signing.row.signs[rank].sign}."
    :out_of_order(sign, other) =>
      "Signs out of order: {posted(sign, signing)} belongs before {posted(other, signing)}."
    :too_close(sign, gap_ft, min_ft) =>
      "Sign too close: {gap(sign, gap_ft, signing)}. The table needs {min_ft} ft."
    :too_far(sign, gap_ft, max_ft) =>
      "Sign too far: {gap(sign, gap_ft, signing)}. The table allows {max_ft} ft."
  }
}

fn describe_block(target: Str, block: Block, track: Track) -> Text {
  "the crest at {place(track.spot(block.crest))} leaves {block.clear_ft()} ft of clear view to "
    + "{target} at {place(track.spot(block.target))}. Drivers need {block.needed_ft} ft."
}

fn posted(sign: Placed, signing: Signing) -> Text {
  "{signing.row.signs[sign.rank].sign} at {place(signing.track.spot(sign.feet))}"
}

fn gap(sign: Placed, gap_ft: Int, signing: Signing) -> Text {
  next: Text = match signing.row.signs.get(sign.rank + 1) {
    some(spacing) => spacing.sign
    none => "the stop at {place(signing.track.spot(0))}"
  }

  "{posted(sign, signing)} is {gap_ft} ft before {next}"
}

pub fn station(road: approaches.Road, number: Int) -> Text {
  match road {
    :main => "station {number}"
    :side => "side station {number}"
  }
}

fn place(spot: Spot) -> Text { station(spot.road, spot.station) }

// The stretch between two spots on one road, with the lower station first.
fn span(one: Spot, other: Spot) -> Text {
  if one.station == other.station { return place(one) }
  "{station(one.road, min(one.station, other.station))} to {max(one.station, other.station)}"
}
