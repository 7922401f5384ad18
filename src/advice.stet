// Puts a suggestion into words.
import ./approaches { Approach }
import ./check { Outcome }
import ./layout { Direction, Layout, Sign }
import ./report { station }
import ./suggest { Obstacles, Suggestion }

// What to change in the given layout. This follows its report, after a blank line.
pub fn text(given: Layout, suggestion: Suggestion) -> Text {
  lines: List<Text> = match suggestion {
    :found(found, _) if found == given => ["Suggestion: change nothing."]
    :found(found, outcome) => changes(given, found, outcome)
    :overloaded => ["No suggestion: the lane is overloaded."]
    :no_pair(obstacles) => why_no_pair(obstacles)
  }

  "\n" + lines.join("\n") + "\n"
}

fn why_no_pair(obstacles: Obstacles) -> List<Text> {
  var lines: List<Text> = ["No suggestion: no pair of flagger stations passes."]
  for name in obstacles.never_passed { lines.push("{name}: fails at every pair.") }
  for road in obstacles.rowless {
    reason = "side_road_inside has no row for {road.mph} mph"
    lines.push("{road.name}: pairs that cover its junction were skipped, since {reason}.")
  }

  if obstacles.unplanned_seconds is some(cycle) {
    lines.push("Without the planned cycle, a pair passes at a cycle of {cycle} s.")
  }

  lines
}

fn changes(given: Layout, found: Layout, outcome: Outcome) -> List<Text> {
  cycle = outcome.flow.cycle_seconds else panic("a layout that passes has a cycle")
  zone = "a zone from station {found.up.flagger} to {found.down.flagger}"
  var lines: List<Text> = ["Suggestion: {zone}, with a cycle of {cycle} s."]
  lines.append(main_road_changes(given.up, found.up, outcome.checked[0].approach))
  lines.append(main_road_changes(given.down, found.down, outcome.checked[1].approach))
  for index, road in found.side_roads {
    before = given.side_roads[index]
    if before.flagger is none and road.flagger is some(at) {
      lines.push("{road.name}: add a flagger at {station(:side, at)}.")
    }

    if road.signs != before.signs {
      lines.append(new_series(before.signs, outcome.checked[2 + index].approach))
    }
  }

  lines
}

fn main_road_changes(before: Direction, after: Direction, approach: Approach) -> List<Text> {
  var lines = List<Text>()
  if after.flagger != before.flagger {
    feet = (after.flagger - before.flagger).abs()
    lines.push("{after.name}: move the flagger back {feet} ft, to {station(:main, after.flagger)}.")
  }

  if after.signs != before.signs { lines.append(new_series(before.signs, approach)) }
  lines
}

// A new series replaces every old sign that its row names. So it's all that's counted on its road,
// and is listed in driving order.
fn new_series(old_signs: [Sign], approach: Approach) -> List<Text> {
  signing = approach.signing
  taken_down = old_signs.filter(sign => signing.row.names(sign.sign)).map(sign => {
    "{approach.name}: take down {sign.sign} at {station(approach.own_road(), sign.at)}."
  })

  taken_down + signing.placed.map(sign => "{approach.name}: set {report.posted(sign, signing)}.")
}
