// Puts a suggestion into words.
import ./approaches { Road }
import ./layout { Direction, Layout, SideRoad }
import ./pairs { Arrangement }
import ./report { station }
import ./series { Renewal }
import ./suggest { Obstacles, Suggestion }

// What to change in the given layout. This follows its report, after a blank line.
pub fn text(given: Layout, suggestion: Suggestion) -> Text {
  lines: List<Text> = match suggestion {
    :found(found) if found.layout == given => ["Suggestion: change nothing."]
    :found(found) => changes(given, found)
    :overloaded => ["No suggestion: the lane is overloaded."]
    :no_pair(obstacles) => why_no_pair(obstacles)
  }

  "\n" + lines.join("\n") + "\n"
}

fn why_no_pair(obstacles: Obstacles) -> List<Text> {
  var lines: List<Text> = ["No suggestion: no pair of flagger stations passes."]
  for name in obstacles.never_passed { lines.push("{name}: fails at every pair.") }
  for road in obstacles.rowless {
    reason = "side_road_inside has no row for {road.mph} mph"
    lines.push("{road.name}: pairs that cover its junction were skipped, since {reason}.")
  }

  if obstacles.unplanned_seconds is some(cycle) {
    lines.push("Without the planned cycle, a pair passes at a cycle of {cycle} s.")
  }

  lines
}

fn changes(given: Layout, found: Arrangement) -> List<Text> {
  after = found.layout
  renewals = found.renewals
  zone = "a zone from station {after.up.flagger} to {after.down.flagger}"
  var lines: List<Text> = ["Suggestion: {zone}, with a cycle of {found.cycle_seconds} s."]
  lines.append(main_road_changes(given.up, after.up, renewals.up))
  lines.append(main_road_changes(given.down, after.down, renewals.down))
  for index, road in after.side_roads {
    lines.append(side_road_changes(given.side_roads[index], road, renewals.side_roads[index]))
  }

  lines
}

fn main_road_changes(before: Direction, after: Direction, renewal: Renewal) -> List<Text> {
  var lines = List<Text>()
  if after.flagger != before.flagger {
    feet = (after.flagger - before.flagger).abs()
    lines.push("{after.name}: move the flagger back {feet} ft, to {station(:main, after.flagger)}.")
  }

  lines + sign_changes(after.name, :main, renewal)
}

fn side_road_changes(before: SideRoad, after: SideRoad, renewal: Renewal) -> List<Text> {
  var lines = List<Text>()
  if before.flagger is none and after.flagger is some(at) {
    lines.push("{after.name}: add a flagger at {station(:side, at)}.")
  }

  lines + sign_changes(after.name, :side, renewal)
}

fn sign_changes(name: Str, road: Road, renewal: Renewal) -> List<Text> {
  renewal.taken_down.map(sign => "{name}: take down {sign.sign} at {station(road, sign.at)}.")
    + renewal.set.map(sign => "{name}: set {sign.sign} at {station(road, sign.at)}.")
}
