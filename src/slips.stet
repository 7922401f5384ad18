// The reader blames a whole list for breaking its `where`, in words that can't name an item. This
// looks through the refused file for the item at fault.
import json { Node }
import ./repeats
import ./tables { RoadKind }

// The byte of the file where the item starts, and what's wrong with it.
pub data Slip { offset: Size, reason: Text }

// The same, by the item's index in its list.
data Fault { index: Size, reason: Text }

// Returns none if the refusal isn't for one item of a list.
pub fn find(source: [u8], refusal: json.Error) -> Slip? {
  if not refusal.has_own_message() { return none }

  // If the file can't be looked through, the reader's own words stand.
  look_up(source, refusal.path, try refusal.offset) catch _ { none }
}

fn look_up(source: [u8], path: Str, list_offset: Size) -> Slip? {
  // The reader stopped at the list, so what follows may repeat a field or nest too deeply.
  doc = json.parse_with(source, json.Options { allow_duplicates: true, keep_deeper_raw: true })
  var owner = doc.root(), node = doc.root(), field: Str = ""
  for step in path.split('.') {
    (name, index) = step.cut('[')
    owner = node
    field = step
    node = try first_member(owner, name)
    if index is some(digits) { node = node.item(try digits.trim_suffix("]").to_int()) }
  }

  items = (try node.as_list()).list()
  fault = try match field {
    "profile" => falling_station(items, if path == field { none } else { owner })
    "signs" => repeated_sign(items)
    else => if RoadKind.from_name(field) is none { none } else { repeated_speed(items) }
  }

  // Only commas and spaces come between the items.
  var start = list_offset, end = list_offset + 1
  for item in items[..fault.index + 1] {
    written = item.as_written()
    start = end + (source[end..].find_bytes(written) else panic("it's from this file"))
    end = start + written.size
  }

  Slip { offset: start, reason: fault.reason }
}

// Of a repeated field, the first is the one that the reader saw.
fn first_member(node: Node, name: Str) -> Node? {
  (try node.as_object()).first_where(member => member.name == name)?.value
}

fn falling_station(points: [Node], side_road: Node?) -> Fault? {
  for index in 1..points.size {
    station = points[index].item(0).int()
    if station > points[index - 1].item(0).int() { continue }

    // A side road's name may come after its profile, and so not have been checked.
    kind: Text = match side_road {
      some(road) => "{road.at("name").as_text() else "the road"}'s side station"
      none => "station"
    }

    return Fault { index, reason: "{kind} {station} isn't above the one before it" }
  }

  none
}

fn repeated_speed(rows: [Node]) -> Fault? {
  speeds = rows.map(row => row.at("mph").int())
  index = try repeats.first(speeds)
  Fault { index, reason: "has two rows for one speed, {speeds[index]} mph" }
}

fn repeated_sign(series: [Node]) -> Fault? {
  names = series.map(spacing => spacing.at("sign").text())
  index = try repeats.first_name(names)
  Fault { index, reason: "has {names[index]} twice" }
}
