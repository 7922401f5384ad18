// The reader blames a whole list for breaking its `where`, in words that can't name an item. This
// looks through the refused file for the item at fault.
import json { Node }
import ./repeats
import ./tables { RoadKind }

// The byte of the file where the item starts, and what's wrong with it.
pub data Slip { offset: Size, reason: Text }

// The same, by the item's index in its list.
data BadItem { index: Size, reason: Text }

// A list that has a rule about its items.
type ListKind = main_road_survey | side_road_survey(road_path: Str) | series | rows

// Returns none if the refusal isn't for one item of a list.
pub fn find(source: [u8], refusal: json.Error) -> Slip? {
  if not refusal.has_own_message() { return none }

  // If the file can't be looked through, the reader's own words stand.
  look_up(source, refusal.path, try refusal.offset) catch _ { none }
}

fn look_up(source: [u8], path: Str, list_offset: Size) -> Slip? {
  // The reader stopped at the list, so what follows may repeat a field or nest too deeply.
  doc = json.parse_with(source, json.Options { allow_duplicates: true, keep_deeper_raw: true })
  list = try node_at(doc.root(), path)
  items = (try list.as_list()).list()
  bad = try match try list_kind(path) {
    :main_road_survey => falling_station(items, "station")
    :side_road_survey(road_path) =>
      falling_station(items, side_station_label(try node_at(doc.root(), road_path)))
    :series => repeated_sign(items)
    :rows => repeated_speed(items)
  }

  Slip { offset: item_offset(source, list_offset, items, bad.index), reason: bad.reason }
}

// A path is as the reader gives it, such as side_roads[1].profile.
fn list_kind(path: Str) -> ListKind? {
  if path == "profile" { return :main_road_survey }
  if path.strip_suffix(".profile") is some(road_path) { return :side_road_survey(road_path) }
  if path.ends_with(".signs") { return :series }
  if RoadKind.from_name(path) is not none { return :rows }
  none
}

fn node_at(root: Node, path: Str) -> Node? {
  var node = root
  for step in path.split('.') {
    (name, index) = step.cut('[')
    node = try first_member(node, name)
    if index is some(digits) { node = node.item(try digits.trim_suffix("]").to_int()) }
  }

  node
}

// Of a repeated field, the first is the one that the reader saw.
fn first_member(node: Node, name: Str) -> Node? {
  (try node.as_object()).first_where(member => member.name == name)?.value
}

// The byte of the file where the item at this index starts.
fn item_offset(source: [u8], list_offset: Size, items: [Node], index: Size) -> Size {
  // Only commas and spaces come between the items.
  var start = list_offset, end = list_offset + 1
  for item in items[..index + 1] {
    written = item.as_written()
    start = end + (source[end..].find_bytes(written) else panic("it's from this file"))
    end = start + written.size
  }

  start
}

// What to call one of this side road's stations. Its name may come after its profile, and so not
// have been checked.
fn side_station_label(road: Node) -> Text {
  "{road.at("name").as_text() else "the road"}'s side station"
}

fn falling_station(points: [Node], label: Str) -> BadItem? {
  for index in 1..points.size {
    station = points[index].item(0).int()
    if station <= points[index - 1].item(0).int() {
      return BadItem { index, reason: "{label} {station} isn't above the one before it" }
    }
  }

  none
}

fn repeated_speed(rows: [Node]) -> BadItem? {
  speeds = rows.map(row => row.at("mph").int())
  index = try repeats.first(speeds)
  BadItem { index, reason: "has two rows for one speed, {speeds[index]} mph" }
}

fn repeated_sign(series: [Node]) -> BadItem? {
  names = series.map(spacing => spacing.at("sign").text())
  index = try repeats.first_name(names)
  BadItem { index, reason: "has {names[index]} twice" }
}
