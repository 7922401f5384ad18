// A list that breaks its rule is refused at the line of the item at fault.
import json
import random { Rng }
import server/scenarios { run_command, write_file }
import ../main { refused, with_tool }
import ../profile { Profile }
import ../tables { RoadKind }
import ../samples { busy_road, flat_road, quiet_road, ridge_road_json, tables_json }

// Writes the file with these items in place of the list `stand_in`, each on a line of its own, and
// returns the line of the first.
fn write_items(edit rng: Rng, name: Str, file: Str, stand_in: Str, items: [Text]) -> Int {
  (before, some(after)) = file.cut_text(stand_in) else panic("the file has that list")
  mark = if rng.below(2) == 0 { "\u{feff}" } else { "" }
  end = if rng.below(2) == 0 { "\r\n" } else { "\n" }
  head = mark + before.replace(",", ",{end}")
  write_file(name, "{head}[{end}{items.join(",{end} ")}]{after}")
  head.count("\n") + 2
}

// Numbers from 1 up, and the index of the first that repeats an earlier one.
fn with_repeats(edit rng: Rng) -> (List<Int>, Size) {
  var numbers = List.filled_by(2 + rng.below(8), index => index + 1)
  slip = 1 + rng.below(numbers.size - 1)
  for index in slip..numbers.size {
    if index == slip or rng.below(4) == 0 { numbers[index] = numbers[rng.below(index)] }
  }

  (numbers, slip)
}

test "a station that's repeated in a long survey is refused at its own line" with scenarios {
  points = List.filled_by(141, index => "[{if index == 100 { 4950 } else { index * 50 }}, 100]")
  layout = json.encode(busy_road([]))
    .replace(json.encode(flat_road().profile), "[\n{points.join(",\n")}\n]")
    .replace(`"profile"`, "\n\"profile\"")
  with_tool(() => {
    write_file("layout", layout)
    expect run_command("layout -t tables")
      == refused(`layout:103: "profile": station 4950 isn't above the one before it`)
  })
}

test "a slip in a side road's survey names that road" with scenarios {
  slipped = ridge_road_json.replace("[800, 490.0]", "[800, 490.0],\n[80, 490.0]")
  with_tool(() => {
    write_file("layout", slipped)
    expect run_command("layout -t tables") == refused(
      `layout:32: "side_roads[1].profile": Quarry Road's side station 80 isn't above the one before it`
    )
  })
}

test "a slip in the middle of a side road's survey is refused at its own line" with scenarios {
  points = "[\n[0, 498.4],\n[400, 494.0],\n[80, 492.0],\n[800, 490.0]\n]"
  with_tool(() => {
    write_file("layout", ridge_road_json.replace("[[0, 498.4], [800, 490.0]]", points))
    expect run_command("layout -t tables") == refused(
      `layout:34: "side_roads[1].profile": Quarry Road's side station 80 isn't above the one before it`
    )
  })
}

test "any survey is refused at its first station that doesn't rise" (seed: u64) with scenarios {
  var rng = random.new(seed)
  var stations = List.filled_by(2 + rng.below(30), index => 50 * index - 100)
  slip = 1 + rng.below(stations.size - 1)
  for index in slip..stations.size {
    if index == slip or rng.below(4) == 0 {
      stations[index] = stations[index - 1] - rng.below(3) * 50
    }
  }

  var site = busy_road(List.filled_by(12, index => quiet_road("Lane {index}", 100)))
  stand_in: Profile = [(1, 2.0), (3, 4.0)]
  road = rng.below(12)
  whose = if each(true, false) {
    site.profile = stand_in
    `"profile": station`
  } else {
    site.side_roads[road].profile = stand_in
    "\"side_roads[{road}].profile\": Lane {road}'s side station"
  }

  points = stations.map(station => "[{station}, 100]")
  with_tool(() => {
    line = write_items(edit rng, "layout", json.encode(site), json.encode(stand_in), points) + slip
    expect run_command("layout -t tables")
      == refused("layout:{line}: {whose} {stations[slip]} isn't above the one before it")
  })
}

test "any table is refused at its first repeated speed" (seed: u64) with scenarios {
  var rng = random.new(seed)
  (speeds, slip) = with_repeats(edit rng)
  (agency, kind) = (json.parse(tables_json), each(RoadKind.all))
  row = agency.at("main_road").item(0).json()
  rows = speeds.map(mph => row.replace(`"mph":45`, "\"mph\":{mph}"))
  with_tool(() => {
    line = write_items(edit rng, "agency", agency.json(), agency.at(kind.name).json(), rows) + slip
    expect run_command("ridge -t agency")
      == refused("agency:{line}: \"{kind.name}\": has two rows for one speed, {speeds[slip]} mph")
  })
}

test "a sign that a row repeats in another spelling is refused at its own line" with scenarios {
  slipped =
    tables_json.replace(`"FLAGGER AHEAD", "min_ft": 500`, `"Road Work Ahead", "min_ft": 500`)
  with_tool(() => {
    write_file("agency", slipped)
    expect run_command("ridge -t agency")
      == refused(`agency:24: "main_road[1].signs": has Road Work Ahead twice`)
  })
}

test "any row is refused at its first repeated sign" (seed: u64) with scenarios {
  var rng = random.new(seed)
  (numbers, slip) = with_repeats(edit rng)
  var names = numbers.map(number => "STOP \"], [{number}")
  if rng.below(2) == 0 { names[slip] = names[slip].lower_ascii() }
  signs = names.map(name => json.object().put("sign", name).put("min_ft", 1).finish())
  agency = json.parse(tables_json)
  (kind, row) = each(("main_road", 1), ("side_road_inside", 0), ("side_road_outside", 0))
  stand_in = agency.at(kind).item(row).at("signs").json()
  with_tool(() => {
    line = write_items(edit rng, "agency", agency.json(), stand_in, signs) + slip
    expect run_command("ridge -t agency")
      == refused("agency:{line}: \"{kind}[{row}].signs\": has {names[slip]} twice")
  })
}

test "a slip is still found if the file has other faults after it" with scenarios {
  deep = "[".repeat(200) + "]".repeat(200)
  (rest, road) = each(
    (`"name": "Lane", "profile": [[0, 1], [9, 1]]`, "Lane"),
    ("\"name\": \"Lane\", \"notes\": {deep}", "Lane"),
    (`"name": 7`, "the road"),
  )
  with_tool(() => {
    write_file("layout", "\{\"side_roads\": [\{\"profile\": [[5, 1],\n[5, 1]], {rest}}]}")
    expect run_command("layout -t tables") == refused(
      "layout:2: \"side_roads[0].profile\": {road}'s side station 5 isn't above the one before it"
    )
  })
}

test "a list that's too short is blamed as a whole" with scenarios {
  with_tool(() => {
    write_file("layout", ridge_road_json.replace(", [800, 502.0]", ""))
    expect run_command("layout -t tables") == refused(
      `layout:27: "side_roads[0].profile": needs at least two points, with rising stations`
    )
  })
}
