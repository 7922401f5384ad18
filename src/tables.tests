const example: Str = embed "../examples/tables.json"

fn refusal(from: Str, to: Str) -> Text {
  _ = json.decode_strict<Tables>(example.replace(from, to)) catch e { return "{e}" }
  "accepted"
}

test "a row is found by its kind of road and its exact speed" {
  tables = json.decode_strict<Tables>(example)
  expect tables.row(:main_road, 55).sight_ft == 495
  expect tables.row(:side_road_inside, 25).signs.size == 2
  expect tables.row(:side_road_outside, 25).signs.size == 1
  expect tables.row(:main_road, each(25, 44, 50, 56)) fails NoRow { .. }
}

test "tables that are unclear or incomplete are refused" {
  expect refusal(`"mph": 55`, `"mph": 45`) == `"main_road": has two rows for one speed`
  expect refusal("ONE LANE ROAD AHEAD", "road work ahead")
    == `"main_road[0].signs": needs at least one sign, and none twice`
  expect refusal(`[{ "sign": "ROAD WORK AHEAD", "min_ft": 100 }]`, "[]")
    == `"side_road_outside[0].signs": needs at least one sign, and none twice`
  expect refusal("700", "349") == `"main_road[0].signs[2]": max_ft is less than min_ft`
  expect refusal("700", "700.5") == `"main_road[0].signs[2].max_ft": must be a whole number`
  expect refusal("max_ft", "most_ft")
    == `"main_road[0].signs[2]": line 16: the name at column 51 isn't allowed here`
  expect refusal(`"sight_ft": 360,`, "") == `"main_road[0].sight_ft": is needed`
  expect refusal("2.0", "0") == `"heights.vehicle_ft": must be more than 0 and at most 100`
  expect refusal("ONE LANE", `ONE\nLANE`)
    == `"main_road[0].signs[1].sign": can't be blank or hold control characters`
}
