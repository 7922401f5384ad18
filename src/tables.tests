import ./samples { sample_tables, tables_json, tables_refusal }

test "a row is found by its kind of road and its exact speed" {
  tables = sample_tables()
  expect tables.row(:main_road, 55).sight_ft == 495
  expect tables.row(:side_road_inside, 25).signs.size == 2
  expect tables.row(:side_road_outside, 25).signs.size == 1
  expect tables.row(:main_road, each(25, 44, 50, 56)) fails NoRow { .. }
}

test "tables that are unclear or incomplete are refused" {
  expect tables_refusal(`"mph": 55`, `"mph": 45`) == `"main_road": has two rows for one speed`
  expect tables_refusal("ONE LANE ROAD AHEAD", "road work ahead")
    == `"main_road[0].signs": needs at least one sign, and none twice`
  expect tables_refusal(`[{ "sign": "ROAD WORK AHEAD", "min_ft": 100, "max_ft": 500 }]`, "[]")
    == `"side_road_outside[0].signs": needs at least one sign, and none twice`
  expect tables_refusal("700", "349") == `"main_road[0].signs[2]": max_ft is less than min_ft`
  expect tables_refusal("700", "700.5") == `"main_road[0].signs[2].max_ft": must be a whole number`
  expect tables_refusal(`"max_ft": 700`, `"most_ft": 700`)
    == `"main_road[0].signs[2]": line 16: the name at column 51 isn't allowed here`
  expect tables_refusal(`"sight_ft": 360,`, "") == `"main_road[0].sight_ft": is needed`
  expect tables_refusal("2.0", "0") == `"heights.vehicle_ft": must be more than 0 and at most 100`
  expect tables_refusal("ONE LANE", `ONE\nLANE`)
    == `"main_road[0].signs[1].sign": can't be blank or hold control characters`
}

// A default would be a number that the agency never supplied, and no claim can see one.
test "no number in the tables has a default" {
  (field, written) = each(
    ("heights.eye_ft", `"eye_ft": 3.5,`),
    ("heights.vehicle_ft", `"vehicle_ft": 2.0,`),
    ("heights.flagger_ft", `, "flagger_ft": 3.5`),
    ("queues.lane_vph", `"lane_vph": 1500,`),
    ("queues.changeover_seconds", `"changeover_seconds": 8,`),
    ("queues.longest_cycle_seconds", `"longest_cycle_seconds": 600,`),
    ("queues.feet_per_vehicle", `"feet_per_vehicle": 25,`),
    ("queues.surge_percent", ",\n    \"surge_percent\": 150"),
    ("main_road[0].mph", `"mph": 45,`),
    ("main_road[0].warning_ft", `"warning_ft": 360,`),
    ("main_road[0].signs[0].min_ft", `, "min_ft": 350`),
  )
  expect tables_refusal(written, "") == "\"{field}\": is needed"
}

test "what the tables may leave out isn't filled in" {
  (first_table, _) = tables_json.cut_text(",\n  \"side_road_inside\"")
  tables = json.decode_strict<Tables>(first_table.replace(`, "max_ft": 1000`, "") + "}")
  expect tables.side_road_inside.is_empty() and tables.side_road_outside.is_empty()
  expect tables.main_road[0].signs[0].max_ft is none
  expect tables.main_road[0].warning_sign is none
}

test "the example limits how far back every sign may stand" {
  tables = sample_tables()
  rows = tables.rows(each(RoadKind.all))
  expect rows.all(row => row.signs.all(spacing => spacing.max_ft is not none))
}
