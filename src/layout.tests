import ./refusals
import ./samples { layout_refusal, ridge_road, ridge_road_json, sample_tables }

fn changed(from: Str, to: Str) -> Layout {
  json.decode_strict<Layout>(ridge_road_json.replace(from, to))
}

test "side traffic joins the queue on its own side, and all of it shares the lane" {
  layout = ridge_road()
  expect layout.vph_at_flagger(:up) == 420
  expect layout.vph_at_flagger(:down) == 260 + 30
  expect layout.total_vph() == 420 + 260 + 20 + 30
}

fn heading_from_junction(station: Int) -> Heading? {
  layout = changed(`"junction": 3500`, "\"junction\": {station}")
  layout.heading_from(layout.side_roads[0])
}

test "the work zone includes both flaggers' stations" {
  expect heading_from_junction(2999) == :up
  expect heading_from_junction(each(3000, 3800)) is none
  expect heading_from_junction(3801) == :down
}

test "a layout that makes no sense is refused" {
  expect layout_refusal("3800", "3000")
    == "up.flagger has to be at a lower station than down.flagger"
  expect refusals.screen(
    changed(`4300,`, `4300, "flagger": 20,`),
    sample_tables(),
  ) fails :stray_flagger("Quarry Road")
  expect layout_refusal(`3500,`, `3500, "flagger": -1,`)
    == `"side_roads[0].flagger": must be at least 0`
  expect layout_refusal("[2400,", each("[2300,", "[2299,"))
    == `"profile": needs at least two points, with rising stations`
  expect layout_refusal(", [800, 502.0]", "")
    == `"side_roads[0].profile": needs at least two points, with rising stations`
  expect layout_refusal("1950", "1950.5") == `"up.signs[0].at": must be a whole number`
  expect layout_refusal(`"vph": 420`, `"vph": -1`) == `"up.vph": must be 0 to 100000`
}

test "a speed or a count that's left out is never assumed" {
  (field, written) = each(
    ("zone_mph", `"zone_mph": 25,`),
    ("up.mph", `"mph": 45,`),
    ("up.vph", `"vph": 420,`),
    ("side_roads[0].mph", `"mph": 25,`),
    ("side_roads[0].vph", `"vph": 20,`),
  )
  expect layout_refusal(written, "") == "\"{field}\": is needed"
}
