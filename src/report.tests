import ./layout { Layout, SideRoad }
import ./samples { flat_road, sample_tables, series_at, side_road }

// The report's paragraphs: its heading, each approach, and the verdict.
fn paragraphs(site: Layout) -> List<Text> {
  text(site.name, check.run(site, sample_tables())).split_text("\n\n").map(part => "{part}")
}

test "bad spacing is given beside the table's" {
  var site = flat_road()
  site.up.signs = series_at(1600, 1949, 2299)
  expect paragraphs(site)[1] == """
    East (main road, 45 mph): 2 problems
      The queue reaches back 325 ft, to station 2675.
      - Sign too close: ROAD WORK AHEAD at station 1600 is 349 ft before ONE LANE ROAD AHEAD. The table needs 350 ft.
      - Sign too far: FLAGGER AHEAD at station 2299 is 701 ft before the stop at station 3000. The table allows 700 ft.
    """
}

test "a misspelled sign is pointed out, and gives no warning of the queue" {
  var site = flat_road()
  site.up.signs[0].sign = "ROADWORK AHEAD"
  site.up.vph = 600
  expect paragraphs(site)[1] == """
    East (main road, 45 mph): 2 problems
      The queue reaches back 950 ft, to station 2050.
      ROADWORK AHEAD at station 1950 isn't counted: it's not in the table, or comes too late.
      - Sign missing: ROAD WORK AHEAD.
      - Queue beyond the signs: it ends 250 ft before the first sign, at station 2300. Drivers need 360 ft of warning.
    """
}

test "an overloaded lane doesn't stop the other checks" {
  var site = flat_road()
  site.up.vph = 1051
  site.profile = [(2700, 110.0), (2850, 110.0), (3000, 100.0), (7000, 100.0)]
  expect paragraphs(site)[0]
    == "Flat Road\n1351 vehicles an hour arrive, and taking turns can clear 1350. OVER CAPACITY."
  expect paragraphs(site)[1] == """
    East (main road, 45 mph): 4 problems
      - Endless queue: it would outgrow any signs, since traffic can't be cleared.
      - Flagger hidden: the crest at station 2850 leaves 230 ft of clear view to the flagger at station 3000. Drivers need 360 ft.
      - Queue hidden at station 3000: the crest at station 2850 leaves 215 ft of clear view to a vehicle at station 3000. Drivers need 360 ft.
      - Profile too short: sight lines need heights for station 2640 to 2699.
    """
  expect paragraphs(site)[3] == "FAIL: problems on 2 of 2 approaches.\n"
}

test "a side road's misspelled sign is pointed out, even if the main road's signs serve it" {
  road = SideRoad { ..side_road(100), signs: samples.posted([(300, "ROADWORK AHEAD")]) }
  expect paragraphs(Layout { ..flat_road(), side_roads: [road] })[3] == """
    Lane (side road outside the zone, 25 mph): ok
      The queue reaches back 375 ft, to station 2625.
      ROADWORK AHEAD at side station 300 isn't counted: it's not in the table, or comes too late.
    """
}

test "a crest is reported even if the survey starts short of the junction" {
  road = SideRoad {
    ..side_road(2800),
    profile: [(12, 100.0), (100, 112.0), (200, 112.0)],
    signs: samples.posted([(400, "ROAD WORK AHEAD")]),
  }

  expect paragraphs(Layout { ..flat_road(), side_roads: [road] })[3] == """
    Lane (side road outside the zone, 25 mph): 3 problems
      The queue reaches back 250 ft, to side station 50.
      - Queue hidden at side station 12 to 50: the crest at side station 100 leaves 86 ft of clear view to a vehicle at side station 50. Drivers need 155 ft.
      - Profile too short: sight lines need heights for side station 0 to 11.
      - Profile too short: sight lines need heights for side station 201 to 205.
    """
}
