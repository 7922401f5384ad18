// The report on each approach, and the exit code that goes with it.
import server/scenarios { run_command }
import ../layout { SideRoad }
import ../main { failed, passed, run_on, with_tool }
import ../profile { Profile }
import ../samples {
  busy_road, mended_report, mill_lane, posted, quiet_road, ridge_road_report, sample_tables,
  series_at, side_road,
}

test "a layout fails with 1, and passes with 0 once it's mended" with scenarios {
  with_tool(() => {
    expect run_command("ridge -t tables") == failed(ridge_road_report)
    expect run_command("mended --tables tables") == passed(mended_report)
  })
}

// Oak Lane joins just before the first sign, and Elm Lane right at it. Fir Lane's sign is too near
// its junction to warn of a queue there, but the queue stops 25 ft short.
test "a side road outside the zone has the main road's signs or its own, to the foot"
    with scenarios {
  var site = busy_road([
    quiet_road("Oak Lane", 1499),
    quiet_road("Elm Lane", 1500),
    SideRoad { ..quiet_road("Ash Lane", 1000), signs: posted([(501, "ROAD WORK AHEAD")]) },
    SideRoad { ..quiet_road("Fir Lane", 2275), signs: posted([(130, "ROAD WORK AHEAD")]) },
  ])
  site.down.mph = 55
  site.down.signs = series_at(6601, 5100, 4600)
  with_tool(() => {
    expect run_on(site) == failed("""
      Busy Road
      740 vehicles an hour arrive, and taking turns can clear 1310. A cycle takes 150 s.

      Eastbound (main road, 45 mph): ok
        The queue reaches back 700 ft, to station 2300.

      Westbound (main road, 55 mph): 1 problem
        The queue reaches back 475 ft, to station 4575.
        - Sign too far: ROAD WORK AHEAD at station 6601 is 1501 ft before ONE LANE ROAD AHEAD. The table allows 1500 ft.

      Oak Lane (side road outside the zone, 25 mph): ok
        The queue reaches back 700 ft, to station 2300.

      Elm Lane (side road outside the zone, 25 mph): 1 problem
        The queue reaches back 700 ft, to station 2300.
        - No warning: this approach needs ROAD WORK AHEAD.

      Ash Lane (side road outside the zone, 25 mph): 1 problem
        The queue reaches back 700 ft, to station 2300.
        - Sign too far: ROAD WORK AHEAD at side station 501 is 501 ft before the stop at side station 0. The table allows 500 ft.

      Fir Lane (side road outside the zone, 25 mph): ok
        The queue reaches back 700 ft, to station 2300.

      FAIL: problems on 3 of 6 approaches.
      """)
  })
}

test "a crest can't hide the junction of a road that the main road's signs serve" with scenarios {
  var road = quiet_road("Hill Road", 6000)
  road.profile = [(0, 100.0), (80, 108.0), (800, 108.0)]
  with_tool(() => {
    expect run_on(busy_road([road])) == failed("""
      Busy Road
      710 vehicles an hour arrive, and taking turns can clear 1310. A cycle takes 145 s.

      Eastbound (main road, 45 mph): ok
        The queue reaches back 625 ft, to station 2375.

      Westbound (main road, 45 mph): ok
        The queue reaches back 475 ft, to station 4575.

      Hill Road (side road outside the zone, 25 mph): 1 problem
        The queue reaches back 475 ft, to station 4575.
        - Queue hidden at side station 0: the crest at side station 80 leaves 126 ft of clear view to a vehicle at side station 0. Drivers need 155 ft.

      FAIL: problems on 1 of 3 approaches.
      """)
  })
}

test "such a road has to be surveyed for its own sight distance, to the foot" with scenarios {
  short = SideRoad { ..quiet_road("Short Lane", 1000), profile: [(0, 100.0), (154, 100.0)] }
  long = SideRoad { ..quiet_road("Long Lane", 6000), profile: [(0, 100.0), (155, 100.0)] }
  with_tool(() => {
    expect run_on(busy_road([short, long])) == failed("""
      Busy Road
      720 vehicles an hour arrive, and taking turns can clear 1310. A cycle takes 147 s.

      Eastbound (main road, 45 mph): ok
        The queue reaches back 650 ft, to station 2350.

      Westbound (main road, 45 mph): ok
        The queue reaches back 475 ft, to station 4575.

      Short Lane (side road outside the zone, 25 mph): 1 problem
        The queue reaches back 650 ft, to station 2350.
        - Profile too short: sight lines need heights for side station 155.

      Long Lane (side road outside the zone, 25 mph): ok
        The queue reaches back 475 ft, to station 4575.

      FAIL: problems on 1 of 4 approaches.
      """)
  })
}

test "a side road needs its own row's signs while the main road lacks any" with scenarios {
  farm = SideRoad { ..side_road(2000), name: "Farm Road", vph: 20 }
  var site = busy_road([farm, SideRoad { ..farm, name: "Quarry Road", junction: 5100 }])
  site.up.signs = posted([(2100, "ONE LANE ROAD AHEAD"), (2600, "FLAGGER AHEAD")])
  site.down.signs = []
  with_tool(() => {
    expect run_on(site) == failed("""
      Busy Road
      740 vehicles an hour arrive, and taking turns can clear 1310. A cycle takes 150 s.

      Eastbound (main road, 45 mph): 2 problems
        The queue reaches back 675 ft, to station 2325.
        - Sign missing: ROAD WORK AHEAD.
        - Queue too near the signs: it ends 225 ft after the first sign, at station 2100. Drivers need 360 ft of warning.

      Westbound (main road, 45 mph): 1 problem
        The queue reaches back 500 ft, to station 4600.
        - No warning: this approach needs ROAD WORK AHEAD, then ONE LANE ROAD AHEAD, then FLAGGER AHEAD.

      Farm Road (side road outside the zone, 25 mph): 1 problem
        The queue reaches back 675 ft, to station 2325.
        - No warning: this approach needs ROAD WORK AHEAD.

      Quarry Road (side road outside the zone, 25 mph): 1 problem
        The queue reaches back 500 ft, to station 4600.
        - No warning: this approach needs ROAD WORK AHEAD.

      FAIL: problems on 4 of 4 approaches.
      """)
  })
}

test "the first copy of the named sign warns of the queue, for side traffic too" with scenarios {
  var site = busy_road([quiet_road("Farm Road", 1000)]), agency = sample_tables()
  site.up.signs = series_at(1500, 2016, 2600)
  site.down.signs = series_at(5600, 4935, 4500) + posted([(4860, "ONE LANE ROAD AHEAD")])
  agency.main_road[0].warning_sign = "one lane road ahead "
  with_tool(() => {
    expect run_on(site, agency) == failed("""
      Busy Road
      710 vehicles an hour arrive, and taking turns can clear 1310. A cycle takes 145 s.

      Eastbound (main road, 45 mph): 1 problem
        The queue reaches back 625 ft, to station 2375.
        - Queue too near the signs: it ends 359 ft after ONE LANE ROAD AHEAD at station 2016. Drivers need 360 ft of warning.

      Westbound (main road, 45 mph): ok
        The queue reaches back 475 ft, to station 4575.

      Farm Road (side road outside the zone, 25 mph): 1 problem
        The queue reaches back 625 ft, to station 2375.
        - Queue too near the signs: it ends 359 ft after ONE LANE ROAD AHEAD at station 2016. Drivers need 360 ft of warning.

      FAIL: problems on 2 of 3 approaches.
      """)
  })
}

test "a named sign may be overrun, missing or on a side road" with scenarios {
  var site = busy_road([mill_lane(0)]), agency = sample_tables()
  site.down.signs = posted([(5100, "ROAD WORK AHEAD"), (4750, "ONE LANE ROAD AHEAD")])
  agency.main_road[0].warning_sign = "FLAGGER AHEAD"
  agency.side_road_inside[0].warning_sign = "FLAGGER AHEAD"
  with_tool(() => {
    expect run_on(site, agency) == failed("""
      Busy Road
      720 vehicles an hour arrive, and taking turns can clear 1215. A cycle takes 220 s.

      Eastbound (main road, 45 mph): 1 problem
        The queue reaches back 925 ft, to station 2075.
        - Queue beyond the signs: it ends 525 ft before FLAGGER AHEAD at station 2600. Drivers need 360 ft of warning.

      Westbound (main road, 45 mph): 1 problem
        The queue reaches back 700 ft, to station 4800.
        - Sign missing: FLAGGER AHEAD.

      Mill Lane (side road inside the zone, 25 mph): 1 problem
        The queue reaches back 50 ft, to side station 50.
        - Queue too near the signs: it ends 100 ft after FLAGGER AHEAD at side station 150. Drivers need 155 ft of warning.

      FAIL: problems on 3 of 3 approaches.
      """)
  })
}
