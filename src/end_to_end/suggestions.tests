// --suggest follows the report with the changes that make the layout pass.
import server/scenarios { run_command }
import ../layout { SideRoad }
import ../main { failed, passed, run_on, with_tool }
import ../profile { Profile }
import ../samples {
  busy_road, knoll_road, knoll_road_report, mill_lane, planned, posted, quiet_road, ridge_road,
  ridge_road_report, ridge_road_suggestion, sample_tables,
}

test "a suggestion follows the report, and leaves the exit code alone" with scenarios {
  with_tool(() => {
    expect run_command("ridge --tables tables --suggest 50")
      == failed("{ridge_road_report}\n{ridge_road_suggestion}")
  })
}

test "a layout that passes needs no change" with scenarios {
  with_tool(() => {
    expect run_on(busy_road([]), options: "--suggest {each(10, 1000)}") == passed("""
      Busy Road
      700 vehicles an hour arrive, and taking turns can clear 1310. A cycle takes 143 s.

      Eastbound (main road, 45 mph): ok
        The queue reaches back 600 ft, to station 2400.

      Westbound (main road, 45 mph): ok
        The queue reaches back 450 ft, to station 4550.

      PASS: no problems on any of 2 approaches.

      Suggestion: change nothing.
      """)
  })
}

test "each old sign that a new series replaces is taken down, as it was written" with scenarios {
  var site = busy_road([SideRoad { ..mill_lane(20), signs: posted([(60, "FLAGGER AHEAD")]) }])
  site.up.signs = posted([
    (2650, "FLAGGER AHEAD"),
    (2500, "One Lane Road Ahead"),
    (2900, "LOOSE GRAVEL"),
    (1500, "ROAD WORK AHEAD"),
    (1600, "ROAD WORK AHEAD"),
    (3200, "FLAGGER AHEAD"),
  ])
  with_tool(() => {
    expect run_on(site, options: "--suggest 50") == failed("""
      Busy Road
      720 vehicles an hour arrive, and taking turns can clear 1212. A cycle takes 222 s.

      Eastbound (main road, 45 mph): 1 problem
        The queue reaches back 925 ft, to station 2075.
        LOOSE GRAVEL at station 2900 isn't counted: it's not in the table, or comes too late.
        FLAGGER AHEAD at station 3200 isn't counted: it's not in the table, or comes too late.
        - Sign too close: ONE LANE ROAD AHEAD at station 2500 is 150 ft before FLAGGER AHEAD. The table needs 350 ft.

      Westbound (main road, 45 mph): ok
        The queue reaches back 700 ft, to station 4800.

      Mill Lane (side road inside the zone, 25 mph): 3 problems
        The queue reaches back 50 ft, to side station 70.
        - Sign missing: ROAD WORK AHEAD.
        - Sign too close: FLAGGER AHEAD at side station 60 is 40 ft before the stop at side station 20. The table needs 100 ft.
        - Queue beyond the signs: it ends 10 ft before the first sign, at side station 60. Drivers need 155 ft of warning.

      FAIL: problems on 2 of 3 approaches.

      Suggestion: a zone from station 3000 to 4100, with a cycle of 222 s.
      Eastbound: take down FLAGGER AHEAD at station 2650.
      Eastbound: take down One Lane Road Ahead at station 2500.
      Eastbound: take down ROAD WORK AHEAD at station 1500.
      Eastbound: take down ROAD WORK AHEAD at station 1600.
      Eastbound: take down FLAGGER AHEAD at station 3200.
      Eastbound: set ROAD WORK AHEAD at station 1715.
      Eastbound: set ONE LANE ROAD AHEAD at station 2300.
      Eastbound: set FLAGGER AHEAD at station 2650.
      Mill Lane: take down FLAGGER AHEAD at side station 60.
      Mill Lane: set ROAD WORK AHEAD at side station 225.
      Mill Lane: set FLAGGER AHEAD at side station 120.
      """)
  })
}

test "new signs may stop serving a side road, which then gets its own" with scenarios {
  var site = busy_road([quiet_road("Farm Road", 1300), quiet_road("Church Lane", 6000)])
  (site.up.vph, site.down.vph) = (620, 200)
  site.up.signs.append(posted([(2900, "LOOSE GRAVEL")]))
  var agency = sample_tables()
  agency.main_road[0].warning_sign = "one lane road ahead"
  with_tool(() => {
    expect run_on(site, agency, "--suggest 100") == failed("""
      Busy Road
      840 vehicles an hour arrive, and taking turns can clear 1310. A cycle takes 173 s.

      Eastbound (main road, 45 mph): 1 problem
        The queue reaches back 1150 ft, to station 1850.
        LOOSE GRAVEL at station 2900 isn't counted: it's not in the table, or comes too late.
        - Queue beyond the signs: it ends 250 ft before ONE LANE ROAD AHEAD at station 2100. Drivers need 360 ft of warning.

      Westbound (main road, 45 mph): ok
        The queue reaches back 400 ft, to station 4500.

      Farm Road (side road outside the zone, 25 mph): 1 problem
        The queue reaches back 1150 ft, to station 1850.
        - Queue beyond the signs: it ends 250 ft before ONE LANE ROAD AHEAD at station 2100. Drivers need 360 ft of warning.

      Church Lane (side road outside the zone, 25 mph): ok
        The queue reaches back 400 ft, to station 4500.

      FAIL: problems on 2 of 4 approaches.

      Suggestion: a zone from station 3000 to 4100, with a cycle of 173 s.
      Eastbound: take down ROAD WORK AHEAD at station 1500.
      Eastbound: take down ONE LANE ROAD AHEAD at station 2100.
      Eastbound: take down FLAGGER AHEAD at station 2600.
      Eastbound: set ROAD WORK AHEAD at station 1140.
      Eastbound: set ONE LANE ROAD AHEAD at station 1490.
      Eastbound: set FLAGGER AHEAD at station 2490.
      Farm Road: set ROAD WORK AHEAD at side station 100.
      """)
  })
}

test "a junction that the suggested zone covers is inside it" with scenarios {
  with_tool(() => {
    expect run_on(knoll_road(), options: "--suggest 100") == failed("""
      {knoll_road_report}

      Suggestion: a zone from station 3000 to 4400, with a cycle of 279 s.
      Eastbound: take down ROAD WORK AHEAD at station 1500.
      Eastbound: take down ONE LANE ROAD AHEAD at station 2100.
      Eastbound: take down FLAGGER AHEAD at station 2600.
      Eastbound: set ROAD WORK AHEAD at station 1465.
      Eastbound: set ONE LANE ROAD AHEAD at station 2300.
      Eastbound: set FLAGGER AHEAD at station 2650.
      Westbound: move the flagger back 300 ft, to station 4400.
      Westbound: take down ROAD WORK AHEAD at station 5600.
      Westbound: take down ONE LANE ROAD AHEAD at station 5000.
      Westbound: take down FLAGGER AHEAD at station 4500.
      Westbound: set ROAD WORK AHEAD at station 5635.
      Westbound: set ONE LANE ROAD AHEAD at station 5100.
      Westbound: set FLAGGER AHEAD at station 4750.
      Pit Lane: add a flagger at side station 0.
      Pit Lane: take down ROAD WORK AHEAD at side station 300.
      Pit Lane: set ROAD WORK AHEAD at side station 280.
      Pit Lane: set FLAGGER AHEAD at side station 100.
      """)
  })
}

test "a suggestion is set out for the planned cycle, and saved with it" with scenarios {
  var site = planned(ridge_road(), 420)
  ground: Profile = [(0, 518.0), (800, 520.0)]
  site.side_roads.push(SideRoad { ..quiet_road("Farm Lane", 2400), profile: ground })
  with_tool(() => {
    expect run_on(site, options: "--suggest 50 --save new.json") == failed("""
      Ridge Road culvert
      740 vehicles an hour arrive, and taking turns can clear 1275. The planned cycle takes 420 s.

      Eastbound (main road, 45 mph): 2 problems
        The queue reaches back 1900 ft, to station 1100.
        - Queue beyond the signs: it ends 850 ft before the first sign, at station 1950. Drivers need 360 ft of warning.
        - Queue hidden at station 2433 to 2704: the crest at station 2400 leaves 314 ft of clear view to a vehicle at station 2550. Drivers need 360 ft.

      Westbound (main road, 45 mph): 2 problems
        The queue reaches back 1275 ft, to station 5075.
        - Signs out of order: ROAD WORK AHEAD at station 4650 belongs before ONE LANE ROAD AHEAD at station 5100.
        - Queue too near the signs: it ends 25 ft after the first sign, at station 5100. Drivers need 360 ft of warning.

      Mill Lane (side road inside the zone, 25 mph): 2 problems
        The queue reaches back 100 ft, to side station 100.
        - No warning: this approach needs ROAD WORK AHEAD, then FLAGGER AHEAD.
        - No flagger: nobody stops these drivers from entering the open lane.

      Quarry Road (side road outside the zone, 25 mph): 1 problem
        The queue reaches back 650 ft, to side station 150.
        - Queue too near the signs: it ends 150 ft after the first sign, at side station 300. Drivers need 155 ft of warning.

      Farm Lane (side road outside the zone, 25 mph): 1 problem
        The queue reaches back 650 ft, to side station 50.
        - No warning: this approach needs ROAD WORK AHEAD.

      FAIL: problems on 5 of 5 approaches.

      Suggestion: a zone from station 2400 to 3800, with a cycle of 420 s.
      Eastbound: move the flagger back 600 ft, to station 2400.
      Eastbound: take down ROAD WORK AHEAD at station 1950.
      Eastbound: take down ONE LANE ROAD AHEAD at station 2300.
      Eastbound: take down FLAGGER AHEAD at station 2650.
      Eastbound: set ROAD WORK AHEAD at station 190.
      Eastbound: set ONE LANE ROAD AHEAD at station 1190.
      Eastbound: set FLAGGER AHEAD at station 2050.
      Westbound: take down ONE LANE ROAD AHEAD at station 5100.
      Westbound: take down ROAD WORK AHEAD at station 4650.
      Westbound: take down FLAGGER AHEAD at station 4200.
      Westbound: set ROAD WORK AHEAD at station 5435.
      Westbound: set ONE LANE ROAD AHEAD at station 4500.
      Westbound: set FLAGGER AHEAD at station 4150.
      Mill Lane: add a flagger at side station 0.
      Mill Lane: set ROAD WORK AHEAD at side station 255.
      Mill Lane: set FLAGGER AHEAD at side station 100.
      Quarry Road: take down ROAD WORK AHEAD at side station 300.
      Quarry Road: set ROAD WORK AHEAD at side station 305.
      Farm Lane: add a flagger at side station 0.
      Farm Lane: set ROAD WORK AHEAD at side station 205.
      Farm Lane: set FLAGGER AHEAD at side station 100.
      """)
    expect run_command("new.json --tables tables") == passed("""
      Ridge Road culvert
      740 vehicles an hour arrive, and taking turns can clear 1030. The planned cycle takes 420 s.

      Eastbound (main road, 45 mph): ok
        The queue reaches back 1850 ft, to station 550.

      Westbound (main road, 45 mph): ok
        The queue reaches back 1275 ft, to station 5075.

      Mill Lane (side road inside the zone, 25 mph): ok
        The queue reaches back 100 ft, to side station 100.

      Quarry Road (side road outside the zone, 25 mph): ok
        The queue reaches back 650 ft, to side station 150.

      Farm Lane (side road inside the zone, 25 mph): ok
        The queue reaches back 50 ft, to side station 50.

      PASS: no problems on any of 5 approaches.
      """)
  })
}
