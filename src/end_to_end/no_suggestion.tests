// When --suggest finds no layout, it says what stands in the way.
import server/scenarios { read_file }
import ../layout { SideRoad }
import ../main { failed, run_on, with_tool }
import ../profile { Profile }
import ../samples {
  busy_road, knoll_road, knoll_road_report, planned, posted, ridge_road, sample_tables, side_road,
  two_knolls,
}
import ../tables { Row, Tables }

// There's a row for 30 mph outside the zone, and none inside it.
fn tables_with_30_mph_outside() -> Tables {
  var agency = sample_tables()
  agency.side_road_outside.push(Row { ..agency.side_road_outside[0], mph: 30 })
  agency
}

test "an overloaded lane gets no suggestion" with scenarios {
  var site = busy_road([])
  site.up.vph = 1011
  with_tool(() => {
    expect run_on(site, options: "--suggest 50") == failed("""
      Busy Road
      1311 vehicles an hour arrive, and taking turns can clear 1310. OVER CAPACITY.

      Eastbound (main road, 45 mph): 1 problem
        - Endless queue: it would outgrow any signs, since traffic can't be cleared.

      Westbound (main road, 45 mph): 1 problem
        - Endless queue: it would outgrow any signs, since traffic can't be cleared.

      FAIL: problems on 2 of 2 approaches.

      No suggestion: the lane is overloaded.
      """)
  })
}

test "a planned cycle that's too short gets no suggestion, and is never changed" with scenarios {
  site = planned(busy_road([]), 142)
  with_tool(() => {
    answer = run_on(site, options: each("--suggest 50", "--suggest 50 --save new"))
    expect answer == failed("{run_on(site).stdout}\nNo suggestion: the lane is overloaded.")
    expect answer == failed("""
      Busy Road
      700 vehicles an hour arrive, and taking turns can clear 1310. The planned cycle takes 142 s.
      OVER CAPACITY at that cycle: clearing the traffic takes at least 143 s.

      Eastbound (main road, 45 mph): 1 problem
        - Endless queue: it would outgrow any signs, since traffic can't be cleared.

      Westbound (main road, 45 mph): 1 problem
        - Endless queue: it would outgrow any signs, since traffic can't be cleared.

      FAIL: problems on 2 of 2 approaches.

      No suggestion: the lane is overloaded.
      """)
    expect read_file("new") is none
  })
}

// Either flagger can get past its knoll, but a zone that covers both overloads the lane.
test "nobody is named if each approach passes at some pair, but never all at once" with scenarios {
  var site = two_knolls(-6000, 13_000), agency = sample_tables()
  (site.up.vph, site.down.vph) = (630, 620)
  for edit spacing in agency.main_road[0].signs { spacing.max_ft = 2000 }
  with_tool(() => {
    expect run_on(site, agency, "--suggest 300") == failed("""
      Two Knolls
      1250 vehicles an hour arrive, and taking turns can clear 1310. A cycle takes 456 s.

      Eastbound (main road, 45 mph): 3 problems
        The queue reaches back 3000 ft, to station 0.
        - Queue beyond the signs: it ends 1500 ft before the first sign, at station 1500. Drivers need 360 ft of warning.
        - Flagger hidden: the crest at station 2700 leaves 351 ft of clear view to the flagger at station 3000. Drivers need 360 ft.
        - Queue hidden at station 2730 to 3000: the crest at station 2700 leaves 134 ft of clear view to a vehicle at station 2760. Drivers need 360 ft.

      Westbound (main road, 45 mph): 3 problems
        The queue reaches back 2950 ft, to station 7050.
        - Queue beyond the signs: it ends 1450 ft before the first sign, at station 5600. Drivers need 360 ft of warning.
        - Flagger hidden: the crest at station 4400 leaves 351 ft of clear view to the flagger at station 4100. Drivers need 360 ft.
        - Queue hidden at station 4100 to 4370: the crest at station 4400 leaves 134 ft of clear view to a vehicle at station 4340. Drivers need 360 ft.

      FAIL: problems on 2 of 2 approaches.

      No suggestion: no pair of flagger stations passes.
      """)
  })
}

test "a pair is skipped if a junction that it covers has no row" with scenarios {
  agency = Tables { ..sample_tables(), side_road_inside: [] }
  with_tool(() => {
    expect run_on(knoll_road(), agency, "--suggest 50") == failed("""
      {knoll_road_report}

      No suggestion: no pair of flagger stations passes.
      Westbound: fails at every pair.
      Pit Lane: pairs that cover its junction were skipped, since side_road_inside has no row for 25 mph.
      """)
  })
}

test "a missing row that pairs were skipped for is pointed out" with scenarios {
  var site = ridge_road()
  site.up.vph = 300
  (site.side_roads[1].junction, site.side_roads[1].mph) = (2700, 30)
  with_tool(() => {
    expect run_on(site, tables_with_30_mph_outside(), "--suggest 50") == failed("""
      Ridge Road culvert
      610 vehicles an hour arrive, and taking turns can clear 1275. A cycle takes 152 s.

      Eastbound (main road, 45 mph): 1 problem
        The queue reaches back 525 ft, to station 2475.
        - Queue hidden at station 2475 to 2704: the crest at station 2400 leaves 314 ft of clear view to a vehicle at station 2550. Drivers need 360 ft.

      Westbound (main road, 45 mph): 1 problem
        The queue reaches back 425 ft, to station 4225.
        - Signs out of order: ROAD WORK AHEAD at station 4650 belongs before ONE LANE ROAD AHEAD at station 5100.

      Mill Lane (side road inside the zone, 25 mph): 2 problems
        The queue reaches back 50 ft, to side station 50.
        - No warning: this approach needs ROAD WORK AHEAD, then FLAGGER AHEAD.
        - No flagger: nobody stops these drivers from entering the open lane.

      Quarry Road (side road outside the zone, 30 mph): ok
        The queue reaches back 350 ft, to side station 50.

      FAIL: problems on 3 of 4 approaches.

      No suggestion: no pair of flagger stations passes.
      Eastbound: fails at every pair.
      Quarry Road: pairs that cover its junction were skipped, since side_road_inside has no row for 30 mph.
      """)
  })
}

// The westbound flagger can go as far as station 6100, where the lane is overloaded.
test "a row is missed if any pair covers the junction, even an overloaded one" with scenarios {
  signs = posted([(300, "ROAD WORK AHEAD")])
  far = SideRoad { ..side_road(6950), name: "Far Lane", mph: 30, vph: 20, signs }
  var site = planned(busy_road([far, SideRoad { ..far, name: "Farm Road", junction: 6100 }]), 600)
  site.up.vph = 600
  with_tool(() => {
    expect run_on(site, tables_with_30_mph_outside(), "--suggest 1000") == failed("""
      Busy Road
      940 vehicles an hour arrive, and taking turns can clear 1310. The planned cycle takes 600 s.

      Eastbound (main road, 45 mph): 2 problems
        The queue reaches back 3750 ft, to station -750.
        - Queue beyond the signs: it ends 2250 ft before the first sign, at station 1500. Drivers need 360 ft of warning.
        - Profile too short: sight lines need heights for station -1110 to -1.

      Westbound (main road, 45 mph): 1 problem
        The queue reaches back 2125 ft, to station 6225.
        - Queue beyond the signs: it ends 625 ft before the first sign, at station 5600. Drivers need 360 ft of warning.

      Far Lane (side road outside the zone, 30 mph): ok
        The queue reaches back 2125 ft, to station 6225.

      Farm Road (side road outside the zone, 30 mph): ok
        The queue reaches back 2125 ft, to side station 125.

      FAIL: problems on 2 of 4 approaches.

      No suggestion: no pair of flagger stations passes.
      Eastbound: fails at every pair.
      Farm Road: pairs that cover its junction were skipped, since side_road_inside has no row for 30 mph.
      Without the planned cycle, a pair passes at a cycle of 204 s.
      """)
  })
}

test "a planned cycle that keeps every pair from passing is pointed out" with scenarios {
  site = planned(ridge_road(), 240)
  with_tool(() => {
    expect run_on(site, options: "--suggest 50 --save new") == failed("""
      Ridge Road culvert
      730 vehicles an hour arrive, and taking turns can clear 1275. The planned cycle takes 240 s.

      Eastbound (main road, 45 mph): 2 problems
        The queue reaches back 1050 ft, to station 1950.
        - Queue too near the signs: it ends 0 ft after the first sign, at station 1950. Drivers need 360 ft of warning.
        - Queue hidden at station 2433 to 2704: the crest at station 2400 leaves 314 ft of clear view to a vehicle at station 2550. Drivers need 360 ft.

      Westbound (main road, 45 mph): 1 problem
        The queue reaches back 725 ft, to station 4525.
        - Signs out of order: ROAD WORK AHEAD at station 4650 belongs before ONE LANE ROAD AHEAD at station 5100.

      Mill Lane (side road inside the zone, 25 mph): 2 problems
        The queue reaches back 50 ft, to side station 50.
        - No warning: this approach needs ROAD WORK AHEAD, then FLAGGER AHEAD.
        - No flagger: nobody stops these drivers from entering the open lane.

      Quarry Road (side road outside the zone, 25 mph): ok
        The queue reaches back 575 ft, to side station 75.

      FAIL: problems on 3 of 4 approaches.

      No suggestion: no pair of flagger stations passes.
      Eastbound: fails at every pair.
      Without the planned cycle, a pair passes at a cycle of 275 s.
      """)
    expect read_file("new") is none
  })
}

test "a planned cycle isn't blamed if no pair passes without it either" with scenarios {
  agency = Tables { ..sample_tables(), side_road_inside: [] }
  with_tool(() => {
    expect run_on(planned(knoll_road(), 300), agency, "--suggest 50") == failed("""
      Knoll Road
      740 vehicles an hour arrive, and taking turns can clear 1310. The planned cycle takes 300 s.

      Eastbound (main road, 45 mph): 1 problem
        The queue reaches back 1250 ft, to station 1750.
        - Queue too near the signs: it ends 250 ft after the first sign, at station 1500. Drivers need 360 ft of warning.

      Westbound (main road, 45 mph): 2 problems
        The queue reaches back 1075 ft, to station 5175.
        - Flagger hidden: the crest at station 4400 leaves 351 ft of clear view to the flagger at station 4100. Drivers need 360 ft.
        - Queue hidden at station 4100 to 4370: the crest at station 4400 leaves 134 ft of clear view to a vehicle at station 4340. Drivers need 360 ft.

      Pit Lane (side road outside the zone, 25 mph): ok
        The queue reaches back 225 ft, to side station 125.

      FAIL: problems on 2 of 3 approaches.

      No suggestion: no pair of flagger stations passes.
      Westbound: fails at every pair.
      Pit Lane: pairs that cover its junction were skipped, since side_road_inside has no row for 25 mph.
      """)
  })
}
