// The cycle, planned or the shortest, sets the queues and has to clear the traffic.
import server/scenarios { run_command, write_file }
import ../layout { SideRoad }
import ../main { failed, passed, run_on, with_tool }
import ../samples { busy_road, mended_json, mill_lane, planned, posted, sample_tables, side_road }

const endless_queues: Str = """
  Eastbound (main road, 45 mph): 1 problem
    - Endless queue: it would outgrow any signs, since traffic can't be cleared.

  Westbound (main road, 45 mph): 1 problem
    - Endless queue: it would outgrow any signs, since traffic can't be cleared.

  FAIL: problems on 2 of 2 approaches.
  """

test "the drive from a side road's flagger to its junction can overload the lane" with scenarios {
  var agency = sample_tables()
  agency.queues.longest_cycle_seconds = 240
  with_tool(() => {
    expect run_on(busy_road([mill_lane(441)]), agency) == failed("""
      Busy Road
      720 vehicles an hour arrive, and taking turns can clear 706. OVER CAPACITY.

      Eastbound (main road, 45 mph): 1 problem
        - Endless queue: it would outgrow any signs, since traffic can't be cleared.

      Westbound (main road, 45 mph): 1 problem
        - Endless queue: it would outgrow any signs, since traffic can't be cleared.

      Mill Lane (side road inside the zone, 25 mph): 1 problem
        - Endless queue: it would outgrow any signs, since traffic can't be cleared.

      FAIL: problems on 3 of 3 approaches.
      """)
  })
}

// Rounded separately, 10 ft and 1,090 ft would take 31 s.
test "that drive and the zone are rounded up once, together" with scenarios {
  var site = busy_road([mill_lane(10)])
  site.down.flagger = 4090
  with_tool(() => {
    expect run_on(site) == passed("""
      Busy Road
      720 vehicles an hour arrive, and taking turns can clear 1215. A cycle takes 220 s.

      Eastbound (main road, 45 mph): ok
        The queue reaches back 925 ft, to station 2075.

      Westbound (main road, 45 mph): ok
        The queue reaches back 700 ft, to station 4790.

      Mill Lane (side road inside the zone, 25 mph): ok
        The queue reaches back 50 ft, to side station 60.

      PASS: no problems on any of 3 approaches.
      """)
  })
}

test "a planned cycle sets the queues, and leaves the capacity alone" with scenarios {
  with_tool(() => {
    expect run_on(planned(busy_road([]), 240)) == passed("""
      Busy Road
      700 vehicles an hour arrive, and taking turns can clear 1310. The planned cycle takes 240 s.

      Eastbound (main road, 45 mph): ok
        The queue reaches back 1000 ft, to station 2000.

      Westbound (main road, 45 mph): ok
        The queue reaches back 750 ft, to station 4850.

      PASS: no problems on any of 2 approaches.
      """)
  })
}

test "the mended example fails when it's run at six minutes" with scenarios {
  with_tool(() => {
    write_file("slow", mended_json.replace(`"zone_mph"`, `"cycle_seconds": 360, "zone_mph"`))
    expect run_command("slow --tables tables") == failed("""
      Ridge Road culvert, mended
      730 vehicles an hour arrive, and taking turns can clear 1100. The planned cycle takes 360 s.

      Eastbound (main road, 45 mph): 1 problem
        The queue reaches back 1575 ft, to station 575.
        - Queue too near the signs: it ends 175 ft after the first sign, at station 400. Drivers need 360 ft of warning.

      Westbound (main road, 45 mph): ok
        The queue reaches back 1100 ft, to station 4900.

      Mill Lane (side road inside the zone, 25 mph): ok
        The queue reaches back 75 ft, to side station 95.

      Quarry Road (side road outside the zone, 25 mph): ok
        The queue reaches back 625 ft, to side station 125.

      FAIL: problems on 1 of 4 approaches.
      """)
  })
}

test "a planned cycle lengthens side roads' queues, and may block a junction" with scenarios {
  quarry = SideRoad {
    ..side_road(4900),
    name: "Quarry Road",
    vph: 30,
    signs: posted([(200, "ROAD WORK AHEAD")]),
  }

  var site = busy_road([SideRoad { ..mill_lane(0), vph: 55 }, quarry])
  site.up.vph = 300
  with_tool(() => {
    expect run_on(planned(site, 240)) == failed("""
      Busy Road
      685 vehicles an hour arrive, and taking turns can clear 1215. The planned cycle takes 240 s.

      Eastbound (main road, 45 mph): ok
        The queue reaches back 750 ft, to station 2250.

      Westbound (main road, 45 mph): ok
        The queue reaches back 825 ft, to station 4925.

      Mill Lane (side road inside the zone, 25 mph): 1 problem
        The queue reaches back 150 ft, to side station 150.
        - Queue too near the signs: it ends 150 ft after the first sign, at side station 300. Drivers need 155 ft of warning.

      Quarry Road (side road outside the zone, 25 mph): 1 problem
        The queue reaches back 875 ft, to side station 75.
        - Queue too near the signs: it ends 125 ft after the first sign, at side station 200. Drivers need 155 ft of warning.

      FAIL: problems on 2 of 4 approaches.
      """)
  })
}

test "the agency's longest cycle may be planned" with scenarios {
  var site = busy_road([])
  (site.up.vph, site.down.vph) = (150, 100)
  with_tool(() => {
    expect run_on(planned(site, 600)) == passed("""
      Busy Road
      250 vehicles an hour arrive, and taking turns can clear 1310. The planned cycle takes 600 s.

      Eastbound (main road, 45 mph): ok
        The queue reaches back 950 ft, to station 2050.

      Westbound (main road, 45 mph): ok
        The queue reaches back 625 ft, to station 4725.

      PASS: no problems on any of 2 approaches.
      """)
  })
}

test "a planned cycle that can't clear the traffic never passes" with scenarios {
  seconds = each(1, 76, 142)
  with_tool(() => {
    expect run_on(planned(busy_road([]), 143)).exit_code == 0
    expect run_on(planned(busy_road([]), seconds)) == failed("""
      Busy Road
      700 vehicles an hour arrive, and taking turns can clear 1310. The planned cycle takes {seconds} s.
      OVER CAPACITY at that cycle: clearing the traffic takes at least 143 s.

      {endless_queues}
      """)
  })
}

test "no planned cycle mends an overloaded lane" with scenarios {
  var site = busy_road([])
  site.up.vph = 1011
  with_tool(() => {
    expect run_on(planned(site, each(1, 600))) == failed("""
      Busy Road
      1311 vehicles an hour arrive, and taking turns can clear 1310. OVER CAPACITY.

      {endless_queues}
      """)
  })
}
