// --save writes the suggested layout, and never replaces anything.
import json
import server/scenarios { CommandResult, check_concurrent, main_host, read_file, run_command }
import ../layout { Layout }
import ../main { failed, passed, refused, run_on, with_tool }
import ../samples {
  knoll_road, mended_json, mended_report, posted, ridge_road_json, ridge_road_report,
  ridge_road_suggestion, sample_tables, two_knolls,
}
import ../tables { Tables }

fn taken(name: Str) -> CommandResult {
  refused("{name}: already exists, and --save never replaces anything")
}

test "a saved suggestion passes, and is never replaced" with scenarios {
  with_tool(() => {
    expect run_command("ridge --tables tables --suggest 50 --save new.json")
      == failed("{ridge_road_report}\n{ridge_road_suggestion}")
    expect run_command("new.json --tables tables") == passed("""
      Ridge Road culvert
      730 vehicles an hour arrive, and taking turns can clear 1147. A cycle takes 275 s.

      Eastbound (main road, 45 mph): ok
        The queue reaches back 1225 ft, to station 1175.

      Westbound (main road, 45 mph): ok
        The queue reaches back 850 ft, to station 4650.

      Mill Lane (side road inside the zone, 25 mph): ok
        The queue reaches back 75 ft, to side station 75.

      Quarry Road (side road outside the zone, 25 mph): ok
        The queue reaches back 600 ft, to side station 100.

      PASS: no problems on any of 4 approaches.
      """)

    saved = read_file("new.json")
    expect run_command("ridge --tables tables --suggest 25 --save new.json") == taken("new.json")
    expect read_file("new.json") == saved
    expect run_command("ridge --tables tables --suggest 25 --save ridge") == taken("ridge")
    expect read_file("ridge") == ridge_road_json
  })
}

test "a sign that the row doesn't name is saved, though the flagger moves past it" with scenarios {
  var site = two_knolls(-2000, 9000)
  site.up.signs.append(posted([(2900, "BE PREPARED TO STOP")]))
  with_tool(() => {
    expect run_on(site, options: "--suggest 100 --save new.json") == failed("""
      Two Knolls
      700 vehicles an hour arrive, and taking turns can clear 1310. A cycle takes 143 s.

      Eastbound (main road, 45 mph): 2 problems
        The queue reaches back 600 ft, to station 2400.
        BE PREPARED TO STOP at station 2900 isn't counted: it's not in the table, or comes too late.
        - Flagger hidden: the crest at station 2700 leaves 351 ft of clear view to the flagger at station 3000. Drivers need 360 ft.
        - Queue hidden at station 2730 to 3000: the crest at station 2700 leaves 134 ft of clear view to a vehicle at station 2760. Drivers need 360 ft.

      Westbound (main road, 45 mph): 2 problems
        The queue reaches back 450 ft, to station 4550.
        - Flagger hidden: the crest at station 4400 leaves 351 ft of clear view to the flagger at station 4100. Drivers need 360 ft.
        - Queue hidden at station 4100 to 4370: the crest at station 4400 leaves 134 ft of clear view to a vehicle at station 4340. Drivers need 360 ft.

      FAIL: problems on 2 of 2 approaches.

      Suggestion: a zone from station 2700 to 4400, with a cycle of 207 s.
      Eastbound: move the flagger back 300 ft, to station 2700.
      Eastbound: take down ROAD WORK AHEAD at station 1500.
      Eastbound: take down ONE LANE ROAD AHEAD at station 2100.
      Eastbound: take down FLAGGER AHEAD at station 2600.
      Eastbound: set ROAD WORK AHEAD at station 1465.
      Eastbound: set ONE LANE ROAD AHEAD at station 2000.
      Eastbound: set FLAGGER AHEAD at station 2350.
      Westbound: move the flagger back 300 ft, to station 4400.
      Westbound: take down ROAD WORK AHEAD at station 5600.
      Westbound: take down ONE LANE ROAD AHEAD at station 5000.
      Westbound: take down FLAGGER AHEAD at station 4500.
      Westbound: set ROAD WORK AHEAD at station 5450.
      Westbound: set ONE LANE ROAD AHEAD at station 5100.
      Westbound: set FLAGGER AHEAD at station 4750.
      """)
    expect run_command("new.json --tables tables") == passed("""
      Two Knolls
      700 vehicles an hour arrive, and taking turns can clear 1225. A cycle takes 207 s.

      Eastbound (main road, 45 mph): ok
        The queue reaches back 875 ft, to station 1825.
        BE PREPARED TO STOP at station 2900 isn't counted: it's not in the table, or comes too late.

      Westbound (main road, 45 mph): ok
        The queue reaches back 650 ft, to station 5050.

      PASS: no problems on any of 2 approaches.
      """)
  })
}

test "a layout that needs no change is saved too" with scenarios {
  with_tool(() => {
    expect run_command("mended -t tables --suggest 50 --save new")
      == passed("{mended_report}\nSuggestion: change nothing.")
    expect json.decode_strict<Layout>(read_file("new") else "")
      == json.decode_strict<Layout>(mended_json)
  })
}

test "--save adds no cycle to a layout that had none" with scenarios {
  with_tool(() => {
    expect run_command("ridge -t tables --suggest 50 --save new").exit_code == 1
    expect read_file("new") is some(saved) and not saved.contains("cycle_seconds")
  })
}

test "with no suggestion nothing is saved, but a name that's taken is refused" with scenarios {
  var site = knoll_road()
  site.up.vph = each(400, 1500)
  agency = Tables { ..sample_tables(), side_road_inside: [] }
  with_tool(() => {
    expect run_on(site, agency, "--suggest 500 --save new") == run_on(site, agency, "--suggest 500")
    expect read_file("new") is none
    expect run_on(site, agency, "--suggest 500 --save ridge") == taken("ridge")
  })
}

test "--save is refused without --suggest" with scenarios {
  with_tool(() => {
    expect run_command("ridge -t tables --save new")
      == refused("--save needs --suggest (see --help)")
    expect read_file("new") is none
  })
}

test "a failed write exits with 3, and leaves no file" with scenarios {
  with_tool(() => {
    main_host().edit_disk(disk => disk.free_bytes = 100)
    expect run_command("ridge -t tables --suggest 50 --save new") == CommandResult {
      exit_code: 3,
      stdout: "{ridge_road_report}\n{ridge_road_suggestion}",
      stderr: "flagger: the suggestion wasn't saved: new: the disk is full\n",
    }

    expect read_file("new") is none
  })
}

test "of two runs that save under one name, one is refused and prints no report" with scenarios {
  with_tool(
    () => check_concurrent(
      "ridge -t tables --suggest 600 --save new",
      "mended -t tables --suggest 1000 --save new",
    )
  )
}
