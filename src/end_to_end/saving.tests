// --save writes the suggested layout, and never replaces anything.
import json
import server/scenarios { CommandResult, check_concurrent, main_host, read_file, run_command }
import ../layout { Layout }
import ../main { failed, passed, refused, run_on, with_tool }
import ../samples {
  knoll_road, mended_json, mended_report, ridge_road_json, ridge_road_report, ridge_road_suggestion,
  sample_tables,
}
import ../tables { Tables }

fn taken(name: Str) -> CommandResult {
  refused("{name}: already exists, and --save never replaces anything")
}

test "a saved suggestion passes, and is never replaced" with scenarios {
  with_tool(() => {
    expect run_command("ridge --tables tables --suggest 50 --save new.json")
      == failed("{ridge_road_report}\n{ridge_road_suggestion}")
    expect run_command("new.json --tables tables") == passed("""
      Ridge Road culvert
      730 vehicles an hour arrive, and taking turns can clear 1147. A cycle takes 275 s.

      Eastbound (main road, 45 mph): ok
        The queue reaches back 1225 ft, to station 1175.

      Westbound (main road, 45 mph): ok
        The queue reaches back 850 ft, to station 4650.

      Mill Lane (side road inside the zone, 25 mph): ok
        The queue reaches back 75 ft, to side station 75.

      Quarry Road (side road outside the zone, 25 mph): ok
        The queue reaches back 600 ft, to side station 100.

      PASS: no problems on any of 4 approaches.
      """)

    saved = read_file("new.json")
    expect run_command("ridge --tables tables --suggest 25 --save new.json") == taken("new.json")
    expect read_file("new.json") == saved
    expect run_command("ridge --tables tables --suggest 25 --save ridge") == taken("ridge")
    expect read_file("ridge") == ridge_road_json
  })
}

test "a layout that needs no change is saved too" with scenarios {
  with_tool(() => {
    expect run_command("mended -t tables --suggest 50 --save new")
      == passed("{mended_report}\nSuggestion: change nothing.")
    expect json.decode_strict<Layout>(read_file("new") else "")
      == json.decode_strict<Layout>(mended_json)
  })
}

test "--save adds no cycle to a layout that had none" with scenarios {
  with_tool(() => {
    expect run_command("ridge -t tables --suggest 50 --save new").exit_code == 1
    expect read_file("new") is some(saved) and not saved.contains("cycle_seconds")
  })
}

test "with no suggestion nothing is saved, but a name that's taken is refused" with scenarios {
  var site = knoll_road()
  site.up.vph = each(400, 1500)
  agency = Tables { ..sample_tables(), side_road_inside: [] }
  with_tool(() => {
    expect run_on(site, agency, "--suggest 500 --save new") == run_on(site, agency, "--suggest 500")
    expect read_file("new") is none
    expect run_on(site, agency, "--suggest 500 --save ridge") == taken("ridge")
  })
}

test "--save is refused without --suggest" with scenarios {
  with_tool(() => {
    expect run_command("ridge -t tables --save new")
      == refused("--save needs --suggest (see --help)")
    expect read_file("new") is none
  })
}

test "a failed write exits with 3, and leaves no file" with scenarios {
  with_tool(() => {
    main_host().edit_disk(disk => disk.free_bytes = 100)
    expect run_command("ridge -t tables --suggest 50 --save new") == CommandResult {
      exit_code: 3,
      stdout: "{ridge_road_report}\n{ridge_road_suggestion}",
      stderr: "flagger: the suggestion wasn't saved: new: the disk is full\n",
    }

    expect read_file("new") is none
  })
}

test "of two runs that save under one name, one is refused and prints no report" with scenarios {
  with_tool(
    () => check_concurrent(
      "ridge -t tables --suggest 600 --save new",
      "mended -t tables --suggest 1000 --save new",
    )
  )
}
