// Input that can't be checked gets a message and exit code 2, and no verdict.
import json
import server/scenarios { CommandResult, read_file, run_command, write_file }
import ../layout { SideRoad }
import ../main { refused, run_on, with_tool }
import ../samples {
  busy_road, mill_lane, planned, quiet_road, ridge_road_json, sample_tables, side_road,
}

test "input that can't be checked gets no verdict" with scenarios {
  with_tool(() => {
    expect run_command("ridge") == refused("--tables is needed (see --help)")
    expect run_command("lost -t tables") == refused("lost: no such file or folder")

    write_file("odd", ridge_road_json.replace("1950", "1950.5"))
    expect run_command("odd -t tables")
      == refused(`odd:11: "up.signs[0].at": must be a whole number`)

    write_file("odd", ridge_road_json.replace(`"mph": 25, "vph": 20`, `"mph": 30, "vph": 20`))
    expect run_command("odd -t tables") == refused("tables: side_road_inside has no row for 30 mph")
  })
}

test "a step has to be whole feet, from 10 to 1000" with scenarios {
  with_tool(() => {
    expect run_command("ridge -t tables --suggest {each(9, 1001, 0, -50)}")
      == refused("--suggest must be 10 to 1000 (see --help)")
    expect run_command("ridge -t tables --suggest {each("12.5", "far")}")
      == refused("--suggest has to be an integer (see --help)")
    expect run_command("ridge -t tables --suggest")
      == refused("--suggest needs a value after it: STEP (see --help)")
  })
}

fn stray_flagger(road: Str) -> CommandResult {
  refused("layout: only a side road inside the work zone can have a flagger, and {road} is outside")
}

test "a flagger outside the zone is refused by its road's name, with no line" with scenarios {
  quarry = SideRoad { ..quiet_road("Quarry Road", 4101), flagger: 20 }
  with_tool(() => {
    expect run_on(busy_road([mill_lane(20), quarry])) == stray_flagger("Quarry Road")
  })
}

// The main flaggers move past each junction, and past each other.
test "a refusal of the whole layout says what to mend, and blames no line" with scenarios {
  (up, down) = (each(3200, 3201, 3501, 3801), each(3800, 3799, 3499, 3199))
  roads = [3500, 3800, 3200].map(junction => {
    SideRoad { ..mill_lane(20), name: "Lane {junction}", junction }
  })

  moved = json.pretty(json.encode(busy_road([quiet_road("Unflagged", 100)] + roads)))
    .replace(`"flagger": 3000`, "\"flagger\": {up}")
    .replace(`"flagger": 4100`, "\"flagger\": {down}")
  with_tool(() => {
    write_file("layout", moved)
    answer = run_command("layout -t tables")
    if up >= down {
      expect answer == refused("layout: up.flagger has to be at a lower station than down.flagger")
    } else if roads.first_where(road => not (up <= road.junction <= down)) is some(first) {
      expect answer == stray_flagger(first.name)
    } else {
      expect answer.stderr == "" and answer.stdout.starts_with("Busy Road\n")
    }
  })
}

fn repeated_name(name: Str) -> CommandResult {
  refused("layout: each approach needs a name of its own, and {name} repeats an earlier one")
}

test "two side roads with one name are refused" with scenarios {
  farm = SideRoad { ..side_road(6000), name: "Farm Road", vph: 20 }
  mill = SideRoad { ..mill_lane(20), signs: [] }
  site = busy_road([mill, farm, SideRoad { ..mill, name: "Mill LANE ", flagger: none }])
  with_tool(() => {
    expect run_on(site, options: each("", "--suggest 50 --save new")) == repeated_name("Mill LANE ")
    expect read_file("new") is none
  })
}

test "directions count too, and the first name that repeats is given" with scenarios {
  (names, first) =
    each((["A", "a", "B", "B"], "a"), (["A", "B", "b", "a"], "b"), (["A", "B", "C", "a"], "a"))
  var site = busy_road([quiet_road(names[2], 100), quiet_road(names[3], 6000)])
  (site.up.name, site.down.name) = (names[0], names[1])
  with_tool(() => { expect run_on(site) == repeated_name(first) })
}

fn disallowed_cycle(longest: Int) -> CommandResult {
  refused(
    "layout: cycle_seconds must be 1 to {longest}, which is the tables' longest_cycle_seconds"
  )
}

test "a planned cycle has to be from 1 s to the tables' longest" with scenarios {
  site = planned(busy_road([]), each(601, 3601, 0, -240, Int.max_value(), Int.min_value()))
  with_tool(() => {
    expect run_on(site, options: each("", "--suggest 50 --save new")) == disallowed_cycle(600)
    expect read_file("new") is none
  })
}

test "that limit is the supplied one, and holds on an overloaded lane too" with scenarios {
  var agency = sample_tables()
  agency.queues.longest_cycle_seconds = each(100, 239)
  with_tool(() => {
    expect run_on(planned(busy_road([]), 240), agency)
      == disallowed_cycle(agency.queues.longest_cycle_seconds)
  })
}

test "a planned cycle has to be whole seconds" with scenarios {
  with_tool(() => {
    write_file("layout", json.encode(planned(busy_road([]), 240)).replace("240", "240.5"))
    expect run_command("layout --tables tables")
      == refused(`layout:1: "cycle_seconds": must be a whole number`)
  })
}

test "a speed between two of the main road's rows is never guessed at" with scenarios {
  var site = busy_road([])
  site.down.mph = 50
  with_tool(() => {
    expect run_on(site) == refused("agency: main_road has no row for 50 mph")
  })
}

test "an unknown warning sign is refused by name, even in an unused row" with scenarios {
  var agency = sample_tables()
  agency.side_road_inside[0].warning_sign = "BE PREPARED TO STOP"
  with_tool(() => {
    expect run_on(busy_road([]), agency) == refused(
      "agency: the side_road_inside row for 25 mph has the warning_sign BE PREPARED TO STOP, "
        + "which isn't one of its signs"
    )
  })
}
