// These tests run the real main on a simulated machine.
import server/scenarios { CommandResult, run_command, write_file }
import ./samples { ridge_road_json, tables_json }

const mended_json: Str = embed "../examples/ridge-road-mended.json"
const ridge_road_report: Str = embed "../test/golden/ridge-road.txt"
const mended_report: Str = embed "../test/golden/ridge-road-mended.txt"

fn with_tool(scene: fn()) {
  files: List<(Str, [u8])> = [
    ("ridge", ridge_road_json),
    ("mended", mended_json),
    ("tables", tables_json),
  ]
  scenarios.run(main, autostart: false, files: files, scene)
}

fn refused(message: Str) -> CommandResult {
  CommandResult { exit_code: 2, stderr: "flagger: {message}\n" }
}

test "a layout fails with 1, and passes with 0 once it's mended" with scenarios {
  with_tool(() => {
    expect run_command("ridge -t tables")
      == CommandResult { exit_code: 1, stdout: ridge_road_report }
    expect run_command("mended --tables tables") == CommandResult { stdout: mended_report }
  })
}

test "input that can't be checked gets no verdict" with scenarios {
  with_tool(() => {
    expect run_command("ridge") == refused("--tables is needed (see --help)")
    expect run_command("lost -t tables") == refused("lost: no such file or folder")

    write_file("odd", ridge_road_json.replace("1950", "1950.5"))
    expect run_command("odd -t tables")
      == refused(`odd:11: "up.signs[0].at": must be a whole number`)

    write_file("odd", ridge_road_json.replace(`"mph": 25, "vph": 20`, `"mph": 30, "vph": 20`))
    expect run_command("odd -t tables") == refused("tables: side_road_inside has no row for 30 mph")
  })
}
