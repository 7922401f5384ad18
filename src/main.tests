// Runs the real main on a simulated machine. The tests that do so are in end_to_end/, by topic.
import server/scenarios { CommandResult, run_command, write_file }
import ./samples { mended_json, ridge_road_json, sample_tables, tables_json }

pub fn with_tool(scene: fn()) {
  files: List<(Str, [u8])> = [
    ("ridge", ridge_road_json),
    ("mended", mended_json),
    ("tables", tables_json),
  ]
  scenarios.run(main, autostart: false, files: files, scene)
}

pub fn run_on(site: Layout, agency: Tables = sample_tables(), options: Str = "") -> CommandResult {
  write_file("layout", json.encode(site))
  write_file("agency", json.encode(agency))
  run_command("layout --tables agency {options}")
}

// A golden file has the report's last line end, and a string in a test doesn't.
fn with_line_end(report: Str) -> Text { report.trim_suffix("\n") + "\n" }

pub fn passed(report: Str) -> CommandResult { CommandResult { stdout: with_line_end(report) } }

pub fn failed(report: Str) -> CommandResult {
  CommandResult { exit_code: 1, stdout: with_line_end(report) }
}

pub fn refused(message: Str) -> CommandResult {
  CommandResult { exit_code: 2, stderr: "flagger: {message}\n" }
}
