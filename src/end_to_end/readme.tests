// README.md's example runs as it's shown there.
import server/scenarios { run_command, write_file }
import ../main { failed, with_tool }

const readme: Str = embed "../../README.md"
const hill_road_json: Str = embed "../../examples/hill-road.json"

// What's in the fenced block that begins with this text.
fn shown(start: Str) -> Text {
  (_, some(rest)) = readme.cut_text("```\n{start}") else panic("README.md has that block")
  start + rest.cut_text("```").0
}

test "the README shows the example layout, its report and its suggestion" with scenarios {
  expect readme.contains("```json\n{hill_road_json}```")
  (report, suggestion) = (shown("Hill Road"), shown("Suggestion:"))
  with_tool(() => {
    write_file("hill", hill_road_json)
    expect run_command("hill --tables tables") == failed(report)
    expect run_command("hill --tables tables --suggest 50 --save new")
      == failed("{report}\n{suggestion}")
    expect run_command("new --tables tables").exit_code == 0
  })
}
