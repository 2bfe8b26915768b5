// These tests run the real main on a simulated machine.
import server/scenarios { CommandResult, run_command, write_file }

const islands: [u8] = embed "../examples/islands.json"

fn with_tool(scene: fn()) {
  scenarios.run(main, autostart: false, () => {
    write_file("islands.json", islands)
    scene()
  })
}

fn refusal(message: Str) -> CommandResult {
  CommandResult { exit_code: 2, stderr: "lanepack: {message}\n" }
}

// Runs the command on the example, with one piece of its text replaced.
fn run_edited(before: Str, after: Str) -> CommandResult {
  write_file("edited.json", islands.replace(before, after))
  run_command("edited.json")
}

test "the example is read" with scenarios {
  with_tool(() => {
    expect run_command("islands.json") == CommandResult { stdout: "9 vehicles booked\n" }
  })
}

test "a sailing that can't be used is refused, with the place and the reason" with scenarios {
  with_tool(() => {
    expect run_command("missing.json") == refusal("missing.json: no such file or folder")
    expect run_edited("6500", "0")
      == refusal(`edited.json: "vehicles[0].length_mm": must be 1 to 2147483647`)
    expect run_edited("gap_mm", "gap") == refusal(
      "edited.json: line 4: the name at column 3 isn't allowed here. Did you mean gap_mm?"
    )
    expect run_edited(`"coach"`, `"crane"`) == refusal("edited.json: two vehicles are named crane")
  })
}
