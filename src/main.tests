// These tests run the real main on a simulated machine.
import server/scenarios { CommandResult, run_command }

with scenarios

fn with_tool(scene: fn()) {
  scenarios.run(main, autostart: false, files: [("corner", "C..\n.##\n")], scene)
}

test "it lists the slots" {
  with_tool(() => {
    expect run_command("corner") == CommandResult { stdout: "1 across C..\n1 down C.\n" }
  })
}

test "a grid that can't be read is refused" {
  with_tool(() => {
    expect run_command("x")
      == CommandResult { exit_code: 2, stderr: "crossfill: \"x\": no such file or folder\n" }
    expect run_command("", input: "..\n.")
      == CommandResult { exit_code: 2, stderr: "crossfill: row 2 isn't as long as the first row\n" }
  })
}
