// These tests run the real main on a simulated machine.
import server/scenarios { CommandResult, run_command }

// Runs a test's commands on a machine that starts with these files.
fn with_tool(scene: fn()) {
  scenarios.run(main, autostart: false, files: [("font", "chars a\n#\n"), ("bad", "#\n")], scene)
}

test "a font is read, or else the run says why not" with scenarios {
  with_tool(() => {
    expect run_command("font") == CommandResult { stdout: "1 character\n" }
    expect run_command("bad")
      == CommandResult { exit_code: 1, stderr: "bigfont: bad:1: expected `chars` before a grid\n" }
    expect run_command("x")
      == CommandResult { exit_code: 2, stderr: "bigfont: \"x\": no such file or folder\n" }
  })
}
