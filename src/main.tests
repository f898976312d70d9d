// These tests run the real main on a simulated machine.
import server/scenarios { CommandResult, run_command }

fn with_tool(scene: fn()) {
  scenarios.run(main, autostart: false, files: [("empty.trace", "")], scene)
}

fn refusal(message: Str) -> CommandResult {
  CommandResult { exit_code: 2, stderr: "heap-detective: {message}\n" }
}

test "a mistake in the trace is refused with its line number" with scenarios {
  with_tool(() => {
    expect run_command("", input: "gc\n\n# a note\nfree 1\n")
      == refusal("line 4: expected type, new, set, root or gc")
  })
}

test "the command line" with scenarios {
  with_tool(() => {
    expect run_command("empty.trace").exit_code == 0
    expect run_command("x") == refusal("\"x\": no such file or folder")
    expect run_command("--help").stdout.contains("usage")
  })
}
