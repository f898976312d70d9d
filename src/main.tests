// These tests run the real main on a simulated machine.
import server/scenarios { CommandResult, run_command }

fn with_tool(scene: fn()) {
  scenarios.run(main, autostart: false, files: [("empty.trace", "")], scene)
}

fn refusal(message: Str) -> CommandResult {
  CommandResult { exit_code: 2, stderr: "heap-detective: {message}\n" }
}

test "a mistake in the trace is refused with its line number" with scenarios {
  with_tool(() => {
    expect run_command("", input: "gc\n\n# a note\nfree 1\n")
      == refusal("line 4: expected type, new, set, root or gc")
    expect run_command("", input: "new 1 A 8") == refusal("line 1: type A hasn't been declared")
    expect run_command("", input: "type A\nnew 1 A 8\ngc\nroot a 1")
      == refusal("line 4: object 1 was never allocated, or has been collected")
  })
}

test "the command line" with scenarios {
  with_tool(() => {
    expect run_command("empty.trace").exit_code == 0
    expect run_command("x") == refusal("\"x\": no such file or folder")
    expect run_command("--help").stdout.contains("usage")
  })
}

const small_trace = """
  type List items[]
  type Item
  new 1 List 100
  root list 1
  new 2 Item 20
  new 3 Item 30
  new 4 Item 40
  set 1 items[0] 2
  set 1 items[1] 3
  root current 3
  gc
  root list null
  root current null
  gc
  """

test "--summaries prints each collection's graph" with scenarios {
  with_tool(() => {
    expect run_command("--summaries -", input: small_trace).stdout == """
      Collection 1: 150 live bytes
        List: 100
          <- root list: 100 in 1 object
        Item: 50
          <- List.items[]: 20 in 1 object
          <- root current: 30 in 1 object
      Collection 2: 0 live bytes

      """
  })
}
