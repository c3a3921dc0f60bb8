// These tests run the real main on a simulated machine.
import server/scenarios { CommandResult, run_command, start_command }

// `load r1, [0]` and `halt r1`, with 42 in the only word of memory.
const answer: List<u8> = concat([
  "RUNA",
  [2, 0, 0, 0, 1, 0, 0, 0],
  [1, 1, 0, 0, 0, 0, 0, 0],
  [0, 1, 0, 0, 0, 0, 0, 0],
  [42, 0, 0, 0],
])

fn with_tool(scene: fn()) {
  scenarios.run(main, autostart: false, files: [("answer", answer), ("notes", "hello")], scene)
}

fn refusal(exit_code: u8, message: Str) -> CommandResult {
  CommandResult { exit_code, stderr: "runahead: {message}\n" }
}

test "a byte program's answer is printed" with scenarios {
  with_tool(() => {
    expect run_command("run answer --max-steps 2") == CommandResult { stdout: "Answer: 42\n" }
    expect run_command("run answer --max-steps 1")
      == refusal(1, "the program didn't halt within --max-steps")
  })
}

test "a file that can't be run is refused" with scenarios {
  with_tool(() => {
    expect run_command("run x") == refusal(2, `"x": no such file or folder`)
    expect run_command("run notes") == refusal(2, "notes: it isn't a byte program")
  })
}

test "lost output is reported" with scenarios {
  with_tool(() => {
    process = start_command("run answer --max-steps 2")
    process.close_output()
    expect process.wait_for_exit(1m) == 3
  })
}
