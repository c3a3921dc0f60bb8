// Tests the options, messages and exit codes of `run`.
import server/scenarios { CommandResult, run_command, start_command }
import /src/main { line_of, refusal, report_for, run_source, source, with_tool }

const postings: [u8] = embed "../../examples/postings.asm"

test "a byte program's answer and its timing are printed" with scenarios {
  stdout = """
    Answer: 42

    Instructions               2
    Cycles, running ahead  1,002
    Cycles, only waiting   1,002
    Running ahead is 1.00 times as fast.

    Useful early requests            0
    Wasted early requests            0
    Impossible early requests        0
    Excursions                       1
      ended by a full scratch store  0
      branches guessed               0
    Misses during a pause            0

    at  load     runs  misses  waited  excursions  paused  useful  wasted  impossible  needs
     0  r1, [0]     1       1   1,000           1       0       0       0           0

    """

  with_tool(() => {
    expect run_command("run answer --max-steps 2 --latency 1000") == CommandResult { stdout }
  })
}

test "a program that doesn't halt has a report and no answer" with scenarios {
  with_tool(() => {
    result = run_command("run answer --max-steps 1")
    expect result.exit_code == 1 and result.stdout.starts_with("Answer: none\n\nInstructions")
    expect result.stderr == "runahead: the program didn't halt within --max-steps\n"
  })
}

test "a fault is explained" with scenarios {
  (text, reason) = each(
    ("set r1, 7\nload r2, [r1]", "instruction 1 used address 7, which is outside memory"),
    ("", "there is no instruction 0"),
  )

  with_tool(() => {
    result = run_source(text, "--max-steps 9")
    expect result.exit_code == 1 and result.stderr == "runahead: {reason}\n"
  })
}

test "a setting that's out of range is refused" with scenarios {
  option = each(
    "--latency 0",
    "--cache-lines 2",
    "--cache-lines 12",
    "--scratch-words 65",
    "--patience 0",
    "--pause -1",
    "--max-steps -1",
  )
  with_tool(() => {
    result = run_command("run answer {option}")
    expect result.exit_code == 2 and result.stderr.contains(option.cut(' ').0)
  })
}

test "a file that can't be run is refused" with scenarios {
  with_tool(() => {
    expect run_command("run x") == refusal(2, `"x": no such file or folder`)
    expect run_command("run notes") == refusal(2, "notes: it isn't a byte program")
    expect run_command("run source") == refusal(2, "source: it isn't a byte program")
  })
}

test "lost output is reported" with scenarios {
  with_tool(() => {
    process = start_command("run answer --max-steps 2")
    process.close_output()
    expect process.wait_for_exit(1m) == 3
  })
}

test "the cache and the scratch store have the sizes that are asked for" with scenarios {
  stores = ".memory 99\nload r1, [0]\nstore r1, [1]\nhalt r1"
  with_tool(() => {
    expect line_of(report_for(stores, "--scratch-words 0"), "  ended by a full scratch store")
      == "1"
    expect line_of(report_for(stores, "--scratch-words 1"), "  ended by a full scratch store")
      == "0"
    expect line_of(report_for(postings, "--cache-lines 4"), "Wasted early requests") != "0"
  })
}
