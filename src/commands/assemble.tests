// Tests what `assemble` writes, and how it refuses a source.
import server/scenarios {
  CommandResult, check_all_or_nothing, read_file, read_file_bytes, run_command, write_file,
}
import /src/main { answer, refusal, source, with_tool }

test "assembly text becomes a byte program" with scenarios {
  with_tool(() => {
    expect run_command("assemble source -o made") == CommandResult {}
    expect read_file_bytes("made") == answer
  })
}

test "a refused source leaves the output as it was" with scenarios {
  with_tool(() => {
    expect run_command("assemble notes -o answer")
      == refusal(2, "notes:1: there is no such operation")
    expect read_file_bytes("answer") == answer
  })
}

test "a source is never overwritten, however its name is spelled" with scenarios {
  out = each("source", "./source")
  with_tool(() => {
    expect run_command("assemble source -o {out}") == refusal(2, "--out would overwrite the source")
    expect read_file("source") == source
  })
}

test "a mistake is reported with its file and line, and nothing is written" with scenarios {
  to_data = "a label in this target names data, and not an instruction"
  has_cr = "this line has a CR in the middle, but lines end with LF or CR LF"
  (text, line_number, message) = each(
    (
      ".memory 16\n.lookup term, r1\n; No instruction comes between the marks.\n.done\nhalt r0\n",
      4,
      "the next instruction already has a mark",
    ),
    (".lookup term, r1\nhalt r0\n.done\n", 3, "there is no instruction below this mark"),
    (
      ".lookup term, r1\nset r1, 1\n.lookup title\nhalt r1\n",
      3,
      "this has the wrong number of operands",
    ),
    (
      ".memory 16\n.words 1, 2\nset r1, 7\njump done\nset r1, 99\ndone:\ntable: .words 5\nhalt r1\n",
      4,
      to_data,
    ),
    (
      ".memory 16\ntable: .words 5\nload r1, [table]\nadd r1, r1, 1\nblt r1, r0, table + 1\nhalt r1\n",
      5,
      to_data,
    ),
    (".memory 16\nset r1, 40 ; start\radd r1, r1, 2\nhalt r1\n", 2, has_cr),
    ("; Only CRs end these lines.\rset r1, 42\rhalt r1\r", 1, has_cr),
    (
      ".memory 16\nstore r0, [0]\nload r0, [0]\nhalt r0\n",
      3,
      "r0 is always zero, and can't be written",
    ),
  )

  with_tool(() => {
    write_file("index.asm", text)
    for out in ["answer", "new"] {
      expect run_command("assemble index.asm -o {out}")
        == refusal(2, "index.asm:{line_number}: {message}")
    }

    expect read_file_bytes("answer") == answer and read_file_bytes("new") is none
  })
}

test "a crash never leaves part of a byte program" with scenarios {
  with_tool(() => check_all_or_nothing("assemble source -o notes"))
}
