test "a source with every part of the syntax" {
  source = """
    ; A comment, with = and : in it.
    size = 0x10
    last = size + -1
    .memory size
    .words 7, -1, done

    again: set r1, last  ; Another.
    \tload\tr2, [r1 + 2 + r3]
      store r2, [5]
      mul r4, r2, r15 + 1
      blt r4, r2, again
      jump done
    done:
      halt r4
    """

  expect assemble(source) == Program {
    code: [
      Instruction { operation: :add, subject: 1, constant: 15 },
      Instruction { operation: :load, subject: 2, left: 1, right: 3, constant: 2 },
      Instruction { operation: :store, subject: 2, constant: 5 },
      Instruction { operation: :mul, subject: 4, left: 2, right: 15, constant: 1 },
      Instruction { operation: :blt, left: 4, right: 2, constant: 0 },
      Instruction { operation: :beq, constant: 6 },
      Instruction { operation: :halt, subject: 4 },
    ],
    memory_size: 16,
    words: [7, 0xffff_ffff, 6],
  }
}

// Returns the line that's refused and why, or none if the source is accepted.
pub fn mistake_in(source: Str) -> (Int, Problem)? {
  _ = assemble(source) catch mistake { return (mistake.line_number, mistake.problem) }
  none
}

test mistake_in {
  "\n\nfly r1"                                => (3, :unknown_operation)
  "halt"                                      => (1, :operand_count)
  "add r1, r2"                                => (1, :operand_count)
  ".memory"                                   => (1, :operand_count)
  "set r1"                                    => (1, :operand_count)
  "jump"                                      => (1, :operand_count)
  "load r1"                                   => (1, :operand_count)
  "beq r1, 0"                                 => (1, :operand_count)
  ": halt r1"                                 => (1, :bad_name)
  ".words 1"                                  => (1, :too_much_data)
  "halt r16"                                  => (1, :not_a_register)
  "add r1, 5, r2"                             => (1, :not_a_register)
  "jump nowhere"                              => (1, :not_a_constant)
  "set r1, 4294967295\nset r1, 4294967296"    => (2, :not_a_constant)
  "set r1, -2147483648\nset r1, -2147483649"  => (2, :not_a_constant)
  "load r1, r2"                               => (1, :not_an_address)
  "load r1, [r1 + r2 + r3]"                   => (1, :extra_register)
  "jump r1"                                   => (1, :extra_register)
  "store r0, [0]\nload r0, [0]"               => (2, :writes_r0)
  "r3: halt r1"                               => (1, :bad_name)
  "2nd = 2"                                   => (1, :bad_name)
  "a = 1\na: halt r1"                         => (2, :repeated_name)
  ".memory 16777217"                          => (1, :bad_memory_size)
  ".memory 16777216\n.memory 1"               => (2, :bad_memory_size)
  ".memory 2\n.words 1, 2\n.words 3"          => (3, :too_much_data)
  "a = b\nb: .words"                          => (1, :not_a_constant)
  "a: .words 1\n.memory 1"                    => (1, :too_much_data)
  "a:\na: .words"                             => (2, :repeated_name)
  "2nd:\na = b\n.words"                       => (1, :bad_name)
  "fly r1\n2nd: .words"                       => (2, :bad_name)

  // Targets of branches.
  "halt r0\nbne r0, r0, end\nend: .words"     => (2, :branch_to_data)
  "a: .done\n.words\njump a"                  => (3, :branch_to_data)
  "a: .words\njump a + nowhere"               => (2, :not_a_constant)
  "a: .words\nb = a\njump b + 1"              => none
  "jump end\n.words\nend:"                    => none

  // Marks.
  ".lookup\nhalt r0"                          => (1, :operand_count)
  ".lookup a r1\nhalt r0"                     => (1, :operand_count)
  ".lookup a, r1, r2\nhalt r0"                => (1, :operand_count)
  ".done a\nhalt r0"                          => (1, :operand_count)
  ".lookup , r1\nhalt r0"                     => (1, :bad_name)
  ".lookup 2nd, r1\nhalt r0"                  => (1, :bad_name)
  ".lookup r2, r1\nhalt r0"                   => (1, :bad_name)
  ".lookup (outside), r1\nhalt r0"            => (1, :bad_name)
  ".lookup a:b, r1\nhalt r0"                  => (1, :bad_name)
  ".lookup a, 5\nhalt r0"                     => (1, :not_a_register)
  ".lookup a, r16\nhalt r0"                   => (1, :not_a_register)
  ".lookup a, r1\njump a"                     => (2, :not_a_constant)
  ".done\n.words\nx: .done\nhalt r0"          => (3, :second_mark)
  "halt r0\n.lookup a, r1\n.words\n; halt r0" => (2, :nothing_to_mark)
  ".done\n.done"                              => (1, :nothing_to_mark)
}

test "a mark is on the next instruction, and changes nothing else" {
  source = """
    title = 1
    .memory 4
    first: .lookup title, r7  ; The label names the data, and the mark passes over it.
    .words 9, second
    set r1, first
    set r1, title
    second:
    .done
    .words 5
    halt r1
    \t.lookup\ttitle ,r0
    halt r2
    """

  marks: List<Mark> = [
    Mark { position: 0, begins: :lookup("title", 7) },
    Mark { position: 2, begins: :outside },
    Mark { position: 3, begins: :lookup("title", 0) },
  ]

  plain = assemble(".memory 4\n.words 9, 2, 5\nset r1, 0\nset r1, 1\nhalt r1\nhalt r2")
  expect assemble(source) == Program { ..plain, marks }
}

// People keep byte programs, so these bytes must never change. Reading back what was written
// wouldn't notice if two opcodes or two fields were swapped.
fn bytes_of(statement: Str) -> List<u8> { copy assemble(statement).encode()[12..] }

test bytes_of {
  "halt r1"                      => [0, 1, 0, 0, 0, 0, 0, 0]
  "load r1, [r2 + r3 + 0x40506]" => [1, 1, 2, 3, 6, 5, 4, 0]
  "load r1, [4 + r2]"            => [1, 1, 2, 0, 4, 0, 0, 0]
  "store r1, [r2 + r3 + 4]"      => [2, 1, 2, 3, 4, 0, 0, 0]
  "add r1, r2, r3 + 4"           => [3, 1, 2, 3, 4, 0, 0, 0]
  "sub r1, r2, r3"               => [4, 1, 2, 3, 0, 0, 0, 0]
  "mul r1, r2, -4"               => [5, 1, 2, 0, 252, 255, 255, 255]
  "band r1, r2, r3"              => [6, 1, 2, 3, 0, 0, 0, 0]
  "bor r1, r2, r3"               => [7, 1, 2, 3, 0, 0, 0, 0]
  "bxor r1, r2, r3"              => [8, 1, 2, 3, 0, 0, 0, 0]
  "shl r1, r2, r3"               => [9, 1, 2, 3, 0, 0, 0, 0]
  "shr r1, r2, r3"               => [10, 1, 2, 3, 0, 0, 0, 0]
  "less r13, r14, r15"           => [11, 13, 14, 15, 0, 0, 0, 0]
  "beq r2, r3, 4"                => [12, 0, 2, 3, 4, 0, 0, 0]
  "bne r2, r3, 4"                => [13, 0, 2, 3, 4, 0, 0, 0]
  "blt r2, r3, 4"                => [14, 0, 2, 3, 4, 0, 0, 0]
  "bge r2, r3, end\nend:"        => [15, 0, 2, 3, 1, 0, 0, 0]
  "set r1, 4"                    => [3, 1, 0, 0, 4, 0, 0, 0]
  "jump 4"                       => [12, 0, 0, 0, 4, 0, 0, 0]
  ".memory 9\n.words 258, 0"     => [2, 1, 0, 0, 0, 0, 0, 0]
}
