fn ending_of(code: List<Instruction>, max_steps: Int = 100) -> Ending {
  plain_run(Machine.new(Program { code, memory_size: 4, words: [10, 20, 30] }), code, max_steps).0
}

// Adds up memory's four words, and passes the total through the last one.
const sum: List<Instruction> = [
  Instruction { operation: :add, subject: 1, constant: 4 },
  Instruction { operation: :sub, subject: 1, left: 1, constant: 1 },
  Instruction { operation: :load, subject: 2, left: 1 },
  Instruction { operation: :add, subject: 3, left: 3, right: 2 },
  Instruction { operation: :bne, left: 1, constant: 1 },
  Instruction { operation: :store, subject: 3, constant: 3 },
  Instruction { operation: :load, subject: 4, constant: 3 },
  Instruction { operation: :halt, subject: 4 },
]

test "a loop adds up memory, if it's given enough steps" {
  expect ending_of(sum, 20) == :halted(60)
  expect ending_of(sum, 19) == :out_of_steps
}

test "an address outside memory ends the program" {
  access = Instruction { operation: each(:load, :store), subject: 1, constant: 4 }
  expect ending_of([access]) == :bad_address(0, 4)
}

test "leaving the code ends the program" {
  expect ending_of([]) == :no_instruction(0)
  expect ending_of([Instruction { operation: :beq, constant: 9 }]) == :no_instruction(9)
}
