fn act(operation: Operation, left: Word, right: Word, constant: Word) -> Action {
  Instruction { operation, constant }.action(left, right)
}

test act {
  :add, 0xffff_ffff, 1, 2     => :write(2)
  :sub, 1, 2, 1               => :write(0xffff_fffe)
  :mul, 0x8000_0001, 1, 1     => :write(2)
  :band, 0b1100, 0, 0b1010    => :write(0b1000)
  :bor, 0b1100, 0, 0b1010     => :write(0b1110)
  :bxor, 0b1100, 0, 0b1010    => :write(0b0110)
  :shl, 0x8000_0001, 0, 33    => :write(2)
  :shr, 0x8000_0000, 31, 0    => :write(1)
  :less, 4, 2, 3              => :write(1)
  :less, 5, 2, 3              => :write(0)
  :load, 100, 20, 3           => :load(123)
  :store, 100, 0, 0xffff_ffff => :store(99)
  :beq, 5, 5, 9               => :branch(true)
  :bne, 5, 5, 9               => :branch(false)
  :blt, 5, 5, 9               => :branch(false)
  :blt, 5, 0xffff_ffff, 9     => :branch(true)
  :bge, 5, 5, 9               => :branch(true)
  :bge, 4, 5, 9               => :branch(false)
  :halt, 1, 2, 3              => :halt
}

test "an instruction reads back as it was written" (instruction: Instruction) {
  var bytes = List<u8>()
  instruction.encode(edit bytes)
  expect bytes.size == encoded_size
  expect Instruction.decode(bytes) == instruction
}

test "the bytes are the opcode, three registers and a little-endian constant" {
  expect Instruction.decode([1, 2, 3, 4, 5, 1, 0, 0])
    == Instruction { operation: :load, subject: 2, left: 3, right: 4, constant: 261 }
  expect Instruction.decode([16, 0, 0, 0, 0, 0, 0, 0]) is none
  expect Instruction.decode([1, 1, 16, 0, 0, 0, 0, 0]) is none
}
