// One instruction, `halt r3`, and a memory of two words that starts with 7.
const sample: List<u8> =
  concat(["RUNA", [1, 0, 0, 0, 2, 0, 0, 0], [0, 3, 0, 0, 0, 0, 0, 0], [7, 0, 0, 0]])

fn with_byte(at: Int, byte: u8) -> List<u8> {
  var bytes = copy sample
  bytes[at] = byte
  bytes
}

test "a program has its code, its memory's size and its first words" {
  expect Program.decode(sample)
    == Program { code: [Instruction { operation: :halt, subject: 3 }], memory_size: 2, words: [7] }
}

test "each kind of damage is named" {
  expect Program.decode("") fails :not_a_program
  expect Program.decode(sample[..each(4, 11, 19, 23)]) fails :cut_short
  expect Program.decode(with_byte(7, 255)) fails :cut_short
  expect Program.decode(with_byte(11, 1)) fails :too_much_memory
  expect Program.decode(with_byte(8, 0)) fails :too_much_data
  expect Program.decode(with_byte(12, 99)) fails :bad_instruction(0)
}

test "a program may not write to r0" {
  var bytes = with_byte(13, 0)
  expect Program.decode(bytes) succeeds
  bytes[12] = each(1, 3)
  expect Program.decode(bytes) fails :bad_instruction(0)
}

test "a program reads back as it was written" (original: Program) {
  valid = Program { ..original, code: original.code.filter(each_one => not each_one.writes_r0()) }
  expect Program.decode(valid.encode()) == valid
}
