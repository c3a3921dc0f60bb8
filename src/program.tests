// One instruction, `halt r3`, and a memory of two words that starts with 7.
const sample: List<u8> =
  concat(["RUNA", [1, 0, 0, 0, 2, 0, 0, 0], [0, 3, 0, 0, 0, 0, 0, 0], [7, 0, 0, 0]])

// The same with `halt r3` twice, which are marked `.lookup isbn_13, r7` and `.done`.
const marked: List<u8> = concat([
  "RUNM",
  [2, 0, 0, 0, 2, 0, 0, 0],
  [0, 3, 0, 0, 0, 0, 0, 0],
  [0, 3, 0, 0, 0, 0, 0, 0],
  [2, 0, 0, 0],
  [0, 0, 0, 0, 7, 0, 0, 0, 7, 0, 0, 0],
  "isbn_13",
  [1, 0, 0, 0, 0, 0, 0, 0, 0, 0, 0, 0],
  [7, 0, 0, 0],
])

fn with_byte(at: Int, byte: u8, original: [u8] = sample) -> List<u8> {
  var bytes = copy original
  bytes[at] = byte
  bytes
}

test "a program has its code, its memory's size and its first words" {
  expect Program.decode(sample)
    == Program { code: [Instruction { operation: :halt, subject: 3 }], memory_size: 2, words: [7] }
}

test "each kind of damage is named" {
  expect Program.decode("") fails :not_a_program
  expect Program.decode(sample[..each(4, 11, 19, 23)]) fails :cut_short
  expect Program.decode(with_byte(7, 255)) fails :cut_short
  expect Program.decode(with_byte(11, 1)) fails :too_much_memory
  expect Program.decode(with_byte(8, 0)) fails :too_much_data
  expect Program.decode(with_byte(12, 99)) fails :bad_instruction(0)
}

test "a program may not write to r0" {
  var bytes = with_byte(13, 0)
  expect Program.decode(bytes) succeeds
  bytes[12] = each(1, 3)
  expect Program.decode(bytes) fails :bad_instruction(0)
}

test "marks come between the code and the words" {
  halt = Instruction { operation: :halt, subject: 3 }
  marks: List<Mark> = [
    Mark { position: 0, begins: :lookup("isbn_13", 7) },
    Mark { position: 1, begins: :outside },
  ]
  expected = Program { code: [halt, halt], memory_size: 2, words: [7], marks }
  expect Program.decode(marked) == expected and expected.encode() == marked
}

test "words can be appended to a program that has marks" {
  expect Program.decode(marked + [9, 0, 0, 0]).words == [7, 9]
  expect Program.decode(marked + [9, 0, 0, 0, 9, 0, 0, 0]) fails :too_much_data
}

test "a program that ends among its marks is refused" {
  expect Program.decode(marked[..each(28..63)]) fails :marks_cut_short
  expect Program.decode(with_byte(each(28, 31, 43), 255, marked)) fails :marks_cut_short
  expect Program.decode(marked[..each(27, 64)]) fails :cut_short
}

fn damage_in_marks(at: Int, byte: u8) -> Damage? {
  _ = Program.decode(with_byte(at, byte, marked)) catch damage { return damage }
  none
}

test damage_in_marks {
  28, 0    => :bad_mark(0)  // There are no marks.
  32, 2    => :bad_mark(0)  // It's past the code.
  36, 16   => :bad_mark(0)  // There's no such register.
  44, '1'  => :bad_mark(0)
  45, '\n' => :bad_mark(0)
  45, 255  => :bad_mark(0)
  51, 0    => :bad_mark(1)  // Both are on one instruction.
  55, 1    => :bad_mark(1)  // A `.done` has a key.
}

test "a program reads back as it was written" (original: Program) {
  code = original.code.filter(each_one => not each_one.writes_r0())
  var marks = original.marks.filter(each_one => each_one.position < code.size)
  marks.sort_by(each_one => each_one.position)
  marks.dedup_by(each_one => each_one.position)
  valid = Program { ..original, code, marks }
  expect Program.decode(valid.encode()) == valid
}
