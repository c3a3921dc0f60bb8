// A byte program is a header, the instructions, any marks, and then the words that memory starts
// with. The words come last, so that more can be appended.
import cursor
import ./instruction { Instruction, Word, encoded_size }
import ./mark { Mark, Work }

const plain_magic = "RUNA"
const marked_magic = "RUNM"
const header_size = 12
const word_size = 4

// The processor has 24 address lines.
pub const max_memory_size = 1 << 24
pub type MemorySize = Int where 0 <= it <= max_memory_size

// Memory starts with `words`, and the rest of it is zero. Code isn't in memory.
pub data Program {
  code: List<Instruction>,
  memory_size: MemorySize,
  words: List<Word>,
  marks: List<Mark> = [],  // In the code's order, with at most one on each instruction.
} where words.size <= memory_size

pub type Damage =
  | not_a_program
  | cut_short
  | too_much_memory
  | too_much_data
  | bad_instruction(position: Int)
  | marks_cut_short
  | bad_mark(index: Int)

Damage is Shown {
  fn text(self) -> LogLine {
    match self {
      :not_a_program => "it isn't a byte program"
      :cut_short => "it ends partway through its header, its code or a word"
      :too_much_memory => "it asks for more than {max_memory_size} words of memory"
      :too_much_data => "its data doesn't fit in its memory"
      :bad_instruction(position) => "instruction {position} isn't valid"
      :marks_cut_short => "it ends partway through its marks"
      :bad_mark(index) => "mark {index} isn't valid"
    }
  }
}

pub fn Program.encode(self) -> List<u8> {
  magic = if @marks.is_empty() { plain_magic } else { marked_magic }
  var bytes = copy magic.bytes
  bytes.put_le32(u32(@code.size))
  bytes.put_le32(u32(@memory_size))
  for each_instruction in @code { each_instruction.encode(edit bytes) }
  if not @marks.is_empty() { bytes.put_le32(u32(@marks.size)) }
  for each_mark in @marks { each_mark.encode(edit bytes) }
  for word in @words { bytes.put_le32(word) }
  bytes
}

pub fn Program.decode(bytes: [u8]) -> Program {
  claim never panics
  claim if succeeds {
    result.code.size <= u32.max_value() and result.marks.size <= u32.max_value()
  }

  claim if succeeds {
    every each_mark in result.marks { each_mark.position < result.code.size }
  }

  has_marks = bytes.starts_with(marked_magic)
  if not has_marks and not bytes.starts_with(plain_magic) { fail Damage.not_a_program }
  if bytes.size < header_size { fail Damage.cut_short }
  code_size = Int(bytes.load_le32(4))
  memory_size = MemorySize.of(bytes.load_le32(8)) else fail Damage.too_much_memory

  code_end = header_size + code_size * encoded_size
  if code_end > bytes.size { fail Damage.cut_short }
  var tail = cursor.new(bytes[code_end..]), marks = List<Mark>()
  if has_marks {
    marks = decode_marks(edit tail, code_size) catch cursor.Error(_) { fail Damage.marks_cut_short }
  }

  if tail.rest.size % word_size != 0 { fail Damage.cut_short }
  word_count = tail.rest.size / word_size
  if word_count > memory_size { fail Damage.too_much_data }

  var code = List<Instruction>()
  for position in 0..code_size {
    decoded = Instruction.decode(bytes[header_size + position * encoded_size..])
      else fail Damage.bad_instruction(position)
    if decoded.writes_r0() { fail Damage.bad_instruction(position) }
    code.push(decoded)
  }

  words = List.filled_by(word_count, i => tail.rest.load_le32(i * word_size))
  Program { code, memory_size, words, marks }
}

fn decode_marks(edit tail: cursor.Cursor, code_size: Int) -> List<Mark> {
  claim if succeeds { result.size <= u32.max_value() }
  claim if succeeds {
    every each_mark in result { each_mark.position < code_size }
  }

  count = tail.le32()
  if count == 0 { fail Damage.bad_mark(0) }

  var marks = List<Mark>(), first_free = 0
  for index in 0..Int(count) {
    position = Int(tail.le32())
    key = tail.le32()
    name_size = tail.le32()
    begins = Work.decode(tail.bytes(name_size), key) else fail Damage.bad_mark(index)
    if not (first_free <= position < code_size) { fail Damage.bad_mark(index) }
    marks.push(Mark { position, begins })
    first_free = position + 1
  }

  marks
}
