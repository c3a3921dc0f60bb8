// A byte program is a header, the instructions, and then the words that memory starts with.
import ./instruction { Instruction, Word, encoded_size }

const magic = "RUNA"
const header_size = 12
const word_size = 4

// The processor has 24 address lines.
pub const max_memory_size = 1 << 24
pub type MemorySize = Int where 0 <= it <= max_memory_size

// Memory starts with `words`, and the rest of it is zero. Code isn't in memory.
pub data Program { code: List<Instruction>, memory_size: MemorySize, words: List<Word> }
  where words.size <= memory_size

pub type Damage =
  | not_a_program
  | cut_short
  | too_much_memory
  | too_much_data
  | bad_instruction(position: Int)

Damage is Shown {
  fn text(self) -> LogLine {
    match self {
      :not_a_program => "it isn't a byte program"
      :cut_short => "it ends partway through its header, its code or a word"
      :too_much_memory => "it asks for more than {max_memory_size} words of memory"
      :too_much_data => "its data doesn't fit in its memory"
      :bad_instruction(position) => "instruction {position} isn't valid"
    }
  }
}

pub fn Program.encode(self) -> List<u8> {
  var bytes = copy magic.bytes
  bytes.put_le32(u32(@code.size))
  bytes.put_le32(u32(@memory_size))
  for each_instruction in @code { each_instruction.encode(edit bytes) }
  for word in @words { bytes.put_le32(word) }
  bytes
}

pub fn Program.decode(bytes: [u8]) -> Program {
  claim never panics

  if not bytes.starts_with(magic) { fail Damage.not_a_program }
  if bytes.size < header_size { fail Damage.cut_short }
  code_size = Int(bytes.load_le32(4))
  memory_size = MemorySize.of(bytes.load_le32(8)) else fail Damage.too_much_memory

  code_end = header_size + code_size * encoded_size
  if code_end > bytes.size or (bytes.size - code_end) % word_size != 0 { fail Damage.cut_short }
  word_count = (bytes.size - code_end) / word_size
  if word_count > memory_size { fail Damage.too_much_data }

  var code = List<Instruction>()
  for position in 0..code_size {
    decoded = Instruction.decode(bytes[header_size + position * encoded_size..])
      else fail Damage.bad_instruction(position)
    if decoded.writes_r0() { fail Damage.bad_instruction(position) }
    code.push(decoded)
  }

  words = List.filled_by(word_count, i => bytes.load_le32(code_end + i * word_size))
  Program { code, memory_size, words }
}
