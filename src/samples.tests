// Random programs that mostly keep running, miss often, and reuse a few addresses.
import random { Rng }
import ./instruction { Instruction, Operation, Register, Word }
import ./mark { Mark, Work }
import ./processor { Settings }
import ./program { Program }
import ./throttle { Policy }

const memory_size = 1024

pub fn any_settings(edit rng: Rng) -> Settings {
  Settings {
    latency: 1 + rng.below(40),
    cache_lines: 4 << rng.below(4),
    scratch_words: rng.below(5),
    policy: Policy { patience: 1 + rng.below(3), pause: rng.below(5) },
  }
}

pub fn any_program(edit rng: Rng) -> Program {
  var code = List<Instruction>()
  size = 2 + rng.below(20)
  while code.size < size { add_piece(edit code, edit rng, size) }

  // The loop moves r1 on, so that each pass has new addresses.
  code.push(Instruction { operation: :add, subject: 1, left: 1, constant: Word(rng.below(99)) })
  code.push(Instruction { operation: :beq })

  var words = List<Word>()
  for _ in 0..memory_size { words.push(Word(rng.below(memory_size / 2))) }
  Program { code, memory_size, words }
}

// Its words are small, and it often branches on them, so that it matters what's guessed. Some of
// its loads first run late, and some are at addresses that it has loaded or stored to.
pub fn any_branching_program(edit rng: Rng) -> Program {
  var code = List<Instruction>()
  size = 6 + rng.below(20)
  while code.size < size {
    (subject, left) = (Register(2 + rng.below(4)), Register(2 + rng.below(4)))
    right = Register(rng.below(6))
    place = Instruction { operation: :load, subject, constant: Word(16 * rng.below(2)) }
    ahead = Word(min(code.size + 2 + rng.below(4), size))
    code.push(match rng.below(12) {
      0..=3 => Instruction { ..place, left: 1, constant: Word(rng.below(500)) }
      4 => place
      5 => Instruction { ..place, operation: :store }
      6 => Instruction { ..place, operation: [Operation.load, :store][rng.below(2)], left }
      7 => Instruction { operation: [Operation.bxor, :less][rng.below(2)], subject, left, right }
      else => Instruction {
        operation: Operation.all[12 + rng.below(4)],
        left,
        right,
        constant: ahead,
      }
    })
  }

  code.push(Instruction {
    operation: :add,
    subject: 1,
    left: 1,
    constant: Word(16 + rng.below(99)),
  })

  code.push(Instruction { operation: :band, subject: 1, left: 1, constant: 511 })
  code.push(Instruction { operation: :beq })

  var words = List<Word>()
  for _ in 0..memory_size { words.push(Word(rng.below(3))) }
  Program { code, memory_size, words }
}

// From none to every instruction is marked, with a few kinds that share their marks.
pub fn any_marks(edit rng: Rng, code_size: Int) -> List<Mark> {
  var marks = List<Mark>()
  density = [0, 1, 2, 4, 10][rng.below(5)]
  for position in 0..code_size {
    if rng.below(10) >= density { continue }
    kind = rng.below(4)
    begins: Work = if kind == 0 { :outside } else { :lookup("kind{kind}", Register(rng.below(7))) }
    marks.push(Mark { position, begins })
  }

  marks
}

fn add_piece(edit code: List<Instruction>, edit rng: Rng, size: Int) {
  operation: Operation = match rng.below(10) {
    0..=2 => :load
    3 => :store
    else => Operation.all[rng.below(Operation.all.size)]
  }

  var piece = Instruction {
    operation,
    subject: Register(2 + rng.below(4)),
    left: Register(rng.below(6)),
    right: Register(rng.below(6) * rng.below(2)),
    constant: Word(rng.below(400)),
  }

  // Only a few programs may end early, or stick in a small loop.
  is_risky = rng.below(20) == 0
  if operation is :halt and not is_risky { return }
  if operation.kind is :branch {
    piece.constant =
      Word(if is_risky { rng.below(size + 5) } else { min(code.size + 2 + rng.below(4), size) })
  }

  if operation is :load | :store and not is_risky {
    code.push(Instruction { operation: :band, subject: 6, left: piece.left, constant: 511 })
    piece = Instruction { ..piece, left: 6, right: 0, constant: Word(rng.below(3) * 200) }
  }

  code.push(piece)
}
