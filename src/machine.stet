// What a program really does, with no notion of time.
import ./instruction { Instruction, Registers, Word, register_count }
import ./program { Program }

part proofs/machine

pub data Machine { registers: Registers, position: Size, memory: List<Word> }

pub type Ending =
  | halted(answer: Word)
  | bad_address(position: Size, address: Word)
  | no_instruction(position: Size)
  | out_of_steps

// What one step did.
pub type Event = ran | loaded(address: Word) | branched(taken: Bool) | ended(Ending)

pub fn Machine.new(program: Program) -> Machine {
  var memory = List.filled(program.memory_size, Word(0))
  memory[..program.words.size].copy_from(program.words)
  Machine { registers: [0; register_count], position: 0, memory }
}

pub inline fn Machine.step(edit self, code: [Instruction]) -> Event {
  position = @position
  current = code.get(position) else return :ended(:no_instruction(position))
  @position += 1
  match current.action(@registers[current.left], @registers[current.right]) {
    :write(word) => {
      @registers[current.subject] = word
      :ran
    }
    :load(address) => {
      if address >= @memory.size { return :ended(:bad_address(position, address)) }
      @registers[current.subject] = @memory[address]
      :loaded(address)
    }
    :store(address) => {
      if address >= @memory.size { return :ended(:bad_address(position, address)) }
      @memory[address] = @registers[current.subject]
      :ran
    }
    :branch(taken) => {
      if taken { @position = current.constant }
      :branched(taken)
    }
    :halt => :ended(:halted(@registers[current.subject]))
  }
}

// Whether the next step will fault, and so carry out no instruction.
pub inline fn Machine.will_fault(self, code: [Instruction]) -> Bool {
  current = code.get(@position) else return true
  match current.action(@registers[current.left], @registers[current.right]) {
    :load(address) | :store(address) => address >= @memory.size
    :write(_) | :branch(_) | :halt => false
  }
}
