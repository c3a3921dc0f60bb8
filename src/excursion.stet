// Provisional execution, while a load waits for memory. It works on its own copy of the registers
// and can only read the machine, so the real registers are the saved ones, and dropping the copy
// restores them.
import ./cache { Cache, Cycle }
import ./features { Features }
import ./instruction { Action, Instruction, Register, Word, register_count }
import ./machine { Event, Machine }
import ./scratch { Capacity, Scratch, Value }

part proofs/excursion

pub type Excursion {
  registers: [Value; register_count],
  pub readonly position: Size,
  stores: Scratch,
}

// What one provisional instruction came to.
pub type Finding =
  | nothing
  | request(load: Size, address: Word)
  | impossible(load: Size, needs: Size)
  | guessed_branch
  | scratch_full
  | program_end

pub fn Excursion.new(scratch_capacity: Capacity) -> Excursion {
  Excursion {
    registers: [Value.known(0); register_count],
    position: 0,
    stores: Scratch.new(scratch_capacity),
  }
}

// Starts from the slow load at `load`, and forgets any earlier excursion. The emulator has already
// put the load's word in `missing`, but the processor doesn't have it yet, only any `guess`.
pub fn Excursion.begin(edit self, state: Machine, load: Size, missing: Register, guess: Word?) {
  proved require load < Size.largest()

  claim never panics
  claim every register in 0..register_count {
    @registers[register]
      == if register == missing { :unknown(load, guess) } else { :known(state.registers[register]) }
  }

  claim @position == load + 1
  claim every address: Word { @stores.get(address) is none }
  claim if guess is none { @has_no_guess() }

  for register, word in state.registers { @registers[register] = :known(word) }
  @registers[missing] = :unknown(load, guess)
  @position = load + 1
  @stores.clear()
}

// `last_taken` says which way each branch last really went, and `guesses` has each load's guess.
pub inline fn Excursion.step(
  edit self,
  code: [Instruction],
  last_taken: [Bool],
  guesses: [Word?],
  memory: [Word],
  lines: Cache,
  now: Cycle,
  features: Features,
) -> Finding {
  proved require last_taken.size == guesses.size == code.size

  claim never panics

  // A load is impossible just if a register in its address is unknown. Otherwise it's requested
  // just if its address is in memory, and neither the scratch store nor the cache has it.
  claim match (old self).next_address(code) {
    some(:unknown(needs, _)) => result == :impossible(old @position, needs)
    some(:known(address)) => if address < memory.size
        and (old @stores).get(address) is none
        and lines.arrival(address) is none {
      result == :request(old @position, address)
    } else {
      result is :nothing | :program_end
    }
    none => result is not (:request(_, _) | :impossible(_, _))
  }

  // A calculation is unknown just if one of its operands is.
  claim if code.get(old @position) is some(next) and next.operation.kind is :calculate {
    (@registers[next.subject] is :known(_)) == (old self).knows_operands(next)
  }

  // It has a guess just if each operand is known or has one, and that's what their words come to.
  claim if code.get(old @position) is some(next) and next.operation.kind is :calculate {
    if @registers[next.subject] is :unknown(_, guess) {
      match (old self).action_by_guess(next) {
        some(action) => guess is some(word) and action == :write(word)
        none => guess is none
      }
    }
  }

  // A branch on an unknown value counts as guessed. It goes as its operands' words and guesses say,
  // or as it last did if one of them has neither.
  claim (result is :guessed_branch)
    == (code.get(old @position) is some(next)
      and next.operation.kind is :branch
      and not (old self).knows_operands(next))
  claim if result is :guessed_branch {
    next = code[old @position]
    is_taken = match (old self).action_by_guess(next) {
      some(action) => action == :branch(true)
      none => last_taken[old @position]
    }

    @position == if is_taken { Int(next.constant) } else { old @position + 1 }
  }

  // A load takes what was stored at its address, or else memory's word if that has arrived. If that
  // gives it neither a word nor a guess, it takes its own guess.
  claim if code.get(old @position) is some(next) and result is not :program_end {
    guess = if features.guess_words { guesses[old @position] } else { none }
    match (old self).next_address(code) {
      some(:known(address)) => @registers[next.subject] == match (old @stores).get(address) {
        some(:unknown(needs, none)) => :unknown(needs, guess)
        some(stored) => stored
        none => if lines.has_arrived(address, now) {
          :known(memory[address])
        } else {
          :unknown(old @position, guess)
        }
      }
      some(:unknown(_, _)) => @registers[next.subject] == :unknown(old @position, guess)
      none => true
    }
  }

  // Unless words are guessed, an excursion that begins with no guess never gets one.
  claim if not features.guess_words and (old self).has_no_guess() { @has_no_guess() }

  // No other register changes, so none becomes unknown without a cause.
  claim every register in 0..register_count {
    if not (old self).writes_next(code, register) {
      @registers[register] == (old @registers)[register]
    }
  }

  // A store to a known address is kept, even if its value is unknown, or else the excursion ends.
  // Nothing else changes the scratch store.
  claim every address: Word {
    if result is not (:scratch_full | :program_end) {
      @stores.get(address)
        == ((old self).stores_next(code, address) else (old @stores).get(address))
    }
  }

  position = @position
  current = code.get(position) else return :program_end
  own_guess = guess_at(guesses, position, features)
  @position += 1
  left = match @registers[current.left] {
    :known(word) => word
    :unknown(needs, _) => return @step_blind(current, position, needs, last_taken, own_guess)
  }

  right = match @registers[current.right] {
    :known(word) => word
    :unknown(needs, _) => return @step_blind(current, position, needs, last_taken, own_guess)
  }

  match current.action(left, right) {
    :write(word) => @registers[current.subject] = :known(word)
    :load(address) => {
      if address >= memory.size { return :program_end }
      arrival = lines.arrival(address)
      return @load(current.subject, position, address, memory, own_guess, arrival, now)
    }
    :store(address) => {
      if address >= memory.size { return :program_end }
      if not @stores.put(address, @registers[current.subject]) { return :scratch_full }
    }
    :branch(taken) => if taken { @position = current.constant }
    :halt => return :program_end
  }

  :nothing
}

// Carries out an instruction with an operand that's unknown for want of the load at `needs`.
inline fn Excursion.step_blind(
  edit self,
  current: Instruction,
  position: Size,
  needs: Size,
  last_taken: [Bool],
  own_guess: Word?,
) -> Finding {
  match current.operation.kind {
    :calculate => {
      guess: Word? = if @guessed_action(current) is some(:write(word)) { word } else { none }
      @registers[current.subject] = :unknown(needs, guess)
      :nothing
    }
    :load => {
      @registers[current.subject] = :unknown(position, own_guess)
      :impossible(position, needs)
    }
    :store => :nothing
    :branch => {
      action = @guessed_action(current)
      taken = if action is some(:branch(by_guess)) { by_guess } else { last_taken[position] }
      if taken { @position = current.constant }
      :guessed_branch
    }
    :halt => :program_end
  }
}

pub inline fn guess_at(guesses: [Word?], load: Size, features: Features) -> Word? {
  if features.guess_words { guesses[load] } else { none }
}

// Returns none if an operand is neither known nor guessed.
inline fn Excursion.guessed_action(self, current: Instruction) -> Action? {
  left = try @registers[current.left].word_or_guess()
  right = try @registers[current.right].word_or_guess()
  current.action(left, right)
}

inline fn Excursion.load(
  edit self,
  subject: Register,
  position: Size,
  address: Word,
  memory: [Word],
  own_guess: Word?,
  arrival: Cycle?,
  now: Cycle,
) -> Finding {
  require address < memory.size

  if @stores.get(address) is some(stored) {
    @registers[subject] = match stored {
      :unknown(needs, none) => :unknown(needs, own_guess)
      else => stored
    }

    return :nothing
  }

  is_here = arrival is some(cycle) and cycle <= now
  @registers[subject] = if is_here {
    :known(memory[address])
  } else {
    :unknown(position, own_guess)
  }

  if arrival is none { :request(position, address) } else { :nothing }
}

// The address of the next instruction, if that's a load.
spec fn Excursion.next_address(self, code: [Instruction]) -> Value? {
  next = try code.get(@position)
  if next.operation is not :load { return none }
  match (@registers[next.left], @registers[next.right]) {
    (:known(left), :known(right)) => :known(left +% right +% next.constant)
    (:unknown(needs, _), _) | (_, :unknown(needs, _)) => :unknown(needs, none)
  }
}

// The value that the next instruction stores at this address, if it's known to store there.
spec fn Excursion.stores_next(self, code: [Instruction], address: Word) -> Value? {
  next = try code.get(@position)
  (:known(left), :known(right)) = (@registers[next.left], @registers[next.right]) else return none
  if next.operation is not :store or left +% right +% next.constant != address { return none }
  @registers[next.subject]
}

spec fn Excursion.writes_next(self, code: [Instruction], register: Int) -> Bool {
  next = code.get(@position) else return false
  next.subject == register and next.operation.kind is :calculate | :load
}

spec fn Excursion.knows_operands(self, next: Instruction) -> Bool {
  @registers[next.left] is :known(_) and @registers[next.right] is :known(_)
}

spec fn Excursion.has_no_guess(self) -> Bool {
  every register in 0..register_count { @registers[register] is not :unknown(_, some(_)) }
    and every address: Word { @stores.get(address) is not some(:unknown(_, some(_))) }
}

// What the instruction does with its operands' words or guesses.
spec fn Excursion.action_by_guess(self, next: Instruction) -> Action? {
  match (@registers[next.left], @registers[next.right]) {
    (:known(left) | :unknown(_, some(left)), :known(right) | :unknown(_, some(right))) =>
      next.action(left, right)
    else => none
  }
}
