// Theorems about excursions. Nothing here runs. They're ordinary functions only because a
// `proof fn` can't make a call that edits its argument.
part of excursion

// The next two functions prove that an excursion can't depend on a word that it doesn't have yet,
// by changing those words and getting the same outcome.

pub fn begin_ignores_the_missing_word(
  ahead: Excursion,
  state: Machine,
  load: Size,
  missing: Register,
  guess: Word?,
  other_word: Word,
) -> Bool {
  proved require load < Size.largest()
  claim result

  var first = ahead, second = ahead, changed = state
  changed.registers[missing] = other_word
  first.begin(state, load, missing, guess)
  second.begin(changed, load, missing, guess)
  first == second
}

pub fn step_ignores_words_that_have_not_arrived(
  ahead: Excursion,
  code: [Instruction],
  last_taken: [Bool],
  guesses: [Word?],
  memory: [Word],
  other_memory: [Word],
  lines: Cache,
  now: Cycle,
  features: Features,
) -> Bool {
  proved require last_taken.size == guesses.size == code.size and memory.size == other_memory.size
  proved require every address: Word {
    if address < memory.size and lines.has_arrived(address, now) {
      memory[address] == other_memory[address]
    }
  }

  claim result

  var first = ahead, second = ahead
  finding = first.step(code, last_taken, guesses, memory, lines, now, features)
  other_finding = second.step(code, last_taken, guesses, other_memory, lines, now, features)
  finding == other_finding and first == second
}

// Whether `real` has this value's word. It may have any word for an unknown one, guessed or not.
spec fn allows(value: Value, real: Word) -> Bool {
  value is :unknown(_, _) or value == :known(real)
}

spec fn Excursion.registers_fit(self, real: Machine) -> Bool {
  every register in 0..register_count { allows(@registers[register], real.registers[register]) }
}

spec fn Excursion.memory_fits(self, memory: [Word], real: Machine) -> Bool {
  memory.size == real.memory.size and every address: Word {
    if address < memory.size {
      allows(@stores.get(address) else :known(memory[address]), real.memory[address])
    }
  }
}

// Take any machine that has the words that an excursion knows, and whatever you like for the rest.
// After a step of each, it still has them, and a request is for the very address that it loaded. So
// nothing that's called known is stale, made up or guessed. The two only part at a guessed branch,
// or at a store whose address is unknown.
pub fn known_values_are_true(
  edit ahead: Excursion,
  edit real: Machine,
  code: [Instruction],
  last_taken: [Bool],
  guesses: [Word?],
  memory: [Word],
  lines: Cache,
  now: Cycle,
  features: Features,
) -> (Finding, Event) {
  proved require last_taken.size == guesses.size == code.size and ahead.position == real.position
  proved require ahead.registers_fit(real) and ahead.memory_fits(memory, real)

  claim if result.0 is :request(_, address) { result.1 == :loaded(address) }
  claim if result.0 is not (:scratch_full | :program_end) {
    next = code[old ahead.position]
    ahead.registers_fit(real)
      and (result.0 is :guessed_branch or ahead.position == real.position)
      and (ahead.memory_fits(memory, real)
        or (next.operation is :store and not (old ahead).knows_operands(next)))
  }

  (ahead.step(code, last_taken, guesses, memory, lines, now, features), real.step(code))
}
