import ./assembler

// Stalls on a load into r1 at position 0, and lists what the next instructions come to. Words 0 to
// 15 are in the cache, and 16 to 31 are on their way. `guessed` has the guesses of the first few
// instructions.
fn findings(source: Str, last_taken: Bool = false, guessed: List<Word?> = []) -> List<Finding> {
  program = assembler.assemble(".memory 1000\n.words 200\nload r1, [16]\n{source}")
  var state = Machine.new(program), lines = Cache.new(4, 100), ahead = Excursion.new(2)
  _ = lines.read(0, 0)
  _ = lines.read(16, 101)
  _ = state.step(program.code)
  guesses: List<Word?> = guessed + List.filled(program.code.size - guessed.size, none)
  ahead.begin(state, 0, 1, guesses[0])

  history = List.filled(program.code.size, last_taken)
  features = Features { has_marks: false, guess_words: true }
  var found = List<Finding>()
  for now in 102..201 {
    finding = ahead.step(program.code, history, guesses, state.memory, lines, now, features)
    if finding is :program_end { break }
    if finding is not :nothing { found.push(finding) }
  }

  found
}

test "a known address is requested, unless its line is here or on its way" {
  expect findings("load r2, [0]\nload r3, [17]\nload r4, [r2 + 5]") == [:request(3, 205)]
}

test "an address that comes from the missing value is impossible" {
  calculation = each("add r2, r1, 1", "sub r2, r0, r1", "band r2, r1, 0")
  address = each("r2", "r0 + r2")
  expect findings("{calculation}\nload r3, [{address}]") == [:impossible(2, 0)]
}

test "an address that comes from another load that has no word yet is impossible" {
  expect findings("load r2, [17]\nload r3, [r2]") == [:impossible(2, 1)]
  expect findings("load r2, [99]\nload r3, [r2]") == [:request(1, 99), :impossible(2, 1)]
  expect findings("load r2, [r1]\nload r3, [r2]") == [:impossible(1, 0), :impossible(2, 1)]
}

test "a register that's overwritten is known again" {
  expect findings("set r1, 300\nload r2, [r1]") == [:request(2, 300)]
}

test "a load sees a provisional store, whether its value is known or not" {
  expect findings("set r2, 300\nstore r2, [99]\nload r3, [99]\nload r4, [r3]") == [:request(4, 300)]
  expect findings("store r1, [0]\nload r3, [0]\nload r4, [r3]") == [:impossible(3, 0)]
}

test "a store to an unknown address is skipped" {
  expect findings("store r0, [r1]\nload r2, [0]\nload r3, [r2]") == [:request(3, 200)]
}

test "the scratch store fills up with different addresses only" {
  expect findings("store r1, [1]\nstore r1, [2]\nstore r1, [1]").is_empty()
  expect findings("store r1, [1]\nstore r1, [2]\nstore r1, [3]") == [:scratch_full]
}

test "only a branch on an unknown value is guessed" {
  paths = "load r2, [100]\nhalt r0\nfar: load r2, [500]"
  expect findings("beq r1, r0, far\n{paths}", false) == [:guessed_branch, :request(2, 100)]
  expect findings("beq r1, r0, far\n{paths}", true) == [:guessed_branch, :request(4, 500)]
  expect findings("bne r0, r0, far\n{paths}", true) == [:request(2, 100)]
}

test "a halt or a fault ends the excursion quietly" {
  last = each("halt r1", "load r2, [1000]", "store r2, [1000]", "jump 99")
  expect findings("{last}\nload r3, [100]").is_empty()
}

// Whether the excursion takes `branch` after `source`. It has to count as guessed.
fn takes(source: Str, branch: Str, last_taken: Bool, guessed: List<Word?>) -> Bool {
  paths = "load r9, [100]\nhalt r0\nfar: load r9, [500]"
  found = findings("{source}\n{branch}, far\n{paths}", last_taken, guessed)
  [:guessed_branch, :request(_, address)] =
    found.last_items(2) else panic("the branch wasn't guessed")
  address == 500
}

// Whether r2 has this guess after `source`, or has none.
fn guesses_r2(source: Str, guessed: List<Word?>, expected: Word?) -> Bool {
  compared = "{source}\nset r8, {expected else 0}"
  [false, true].all(last_taken => {
    takes(compared, "beq r2, r8", last_taken, guessed) == (expected is not none or last_taken)
  })
}

test "a branch on a guess goes as the guess says" {
  last_taken = each(false, true)
  expect takes("set r2, 6", "blt r2, r1", last_taken, [7])
  expect not takes("set r2, 7", "blt r2, r1", last_taken, [7])
  expect takes("load r2, [17]", "blt r1, r2", last_taken, [7, 8])
}

test "a branch goes as it last did if either operand has no guess" {
  last_taken = each(false, true)
  branch = each("blt r1, r2", "blt r2, r1")
  expect takes("load r2, [17]", branch, last_taken, [7]) == last_taken
}

test "a calculation has a guess just if each operand is known or has one" {
  expect guesses_r2("sub r2, r1, 8", [7], 0xffff_ffff)
  expect guesses_r2("load r3, [17]\nmul r2, r1, r3 + 1", [7, 2], 21)
  expect guesses_r2("load r3, [17]\nmul r2, {each("r1, r3", "r3, r1")}", [0], none)
}

test "any load that gets no word takes its own guess" {
  address = each("17", "99", "r1")
  expect guesses_r2("load r2, [{address}]", [7, 5], 5)
  expect guesses_r2("load r2, [{address}]", [7], none)
}

test "a load that gets its word doesn't guess" {
  expect findings("load r2, [0]\nload r3, [r2]", guessed: [7, 5]) == [:request(2, 200)]
}

test "a stored guess is loaded back, and a load only takes its own if none was stored" {
  round_trip = "store r1, [0]\nload r2, [0]"
  expect guesses_r2(round_trip, [7, none, 5], 7)
  expect guesses_r2(round_trip, [none, none, 5], 5)
  expect guesses_r2(round_trip, [], none)
}

test "an address that comes from a guess is still unknown" {
  // These are in the cache, on their way, not yet requested and outside memory.
  guess: Word = each(0, 17, 300, 5000)
  expect findings("load r2, [r1]", guessed: [guess]) == [:impossible(1, 0)]
  expect findings("add r2, r1, 1\nload r3, [r0 + r2]", guessed: [guess]) == [:impossible(2, 0)]
  expect findings("store r1, [0]\nload r2, [0]\nload r3, [r2]", guessed: [guess])
    == [:impossible(3, 0)]
  expect findings("store r0, [r1]\nload r2, [0]\nload r3, [r2]", guessed: [guess])
    == [:request(3, 200)]
}
