import ./assembler

// Stalls on a load into r1 at position 0, and lists what the next instructions come to. Words 0 to
// 15 are in the cache, and 16 to 31 are on their way.
fn findings(source: Str, last_taken: Bool = false) -> List<Finding> {
  program = assembler.assemble(".memory 1000\n.words 200\nload r1, [16]\n{source}")
  var state = Machine.new(program), lines = Cache.new(4, 100), ahead = Excursion.new(2)
  _ = lines.read(0, 0)
  _ = lines.read(16, 101)
  _ = state.step(program.code)
  ahead.begin(state, 0, 1)

  history = List.filled(program.code.size, last_taken)
  var found = List<Finding>()
  for now in 102..201 {
    finding = ahead.step(program.code, history, state.memory, lines, now)
    if finding is :program_end { break }
    if finding is not :nothing { found.push(finding) }
  }

  found
}

test "a known address is requested, unless its line is here or on its way" {
  expect findings("load r2, [0]\nload r3, [17]\nload r4, [r2 + 5]") == [:request(3, 205)]
}

test "an address that comes from the missing value is impossible" {
  calculation = each("add r2, r1, 1", "sub r2, r0, r1", "band r2, r1, 0")
  address = each("r2", "r0 + r2")
  expect findings("{calculation}\nload r3, [{address}]") == [:impossible(2, 0)]
}

test "so is one that comes from another load that has no word yet" {
  expect findings("load r2, [17]\nload r3, [r2]") == [:impossible(2, 1)]
  expect findings("load r2, [99]\nload r3, [r2]") == [:request(1, 99), :impossible(2, 1)]
  expect findings("load r2, [r1]\nload r3, [r2]") == [:impossible(1, 0), :impossible(2, 1)]
}

test "a register that's overwritten is known again" {
  expect findings("set r1, 300\nload r2, [r1]") == [:request(2, 300)]
}

test "a load sees a provisional store, whether its value is known or not" {
  expect findings("set r2, 300\nstore r2, [99]\nload r3, [99]\nload r4, [r3]") == [:request(4, 300)]
  expect findings("store r1, [0]\nload r3, [0]\nload r4, [r3]") == [:impossible(3, 0)]
}

test "a store to an unknown address is skipped" {
  expect findings("store r0, [r1]\nload r2, [0]\nload r3, [r2]") == [:request(3, 200)]
}

test "the scratch store fills up with different addresses only" {
  expect findings("store r1, [1]\nstore r1, [2]\nstore r1, [1]").is_empty()
  expect findings("store r1, [1]\nstore r1, [2]\nstore r1, [3]") == [:scratch_full]
}

test "only a branch on an unknown value is guessed" {
  paths = "load r2, [100]\nhalt r0\nfar: load r2, [500]"
  expect findings("beq r1, r0, far\n{paths}", false) == [:guessed, :request(2, 100)]
  expect findings("beq r1, r0, far\n{paths}", true) == [:guessed, :request(4, 500)]
  expect findings("bne r0, r0, far\n{paths}", true) == [:request(2, 100)]
}

test "a halt or a fault ends the excursion quietly" {
  last = each("halt r1", "load r2, [1000]", "store r2, [1000]", "jump 99")
  expect findings("{last}\nload r3, [100]").is_empty()
}
