// What the real processor is proved against. Only claims and tests use it.
part of machine

// Returns how the program ends, and the machine as it's left, on a processor with no cache and no
// excursions.
pub fn plain_run(start: Machine, code: [Instruction], max_steps: Int) -> (Ending, Machine) {
  var state = start
  for _ in 0..max_steps {
    if state.step(code) is :ended(ending) { return (ending, state) }
  }

  (:out_of_steps, state)
}
