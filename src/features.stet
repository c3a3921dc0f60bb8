// The parts of the emulator that a run may do without.
//
// A Processor keeps its Features in a field. For speed, its loops get them a second way, as a
// parameter: `Processor.run` passes a literal, and each function that passes it on is inline. So
// the loops are compiled once for each combination, and a run doesn't pay for what it doesn't use.
pub data Features {
  has_marks: Bool,  // If not, there's no table of lookups, so no row's tally is kept.
  guess_words: Bool,
}
