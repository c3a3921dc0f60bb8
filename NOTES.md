# Notes

## Open questions about the spec
None.

## Rules that must always hold
1. Running ahead never changes my program's answer, its registers, its memory, its instructions or its
   cycles when only waiting. Nor does a guess, right or wrong.
2. An address that was computed from an unknown value is never requested. A guessed word is still an
   unknown value, and no word is guessed without `--guess-words`.
3. A load whose recent excursions found nothing useful starts none for the set number of misses,
   and then gets another chance.
4. Everything is counted once, however the run stops. An early request is useful or wasted, and an
   impossible one is neither. Each cycle of waiting is in one row of the table of loads. Each real
   instruction, cycle, early request and miss during a pause is in one row of the table of lookups.
   So the columns add up to the report's totals.
5. Provisional stores never take more room than the scratch store has, and a provisional load never
   misses one that was made to its address.
6. Marks only watch: the exit code and everything above the table of lookups are the same without
   them.
7. No program file, however damaged, crashes the emulator.
8. Loading from a label on data gives me the first word that I wrote there, however my code and data
   are ordered, unless I've stored over it.
9. A source keeps its bytes from one version of the assembler to the next. The only exceptions are two
   kinds that are refused: one with a branch or jump to a label on data, and one with a CR inside a line.

## Other rules that a user would notice
- Restoring the registers is free, so an excursion runs at most one instruction fewer than the latency.
- Memory serves any number of requests at once. A wasted one only costs the line that it evicts.
- A store never waits, and doesn't bring its line into the cache.
- A real load whose line is already on its way waits for the rest of the time, and doesn't run ahead.
- The line that's being waited for is never evicted. Only a request or a real load counts as a use of
  a line.
- A branch that has never really run counts as last not taken.
- An excursion ends early at a halt or a fault. A provisional fault is neither reported nor counted.
- When an address lacks two loads, `needs` names the one that its first unknown register lacks,
  whether or not that has a guess.
- A pause goes on even if one of the load's excursions turns out useful during it.
- A program that writes to r0 is refused. An instruction that faults isn't counted.
- A label can be used before it's defined, except in a `name = …` line, which sees only earlier names.
- A source is UTF-8, even in its comments. A line has at most one label, and a `name = …` line has none.
- White space in a source is spaces, tabs, form feeds and CRs. Anything else, even a no-break space or a
  bare `;`, is more than white space beside a CR. A byte-order mark at the start is ignored.
- Each number in a constant has to fit in 32 bits, but their sum wraps, even in `.memory`.
- A mark passes over `.words` lines to reach its instruction, even though a label on the mark's line
  stops at them.
- Of several marks with no instruction below them, the first is the one that's refused.
- A byte program is refused if it has a mark that the assembler couldn't have written.
- `assemble` refuses to overwrite its source, and replaces its output whole or not at all.
