# Notes

## Open questions about the spec
None.

## Rules that must always hold
1. Running ahead never changes my program's answer, its registers or its memory.
2. An address that was computed from an unknown value is never requested. A guessed word is still
   an unknown value.
3. Every early request is counted once, as useful or as wasted, and an impossible one as neither.
4. A load whose recent excursions found nothing useful starts none for the set number of misses,
   and then gets another chance.
5. Provisional stores never take more room than the scratch store has, and a provisional load never
   misses one that was made to its address.
6. No program file, however damaged, crashes the emulator.
7. Loading from a label on data gives me the first word that I wrote there, however my code and data
   are ordered, unless I've stored over it.
8. A source keeps its bytes from one version of the assembler to the next. The only exceptions are two
   kinds that are refused: one with a branch or jump to a label on data, and one with a CR inside a line.
9. Every real instruction, cycle, early request and miss during a pause is in exactly one row of the
   table of lookups, so its columns add up to the report's totals, however the run stops.
10. Marks only watch: the exit code and everything above the table of lookups are the same without
    them.
11. The `waited` column adds up to the cycles running ahead, less the instructions.
12. A guess, right or wrong, never changes my program's answer, its instructions or its cycles when
    only waiting.
13. Without `--guess-words`, no word is guessed, and every report is as it was before that option,
    apart from the `paused` column of the table of lookups and the rounding of speeds.

## Other rules that a user would notice
- Every instruction takes one cycle, and a load first waits for its line. Restoring the registers is
  free, so an excursion runs at most one instruction fewer than the latency.
- Memory serves any number of requests at once. A wasted one only costs the line that it evicts.
- A store never waits, and doesn't bring its line into the cache.
- A real load whose line is already on its way waits for the rest of the time. Its request counts as
  useful, and it isn't a miss, so it starts no excursion.
- The least recently used line is evicted, but never the one being waited for. Only a request or a
  real load counts as a use.
- A branch on an unknown value goes as the guessed words say, if each operand is known or has a guess.
  Otherwise it's guessed to go as it last really did, or not taken if it has never really run.
- A load's guess is the word that it got the last time that it really finished, whether that was a hit,
  a miss or a miss in a pause. What it gets in an excursion is never remembered.
- An impossible load gets no word, so it takes its own guess. A load that finds a guess in the scratch
  store takes that, and not its own.
- Guesses change the cycles running ahead, so a run that fills the clock may give up at another step.
- The scratch store holds an excursion's provisional stores.
- A load from a guessed address is impossible, even if that line is in the cache.
- A provisional store to an unknown address is skipped, even if there's a guess at it. So a later
  provisional load may read the old word and waste a request.
- An excursion ends early at a halt, at a fault, or at a store that the scratch store has no room
  for. A provisional fault is neither reported nor counted.
- A calculation with an unknown operand is unknown, even `band r1, r2, 0`. It has a guess just if each
  operand is known or has one.
- When an address lacks two loads, `needs` names the one that its first unknown register lacks,
  whether or not that has a guess.
- A pause counts that load's own misses, and not those of other loads.
- An excursion counts as fruitless until a real load reads a line that it requested. If that happens
  during a pause, the pause goes on. After a pause, the load has its full patience again.
- A program that writes to r0 is refused. An instruction that faults isn't counted.
- A label can be used before it's defined, except in a `name = …` line, which sees only earlier names.
- A source is UTF-8, even in its comments. A line has at most one label, and a `name = …` line has none.
- White space in a source is spaces, tabs, form feeds and CRs. Anything else, even a no-break space or a
  bare `;`, is more than white space beside a CR. A byte-order mark at the start is ignored.
- Each number in a constant has to fit in 32 bits, but their sum wraps, even in `.memory`.
- A mark passes over `.words` lines to reach its instruction, even though a label on the mark's line
  stops at them.
- Of several marks with no instruction below them, the first is the one that's refused.
- A byte program is refused if it has a mark that the assembler couldn't have written.
- `assemble` refuses to overwrite its source, and replaces its output whole or not at all.
