# Notes

## Open questions about the spec
- **Whose misses end a load's pause?** The spec says "until a set number of misses has passed". We
  count that load's own misses, so that one load's pause doesn't depend on how busy the others are.
- **What is the scratch store for?** We read it as the place where provisional stores go. The counts
  in the report also take a fixed amount of memory, however long the program runs.
- **What happens at a branch on an unknown value?** The spec doesn't say. We guess that it goes the
  way it last really went, since stopping there would hide the wasted requests of a search.

## Rules that must always hold
1. Running ahead never changes my program's answer, its registers or its memory.
2. An address that was computed from an unknown value is never requested.
3. Every early request is counted once, as useful or as wasted, and an impossible one as neither.
4. A load whose recent excursions found nothing useful starts none for the set number of misses,
   and then gets another chance.
5. Provisional stores never take more room than the scratch store has, and a provisional load never
   misses one that was made to its address.
6. No program file, however damaged, crashes the emulator.
