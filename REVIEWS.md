# Reviews

## 2027-01-07, of 970ea61
**No bug found.**

### What I tried, on the built program
- 40,000 random programs, with random options and marks, against a separate model of the processor.
  Each ran with and without `--guess-words`, which changed 1,712 of the reports. Every answer, count,
  speed and exit code agreed, once the model rounded a speed of 1.125 up, as the program does.
- As many damaged sources and damaged byte programs. None caused a crash.
- The 24 given cases, and the speeds and lookups that README.md gives for the five examples.
- The limits of the options and of numbers, and odd source: a byte-order mark, tabs, CR LF, labels
  named like operations, and `=` or `:` in a comment.
- Links, pipes, a full output, overwriting the source by another name, and a program appended to itself.
- An index that fills all 2^24 words. Its 116 million instructions took 4 s, or 8 s at the largest
  latency and cache, and about 230 MB, with or without guesses.

### For the owner to decide
1. **Guessing doesn't help a list that's read from its end.** This is the open question in NOTES.md,
   but it reaches the ticket's own kind of list. I read 100 lists of 12 entries, each entry in its own
   line, so every guess was right. Counting up to the length, `--guess-words` cut 35,604 cycles to
   25,704. Counting the length down, and using it as the index, took 35,504 either way, since those
   addresses come from the guess. A user could conclude that the lengths can't be guessed.
2. **A loop that counts up to a guess does turn it into an address.** The counter stays known, so in
   `count: add r3, r3, 64`, `blt r3, r1, count`, `load r4, [r3 + r2]`, a guess of 512 for r1 gets
   512 + r2 requested. That follows from the ticket's rule for branches, but it's a limit on "a guess
   never makes an address".
3. **A line can be evicted while it's still on its way,** and is then requested again. With the default
   options, load from 16, 0, 2048, 4096, 6144, 8192 and 0. The first excursion requests address 0 twice,
   five cycles apart. README.md called it proved that a line on its way isn't requested again.

### Known gaps that are already settled as built
- A byte program that's cut short by one data word answered 0 for 42, with no warning.
- A source with only CRs that begins with a comment assembled to an empty program.
- After a skipped store, an excursion read the old word and wasted a request on it.
- After a late request, which counted as useful, a load waited 91 cycles without running ahead.
- `needs` names one load for `[r1 + r2]`, and another for `[r2 + r1]`.
