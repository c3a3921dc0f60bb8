# Reviews

## 2027-01-07, of 970ea61
**No bug found.**

### What I tried, on the built program
- 40,000 random programs, with random options and marks, against a separate model of the processor.
  Each ran with and without `--guess-words`, which changed 1,712 of the reports. Every answer, count,
  speed and exit code agreed, once the model rounded a speed of 1.125 up, as the program does.
- As many damaged sources and damaged byte programs. None caused a crash.
- The 24 given cases, and the speeds and lookups that README.md gives for the five examples.
- The limits of the options and of numbers, and odd source: a byte-order mark, tabs, CR LF, labels
  named like operations, and `=` or `:` in a comment.
- Links, pipes, a full output, overwriting the source by another name, and a program appended to itself.
- An index that fills all 2^24 words. Its 116 million instructions took 4 s, or 8 s at the largest
  latency and cache, and about 230 MB, with or without guesses.

### For the owner to decide
1. **Guessing doesn't help a list that's read from its end.** This is the open question in NOTES.md,
   but it reaches the ticket's own kind of list. I read 100 lists of 12 entries, each entry in its own
   line, so every guess was right. Counting up to the length, `--guess-words` cut 35,604 cycles to
   25,704. Counting the length down, and using it as the index, took 35,504 either way, since those
   addresses come from the guess. A user could conclude that the lengths can't be guessed.
2. **A loop that counts up to a guess does turn it into an address.** The counter stays known, so in
   `count: add r3, r3, 64`, `blt r3, r1, count`, `load r4, [r3 + r2]`, a guess of 512 for r1 gets
   512 + r2 requested. That follows from the ticket's rule for branches, but it's a limit on "a guess
   never makes an address".
3. **A line can be evicted while it's still on its way,** and is then requested again. With the default
   options, load from 16, 0, 2048, 4096, 6144, 8192 and 0. The first excursion requests address 0 twice,
   five cycles apart. README.md called it proved that a line on its way isn't requested again.

### Known gaps that are already settled as built
- A byte program that's cut short by one data word answered 0 for 42, with no warning.
- A source with only CRs that begins with a comment assembled to an empty program.
- After a skipped store, an excursion read the old word and wasted a request on it.
- After a late request, which counted as useful, a load waited 91 cycles without running ahead.
- `needs` names one load for `[r1 + r2]`, and another for `[r2 + r1]`.

## 2027-01-07, of 9e240d0
**No bug found.** The code is the same as above, so I looked where that review didn't.

### What I tried, on the built program
- 6,000 valid sources, with awkward names, spacing and numbers, against a separate encoder written from
  README.md. Every byte agreed. With one bad line put into each, every refusal named that line, unless
  it had moved a label that `.memory` used, and so spoiled that line too.
- Odd file names, each way to spell `--out`, repeated options, and a pipe that stalls for 35 s.
- Two `assemble`s writing one file while `run` read it, 300 times, with one of them killed in 70. The
  file was always whole, and nothing was left beside it.
- A million chained names, labels in a row, or terms in a sum, and 2^24 words on one line. Each took under
  a second to assemble. One word on each of 2^24 lines took 2 s, but 2.3 GB.
- The five examples at latencies from 1 to 1,000,000, small caches, strides, and speeds that tie.

### For the owner to decide
1. **One kind of lookup can pause another, and the table of lookups doesn't show it.** I had one load
   follow 8 links, as the kind `chain`, and then read 28 lines in a row, as `scan`, 100 times over. Each
   chain used up the load's patience, and the pause covered the whole scan. So `scan` had a speed of 1.00,
   with no useful requests and 4,800 impossible ones, as if it couldn't overlap. With `--pause 0` its speed
   was 8.54. That follows the rules, but only the table of loads has `paused`.
2. **An excursion can evict its own right requests, which then count as wasted, like wrong guesses.**
   A four-instruction loop that reads every 512th word has a speed of 1.00, and one that reads every 528th
   has 12.95. postings.asm has 51.12 at `--latency 1000`, but 3.98 at 3000, with 64,742 wasted. A real cache
   does this too, but README.md doesn't warn of it, or say which lines compete for room.
3. **A speed that's exactly halfway is rounded either way.** 900 cycles against 800 prints as 1.13, but
   4,100 against 4,000 as 1.02, and 203 against 200 as 1.01. No page says how a tie goes.
4. **A long linked list takes minutes at the largest latency.** A million nodes, which is 6 million real
   instructions, took 0.07 s by default and 158 s with `--latency 1000000`, printing nothing meanwhile.
   I don't call it a bug, since it did emulate 111 billion provisional instructions. `--max-steps` doesn't
   count those.
5. **A jump to a label on data gets no warning.** With `table: .words 5` between `done:` and its `halt`,
   `jump done` went to instruction 0, the data's address, and looped. That's the rule for labels as given.
