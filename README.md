# runahead

runahead shows the developers of a search index why some lookups overlap their memory delays and
others can't. You write a lookup in a small assembly language, and it runs that on an invented
processor that doesn't sit still at a slow load. The processor saves its registers, marks the missing
value unknown, and carries on just to request more data early. When the load returns, it throws that
*excursion* away and resumes. A report says how much that helped.

It makes three promises, which are [proved](#whats-proved):

1. Provisional work never changes real memory or the final answer.
2. An address that's computed from an unknown value is never requested.
3. A load whose recent excursions found nothing useful starts no more until a set number of misses
   has passed.

## A first run
This is examples/postings.asm. It builds a list of 2,000 books, and then looks up each one's length.
An instruction names the register that it writes first, and an address is in brackets.

```
; Adds up the lengths of the books in a posting list. Each address comes from the list, which is
; mostly in the cache, and not from the length before it. So the waits overlap.
count = 2000
postings = 0
lengths = 2048
.memory 200000

; Post every 97th book, and give it a length.
        set r15, count
build:  mul r2, r1, 97
        store r2, [r1 + postings]
        band r3, r2, 255
        store r3, [r2 + lengths]
        add r1, r1, 1
        blt r1, r15, build

        set r1, 0
next:   load r2, [r1 + postings]
        load r3, [r2 + lengths]
        add r4, r4, r3
        add r1, r1, 1
        blt r1, r15, next
        halt r4
```

From the top of the project, build the command, assemble the source into a byte program, and run that:

    stet build -o tmp/runahead
    tmp/runahead assemble examples/postings.asm -o tmp/postings.bin
    tmp/runahead run tmp/postings.bin

```
Answer: 254872

Instructions            22,003
Cycles, running ahead   34,603
Cycles, only waiting   234,503
Running ahead is 6.78 times as fast.

Useful early requests            1,999
Wasted early requests                0
Impossible early requests          516
Excursions                         126
  ended by a full scratch store      0
  branches guessed                   0
Misses during a pause                0

at  load              runs  misses  waited  excursions  paused  useful  wasted  impossible  needs
 8  r2, [r1]         2,000       1     100           1       0     124       0           0
 9  r3, [r2 + 2048]  2,000     125  12,500         125       0   1,875       0         516  load 8
```

- **The answer** is the register that `halt` named.
- **The cycles** compare this processor with one that only waits. Every instruction takes one cycle, but
  a load first waits for its *line* of 16 words. If that's neither in the cache nor on its way, the load
  *misses*, and waits 100 cycles.
- **The early requests** are the lines that excursions asked for. One is *useful* if a real load goes on
  to read it, and otherwise *wasted*. It's *impossible* if the excursion didn't know the address.
- **The excursions** keep their stores in a small *scratch store*, and end if it has no room for one.
  They guess any branch on an unknown value. A load whose excursions keep finding nothing useful is
  *paused*, and its misses start none for a while. None of that happened here.
- **The table** shows where the gain came from. Load 8 reads the list, and load 9 reads a length. Load 9
  missed once in every 16 books, and each of its excursions requested the other 15 lengths and the
  list's next line. Lengths beyond those were impossible, as they needed load 8's word from that line.

There are five programs in examples/:

| Example | Lookup | Speed | Why |
|-|-|-|-|
| postings.asm | A posting list | 6.78x | The addresses don't depend on each other |
| chain.asm | The same sum, from a linked list | 1.00x | The load needs itself, so every request is impossible |
| bisect.asm | Binary search | 1.13x | Each step is a guess, so most requests are wasted |
| catalog.asm | Three kinds, with marks | 2.15x | See [Each kind of lookup](#each-kind-of-lookup) |
| lengths.asm | Lists that begin with their length | 3.97x | See [Guessing a missing word](#guessing-a-missing-word) |

## Writing programs
There are 16 registers of 32 bits, and r0 is always zero. Memory is up to 2^24 words, and an address
counts words. Arithmetic wraps, comparisons are unsigned, and a shift's count is taken modulo 32.

| Opcode | Write | Meaning |
|-|-|-|
| 0 | `halt r1` | Stops, with r1 as the answer |
| 1, 2 | `load r1, [r2 + r3 + 5]`, `store` | Reads or writes r1. Any part of the address can be left out |
| 3 to 11 | `add r1, r2, r3 + 5`, `sub`, `mul`, `band`, `bor`, `bxor`, `shl`, `shr`, `less` | Sets r1 from r2 and the last operand, which is a register, a constant or their sum. `less` gives 1 or 0 |
| 12 to 15 | `beq r2, r3, label`, `bne`, `blt`, `bge` | Branches if r2 is =, ≠, < or ≥ r3 |
| | `set r1, 5`, `jump label` | Short for `add r1, r0, 5` and `beq r0, r0, label` |
| | `.memory 1000`, then `.words 1, 2, 3` | Memory's size, and its contents from address 0 on. The rest is zero |
| | `.lookup title, r7` | Marks the next instruction: a lookup of the kind `title` begins there. Its key is r7's value just before that instruction |
| | `.done` | Marks the next instruction: work outside any lookup begins there |
| | `label:`, `name = 0x10`, `; comment` | A constant is a sum of numbers and names, such as `name + -1` |

Lines end with LF or CR LF. `assemble` refuses a line that has a CR with more than white space on both
sides of it, even in a comment. It names the first such line, ahead of any other mistake in a line.

### Labels and marks
A label names the first instruction or `.words` line that's on its own line or below it. Blank lines,
comments, other labels, `name = …` lines, marks and `.memory` are passed over.

| If it names | The label is |
|-|-|
| a `.words` line | The address at which that line's words begin. The line may have none, so `end: .words` is the address just past the data above it |
| an instruction | That instruction's position, counting from 0 |
| neither | The position just past the last instruction |

Data may come before, between or after the instructions, but its words have to be below `.memory`.
A label is the same plain number wherever it's used: in an address, a constant, a `.words` line, or
a `name = …` line below the label.

    .memory 64
    postings: .words 2, 0            ; postings is 0
    lengths:  .words 100, 200, 300   ; lengths is 2
    load r1, [postings]
    load r2, [r1 + lengths]
    halt r2                          ; The answer is 300.

`assemble` refuses a branch or jump whose target has a label on data in it, alone or in a sum, even if
it would never run. **A name from a `name = …` line is a plain number, and isn't checked.** So after
`again = lengths`, `jump again` is accepted, and goes to instruction 2.

A mark takes no position and no cycle. It needs an instruction below it, and an instruction can have
only one. A kind's name is spelled like a label's, but never clashes with one, and several marks may
name one kind.

### Byte programs
A byte program is `RUNA`, the number of instructions, memory's size in words, the instructions, and
then memory's first words, to the end of the file. So you can append an index of your own to one
with `cat`. An instruction is its opcode, a byte each for the registers that are called r1, r2 and r3
above, and its constant. Numbers are 32 bits, little-endian.

A program with marks begins with `RUNM` in place of `RUNA`. Between its instructions and its words,
it has the number of marks, which is at least 1, and then each mark, in the code's order. A mark is
three numbers and then its kind's name, with no padding. The numbers are its instruction's position,
its key's register and the name's length in bytes. For `.done`, the last two are 0. The words still
come last, so `cat` still works.

**A byte program that's cut short between two data words** gets no warning. It still runs, with zeros
for the words that it lost, and so may give another answer.

## Options of `run`
| Option | Default | Meaning |
|-|-|-|
| `--latency` | 100 | Cycles that memory takes to answer, from 1 to 1,000,000 |
| `--cache-lines` | 512 | Lines of 16 words in the four-way cache, a power of two from 4 to 2^20 |
| `--scratch-words` | 16 | Addresses that one excursion can store to, up to 64 |
| `--patience` | 4 | A load is paused after this many excursions in a row that found nothing useful |
| `--pause` | 32 | How many of that load's misses the pause lasts. 0 turns pauses off |
| `--guess-words` | off | An excursion [guesses](#guessing-a-missing-word) the words that it doesn't have. It takes no value |
| `--max-steps` | 2^56, the most | Gives up after this many real instructions |

`--max-steps` doesn't count provisional instructions, and each excursion can run nearly as many as the
latency. So **a run at a huge latency can take minutes,** and it prints nothing until it ends.

A run also gives up when the clock runs out, which is once its loads have waited for more than
9 × 10^18 cycles, with or without running ahead. That takes days, even at the largest latency.

The exit code is 0 if the program halted, 1 if it faulted or the run gave up (the report is still
printed), 2 for a bad option or file, and 3 if output couldn't be written.

## Reading the report
A speed is the cycles when only waiting, divided by the cycles when running ahead. Every speed is that
exact quotient rounded to two decimals, and a tie goes up.

The table of loads has a row for each load, and `at` is its position in the code, counting from 0.

| Column | It counts |
|-|-|
| runs, misses | Real executions, and those whose line was neither in the cache nor on its way |
| waited | Cycles that it really waited when running ahead, even for a line that was already on its way. The column adds up to the cycles running ahead, less the instructions |
| excursions, paused | Its misses that started an excursion, and those that didn't |
| useful | Early requests for this load whose line a real load went on to read |
| wasted | Those whose line was evicted first, or was never read |
| impossible | Times that an excursion met this load and didn't know its address |
| needs | The load whose value that address lacked, the last time |

### Right requests can be wasted
The cache is divided into sets of four lines, and each line of 16 words can go in only one set. Lines
compete for room if their addresses differ by a multiple of 4 × `--cache-lines` words, which is 2,048 by
default. A fifth evicts the least recently used, even if that's unread or still on its way, and even if
the rest of the cache is empty.

So **an excursion can evict its own right requests.** They count as wasted, just as wrong guesses do, and
can get their load paused.

- A loop that reads every 512th word uses only 4 of the 128 sets, and has a speed of 1.00. One that reads
  every 528th uses them all, and has about 13.
- A longer latency makes a longer excursion, which can request more than the cache holds. postings.asm
  falls from 51.12 at `--latency 1000` to 3.98 at 3000.

To tell that from wrong guesses:

1. Look at `branches guessed`. If it's 0, as in both of those, no request came from a wrong guess. The
   waste is then from eviction, unless an excursion skipped a store to an unknown address and read the
   old word, or the run gave up before it reached those loads.
2. Run again with `--cache-lines 1048576`, which holds all of memory, so nothing is evicted. If eviction
   was the cause, `useful` and the speed go up. The first loop then has about 13 too, and postings.asm
   has 139.06 at 3000.

Don't go by `wasted` alone in that second run, since a wrongly guessed line now stays until some later
lookup happens to read it. bisect.asm's wasted requests fall from 46,254 to 101, but its useful ones fall
too, and its speed only reaches 1.36.

### Each kind of lookup
A program with any [mark](#writing-programs) gets one more table. It has a row for each kind of
lookup, in the order of their first marks in the source, and then one for the work outside any.

| Column | Meaning |
|-|-|
| count | Lookups begun |
| instructions, cycles | Real instructions, and their cycles when running ahead |
| only waiting | The same instructions' cycles when only waiting |
| speed | Only waiting divided by cycles |
| slowest, key | The most cycles that one lookup took when running ahead, and its key. The earliest wins a tie |
| useful, wasted, impossible | The early requests for loads that an excursion met while it was in this row |
| across | Those useful ones that an excursion made after meeting any mark, even one on the requesting load |
| paused | Misses during a pause. Each is in the row that gets that load's wait, so the load's own mark applies first |

A `-` is the speed of a row with no cycles, the slowest and key where no lookup began, or the count
outside.

A run starts outside. Each time that a marked instruction really runs, any lookup under way ends, and
that instruction, with its wait, belongs to what the mark begins. An instruction that faults begins
nothing. A lookup that's under way when the run stops counts as far as it got.

An excursion starts in its load's row and follows the marks that it meets, but begins and ends no real
lookup. It only meets the stalled load's own mark if it comes round to it again. So a row whose useful
requests are mostly `across` gains from the work before it, and one with few overlaps its own delays.

**One kind can pause another.** A pause belongs to a load, whichever kinds use that load. If it follows a
chain for one kind and then scans for another, the chain uses up its patience, and the scan's misses can
all fall in the pause. The scan then shows a speed of 1.00, as if it couldn't overlap its delays. So if a
row has many `paused`, run again with `--pause 0`, which shows what the pauses cost it.

examples/catalog.asm builds an index, and then answers 500 queries. Each finds a term by binary search,
adds up the lengths of that term's books, and reads one count of loans. Its report ends:

```
lookup     count  instructions   cycles  only waiting   speed  slowest    key  useful  across  wasted  impossible  paused
term         500        28,010   33,110       141,210    4.26      453    207   1,084   1,069     171           0       0
books        500        21,000  118,801       466,200    3.92      242   1634   3,481      22      37       4,238       0
loans        500           500      500        50,500  101.00        1  31522     500     500       0         528       0
(outside)      -       285,627  285,627       285,627    1.00        -      -       0       0       0           0       0
```

- **(outside)** is nearly all building the index. It never waits, and takes most of the cycles. That's
  why the whole run is only 2.15 times as fast, though every kind of lookup gains more.
- **term** gains from the work before it, as 1,069 of its 1,084 useful requests are across. The next
  search runs ahead while the last query's books are awaited. Its own guesses help little. It also has
  the slowest lookup of all, 453 cycles for the term 207.
- **books** overlaps its own delays, as only 22 of its 3,481 are across. It still takes the most cycles
  of the three, since it waits once for its list and then once for all the lengths. The table of loads
  shows that, with 47,801 cycles waited at load 27 and 50,000 at load 28.
- **loans** is one load, with nothing of its own to overlap. All 500 were requested during `books`, so
  each takes one cycle.

### Guessing a missing word
With `--guess-words`, an excursion that doesn't have a load's word carries on with a guess: the word
that the same load got the last time that it really finished. That goes for the stalled load, and for
any load that the excursion meets and gets no word for. A load that has never finished has no guess.

- The excursion calculates with a guess, and can store it and load it back. What comes of that is a
  guess too. A calculation with an operand that's neither known nor guessed has no guess.
- A load that finds an unknown value with no guess in the scratch store still takes its own guess.
- A branch on a guess goes the way that the guess says, and still counts under `branches guessed`. If
  either operand is neither known nor guessed, it goes as it last really did.
- **A guess never makes an address.** The word is still unknown, so a load whose address comes from it
  is impossible, and such a store is skipped. Guessing therefore won't follow a linked list, and doesn't
  help a list whose index counts down from its length, since each address there comes from the guess.

Guessing costs no cycles, and doesn't change the answer, the instructions or the cycles when only
waiting. But **a guess can lose time as well as gain it.** A wrong one can lead the excursion away from
the loads that come next, and its wasted requests can evict lines that are still needed. Even a right
one can spend the excursion on work that has nothing to request. examples/lengths.asm has two kinds of
list, each about as long as the one before:

| Kind | Cycles | With `--guess-words` | Why |
|-|-|-|-|
| spread | 26,920 | 17,920 | Each entry has its own line. The excursion now stays in the list and requests them all, so most lists wait once and not twice |
| packed | 6,576 | 10,276 | The entries share the length's line. The excursion used to leave each list after one entry, and so reached many more lists |

## What's proved
The three promises hold for any program and any options:

1. **A run ends with the same answer or fault, registers and memory** as it would with no cache and no
   excursions. No excursion, guess or mark changes those, the instructions or the cycles when only
   waiting. If the clock runs out, this holds up to where the run stopped, and a guess can move that point.
2. **A load with an unknown register in its address requests nothing,** and counts as impossible. A word
   that hasn't arrived is unknown, even if there's a guess at it, and so is whatever is calculated from
   one. A guessed branch makes nothing unknown, so a counter that runs up to a guess can still make an
   address.
3. **A load is paused just when it has run out of patience.** It sits out exactly the set number of
   misses, and then has its full patience again. Every other miss starts one excursion, which counts
   against that patience until a real load reads a line that it, or a later one of that load's, requested.

These are proved too:

- **Known values.** What an excursion knows is what the real run would have there, until it guesses a
  branch or skips a store to an unknown address. After that, it may request an address that the real
  run never uses.
- **Requests.** An excursion requests a load's known address unless that's outside memory, in the scratch
  store, in the cache or on its way. Only that and real loads bring lines in. A line isn't requested
  again until it's evicted, though that can happen even before it arrives.
- **Guessed words** are remembered, calculated with, stored and branched on [as above](#guessing-a-missing-word),
  and there are none without the option. An excursion never uses a word that hasn't arrived, though a
  guess may be an earlier copy of one.
- **Counts.** Each miss, wait and early request is counted once, for its own load. However a run stops,
  the table of lookups adds up to its instructions, both kinds of cycles, its early requests and its
  misses during a pause. No count in that table is negative.
- **The scratch store** keeps each store to a known address, or else the excursion ends. It returns the
  last value put at an address, and refuses only a new address when it's full. A run allocates no memory
  between its first instruction and its last.
- **No program file crashes `run`,** from reading the file to printing the report, if the computer has
  enough memory. That doesn't cover `assemble`, or reading the command line and printing an error.

The claims are beside the code that they're about. Nothing in src/proofs ever runs in the program, and
nor does any `spec fn` or `proof fn`.

## What's only tested
The proofs rest on these parts, so **no figure for cycles or speed is proved to be right.**

- **Instructions and timing:** what each instruction does, how long a load waits, which line is evicted,
  which way each branch last went, and how far an excursion gets. These and every count, including
  `needs`, `branches guessed` and `ended by a full scratch store`, are compared with a slow, plain model
  on random programs and long runs.
- **Marks:** which row gets each count, and its slowest lookup and key, are compared with that model too.
  Random programs check that marks change no cycle and no other count.
- **The way in and out:** that the processor gets the program in the file and the options that you gave,
  and that the report totals, rounds and prints what was counted.
- **The assembler:** labels, marks and line ends are tested on generated sources, and the rest by
  examples, which include the exact bytes of every operation. Its indexes and counters are checked as
  it runs.

`stet prove --thorough` checks the proofs, and `stet test --thorough --scripts` runs the tests. Those in
src/commands run the whole command.
