// A slow and plain processor, for comparison. It shares only types with the real one. Unlike that,
// it has one set of registers that it saves and restores, counts waste as lines are evicted, and
// remembers every excursion and every lookup.
import ./instruction { Instruction, Word }
import ./machine { Ending }
import ./mark { Mark }
import ./processor { Settings }
import ./program { Program }

pub data ModelLoad {
  runs: Int = 0,
  misses: Int = 0,
  waited: Int = 0,
  excursions: Int = 0,
  paused: Int = 0,
  useful: Int = 0,
  wasted: Int = 0,
  impossible: Int = 0,
  needs: Int? = none,
}

// If `missing` names a load, the word is a guess, or else it's meaningless.
type Cell { word: Word, missing: Int? = none, is_guess: Bool = false }

fn Cell.has_word(self) -> Bool { @missing is none or @is_guess }

type Request { load: Int, trip: Int, kind: Text, marks_met: Int }
type Held { number: Int, arrives: Int, unread: Request? = none }
type Trip { trigger: Int, was_useful: Bool = false, is_paid_for: Bool = false }

// What became of an early request.
pub type Fate = useful_within | useful_across | wasted | impossible

const outside = "(outside)"

// One lookup, or a stretch of work outside any.
pub data Stretch {
  kind: Text,
  key: Word = 0,
  instructions: Int = 0,
  cycles: Int = 0,
  paused: Int = 0,
}

pub type Model {
  code: List<Instruction>,
  marks: List<Mark>,
  settings: Settings,
  runs_ahead: Bool,
  registers: List<Cell>,
  position: Int = 0,
  lines: List<Held> = [],  // The least recently used is first.
  trips: List<Trip> = [],
  pauses: Map<Int, Int> = Map(),
  taken: Map<Int, Bool> = Map(),
  finished: Map<Int, Word> = Map(),  // What each load got when it last really finished.
  met: List<Text> = [],  // The kinds of the marks that the latest excursion has met.
  pub readonly fates: Map<(Text, Fate), Int> = Map(),  // How many there were for each kind.
  pub readonly memory: List<Word>,
  pub readonly loads: List<ModelLoad>,
  pub readonly stretches: List<Stretch> = [Stretch { kind: outside }],
  pub readonly cycles: Int = 0,
  pub readonly guessed_branches: Int = 0,
  pub readonly overflows: Int = 0,
}

pub fn Model.new(program: Program, settings: Settings, runs_ahead: Bool) -> Model {
  Model {
    code: program.code,
    marks: program.marks,
    settings,
    runs_ahead,
    registers: List.filled(16, Cell { word: 0 }),
    memory: List.filled_by(program.memory_size, i => program.words.get(i) else 0),
    loads: List.filled(program.code.size, ModelLoad {}),
  }
}

pub fn Model.words_in_registers(self) -> List<Word> { @registers.map(cell => cell.word) }

pub fn Model.run(edit self, max_steps: Int) -> Ending {
  var ending: Ending? = none
  for _ in 0..max_steps {
    if ending is none { ending = @real_step() }
  }

  for held in copy @lines {
    if held.unread is some(request) { @waste(request) }
  }

  ending else :out_of_steps
}

// The kinds in the order of their first marks, after the work outside.
pub fn Model.kinds(self) -> List<Text> {
  var kinds: List<Text> = [outside]
  for each_mark in @marks {
    if each_mark.begins is :lookup(kind, _) { kinds.push_unique(kind) }
  }

  kinds
}

// What the next instruction's mark begins, if it has one.
fn Model.marked(self) -> Stretch? {
  found = try @marks.first_where(each_mark => each_mark.position == @position)
  match found.begins {
    :lookup(kind, key) => Stretch { kind, key: @registers[key].word }
    :outside => Stretch { kind: outside }
  }
}

// The word that's written, the address, or for a branch 1 if it's taken.
fn Model.evaluate(self, current: Instruction) -> Word {
  x = i128(@registers[current.left].word)
  y = i128(@registers[current.right].word)
  z = (y + current.constant) % (1 << 32)
  exact: i128 = match current.operation {
    :add | :load | :store | :halt => x + z
    :sub => x - z + (1 << 32)
    :mul => x * z
    :band => x & z
    :bor => x | z
    :bxor => x ^ z
    :shl => x * Int(2).pow(Int(z % 32))
    :shr => x / Int(2).pow(Int(z % 32))
    :less => Int(x < z)
    :beq => Int(x == y)
    :bne => Int(x != y)
    :blt => Int(x < y)
    :bge => Int(x >= y)
  }

  Word(exact % (1 << 32))
}

fn Model.real_step(edit self) -> Ending? {
  at = @position
  current = @code.get(at) else return :no_instruction(at)
  value = @evaluate(current)
  if current.operation is :load | :store and value >= @memory.size {
    return :bad_address(at, value)
  }

  if @marked() is some(begun) { @stretches.push(begun) }

  started = @cycles
  paused_before = @loads[at].paused
  if current.operation is :load { @wait_for(Int(value) / 16) }
  @loads[at].waited += @cycles - started

  @cycles += 1
  edit stretch = @stretches[@stretches.size - 1]
  stretch.instructions += 1
  stretch.cycles += @cycles - started
  stretch.paused += @loads[at].paused - paused_before

  @position += 1
  match current.operation {
    :halt => return :halted(@registers[current.subject].word)
    :load => {
      @registers[current.subject] = Cell { word: @memory[value] }
      @finished[at] = @memory[value]
    }
    :store => @memory[value] = @registers[current.subject].word
    :beq | :bne | :blt | :bge => {
      @taken[at] = value == 1
      if value == 1 { @position = current.constant }
    }
    else => @registers[current.subject] = Cell { word: value }
  }

  none
}

fn Model.wait_for(edit self, number: Int) {
  @loads[@position].runs += 1
  if not @lines.any(held => held.number == number) {
    @loads[@position].misses += 1
    @fetch(Held { number, arrives: @cycles + @settings.latency }, number)
    if @runs_ahead and @may_run_ahead() { @run_ahead(number) }
  }

  held = @lines.remove(@lines.find_where(line => line.number == number) else panic("evicted"))
  if held.unread is some(request) {
    @loads[request.load].useful += 1
    @fates.increment(
      (request.kind, if request.marks_met > 0 { :useful_across } else { :useful_within })
    )
    @trips[request.trip].was_useful = true
  }

  @cycles = max(@cycles, held.arrives)
  @lines.push(Held { ..held, unread: none })
}

fn Model.waste(edit self, request: Request) {
  @loads[request.load].wasted += 1
  @fates.increment((request.kind, :wasted))
}

fn Model.fetch(edit self, held: Held, awaited: Int) {
  sets = @settings.cache_lines / 4
  rivals = @lines.filter(line => line.number % sets == held.number % sets)
  if rivals.size == 4 and rivals.first_where(line => line.number != awaited) is some(victim) {
    if victim.unread is some(request) { @waste(request) }
    @lines.retain(line => line.number != victim.number)
  }

  @lines.push(held)
}

fn Model.may_run_ahead(edit self) -> Bool {
  at = @position
  patience = @settings.policy.patience
  own = @trips.filter(trip => trip.trigger == at and not trip.is_paid_for)
  if own.size >= patience and not own.last_items(patience).any(trip => trip.was_useful) {
    @pauses[at] = @settings.policy.pause
    for edit trip in @trips {
      if trip.trigger == at { trip.is_paid_for = true }
    }
  }

  if (@pauses.get(at) else 0) == 0 { return true }
  @pauses.get_or_insert(at, 0) -= 1
  @loads[at].paused += 1
  false
}

fn Model.run_ahead(edit self, awaited: Int) {
  saved = (copy @registers, @position)
  @loads[@position].excursions += 1
  @trips.push(Trip { trigger: @position })
  @met.clear()
  @registers[@code[@position].subject] =
    @with_guess(@position, Cell { word: 0, missing: @position })
  @position += 1

  var stores = Map<Word, Cell>()
  arrives = @cycles + @settings.latency
  @cycles += 1
  while @cycles < arrives and @provisional_step(edit stores, awaited) { @cycles += 1 }
  (@registers, @position) = saved
}

// What the load at `at` carries on with, when it got this.
fn Model.with_guess(self, at: Int, got: Cell) -> Cell {
  if got.has_word() or not @settings.guess_words { return got }
  word = @finished.get(at) else return got
  Cell { ..got, word, is_guess: true }
}

fn Model.provisional_kind(self) -> Text { @met.last() else @stretches[@stretches.size - 1].kind }

// Returns false if the excursion can't go on.
fn Model.provisional_step(edit self, edit stores: Map<Word, Cell>, awaited: Int) -> Bool {
  at = @position
  current = @code.get(at) else return false
  if @marked() is some(passed) { @met.push(passed.kind) }

  value = @evaluate(current)
  missing = @registers[current.left].missing else @registers[current.right].missing
  has_words = @registers[current.left].has_word() and @registers[current.right].has_word()
  if current.operation is :load | :store and missing is none and value >= @memory.size {
    return false
  }

  @position += 1
  match current.operation {
    :halt => return false
    :load => {
      if missing is not none {
        @loads[at].impossible += 1
        @loads[at].needs = missing
        @fates.increment((@provisional_kind(), :impossible))
      }

      found = if missing is none {
        stores.get(value) else @provisional_read(at, value, awaited)
      } else {
        none
      }

      @registers[current.subject] = @with_guess(at, found else Cell { word: 0, missing: at })
    }
    :store => if missing is none {
      stores[value] = @registers[current.subject]
      if stores.size > @settings.scratch_words {
        @overflows += 1
        return false
      }
    }
    :beq | :bne | :blt | :bge => {
      if missing is not none { @guessed_branches += 1 }
      taken = if has_words { value == 1 } else { @taken.get(at) else false }
      if taken { @position = current.constant }
    }
    else => @registers[current.subject] = Cell {
      word: value,
      missing,
      is_guess: has_words and missing is not none,
    }
  }

  true
}

fn Model.provisional_read(edit self, at: Int, address: Word, awaited: Int) -> Cell? {
  number = Int(address) / 16
  if @lines.first_where(line => line.number == number) is some(held) {
    return if held.arrives <= @cycles { Cell { word: @memory[address] } } else { none }
  }

  unread = Request {
    load: at,
    trip: @trips.size - 1,
    kind: @provisional_kind(),
    marks_met: @met.size,
  }

  @fetch(Held { number, arrives: @cycles + @settings.latency, unread }, awaited)
  none
}
