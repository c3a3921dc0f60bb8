// Follows a program's marks, and shares out a run among its kinds of lookup.
import ./counts { LoadCounts }
import ./instruction { Register, Word }
import ./mark { Mark }

// The row for work outside any lookup. The kinds follow it, in the order of their first marks.
pub const outside = 0

// How long a part of a run took.
pub data Time { instructions: Int = 0, cycles: Int = 0, baseline_cycles: Int = 0 }

pub data Slowest { cycles: Int, key: Word }

pub data Row {
  name: Text,
  count: Int = 0,  // Lookups begun.
  time: Time = Time {},
  slowest: Slowest? = none,
  paused: Int = 0,  // Real misses that started no excursion.

  // These are about the loads that an excursion met while it was in this row.
  requested: Int = 0,
  useful: Int = 0,
  across: Int = 0,  // The useful requests that were made after meeting any mark.
  impossible: Int = 0,
}

pub fn Row.wasted(self) -> Int {
  claim @useful + result == @requested

  @requested - @useful
}

pub spec fn Row.is_in_range(self) -> Bool {
  0 <= @count
    and 0 <= @time.instructions
    and 0 <= @time.cycles
    and 0 <= @time.baseline_cycles
    and 0 <= @paused
    and 0 <= @across <= @useful <= @requested
    and 0 <= @impossible
}

// Where a mark leads.
pub data Entry { row: Size, key: Register }

pub type Lookups {
  entries: List<Entry?>,  // Indexed by position in the code, or empty if there are no marks.
  pub readonly rows: List<Row>,

  // The work that's under way. Its row only gets its time when it ends, so that an instruction with
  // no mark has nothing to count.
  pub readonly current: Size = outside,
  key: Word = 0,
  pub readonly began: Time = Time {},
}
  claim @current < @rows.size
  claim every entry in @entries {
    if entry is some(found) { found.row < @rows.size }
  }
  claim every row in @rows { row.is_in_range() }

  // All the time before the work that's under way is in exactly one row.
  claim @rows.sum(row => row.time.instructions) == @began.instructions
  claim @rows.sum(row => row.time.cycles) == @began.cycles
  claim @rows.sum(row => row.time.baseline_cycles) == @began.baseline_cycles

  // No lookup is counted without a real instruction of its own.
  claim every at, row in @rows {
    row.count <= row.time.instructions + Int(at == @current and at != outside)
  }

pub fn Lookups.new(marks: [Mark], code_size: Size) -> Lookups {
  require every each_mark in marks { each_mark.position < code_size }

  claim never panics
  claim result.rows.size <= 1 + marks.size
  claim result.can_end_at(Time {})
  claim every row in result.rows {
    row.requested == 0 and row.useful == 0 and row.impossible == 0 and row.paused == 0
  }

  var entries = List<Entry?>(), rows: List<Row> = [Row { name: "(outside)" }]
  var row_of = Map<Text, Size>()
  if not marks.is_empty() { entries = List.filled(code_size, none) }
  for each_mark in marks {
    invariant every _, row in row_of { row < rows.size }

    entries[each_mark.position] = match each_mark.begins {
      :outside => Entry { row: outside, key: 0 }
      :lookup(kind, key) => {
        row = row_of.get_or_insert(kind, rows.size)
        if row == rows.size { rows.push(Row { name: kind }) }
        Entry { row, key }
      }
    }
  }

  Lookups { entries, rows }
}

pub fn Lookups.has_marks(self) -> Bool { not @entries.is_empty() }

// Returns none if there's no marked instruction at this position.
pub inline fn Lookups.entry_at(self, position: Size) -> Entry? { try @entries.get(position) }

// Ends the work that's under way, and begins work in this row. `now` is the whole run so far.
pub fn Lookups.begin(edit self, row: Size, key: Word, now: Time) {
  proved require row < @rows.size and @can_end_at(now) and now.instructions < Int.max_value()

  claim never panics
  claim @began == now and @has_counts_of(old self)

  @end(now)
  @current = row
  @key = key
  if row != outside { @rows[row].count += 1 }
}

// Ends the work that's under way, which leaves the run outside.
pub fn Lookups.end(edit self, now: Time) {
  proved require @can_end_at(now)

  claim never panics
  claim @began == now and @current == outside and @has_counts_of(old self)

  edit row = @rows[@current]
  cycles = now.cycles - @began.cycles
  row.time.instructions += now.instructions - @began.instructions
  row.time.cycles += cycles
  row.time.baseline_cycles += now.baseline_cycles - @began.baseline_cycles

  // The earliest wins a tie.
  was_as_slow = row.slowest is some(slowest) and slowest.cycles >= cycles
  if @current != outside and not was_as_slow { row.slowest = Slowest { cycles, key: @key } }

  @current = outside
  @began = now
}

pub fn Lookups.count_request(edit self, row: Size) {
  claim @has_gained(old self, requested: 1, useful: 0, impossible: 0, paused: 0)
  claim every at, tally in @rows {
    tally.requested - tally.useful
      == (old @rows)[at].requested - (old @rows)[at].useful + Int(at == row)
  }

  claim @is_in_same_work(old self)

  @rows[row].requested += 1
}

pub fn Lookups.count_impossible(edit self, row: Size) {
  claim @has_gained(old self, requested: 0, useful: 0, impossible: 1, paused: 0)
  claim every at, tally in @rows {
    tally.requested - tally.useful == (old @rows)[at].requested - (old @rows)[at].useful
  }

  claim @is_in_same_work(old self)

  @rows[row].impossible += 1
}

pub fn Lookups.count_useful(edit self, row: Size, is_across: Bool) {
  proved require row < @rows.size and @rows[row].useful < @rows[row].requested

  claim @has_gained(old self, requested: 0, useful: 1, impossible: 0, paused: 0)

  @rows[row].useful += 1
  @rows[row].across += Int(is_across)
}

// A miss during a pause belongs to the work that's under way, as its wait does.
pub fn Lookups.count_paused(edit self) {
  claim @has_gained(old self, requested: 0, useful: 0, impossible: 0, paused: 1)

  @rows[@current].paused += 1
}

// Whether time has only gone forward, and a lookup that's under way has had an instruction.
pub spec fn Lookups.can_end_by(self, instructions: Int, cycles: Int, baseline_cycles: Int) -> Bool {
  @began.instructions + Int(@current != outside) <= instructions
    and @began.cycles <= cycles
    and @began.baseline_cycles <= baseline_cycles
}

pub spec fn Lookups.can_end_at(self, now: Time) -> Bool {
  @can_end_by(now.instructions, now.cycles, now.baseline_cycles)
}

// Whether the rows have the same early requests and paused misses in all as the loads do.
pub spec fn Lookups.has_shared_out_counts(self, loads: [LoadCounts]) -> Bool {
  @rows.sum(row => row.requested) == loads.sum(load => load.requested)
    and @rows.sum(row => row.useful) == loads.sum(load => load.useful)
    and @rows.sum(row => row.impossible) == loads.sum(load => load.impossible)
    and @rows.sum(row => row.paused) == loads.sum(load => load.paused)
}

// Whether no real work has begun or ended since then.
pub spec fn Lookups.is_in_same_work(self, earlier: Lookups) -> Bool {
  @began == earlier.began and @current == earlier.current and @has_marks() == earlier.has_marks()
}

spec fn Lookups.has_counts_of(self, earlier: Lookups) -> Bool {
  @rows.size == earlier.rows.size
    and @has_gained(earlier, requested: 0, useful: 0, impossible: 0, paused: 0)
    and every at, row in @rows {
      row.requested == earlier.rows[at].requested and row.useful == earlier.rows[at].useful
    }
}

// Whether the rows have just this many more early requests and paused misses in all.
spec fn Lookups.has_gained(
  self,
  earlier: Lookups,
  requested: Int,
  useful: Int,
  impossible: Int,
  paused: Int,
) -> Bool {
  @rows.sum(row => row.requested) == earlier.rows.sum(row => row.requested) + requested
    and @rows.sum(row => row.useful) == earlier.rows.sum(row => row.useful) + useful
    and @rows.sum(row => row.impossible) == earlier.rows.sum(row => row.impossible) + impossible
    and @rows.sum(row => row.paused) == earlier.rows.sum(row => row.paused) + paused
}
