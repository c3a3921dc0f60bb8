// Follows a program's marks, and shares out a run among its kinds of lookup.
import ./instruction { Register, Word }
import ./mark { Mark }

// The row for work outside any lookup. The kinds follow it, in the order of their first marks.
pub const outside = 0

// How long a part of a run took.
pub data Time { instructions: Int = 0, cycles: Int = 0, baseline_cycles: Int = 0 }

pub data Slowest { cycles: Int, key: Word }

pub data Row {
  name: Text,
  count: Int = 0,  // Lookups begun.
  time: Time = Time {},
  slowest: Slowest? = none,

  // These are about the loads that an excursion met while it was in this row.
  requested: Int = 0,
  useful: Int = 0,
  across: Int = 0,  // The useful requests that were made after meeting any mark.
  impossible: Int = 0,
}

pub fn Row.wasted(self) -> Int { @requested - @useful }

// Where a mark leads.
pub data Entry { row: Size, key: Register }

pub type Lookups {
  entries: List<Entry?>,  // Indexed by position in the code, or empty if there are no marks.
  pub readonly rows: List<Row>,

  // The work that's under way. Its row only gets its time when it ends, so that an instruction with
  // no mark has nothing to count.
  pub readonly current: Size = outside,
  key: Word = 0,
  pub readonly began: Time = Time {},
}

pub fn Lookups.new(marks: [Mark], code_size: Size) -> Lookups {
  require every each_mark in marks { each_mark.position < code_size }

  var entries = List<Entry?>(), rows: List<Row> = [Row { name: "(outside)" }]
  var row_of = Map<Text, Size>()
  if not marks.is_empty() { entries = List.filled(code_size, none) }
  for each_mark in marks {
    entries[each_mark.position] = match each_mark.begins {
      :outside => Entry { row: outside, key: 0 }
      :lookup(kind, key) => {
        row = row_of.get_or_insert(kind, rows.size)
        if row == rows.size { rows.push(Row { name: kind }) }
        Entry { row, key }
      }
    }
  }

  Lookups { entries, rows }
}

pub fn Lookups.has_marks(self) -> Bool { not @entries.is_empty() }

// Returns none if there's no marked instruction at this position.
pub inline fn Lookups.entry_at(self, position: Size) -> Entry? { try @entries.get(position) }

// Ends the work that's under way, and begins work in this row. `now` is the whole run so far.
pub fn Lookups.begin(edit self, row: Size, key: Word, now: Time) {
  @end(now)
  @current = row
  @key = key
  if row != outside { @rows[row].count += 1 }
}

// Ends the work that's under way, which leaves the run outside.
pub fn Lookups.end(edit self, now: Time) {
  edit row = @rows[@current]
  cycles = now.cycles - @began.cycles
  row.time.instructions += now.instructions - @began.instructions
  row.time.cycles += cycles
  row.time.baseline_cycles += now.baseline_cycles - @began.baseline_cycles

  // The earliest wins a tie.
  was_as_slow = row.slowest is some(slowest) and slowest.cycles >= cycles
  if @current != outside and not was_as_slow { row.slowest = Slowest { cycles, key: @key } }

  @current = outside
  @began = now
}

pub fn Lookups.count_request(edit self, row: Size) { @rows[row].requested += 1 }
pub fn Lookups.count_impossible(edit self, row: Size) { @rows[row].impossible += 1 }

pub fn Lookups.count_useful(edit self, row: Size, is_across: Bool) {
  @rows[row].useful += 1
  @rows[row].across += Int(is_across)
}
