// Follows a program's marks, and shares out a run among its kinds of lookup.
import ./clock { Time }
import ./instruction { Register, Word }
import ./mark { Mark }
import ./tally { Counter, Tally }

// The row for work outside any lookup. The kinds follow it, in the order of their first marks.
pub const outside = 0

pub data Slowest { cycles: Int, key: Word }

pub data Row {
  name: Text,
  count: Int = 0,  // Lookups begun.
  time: Time = Time {},
  slowest: Slowest? = none,
  tally: Tally = Tally {},
  across: Int = 0,  // The useful requests that were made after meeting any mark.
}

pub spec fn Row.is_in_range(self) -> Bool {
  0 <= @count and @time.is_in_range() and @tally.is_in_range() and 0 <= @across <= @tally.useful
}

// Where a mark leads.
pub data Entry { row: Size, key: Register }

pub type Lookups {
  entries: List<Entry?>,  // Indexed by position in the code, as far as the last mark.
  pub readonly rows: List<Row>,

  // The work that's under way. Its row only gets its time when it ends, so that an instruction with
  // no mark has nothing to count.
  pub readonly current: Size = outside,
  key: Word = 0,
  pub readonly began: Time = Time {},
}
  claim @current < @rows.size
  claim every entry in @entries {
    if entry is some(found) { found.row < @rows.size }
  }
  claim every row in @rows { row.is_in_range() }

  // All the time before the work that's under way is in exactly one row.
  claim @began.is_in_range() and @has_shared_out(@began)

  // No lookup is counted without a real instruction of its own.
  claim every at, row in @rows {
    row.count <= row.time.instructions + Int(at == @current and at != outside)
  }

pub fn Lookups.new(marks: [Mark]) -> Lookups {
  require every each_mark in marks { each_mark.position < u32.max_value() }

  claim never panics
  claim result.rows.size <= 1 + marks.size
  claim result.can_end_at(Time {})
  claim every row in result.rows { row.tally == Tally {} }

  var entries = List<Entry?>(), rows: List<Row> = [Row { name: "(outside)" }]
  var row_of = Map<Text, Size>()
  for each_mark in marks {
    invariant every _, row in row_of { row < rows.size }

    entries.grow_to(each_mark.position + 1, none)
    entries[each_mark.position] = match each_mark.begins {
      :outside => Entry { row: outside, key: 0 }
      :lookup(kind, key) => {
        row = row_of.get_or_insert(kind, rows.size)
        if row == rows.size { rows.push(Row { name: kind }) }
        Entry { row, key }
      }
    }
  }

  Lookups { entries, rows }
}

// Returns none if there's no marked instruction at this position.
pub inline fn Lookups.entry_at(self, position: Size) -> Entry? { try @entries.get(position) }

// Ends the work that's under way, and begins work in this row. `now` is the whole run so far.
pub inline fn Lookups.begin(edit self, row: Size, key: Word, now: Time) {
  proved require row < @rows.size and @can_end_at(now)

  claim never panics
  claim @began == now and @has_tallies_of(old self)

  @end(now)
  @current = row
  @key = key
  if row != outside { @rows[row].count += 1 }
}

// Ends the work that's under way, which leaves the run outside.
pub inline fn Lookups.end(edit self, now: Time) {
  proved require @can_end_at(now)

  claim never panics
  claim @began == now and @current == outside and @has_tallies_of(old self)

  edit row = @rows[@current]
  taken = now.since(@began)
  row.time = row.time.plus(taken)

  // The earliest wins a tie.
  cycles = taken.cycles()
  was_as_slow = row.slowest is some(slowest) and slowest.cycles >= cycles
  if @current != outside and not was_as_slow { row.slowest = Slowest { cycles, key: @key } }

  @current = outside
  @began = now
}

// Only a useful request can be across.
pub inline fn Lookups.count(edit self, row: Size, counter: Counter, is_across: Bool = false) {
  proved require row < @rows.size
  proved require if counter is :useful { @rows[row].tally.wasted() > 0 } else { not is_across }

  claim every other: Counter {
    @total(other) == (old self).total(other) + Int(other == counter)
  }

  claim every at, earlier in old @rows {
    @rows[at].tally.wasted() - earlier.tally.wasted()
      == if at == row { Int(counter is :requested) - Int(counter is :useful) } else { 0 }
  }

  claim @is_in_same_work(old self)

  @rows[row].tally.get(counter) += 1
  @rows[row].across += Int(is_across)
}

// Whether time has only gone forward, and a lookup that's under way has had an instruction.
pub spec fn Lookups.can_end_at(self, now: Time) -> Bool {
  now.is_in_range()
    and now.has_reached(@began)
    and (@current == outside or @began.instructions < now.instructions)
}

// Whether the rows' times add up to this.
pub spec fn Lookups.has_shared_out(self, time: Time) -> Bool {
  @rows.sum(row => row.time.instructions) == time.instructions
    and @rows.sum(row => row.time.waited) == time.waited
    and @rows.sum(row => row.time.baseline_waited) == time.baseline_waited
}

pub spec fn Lookups.total(self, counter: Counter) -> Int {
  @rows.sum(row => row.tally.get(counter))
}

// Whether no real work has begun or ended since then.
pub spec fn Lookups.is_in_same_work(self, earlier: Lookups) -> Bool {
  @began == earlier.began and @current == earlier.current
}

spec fn Lookups.has_tallies_of(self, earlier: Lookups) -> Bool {
  @rows.size == earlier.rows.size
    and every at, row in @rows { row.tally == earlier.rows[at].tally }
    and every counter: Counter { @total(counter) == earlier.total(counter) }
}
