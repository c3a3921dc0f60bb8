// A four-way cache that replaces the least recently used line. It only decides how long loads take.
// The words themselves stay in the machine's memory, so nothing here can change one.
import ./instruction { Word }

pub const words_per_line = 16
const ways = 4

pub type Cycle = Int

pub const max_latency = 1_000_000
pub type Latency = Int where 1 <= it <= max_latency

pub type LineCount = Int
  where ways <= it <= 1 << 20 and it.is_power_of_two(), "must be a power of two from 4 to 1048576"

// No address is in this line, so it marks a way that's empty.
const no_line = Word.max_value()

type Way = Int where 0 <= it < ways

// Where an early request came from: the load that was met provisionally, the slow load that started
// the excursion, and which of that one's excursions it was. It's for a row of the table of lookups,
// and is across if the excursion had met a mark. Every line has room for one, so it's kept small. A
// byte program counts its instructions in 32 bits, so its positions and its rows fit in that.
pub data Origin { load: u32, trigger: u32, excursion: Int, row: u32, is_across: Bool }

// A line has an origin from its early request until a real load first reads it.
type Line { arrives: Cycle = 0, last_used: Cycle = -1, origin: Origin? = none }

// The lines that compete for room. Their numbers are kept together, as every lookup reads them.
type LineSet { numbers: [Word; ways] = [no_line; ways], lines: [Line; ways] = [Line {}; ways] }
  // No line is here twice.
  claim every way in 0..ways {
    every other in 0..way { @numbers[way] == no_line or @numbers[way] != @numbers[other] }
  }

pub type Cache { sets: List<LineSet>, pub readonly latency: Latency }
  where sets.size.is_power_of_two()

// What a real load met. It's the first to read a line that was requested early if it has an origin.
pub data Access { wait: Int, is_miss: Bool, origin: Origin? = none }

pub fn Cache.new(line_count: LineCount, latency: Latency) -> Cache {
  claim every address: Word { result.arrival(address) is none }
  claim every load: Size { result.unread(load) == 0 }
  claim every row: Size { result.unread_for_row(row) == 0 }

  Cache { sets: List.filled(line_count / ways, LineSet {}), latency }
}

pub inline fn Cache.read(edit self, address: Word, now: Cycle) -> Access {
  proved require 0 <= now <= Int.max_value() - @latency

  claim never panics
  claim result.is_miss == ((old self).arrival(address) is none)
  claim if result.is_miss {
    result.wait == @latency and @has_fetched(old self, address, now)
  } else {
    every other: Word { @arrival(other) == (old self).arrival(other) }
  }

  // No load waits for longer than the latency.
  claim if (old self).is_asked_by(now) { 0 <= result.wait <= @latency and @is_asked_by(now) }

  // Only the first real load of a line is told its origin.
  claim result.origin == (old self).origin(address) and @has_set_origin(old self, address, none)
  claim every load: Size {
    @unread(load) + Int(result.origin?.load == load) <= (old self).unread(load)
  }

  claim every row: Size {
    @unread_for_row(row) + Int(result.origin?.row == row) <= (old self).unread_for_row(row)
  }

  number = address / words_per_line
  edit set = @sets[@set_index(number)]
  way = set.find(number) else {
    // The line is used when it arrives, so no request that's made during the wait can evict it.
    arrives = now + @latency
    set.replace_oldest(number, Line { arrives, last_used: arrives })
    return Access { wait: @latency, is_miss: true }
  }

  edit line = set.lines[way]
  line.last_used = max(now, line.arrives)
  Access { wait: line.last_used - now, is_miss: false, origin: line.origin.take() }
}

pub inline fn Cache.request_early(edit self, address: Word, now: Cycle, origin: Origin) {
  proved require @arrival(address) is none and now <= Int.max_value() - @latency

  claim never panics
  claim @has_fetched(old self, address, now) and @has_set_origin(old self, address, origin)
  claim every load: Size {
    @unread(load) <= (old self).unread(load) + Int(origin.load == load)
  }

  claim every row: Size {
    @unread_for_row(row) <= (old self).unread_for_row(row) + Int(origin.row == row)
  }

  number = address / words_per_line
  line = Line { arrives: now + @latency, last_used: now, origin }
  @sets[@set_index(number)].replace_oldest(number, line)
}

// Returns when the address's line came or will come, or none if it has to be requested.
pub inline fn Cache.arrival(self, address: Word) -> Cycle? {
  claim never panics
  claim terminates

  number = address / words_per_line
  set = @sets[@set_index(number)]
  set.lines[try set.find(number)].arrives
}

// Where the address's line was requested, if that was early and no real load has read it yet.
pub spec fn Cache.origin(self, address: Word) -> Origin? {
  number = address / words_per_line
  set = @sets[@set_index(number)]
  set.lines[try set.find(number)].origin
}

// How many lines were requested early for this load, and are still waiting to be read.
pub spec fn Cache.unread(self, load: Int) -> Int {
  claim result >= 0

  @sets.sum(set => set.lines.count(line => line.origin?.load == load))
}

// The same, for a row of the table of lookups.
pub spec fn Cache.unread_for_row(self, row: Int) -> Int {
  claim result >= 0

  @sets.sum(set => set.lines.count(line => line.origin?.row == row))
}

// Whether every line was asked for by this time.
pub spec fn Cache.is_asked_by(self, now: Int) -> Bool {
  every address: Word {
    if @arrival(address) is some(cycle) { cycle <= now + @latency }
  }
}

pub spec fn Cache.has_arrived(self, address: Word, now: Int) -> Bool {
  @arrival(address) is some(cycle) and cycle <= now
}

// The address's line takes the whole latency to come. Any other keeps its time, or is evicted.
spec fn Cache.has_fetched(self, earlier: Cache, address: Word, now: Cycle) -> Bool {
  every other: Word {
    if other / words_per_line == address / words_per_line {
      @arrival(other) is some(cycle) and cycle == now + @latency
    } else {
      @arrival(other) is none or @arrival(other) == earlier.arrival(other)
    }
  }
}

// The address's line has this origin. Any other keeps its own, unless it's evicted.
spec fn Cache.has_set_origin(self, earlier: Cache, address: Word, origin: Origin?) -> Bool {
  every other: Word {
    @origin(other)
      == if other / words_per_line == address / words_per_line {
        origin
      } else if @arrival(other) is none {
        none
      } else {
        earlier.origin(other)
      }
  }
}

inline fn Cache.set_index(self, number: Word) -> Int { Int(number) & (@sets.size - 1) }

inline fn LineSet.find(self, number: Word) -> Way? {
  claim never panics
  claim terminates

  for way in 0..ways {
    if @numbers[way] == number { return way }
  }

  none
}

inline fn LineSet.replace_oldest(edit self, number: Word, line: Line) {
  proved require @find(number) is none

  var oldest: Way = 0
  for way in 1..ways {
    if @lines[way].last_used < @lines[oldest].last_used { oldest = way }
  }

  @numbers[oldest] = number
  @lines[oldest] = line
}
