// The processor's state, and what's always true of it. Each of its three jobs has a part: `run`
// steps the machine and calls `time_load` at each load, which calls `run_ahead` while a miss waits.
import ./cache { Access, Cache, Cycle, Latency, LineCount, Origin }
import ./clock { Time, max_instructions, max_waited }
import ./counts { Counts, LoadCounts, no_count_is_above_the_events }
import ./excursion { Excursion, guess_at }
import ./features { Features }
import ./instruction { Instruction, Word }
import ./lookups { Lookups }
import ./machine { Ending, Machine, plain_run }
import ./mark { Mark }
import ./scratch { Capacity }
import ./tally { Counter }
import ./throttle { Policy, Throttle }

part processor/run, processor/time_load, processor/run_ahead, proofs/processor

pub data Settings {
  latency: Latency,
  cache_lines: LineCount,
  scratch_words: Capacity,
  policy: Policy,
  guess_words: Bool = false,
}

pub type Processor {
  cache: Cache,
  baseline_cache: Cache,  // It sees only real loads, so one pass times both processors.
  excursion: Excursion,
  policy: Policy,
  pub readonly features: Features,

  // These have an entry for each position in the code.
  throttles: List<Throttle>,
  last_taken: List<Bool>,
  guesses: List<Word?>,  // The word that each load last really got, if words are guessed.
  pub readonly counts: Counts,

  pub readonly lookups: Lookups,
} where @throttles.size == @counts.loads.size == @last_taken.size == @guesses.size
  // An Origin has room for any position and any row.
  claim @throttles.size <= u32.max_value() and @lookups.rows.size <= 1 + u32.max_value()

  // No count overflows, and each cycle of waiting is counted for one load.
  claim @counts.is_in_range() and @counts.has_shared_out_waits()

  // Each miss is counted once, as an excursion that its load's throttle allowed or as paused.
  claim every position, load in @counts.loads {
    load.excursions == @throttles[position].excursions
      and load.misses == load.excursions + load.tally.paused
  }

  // Nothing is ever requested early for the processor that only waits.
  claim every address: Word { @baseline_cache.origin(address) is none }

  // The wasted count is never negative. It includes each request whose line is still unread, so
  // none can turn out useful twice.
  claim every position, load in @counts.loads {
    0 <= load.tally.useful <= load.tally.requested
      and load.tally.wasted() >= @cache.unread(position)
  }

  // Each early request and each miss during a pause is in exactly one row of the table of lookups.
  // A request is useful at most once.
  claim if @features.has_marks { @has_shared_out_tallies() }
  claim if @features.has_marks { @waste_covers_unread_lines() }

  // An unread line's origin is a load, and an excursion that has really started.
  claim @has_real_origins()

pub fn Processor.new(settings: Settings, code_size: Size, marks: [Mark]) -> Processor {
  require code_size <= u32.max_value() and marks.size <= u32.max_value()
  require every each_mark in marks { each_mark.position < code_size }

  claim never panics

  // It's ready for `run`.
  claim result.lookups.can_end_at(result.counts.time)
  claim result.is_at(0)
    and result.counts.time.instructions == 0
    and not result.counts.time.fills_clock()

  // It has the options that were asked for, and no history.
  claim result.policy == settings.policy and result.throttles.size == code_size
  claim every throttle in result.throttles { throttle.is_fresh() }
  claim result.features.has_marks == (marks.size > 0)
  claim result.features.guess_words == settings.guess_words
    and every guess in result.guesses { guess is none }

  Processor {
    cache: Cache.new(settings.cache_lines, settings.latency),
    baseline_cache: Cache.new(settings.cache_lines, settings.latency),
    excursion: Excursion.new(settings.scratch_words),
    policy: settings.policy,
    features: Features { has_marks: not marks.is_empty(), guess_words: settings.guess_words },
    throttles: List.filled(code_size, Throttle.new()),
    last_taken: List.filled(code_size, false),
    guesses: List.filled(code_size, none),
    counts: Counts.new(code_size),
    lookups: Lookups.new(marks),
  }
}

// The time this many instructions into the run. The loop's `step` is their only count until it
// stops.
fn Processor.time_at(self, step: Size) -> Time { Time { ..@counts.time, instructions: step } }

// Counts something once for its load, and once for its row of the table of lookups.
inline fn count(
  edit load: LoadCounts,
  edit by_kind: Lookups,
  row: Size,
  counter: Counter,
  features: Features,
  is_across: Bool = false,
) {
  load.tally.get(counter) += 1
  if features.has_marks { by_kind.count(row, counter, is_across) }
}
