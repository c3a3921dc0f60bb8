// The terms and lemmas that the processor's claims use. Nothing here runs.
part of processor

// Whether nothing in the processor is from later than this many instructions into its run.
spec fn Processor.is_at(self, step: Int) -> Bool {
  @cache.is_asked_by(step + @counts.time.waited)
    and @baseline_cache.is_asked_by(step + @counts.time.baseline_waited)
    and every load in @counts.loads { load.runs <= step }
}

// A run that has filled the clock stops there, just as if that had been its limit of steps.
spec fn Processor.step_limit(self, max_steps: Int) -> Int {
  if @counts.time.fills_clock() { @counts.time.instructions } else { max_steps }
}

// Whether the run can go on at this step, after a load that found the processor as `earlier`.
spec fn Processor.can_go_on_from(self, earlier: Processor, step: Int) -> Bool {
  @is_at(step)
    and @counts.is_in_range()
    and @counts.time.has_reached(earlier.counts.time)
    and @lookups.is_in_same_work(earlier.lookups)
}

// Whether the rows have the same tallies in all as the loads do.
spec fn Processor.has_shared_out_tallies(self) -> Bool {
  every counter: Counter { @lookups.total(counter) == @counts.total(counter) }
}

// Whether each row's waste includes all its requests whose lines are still unread. If so, none of
// them can turn out useful twice.
spec fn Processor.waste_covers_unread_lines(self) -> Bool {
  every at, row in @lookups.rows { row.tally.wasted() >= @cache.unread_for_row(at) }
}

spec fn Processor.has_real_origins(self) -> Bool {
  every address: Word {
    if @cache.origin(address) is some(origin) { @is_real_origin(origin) }
  }
}

spec fn Processor.is_real_origin(self, origin: Origin) -> Bool {
  origin.load < @throttles.size
    and origin.trigger < @throttles.size
    and origin.row < @lookups.rows.size
    and origin.excursion <= @throttles[origin.trigger].excursions
}

// Whether this request still counts as wasted, though its line is no longer among the unread.
spec fn Processor.can_credit(self, origin: Origin) -> Bool {
  @is_real_origin(origin)
    and @counts.loads[origin.load].tally.wasted() > @cache.unread(origin.load)
    and if @features.has_marks {
      @lookups.rows[origin.row].tally.wasted() > @cache.unread_for_row(origin.row)
    }
}

// Whether each load's counts have grown by just what the steps and the reads so far have returned.
spec fn has_counted(counts: Counts, earlier: Counts) -> Bool {
  steps = Excursion.step.calls
  reads = Cache.read.calls
  counts.loads.size == earlier.loads.size
    and Cache.request_early.calls.size == steps.count(step => step.result is some(:request(_, _)))
    and every position, load in counts.loads {
      was = earlier.loads[position]
      requests = steps.count(step => step.result is some(:request(at, _)) and at == position)
      blocked = steps.count(step => step.result is some(:impossible(at, _)) and at == position)
      first_reads = reads.count(access => access.result?.origin?.load == position)
      load.tally.requested == was.tally.requested + requests
        and load.tally.impossible == was.tally.impossible + blocked
        and load.tally.useful == was.tally.useful + first_reads
    }
}

// Whether one run, any miss and any wait have been counted for this load, and none for another.
spec fn has_charged_load(counts: Counts, earlier: Counts, position: Int, is_miss: Bool) -> Bool {
  counts.loads.size == earlier.loads.size and every at, was in earlier.loads {
    counts.loads[at].runs == was.runs + Int(at == position)
      and counts.loads[at].misses == was.misses + Int(is_miss and at == position)
      and (at == position or counts.loads[at].waited == was.waited)
  }
}

// Whether the throttles are as a load of this address should leave them. A throttle is told of each
// of its own load's misses, and of each first read of a line that one of its excursions requested.
// Nothing else changes it.
spec fn Processor.has_told_throttles(
  self,
  earlier: Processor,
  position: Int,
  address: Word,
) -> Bool {
  @throttles.size == earlier.throttles.size and every load, was in earlier.throttles {
    @throttles[load]
      == if earlier.cache.arrival(address) is none and load == position {
        was.after_miss(@policy)
      } else if earlier.cache.origin(address) is some(origin) and origin.trigger == load {
        was.after_credit(origin.excursion)
      } else {
        was
      }
  }
}

// Whether this is the register that the load leaves missing, and its guess if words are guessed.
spec fn Processor.stalls_with(
  self,
  code: [Instruction],
  load: Size,
  missing: Int,
  guess: Word?,
) -> Bool {
  load < code.size == @guesses.size
    and missing == code[load].subject
    and guess == if @features.guess_words { @guesses[load] } else { none }
}

// Whether the throttles are as the latest real load left them.
spec fn is_as_last_load_left(throttles: [Throttle], at_first: [Throttle]) -> Bool {
  if Processor.time_load called {
    last Processor.time_load(left) returned _ and throttles == left.throttles
  } else {
    throttles == at_first
  }
}

// Whether the processor that only waits is as the latest real load left it.
spec fn Processor.has_last_baseline(self, at_first: Processor) -> Bool {
  if Processor.time_load called {
    last Processor.time_load(left) returned _
      and @baseline_cache == left.baseline_cache
      and @counts.time.baseline_waited == left.counts.time.baseline_waited
  } else {
    @baseline_cache == at_first.baseline_cache
      and @counts.time.baseline_waited == at_first.counts.time.baseline_waited
  }
}

// That processor's cache and its cycles of waiting, after a load that's this many steps into the
// run.
spec fn baseline_after(earlier: Cache, waited: Int, address: Word, step: Int) -> (Cache, Int) {
  require 0 <= step + waited <= Int.max_value() - earlier.latency

  var lines = earlier
  access = lines.read(address, step + waited)
  (lines, waited + access.wait)
}

// Whether each load that has finished has the word that it last got as its guess, if words are
// guessed.
spec fn Processor.guesses_latest_words(self, at_first: [Word?]) -> Bool {
  @guesses.size == at_first.size and every load, guess in @guesses {
    if @features.guess_words and Processor.time_load(position: load) called {
      is_latest_word(guess, load)
    } else {
      guess == at_first[load]
    }
  }
}

// Whether each other load that has finished still has its latest word, if words are guessed.
spec fn Processor.other_guesses_are_latest(self, position: Int) -> Bool {
  every load, guess in @guesses {
    if load != position and @features.guess_words and Processor.time_load(position: load) called {
      is_latest_word(guess, load)
    }
  }
}

// Whether the load got this word the last time that it was timed.
spec fn is_latest_word(word: Word?, load: Size) -> Bool {
  last Processor.time_load(state: real, position: load, address: source) returned _
    and word == real.memory.get(source)
}

proof fn no_row_is_above_the_events(by_kind: Lookups, counts: Counts, at: Size) {
  require at < by_kind.rows.size and counts.is_in_range()
  claim every counter: Counter {
    if by_kind.total(counter) == counts.total(counter) {
      by_kind.rows[at].tally.get(counter) <= counts.events()
    }
  }
}

// A plain run's first steps are the same, whatever its limit is.
proof fn limit_is_ignored(
  start: Machine,
  code: [Instruction],
  most: Size,
  fewer: Size,
  step: Size,
) {
  require step <= fewer <= most, plain_run.given(start, code, most).reaches(step)
  claim plain_run.given(start, code, fewer).after(step).state
    == plain_run.given(start, code, most).after(step).state

  if step > 0 { limit_is_ignored(start, code, most, fewer, step - 1) }
}
