// Times a real load, and decides whether to run ahead while it waits.
part of processor

inline fn Processor.time_load(
  edit self,
  state: Machine,
  code: [Instruction],
  position: Size,
  address: Word,
  step: Size,
  features: Features,
) {
  proved require position < code.size == @throttles.size and step < max_instructions
  proved require @is_at(step) and not @counts.time.fills_clock() and features == @features

  claim never panics

  // The real run can go on, and each request so far is counted once.
  claim @can_go_on_from(old self, step + 1) and has_counted(@counts, old @counts)

  // The processor that only waits sees this load, and nothing of any excursion.
  claim (@baseline_cache, @counts.time.baseline_waited)
    == baseline_after(old @baseline_cache, old @counts.time.baseline_waited, address, step)

  spec is_miss = (old @cache).arrival(address) is none
  spec runs_ahead = is_miss and not (old @throttles)[position].is_paused(old @policy)

  // Only this load is charged, and the throttles hear of nothing but its miss or its first read.
  claim has_charged_load(@counts, old @counts, position, is_miss)
  claim @has_told_throttles(old self, position, address)

  // A miss starts one excursion, unless its load is paused. Then nothing runs ahead at all.
  claim Excursion.begin.calls.size == Int(runs_ahead)
  claim if not runs_ahead { Excursion.step never called }

  // The excursion starts from this load, with any guesses, and is never told that its word is here.
  claim before Excursion.begin(_, from, load, missing, guess) {
    from == state and load == position and (old self).stalls_with(code, position, missing, guess)
  }

  claim before Excursion.step(_, _, _, guesses, memory, lines, now, its_features) {
    guesses == old @guesses
      and memory == state.memory
      and its_features == old @features
      and not lines.has_arrived(address, now)
  }

  @time_baseline(address, step)
  now = @time_at(step).cycles()
  access = @wait_for_line(position, address, now)
  if access.origin is some(origin) { @credit_request(origin, features) }
  prove @counts.events() + access.wait <= @counts.time.waited
  if access.is_miss and @admit_miss(position, features) {
    @run_ahead(state, code, position, now, now + access.wait, features)
  }
}

// Times the load on the processor that only waits.
inline fn Processor.time_baseline(edit self, address: Word, step: Size) {
  proved require @is_at(step) and not @counts.time.fills_clock()

  access = @baseline_cache.read(address, @time_at(step).baseline_cycles())
  @counts.time.baseline_waited += access.wait
}

// Times the load on the processor that runs ahead. This and the next two say how many events they
// add. That shows that a miss's wait also covers its excursion's events, so that no count
// overflows.
inline fn Processor.wait_for_line(edit self, position: Size, address: Word, now: Cycle) -> Access {
  proved require position < @throttles.size and @counts.loads[position].runs <= max_instructions
  proved require @counts.time.waited <= max_waited
  proved require 0 <= now <= max_instructions + max_waited and @cache.is_asked_by(now)

  claim never panics
  claim @counts.events() == (old @counts).events()

  prove @counts.loads[position].waited <= @counts.time.waited
  access = @cache.read(address, now)
  @counts.time.waited += access.wait
  @counts.loads[position].runs += 1
  @counts.loads[position].waited += access.wait
  access
}

// A real load is the first to read a line, so its early request was useful, as was that excursion.
inline fn Processor.credit_request(edit self, origin: Origin, features: Features) {
  proved require @can_credit(origin) and features == @features

  claim never panics
  claim @counts.events() == (old @counts).events()

  edit load = @counts.loads[origin.load]
  count(edit load, edit @lookups, origin.row, :useful, features, origin.is_across)
  @throttles[origin.trigger].credit(origin.excursion)
}

// Counts a miss, and returns whether its load's throttle lets it start an excursion.
inline fn Processor.admit_miss(edit self, position: Size, features: Features) -> Bool {
  proved require position < @throttles.size and features == @features
  proved require @counts.events() < @counts.time.waited

  claim never panics
  claim @counts.events() == (old @counts).events() + 1

  proof no_count_is_above_the_events(@counts)
  proof no_row_is_above_the_events(@lookups, @counts, @lookups.current)
  prove @throttles[position].excursions <= @counts.time.waited
  edit load = @counts.loads[position]
  load.misses += 1
  if @throttles[position].admit(@policy) {
    load.excursions += 1
    return true
  }

  // A miss during a pause belongs to the work that's under way, as its wait does.
  count(edit load, edit @lookups, @lookups.current, :paused, features)
  false
}
