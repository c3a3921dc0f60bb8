// Times a real load, and decides whether to run ahead while it waits.
part of processor

inline fn Processor.time_load(
  edit self,
  state: Machine,
  code: [Instruction],
  position: Size,
  address: Word,
  step: Size,
  features: Features,
) {
  proved require position < code.size == @throttles.size and step < max_instructions
  proved require @is_at(step) and not @counts.time.fills_clock() and features == @features

  claim never panics
  claim @is_at(step + 1) and @counts.is_in_range()
  claim @lookups.is_in_same_work(old @lookups)
  claim @counts.time.waited >= old @counts.time.waited
    and @counts.time.baseline_waited >= old @counts.time.baseline_waited
  claim has_counted(@counts, old @counts)

  // The processor that only waits sees this load, and nothing of any excursion.
  claim (@baseline_cache, @counts.time.baseline_waited)
    == baseline_after(old @baseline_cache, old @counts.time.baseline_waited, address, step)

  spec is_miss = (old @cache).arrival(address) is none
  spec runs_ahead = is_miss and not (old @throttles)[position].is_paused(old @policy)

  // A miss starts one excursion, unless its load is paused. Then nothing runs ahead at all.
  claim Excursion.begin.calls.size == Int(runs_ahead)
  claim if not runs_ahead { Excursion.step never called }

  // The excursion starts from this load, and is never told that its word has arrived.
  claim before Excursion.begin(_, from, load, missing, _) {
    from == state and load == position and missing == code[position].subject
  }

  claim before Excursion.step(_, _, _, _, memory, lines, now, _) {
    memory == state.memory and not lines.has_arrived(address, now)
  }

  // It has every load's guess if words are guessed, and otherwise none at all.
  claim before Excursion.begin(_, _, _, _, guess) {
    guess == guess_at(old @guesses, position, old @features)
  }

  claim before Excursion.step(_, _, _, guesses, _, _, _, its_features) {
    guesses == old @guesses and its_features == old @features
  }

  // The run and any miss are counted for this load, and for no other.
  claim every at, earlier in (old @counts).loads {
    @counts.loads[at].runs == earlier.runs + Int(at == position)
      and @counts.loads[at].misses == earlier.misses + Int(is_miss and at == position)
  }

  // So is its wait.
  claim every at, earlier in (old @counts).loads {
    if at != position { @counts.loads[at].waited == earlier.waited }
  }

  // A throttle is told of each of its own load's misses, and of each first read of a line that one
  // of its excursions requested. Nothing else changes it.
  claim every load, earlier in old @throttles {
    @throttles[load]
      == if is_miss and load == position {
        earlier.after_miss(@policy)
      } else if (old @cache).origin(address) is some(origin) and origin.trigger == load {
        earlier.after_credit(origin.excursion)
      } else {
        earlier
      }
  }

  proof no_count_is_above_the_events(@counts)
  proof no_row_is_above_the_events(@lookups, @counts, @lookups.current)
  prove @throttles[position].excursions <= @counts.time.waited
  prove @counts.loads[position].waited <= @counts.time.waited
  @counts.time.baseline_waited += @baseline_cache.read(
    address,
    @time_at(step).baseline_cycles(),
  ).wait

  now = @time_at(step).cycles()
  access = @cache.read(address, now)
  @counts.time.waited += access.wait
  @counts.loads[position].runs += 1
  @counts.loads[position].waited += access.wait
  if access.origin is some(origin) {
    count(
      edit @counts.loads[origin.load],
      edit @lookups,
      origin.row,
      :useful,
      features,
      origin.is_across,
    )
    @throttles[origin.trigger].credit(origin.excursion)
  }

  if not access.is_miss { return }

  @counts.loads[position].misses += 1
  if @throttles[position].admit(@policy) {
    @counts.loads[position].excursions += 1
    @run_ahead(state, code, position, now, now + access.wait, features)
  } else {
    count(edit @counts.loads[position], edit @lookups, @lookups.current, :paused, features)
  }
}
