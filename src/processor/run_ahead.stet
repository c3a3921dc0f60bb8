// An excursion's loop, which steps it and makes the requests that it finds.
part of processor

// The slow load has the cycle in which it missed and the one in which its word arrives. Each cycle
// between them runs one provisional instruction.
inline fn Processor.run_ahead(
  edit self,
  state: Machine,
  code: [Instruction],
  trigger: Size,
  missed: Cycle,
  arrives: Cycle,
  features: Features,
) {
  proved require trigger < code.size == @throttles.size and features == @features
  proved require 0 <= missed < arrives <= missed + @cache.latency
  proved require arrives <= max_instructions + @counts.time.waited and @cache.is_asked_by(arrives)
  proved require @counts.events() + (arrives - missed - 1) <= @counts.time.waited

  claim never panics

  // The real run can go on as it was.
  claim @cache.is_asked_by(arrives) and @counts.is_in_range()
  claim every position, load in @counts.loads { load.runs == (old @counts).loads[position].runs }
  claim @lookups.is_in_same_work(old @lookups)
  claim @throttles == old @throttles

  // There's one excursion, and each of its requests is counted once.
  claim Excursion.begin.calls.size == 1 and has_counted(@counts, old @counts)

  // A request is what a step has just asked for, and is credited to the excursion that made it.
  claim before Cache.request_early(_, address, _, origin) {
    last Excursion.step returned :request(load, asked)
      and address == asked
      and origin.load == load
      and origin.trigger == trigger
      and origin.excursion == (old @throttles)[trigger].excursions
  }

  // It starts from the slow load, and only has guesses if words are guessed.
  claim before Excursion.begin(_, from, load, missing, guess) {
    from == state and load == trigger and (old self).stalls_with(code, trigger, missing, guess)
  }

  claim before Excursion.step(guesses: guesses, features: its_features) {
    guesses == old @guesses and its_features == old @features
  }

  // Each step goes on from where the last one left off.
  claim before Excursion.step(ahead, _, _, _, _, _, _, _) {
    if Excursion.step called {
      last Excursion.step(left) returned _ and ahead == left
    } else {
      last Excursion.begin(begun) returned _ and ahead == begun
    }
  }

  // No step follows a store that wasn't kept, a halt or a fault, as it could read a stale word.
  claim before Excursion.step(_, _, _, _, _, _, _, _) {
    if Excursion.step called {
      last Excursion.step returned finding and finding is not (:scratch_full | :program_end)
    }
  }

  // A step only sees what's there during the wait. Nothing that it requests arrives in time.
  claim before Excursion.step(_, its_code, last_taken, _, memory, lines, now, _) {
    its_code == code
      and last_taken == old @last_taken
      and memory == state.memory
      and missed < now < arrives
      and every address: Word {
        if lines.has_arrived(address, now) { (old @cache).has_arrived(address, now) }
      }
  }

  // The slow load's own mark has already begun the real lookup, so the excursion hasn't met it.
  var row = @lookups.current, is_across = false
  @excursion.begin(state, trigger, code[trigger].subject, guess_at(@guesses, trigger, features))
  for now in missed + 1..arrives {
    invariant @counts.events() + (arrives - now) <= @counts.time.waited
    invariant has_counted(@counts, old @counts)
    invariant @cache.is_asked_by(arrives)
    invariant row < @lookups.rows.size and @lookups.is_in_same_work(old @lookups)
    invariant if features.has_marks { @has_shared_out_tallies() }
    invariant if features.has_marks { @waste_covers_unread_lines() }

    invariant every address: Word {
      if @cache.has_arrived(address, arrives - 1) {
        @cache.arrival(address) == (old @cache).arrival(address)
      }
    }

    if features.has_marks and @lookups.entry_at(@excursion.position) is some(entry) {
      row = entry.row
      is_across = true
    }

    proof no_count_is_above_the_events(@counts)
    proof no_row_is_above_the_events(@lookups, @counts, row)
    match @excursion.step(code, @last_taken, @guesses, state.memory, @cache, now, features) {
      :nothing => {}
      :request(load, address) => {
        origin = Origin {
          load: u32(load),
          trigger: u32(trigger),
          excursion: @throttles[trigger].excursions,
          row: u32(row),
          is_across,
        }

        @cache.request_early(address, now, origin)
        count(edit @counts.loads[load], edit @lookups, row, :requested, features)
      }
      :impossible(load, needs) => {
        @counts.loads[load].needs = needs
        count(edit @counts.loads[load], edit @lookups, row, :impossible, features)
      }
      :guessed_branch => @counts.guessed_branches += 1
      :scratch_full => {
        @counts.scratch_overflows += 1
        return
      }
      :program_end => return
    }
  }
}
