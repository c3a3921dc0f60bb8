const origin = Origin { load: 7, trigger: 3, excursion: 1, row: 2, is_across: true }

// Reads a word in each of these lines, a hundred cycles apart, and returns the ones that missed.
fn misses(line_count: LineCount, numbers: List<Word>) -> List<Word> {
  var cache = Cache.new(line_count, 10), missed = List<Word>()
  for index, number in numbers {
    if cache.read(number * words_per_line, index * 100).is_miss { missed.push(number) }
  }

  missed
}

test "a miss waits for memory, and brings in sixteen words" {
  var cache = Cache.new(4, 10)
  expect cache.read(17, 0) == Access { wait: 10, is_miss: true }
  expect cache.read(each(16, 31), 11) == Access { wait: 0, is_miss: false }
  expect cache.read(each(15, 32), 12).is_miss
}

test "the least recently used line makes room" {
  expect misses(4, [0, 1, 2, 3, 0, 4, 0, 2, 3, 1]) == [0, 1, 2, 3, 4, 1]
}

test "only lines in the same set compete" {
  expect misses(8, [1, 0, 2, 4, 6, 8, 1, 0]) == [1, 0, 2, 4, 6, 8, 0]
}

test "only the first real load of an early line is told its origin" {
  var cache = Cache.new(4, 10)
  cache.request_early(32, 0, origin)
  expect cache.arrival(47) == 10 and cache.arrival(48) is none
  expect cache.read(33, 4) == Access { wait: 6, is_miss: false, origin }
  expect cache.read(33, 11) == Access { wait: 0, is_miss: false }
}

test "early requests never evict the line that's being waited for" {
  var cache = Cache.new(4, 100)
  _ = cache.read(0, 0)
  for now in 1..100 { cache.request_early(Word(now * words_per_line), now, origin) }

  expect cache.arrival(0) == 100
}
