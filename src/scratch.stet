// Holds an excursion's stores, so that they never reach real memory.
import ./instruction { Word }

// A provisional value. An unknown one has the position of the load that couldn't supply it, and
// perhaps a guess at its word. A guess can steer a branch, but never makes an address.
pub type Value = known(Word) | unknown(load: Size, guess: Word?)

pub inline fn Value.word_or_guess(self) -> Word? {
  match self {
    :known(word) => word
    :unknown(_, guess) => guess
  }
}

const max_capacity = 64
pub type Capacity = Int where 0 <= it <= max_capacity

// It's small enough that a linear search beats hashing.
pub type Scratch {
  addresses: [Word; max_capacity] = [0; max_capacity],
  values: [Value; max_capacity] = [Value.known(0); max_capacity],
  pub readonly size: Capacity = 0,
  pub readonly capacity: Capacity,
} where size <= capacity

pub fn Scratch.new(capacity: Capacity) -> Scratch { Scratch { capacity } }

pub inline fn Scratch.get(self, address: Word) -> Value? { @values[try @slot_of(address)] }

// Returns false if there's no room. It never drops an earlier store to make some, because a later
// load would then take a stale word from memory, even in place of an unknown one.
pub fn Scratch.put(edit self, address: Word, value: Value) -> Bool {
  claim result == ((old self).get(address) is not none or old @size < @capacity)
  claim every other: Word {
    @get(other) == if result and other == address { value } else { (old self).get(other) }
  }

  // Only a new address takes up room.
  claim @size == old @size + Int(result and (old self).get(address) is none)
  claim @capacity == old @capacity

  if @slot_of(address) is some(slot) {
    @values[slot] = value
    return true
  }

  if @size == @capacity { return false }
  @addresses[@size] = address
  @values[@size] = value
  @size += 1
  true
}

pub fn Scratch.clear(edit self) {
  claim every address: Word { @get(address) is none }

  @size = 0
}

inline fn Scratch.slot_of(self, address: Word) -> Int? { @addresses[..@size].find(address) }
