type FewAddresses = Word where it < 6
type Step = put(FewAddresses, Value) | clear

test "the scratch store agrees with a Map that has a limit" (steps: List<Step>) {
  capacity: Capacity = each(0, 1, 3)
  var store = Scratch.new(capacity), model = Map<Word, Value>()
  for step in steps {
    match step {
      :put(address, value) => {
        fits = model.has(address) or model.size < capacity
        expect store.put(address, value) == fits
        if fits { model[address] = value }
      }
      :clear => {
        store.clear()
        model.clear()
      }
    }

    for address in 0..6 { expect store.get(Word(address)) == model.get(Word(address)) }
  }
}

test "the largest scratch store can be filled" {
  var store = Scratch.new(max_capacity)
  for address in 0..64 { expect store.put(Word(address), :known(Word(address))) }
  expect not store.put(64, :known(0))
  expect store.get(63) == :known(63)
}
