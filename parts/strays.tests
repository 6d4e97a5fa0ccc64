fn Strays.get(self, key: Int) -> V? { @value_at(try @find(key)) }

// The number of slots between each key and the start of its probe, added up.
fn Strays.displacement(self) -> Int {
  var total = 0
  @each_key((key, at) => { total += @wrapped(at - @home(hash(key, @seed))) })
  total
}

type Key = Int where -8 <= it < 8
type Step = add(Key, Text) | remove(Key)

// The table is small enough to fill up, so probes collide and wrap around its end.
test "it behaves like a Map" (seed: u64, is_tiny: Bool, steps: List<Step>) {
  var table = Strays<Text>.new(if is_tiny { 6 } else { 12 }, "", seed), model = Map<Int, Text>()
  for step in steps {
    match step {
      :add(key, value) => if not model.has(key) and not table.is_full() {
        expect table.add(key, value) == table.find(key)
        model[key] = value
      }
      :remove(key) => expect table.remove(key, "") == model.swap_remove(key)
    }

    expect table.size == model.size
    for key in -8..8 { expect table.get(key) == model.get(key) }
  }

  var drained = List<(Int, Text)>()
  table.drain("", (key, take value) => drained.push((key, value)))
  expect drained.size == model.size and Map.of_pairs(drained) == model
}

test "keys that all start at the last slot are found after any one is removed" {
  var table = Strays<Int>.new(24, 0, 0), keys = List<Int>(), candidate = 0
  while not table.is_full() {
    if table.home(hash(candidate, 0)) == table.slots.size - 1 {
      table.add(candidate, -candidate)
      keys.push(candidate)
    }

    candidate += 1
  }

  removed = keys[each(0..24)]
  expect table.remove(removed, 0) == -removed
  for key in keys {
    expect table.get(key) == if key == removed { none } else { some(-key) }
  }
}

test "the key that a vacant slot holds isn't found" (seed: u64) {
  var table = Strays<Int>.new(6, 0, seed)
  for key in 1..=6 { table.add(key, key) }
  expect table.find(0) is none
}

// Random keys are 1.5 slots from home on average, in a table that's three quarters full.
test "keys with a regular stride don't pile up" {
  stride = each(1, 3, 1000, 1_000_000_007, 832_040) * (1 << each(0, 6, 16, 21))
  var table = Strays<Int>.new(3072, 0, 0)
  for n in -1536..1536 { table.add(n * stride, n) }
  expect table.is_full() and table.displacement() < 3 * table.size
}

test "keys that differ only in their highest bits don't pile up" {
  shift = each(32, 40, 48, 52)
  var table = Strays<Int>.new(3072, 0, 0)
  for n in -1536..1536 { table.add(n * (1 << shift), n) }
  expect table.displacement() < 3 * table.size
}
