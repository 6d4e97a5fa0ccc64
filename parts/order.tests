import random

fn sorted_keys(table: Strays<Int>, low: Int, high: Int) -> List<Int> {
  sorted_between(table, low, high).map(item => table.key_at(position_of(table, item)))
}

// Each key is near the one before it by a random number of bits, so there are ties at every scale.
test "keys come out as a plain sort has them" (seed: u64, count: u8, a: Int, b: Int) {
  var rng = random.new(seed), table = Strays<Int>.new(0, 0, seed), keys = Set<Int>(), key = a
  for _ in 0..count {
    key = key +% (Int.wrap(rng.next()) >> if rng.below(2) == 0 { rng.below(64) } else { 60 })
    if keys.add(key) { table.add(key, 0, 0) }
  }

  all = keys.keys().sorted()
  (low, high) = (min(a, b), max(a, b))
  expect sorted_keys(table, Int.min_value(), Int.max_value()) == all
  expect sorted_keys(table, low, high) == all.filter(found => low <= found <= high)
}

test "runs at both ends of Int are sorted" {
  keys =
    List.filled_by(100, n => Int.min_value() + n) + List.filled_by(100, n => Int.max_value() - n)
  var table = Strays<Int>.new(0, 0, 0)
  for key in keys { table.add(key, 0, 0) }
  expect sorted_keys(table, Int.min_value(), Int.max_value()) == keys.sorted()
}
