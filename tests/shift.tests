// Shifting every key, and which of them then have the array. test/shift.stet has large maps.
import halfmap { HalfMap, KeyOverflow }
import random
import ./helpers { compacted, covers, entries_of, owned, run }
import ./pasts { Past, emptied_after }

test "a shift moves every key, and the opposite one moves them back" {
  entries: List<(Int, Int)> = [(-5, 1), (0, 0), (7, 3), (9_000_000_000, 4)]
  var map = HalfMap<Int>.new(0)
  for (key, value) in entries { map.put(key, value) }
  map.shift(10)
  expect entries_of(map.iter()) == [(5, 1), (10, 0), (17, 3), (9_000_000_010, 4)]
  expect map.get(-5) is none and map.get(0) is none and map.get(7) is none and map.size == 4
  map.shift(-10)
  expect entries_of(map.iter()) == entries
}

test "a key can move to where another was" {
  var map = HalfMap<Int>.new(0)
  map.shift(5)
  expect map.is_empty() and entries_of(map.iter()) == []
  for key in 1..=3 { map.put(key, 10 * key) }
  map.shift(1)
  expect map.get(2) == 10 and map.get(3) == 20 and map.get(4) == 30 and map.get(1) is none
  map.shift(-3)
  expect entries_of(map.iter()) == [(-1, 10), (0, 20), (1, 30)]
  map.shift(0)
  expect entries_of(map.iter()) == [(-1, 10), (0, 20), (1, 30)]
}

test "the other calls work on the new keys" {
  var map = compacted(run(0, 128) + [-1000, 5000])
  map.shift(6400)
  expect map.direct_range() == (6400, 6527)
  expect owned(map.lowest()) == (5400, -1000) and owned(map.highest()) == (11_400, 5000)
  expect owned(map.at_or_below(11_399)) == (6527, 127)
  expect map.remove_between(0, 6409) == 11 and map.size == 119
}

// The outermost keys are in the array, or are strays.
test "keys can be shifted right up to either end of Int, and no further" {
  outer = each(99, 5000)
  var map = compacted(run(-99, 199) + [-outer, outer])
  (before, range) = (entries_of(map.iter()), map.direct_range())
  (key, amount, step) =
    each((outer, Int.max_value() - outer, 1), (-outer, Int.min_value() + outer, -1))

  expect map.shift(amount + step) fails KeyOverflow { .. }
  expect entries_of(map.iter()) == before and map.direct_range() == range
  map.shift(amount)
  expect entries_of(map.iter()) == before.map(((old_key, value)) => (old_key + amount, value))
  expect map.get(key + amount) == key and map.direct_range() is not none
}

test "a refusal names the key that wouldn't fit" {
  var map = compacted([Int.min_value(), 0, Int.max_value()])
  map.shift(0)
  expect map.shift(1) fails KeyOverflow { key: 9_223_372_036_854_775_807, amount: 1 }
  expect map.shift(-2) fails KeyOverflow { key: -9_223_372_036_854_775_808, amount: -2 }
  expect "{KeyOverflow { key: 7, amount: 9 }}"
    == "can't shift the key 7 by 9: the sum doesn't fit in an Int"
}

test "a refusal names the outermost key, if several wouldn't fit" {
  (smallest, largest) = (Int.min_value(), Int.max_value())
  var map = HalfMap<Int>.new(0)
  for key in [smallest + 1, smallest + 2, largest - 2, largest - 1] { map.put(key, key) }
  expect map.shift(5) fails KeyOverflow { key: 9_223_372_036_854_775_806, amount: 5 }
  expect map.shift(-5) fails KeyOverflow { key: -9_223_372_036_854_775_807, amount: -5 }
  map.shift(1)
  expect owned(map.highest()) == (largest, largest - 1)
}

test "the amount can be either end of Int" {
  var map = compacted(run(0, 128))
  map.shift(Int.min_value())
  expect map.direct_range() == (Int.min_value(), Int.min_value() + 127)
  map.shift(Int.max_value())
  expect entries_of(map.iter()) == run(0, 128).map(key => (key - 1, key))
}

test "keys that were removed don't stop a shift" {
  var map = compacted(run(Int.max_value() - 127, 128) + [0])
  map.remove_between(1, Int.max_value())
  map.shift(Int.max_value())
  expect entries_of(map.iter()) == [(Int.max_value(), 0)]
}

test "a run stays in the array, even if the shift makes another one denser" {
  var map = compacted(run(0, 640) + run(100_020, 640))
  expect map.direct_range() == (0, 639)
  map.shift(28)
  expect map.direct_range() == (0, 639)

  // The other gets the array when the map next needs room.
  for n in 1..=200 { map.put(-1000 * n, 0) }
  expect covers(map, 100_048, 100_671)
}

test "two runs both stay in the array, if together they're over half of their range" {
  var map = compacted(run(0, 10_000))
  for (first, last) in [(1, 2999), (4000, 5499), (6500, 9998)] { map.remove_between(first, last) }
  amount = each(1, 32, 64, -45, 1 << 50)
  map.shift(amount)
  expect covers(map, 3032 + amount, 6467 + amount)
}

test "the rest of a run joins the array, if it was waiting in the hash table" {
  var map = compacted(run(0, 640) + List.filled_by(400, n => -1000 - 1000 * n))
  for key in 640..960 { map.put(key, key) }
  expect map.direct_range() == (0, 639)
  map.shift(64)
  expect map.direct_range() == (64, 1023)
}

test "of runs that removals have left far apart, only the one with the most keys keeps the array" {
  var map = compacted(run(0, 6400))
  map.remove_between(128, 6207)
  map.shift(64)
  expect map.direct_range() == (6272, 6463) and map.size == 320
}

test "a short run leaves the array while it fills only half of its blocks" {
  var map = compacted(run(0, 64))
  map.shift(32)
  expect map.direct_range() is none
  map.shift(32)
  expect map.direct_range() == (64, 127)
}

test "a range that removals have left exactly half occupied loses the array in a shift" {
  var map = compacted(run(0, 6400))
  for key in 1..6400 by 2 { map.remove(key) }
  expect map.direct_range() == (0, 6399)
  map.shift(64)
  expect map.direct_range() is none and map.size == 3200
  expect owned(map.lowest()) == (64, 0) and owned(map.highest()) == (6462, 6398)
}

test "shifting by zero leaves a thinned range alone" {
  var map = compacted(run(0, 6400))
  map.remove_between(1, 6398)
  map.shift(0)
  expect map.direct_range() == (0, 6399)
}

// The sparse run has every other key, and one more in every 200. Only a whole block with one of
// those is over half full, so its ragged ends are longer.
test "many small shifts don't wear a run away" {
  (is_sparse, step) = (each(false, true), each(1, -7))
  var map = compacted(run(0, 2000).filter(key => not is_sparse or key % 2 == 0 or key % 200 == 1))
  (first, last) = if is_sparse { (201, 1801) } else { (32, 1967) }
  for done in 1..=200 {
    map.shift(step)
    expect covers(map, first + done * step, last + done * step)
  }
}

test "shifts don't put off making room for a denser run" {
  var map = compacted(run(0, 640))
  for n in 0..1600 {
    map.put(100_000 + n + 64 * (n / 10), 0)
    if n % 10 == 9 { map.shift(64) }
  }

  expect covers(map, 110_400, 111_000)
}

test "of stretches with as many keys, the lowest keeps the array" {
  var map = compacted(run(0, 6400))
  map.remove_between(128, 6271)
  map.shift(64)
  expect map.direct_range() == (64, 191)
}

// The two lower runs have 200 keys in 6 blocks, until they're spread over 7. The upper one has 192.
test "the stretch that keeps the array is chosen from where the keys land" {
  var map = compacted(run(0, 6400))
  for (first, last) in [(100, 283), (384, 6207)] { map.remove_between(first, last) }
  (amount, range) = each((64, (64, 447)), (31, (6208, 6399)))
  map.shift(amount)
  expect map.direct_range() == range
}

// Returns the first and last keys of the stretch of blocks that has the most of these keys, and is
// over half occupied. It has no ragged end, and it's the lowest if there's a tie.
fn fullest_stretch(keys: [Int]) -> (Int, Int)? {
  var counts = Map<Int, Int>(), best: (Int, Int)? = none, most = 0
  for key in keys { counts.increment(key.floor_div(64)) }
  ends = counts.keys().filter(block => counts[block] > 32).sorted()
  for at, first in ends {
    for last in ends[at..] {
      present = counts.keys().sum(block => if first <= block <= last { counts[block] } else { 0 })
      if 2 * present > 64 * (last + 1 - first) and present > most {
        (best, most) = ((64 * first, 64 * last + 63), present)
      }
    }
  }

  best
}

test "a shift keeps as many of the array's keys there as the half rule allows" (seed: u64) {
  var rng = random.new(seed), map = compacted(run(0, 6400)), key = 0

  // Each run is long enough to have a block that's over half full, wherever it lands.
  while key < 6200 {
    key += [66, 128, 128 + rng.below(500)][rng.below(3)]
    end = key + rng.below([200, 1500][rng.below(2)])
    map.remove_between(key, if end < 6200 { end } else { 6399 })
    key = end + 1
  }

  amount = [64, 1 + rng.below(63), -1000 - rng.below(64)][rng.below(3)]
  map.shift(amount)
  expect map.direct_range() == fullest_stretch(entries_of(map.iter()).map(entry => entry.0))
}

test "a shift leaves an emptied map to choose its ranges like a new one, whatever it held" (
  seed: u64,
  past: [Past; 2],
  future: [Past; 2],
  amount: Int,
) {
  var rng = random.new(seed), fresh = HalfMap<Int>.new(0)
  var (map, _) = emptied_after(past, edit rng)
  map.remove_between(Int.min_value(), Int.max_value())
  range = map.direct_range()
  map.shift(amount)
  expect map.direct_range() == if amount == 0 { range } else { none }
  if amount == 0 { return }

  var same_rng = copy rng
  for event in future {
    event.apply(edit map, edit rng)
    event.apply(edit fresh, edit same_rng)
    expect map.direct_range() == fresh.direct_range()
  }
}
