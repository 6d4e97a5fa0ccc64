// The proofs say nothing about time, so these put limits on it, through the calls that a user
// makes.
import halfmap { HalfMap }
import random
import ./time_limit { expect_quick }

// What a call may cost, if it only reads or removes a few keys of the array.
const time_per_call = 2us

fn consecutive(first: Int, count: Int) -> HalfMap<Int> {
  var map = HalfMap<Int>.new(0)
  for n in 0..count { map.put(first + n, n) }
  map.compact()
  map
}

fn first_of(take entries: halfmap.Iter<Int>) -> Int? { (try entries.next()).0 }

test "taking the lowest key again and again is quick" {
  expect_quick(consecutive(1024, 65_536), time_per_call * 65_536, (edit map) => {
    for key in 1024..1024 + 65_536 {
      expect first_of(map.iter()) == key
      map.remove(key)
    }
  })
}

test "taking from both ends again and again is quick" {
  expect_quick(consecutive(1024, 65_536), time_per_call * 65_536, (edit map) => {
    for n in 0..32_768 {
      expect map.take_lowest() == (1024 + n, n)
      expect map.take_highest() == (1024 + 65_535 - n, 65_535 - n)
    }
  })
}

const records = 1 << 18

// This many calls outweigh the copying of the map.
const repeats = 500

type Emptying = key_by_key | in_short_ranges | in_long_ranges

// Returns a map that had `records` consecutive keys in its array, and now has only the `kept` ones.
fn thinned_out(first: Int, kept: [Int], is_descending: Bool, emptying: Emptying) -> HalfMap<Int> {
  var map = HalfMap<Int>.new(0), from = first
  for n in 0..records {
    map.put(first + if is_descending { records - 1 - n } else { n }, 0)
  }

  map.compact()
  for end in kept + [first + records] {
    match emptying {
      :key_by_key => for key in from..end { map.remove(key) }
      :in_short_ranges => for key in from..end by 50 {
        map.remove_between(key, min(key + 49, end - 1))
      }
      :in_long_ranges => map.remove_between(from, end - 1)
    }

    from = end + 1
  }

  map
}

test "a range of the array costs time for the keys that it has, and not those that it had" (
  seed: u64,
  is_descending: Bool,
  emptying: Emptying,
) {
  var rng = random.new(seed)
  first = [0, -records / 2, Int.min_value() + 64, Int.max_value() - 63 - records][rng.below(4)]
  kept = Set.of(List.filled_by(rng.below(5), _ => first + rng.below(records))).keys().sorted()
  map = thinned_out(first, kept, is_descending, emptying)
  ends = [Int.min_value(), first, first + rng.below(records), first + records - 1, Int.max_value()]
  for at, low in ends {
    for high in ends[at + 1..] {
      inside = kept.filter(key => low <= key <= high)
      expect_quick(map, time_per_call * repeats * (inside.size + 1), (edit changed) => {
        for _ in 0..repeats {
          expect changed.between(low, high).map(((key, _)) => key) == inside
        }
      })

      expect_quick(map, time_per_call * repeats * (inside.size + 1), (edit changed) => {
        for _ in 0..repeats {
          expect changed.descending_between(low, high).map(((key, _)) => key) == inside.reversed()
        }
      })

      expect_quick(map, time_per_call * repeats * (inside.size + 1), (edit changed) => {
        for _ in 0..repeats {
          expect changed.remove_between(low, high) == inside.size
          for key in inside { changed.put(key, 0) }
        }
      })
    }
  }
}

test "the nearest key is found quickly across an emptied array" {
  map = thinned_out(0, [0, records - 1], each(false, true), each(Emptying.all))
  expect_quick(map, time_per_call * 4 * repeats, (edit changed) => {
    for _ in 0..repeats {
      expect changed.below(records - 1)?.0 == 0 and changed.above(0)?.0 == records - 1
      expect changed.take_highest() == (records - 1, 0) and changed.highest()?.0 == 0
      changed.put(records - 1, 0)
    }
  })
}

// The records are from 1,024 up. One key in a hundred is a stray, far below or above them.
fn records_with_strays(count: Int) -> HalfMap<Int> {
  var map = consecutive(1024, count)
  for n in 1..=count / 200 {
    map.put(-(1 << 60) - n * 1_000_003, 0)
    map.put((1 << 60) + n * 1_000_003, 0)
  }

  map
}

test "expiring up to a rising cutoff is quick, after a wide removal elsewhere" {
  var map = records_with_strays(65_536)
  map.remove_between(1 << 40, 1 << 50)
  expect_quick(map, time_per_call * 65_536, (edit changed) => {
    for cutoff in 1024..1024 + 65_536 { expect changed.remove_between(0, cutoff) == 1 }
  })
}

// No range between two numbers of one of these lists has a record.
const below_records: List<Int> = [Int.min_value(), -(1 << 50), -1_000_000, -5000, -1, 0, 1000]
const above_records: List<Int> = [100_000, 105_000, 1_000_000, 1 << 40, 1 << 50, 1 << 59, 1 << 61]

type Pick = Int where 0 <= it < 7
type Earlier = remove_below(Pick, Pick) | remove_above(Pick, Pick) | put_below(Pick) | compact

test "expiring up to a moving cutoff is quick, whatever the map did before" (
  history: List<Earlier>,
  start: Pick,
  is_falling: Bool,
  has_short_removals: Bool,
) {
  count = 32_768
  var map = records_with_strays(count)
  for earlier in history {
    match earlier {
      :remove_below(from, to) => map.remove_between(below_records[from], below_records[to])
      :remove_above(from, to) => map.remove_between(above_records[from], above_records[to])
      :put_below(at) => map.put(below_records[at], 0)
      :compact => map.compact()
    }
  }

  expect_quick(map, time_per_call * count, (edit changed) => {
    for n in 0..count {
      if is_falling {
        changed.remove_between(1023 + count - n, above_records[start])
      } else {
        changed.remove_between(below_records[start], 1024 + n)
      }

      if has_short_removals and n % 100 == 0 { changed.remove_between(200_000, 200_009) }
    }

    expect first_of(changed.between(1024, 1023 + count)) is none
  })
}

test "taking the lowest key again and again is quick, if some are strays" {
  map = records_with_strays(65_536)
  keys = map.iter().map(((key, _)) => key)
  expect_quick(map, time_per_call * keys.size, (edit changed) => {
    for key in keys {
      expect first_of(changed.iter()) == key
      changed.remove(key)
    }
  })
}

table Sides | has_below: Bool | has_above: Bool {
  below     | true            | false
  above     | false           | true
  both      | true            | true
}

test "a side of the array costs a range no time, once its strays are gone" (
  seed: u64,
  emptied: Sides,
  is_put_first: Bool,
) {
  var rng = random.new(seed), map = HalfMap<Int>.new(0, seed)
  middle = [0, -(1 << 61), 1 << 61][rng.below(3)]
  strays = List.filled_by(2000, n => {
    middle + [-1, 1][n % 2] * (10_000 + rng.below(1 << (10 + rng.below(50))))
  })

  // The array is either there before the strays, or is made in between them.
  for key in if is_put_first { strays } else { [] } { map.put(key, 0) }
  for key in middle..middle + 64 { map.put(key, 0) }
  map.compact()
  for key in strays { map.put(key, 0) }
  map.remove_between(middle + 1, middle + 63)

  low = if emptied.has_below { Int.min_value() } else { middle }
  high = if emptied.has_above { Int.max_value() } else { middle }
  for key in strays.filter(stray => low <= stray <= high) {
    if rng.below(10) == 0 { map.remove_between(key, key) } else { map.remove(key) }
  }

  expect_quick(map, time_per_call * 2 * repeats, (edit changed) => {
    for _ in 0..repeats {
      expect changed.between(low, high).map(((key, _)) => key) == [middle]
    }
  })

  expect_quick(map, time_per_call * 2 * repeats, (edit changed) => {
    for _ in 0..repeats {
      expect changed.remove_between(low, high) == 1
      changed.put(middle, 0)
    }
  })
}

// A shift may take a tenth of a call's time for each key.
test "a shift costs time in proportion to the map's size, whatever the amount" {
  map = records_with_strays(65_536)
  amount = each(1, -32, 1 << 61)
  expect_quick(
    map,
    time_per_call * (map.size / 10),
    (edit changed) => changed.shift(amount) catch e { panic("{e}") },
  )
}
