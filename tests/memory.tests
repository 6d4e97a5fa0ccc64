// The proofs say nothing about memory, so this puts limits on it. Each test keeps many maps, so
// that what they hold on to outweighs what one needs while it's being built.
import halfmap { HalfMap }
import tasks

const map_count = 40
const key_count = 6400

// Fails the test if each map that `make` returns holds much more than `bytes`.
fn expect_small(bytes: Int, make: concurrent fn() -> HalfMap<Int>) {
  tasks.isolated(
    limits: tasks.Limits { memory: map_count * (bytes + 2000) + 64 * key_count },
    () => {
      expect List.filled_by(map_count, _ => make()).size == map_count
    },
  )
}

// It has the keys from 0 up to `key_count`, which came in either order, and 1,000 strays above
// them.
fn grown(is_descending: Bool) -> HalfMap<Int> {
  var map = HalfMap<Int>.new(0)
  for n in 1..=1000 { map.put(n << 40, 0) }
  for n in 0..key_count {
    map.put(if is_descending { key_count - 1 - n } else { n }, 0)
  }

  map
}

test "compacting leaves little more than 8 bytes for each consecutive key" {
  is_descending = each(false, true)
  kept = each(key_count, key_count * 3 / 4, key_count / 10, 0)
  expect_small(9 * kept, () => {
    var map = grown(is_descending)
    map.remove_between(kept, Int.max_value())
    map.compact()
    map
  })
}

test "clearing releases the memory" {
  expect_small(0, () => {
    var map = grown(false)
    map.clear()
    map
  })
}

// The hash table has 8,192 slots of 17 bytes for this many strays.
const stray_count = 5000
const table_bytes = 8192 * 17

// Scatters numbers over all of Int, or spaces them out in order.
fn stray_key(n: Int, is_scattered: Bool) -> Int {
  if is_scattered { n *% 0x5851_f42d_4c95_7f2d } else { n * 1_000_000 }
}

test "a stray takes under 16 bytes beside its slot, however many have come and gone" {
  (is_scattered, is_by_range) = (each(false, true), each(false, true))
  replaced = each(0, 5 * stray_count)
  expect_small(table_bytes + 16 * stray_count, () => {
    var map = HalfMap<Int>.new(0)
    for n in 0..stray_count + replaced {
      map.put(stray_key(n, is_scattered), 0)
      if n < stray_count { continue }
      oldest = stray_key(n - stray_count, is_scattered)
      if is_by_range { map.remove_between(oldest, oldest) } else { map.remove(oldest) }
    }

    map
  })
}

test "compacting releases what removed strays took" {
  is_scattered = each(false, true)
  kept = each(0, 10, 700)
  expect_small(35 * kept, () => {
    var map = HalfMap<Int>.new(0)
    for n in 0..stray_count { map.put(stray_key(n, is_scattered), 0) }
    for n in kept..stray_count { map.remove(stray_key(n, is_scattered)) }
    map.compact()
    map
  })
}

// The keys rise or fall, and are consecutive or far apart. Those that pass through would take 160
// kB.
test "a queue or a stack doesn't keep growing" {
  (is_queue, stride) = (each(false, true), each(1, -1, 1_000_000, -1_000_000))
  tasks.isolated(limits: tasks.Limits { memory: 100_000 }, () => {
    var map = HalfMap<Int>.new(0)
    for n in -250..0 { map.put(n * stride, n) }
    for start in 0..20_000 by 250 {
      for n in start..start + 250 { map.put(n * stride, n) }
      for n in 0..250 {
        taken = if is_queue == (stride > 0) { map.take_lowest() } else { map.take_highest() }
        expected = if is_queue { start - 250 + n } else { start + 249 - n }
        expect taken == (expected * stride, expected)
      }
    }
  })
}

test "a value isn't copied to be read or taken, in either part" {
  key = each(7, 1 << 40)
  tasks.isolated(limits: tasks.Limits { memory: 1_500_000 }, () => {
    var map = HalfMap<List<u8>>.new([])
    for n in 0..64 { map.put(n, []) }
    map.compact()
    map.remove_between(0, 63)
    map.put(key, List.filled(1_000_000, u8(1)))
    for (_, value) in map.descending() { expect value.size == 1_000_000 }
    nearest = [map.at_or_below(key), map.below(key + 1), map.at_or_above(key), map.above(key - 1)]
    for entry in nearest[..] + [map.lowest(), map.highest()] {
      expect entry is some((_, value)) and value.size == 1_000_000
    }

    (_, value) = map.take_lowest() else panic("there's one entry")
    map.put(key, value)
    expect map.take_highest() is some((_, taken)) and taken.size == 1_000_000
  })
}

// It holds about 36 kB at first, and a shift has the old parts and the new ones at once.
test "shifting again and again doesn't grow the map" {
  amount = each(1, -1, 64, 1_000_003)
  tasks.isolated(limits: tasks.Limits { memory: 120_000 }, () => {
    var map = HalfMap<Int>.new(0)
    for n in 0..3000 { map.put(n, n) }
    for n in 1..=300 { map.put(n << 40, n) }
    map.compact()
    for _ in 0..300 { map.shift(amount) }
    expect map.size == 3300 and map.get(300 * amount) == 0
  })
}

// The array has 800 kB.
test "a shift doesn't make a second array for a range that removals have emptied" {
  var map = HalfMap<Int>.new(0)
  for n in 0..100_000 { map.put(n, n) }
  map.compact()
  map.remove_between(100, 99_899)
  tasks.isolated(limits: tasks.Limits { memory: 1_000_000 }, () => {
    var shifted = copy map
    shifted.shift(1)
    expect shifted.size == 200
  })
}

test "a value isn't copied to be shifted, in either part" {
  key = each(7, 1 << 40)
  tasks.isolated(limits: tasks.Limits { memory: 1_500_000 }, () => {
    var map = HalfMap<List<u8>>.new([])
    for n in 0..64 { map.put(n, []) }
    map.compact()
    map.put(key, List.filled(1_000_000, u8(1)))
    for _ in 0..4 { map.shift(16) }
    expect map.get(key + 64)?.size == 1_000_000
  })
}
