// The proofs say nothing about memory, so this puts limits on it. Each test keeps many maps, so
// that what they hold on to outweighs what one needs while it's being built.
import halfmap { HalfMap }
import tasks

const map_count = 40
const key_count = 6400

// Fails the test if each map that `make` returns holds much more than `bytes`.
fn expect_small(bytes: Int, make: concurrent fn() -> HalfMap<Int>) {
  tasks.isolated(
    limits: tasks.Limits { memory: map_count * (bytes + 2000) + 64 * key_count },
    () => {
      expect List.filled_by(map_count, _ => make()).size == map_count
    },
  )
}

// It has the keys from 0 up to `key_count`, which came in either order, and 1,000 strays above
// them.
fn grown(is_descending: Bool) -> HalfMap<Int> {
  var map = HalfMap<Int>.new(0)
  for n in 1..=1000 { map.put(n << 40, 0) }
  for n in 0..key_count {
    map.put(if is_descending { key_count - 1 - n } else { n }, 0)
  }

  map
}

test "compacting leaves little more than 8 bytes for each consecutive key" {
  is_descending = each(false, true)
  kept = each(key_count, key_count * 3 / 4, key_count / 10, 0)
  expect_small(9 * kept, () => {
    var map = grown(is_descending)
    map.remove_between(kept, Int.max_value())
    map.compact()
    map
  })
}

test "clearing releases the memory" {
  expect_small(0, () => {
    var map = grown(false)
    map.clear()
    map
  })
}

// The hash table has 8,192 slots of 17 bytes for this many strays.
const stray_count = 5000
const table_bytes = 8192 * 17

// Scatters numbers over all of Int, or spaces them out in order.
fn stray_key(n: Int, is_scattered: Bool) -> Int {
  if is_scattered { n *% 0x5851_f42d_4c95_7f2d } else { n * 1_000_000 }
}

test "a stray takes under 16 bytes beside its slot, however many have come and gone" {
  (is_scattered, is_by_range) = (each(false, true), each(false, true))
  replaced = each(0, 5 * stray_count)
  expect_small(table_bytes + 16 * stray_count, () => {
    var map = HalfMap<Int>.new(0)
    for n in 0..stray_count + replaced {
      map.put(stray_key(n, is_scattered), 0)
      if n < stray_count { continue }
      oldest = stray_key(n - stray_count, is_scattered)
      if is_by_range { map.remove_between(oldest, oldest) } else { map.remove(oldest) }
    }

    map
  })
}

test "compacting releases what removed strays took" {
  is_scattered = each(false, true)
  kept = each(0, 10, 700)
  expect_small(35 * kept, () => {
    var map = HalfMap<Int>.new(0)
    for n in 0..stray_count { map.put(stray_key(n, is_scattered), 0) }
    for n in kept..stray_count { map.remove(stray_key(n, is_scattered)) }
    map.compact()
    map
  })
}
