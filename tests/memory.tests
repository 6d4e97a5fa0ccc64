// The proofs say nothing about memory, so this puts limits on it. Each test keeps many maps, so
// that what they hold on to outweighs what one needs while it's being built.
import halfmap { HalfMap }
import tasks

const map_count = 40
const key_count = 6400

// Fails the test if each map that `make` returns holds much more than `bytes`.
fn expect_small(bytes: Int, make: concurrent fn() -> HalfMap<Int>) {
  tasks.isolated(
    limits: tasks.Limits { memory: map_count * (bytes + 2000) + 64 * key_count },
    () => {
      expect List.filled_by(map_count, _ => make()).size == map_count
    },
  )
}

// It has the keys from 0 up to `key_count`, which came in either order, and 1,000 strays above
// them.
fn grown(is_descending: Bool) -> HalfMap<Int> {
  var map = HalfMap<Int>.new(0)
  for n in 1..=1000 { map.put(n << 40, 0) }
  for n in 0..key_count {
    map.put(if is_descending { key_count - 1 - n } else { n }, 0)
  }

  map
}

test "compacting leaves little more than 8 bytes for each consecutive key" {
  is_descending = each(false, true)
  kept = each(key_count, key_count * 3 / 4, key_count / 10, 0)
  expect_small(9 * kept, () => {
    var map = grown(is_descending)
    map.remove_between(kept, Int.max_value())
    map.compact()
    map
  })
}

test "clearing releases the memory" {
  expect_small(0, () => {
    var map = grown(false)
    map.clear()
    map
  })
}
