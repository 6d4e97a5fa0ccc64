// Takes a map of millions of keys through every operation, to catch what only shows at that size.
import halfmap { HalfMap }
import random
import ./jobs { insist }

const dense_count = 5_000_000
const stray_count = 500_000
const first_record = -2_000_000

// Spreads keys over all of Int. The multiplier is odd, so no two are the same.
fn stray_key(n: Int) -> Int { (n + 1) *% 0x5851_f42d_4c95_7f2d }

fn value_for(key: Int) -> Int { ~key }

// Returns the number of keys that iteration visits, which is the same in both directions.
fn count_in_order(map: HalfMap<Int>) -> Int {
  var count = 0, previous = 0
  for (key, value) in map.iter() {
    insist(count == 0 or previous < key, "keys ascend")
    insist(value == value_for(key), "each key has its own value")
    previous = key
    count += 1
  }

  var count_down = 0
  for (key, value) in map.descending() {
    insist(if count_down == 0 { key == previous } else { key < previous }, "keys descend")
    insist(value == value_for(key), "each key has its own value on the way down")
    previous = key
    count_down += 1
  }

  insist(count_down == count, "as many keys are visited either way")
  count
}

// Ten million records with one in ten missing, and 1% strays, in three orders.
fn check_orders() {
  first = 7_000_000_000_123
  var keys = List<Int>(), rng = random.new(1)
  for n in 0..11_111_111 {
    if rng.below(10) != 0 { keys.push(first + n) }
    if n % 111 == 0 { keys.push(stray_key(n)) }
  }

  for order in ["ascending", "descending", "shuffled"] {
    if order == "descending" { keys.reverse() }
    if order == "shuffled" { rng.shuffle(edit keys) }
    var map = HalfMap<Int>.new(0)
    for key in keys { map.put(key, value_for(key)) }
    insist(keys.all(key => map.get(key) == value_for(key)), "every {order} key is found")
    insist(count_in_order(map) == keys.size, "every {order} key is visited")

    for n in 0..1000 { map.remove_between(0, first + n * 1000) }
    kept = keys.count(key => key < 0 or key > first + 999_000)
    insist(map.size == kept and count_in_order(map) == kept, "just the expired keys are removed")
  }
}

fn main() {
  check_orders()

  var map = HalfMap<Int>.new(0)
  records = List.filled_by(dense_count, n => first_record + n)
  strays = List.filled_by(stray_count, n => stray_key(n))
  for n, key in records {
    map.put(key, value_for(key))
    if n % 10 == 0 { map.put(strays[n / 10], value_for(strays[n / 10])) }
  }

  insist(map.size == dense_count + stray_count, "every key is new")
  insist((records + strays).all(key => map.get(key) == value_for(key)), "every key is found")
  insist(count_in_order(map) == map.size, "every key is visited")

  map.compact()
  last_record = first_record + dense_count - 1
  insist(map.direct_range() == (first_record, last_record), "just the records are direct")

  negative = (records + strays).count(key => key < 0)
  insist(map.remove_between(Int.min_value(), -1) == negative, "the negative keys are removed")
  map.compact()
  insist(map.direct_range() == (0, last_record), "the array shrinks to what's left")
  insist((records + strays).all(key => map.has(key) == (key >= 0)), "the other keys stay")
  insist(count_in_order(map) == dense_count + stray_count - negative, "the other keys are visited")
}
