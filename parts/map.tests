import random
import ../tests/helpers { run }

fn map_of(keys: [Int]) -> HalfMap<Text> {
  var map = HalfMap<Text>.new("")
  for key in keys { map.put(key, "{key}") }
  map
}

test "values are stored, replaced, edited and removed, in either part" {
  var map = map_of(run(0, 200) + [1 << 40])
  key = each(7, 1 << 40)
  expect map.direct_range() is some((first, last)) and (first <= key <= last) == (key == 7)
  expect map.put(key, "a") == "{key}"
  if edit map.get(key) is some(value) { value.add("b") }
  map.get_or_insert(key, "unused").add("c")
  expect map.size == 201 and map.remove(key) == "abc"
  expect map.size == 200 and not map.has(key) and map.remove(key) is none
  expect map.get_or_insert(key, "new") == "new" and map.size == 201
}

test "the blank value can be stored, and isn't mistaken for a missing key" {
  var map = HalfMap<Int?>.new(none)
  for key in 0..200 {
    if key != 100 { map.put(key, none) }
  }

  expect map.has(99) and not map.has(100) and not map.has(1 << 40)
}

test "a copy of a map is independent of it" {
  var map = map_of(run(0, 200) + [-1000])
  saved = copy map
  map.clear()
  expect map.is_empty() and not map.has(5) and map.direct_range() is none
  expect saved.size == 201 and saved.get(5) == "5" and saved.get(-1000) == "-1000"
}

test "half a range isn't made direct, and one more key is enough" {
  var map = map_of(run(0, 32, 2))
  map.compact()
  expect map.direct_range() is none
  map.put(1, "1")
  map.compact()
  expect map.direct_range() == (0, 63)
}

test "the array reaches either end of Int" {
  first = each(Int.min_value(), Int.max_value() - 127)
  var map = map_of(run(first, 128))
  map.compact()
  expect map.direct_range() == (first, first + 127)
  expect map.get(first + 127) == "{first + 127}" and not map.has(first +% 128)
  expect not map.has(first -% 1)
}

test "the array moves to a denser range, and the keys that it leaves can still be found" {
  keys = run(0, 300) + run(-1_000_000, 3000)
  map = map_of(keys)
  expect map.direct_range() is some((first, last)) and first <= -1_000_000 and last < 0
  for key in keys { expect map.get(key) == "{key}" }
}

fn keys_of(take entries: Iter<Text>) -> List<Int> {
  var keys = List<Int>()
  for (key, value) in take entries {
    expect value == "{key}"
    keys.push(key)
  }

  keys
}

const extremes: List<Int> = [
  Int.min_value(),
  Int.min_value() + 1,
  -1,
  0,
  1,
  Int.max_value() - 1,
  Int.max_value(),
]

test "iteration is in order either way, wherever the array is among the strays" {
  dense = run(each(Int.min_value(), -5000, -100, 5000, Int.max_value() - 199), each(0, 200))
  keys = extremes.reversed() + dense
  (map, sorted) = (map_of(keys), Set.of(keys).keys().sorted())
  expect keys_of(map.iter()) == sorted and keys_of(map.descending()) == sorted.reversed()
}

test "an empty map has nothing to visit" { expect map_of([]).iter().count() == 0 }

// Keys on each side of the blocks' edges, of the array's, and of Int's.
fn edges() -> List<Int> {
  extremes + [-130, -129, -128, -65, -64, 63, 64, 127, 128, 129, 5000]
}

// The array covers -128 to 127, and there are enough strays that a short range is looked up key by
// key.
fn map_with_edges() -> HalfMap<Text> {
  var map = map_of(edges() + run(-128, 256) + run(1000, 100, 50))
  map.compact()
  expect map.direct_range() == (-128, 127)
  map
}

test "a range includes both of its ends" {
  map = map_with_edges()
  all = keys_of(map.iter())
  for first in edges() {
    for last in edges() {
      inside = all.filter(key => first <= key <= last)
      expect keys_of(map.between(first, last)) == inside
      expect keys_of(map.descending_between(first, last)) == inside.reversed()
    }
  }
}

fn key_of(entry: (Int, read Text)?) -> Int? {
  (key, value) = try entry
  expect value == "{key}"
  key
}

test "the nearest key is found across the edges of blocks, of the array and of Int" {
  var map = map_with_edges()
  (first, last) = each((1, 0), (-64, 63), (-128, 127), (Int.min_value(), 0), (0, Int.max_value()))
  map.remove_between(first, last)
  all = keys_of(map.iter())
  expect key_of(map.lowest()) == all.first() and key_of(map.highest()) == all.last()
  for number in edges() {
    expect key_of(map.at_or_below(number)) == all.filter(key => key <= number).max()
    expect key_of(map.below(number)) == all.filter(key => key < number).max()
    expect key_of(map.at_or_above(number)) == all.filter(key => key >= number).min()
    expect key_of(map.above(number)) == all.filter(key => key > number).min()
  }
}

test "removing a range removes its keys and no others" {
  whole = map_with_edges()
  all = keys_of(whole.iter())
  first = each(edges())
  for last in edges() {
    var map = copy whole
    kept = all.filter(key => key < first or key > last)
    expect map.remove_between(first, last) == all.size - kept.size and map.size == kept.size
    expect keys_of(map.iter()) == kept and all.filter(key => map.has(key)) == kept
  }
}

test "removing a range lets go of its values" {
  var map = map_with_edges()
  map.remove_between(-100, 100)
  for key in -100..=100 {
    expect map.direct.value_at(try map.direct.offset_of(key)) == ""
  }
}

test "compacting gives up a range that removals have thinned out" {
  var map = map_of(run(0, 6400))
  map.remove_between(10, 6389)
  map.compact()
  expect map.direct_range() is none and keys_of(map.iter()) == run(0, 10) + run(6390, 10)
}

type Order = ascending | descending | outward | inward | shuffled

fn arranged(keys: [Int], order: Order) -> List<Int> {
  from_both_ends =
    List.filled_by(keys.size, n => keys[if n % 2 == 0 { n / 2 } else { keys.size - 1 - n / 2 }])
  match order {
    :ascending => keys
    :descending => keys.reversed()
    :inward => from_both_ends
    :outward => from_both_ends.reversed()
    :shuffled => {
      var mixed = copy keys, rng = random.new(1)
      rng.shuffle(edit mixed)
      mixed
    }
  }
}

test "nearly consecutive keys end up in the array, wherever they are and however they came" {
  start = each(0, -10_000, 1 << 50, Int.min_value(), Int.max_value() - 20_000)
  keys = run(start, 20_000).filter(key => key.floor_mod(10) != 3)
  var map = HalfMap<Int>.new(0)
  order = each(Order.all)
  for at, key in arranged(keys, order) {
    map.put(key, at)
    if at % 1000 == 0 { map.put((1 << 60) + at * 1_000_003, at) }
  }

  // In two of the orders, the keys only form one dense range near the end, and the map doesn't look
  // for it until it next needs room.
  expect map.size == keys.size + 18
  if order is not (:inward | :shuffled) { expect map.strays.size() < keys.size / 8 }

  var n = 0
  while map.cost_of_put(-(1 << 60) + n * 1000, 0) == 0 { n += 1 }
  expect keys.count(key => not map.direct.covers(key)) < 64
}

test "consecutive keys mostly go straight into the array" {
  var map = HalfMap<Int>.new(0), hashed = 0
  for key in arranged(run(5000, 50_000), each(Order.ascending, :descending, :outward)) {
    map.put(key, key)
    if not map.direct.covers(key) { hashed += 1 }
  }

  expect hashed < 50_000 / 4
}

// Whether the keys are counted before this new one is stored.
fn HalfMap.counts_keys_for(self, key: Int) -> Bool {
  not @direct.covers(key) and @chooser.is_count_due(@strays.size())
}

// Adds a key, and returns the number of keys that were counted to make room for it.
fn HalfMap.cost_of_put(edit self, key: Int, take value: V) -> Int {
  is_counted = @counts_keys_for(key) and not @has(key)
  @put(key, value)
  if is_counted { @size } else { 0 }
}

// With 33 keys in each block, the array can hardly ever be given room to grow.
test "the work of making room stays in proportion to the inserts" {
  keys_per_block = each(1, 32, 33, 48, 64)
  keys = List.filled_by(30_000, n => n / keys_per_block * 64 + n % keys_per_block)
  var map = HalfMap<Int>.new(0), cost = 0
  for key in arranged(keys, each(Order.all)) { cost += map.cost_of_put(key, 0) }
  expect cost <= 34 * keys.size
}

test "strays that come and go don't make a large map count its keys again and again" {
  var map = HalfMap<Int>.new(0), cost = 0
  for key in 0..10_000 { map.put(key, 0) }
  map.compact()
  alive = each(5, 6, 383, 384)
  for n in 1..10_000 {
    cost += map.cost_of_put(-1000 * n, 0)
    if n > alive { map.remove(-1000 * (n - alive)) }
  }

  expect cost < 3 * map.size
}

test "an emptied array's blocks aren't counted more often than the puts pay for" {
  var map = HalfMap<Int>.new(0), counts = 0
  for key in 0..64_000 { map.put(key, 0) }
  map.remove_between(0, 64_000)
  for n in 1..=300_000 {
    counts += Int(map.counts_keys_for(-n))
    map.put(-n, 0)
    map.remove(-n)
  }

  expect map.direct.span.width() >= 1000 and counts * map.direct.span.width() <= 300_000
}

test "a sliding window of keys doesn't need more and more memory" {
  var map = HalfMap<Int>.new(0)
  for key in 0..100_000 {
    map.put(key, key)
    map.remove(key - 2000)
  }

  expect map.size == 2000 and map.direct.span.width() * 64 < 4000 and map.strays.size() < 200
}

test "a second series, an emptied stretch and scattered keys are all visited in order" {
  var rng = random.new(1)
  second = each(-(1 << 40), 1 << 40, Int.min_value(), Int.max_value() - 2999)
  scattered = List.filled_by(each(0, 500), _ => Int.wrap(rng.next()))
  keys = arranged(run(0, 8000) + run(second, 3000), each(Order.ascending, :descending)) + scattered
  var map = map_of(keys)
  map.remove_between(1000, 2500)
  kept = keys.filter(key => key < 1000 or key > 2500).sorted()
  expect keys_of(map.iter()) == kept and keys_of(map.descending()) == kept.reversed()
  for first in [second + 1500, 900, 1500] {
    expect keys_of(map.between(first, Int.max_value())) == kept.filter(key => key >= first)
    expect keys_of(map.descending_between(Int.min_value(), first))
      == kept.filter(key => key <= first).reversed()
  }
}

test "a key that's stored in a range that was removed is found, and removed again" {
  var map = map_of(run(1000, 5000) + [5, 1 << 40])
  map.compact()
  key = each(0, 7, 1000, 2000, 2999, 3000)
  expect map.remove_between(0, 3000) == 2002
  map.put(key, "{key}")
  expect keys_of(map.between(0, 3001)) == [key, 3001]
  expect map.remove_between(0, 3001) == 2 and not map.has(key)
}

test "an iterator can be copied, and its entries outlive it" {
  map = map_with_edges()
  var entries = map.between(126, 129)
  first = try entries.next()
  rest = (copy entries).list()
  expect first.1 == "126" and rest.map(((key, _)) => key) == [127, 128, 129] and rest[2].1 == "129"
  expect keys_of(entries) == [127, 128, 129]
}

// The proofs say nothing about time, memory or the seed, so the rest of these are about those.

test "after a rising cutoff, only the array is searched" {
  var map = map_of(run(0, 3000) + run(-(1 << 40), 200, 1 << 34))
  map.compact()
  for cutoff in 100..3000 by 100 {
    map.remove_between(-(1 << 39), cutoff)
    map.put((1 << 50) + cutoff, "")
    expect map.strays.trim(-(1 << 39), cutoff + 100) == (0, cutoff + 100)
  }
}

test "expiring scattered keys removes just those" {
  keys = run(-50_000_000, 2000, 1_000_000)
  var map = map_of(keys)
  for expired in 100..2000 by 100 {
    expect map.remove_between(Int.min_value(), keys[expired] - 1) == 100
    expect keys_of(map.iter()) == keys[expired..]
  }
}

// Counts the places in both parts that don't hold the blank.
fn stored_values(map: HalfMap<Text>) -> Int? {
  (first, last) = try map.direct_range()
  stored = List.filled_by(last - first + 1, n => first + n).count(key => {
    map.direct.offset_of(key) is some(offset) and map.direct.value_at(offset) != ""
  })

  hashed = run(0, map.strays.table.slot_count()).count(at => map.strays.table.value_at(at) != "")
  stored + hashed
}

test "no copy of a value stays behind, however its key was removed or moved" {
  var map = map_of(run(0, 300) + run(5000, 300, 1000) + run(-1_000_000, 3000))
  for key in [-1_000_000, 7, 6000] { map.remove(key) }
  for _ in 0..5 {
    map.take_lowest()
    map.take_highest()
  }

  for (first, last) in [(-999_000, -998_500), (10, 12), (100_000, 200_000)] {
    map.remove_between(first, last)
  }

  expect stored_values(map) == map.size
}

test "no copy of a value stays behind after a shift" {
  var map = map_of(run(0, 300) + run(5000, 300, 1000) + run(-1_000_000, 3000))
  map.shift(each(1, 32, -1000))
  expect stored_values(map) == map.size
}

test "the room of a run that has just taken the array isn't filled, whichever way it grows" {
  step = each(1, -1)
  var map = map_of(run(each(-1_000_000, 1_000_000), 5000)), key = 0
  while not map.direct.covers(100 * step) {
    map.put(key, "")
    key += step
  }

  expect map.direct.covers(key + 4000 * step) and map.direct.offset_of(key + 4000 * step) is none
}

test "compacting shrinks a hash table that removals have emptied" {
  var map = map_of(run(0, 5000, 1000))
  map.remove_between(10_000, Int.max_value())
  map.compact()
  expect map.size == 10 and map.strays.table.slot_count() == 16
}

test "the seed outlasts every new hash table" {
  var map = HalfMap<Int>.new(0, 77)
  for key in arranged(run(0, 5000), :shuffled) + run(1 << 40, 500, 1000) {
    map.put(key, 0)
    expect map.strays.table.seed == 77
  }

  map.remove_between(1 << 40, 1 << 41)
  map.compact()
  expect map.strays.table.seed == 77
  map.clear()
  expect map.strays.table.seed == 77
}

test "a stray that's taken from an end leaves nothing in the index for a reader to sort" {
  var map = map_of(run(0, 5000, 1000))
  for _ in 0..300 {
    map.take_lowest()
    map.take_highest()
  }

  var index = copy map.strays.index
  expect index.remove_between(Int.min_value(), 299_000).is_empty()
  expect index.remove_between(4_700_000, Int.max_value()).is_empty()
}

test "a shift of an emptied map releases both parts, and keeps the blank and the seed" {
  var map = HalfMap<Text>.new("blank", 77)
  for key in run(0, 500, each(1, -1, 1000)) + run(1 << 40, 100, 1000) { map.put(key, "") }
  map.remove_between(Int.min_value(), Int.max_value())
  map.shift(each(1, -64, Int.min_value()))
  expect map.direct_range() is none and map.strays.table.slot_count() == 16
  expect map.blank == "blank" and map.strays.table.seed == 77
}

test "a shift keeps the blank and the seed" {
  var map = HalfMap<Text>.new("blank", 77)
  for key in run(0, 100) + run(101, 100) + [1 << 40] { map.put(key, "") }
  map.shift(5)
  expect map.blank == "blank" and map.strays.table.seed == 77
  expect map.direct.value_at(try map.direct.offset_of(105)) == "blank"
}
