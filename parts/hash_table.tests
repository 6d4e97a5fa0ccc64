import random
import ./blocks { Span }

fn HashTable.get(self, key: Int) -> V? { @value_at(try @find(key)) }

// The number of groups that are passed over on the way to each key, added up.
fn HashTable.displacement(self) -> Int {
  var total = 0
  var scan = Scan.new()
  while @next_slot(edit scan) is some(at) {
    key = @key_at(at)
    var group = @first_group(@home_of(key))
    while group != at / group_size {
      group = @next_group(group, key)
      total += 1
    }
  }

  total
}

type Key = Int where -32 <= it < 32

type Step =
  | add(Key, Text)
  | add_run(Key, Key)
  | remove(Key)
  | remove_between(Key, Key)
  | hand_over(Bool, u8)
  | shrink

type Pair { table: HashTable<Text>, model: Map<Int, Text> = Map() }

fn Pair.add(edit self, key: Int, value: Str) {
  if @model.has(key) { return }
  @table.add(key, value, "")
  expect @table.find(key) is some(at) and @table.key_at(at) == key and @table.value_at(at) == value
  @model[key] = value
}

fn Pair.apply(edit self, step: Step) {
  match step {
    :add(key, value) => @add(key, value)
    :add_run(first, last) => for key in first..=last { @add(key, "{key}") }
    :remove(key) => expect @table.remove(key, "") == @model.swap_remove(key)
    :remove_between(first, last) => {
      @table.remove_between(first, last, "")
      @model.retain((key, _) => key < first or key > last)
    }
    :hand_over(is_negative, left) => {
      block = -Int(is_negative)
      var direct = Direct<Text>.new()
      direct.move_to(Span { first: block, end: block + 1 }, "")
      @table.hand_over(edit direct, left, "")
      expect @model.size - @table.size == direct.keys_in(block)
      while direct.pop_from(block, "") is some((key, value)) {
        expect @model.swap_remove(key) == value
      }

      expect not @model.any((key, _) => direct.covers(key))
    }
    :shrink => @table.shrink_to_fit("")
  }

  expect @table.size == @model.size
  for key in -32..32 { expect @table.get(key) == @model.get(key) }
  for at, slot in @table.slots {
    expect @table.groups[at / group_size][at % group_size] > tombstone or slot.value == ""
  }
}

// The table is small, and runs fill whole groups, so probes collide and leave tombstones.
test "it behaves like a Map" (seed: u64, steps: List<Step>) {
  var pair = Pair { table: HashTable.new(0, "", seed) }
  for step in steps { pair.apply(step) }
}

test "keys that all start at the last group are found after any one is removed" {
  var table = HashTable<Int>.new(48, 0, 0), keys = List<Int>(), candidate = 0
  while keys.size < 48 {
    if table.first_group(table.home_of(candidate)) == table.groups.size - 1 {
      table.add(candidate, -candidate, 0)
      keys.push(candidate)
    }

    candidate += 1
  }

  removed = keys[each(0..48)]
  expect table.remove(removed, 0) == -removed
  for key in keys {
    expect table.get(key) == if key == removed { none } else { some(-key) }
  }
}

test "the key that a vacant slot holds isn't found" (seed: u64) {
  var table = HashTable<Int>.new(6, 0, seed)
  for key in 1..=6 { table.add(key, key, 0) }
  expect table.find(0) is none
}

test "keys that come and go don't grow the table, or fill it with tombstones" {
  var table = HashTable<Int>.new(0, 0, 0)
  stride = each(1, 3, 1 << 20)
  for n in 0..5000 {
    table.add(n * stride, n, 0)
    if n >= 190 { expect table.remove((n - 190) * stride, 0) == n - 190 }
    expect table.groups.flat_map(tags => tags[..].list()).count(tag => tag == vacant) >= 2
  }

  expect table.slots.size == 256 and table.size == 190
}

test "every key survives the table's growing and shrinking" {
  var table = HashTable<Int>.new(0, 0, 0), rng = random.new(1)
  keys = List.filled_by(5000, n => if n % 2 == 0 { n / 2 } else { Int.wrap(rng.next()) })
  for key in keys { table.add(key, ~key, 0) }
  expect keys.all(key => table.get(key) == ~key)
  table.remove_between(100, Int.max_value(), 0)
  table.shrink_to_fit(0)
  expect table.slots.size == 2048
  expect keys.all(key => table.get(key) == if key < 100 { some(~key) } else { none })
}

test "consecutive keys are all in their first group" {
  var table = HashTable<Int>.new(3072, 0, 0)
  first = each(0, 1 << 50, Int.min_value())
  for n in 0..3072 { table.add(first + n, n, 0) }
  expect table.displacement() == 0
}

// These tables are three quarters full.
test "keys with a regular stride don't pile up" {
  stride = each(1, 3, 1000, 1_000_000_007, 832_040) * (1 << each(0, 6, 16, 21))
  var table = HashTable<Int>.new(3072, 0, 0)
  for n in -1536..1536 { table.add(n * stride, n, 0) }
  expect table.slots.size == 4096 and table.displacement() < 2 * table.size
}

test "keys that differ only in their highest bits don't pile up" {
  shift = each(32, 40, 48, 52)
  var table = HashTable<Int>.new(3072, 0, 0)
  for n in -1536..1536 { table.add(n * (1 << shift), n, 0) }
  expect table.displacement() < 2 * table.size
}

test "keys that are chosen to share their first group don't pile up" {
  var table = HashTable<Int>.new(768, 0, 0), key = 0
  while table.size < 768 {
    if table.first_group(table.home_of(key)) == 0 { table.add(key, 0, 0) }
    key += 1
  }

  expect table.displacement() < 2 * table.size
}
