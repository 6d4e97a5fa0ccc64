# halfmap

A map from any `Int` to values of your type. It keeps its densest range of keys in a plain array with
a presence bitmap, and the scattered remainder in a hash table. Each time that it needs more room,
it counts its keys to choose that range again, so you needn't know how they're distributed.

Add it to your project with `stet add DIR local/halfmap`, where DIR is this folder.

```stet
import local/halfmap { HalfMap }

fn main() {
  var names = HalfMap<Text>.new("")
  for id in 1000..2000 { names.put(id, "record {id}") }
  names.put(-5, "a stray")
  names.put(Int.max_value(), "another")

  Console.print(names.get(1500) else "missing")  // record 1500
  names.remove_between(0, 1998)
  for (id, name) in names.iter() { Console.print("{id}: {name}") }  // -5, 1999, and then the largest
}
```

demo/main.stet is a longer example, which `stet run demo/main.stet` runs.

| Call | What it does |
|-|-|
| `HalfMap<V>.new(blank, seed = 0)` | Makes an empty map. Unused places hold copies of `blank`, so choose a cheap value. It's never returned for a missing key. |
| `size`, `is_empty()`, `has(key)` | Say what's there. |
| `get(key)` | Returns the value, which you can change in place, or none. |
| `put(key, value)` | Sets the value, and returns the one that it replaces. |
| `get_or_insert(key, value)` | Returns the value to read or change, after storing `value` if the key is new. |
| `remove(key)` | Removes a key, and returns its value. |
| `remove_between(first, last)` | Removes a range, **including both ends**, and returns the number of keys. |
| `iter()`, `between(first, last)` | Give `(key, value)` pairs in ascending order, for all keys or for a range with both its ends. |
| `compact()` | Chooses the direct range now, and releases spare memory. Removals never do that. |
| `clear()` | Removes everything, and releases the memory. |
| `direct_range()` | Returns the first and last keys that the array has places for, or none. |

Values have to be copyable, and can't hold borrows. If your type has no cheap value to use as the
blank, store an optional and pass `none`. If an adversary chooses the keys, pass a secret random
`seed`, or they could pick keys that collide and slow the map down.

## Speed
Lookups, puts and removals take constant time on average, though a put that makes room takes time in
proportion to the map's size. In the array, a range costs time for the keys that it has, since empty
stretches are skipped a quarter of a million numbers at a time. So it's cheap to take the array's
lowest key again and again.

The hash table has no order, so a range can cost a scan of that table if it reaches past the array on
a side that has strays. A scan takes time for the table's slots, which removals don't release.
- An iterator only looks for strays when it gets to them. Reading a few entries from a key in the
  array is quick, even with no upper bound. Consecutive strays are looked up in turn, and scattered
  ones are scanned for and sorted. **Each new iterator does that again.** So to work through keys in
  order, read many with one iterator, and then remove them with `remove_between`.
- A range removal looks up each number in the range that could be a stray, or scans if that's quicker.
  The map remembers one range that it emptied, so if you expire everything up to a rising cutoff, a
  call only pays for the numbers since the last cutoff. That's cheap if the keys are close together.
  **If they're scattered, as timestamps are, every call can scan.** With a million keys, expiring the
  next 100 took under 0.1 microseconds if they were consecutive, 0.2 ms if they were a thousand apart,
  and 1 to 5 ms if they were a million apart. Every call can scan, too, if you take turns between two
  cutoffs or other wide ranges, since only one is remembered.

If most of your keys are scattered and you use many ranges, use a `SortedMap`.

These are nanoseconds per key, for a million Int values on one x86-64 machine, with the standard
`Map` in brackets. Lookups are in random order, and the Map's entries are sorted to iterate.

| Keys | Put | Lookup | Iterate |
|-|-:|-:|-:|
| Consecutive, descending | 10 (33) | 8 (38) | 2 (9) |
| Consecutive, with 1% strays | 7 (28) | 7 (39) | 2 (33) |
| Consecutive, shuffled | 47 (42) | 7 (37) | 2 (35) |
| Scattered | 55 (40) | 29 (47) | 25 (37) |

To measure your own, run `stet build bench/main.stet -o tmp/bench && tmp/bench`. bench/load/main.stet
times a larger and more mixed load.

A hundred million consecutive keys took 0.7 seconds to add, and 830 MB. The room that the array keeps
for growth isn't filled until keys reach it, unless it grows at both ends. Shuffled keys are hashed
until over half of their range has arrived, so ten million of those briefly take 230 MB, and then 95.

## What's proved, and what's tested
**Proved,** for every key, seed and history of calls:
- **Lookups.** `get` and `has` find the value that was last stored under a key, or nothing if it was
  removed. `put`, `get_or_insert`, `remove` and a write through `get` change only that key, and `put`
  and `remove` return the value that it had. Moving keys between the array and the hash table, in a
  put or in `compact`, changes no lookup.
- **The size** is the number of keys that a lookup finds.
- **Removing a range** removes every key in it and no other, and returns how many there were.
- **Iteration** gives every key of the map or the range once, with its value, in ascending order.
- **More than half occupied.** Whenever a call leaves a new direct range, more than half of that
  range's keys are in the map, and that includes the room for growth. The keys in `direct_range()`
  are always in the array, and all others are in the hash table.
- **The densest range.** Each time that the range is chosen, the array covers a densest stretch: in
  no other run of aligned blocks of 64 do the present keys outnumber the absent ones by more. After
  `compact` it covers just that. So there's an array if any such block is more than half occupied.
- **No call panics or runs forever,** so every probe of the hash table ends.

These are proofs of the code that runs, including its remembered empty range, its skipping of empty
blocks and sides, its backward and partly stored array, its tombstones, its doubling in place and its
sort of packed keys. The claims are in parts/map.stet, on `next` in parts/walk.stet, and in
proved.stet.

**Where the proofs stop:**
- They're checked for Int values. The code can't look at a value, and the tests use Text too.
- They don't cover running out of memory, or of stack in the sort, which is at most four calls deep.
- They rely on what Stet's own libraries claim, such as that `sort_u64s` sorts.
- They say nothing about time or memory.

**Only tested:**
- which of two equally dense ranges wins, how much room it gets, and when it's chosen again.
  tests/layout.tests has a plain version of those rules, to compare with.
- that nearly consecutive keys reach the array in any of five orders, and that the work of making room
  stays in proportion to the inserts
- that an emptied stretch of the array, or a side whose strays are gone, costs a range next to no
  time, and that a moving cutoff is remembered whatever came before (tests/cost.tests)
- that an iterator doesn't search ahead of time, and that probes stay short
- that `compact` and `clear` release memory (tests/memory.tests), that removed values are let go of,
  and that the seed is kept

The tests also compare the map with a plain Map (tests/model.tests), and take 10 million keys through
it (test/large.stet). Some indexes and sums are still checked at run time, and `stet add` counts
those, but it's proved that none fails.

Your own release doesn't normally repeat these proofs. If your type of value has a `claim`, it repeats
some, which can take up to half a minute for each type of map, the first time. slow/other_values.sh
tries that for eleven types.
