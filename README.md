# halfmap

A map from any `Int` to values of your type. It keeps its densest range of keys in a plain array with
a presence bitmap, and the scattered remainder in a hash table. Each time that it needs more room,
it counts its keys to choose that range again, so you needn't know how they're distributed.

Add it to your project with `stet add DIR local/halfmap`, where DIR is this folder.

```stet
import local/halfmap { HalfMap }

fn main() {
  var names = HalfMap<Text>.new("")
  for id in 1000..2000 { names.put(id, "record {id}") }
  names.put(-5, "a stray")
  names.put(Int.max_value(), "another")

  Console.print(names.get(1500) else "missing")  // record 1500
  names.remove_between(0, 1998)
  for (id, name) in names.iter() { Console.print("{id}: {name}") }  // -5, 1999, and then the largest
}
```

demo/main.stet is a longer example, which `stet run demo/main.stet` runs.

| Call | What it does |
|-|-|
| `HalfMap<V>.new(blank, seed = 0)` | Makes an empty map. Unused places hold copies of `blank`, so choose a cheap value. It's never returned for a missing key. |
| `size`, `is_empty()`, `has(key)` | Say what's there. |
| `get(key)` | Returns the value, which you can change in place, or none. |
| `put(key, value)` | Sets the value, and returns the one that it replaces. |
| `get_or_insert(key, value)` | Returns the value to read or change, after storing `value` if the key is new. |
| `remove(key)` | Removes a key, and returns its value. |
| `remove_between(first, last)` | Removes a range, **including both ends**, and returns the number of keys. |
| `iter()`, `between(first, last)` | Give `(key, value)` pairs in ascending order, for all keys or for a range with both its ends. |
| `compact()` | Chooses the direct range now, and releases spare memory. Removals never do that. |
| `clear()` | Removes everything, and releases the memory. |
| `direct_range()` | Returns the first and last keys that the array has places for, or none. |

Values have to be copyable, and can't hold borrows. If your type has no cheap value to use as the
blank, store an optional and pass `none`. If an adversary chooses the keys, pass a secret random
`seed`, or they could pick keys that collide and slow the map down.

## Speed
Lookups, puts and removals take constant time on average, though a put that makes room takes time in
proportion to the map's size. The hash table has no order, so a range that isn't all in the array can
cost a scan of that table:
- An iterator only looks for strays when it gets to them. Reading a few entries from a key in the
  array is quick, even with no upper bound. Consecutive strays are looked up in turn, and scattered
  ones are scanned for and sorted.
- A range removal looks up each number in the range that could be a stray, or scans if that's quicker.
  The map remembers one range that it emptied, so if you expire everything up to a rising cutoff, a
  call only pays for the numbers since the last cutoff. That's cheap if the keys are close together.
  **If they're scattered, as timestamps are, every call can scan.** With a million keys, expiring the
  next 100 took under 0.1 microseconds if they were consecutive, 0.2 ms if they were a thousand apart,
  and 1 to 5 ms if they were a million apart.

If most of your keys are scattered and you use many ranges, use a `SortedMap`.

These are nanoseconds per key, for a million Int values on one x86-64 machine, with the standard
`Map` in brackets. Lookups are in random order, and the Map's entries are sorted to iterate.

| Keys | Put | Lookup | Iterate |
|-|-:|-:|-:|
| Consecutive, descending | 10 (33) | 8 (38) | 2 (9) |
| Consecutive, with 1% strays | 7 (28) | 7 (39) | 2 (33) |
| Consecutive, shuffled | 47 (42) | 7 (37) | 2 (35) |
| Scattered | 55 (40) | 29 (47) | 25 (37) |

To measure your own, run `stet build bench/main.stet -o tmp/bench && tmp/bench`. bench/load/main.stet
times a larger and more mixed load.

A hundred million consecutive keys took 0.7 seconds to add, and 830 MB. The room that the array keeps
for growth isn't filled until keys reach it, unless it grows at both ends. Shuffled keys are hashed
until over half of their range has arrived, so ten million of those briefly take 230 MB, and then 95.

## What's proved, and what's tested
**Proved:** going by the counts of keys that it's given, the map only makes a range direct if more
than half of it is occupied, and that includes the room that it leaves for growth. The search for a
range finds one whenever those counts show an aligned block of 64 keys that's more than half occupied.

**Only tested:**
- that those counts are right, that the range is the densest, and that the array then covers it.
  tests/layout.tests has a plain version of that choice, to compare with.
- that lookups, removals and iteration agree with a plain Map as keys move between the two parts,
  including negative keys and those at both ends of Int (tests/model.tests, and test/large.stet for
  10 million keys)
- that consecutive keys reach the array in any of five orders, and that the work of making room stays
  in proportion to the inserts

Indexes and sums that the compiler can't prove safe are checked at run time. That none of those
checks fails is only tested.
