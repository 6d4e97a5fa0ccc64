# halfmap

A map from any `Int` to values of your type. It keeps its densest range of keys in a plain array with
a presence bitmap, and the scattered remainder, the strays, in a hash table with an ordered index.
Each time that it needs more room, it counts its keys to choose that range again, so you needn't know
how they're distributed.

Add it to your project with `stet add DIR local/halfmap`, where DIR is this folder.

```stet
import local/halfmap { HalfMap }

fn main() {
  var names = HalfMap<Text>.new("")
  for id in 1000..2000 { names.put(id, "record {id}") }
  names.put(-5, "a stray")
  names.put(Int.max_value(), "another")

  Console.print(names.get(1500) else "missing")  // record 1500
  names.remove_between(0, 1998)
  for (id, name) in names.iter() { Console.print("{id}: {name}") }  // -5, 1999, and then the largest
}
```

demo/main.stet is a longer example, which `stet run demo/main.stet` runs.

| Call | What it does |
|-|-|
| `HalfMap<V>.new(blank, seed = 0)` | Makes an empty map. Unused places hold copies of `blank`, so choose a cheap value. It's never returned for a missing key. |
| `size`, `is_empty()`, `has(key)` | Say what's there. |
| `get(key)` | Returns the value, which you can change in place, or none. |
| `put(key, value)` | Sets the value, and returns the one that it replaces. |
| `get_or_insert(key, value)` | Returns the value to read or change, after storing `value` if the key is new. |
| `remove(key)` | Removes a key, and returns its value. |
| `remove_between(first, last)` | Removes a range, **including both ends**, and returns the number of keys. |
| `iter()`, `between(first, last)` | Give `(key, value)` pairs in ascending order, for all keys or for a range with both its ends. |
| `compact()` | Chooses the direct range now, and releases spare memory. Removals never shrink the array or the hash table. |
| `clear()` | Removes everything, and releases the memory. |
| `direct_range()` | Returns the first and last keys that the array has places for, or none. |

Values have to be copyable, and can't hold borrows. If your type has no cheap value to use as the
blank, store an optional and pass `none`. If an adversary chooses the keys, pass a secret random
`seed`, or they could pick keys that collide and slow the map down.

## Speed
A lookup takes constant time on average, and so does a put or a removal in the array. Putting or
removing a stray also updates the index, which takes logarithmic time on average. A put that makes
room takes time in proportion to the map's size.

Reading or removing a range takes time for the keys that it gives or removes, plus a small cost for
finding them, which grows no faster than the square of the logarithm of the map's size. That holds
wherever the keys lie and whatever you did before, and an iterator that you drop early only pays for
what it gave. So it's cheap to take the lowest key, read a page or expire old keys again and again.

These are nanoseconds per key, for a million Int values on one x86-64 machine, with the standard
`Map` in brackets. Lookups are in random order, and the Map's entries are sorted to iterate.

| Keys | Put | Lookup | Iterate |
|-|-:|-:|-:|
| Consecutive, descending | 6 (27) | 6 (67) | 1 (5) |
| Consecutive, with 1% strays | 5 (40) | 12 (77) | 1 (24) |
| Consecutive, shuffled | 87 (51) | 6 (78) | 1 (19) |
| Scattered | 79 (50) | 37 (81) | 21 (39) |

This is what the index costs and saves, for a million strays. The figures in brackets are for this
package without it. Timestamps are a million apart, and a second series is consecutive.

| | Scattered | Timestamps | Second series |
|-|-:|-:|-:|
| Put, in ns | 85 (34) | 50 (25) | 28 (23) |
| Remove, oldest first, in ns | 93 (46) | 59 (50) | 24 (11) |
| Remove, shuffled, in ns | 111 (47) | 90 (54) | 88 (42) |
| Iterate, in ns per key | 16 (16) | 14 (16) | 6 (4) |
| Remove all as one range, in ns per key | 6 (3) | 7 (3) | 5 (3) |
| Take the lowest key, in µs | 1.1 (7,600) | 1.0 (6,500) | 1.0 (0.7) |
| Read a page of 50, in µs | 2.8 (5,800) | 1.5 (4,200) | 0.7 (0.3) |
| Expire 100, in µs | 4.1 (2,600) | 2.8 (2,100) | 2.1 (1.3) |

In a table that fits in the cache, the index is a larger share. With 20,000 scattered strays, a put
takes 32 ns (15), and a removal 36 (7).

The index takes 9 bytes for each stray if they came in ascending order, and 11 if they're scattered.
When a million scattered strays had each been replaced thirty times, it was 17, counting what the
allocator holds on to.

To measure your own, run `stet build bench/main.stet -o tmp/bench && tmp/bench`. bench/strays/main.stet
times the work on strays, and bench/load/main.stet a larger and more mixed load.

A hundred million consecutive keys took 0.7 seconds to add, and 830 MB. The room that the array keeps
for growth isn't filled until keys reach it, unless it grows at both ends. Shuffled keys are hashed
until over half of their range has arrived, so ten million of those briefly take 340 MB, and then 110.

## What's proved, and what's tested
**Proved,** for every key, seed and history of calls:
- **Lookups.** `get` and `has` find the value that was last stored under a key, or nothing if it was
  removed. `put`, `get_or_insert`, `remove` and a write through `get` change only that key, and `put`
  and `remove` return the value that it had. Moving keys between the array and the hash table, in a
  put or in `compact`, changes no lookup.
- **The size** is the number of keys that a lookup finds.
- **Removing a range** removes every key in it and no other, and returns how many there were.
- **Iteration** gives every key of the map or the range once, with its value, in ascending order.
- **More than half occupied.** Whenever a call leaves a new direct range, more than half of that
  range's keys are in the map, and that includes the room for growth. The keys in `direct_range()`
  are always in the array, and all others are in the hash table.
- **The densest range.** Each time that the range is chosen, the array covers a densest stretch: in
  no other run of aligned blocks of 64 do the present keys outnumber the absent ones by more. After
  `compact` it covers just that. So there's an array if any such block is more than half occupied.
- **No call panics or runs forever,** so every probe of the hash table ends.

These are proofs of the code that runs, including its index, which always has just the strays' keys,
its skipping of empty blocks and sides, its backward and partly stored array, its tombstones and its
doubling in place. The claims are in parts/map.stet, on `next` in parts/walk.stet, and in
proved.stet.

**Where the proofs stop:**
- They're checked for Int values. The code can't look at a value, and the tests use Text too.
- They don't cover running out of memory, or of stack. The only recursions go down the levels of the
  index, and of the marks on the array's occupied blocks, and each has only a few.
- They rely on what Stet's own libraries claim, such as that `sort_ints` sorts.
- They say nothing about time or memory.

**Only tested:**
- which of two equally dense ranges wins, how much room it gets, and when it's chosen again.
  tests/layout.tests has a plain version of those rules, to compare with.
- that nearly consecutive keys reach the array in any of five orders, and that the work of making room
  stays in proportion to the inserts
- that a range costs time for its own keys and next to none for the rest, in the array
  (tests/cost.tests) and among the strays (tests/stray_cost.tests, and test/ranges.stet with a million)
- that the index stays balanced, and that removed keys don't pile up in it (parts/index.tests)
- that an iterator doesn't search ahead of time, and that probes stay short
- that strays that come and go don't grow the map, and that `compact` and `clear` release memory
  (tests/memory.tests), that removed values are let go of, and that the seed is kept

The tests also compare the map with a plain Map (tests/model.tests), and take 10 million keys through
it (test/large.stet). Some indexes and sums are still checked at run time, and `stet add` counts
those, but it's proved that none fails.

Your own release doesn't normally repeat these proofs. If your type of value has a `claim`, it repeats
some, which can take up to half a minute for each type of map, the first time. slow/other_values.sh
tries that for eleven types.
