# halfmap

A map from any `Int` to values of your type. It keeps its densest range of keys in a plain array with
a presence bitmap, and the scattered remainder, the strays, in a hash table with an ordered index.
Each time that it needs more room, it counts its keys to choose that range again, so you needn't know
how they're distributed.

Add it to your project with `stet add DIR local/halfmap`, where DIR is this folder.

```stet
import local/halfmap { HalfMap }

fn main() {
  var names = HalfMap<Text>.new("")
  for id in 1000..2000 { names.put(id, "record {id}") }
  names.put(-5, "a stray")
  names.put(Int.max_value(), "another")

  Console.print(names.get(1500) else "missing")  // record 1500
  names.remove_between(0, 1998)
  for (id, name) in names.iter() { Console.print("{id}: {name}") }  // -5, 1999, and then the largest
}
```

You can also work from either end, or from the key that's nearest to a number:

```stet
import local/halfmap { HalfMap }

fn main() {
  var readings = HalfMap<F64>.new(0.0)
  for (time, degrees) in [(900, 11.5), (1200, 16.0), (1500, 14.5)] { readings.put(time, degrees) }

  if readings.at_or_below(1300) is some((time, degrees)) { Console.print("{degrees} since {time}") }  // 16 since 1200
  for (time, _) in readings.descending_between(1000, 2000) { Console.print("{time}") }  // 1500, 1200
  if readings.take_lowest() is some((time, _)) { Console.print("dropped {time}") }  // dropped 900
}
```

demo/main.stet is a longer example, which `stet run demo/main.stet` runs.

| Call | What it does |
|-|-|
| `HalfMap<V>.new(blank, seed = 0)` | Makes an empty map. Unused places hold copies of `blank`, so choose a cheap value. It's never returned for a missing key. |
| `size`, `is_empty()`, `has(key)` | Say what's there. |
| `get(key)` | Returns the value, which you can change in place, or none. |
| `put(key, value)` | Sets the value, and returns the one that it replaces. |
| `get_or_insert(key, value)` | Returns the value to read or change, after storing `value` if the key is new. |
| `remove(key)` | Removes a key, and returns its value. |
| `remove_between(first, last)` | Removes a range, **including both ends**, and returns the number of keys. |
| `iter()`, `between(first, last)` | Give `(key, value)` pairs in ascending order, for all keys or for a range with both its ends. |
| `descending()`, `descending_between(first, last)` | Give the same pairs in descending order. The range's **lower end still comes first**. |
| `lowest()`, `highest()` | Return the `(key, value)` at that end, or none if the map is empty. |
| `at_or_below(number)`, `below(number)`, `at_or_above(number)`, `above(number)` | Return the nearest `(key, value)` on that side of any Int, or none. `below` and `above` are strict. |
| `take_lowest()`, `take_highest()` | Remove the `(key, value)` at that end and return it, or return none if the map is empty. |
| `shift(amount)` | Adds any Int to every key. If a key would pass either end of Int, it **fails with `KeyOverflow { key, amount }`** and changes nothing. |
| `compact()` | Chooses the direct range now, and releases spare memory. Removals never shrink the array or the hash table. |
| `clear()` | Removes everything, and releases the memory. |
| `direct_range()` | Returns the first and last keys that the array has places for, or none. |

The iterators, and the calls that find an end or the nearest entry, lend values and don't copy them.
An iterator in either direction is a `halfmap.Iter<V>`.

A shift keeps the size, the blank and the seed, and moves values without copying them. A run that was
in the array stays there, apart from its ragged ends, so long as the new direct range can be more than
half occupied. If the runs can't all stay, the shift keeps the stretch of them that has the most keys
and is more than half occupied, or the lowest of those that tie. Shifting an empty map by anything but
zero leaves it like a new one.

The array keeps room for growth above a rising run and below a falling one, whichever run had it
before. The map tells which from the last few keys that it hashed. If it can't tell, the room is split
evenly between the ends that have gained keys since the range was last chosen, which is both ends for a
new run. Rising pages that keep arriving just below the last soon count as one falling run, and the
other way round.

Values have to be copyable, and can't hold borrows. If your type has no cheap value to use as the
blank, store an optional and pass `none`. If an adversary chooses the keys, pass a secret random
`seed`, or they could pick keys that collide and slow the map down.

## Speed
A lookup takes constant time on average, and so does a put or a removal in the array. Putting or
removing a stray also updates the index, which takes logarithmic time on average. Now and then a put
counts the keys, which takes time in proportion to the map's size, or to the size that it had before
many removals. The puts in between pay for that.

The map counts when its hash table is full, and also once it has hashed about twice as many new keys as
it had at the last count, even if they've gone again. So a queue gets the array back by itself after a
backlog. A queue of 10,000 that had held a million keys was over ten times slower for about 1.4 million
puts, and then as fast as a new one. `compact` ends that wait at once.

Reading or removing a range takes time for the keys that it gives or removes, plus a small cost for
finding them, which grows no faster than the square of the logarithm of the map's size. That holds
wherever the keys lie and whatever you did before, and an iterator that you drop early only pays for
what it gave. The same goes for reading downward, and for finding or taking one entry. So it's cheap
to take from an end, read a page or expire old keys again and again.

These are nanoseconds per key, for a million Int values on one x86-64 machine, with the standard
`Map` in brackets. Lookups are in random order, and the Map's entries are sorted to iterate.

| Keys | Put | Lookup | Iterate |
|-|-:|-:|-:|
| Consecutive, descending | 6 (27) | 6 (67) | 1 (5) |
| Consecutive, with 1% strays | 5 (40) | 12 (77) | 1 (24) |
| Consecutive, shuffled | 87 (51) | 6 (78) | 1 (19) |
| Scattered | 79 (50) | 37 (81) | 27 (36) |

These are nanoseconds in each direction, also for a million keys, with upward first. Timestamps are a
million apart, and were put in ascending or in mixed order.

| | Consecutive | Scattered | Timestamps | Mixed timestamps |
|-|-:|-:|-:|-:|
| Iterate, per key | 1.7, 1.5 | 24, 27 | 18, 21 | 25, 24 |
| Read a page of 50 | 180, 180 | 3,600, 4,200 | 2,000, 2,100 | 3,800, 3,600 |
| A new ascending iterator's first entry | 44 | 2,000 | 800 | 2,000 |
| `above`, `below` | 41, 45 | 2,000, 2,000 | 780, 820 | 2,000, 2,000 |
| `lowest`, `highest` | 24, 29 | 1,100, 1,500 | 230, 270 | 1,200, 1,500 |
| `take_lowest`, `take_highest` | 34, 39 | 890, 850 | 770, 670 | 920, 790 |

A shift takes time in proportion to the map's size, whatever the amount. The first after many removals
also passes over the array's empty blocks. It holds the old parts and the new ones at once, so it
briefly takes about twice the memory, or more for a thinned range, and repeating it doesn't grow the
map. These are nanoseconds per key, for a million keys. A hundred million consecutive keys took a
second.

| | Consecutive | With 1% strays | Two series | Scattered | Timestamps |
|-|-:|-:|-:|-:|-:|
| `shift` | 10 | 9 | 28 | 79 | 73 |
| Copying to a new map by hand | 6 to 10 | 6 | 21 | 79 | 71 |

**A shift moves a thinned range to the hash table.** If removals have left the direct range no more
than half occupied, only a stretch that's over half stays in the array, and after random removals that's
next to nothing. The other keys then cost what strays do. With 0 to 9,999,999 put and a random 55%
removed, a shift took the peak memory from 86 MB to 262, and about ten times as long per key as usual.
Iterating then took over six times as long, about 20 ns per key in place of 3.

This is what the index costs and saves, for a million strays. The figures in brackets are for this
package without it. A second series is consecutive.

| | Scattered | Timestamps | Second series |
|-|-:|-:|-:|
| Put, in ns | 85 (34) | 50 (25) | 28 (23) |
| Remove, oldest first, in ns | 93 (46) | 59 (50) | 24 (11) |
| Remove, shuffled, in ns | 111 (47) | 90 (54) | 88 (42) |
| Iterate, in ns per key | 31 (28) | 21 (24) | 9 (6) |
| Remove all as one range, in ns per key | 6 (3) | 7 (3) | 5 (3) |
| Remove an iterator's first key, in µs | 1.1 (7,600) | 1.0 (6,500) | 1.0 (0.7) |
| Read a page of 50, in µs | 2.8 (5,800) | 1.5 (4,200) | 0.7 (0.3) |
| Expire 100, in µs | 4.1 (2,600) | 2.8 (2,100) | 2.1 (1.3) |

The index can make iterating over strays take about one and a half times as long. The figures for that
are medians of first passes, and depend on the keys and on the map's history. A million keys from all
over Int took 34 ns each (25), then 38 (25) after two million had been replaced, and 24 (23) after
`compact`. Four million took 46 (30). On a busy machine, single passes took over 100, with or without
the index.

In a table that fits in the cache, the index is a larger share. With 20,000 scattered strays, a put
takes 32 ns (15), and a removal 36 (7).

The index takes 9 bytes for each stray if they came in ascending order, and 11 if they're scattered.
When a million scattered strays had each been replaced thirty times, it was 17, counting what the
allocator holds on to.

To measure your own, run `stet build bench/main.stet -o tmp/bench && tmp/bench`. bench/strays/main.stet
times the work on strays, bench/ends/main.stet both directions and single entries,
bench/shift/main.stet a shift, and bench/load/main.stet a larger and more mixed load.

A hundred million consecutive keys took 0.7 seconds to add, and 830 MB. The room that the array keeps
for growth isn't filled until keys reach it, unless it grows at both ends. Shuffled keys are hashed
until over half of their range has arrived, so ten million of those briefly take 340 MB, and then 110.

## What's proved, and what's tested
**Proved,** for every key, seed and history of calls:
- **Lookups.** `get` and `has` find the value that was last stored under a key, or nothing if it was
  removed. `put`, `get_or_insert`, `remove` and a write through `get` change only that key, and `put`
  and `remove` return the value that it had. Moving keys between the array and the hash table, in a
  put or in `compact`, changes no lookup.
- **The size** is the number of keys that a lookup finds.
- **Removing a range** removes every key in it and no other, and returns how many there were.
- **Iteration** gives every key of the map or the range once, with its value, in ascending order.
  Descending gives exactly the same entries in reverse.
- **The lowest, highest and nearest entries** are the true ones, for any Int. No key lies nearer on
  that side, the value is the one that a lookup finds, and you get none only if there's no such key.
- **Taking from an end** returns the lowest or highest entry, or none only if the map is empty. It
  removes just that entry, the size falls by one, and the direct range doesn't move.
- **A shift** moves every key by the amount, and neither loses nor adds an entry. Each keeps its value
  and its place in the order, and the size stays the same. It fails if and only if some key plus the
  amount doesn't fit in an Int, and then the map is unchanged.
- **More than half occupied.** Whenever a call leaves a new direct range, more than half of that
  range's keys are in the map, counting its room for growth. Removals may thin it afterwards. The keys
  in `direct_range()` are always in the array, and all others are in the hash table.
- **The densest range** is in the array just after the map has made room, and is the whole array after
  `compact`. It's the range in which present keys outnumber absent ones by the most, if they do in any.
  Ranges are made of whole blocks of 64 keys, each starting at a multiple of 64. That a put makes room
  when it should is only tested, and so is which range has the array after a shift.
- **No call panics or runs forever,** so every probe of the hash table ends.

These are proofs of the code that runs: the array, the hash table and the index, with all their
shortcuts. The claims are in parts/map.stet, on `next` in parts/walk.stet, and in proved.stet.

**Where the proofs stop:**
- They're checked for Int values. The code can't look at a value, and the tests use Text too.
- They don't cover running out of memory, or of stack. The code only recurses a few levels deep.
- They rely on what Stet's own libraries claim, such as that `sort_ints` sorts.
- They say nothing about time or memory.

**Only tested:**
- which of two equally dense ranges wins, how much room for growth it gets, and when it's chosen again.
  tests/plain_chooser.tests has a plain version of those rules, to compare with.
- that a queue gets the array back after a backlog, that a run's room is on the side where it grows,
  and that a shift leaves an empty map like a new one (tests/history.tests). test/history.stet tries
  those with millions of keys.
- that a shift keeps the array's runs in the array, even if a hashed run is denser, that it otherwise
  keeps the stretch with the most keys, and which key a refused shift names (tests/shift.tests)
- that a shift keeps the blank, takes time in proportion to the size and doesn't copy values, and that
  repeating it doesn't grow the map. How it compares with copying by hand is only measured.
- that nearly consecutive keys reach the array in any of five orders, and that the work of making room
  stays in proportion to the inserts, even while keys come and go
- that a range in either direction, or one entry, costs time for its own keys and next to none for
  the rest, in the array (tests/cost.tests) and among the strays (tests/stray_cost.tests).
  test/ranges.stet tries that with a million keys or more. How the two directions' speeds compare is
  only measured.
- that the index stays balanced, and that removed keys don't pile up in it (parts/index.tests)
- that an iterator doesn't search ahead of time, and that probes stay short
- that strays that come and go don't grow the map, and nor does use as a queue or a stack, that
  `compact` and `clear` release memory, and that reading or taking an entry doesn't copy its value
  (tests/memory.tests)
- that removed values are let go of, and that the seed is kept

The tests also compare the map with a plain Map (tests/model.tests), and take 10 million keys through
it (test/large.stet). Some indexes and sums are still checked at run time, and `stet add` counts
those, but it's proved that none fails.

Your own release doesn't normally repeat these proofs. If your type of value has a `claim`, it repeats
some, which can take about half a minute for each type of map, the first time. slow/other_values.sh
tries that for eleven types.
