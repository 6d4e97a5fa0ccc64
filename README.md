# halfmap

This package gives Stet programs a map from any `Int` to values of your type. It's for keys that are
nearly consecutive with a few far away, as record numbers often are. You get quick lookups, iteration
in order and removal of ranges, without having to know how your keys are distributed.

The map keeps its densest range of keys, the *direct range*, in a plain array. The other keys, the
*strays*, go in a hash table with an ordered index.

## Getting started
In your project, run `stet add DIR local/halfmap`, where DIR is this folder. Then save this as
src/main.stet, and run `stet run src/main.stet`.

```stet
import local/halfmap { HalfMap }

fn main() {
  // The empty text only fills unused places. It's never returned for a missing key.
  var names = HalfMap<Text>.new("")
  for id in 1000..2000 { names.put(id, "record {id}") }
  names.put(-5, "a test record")
  names.put(9_000_000_000, "an imported record")

  Console.print(names.get(1500) else "missing")
  if names.at_or_below(5000) is some((id, _)) { Console.print("the last up to 5000 is {id}") }

  removed = names.remove_between(0, 1998)
  Console.print("removed {removed}")
  for (id, name) in names.iter() { Console.print("{id}: {name}") }
}
```

It prints:

```text
record 1500
the last up to 5000 is 1999
removed 999
-5: a test record
1999: record 1999
9000000000: an imported record
```

For a longer example, run `stet run demo/main.stet` in this folder.

Values have to be copyable, and can't hold borrows. If your type has no cheap value to fill unused
places with, store an optional and pass `none`.

**If an adversary chooses the keys, pass a secret random `seed` to `new`.** Otherwise they could pick
keys that collide, and slow the map down.

## The calls
| Call | What it does |
|-|-|
| `HalfMap<V>.new(blank, seed = 0)` | Makes an empty map. Unused places hold copies of `blank`, so choose a cheap value. It's never returned for a missing key. |
| `size`, `is_empty()`, `has(key)` | Say what's there. |
| `get(key)` | Returns the value, which you can change in place, or none. |
| `put(key, value)` | Sets the value, and returns the one that it replaces. |
| `get_or_insert(key, value)` | Returns the value to read or change, after storing `value` if the key is new. |
| `remove(key)` | Removes a key, and returns its value. |
| `remove_between(first, last)` | Removes a range, **including both ends**, and returns the number of keys. |
| `iter()`, `between(first, last)` | Give `(key, value)` pairs in ascending order, for all keys or for a range with both its ends. |
| `descending()`, `descending_between(first, last)` | Give the same pairs in descending order. The range's **lower end still comes first**. |
| `lowest()`, `highest()` | Return the `(key, value)` at that end, or none if the map is empty. |
| `at_or_below(number)`, `below(number)`, `at_or_above(number)`, `above(number)` | Return the nearest `(key, value)` on that side of any Int, or none. `below` and `above` are strict. |
| `take_lowest()`, `take_highest()` | Remove the `(key, value)` at that end and return it, or return none if the map is empty. |
| `shift(amount)` | Adds any Int to every key. If a key would pass either end of Int, it **fails with `KeyOverflow { key, amount }`** and changes nothing. |
| `compact()` | Chooses the direct range now, and releases spare memory. Removals never shrink the array or the hash table. |
| `clear()` | Removes everything, and releases the memory. |
| `direct_range()` | Returns the first and last keys that the array has places for, or none. |

The iterators, and the calls that find an end or the nearest entry, lend values and don't copy them.
An iterator in either direction is a `halfmap.Iter<V>`. A range whose first key is above its last is
empty, and isn't an error.

## Which keys get the array
Whenever the map needs more room, it counts its keys and gives the array to the densest range. Until
then, keys that have become dense stay hashed. The densest range is the one in which the keys that are
present outnumber the absent ones by the most. So a full run of 200,000 keys wins over a distant
million-wide range that's 55% occupied.

A range is made of whole blocks of 64 keys, each starting at a multiple of 64, and is only made direct
if it's more than half occupied. So a map of 32 keys or fewer is never given an array, and a few keys
at a run's ragged ends may stay hashed. The array keeps room for growth above a rising run, and below a
falling one. NOTES.md has the exact rules.

## Time and memory
Choose this map if most of your keys lie close together. If they're all scattered, `Map` is quicker to
fill, and `SortedMap` is quicker to read in order, though lookups are still quickest here.

These are nanoseconds per key, for a million Int values on one x86-64 machine. Lookups are in random
order, and a `Map`'s entries are sorted to iterate.

| Keys | Type | Put | Lookup | Iterate |
|-|-|-:|-:|-:|
| Consecutive, with 1% strays | `HalfMap` | 4 | 5 | 1 |
| | `Map` | 22 | 55 | 22 |
| | `SortedMap` | 53 | 570 | 1 |
| Consecutive, put in random order | `HalfMap` | 67 | 4 | 1 |
| | `Map` | 41 | 61 | 23 |
| | `SortedMap` | 370 | 540 | 4 |
| Scattered | `HalfMap` | 72 | 30 | 18 |
| | `Map` | 35 | 61 | 30 |
| | `SortedMap` | 340 | 530 | 4 |

To measure your own machine, run `stet build bench/main.stet -o tmp/bench && tmp/bench`. The programs in
bench/'s folders time strays, ends, shifts and a larger mixed load.

**Time**
- A lookup takes constant time on average, and so does a put or a removal in the array. Putting or
  removing a stray takes logarithmic time on average.
- Now and then a put counts the keys. That takes time in proportion to the map's size, or to the size
  that it had before many removals, and the puts in between pay for it.
- A range takes time for the keys that you read or remove, and next to none for the rest of the map.
  Finding or taking one entry takes about 30 ns in the array, and about 1 µs among a million strays.
- A shift takes about as long as copying the entries to a new map by hand, whatever the amount. It
  moves the values, and doesn't copy them.
- A queue can be over ten times slower after a backlog, until it gets the array back. That took 1.4
  million puts after a backlog of a million. `compact` ends the wait at once.

**Memory**
- The array takes one value and one bit for each number in its range, so a hundred million consecutive
  Int values take 830 MB. Its room for growth isn't filled until keys reach it, unless it grows at
  both ends.
- A stray with an Int value takes about 30 to 60 bytes, depending on how full the hash table is.
- Keys that come in random order are hashed until over half of their range has arrived. Ten million of
  those briefly take 340 MB, and then 110.
- A shift briefly takes about twice the map's memory. Repeating it doesn't grow the map.

**Known limits**
- **A shift moves a thinned range to the hash table.** If removals have left the direct range no more
  than half occupied, only a stretch that's over half stays in the array, and after random removals
  that's next to nothing. With ten million keys put and a random 55% removed, a shift took the peak
  memory from 86 MB to 262, and about ten times as long per key as usual. Iterating then took over six
  times as long.
- A second series that overtakes the first briefly takes about five times the values' memory: 514 MB
  for 100 MB.
- In a large map, the index usually makes putting or removing a stray take at most about three times
  as long as the hash table alone would. Removing strays from many interleaved series can exceed that.
  With 30 or 100 series it took over four times as long, at about 50 ns a key.
- The map doesn't see which way puts inside the array are heading. So a run that's joining another can
  get its room behind it, until the range is next chosen.

## What's proved, and what's tested
**These are proved** for every key, seed and history of calls:
- **Lookups.** `get` and `has` find the value that was last stored under a key, or nothing if it was
  removed. `put`, `get_or_insert`, `remove` and a write through `get` change only that key, and `put`
  and `remove` return the value that it had. Moving keys between the array and the hash table, in a
  put or in `compact`, changes no lookup.
- **The size** is the number of keys that a lookup finds.
- **Removing a range** removes every key in it and no other, and returns how many there were.
- **Iteration** gives every key of the map or the range once, with its value, in ascending order.
  Descending gives exactly the same entries in reverse.
- **The lowest, highest and nearest entries** are the true ones, for any Int. No key lies nearer on
  that side, the value is the one that a lookup finds, and you get none only if there's no such key.
- **Taking from an end** returns the lowest or highest entry, or none only if the map is empty. It
  removes just that entry, the size falls by one, and the direct range doesn't move.
- **A shift** moves every key by the amount, and neither loses nor adds an entry. Each keeps its value
  and its place in the order, and the size stays the same. It fails if and only if some key plus the
  amount doesn't fit in an Int, and then the map is unchanged.
- **More than half occupied.** Whenever a call leaves a new direct range, more than half of that
  range's keys are in the map, counting its room for growth. Removals may thin it afterwards. The keys
  in `direct_range()` are always in the array, and all others are in the hash table.
- **The densest range** is in the array just after the map has made room, and is the whole array after
  `compact`. That a put makes room when it should is only tested, and so is which range has the array
  after a shift.
- **No call panics or runs forever,** so every probe of the hash table ends.

These are proofs of the code that runs: the array, the hash table and the index, with all their
shortcuts. The claims are in parts/map.stet, on `next` in parts/walk.stet, and in proved.stet.

**Where the proofs stop:**
- They're checked for Int values. The code can't look at a value, and the tests use Text too.
- They don't cover running out of memory, or of stack. The code only recurses a few levels deep.
- They rely on what Stet's own libraries claim, such as that `sort_ints` sorts.
- They say nothing about time or memory.

**These are only tested:**
- The map chooses its range when NOTES.md says, breaks ties as it says, and leaves the room that it says.
  tests/model.tests compares it with a plain Map and a plain version of those rules.
- Nearly consecutive keys reach the array in any of five orders, a queue gets the array back after a
  backlog, and a run's room is on the side where it grows.
- A shift keeps as many of the array's runs there as it can, and leaves an empty map like a new one. A
  refused shift names the outermost key. The blank and the seed are kept.
- A range or a single entry costs time for its own keys, and a shift for the map's size. The work of
  making room stays in proportion to the puts, probes stay short, and the index stays balanced.
- The map doesn't keep growing while keys come and go, or when it's shifted again and again. `compact`
  and `clear` release memory, and removed values are let go of.
- Reading, taking or shifting an entry doesn't copy its value.

`stet test --scripts` runs the tests, and the scripts in test/, which use millions of keys. The figures
for time and memory are only measured, and so are NOTES.md's comparisons of speed. Some indexes and
sums are still checked at run time, and `stet add` counts those, but it's proved that none fails.

Your own release doesn't normally repeat these proofs. If your type of value has a `claim`, it repeats
some, which can take about half a minute for each type of map, the first time. slow/other_values.sh
tries that for eleven types.
