# Reviews

## 2027-01-07, of commit a9f0228
**No bug found.**

I tried these from a program that imports the package, in an optimized build:
- 1.8 million random steps against a sorted list, with keys and shifts at both ends of Int. The values
  were Int, `Int?`, `Text?`, Bool, an empty record and a byte array, and some equaled the blank. Every
  answer matched, and so did each refusal of a shift.
- 25 patterns of keys, at one million and six million keys, timing puts, lookups, shifts, nearest
  entries, queues and range removals. They included rival runs of equal length, runs just over and at
  half full, and strides that suit the hash badly. None showed runaway cost.
- Shifting 100 million keys, reading across an emptied array and an emptied hash table, README.md's
  two examples and the demo.

### For the owner to decide
README.md or NOTES.md allows each of these, and every lookup stays right, but they could hurt a user.

1. **A queue that once had a backlog can stay about 19 times slower.** Put 0 to 999,999, and remove all
   but the last 10,000. Then put the next key and `take_lowest`, ten million times. That took 9.1 s,
   against 0.48 s for a queue that only ever had 10,000. At the end all its keys, which are consecutive,
   are hashed, and the array still covers 0 to 1,204,287 and is empty. The map never "needs more room"
   again, so only the caller can end this. Should an emptied array count as a reason to choose again?
2. **A few old keys can make a shift drop a large run from the array.** Put 0 to 999,999, remove 64 to
   499,999 and 650,000 to 849,999, and shift by 64. Of the two runs of 150,000, the lower is now hashed,
   though together they fill 60% of their range. If 0 to 63 are removed too, both stay. The ticket says
   that a run stays, and here the half rule only needs those 64 keys to leave. This goes further than
   the second open question in NOTES.md.
3. **A shift after many removals can take three times the memory, where README.md says about twice.**
   Put 0 to 9,999,999, remove a random 55%, and shift by 64. The range is now under half occupied, so
   nearly every key moves to the hash table. Peak memory went from 86 MB to 259, and iterating then took
   four times as long. With nothing removed, the peak was 162 MB.
4. **With the default seed, chosen keys make the map very slow.** README.md warns of this, but the
   unsafe choice is the default, and both its examples use it. Putting 90,000 keys that I picked to
   collide took 1.1 s, and iterating over them 0.7 s. With another seed, those took 5 ms and 2 ms.

## 2027-01-07, of commit 9b53412
**Two small bugs, in speed and in memory. I found no wrong or lost entry.**

I looked where the last review didn't, from a program that imports the package:
- 168,000 random steps against sorted lists, with ten more types of value, such as i128, Box, Frozen, a
  tree and a nested HalfMap. They copied maps and half-read iterators, put a map's own values back into
  it, and compared the direct range under two seeds. I reran some with `--dev` and `--no-avx512`.
- A map made as a constant, one read by eight tasks, and everyday calls that might copy a whole map.
  An importer with `must only panic explicitly` releases, and slow/other_values.sh passes.
- Eight moving windows of keys, each for 50 million puts and removals. Memory stayed flat.
- Over 3,000 strides of keys, and the slowest nearest entry while four million strays are removed.
- NOTES.md's limits on speed. A shift took at most 1.9 times as long as copying by hand, and descending
  at most 1.8 times as long as ascending, for 16 patterns of up to ten million keys. The index's limit
  didn't hold.

### Bugs
1. **With many series of record numbers, the index makes a removal over four times as slow.**
   - Input: for each n from 0 to 999,999, put the key (n mod 100) × 1,000,000,000,000 + n / 100. That's
     100 series that grow in turn. Then `remove` each key, in the same order.
   - Right: NOTES.md says that in a large map, removing a stray takes at most about three times as long
     as without the index. The owner set that limit in the ticket of commit cc801b3.
   - Seen: 56 ns a key, against 13 at cc801b3, just before the index. With 30 series it's 46 against 10.
     Those are medians of 15 alternating runs of optimized builds, each the best of five passes. The
     machine was noisy, but the best times are further apart: 49 against 8.6, and 41 against 8.3. Two
     series (17 against 6.7) and the puts are within the limit.
2. **A rising run that takes the array from a higher one gets its room for growth below it.**
   - Input: put 1,000,000 to 1,000,999, and then 0 to 1,536, both in ascending order.
   - Right: the direct range starts at 0 and has its room above. NOTES.md says that the empty blocks go
     "on the side where it has been growing". README.md says that the room isn't filled until keys reach
     it, unless the array grows at both ends.
   - Seen: `direct_range()` is −1,472 to 1,535, so the run's next keys are hashed until the map next needs
     room. At a larger size, put five million keys from 9,000,000,000 up, and then 0 to 7,499,999. The
     range ends as −6,291,392 to 6,291,455, the newest 1.2 million keys are hashed, and the process holds
     358 MB. If the first series starts at −9,000,000,000, the range is 0 to 12,582,847, and it holds 211.

### For the owner to decide
1. **Shifting an emptied map keeps its old array and its old limit on strays.** Put 0 to 999,999, remove
   them all, and shift by 5,000,000. The direct range is still 0 to 1,204,287. Or put a million keys a
   million apart, remove them all, shift, and put 0 to 999,999. All of those stay hashed, in 50 MB. If one
   old key is left at the shift, they get the array, in 11 MB. Doing nothing to an empty map is fair, but
   NOTES.md says that a shift drops the room and lowers the limit, and only excepts a shift by zero.
2. **A second series that overtakes the first briefly takes five times the memory of the values.** Both
   of the large runs in bug 2 peaked at over 520 MB, for 100 MB of Int values. README.md gives such a peak
   only for shuffled keys, and it's lower: 340 MB for ten million.
