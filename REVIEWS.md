# Reviews

## 2027-01-07, of commit a9f0228
**No bug found.**

I tried these from a program that imports the package, in an optimized build:
- 1.8 million random steps against a sorted list, with keys and shifts at both ends of Int. The values
  were Int, `Int?`, `Text?`, Bool, an empty record and a byte array, and some equaled the blank. Every
  answer matched, and so did each refusal of a shift.
- 25 patterns of keys, at one million and six million keys, timing puts, lookups, shifts, nearest
  entries, queues and range removals. They included rival runs of equal length, runs just over and at
  half full, and strides that suit the hash badly. None showed runaway cost.
- Shifting 100 million keys, reading across an emptied array and an emptied hash table, README.md's
  two examples and the demo.

### For the owner to decide
README.md or NOTES.md allows each of these, and every lookup stays right, but they could hurt a user.

1. **A queue that once had a backlog can stay about 19 times slower.** Put 0 to 999,999, and remove all
   but the last 10,000. Then put the next key and `take_lowest`, ten million times. That took 9.1 s,
   against 0.48 s for a queue that only ever had 10,000. At the end all its keys, which are consecutive,
   are hashed, and the array still covers 0 to 1,204,287 and is empty. The map never "needs more room"
   again, so only the caller can end this. Should an emptied array count as a reason to choose again?
2. **A few old keys can make a shift drop a large run from the array.** Put 0 to 999,999, remove 64 to
   499,999 and 650,000 to 849,999, and shift by 64. Of the two runs of 150,000, the lower is now hashed,
   though together they fill 60% of their range. If 0 to 63 are removed too, both stay. The ticket says
   that a run stays, and here the half rule only needs those 64 keys to leave. This goes further than
   the second open question in NOTES.md.
3. **A shift after many removals can take three times the memory, where README.md says about twice.**
   Put 0 to 9,999,999, remove a random 55%, and shift by 64. The range is now under half occupied, so
   nearly every key moves to the hash table. Peak memory went from 86 MB to 259, and iterating then took
   four times as long. With nothing removed, the peak was 162 MB.
4. **With the default seed, chosen keys make the map very slow.** README.md warns of this, but the
   unsafe choice is the default, and both its examples use it. Putting 90,000 keys that I picked to
   collide took 1.1 s, and iterating over them 0.7 s. With another seed, those took 5 ms and 2 ms.
