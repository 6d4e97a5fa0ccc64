# Notes

## Rules that must always hold
1. Every answer comes from the entries that I stored and haven't removed. A lookup gives a key's latest
   value. Iteration gives each entry once, in ascending order or in exactly the reverse. The lowest,
   highest or nearest entry is the true one, and I get nothing only if there's no such key. None of that
   depends on which part holds a key, on its moving between them, on the order in which keys came, or on
   the seed. An unused place in the array is never an entry, and a value that equals the blank always is.
2. A range is made direct only if more than half of it is occupied, so a stray key never costs me a
   huge array. This wins over keeping a run in the array through a shift. Removals, including taking
   from an end, may thin the direct range afterwards, and never move it.
3. A removal takes just the key, the range or the end that I asked for, and the map lets go of the values.
4. Any Int works as a key, as the end of a range or as a number to search from. None makes the map
   panic, and no search wraps around.
5. A shift moves all keys by the same amount, and neither loses nor adds an entry. Each entry keeps
   its value and its place in the order. If any key would pass an end of Int, the shift is refused
   with a failure that names the key, and nothing changes.
6. My densest run of nearly consecutive keys is in the array once the map has next needed room,
   wherever it lies and in whatever order it came. Only that run gets the array. What the map once held
   doesn't keep out a run that I'm still adding to: a queue gets the array back within a number of puts
   in proportion to the most keys that the map has held, and then runs like one that had no backlog.
7. No order of puts and removals makes the map spend its time counting and moving keys.
8. A range costs me time for the keys that I read or remove, and next to none for the rest of the
   map, however my keys are distributed and whatever I did before. The rest costs no more than the
   square of the logarithm of the map's size. That may be an average over my calls, but repeating a
   read never repeats a large cost, and an iterator that I drop early only pays for what it gave.
   It covers both directions, the lowest, highest and nearest entries, and taking from an end.
9. A map whose keys come and go doesn't keep growing, and that includes a queue or a stack. Nor
   does one that's shifted again and again.

## Other rules that a user would notice
- Of ranges that are equally dense, the lowest gets the array.
- The map counts its keys when a new one falls outside the array, and the hash table has either reached
  its limit of keys or had enough new ones since the last count, even if they've been removed again.
  Enough is two for each key that the map had then, one for each block of the array, and 256 more. It
  "needs more room" if the table is at its limit, or the densest range isn't all in the array. Otherwise
  the array stays, however thin it is.
- After that count, the hash table may take at least one more key for every 32 in the map. Its limit
  is the smallest of 6, 12, 24 and so on that allows that, whatever the seed. It only takes the memory
  for those keys as they come.
- A growing range takes on as many empty blocks as leave it more than half occupied. It stays put while
  it's over half occupied and has the densest range. A range that has gained no blocks gets no room.
- Which way the densest range is growing is told from the last 8 keys that were hashed since the map
  counted, if they're in it or within a block of it. Such a key is heading away from the side where the
  range has more keys near it, or if that's a tie, away from the key before. "Near" is one block, and
  one more for every 256 keys hashed since then. An end that has gained blocks and is still inside the
  array is heading outward. If those signs disagree, or there are none, the room is split evenly between
  the ends that have gained blocks since the range was last chosen, which is both ends for a new run.
- Rising pages that each go just below the last count as one falling run. The first that joins the
  densest range gets its room above, and if the range next grows in the same way, the room goes below.
  The same goes the other way round.
- A shift keeps the array's runs in the array: everything from its first block that's over half full
  to its last. If that isn't over half occupied where it lands, it keeps the stretch of it that has the
  most keys and is, and whose end blocks are too. Ties go to the lowest. The densest range of the
  whole map is added if it overlaps that, or if nothing was kept. A denser run elsewhere waits until
  the map next needs room.
- Like `compact`, a shift drops the room for growth, and leaves the hash table the smallest limit that
  holds its keys. So it leaves an empty map like a new one, with the same blank and seed. Shifting by
  zero does nothing at all.
- Descending takes at most about twice as long per key as ascending, in either part. Getting one entry
  takes about as long as a new iterator's first, or less.
- In a large map, the index makes putting or removing a stray take at most about three times as long.
  Removing strays from many interleaved series can take longer.
