# Notes

## Open questions about the spec
- **Are rising pages that each go just below the last one falling run, or many rising ones?** Here the
  first that joins the densest range is a rising run, and gets its room above. If the range next grows
  in the same way, they're one falling run, with its room below. Treating each page as rising made
  such a load ten times slower. The same goes the other way round.

## Rules that must always hold
1. A lookup returns the value that I last stored under that key, or nothing if I removed it. Moving
   keys between the array and the hash table never changes that.
2. A range is made direct only if more than half of it is occupied, so a stray key never costs me a
   huge array. That holds each time that the range is chosen, and removals may thin it afterwards.
   This wins over keeping a run in the array through a shift.
3. Iteration gives every key once, in ascending order, including negative and extreme keys. Each
   comes with the value that a lookup finds, even if it was removed and put back, or moved between
   the two parts. Reading downward gives exactly the same entries in reverse order, for any range.
4. Removing a range removes every key in it, and no other.
5. Any Int works as a key or as the end of a range, and none makes the map panic.
6. My densest run of nearly consecutive keys is in the array once the map has next needed room,
   wherever it lies and in whatever order it came. Only that run gets the array. No order of puts and
   removals makes the map spend its time counting and moving keys.
7. A range costs me time for the keys that I read or remove, and next to none for the rest of the
   map, however my keys are distributed and whatever I did before. The rest costs no more than the
   square of the logarithm of the map's size. That may be an average over my calls, but repeating a
   read never repeats a large cost, and an iterator that I drop early only pays for what it gave.
   It covers both directions, the lowest, highest and nearest entries, and taking from an end.
8. A map whose keys come and go doesn't keep growing, and that includes a queue or a stack. Nor
   does one that's shifted again and again.
9. The lowest, highest or nearest entry is the true one. No key lies nearer on that side, its value
   is what a lookup finds, and I get nothing only if there's no such key. Any Int may be asked
   about, and the search never wraps around.
10. Taking from an end removes just the entry that it returns. The direct range doesn't move, and
    the map lets go of the value.
11. No answer depends on which part holds a key, on the order in which keys came, or on the seed. An
    unused place in the array is never an entry, and a stored value that equals the blank always is.
12. A shift moves all keys by the same amount, and neither loses nor adds an entry. Each entry keeps
    its value and its place in the order. If any key would pass an end of Int, the shift is refused
    with a failure that names the key, and nothing changes.
13. What my map once held doesn't keep a run that I'm still adding to out of the array for good. A
    queue gets the array back within a number of puts in proportion to the most keys that the map has
    held, and then runs like one that never had a backlog. Removals never move the direct range.

## Other rules that a user would notice
- The densest range is the one in which the keys that are present outnumber those that are absent by
  the most, and ties go to the lowest. So a full run of 200,000 keys wins over a distant million-wide
  range that's 55% occupied.
- The direct range is made of whole blocks of 64 keys, each starting at a multiple of 64. So a map of
  32 keys or fewer is never given an array, and the few keys at a run's ragged end may stay hashed.
- "Needs more room" means that a new key falls outside the array while the hash table has reached
  its limit of keys, or what the next line says. Until then, keys that have become dense stay hashed.
- The map also counts its keys when enough new ones have been hashed since it last did, even if
  they've been removed again. That takes two for each key that it had then, one for each block of the
  array, and 256 more. If the densest range isn't all in the array, the map needs more room. Otherwise
  the array stays, however thin it is, and the hash table gets the limit that making room would give it.
- A growing range takes on empty blocks on the side where it has been growing, for as long as it
  stays more than half occupied. It stays put while it's over half occupied and has the densest range.
- Which way the densest range is growing is told from the last 8 keys that were hashed since the map
  counted, if they're in it or within a block of it. Such a key is heading away from the side where the
  range has more keys near it, or if that's a tie, away from the key before. "Near" is one block, and
  one more for every 256 keys hashed since then. An end that has gained blocks and is still inside the
  array is heading outward. If those signs disagree, or there are none, README.md's rule applies. A
  range that has gained no blocks gets no room.
- After making room, the hash table may take at least one more key for every 32 in the map. Its limit
  is the smallest of 6, 12, 24 and so on that allows that, whatever the seed. It only takes the memory
  for those keys as they come.
- A range whose first key is above its last is empty, and isn't an error.
- Descending takes at most about twice as long per key as ascending, in either part. Getting one entry
  takes about as long as a new iterator's first, or less.
- In a large map, the index makes putting or removing a stray take at most about three times as long.
  That limit doesn't apply to small maps.
- A shift keeps the array's runs in the array: everything from its first block that's over half full
  to its last. If that isn't over half occupied where it lands, it keeps the stretch of it that has the
  most keys and is, and whose end blocks are too. Ties go to the lowest. The densest range of the
  whole map is added if it overlaps that, or if nothing was kept. A denser run elsewhere waits until
  the map next needs room.
- Like `compact`, a shift drops the room for growth, and leaves the hash table the smallest limit that
  holds its keys. So it leaves an empty map like a new one, with the same blank and seed. Shifting by
  zero does nothing at all.
- A shift takes about as long as copying the entries to a new map by hand.
