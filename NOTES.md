# Notes

## Open questions about the spec
- **Must ranges be quick among the strays too?** The spec promises quick range removal and iteration
  however the keys are distributed, and also puts the strays in open-addressed slots, which have no
  order. Here they're only in those slots, so a range that reaches them can cost a scan: about 2 ms
  for a million. Expiring scattered timestamps, or two series by turns, pays that on every call, and
  so does taking the lowest stray again and again. The alternative is an ordered index of the strays,
  which would cost memory, and slow each put and removal of one.
- **Which range is the "densest"?** Taken literally, it would be any single key. Here it's the range
  in which the keys that are present outnumber those that are absent by the most. So a full run of
  200,000 keys wins over a distant million-wide range that's 55% occupied. Ties go to the lowest.
- **Does a direct range have to stay more than half occupied?** The spec says "made direct", so the
  rule holds each time that the range is chosen. Removals can thin it out until the next time.

## Rules that must always hold
1. A lookup returns the value that I last stored under that key, or nothing if I removed it. Moving
   keys between the array and the hash table never changes that.
2. A range is made direct only if more than half of it is occupied, so a stray key never costs me a
   huge array.
3. Iteration visits every key once, in ascending order, including negative and extreme keys.
4. Removing a range removes every key in it, and no other.
5. Any Int works as a key or as the end of a range, and none makes the map panic.
6. My densest run of nearly consecutive keys is in the array once the map has next needed room,
   wherever it lies and in whatever order it came. No order of inserts makes the map spend its time
   counting and moving keys.
7. Keys that I've removed don't slow down a range that's in the array, or one that reaches past it on
   a side that has no strays left.

## Other rules that a user would notice
- The direct range is made of whole blocks of 64 keys, each starting at a multiple of 64. So a map of
  32 keys or fewer is never given an array, and the few keys at a run's ragged end may stay hashed.
- "Needs more room" means that a new key falls outside the array while the hash table has reached
  its limit of keys. Until then, keys that have become dense stay in the hash table.
- A growing range takes on empty blocks on the side where it has been growing, for as long as it
  stays more than half occupied. It stays put while it's over half occupied and has the densest range.
- After making room, the hash table may take at least one more key for every 32 in the map. Its limit
  is the smallest of 6, 12, 24 and so on that allows that, whatever the seed. It only takes the memory
  for those keys as they come.
- A range whose first key is above its last is empty, and isn't an error.
