// Examples of working from either end, and of finding the nearest key. test/ends.stet has large
// ones.
import halfmap { HalfMap }
import ./helpers { owned, values_of }

test "an empty map has no entry to give" {
  var map = HalfMap<Int>.new(0)
  expect map.lowest() is none and map.highest() is none
  expect map.at_or_below(0) is none and map.below(0) is none
  expect map.at_or_above(0) is none and map.above(0) is none
  expect map.take_lowest() is none and map.take_highest() is none
  expect map.descending().count() == 0
}

test "a value that equals the blank is an entry" {
  var map = HalfMap<Int>.new(0)
  map.put(7, 0)
  expect owned(map.lowest()) == (7, 0) and owned(map.highest()) == (7, 0)
  expect owned(map.at_or_below(7)) == (7, 0) and owned(map.at_or_above(7)) == (7, 0)
  expect map.below(7) is none and map.above(7) is none
  expect map.take_highest() == (7, 0) and map.is_empty()
}

test "a search doesn't wrap around the ends of Int" {
  (smallest, largest) = (Int.min_value(), Int.max_value())
  var map = HalfMap<Int>.new(0)
  for at, key in [largest, smallest, -1, 5_000_000_000] { map.put(key, at + 1) }
  expect values_of(map.descending()) == [1, 4, 3, 2]
  expect map.below(smallest) is none and map.above(largest) is none
  expect owned(map.at_or_below(smallest)) == (smallest, 2)
  expect owned(map.at_or_above(largest)) == (largest, 1)
  expect owned(map.above(smallest)) == (-1, 3) and owned(map.below(largest)) == (5_000_000_000, 4)
  expect values_of(map.descending_between(-1, 5_000_000_000)) == [4, 3]
  expect map.descending_between(5_000_000_000, -1).count() == 0
}

test "the array's unused places aren't entries, and taking from an end doesn't move it" {
  var map = HalfMap<Int>.new(0)
  for key in List.filled_by(128, n => n) + [-1000, 5000] { map.put(key, key) }
  map.compact()
  expect map.direct_range() == (0, 127)
  map.remove_between(0, 9)
  map.remove_between(100, 127)

  expect owned(map.at_or_below(4999)) == (99, 99) and owned(map.above(99)) == (5000, 5000)
  expect owned(map.at_or_below(9)) == (-1000, -1000) and owned(map.at_or_above(-999)) == (10, 10)
  keys = [5000] + List.filled_by(90, n => 99 - n) + [-1000]
  expect map.descending().map(((key, _)) => key) == keys

  expect map.take_highest() == (5000, 5000) and map.take_highest() == (99, 99)
  expect map.take_lowest() == (-1000, -1000) and map.take_lowest() == (10, 10)
  expect map.size == 88 and map.direct_range() == (0, 127)
}
