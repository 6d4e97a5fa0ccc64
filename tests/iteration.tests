// Examples of iterating over keys that have been removed and put back, or have changed parts.
import halfmap { HalfMap }
import ./helpers { values_of }

test "a stray that's removed and put back is visited once, with its new value" {
  var map = HalfMap<Int>.new(0)
  for at, key in [Int.max_value(), Int.min_value(), -1, 5_000_000_000] { map.put(key, at + 1) }
  map.remove(5_000_000_000)
  map.put(5_000_000_000, 5)
  expect values_of(map.iter()) == [2, 3, 5, 1]
  expect map.remove_between(Int.min_value(), -1) == 2
  map.put(Int.min_value(), 6)
  expect values_of(map.iter()) == [6, 5, 1]
}

test "keys that leave the array and come back to it are visited once" {
  var map = HalfMap<Int>.new(0)
  keys = [Int.min_value()] + List.filled_by(128, key => key) + [Int.max_value()]
  for key in keys[1..129] + [Int.min_value(), Int.max_value()] { map.put(key, key) }
  map.compact()
  expect map.direct_range() == (0, 127)

  for key in 1024..=1279 { map.put(key, key) }
  map.compact()
  expect map.direct_range() == (1024, 1279)
  expect map.between(126, 1025).map(((key, _)) => key) == [126, 127, 1024, 1025]

  expect map.remove_between(1024, 1279) == 256
  map.compact()
  expect map.direct_range() == (0, 127) and map.iter().map(((key, _)) => key) == keys
}
