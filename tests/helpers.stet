// Ways to build and read maps, for the tests and for the scripts in test/.
import halfmap { HalfMap, Iter }

pub fn run(first: Int, count: Int, stride: Int = 1) -> List<Int> {
  List.filled_by(count, n => first + n * stride)
}

// Each key has itself as its value.
pub fn compacted(keys: [Int]) -> HalfMap<Int> {
  var map = HalfMap<Int>.new(0)
  for key in keys { map.put(key, key) }
  map.compact()
  map
}

// Whether the direct range has the key `first`, and all those up to `last` if that's given.
pub fn covers(map: HalfMap<Int>, first: Int, last: Int? = none) -> Bool {
  map.direct_range() is some((low, high)) and low <= first and (last else first) <= high
}

pub fn owned<V: Owned + Copy>(entry: (Int, read V)?) -> (Int, V)? {
  entry.map(((key, value)) => (key, copy value))
}

pub fn entries_of<V: Owned + Copy>(take entries: Iter<V>) -> List<(Int, V)> {
  (take entries).map(((key, value)) => (key, copy value))
}

pub fn values_of(take entries: Iter<Int>) -> List<Int> {
  (take entries).map(((_, value)) => copy value)
}
