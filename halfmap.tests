fn map_of(keys: [Int]) -> HalfMap<Text> {
  var map = HalfMap<Text>.new("")
  for key in keys { map.put(key, "{key}") }
  map
}

fn run(first: Int, count: Int, stride: Int = 1) -> List<Int> {
  List.filled_by(count, n => first + n * stride)
}

test "values are stored, replaced, edited and removed, in either part" {
  var map = map_of(run(0, 200) + [1 << 40])
  key = each(7, 1 << 40)
  expect map.direct_range() is some((first, last)) and (first <= key <= last) == (key == 7)
  expect map.put(key, "a") == "{key}"
  if edit map.get(key) is some(value) { value.add("b") }
  map.get_or_insert(key, "unused").add("c")
  expect map.size == 201 and map.remove(key) == "abc"
  expect map.size == 200 and not map.has(key) and map.remove(key) is none
  expect map.get_or_insert(key, "new") == "new" and map.size == 201
}

test "the blank value can be stored, and isn't mistaken for a missing key" {
  var map = HalfMap<Int?>.new(none)
  for key in 0..200 {
    if key != 100 { map.put(key, none) }
  }

  expect map.has(99) and not map.has(100) and not map.has(1 << 40)
}

test "a copy of a map is independent of it" {
  var map = map_of(run(0, 200) + [-1000])
  saved = copy map
  map.clear()
  expect map.is_empty() and not map.has(5) and map.direct_range() is none
  expect saved.size == 201 and saved.get(5) == "5" and saved.get(-1000) == "-1000"
}

test "half a range isn't made direct, and one more key is enough" {
  var map = map_of(run(0, 32, 2))
  map.compact()
  expect map.direct_range() is none
  map.put(1, "1")
  map.compact()
  expect map.direct_range() == (0, 63)
}

test "the array reaches either end of Int" {
  first = each(Int.min_value(), Int.max_value() - 127)
  var map = map_of(run(first, 128))
  map.compact()
  expect map.direct_range() == (first, first + 127)
  expect map.get(first + 127) == "{first + 127}" and not map.has(first +% 128)
  expect not map.has(first -% 1)
}

test "the array moves to a denser range, and the keys that it leaves can still be found" {
  keys = run(0, 300) + run(-1_000_000, 3000)
  map = map_of(keys)
  expect map.direct_range() is some((first, last)) and first <= -1_000_000 and last < 0
  for key in keys { expect map.get(key) == "{key}" }
}
