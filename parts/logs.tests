type Key = Int where -4 <= it < 4

test "just the keys that came an odd number of times are left, in order" (drawn: List<Key>) {
  var log = drawn.map(key => Int(key))
  cancel_pairs(edit log)
  expect log == List.filled_by(8, n => n - 4).filter(key => drawn.count(k => k == key) % 2 == 1)
}

test "the keys of a range are appended as they came" (log: List<Int>, first: Int, last: Int) {
  var keys: List<Int> = [7]
  inside = log.filter(key => first <= key <= last)
  expect copy_between(log, first, last, edit keys) == inside.size and keys == [7] + inside
}
