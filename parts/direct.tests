import ./blocks { block_of, end_of_blocks, lowest_block }

fn Direct.get(self, key: Int) -> V? {
  offset = try @offset_of(key)
  if @is_present(offset) { @value_at(offset) } else { none }
}

fn covering(span: Span) -> Direct<Text> {
  var direct = Direct<Text>.new()
  direct.move_to(span, "", (_, take _value) => panic("an empty array has nothing to evict"))
  direct
}

test "a key has an offset only if it's in the span, even at the ends of Int" {
  first = each(lowest_block, -1, 0, end_of_blocks - 2)
  direct = covering(Span { first, end: first + 2 })
  key = each(Int.min_value(), Int.min_value() + 128, -65, -64, 0, 63, 64, 128, Int.max_value())
  is_inside = first <= key.floor_div(64) < first + 2
  expect direct.offset_of(key) == if is_inside { some(key - first * 64) } else { none }
}

test "a removed value is returned once" {
  var direct = covering(Span { first: -1, end: 1 })
  direct.add(63, "last of its block")
  expect direct.get(-1) == "last of its block" and direct.get(0) is none
  expect direct.remove(63, "") == "last of its block"
  expect direct.remove(63, "") is none and direct.get(-1) is none
}

test "moving between any two spans keeps the keys that they share, and evicts the rest" {
  from_first = each(-2..2)
  to_first = each(-2..2)
  from = Span { first: from_first, end: each(from_first..3) }
  to = Span { first: to_first, end: each(to_first..3) }
  var direct = covering(from), evicted = Map<Int, Text>()
  for key in -192..192 by 3 {
    if direct.offset_of(key) is some(offset) { direct.add(offset, "{key}") }
  }

  direct.move_to(to, "", (key, take value) => { evicted[key] = value })
  expect direct.values.size == to.width() * 64 and direct.present.size == to.width()
  for key in -192..192 {
    stored: Text? = if key % 3 == 0 and from.has(block_of(key)) { "{key}" } else { none }
    is_kept = to.has(block_of(key))
    expect direct.get(key) == if is_kept { stored } else { none }
    expect evicted.get(key) == if is_kept { none } else { stored }
  }
}
