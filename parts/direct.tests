import ./blocks { end_of_blocks, lowest_block }

fn Direct.get(self, key: Int) -> V? {
  offset = try @offset_of(key)
  if @is_present(offset) { @value_at(offset) } else { none }
}

// Moves as the map does, after taking out the keys that the span has no places for.
fn Direct.move_evicting(edit self, span: Span, blank: V, evict: fn(Int, take V)) {
  for block in @span.first..@span.end {
    if span.has(block) { continue }
    while @pop_from(block, blank) is some((key, value)) { evict(key, value) }
  }

  @move_to(span, blank)
}

fn covering(span: Span) -> Direct<Text> {
  var direct = Direct<Text>.new()
  direct.move_to(span, "")
  direct
}

test "a key has an offset only if it's in the span, even at the ends of Int" {
  first = each(lowest_block, -1, 0, end_of_blocks - 2)
  var direct = covering(Span { first, end: first + 2 })
  direct.add(first * 64, "", "")
  is_backward = each(false, true)
  if is_backward { direct.turn_around("") }
  key = each(Int.min_value(), Int.min_value() + 128, -65, -64, 0, 63, 64, 128, Int.max_value())
  if first <= key.floor_div(64) < first + 2 {
    offset = key - first * 64
    expect direct.covers(key)
      and direct.offset_of(key) == if is_backward { 127 - offset } else { offset }
  } else {
    expect not direct.covers(key) and direct.offset_of(key) is none
  }
}

test "a removed value is returned once" {
  var direct = covering(Span { first: -1, end: 1 })
  direct.add(-1, "last of its block", "")
  expect direct.get(-1) == "last of its block" and direct.get(0) is none
  expect direct.remove(63, "") == "last of its block"
  expect direct.remove(63, "") is none and direct.get(-1) is none
}

test "moving between any two spans keeps the keys that they share, and evicts the rest" {
  from_first = each(-2..2)
  to_first = each(-2..2)
  from = Span { first: from_first, end: each(from_first..3) }
  to = Span { first: to_first, end: each(to_first..3) }
  var direct = covering(from), evicted = Map<Int, Text>()
  for key in -192..192 by 3 {
    if direct.covers(key) { direct.add(key, "{key}", "") }
  }

  if each(false, true) and not from.is_empty() { direct.turn_around("") }
  direct.move_evicting(to, "", (key, take value) => { evicted[key] = value })
  expect direct.values.size == direct.present.size * 64 and direct.present.size <= to.width()
  for key in -192..192 {
    stored: Text? = if key % 3 == 0 and from.has(block_of(key)) { "{key}" } else { none }
    is_kept = to.has(block_of(key))
    expect direct.get(key) == if is_kept { stored } else { none }
    expect evicted.get(key) == if is_kept { none } else { stored }
  }
}

test "room to grow isn't stored until keys reach it, on either side" {
  var direct = covering(Span { first: 0, end: 1 })
  direct.add(0, "zero", "")
  (span, near, far) =
    each((Span { first: 0, end: 1000 }, 64, 63_999), (Span { first: -999, end: 1 }, -1, -63_936))
  direct.move_evicting(span, "", (_, take _value) => panic("the span only grows"))
  direct.add(near, "near", "")
  expect direct.present.size == 1 + blocks_per_step and direct.get(far) is none
  direct.add(far, "far", "")
  expect direct.present.size == 1000
  expect [0, near, far].map(key => direct.get(key) else "") == ["zero", "near", "far"]
}

type NearBlock = Int where -100 <= it < 100
type Step = move_to(NearBlock, u8) | add(NearBlock, u8) | remove_between(NearBlock, u8, u16)

// The spans are wider than a step, so that parts of them aren't stored.
test "it behaves like a Map as it moves and turns around" (steps: List<Step>) {
  var direct = covering(Span { first: -50, end: 50 }), model = Map<Int, Text>()
  for step in steps {
    match step {
      :move_to(first, width) => direct.move_evicting(
        Span { first, end: first + width },
        "",
        (key, take value) => { expect model.swap_remove(key) == value },
      )
      :add(block, offset) => {
        key = block * 64 + offset
        if direct.covers(key) and not model.has(key) {
          direct.add(key, "{key}", "")
          model[key] = "{key}"
        }
      }
      :remove_between(block, offset, length) => {
        (first, size_before) = (block * 64 + offset, model.size)
        model.retain((key, _) => key < first or key > first + length)
        expect direct.remove_between(first, first + length, "") == size_before - model.size
      }
    }

    expect model.all((key, value) => direct.covers(key) and direct.get(key) == value)
    expect List.filled_by(500, n => direct.keys_in(n - 100)).sum() == model.size
  }
}
