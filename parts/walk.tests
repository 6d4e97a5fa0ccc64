import ./blocks { Span }

// The array has the keys from 0 to 127, and there are 5,000 strays above it.
fn parts_with_stride(stride: Int) -> (Direct<Int>, Strays<Int>) {
  var direct = Direct<Int>.new(), strays = Strays<Int>.new(0, 0, 0)
  direct.move_to(Span { first: 0, end: 2 }, 0)
  for key in 0..128 { direct.add(key, 0, 0) }
  for n in 0..5000 { strays.add(1000 + n * stride, 0, 0) }
  (direct, strays)
}

test "no stray is searched for until the iterator gets to it" {
  (direct, strays) = parts_with_stride(1000)
  var entries = between(direct, strays, 0, Int.max_value())
  for key in 0..128 {
    expect (try entries.next()).0 == key and entries.rest.batch.is_empty()
  }
}

test "consecutive strays are looked up a few at a time, and scattered ones are sorted" {
  (stride, is_sorted) = each((1, false), (2, false), (1000, true))
  (direct, strays) = parts_with_stride(stride)
  var entries = between(direct, strays, 128, Int.max_value()), largest_batch = 0
  for n in 0..5000 {
    expect (try entries.next()).0 == 1000 + n * stride
    largest_batch = max(largest_batch, entries.rest.batch.size)
  }

  expect entries.next() is none and (largest_batch > 64) == is_sorted
}
