import ./blocks { Span }

// The array has the keys from 0 to 127, and there are 5,000 strays from 1,000 on.
fn parts_with_stride(stride: Int) -> (Direct<Int>, Strays<Int>) {
  var direct = Direct<Int>.new()
  direct.move_to(Span { first: 0, end: 2 }, 0)
  for key in 0..128 { direct.add(key, 0, 0) }
  var strays = Strays<Int>.new(direct.span, 0, 0, 0)
  for n in 0..5000 { strays.add(1000 + n * stride, 0, 0) }
  (direct, strays)
}

test "no stray is searched for until the iterator gets to it" {
  (direct, strays) = parts_with_stride(1000)
  var entries = between(direct, strays, 0, Int.max_value(), ascending)
  for key in 0..128 {
    expect (try entries.next()).0 == key and entries.rest.batch.is_empty()
  }
}

test "nor is one that's below the array, when descending" {
  (direct, strays) = parts_with_stride(-2000)
  var entries = between(direct, strays, Int.min_value(), 127, descending)
  for key in reverse 0..128 {
    expect (try entries.next()).0 == key and entries.rest.batch.is_empty()
  }

  expect (try entries.next()).0 == -1000
}

test "strays are read a few hundred at a time, however far apart they are" {
  (stride, direction) = (each(1, 2, 1000), each(ascending, descending))
  (direct, strays) = parts_with_stride(stride)
  var entries = between(direct, strays, 128, Int.max_value(), direction), largest_batch = 0
  for n in 0..5000 {
    expect (try entries.next()).0
      == 1000 + stride * if direction == ascending { n } else { 4999 - n }
    largest_batch = max(largest_batch, entries.rest.batch.size)
  }

  expect entries.next() is none and largest_batch < 500
}
