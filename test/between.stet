// Reads and removes many small ranges of large maps. Each job would need minutes or hours if a call
// paid for the whole map.
import ../tests/helpers { values_of }
import ./jobs { insist, million, time, timestamps, two_series }

fn read_pages() {
  map = timestamps(7919)
  var from = Int.min_value(), expected = 0
  for page in 0..=20_000 {
    var count = 0
    for (key, value) in map.between(from, Int.max_value()) {
      insist(value == expected, "the values come in order")
      (from, expected, count) = (key + 1, expected + 1, count + 1)
      if count == 50 { break }
    }

    insist(count == if page < 20_000 { 50 } else { 0 }, "only the last page is empty")
  }
}

fn expire_timestamps() {
  var map = timestamps()
  for round in 1..=10_000 {
    insist(map.remove_between(Int.min_value(), round * 100 * million - 1) == 100, "100 expire")
  }

  insist(map.is_empty(), "all have expired")
}

fn expire_two_series() {
  var map = two_series()
  for round in 0..500_000 {
    insist(map.remove_between(Int.min_value(), round) == 1, "one of the first series expires")
    insist(
      map.remove_between(8_000_000_000, 9_000_000_000 + round) == 1,
      "so does one of the second",
    )
  }

  insist(map.is_empty(), "all have expired")
}

fn read_the_last_ten() {
  var map = timestamps()
  for i in 0..million {
    if i % 100_000 != 0 { map.remove(i * million) }
  }

  kept = List.filled_by(10, n => n * 100_000)
  for _ in 0..100_000 {
    insist(values_of(map.iter()) == kept, "just the ten are left")
  }
}

fn read_pages_downward() {
  map = timestamps(7919)
  var to = Int.max_value(), expected = 999_999
  for page in 0..=20_000 {
    var count = 0
    for (key, value) in map.descending_between(Int.min_value(), to) {
      insist(value == expected, "the values come in reverse order")
      (to, expected, count) = (key - 1, expected - 1, count + 1)
      if count == 50 { break }
    }

    insist(count == if page < 20_000 { 50 } else { 0 }, "only the last page is empty")
  }
}

fn main() {
  time("read pages", () => read_pages())
  time("expire timestamps", () => expire_timestamps())
  time("expire two series", () => expire_two_series())
  time("read the last ten", () => read_the_last_ten())
  time("read pages downward", () => read_pages_downward())
}
