// Takes a million strays through many small ranges. Each job has ten seconds, and would need
// minutes or hours if a range paid for the whole map.
import halfmap { HalfMap }
import tasks

const million = 1_000_000

fn insist(is_true: Bool, what: Str) {
  if not is_true { panic("expected that {what}") }
}

// The key i × 1,000,000 has the value i. They're put in steps of `stride`, going round.
fn timestamps(stride: Int = 1) -> HalfMap<Int> {
  var map = HalfMap<Int>.new(0)
  for n in 0..million {
    i = stride * n % million
    map.put(i * million, i)
  }

  map
}

fn take_the_lowest() {
  var map = timestamps()
  for round in 0..million {
    var entries = map.iter()
    key = (entries.next() else panic("expected a lowest key")).0
    insist(map.remove(key) == round, "each round removes the oldest value")
    map.put((million + round) * million, million + round)
  }

  insist(map.size == million, "the size is as it was")
}

fn read_pages() {
  map = timestamps(7919)
  var from = Int.min_value(), expected = 0
  for page in 0..=20_000 {
    var count = 0
    for (key, value) in map.between(from, Int.max_value()) {
      insist(value == expected, "the values come in order")
      (from, expected, count) = (key + 1, expected + 1, count + 1)
      if count == 50 { break }
    }

    insist(count == if page < 20_000 { 50 } else { 0 }, "only the last page is empty")
  }
}

fn expire_timestamps() {
  var map = timestamps()
  for round in 1..=10_000 {
    insist(map.remove_between(Int.min_value(), round * 100 * million - 1) == 100, "100 expire")
  }

  insist(map.is_empty(), "all have expired")
}

fn expire_two_series() {
  var map = HalfMap<Int>.new(0)
  for n in 0..500_000 {
    map.put(n, n)
    map.put(9_000_000_000 + n, n)
  }

  for round in 0..500_000 {
    insist(map.remove_between(Int.min_value(), round) == 1, "one of the first series expires")
    insist(
      map.remove_between(8_000_000_000, 9_000_000_000 + round) == 1,
      "so does one of the second",
    )
  }

  insist(map.is_empty(), "all have expired")
}

fn read_the_last_ten() {
  var map = timestamps()
  for i in 0..million {
    if i % 100_000 != 0 { map.remove(i * million) }
  }

  kept = List.filled_by(10, n => n * 100_000)
  for _ in 0..100_000 {
    insist(map.iter().map(((_, value)) => copy value) == kept, "just the ten are left")
  }
}

fn time(name: Str, job: concurrent fn()) {
  start = Clock.monotonic()
  tasks.isolated(limits: tasks.Limits { cpu: :total(10s) }, () => job())
  Console.print("{name}: {(Clock.monotonic() - start).ms()} ms")
}

fn main() {
  time("take the lowest", () => take_the_lowest())
  time("read pages", () => read_pages())
  time("expire timestamps", () => expire_timestamps())
  time("expire two series", () => expire_two_series())
  time("read the last ten", () => read_the_last_ten())
}
