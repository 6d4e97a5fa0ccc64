// What the benchmarks share for timing a job.
import halfmap { HalfMap, Iter }

const runs = 5

// Returns the nanoseconds for each of `count` things that `work` does to a copy of the map.
pub fn time(map: HalfMap<Int>, count: Int, work: fn(edit HalfMap<Int>) -> Int) -> Text {
  var best = F64.infinity(), answers = Set<Int>()
  for _ in 0..runs {
    var changed = copy map
    start = Clock.monotonic()
    answer = work(edit changed)
    best = min(best, (Clock.monotonic() - start).float_seconds() * 1e9 / F64(count))
    answers.add(answer +% changed.size)
  }

  if answers.size > 1 { panic("the runs' answers differ") }
  best.to_fixed(1)
}

// Reads all of the entries, or up to a limit, and returns a number that depends on each.
pub inline fn checksum(take entries: Iter<Int>, limit: Int? = none) -> Int {
  var total = 0, read = 0
  for (key, value) in take entries {
    total = total *% 3 +% key +% value
    read += 1
    if read == limit { break }
  }

  total
}
