import halfmap { HalfMap }

const runs = 5

// Returns the nanoseconds for each of `count` things that `work` does to a copy of the map.
pub fn time(map: HalfMap<Int>, count: Int, work: fn(edit HalfMap<Int>) -> Int) -> Text {
  var best = F64.infinity(), answers = Set<Int>()
  for _ in 0..runs {
    var changed = copy map
    start = Clock.monotonic()
    answer = work(edit changed)
    best = min(best, (Clock.monotonic() - start).float_seconds() * 1e9 / F64(count))
    answers.add(answer +% changed.size)
  }

  if answers.size > 1 { panic("the runs' answers differ") }
  best.to_fixed(1)
}
