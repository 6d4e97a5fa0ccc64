// What the scripts in this folder share. They run jobs that are too large for a test.
import halfmap { HalfMap }
import tasks

pub const million = 1_000_000

// Runs a job, which has ten seconds, and prints how long it took.
pub fn time(name: Str, job: concurrent fn()) {
  start = Clock.monotonic()
  tasks.isolated(limits: tasks.Limits { cpu: :total(10s) }, () => job())
  Console.print("{name}: {(Clock.monotonic() - start).ms()} ms")
}

pub fn insist(is_true: Bool, what: Str) {
  if not is_true { panic("expected that {what}") }
}

// The key i × 1,000,000 has the value i. They're put in steps of `stride`, going round.
pub fn timestamps(stride: Int = 1) -> HalfMap<Int> {
  var map = HalfMap<Int>.new(0)
  for n in 0..million {
    i = stride * n % million
    map.put(i * million, i)
  }

  map
}

// Each key has itself as its value.
pub fn two_series() -> HalfMap<Int> {
  var map = HalfMap<Int>.new(0)
  for n in 0..500_000 {
    map.put(n, n)
    map.put(9_000_000_000 + n, 9_000_000_000 + n)
  }

  map
}

// Each key has itself as its value.
pub fn put_run(edit map: HalfMap<Int>, first: Int, last: Int) {
  for key in first..=last { map.put(key, key) }
}

pub fn emptied_of_timestamps() -> HalfMap<Int> {
  var map = HalfMap<Int>.new(0)
  for i in 0..million { map.put(i * million, i * million) }
  for i in 0..million { map.remove(i * million) }
  map
}
