// What the scripts in this folder share. They run jobs that are too large for a test.
import halfmap { HalfMap }
import tasks

pub const million = 1_000_000

// Runs a job, which has ten seconds, and prints how long it took.
pub fn time(name: Str, job: concurrent fn()) {
  start = Clock.monotonic()
  tasks.isolated(limits: tasks.Limits { cpu: :total(10s) }, () => job())
  Console.print("{name}: {(Clock.monotonic() - start).ms()} ms")
}

pub fn insist(is_true: Bool, what: Str) {
  if not is_true { panic("expected that {what}") }
}

pub fn shift(edit map: HalfMap<Int>, amount: Int) {
  map.shift(amount) catch e { panic("{e}") }
}
