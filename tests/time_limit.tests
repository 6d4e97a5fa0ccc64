// A test measures CPU time in steps, so a limit gives the same result on every machine.
import halfmap { HalfMap }
import tasks

// Fails the test if `work`, which is given a copy of the map, takes longer than `limit`.
pub fn expect_quick(map: HalfMap<Int>, limit: Duration, work: concurrent fn(edit HalfMap<Int>)) {
  tasks.isolated(limits: tasks.Limits { cpu: :total(limit) }, () => {
    var changed = copy map
    work(edit changed)
  })
}
