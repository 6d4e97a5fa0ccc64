// The proofs say nothing about time, so these put limits on it, through the calls that a user
// makes. A test measures CPU time in steps, so the results are the same on every machine.
import halfmap { HalfMap }
import tasks

// What a call may cost, if it only reads or removes a few keys of the array.
const time_per_call = 2us

// Fails the test if `work`, which is given a copy of the map, takes longer than `calls` calls may.
fn expect_quick(map: HalfMap<Int>, calls: Int, work: concurrent fn(edit HalfMap<Int>)) {
  tasks.isolated(limits: tasks.Limits { cpu: :total(time_per_call * calls) }, () => {
    var changed = copy map
    work(edit changed)
  })
}

fn consecutive(first: Int, count: Int) -> HalfMap<Int> {
  var map = HalfMap<Int>.new(0)
  for n in 0..count { map.put(first + n, n) }
  map.compact()
  map
}

fn first_of(take entries: halfmap.Iter<Int>) -> Int? { (try entries.next()).0 }

test "taking the lowest key again and again is quick" {
  expect_quick(consecutive(1024, 65_536), 65_536, (edit map) => {
    for key in 1024..1024 + 65_536 {
      expect first_of(map.iter()) == key
      map.remove(key)
    }
  })
}
