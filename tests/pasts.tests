// Things that may have happened to a map, for the tests that its past doesn't hold it back.
import halfmap { HalfMap }
import random

pub type Past = rising_run | falling_run | timestamps | scattered | thin_out | compact | shift

pub fn Past.apply(self, edit map: HalfMap<Int>, edit rng: random.Rng) {
  (start, count) = ([0, -5000, 1 << 40][rng.below(3)], 2000 + rng.below(10_000))
  match self {
    :rising_run => for n in 0..count { map.put(start + n, 0) }
    :falling_run => for n in 0..count { map.put(start - n, 0) }
    :timestamps => for n in 0..count { map.put(start + n * 1_000_000, 0) }
    :scattered => for _ in 0..count { map.put(rng.below(1 << 60), 0) }
    :thin_out => for n in -count..count by 2 { map.remove(start + n) }
    :compact => map.compact()
    :shift => map.shift(count)
  }
}

// Returns a map with this past, which now has only a few of those keys, and the most that it held.
pub fn emptied_after(past: [Past], edit rng: random.Rng) -> (HalfMap<Int>, Int) {
  var map = HalfMap<Int>.new(0, rng.next()), most = 0
  for event in past {
    event.apply(edit map, edit rng)
    most = max(most, map.size)
  }

  for key in map.iter().map(((key, _)) => key) {
    if rng.below(2000) != 0 { map.remove(key) }
  }

  (map, most)
}
