const points: List<Int> = [
  Int.min_value(),
  Int.min_value() + 1,
  -2,
  -1,
  0,
  1,
  2,
  9,
  Int.max_value() - 1,
  Int.max_value(),
]

type Point = Int where 0 <= it < 10
type Step = store(Point) | remove(Point, Point, Size)

test "trimming a range never loses a key" (steps: List<Step>) {
  var gap = no_gap, stored = Set.of(points)
  for step in steps {
    match step {
      :store(at) => {
        gap.exclude(points[at])
        _ = stored.add(points[at])
      }
      :remove(from, to, map_size) => {
        gap.include(points[from], points[to], map_size)
        stored.retain(key => key < points[from] or key > points[to])
      }
    }

    for first in points {
      for last in points {
        (low, high) = gap.trim(first, last) else (1, 0)
        expect stored.all(key => (low <= key <= high) == (first <= key <= last))
      }
    }
  }
}

test "a rising cutoff is remembered past short removals elsewhere, and past a stale gap" {
  var gap = no_gap
  gap.include(Int.min_value(), -1_000_000, 10_000)
  gap.include(0, 50_000, 10_000)
  gap.include(70_000, 71_000, 10_000)
  expect gap.trim(0, 51_000) == (50_001, 51_000)
  gap.include(0, 51_000, 10_000)
  gap.exclude(50_990)
  expect gap.trim(0, 52_000) == (50_990, 52_000) and gap.trim(5, 6) is none
}

test "short removals elsewhere never add up to displace a cutoff that keeps rising" {
  var gap = no_gap
  for cutoff in 50_000..50_100 {
    gap.include(0, cutoff, 10_000)
    gap.include(70_000, 71_000, 10_000)
    expect gap.trim(0, cutoff + 1) == (cutoff + 1, cutoff + 1)
  }
}
