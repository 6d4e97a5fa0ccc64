// The array is for the keys from 0 to 127.
const around_array = Gap.around(Span { first: 0, end: 2 })

test "it widens over a removed range that reaches one of its ends, and over no other" {
  var gap = around_array
  gap.include(-1000, -500)
  gap.include(5, 10)
  gap.include(500, 1000)
  expect gap == around_array
  gap.include(-1000, 5)
  expect gap == Gap { floor: -1001, ceiling: 127 }
  gap.include(100, 1000)
  expect gap == Gap { floor: -1001, ceiling: 1001 }
}

test "a new stray narrows its own side, if it's inside" {
  var gap = around_array
  gap.include(Int.min_value(), Int.max_value())
  for key in [-50, -70] { gap.exclude(key, true) }
  expect gap == Gap { floor: -50, ceiling: Int.max_value() }
  for key in [500, 700] { gap.exclude(key, false) }
  expect gap == Gap { floor: -50, ceiling: 500 }
}

const points: List<Int> = [
  Int.min_value(),
  Int.min_value() + 1,
  -2,
  -1,
  0,
  127,
  128,
  129,
  Int.max_value() - 1,
  Int.max_value(),
]

type Point = Int where 0 <= it < 10
type Step = store(Point) | remove(Point, Point)

test "it never has a stray" (steps: List<Step>) {
  var gap = around_array, strays = Set.of(points.filter(key => key < 0 or key > 127))
  for step in steps {
    match step {
      :store(at) => if points[at] < 0 or points[at] > 127 {
        gap.exclude(points[at], points[at] < 0)
        _ = strays.add(points[at])
      }
      :remove(from, to) => {
        gap.include(points[from], points[to])
        strays.retain(key => key < points[from] or key > points[to])
      }
    }

    expect strays.all(key => if key < 0 { key <= gap.floor } else { key >= gap.ceiling })
  }
}
