// Times a shift against copying the entries to a new map by hand, in nanoseconds per key, for a
// million keys. Each figure is the best of five runs.
import halfmap { HalfMap }
import random
import ../shapes { Shape }
import ../timing { time }

const count = 1_000_000
const amount = 5_000_001

const timed_shapes: List<Shape> = [
  :ascending,
  :descending,
  :with_strays,
  :two_series,
  :scattered,
  :timestamps,
]

fn make_map(shape: Shape) -> HalfMap<Int> {
  var map = HalfMap<Int>.new(0), rng = random.new(1)
  for at, key in shape.keys(count, edit rng) { map.put(key, at) }
  map
}

fn shift(edit map: HalfMap<Int>) -> Int {
  map.shift(amount) catch e { panic("{e}") }
  map.size
}

fn copy_by_hand(edit map: HalfMap<Int>) -> Int {
  var shifted = HalfMap<Int>.new(0)
  for (key, value) in map.iter() { shifted.put(key + amount, value) }
  map = shifted
  map.size
}

fn main() {
  Console.print("".pad_end(16) + "shift".pad_start(10) + "by hand".pad_start(10))
  for shape in timed_shapes {
    full = make_map(shape)
    times = [
      time(full, count, (edit map) => shift(edit map)),
      time(full, count, (edit map) => copy_by_hand(edit map)),
    ]

    Console.print(shape.name.pad_end(16) + times.map(cell => cell.pad_start(10)).join(""))
  }
}
