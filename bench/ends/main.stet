// Times reading in each direction and getting one entry, in nanoseconds per key or per call, for a
// million keys. Each figure is the best of five runs.
import halfmap { HalfMap, Iter }
import random
import ../shapes { Shape }
import ../timing { checksum, time }

const count = 1_000_000
const calls = 20_000

const timed_shapes: List<Shape> = [
  :ascending,
  :descending,
  :scattered,
  :timestamps,
  :mixed_timestamps,
]

// Returns the name of each job, and its time.
fn time_shape(shape: Shape) -> List<(Text, Text)> {
  var rng = random.new(1), full = HalfMap<Int>.new(0)
  keys = shape.keys(count, edit rng)
  for key in keys { full.put(key, 1) }
  picks = List.filled_by(calls, _ => keys[rng.below(count)])
  (bottom, top) = (Int.min_value(), Int.max_value())
  [
    ("ascending, per key", time(full, count, (edit map) => checksum(map.iter()))),
    ("descending, per key", time(full, count, (edit map) => checksum(map.descending()))),
    (
      "50 upward",
      time(full, calls, (edit map) => picks.sum(key => checksum(map.between(key, top), 50) & 255)),
    ),
    (
      "50 downward",
      time(
        full,
        calls,
        (edit map) => picks.sum(key => checksum(map.descending_between(bottom, key), 50) & 255),
      ),
    ),
    (
      "iterator's first",
      time(full, calls, (edit map) => picks.sum(key => checksum(map.between(key, top), 1) & 255)),
    ),
    ("above", time(full, calls, (edit map) => picks.count(key => map.above(key) is not none))),
    ("below", time(full, calls, (edit map) => picks.count(key => map.below(key) is not none))),
    ("lowest", time(full, calls, (edit map) => picks.count(_ => map.lowest() is not none))),
    ("highest", time(full, calls, (edit map) => picks.count(_ => map.highest() is not none))),
    (
      "take_lowest",
      time(full, calls, (edit map) => picks.count(_ => map.take_lowest() is not none)),
    ),
    (
      "take_highest",
      time(full, calls, (edit map) => picks.count(_ => map.take_highest() is not none)),
    ),
  ]
}

fn main() {
  columns = timed_shapes.map(shape => time_shape(shape))
  Console.print("".pad_end(20) + timed_shapes.map(shape => shape.name.pad_start(17)).join(""))
  for row, (job, _) in columns[0] {
    Console.print(job.pad_end(20) + columns.map(cells => cells[row].1.pad_start(17)).join(""))
  }
}
