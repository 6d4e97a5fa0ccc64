// Times reading in each direction and getting one entry, in nanoseconds per key or per call, for a
// million keys. Each figure is the best of five runs.
import halfmap { HalfMap, Iter }
import random
import ../timing { time }

const count = 1_000_000
const calls = 20_000

type Shape = array | backward_array | scattered | timestamps | mixed_timestamps

fn make_keys(shape: Shape, edit rng: random.Rng) -> List<Int> {
  List.filled_by(count, n => match shape {
    :array => n
    :backward_array => -n
    :scattered => rng.below(1 << 62)
    :timestamps => n * 1_000_000
    :mixed_timestamps => 7919 * n % count * 1_000_000
  })
}

inline fn checksum(take entries: Iter<Int>, limit: Int) -> Int {
  var total = 0, read = 0
  for (key, value) in take entries {
    total = total *% 3 +% key +% value
    read += 1
    if read == limit { break }
  }

  total & 255
}

// Returns the name of each job, and its time.
fn time_shape(shape: Shape) -> List<(Text, Text)> {
  var rng = random.new(1), full = HalfMap<Int>.new(0)
  keys = make_keys(shape, edit rng)
  for key in keys { full.put(key, 1) }
  picks = List.filled_by(calls, _ => keys[rng.below(count)])
  (bottom, top) = (Int.min_value(), Int.max_value())
  [
    ("ascending, per key", time(full, count, (edit map) => checksum(map.iter(), count))),
    ("descending, per key", time(full, count, (edit map) => checksum(map.descending(), count))),
    (
      "50 upward",
      time(full, calls, (edit map) => picks.sum(key => checksum(map.between(key, top), 50))),
    ),
    (
      "50 downward",
      time(
        full,
        calls,
        (edit map) => picks.sum(key => checksum(map.descending_between(bottom, key), 50)),
      ),
    ),
    (
      "iterator's first",
      time(full, calls, (edit map) => picks.sum(key => checksum(map.between(key, top), 1))),
    ),
    ("above", time(full, calls, (edit map) => picks.count(key => map.above(key) is not none))),
    ("below", time(full, calls, (edit map) => picks.count(key => map.below(key) is not none))),
    ("lowest", time(full, calls, (edit map) => picks.count(_ => map.lowest() is not none))),
    ("highest", time(full, calls, (edit map) => picks.count(_ => map.highest() is not none))),
    (
      "take_lowest",
      time(full, calls, (edit map) => picks.count(_ => map.take_lowest() is not none)),
    ),
    (
      "take_highest",
      time(full, calls, (edit map) => picks.count(_ => map.take_highest() is not none)),
    ),
  ]
}

fn main() {
  columns = Shape.all.map(shape => time_shape(shape))
  Console.print("".pad_end(20) + Shape.all.map(shape => shape.name.pad_start(17)).join(""))
  for row, (job, _) in columns[0] {
    Console.print(job.pad_end(20) + columns.map(cells => cells[row].1.pad_start(17)).join(""))
  }
}
