// Times the work on strays, in nanoseconds per key or per call. Each figure is the best of five
// runs. The argument is the number of strays, which is a million by default.
import halfmap { HalfMap }
import random
import ../shapes { Shape }
import ../timing { checksum, time }

type BadCount {}

BadCount is Shown {
  fn text(self) -> Text { "the number of strays has to be at least 10,000" }
}

const timed_shapes: List<Shape> = [:scattered, :timestamps, :ascending]

// Consecutive keys only stay hashed beside a longer series, which this puts below 0.
fn empty_of_strays(shape: Shape, count: Int) -> HalfMap<Int> {
  var map = HalfMap<Int>.new(0)
  if shape == :ascending {
    for key in -2 * count..0 { map.put(key, 0) }
    map.compact()
  }

  map
}

fn time_shape(shape: Shape, count: Int) -> List<Text> {
  // There are twice as many keys, so that the later ones can replace the earlier ones.
  var rng = random.new(1)
  all = shape.keys(2 * count, edit rng)
  (keys, later) = (all[..count], all[count..])
  sorted = keys.sorted()
  var shuffled = copy keys
  rng.shuffle(edit shuffled)

  empty = empty_of_strays(shape, count)
  var full = copy empty
  for key in keys { full.put(key, 1) }
  calls = count / 1000
  [
    time(empty, count, (edit map) => keys.count(key => map.put(key, 1) is none)),
    time(full, count, (edit map) => shuffled.sum(key => map.get(key) else 0)),
    time(full, count, (edit map) => keys.sum(key => map.remove(key) else 0)),
    time(full, count, (edit map) => shuffled.sum(key => map.remove(key) else 0)),
    time(full, count, (edit map) => {
      for n, key in later {
        map.remove(keys[n])
        map.put(key, 1)
      }

      0
    }),
    time(full, count, (edit map) => checksum(map.between(0, Int.max_value()), count)),
    time(full, count, (edit map) => map.remove_between(0, Int.max_value())),
    time(
      full,
      calls,
      (edit map) => shuffled[..calls].sum(
        key => checksum(map.between(key, Int.max_value()), 50) & 255
      ),
    ),
    time(full, calls, (edit map) => {
      for _ in 0..calls {
        var entries = map.between(0, Int.max_value())
        key = (entries.next() else panic("there are strays left")).0
        map.remove(key)
      }

      0
    }),
    time(full, calls, (edit map) => {
      for n in 0..calls { map.remove_between(0, sorted[100 * n + 99]) }
      0
    }),
  ]
}

fn main() {
  count = if Env.args() is [given] { given.to_int() else fail BadCount {} } else { 1_000_000 }
  if count < 10_000 { fail BadCount {} }

  jobs = [
    "put",
    "look up",
    "remove, oldest first",
    "remove, shuffled",
    "remove and put",
    "iterate",
    "remove as one range",
    "read 50, per call",
    "take lowest, per call",
    "expire 100, per call",
  ]

  columns = timed_shapes.map(shape => time_shape(shape, count))
  Console.print("".pad_end(22) + timed_shapes.map(shape => shape.name.pad_start(15)).join(""))
  for row, job in jobs {
    Console.print(job.pad_end(22) + columns.map(cells => cells[row].pad_start(15)).join(""))
  }
}
