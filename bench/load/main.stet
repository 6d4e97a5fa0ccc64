// Times a large, mixed load, phase by phase. The times go to stderr, and a checksum
// of every answer goes to the output, so that `stet profile` can compare two builds.
//
// The arguments are the number of rounds, and a number to divide every size by. Both default to 1.
import halfmap { HalfMap }
import io
import random
import ../timing { checksum }

const first_record = 7_000_000_000_123

type BadArguments {}

BadArguments is Shown {
  fn text(self) -> Text { "give a number of rounds, and then a divisor from 1 to 1000" }
}

type Report { seconds: Map<Text, F64> = Map(), checksum: Int = 0 }

fn Report.time(edit self, name: Str, phase: fn() -> Int) {
  start = Clock.monotonic()
  @checksum = @checksum *% 31 +% phase()
  @seconds.get_or_insert(name, 0.0) += (Clock.monotonic() - start).float_seconds()
}

fn any_key(edit rng: random.Rng) -> Int { Int.wrap(rng.next()) }

fn fill(edit map: HalfMap<Int>, keys: [Int]) -> Int {
  for key in keys { map.put(key, key >> 1) }
  map.size
}

fn look_up(map: HalfMap<Int>, keys: [Int]) -> Int {
  var total = 0
  for key in keys {
    if map.get(key) is some(value) { total = total +% value }
  }

  total
}

// `keys` has the records in ascending order, with the strays mixed in. The records are among the
// `width` numbers from `first_record`.
type Records { keys: List<Int>, width: Int, lookups: List<Int> }

fn make_records(count: Int, edit rng: random.Rng) -> Records {
  var keys = List<Int>(), missing = List<Int>(), next = first_record
  for n in 0..count {
    while rng.below(10) == 0 {
      missing.push(next)
      next += 1
    }

    keys.push(next)
    next += 1
    if n % 100 == 0 { keys.push(any_key(edit rng)) }
  }

  lookups = List.filled_by(2 * count, _ => match rng.below(100) {
    0 => any_key(edit rng)
    1..=9 => missing[rng.below(missing.size)]
    else => keys[rng.below(keys.size)]
  })

  Records { keys, width: next - first_record, lookups }
}

fn run_table(edit report: Report, name: Str, records: Records, edit rng: random.Rng) {
  var map = HalfMap<Int>.new(0)
  tenth = records.lookups.size / 20
  report.time("{name}: fill", () => fill(edit map, records.keys))
  report.time("{name}: look up", () => look_up(map, records.lookups))

  updated = List.filled_by(tenth, _ => records.keys[rng.below(records.keys.size)])
  report.time("{name}: update", () => updated.sum(key => (map.put(key, key >> 2) else 0) & 255))
  removed = records.lookups[..tenth]
  report.time("{name}: remove", () => removed.sum(key => (map.remove(key) else 0) & 255))
  for _ in 0..5 { report.time("{name}: iterate", () => checksum(map.iter())) }

  ranges = records.lookups.size / 10_000
  starts = List.filled_by(ranges, _ => first_record + rng.below(records.width))
  report.time("{name}: read 50", () => {
    starts.sum(first => checksum(map.between(first, Int.max_value()), 50) & 0xffff)
  })

  report.time("{name}: remove ranges", () => {
    for n, first in starts {
      if n % 2 == 0 {
        map.remove_between(first, first + 999)
      } else {
        map.remove_between(0, first_record + n * 500)
      }
    }

    map.size
  })
}

fn run_tables(edit report: Report, count: Int, edit rng: random.Rng) {
  var records = make_records(count, edit rng)
  run_table(edit report, "ascending", records, edit rng)
  records.keys.reverse()
  run_table(edit report, "descending", records, edit rng)
  rng.shuffle(edit records.keys)
  run_table(edit report, "shuffled", records, edit rng)
}

fn run_window(edit report: Report, width: Int, edit rng: random.Rng) {
  var map = HalfMap<Int>.new(0)
  end = first_record + 20 * width
  report.time("window: fill", () => {
    for key in first_record..end {
      map.put(key, key >> 1)
      if map.size > width { map.remove(key - width) }
    }

    map.size
  })

  lookups = List.filled_by(2 * width, _ => end - 1 - rng.below(width + width / 9))
  report.time("window: look up", () => look_up(map, lookups))
  report.time("window: iterate", () => checksum(map.iter()))
}

fn run_keys(edit report: Report, name: Str, take keys: List<Int>, edit rng: random.Rng) {
  var map = HalfMap<Int>.new(0)
  report.time("{name}: fill", () => fill(edit map, keys))
  lookups = List.filled_by(keys.size, n => {
    if n % 10 == 0 { any_key(edit rng) } else { keys[rng.below(keys.size)] }
  })

  report.time("{name}: look up", () => look_up(map, lookups))
  report.time("{name}: iterate", () => checksum(map.iter()))
}

fn main() {
  numbers = Env.args().map(arg => arg.to_int() else 0)
  rounds = numbers.get(0) else 1
  divisor = numbers.get(1) else 1
  if rounds < 1 or not (1 <= divisor <= 1000) { fail BadArguments {} }

  million = 1_000_000 / divisor
  var report = Report {}, rng = random.new(1)
  for _ in 0..rounds {
    run_tables(edit report, 10 * million, edit rng)
    run_window(edit report, million, edit rng)
    series = List.filled_by(4 * million, n => first_record + n % 2 * 1_000_000_000_000 + n / 2)
    run_keys(edit report, "two series", series, edit rng)
    run_keys(
      edit report,
      "scattered",
      List.filled_by(2 * million, _ => any_key(edit rng)),
      edit rng,
    )
  }

  report.seconds["total"] = report.seconds.values().sum()
  for name, seconds in report.seconds {
    io.print_error(
      "{name.pad_end(26)}{(seconds * 1000.0 / F64(rounds)).to_fixed(1).pad_start(9)} ms"
    )
  }

  Console.print("checksum {report.checksum}")
}
