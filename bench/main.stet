// Times HalfMap beside the standard Map and SortedMap, in nanoseconds per key. The argument is the
// number of keys, which is a million by default.
import halfmap { HalfMap }
import random
import sorted { SortedMap }
import ./shapes { Shape }
import ./timing { checksum }

type BadCount {}

BadCount is Shown {
  fn text(self) -> Text { "the number of keys has to be a positive integer" }
}

const timed_shapes: List<Shape> = [
  :ascending,
  :descending,
  :shuffled,
  :with_strays,
  :just_over_half,
  :scattered,
]

// Each step returns a number that depends on its work, so that the maps' answers can be compared.
type Row { count: Int, cells: Text = "", checksum: Int = 0 }

fn Row.time(edit self, step: fn() -> Int) {
  start = Clock.monotonic()
  @checksum = @checksum *% 31 +% step()
  nanoseconds = (Clock.monotonic() - start).float_seconds() * 1e9
  @cells.add((nanoseconds / F64(@count)).to_fixed(1).pad_start(9))
}

fn time_half_map(keys: [Int], hits: [Int], misses: [Int]) -> Row {
  var row = Row { count: keys.size }, map = HalfMap<Int>.new(0)
  row.time(() => {
    for at, key in keys { map.put(key, at) }
    map.size
  })

  row.time(() => hits.sum(key => map.get(key) else 0))
  row.time(() => misses.count(key => map.has(key)))
  row.time(() => checksum(map.iter()))

  row.time(() => map.remove_between(-(1 << 62), 1 << 62))
  row
}

fn time_map(keys: [Int], hits: [Int], misses: [Int]) -> Row {
  var row = Row { count: keys.size }, map = Map<Int, Int>()
  row.time(() => {
    for at, key in keys { map[key] = at }
    map.size
  })

  row.time(() => hits.sum(key => map.get(key) else 0))
  row.time(() => misses.count(key => map.has(key)))
  row.time(() => {
    var total = 0, entries = map.entry_list()
    entries.sort_by_int(entry => entry.key)
    for entry in entries { total = total *% 3 +% entry.key +% entry.value }
    total
  })

  row.time(() => {
    size = map.size
    map.retain((key, _) => key < -(1 << 62) or key > 1 << 62)
    size - map.size
  })

  row
}

fn time_sorted_map(keys: [Int], hits: [Int], misses: [Int]) -> Row {
  var row = Row { count: keys.size }, map = SortedMap<Int, Int>.new()
  row.time(() => {
    for at, key in keys { _ = map.put(key, at) }
    map.size
  })

  row.time(() => hits.sum(key => map.get(key) else 0))
  row.time(() => misses.count(key => map.has(key)))
  row.time(() => {
    var total = 0
    for (key, value) in map.pairs() { total = total *% 3 +% key +% value }
    total
  })

  row.time(() => {
    size = map.size
    map.remove_range(-(1 << 62), 1 << 62)
    size - map.size
  })

  row
}

fn main() {
  count = if Env.args() is [given] { given.to_int() else fail BadCount {} } else { 1_000_000 }
  if count < 1 { fail BadCount {} }

  columns = ["put", "hit", "miss", "iterate", "remove"].map(name => name.pad_start(9))
  Console.print("".pad_end(26) + columns.join(""))
  var rng = random.new(1)
  for shape in timed_shapes {
    keys = shape.keys(count, edit rng)
    var hits = copy keys
    rng.shuffle(edit hits)
    misses = Shape.scattered.keys(count, edit rng)
    rows = [
      ("HalfMap", time_half_map(keys, hits, misses)),
      ("Map", time_map(keys, hits, misses)),
      ("SortedMap", time_sorted_map(keys, hits, misses)),
    ]

    for (name, row) in rows {
      if row.checksum != rows[0].1.checksum { panic("the maps' answers differ") }
      Console.print("{shape.name.pad_end(16)}{name.pad_end(10)}{row.cells}")
    }
  }
}
