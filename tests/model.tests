// Compares the package, as a user sees it, with a plain Map and a plain choice of the direct range.
import halfmap { HalfMap, KeyOverflow }
import random
import ./helpers { entries_of, owned }
import ./plain_chooser { PlainChooser }

// Keys are drawn near a few anchors, so that steps meet each other's keys and clusters compete.
table Anchor | key: Int {
  zero       | -200
  nearby     | 300
  far_below  | -1_000_000_007
  far_above  | 1 << 40
  lowest     | Int.min_value()
  highest    | Int.max_value() - 511
}

type Offset = Int where 0 <= it < 512
type Nudge = Int where -130 <= it <= 130
type Stride = Int where 1 <= it <= 3
data Spot { anchor: Anchor, offset: Offset }

fn Spot.key(self) -> Int { @anchor.key + @offset }

// The keys from a spot to the top of its anchor's 512, or down to the bottom.
data Run { from: Spot, stride: Stride, is_descending: Bool }

fn Run.keys(self) -> List<Int> {
  offsets =
    List.filled_by(512, n => @from.offset + n * if @is_descending { -@stride } else { @stride })
  offsets.filter(offset => 0 <= offset < 512).map(offset => @from.anchor.key + offset)
}

type Step =
  | put(Spot)
  | put_run(Run)
  | get_or_insert(Spot)
  | remove(Spot)
  | remove_run(Run)
  | remove_between(Spot, Spot)
  | between(Spot, Spot)
  | nearest(Spot)
  | take_lowest
  | take_highest
  | compact
  | nudge(Nudge)
  | shift(Spot, Spot)

// Each value that's stored is a new one, so a stale value can't pass for the right one.
type Pair {
  map: HalfMap<Text>,
  model: Map<Int, Text> = Map(),
  chooser: PlainChooser = PlainChooser.new(),
  writes: Int = 0,
}

fn Pair.put(edit self, key: Int) {
  @writes += 1
  before = @map.direct_range()
  @chooser.prepare_for(key, @model)
  expect @map.put(key, "{@writes}") == @model.get(key)

  // The range has to deserve it even without the key that's being added.
  if @map.direct_range() != before { @expect_over_half() }
  @model[key] = "{@writes}"
}

fn Pair.remove(edit self, key: Int) { expect @map.remove(key) == @model.swap_remove(key) }

fn Pair.shift(edit self, amount: Int) {
  if @model.any((key, _) => key.checked_add(amount) is none) {
    expect @map.shift(amount) fails KeyOverflow { .. }
    return
  }

  (range, before) = (@map.direct_range(), copy @model)
  @map.shift(amount)
  @model = Map.of_pairs(before.map((key, value) => (key + amount, copy value)))
  @chooser.shift(amount, before, @model)
  if @map.direct_range() != range { @expect_over_half() }
}

fn Pair.apply(edit self, step: Step) {
  match step {
    :put(spot) => @put(spot.key())
    :put_run(run) => for key in run.keys() { @put(key) }
    :get_or_insert(spot) => {
      @chooser.prepare_for(spot.key(), @model)
      @map.get_or_insert(spot.key(), "new").add("+")
      @model.get_or_insert(spot.key(), "new").add("+")
    }
    :remove(spot) => @remove(spot.key())
    :remove_run(run) => for key in run.keys() { @remove(key) }
    :remove_between(from, to) => {
      size_before = @model.size
      @model.retain((key, _) => key < from.key() or key > to.key())
      expect @map.remove_between(from.key(), to.key()) == size_before - @model.size
    }
    :between(from, to) => {
      seen = entries_of(@map.between(from.key(), to.key()))
      expect seen == @sorted_entries().filter(((key, _)) => from.key() <= key <= to.key())
      downward = @map.descending_between(from.key(), to.key())
      expect entries_of(downward) == seen.reversed()
    }
    :nearest(spot) => @expect_nearest(spot.key())
    :take_lowest => @expect_taken(@map.take_lowest(), @model.keys().min())
    :take_highest => @expect_taken(@map.take_highest(), @model.keys().max())
    :compact => {
      @map.compact()
      @chooser.compact(@model)
      @expect_over_half()
    }
    :nudge(amount) => @shift(amount)
    :shift(from, to) => @shift(to.key() -% from.key())
  }

  expect @map.size == @model.size and @map.direct_range() == @chooser.direct_range()
}

fn Pair.expect_taken(edit self, taken: (Int, Text)?, key: Int?) {
  expect taken == if key is some(end) { (end, try @model.swap_remove(end)) } else { none }
}

fn Pair.expect_nearest(self, number: Int) {
  entries = @sorted_entries()
  expect owned(@map.lowest()) == entries.first() and owned(@map.highest()) == entries.last()
  expect owned(@map.at_or_below(number)) == entries.last_where(((key, _)) => key <= number)
  expect owned(@map.below(number)) == entries.last_where(((key, _)) => key < number)
  expect owned(@map.at_or_above(number)) == entries.first_where(((key, _)) => key >= number)
  expect owned(@map.above(number)) == entries.first_where(((key, _)) => key > number)
}

fn Pair.expect_over_half(self) {
  (first, last) = @map.direct_range() else return
  expect 2 * @model.count((key, _) => first <= key <= last) > last - first + 1
}

fn Pair.sorted_entries(self) -> List<(Int, Text)> {
  @model.map((key, value) => (key, copy value)).sorted()
}

fn Pair.expect_same_contents(self) {
  expect entries_of(@map.iter()) == @sorted_entries()
  expect entries_of(@map.descending()) == @sorted_entries().reversed()
  for anchor in Anchor.all {
    for offset in 0..512 {
      expect @map.get(anchor.key + offset) == @model.get(anchor.key + offset)
    }
  }
}

test "it behaves like a Map" (seed: u64, steps: List<Step>) {
  var pair = Pair { map: HalfMap.new("blank", seed) }
  for step in steps { pair.apply(step) }
  pair.expect_same_contents()
}

fn random_spot(edit rng: random.Rng) -> Spot {
  Spot { anchor: Anchor.all[rng.below(Anchor.all.size)], offset: rng.below(512) }
}

fn random_step(edit rng: random.Rng) -> Step {
  spot = random_spot(edit rng)
  run = Run { from: spot, stride: 1 + rng.below(3), is_descending: rng.below(2) == 0 }
  match rng.below(15) {
    0 => :put(spot)
    1 => :get_or_insert(spot)
    2 => :remove(spot)
    3..=5 => :put_run(run)
    6..=7 => :remove_run(run)
    8 => :between(spot, random_spot(edit rng))
    9 => :remove_between(spot, random_spot(edit rng))
    10 => :nearest(spot)
    11 => :take_lowest
    12 => :take_highest
    else => :compact
  }
}

// Generated lists of steps are short, so this one goes on until the array has moved many times.
test "it still behaves like a Map after a long history" {
  var rng = random.new(each(1..=4)), pair = Pair { map: HalfMap.new("blank") }, moves = 0
  for _ in 0..1000 {
    before = pair.map.direct_range()
    pair.apply(random_step(edit rng))
    if pair.map.direct_range() != before {
      moves += 1
      pair.expect_same_contents()
    }
  }

  pair.expect_same_contents()
  expect moves >= 20
}

// The hash table is left far under its limit, so only the keys that pass through it can make the
// map count again. They're a queue, or too far apart for the array.
test "it behaves like a Map while keys come and go after a backlog" {
  var pair = Pair { map: HalfMap.new("blank") }
  (backlog_stride, stride) = (each(1, 1000), each(1, -1, 1000))
  for n in 0..200 { pair.put(n * backlog_stride) }
  for n in 0..200 { pair.remove(n * backlog_stride) }
  for n in 0..1500 {
    pair.put(-1_000_000 + n * stride)
    pair.remove(-1_000_000 + (n - 70) * stride)
    expect pair.map.direct_range() == pair.chooser.direct_range()
  }

  pair.expect_same_contents()
}

// Keys at both ends of Int stop every shift, so those are often removed first.
test "it behaves like a Map after a long history with shifts" {
  var rng = random.new(each(1..=4)), pair = Pair { map: HalfMap.new("blank") }, shifts = 0
  for _ in 0..100 {
    for _ in 0..rng.below(6) { pair.apply(random_step(edit rng)) }
    for anchor in [Anchor.lowest, Anchor.highest] {
      if rng.below(4) == 0 { continue }
      pair.apply(:remove_between(Spot { anchor, offset: 0 }, Spot { anchor, offset: 511 }))
    }

    before = pair.sorted_entries()
    pair.apply(
      if rng.below(8) == 0 {
        :shift(random_spot(edit rng), random_spot(edit rng))
      } else {
        :nudge(rng.below(261) - 130)
      }
    )

    pair.expect_same_contents()
    shifts += Int(pair.sorted_entries() != before)
  }

  expect shifts >= 30
}

// These runs are long enough that the array has parts that aren't stored, turns around and slides.
// The plain choice of range is too slow for them, so only the contents are compared.
test "it behaves like a Map with thousands of keys" (seed: u64) {
  set_time_limit(120s)
  var rng = random.new(seed), map = HalfMap<Int>.new(-1, seed), model = Map<Int, Int>()
  var ends = [0, 0, 1 << 40, Int.min_value() + 100_000]
  for round in 0..12 {
    edit end = ends[rng.below(4)]
    stride = [1, -1, 1, -1, 2, 1000][rng.below(6)]
    for _ in 0..rng.below(5000) {
      end += stride
      key = if rng.below(50) == 0 { Int.wrap(rng.next()) } else { end }
      expect map.put(key, round) == model.get(key)
      model[key] = round
    }

    first = if rng.below(4) == 0 { Int.min_value() } else { end - rng.below(8000) }
    (last, size_before) = (end - rng.below(3000), model.size)
    model.retain((key, _) => key < first or key > last)
    expect map.remove_between(first, last) == size_before - model.size and map.size == model.size
    if rng.below(8) == 0 { map.compact() }
  }

  expect model.all((key, value) => map.get(key) == value)
  sorted = model.map((key, value) => (key, value)).sorted()
  expect entries_of(map.iter()) == sorted
  expect entries_of(map.descending()) == sorted.reversed()

  amount = rng.below(20_000) - 10_000
  map.shift(amount)
  expect map.iter().map(((key, value)) => (key - amount, copy value)) == sorted
}
