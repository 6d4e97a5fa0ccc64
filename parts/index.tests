import random

fn Index.keys_between(self, first: Int, last: Int) -> List<Int> {
  var all = List<Int>(), keys = List<Int>(), from = first
  loop {
    (_, end) = @read(from, last, from, edit keys)
    all.extend(keys)
    if end == last { return all }
    from = end + 1
  }
}

// Returns the same keys, but reads them from the top down.
fn Index.keys_from_the_top(self, first: Int, last: Int) -> List<Int> {
  var all = List<Int>(), keys = List<Int>(), from = last
  loop {
    (start, _) = @read(first, from, from, edit keys)
    all.extend(keys.reversed())
    if start == first { return all.reversed() }
    from = start - 1
  }
}

// Checks the limits that the cost of a range depends on, and returns the node's height.
fn Node.expect_balanced(self, is_root: Bool) -> Int {
  expect @log.size - @sorted < batch_size or @is_leaf() and not is_root
  expect is_root or not (@is_full() or @is_small())
  expect @sorted <= 2 * most_keys and @children.size <= 2 * most_children and @children.size != 1
  heights = @children.map(child => child.expect_balanced(false))
  expect heights.min() == heights.max()
  1 + (heights.max() else 0)
}

// There are enough keys for a tree of three levels. They reach both ends of Int.
const key_count = 20_000

fn key_at(at: Int) -> Int {
  if at == key_count - 1 { Int.max_value() } else { Int.min_value() +% at *% ((1 << 62) / 5000) }
}

type Pair { index: Index = Index.new(), has: List<Bool> = List.filled(key_count, false) }

type Step = add | remove | toggle_at_random | remove_range | remove_most_in_ranges | compact

fn Pair.toggle(edit self, at: Int) {
  @index.toggle(key_at(at))
  @has[at] = not @has[at]
}

// Takes a step on the keys at the positions from `from` to `to`, inclusive.
fn Pair.apply(edit self, step: Step, from: Int, to: Int, edit rng: random.Rng) {
  match step {
    :add | :remove => {
      is_descending = rng.below(2) == 0
      for n in 0..=to - from {
        at = if is_descending { to - n } else { from + n }
        if @has[at] == (step == :remove) { @toggle(at) }
      }
    }
    :toggle_at_random => for _ in from..=to { @toggle(from + rng.below(to - from + 1)) }
    :remove_range => @remove_range(from, to)
    :remove_most_in_ranges => {
      stride = 2 + rng.below(3000)
      for at in from..to - stride by stride { @remove_range(at, at + stride - 2) }
    }
    :compact => {
      @index.compact()
      expect @index.root.log_sizes() == @has.count(has => has)
    }
  }
}

fn Pair.remove_range(edit self, from: Int, to: Int) {
  (first, last) = (key_at(from), key_at(to))
  var removed = @index.remove_between(first, last)
  expect removed.all(key => first <= key <= last)
  cancel_pairs(edit removed)
  expect removed == @keys(from, to)
  @has[from..to + 1].fill(false)
}

fn Node.log_sizes(self) -> Int { @log.size + @children.sum(child => child.log_sizes()) }

fn Pair.keys(self, from: Int, to: Int) -> List<Int> {
  List.filled_by(to - from + 1, n => from + n).filter(at => @has[at]).map(at => key_at(at))
}

// Returns the ends of a range of positions, which may be of any size.
fn draw_range(edit rng: random.Rng) -> (Int, Int) {
  from = rng.below(2) * rng.below(key_count)
  (from, min(from + rng.below(1 << (4 + rng.below(14))), key_count - 1))
}

test "it has the keys that a plain list has, and stays balanced" (seed: u64, steps: [Step; 8]) {
  var rng = random.new(seed), pair = Pair {}
  if rng.below(2) == 0 { pair.apply(:add, 0, key_count - 1, edit rng) }
  for step in steps {
    (from, to) = draw_range(edit rng)
    pair.apply(step, from, to, edit rng)
    _ = pair.index.root.expect_balanced(true)
    (low, high) = draw_range(edit rng)
    expect pair.index.keys_between(key_at(low), key_at(high)) == pair.keys(low, high)
    expect pair.index.keys_from_the_top(key_at(low), key_at(high)) == pair.keys(low, high)
  }

  expect pair.index.keys_between(Int.min_value(), Int.max_value()) == pair.keys(0, key_count - 1)
}

test "the tree grows with its keys, and shrinks when they go" {
  var rng = random.new(each(1..=4)), pair = Pair {}
  pair.apply(:add, 0, key_count - 1, edit rng)
  expect pair.index.root.expect_balanced(true) == 3
  pair.apply(each(Step.remove, :remove_range), 0, key_count - 1, edit rng)
  expect pair.index.root.expect_balanced(true) == 1
}

// Each cluster waits in the log of a different branch, and then those branches are all joined.
test "logs don't pile up in a branch when everything between them is removed" {
  var index = Index.new()
  for n in 0..100_000 { index.toggle(n * 1000) }
  for cluster in 0..20 {
    for n in 1..=120 { index.toggle(cluster * 5_000_000 + n) }
  }

  for cluster in 0..20 {
    _ = index.remove_between(cluster * 5_000_000 + 1000, (cluster + 1) * 5_000_000 - 1)
    _ = index.root.expect_balanced(true)
  }

  expect index.keys_between(Int.min_value(), Int.max_value()).size == 20 * 121
}
