// The strays' keys in ascending order, so that a range needn't search the hash table.
//
// It's a B-tree whose nodes each have a log of keys. Adding a key and removing it are the same
// step, a toggle, which appends the key to the root's log. So a key is in the index if it's in the
// logs an odd number of times. A branch passes a full log down to its children, and a leaf sorts
// its log and drops the pairs. Working in batches spares each toggle a search and a cache miss.
//
// A reader can't tidy up, so it's the writers that keep removed keys from piling up. Below the
// root, a leaf always has at least 32 keys, and a branch has more keys under it than its log can
// cancel.
import ./logs { cancel_pairs, copy_between, cut_between, has_gained, is_ascending, is_odd }

// How many toggles a branch or the root takes before it's settled.
const batch_size = 128

// A node is split when it has more than this, and is joined to a neighbor under a quarter of it.
const most_keys = 256
const most_children = 32

// A log grows by this many keys at a time, since doubling would waste memory.
const log_step = 32

pub type Index { root: Node }
  claim @root.first == Int.min_value() and @root.last == Int.max_value()

// The part of the index for the keys from `first` to `last`, inclusive.
type Node {
  first: Int,
  last: Int,
  log: List<Int> = [],
  // The log starts with this many keys in ascending order, and the rest are as they came.
  sorted: Size = 0,
  // These divide the node's range between them. A leaf has none.
  children: List<Node> = [],
  // All leaves are equally deep, so neighbors can be joined.
  level: ProofOnly<Height> = proof_only(Height { levels: 0 }),
}
  claim @first <= @last and every key in @log { @first <= key <= @last }
  claim @sorted <= @log.size and is_ascending(@log[..@sorted])
  claim are_in_line(@children, @first, @last)
  claim @level.levels >= 0 and (@level.levels == 0) == @children.is_empty()
  claim every child in @children { child.level.levels == @level.levels - 1 }

pub fn Index.new() -> Index {
  claim every key: Int { not result.has(key) }

  Index { root: Node { first: Int.min_value(), last: Int.max_value() } }
}

// Adds a key that's absent, or removes one that's present.
pub inline fn Index.toggle(edit self, key: Int) {
  claim every other: Int { @has(other) == ((old self).has(other) != (other == key)) }

  @root.log.push(key)
  if @root.log.size - @root.sorted >= batch_size { @settle() }
}

simd fn Index.settle(edit self) {
  claim every key: Int { @has(key) == (old self).has(key) }

  @root.settle()
  @fit_height()
}

// Looks at a short stretch of the range from `first` to `last` that includes `near`. It returns
// that stretch's ends, and puts its keys in `keys`, in ascending order. There may be none.
internal fn Index.read(self, first: Int, last: Int, near: Int, edit keys: List<Int>) -> (Int, Int) {
  proved require first <= near <= last
  claim first <= result.0 <= near <= result.1 <= last and is_ascending(keys)
  claim every key: Int { keys.has(key) == (result.0 <= key <= result.1 and @has(key)) }

  keys.clear()
  stretch = @root.gather(first, last, near, edit keys)
  cancel_pairs(edit keys)
  stretch
}

// Removes the keys from `first` to `last`, inclusive. It returns them in any order, with repeats,
// and along with some that were removed earlier.
pub fn Index.remove_between(edit self, first: Int, last: Int) -> List<Int> {
  claim every key: Int {
    @has(key) == ((old self).has(key) and not (first <= key <= last))
  }

  claim every key in result { first <= key <= last }
  claim every key in first..=last { not (old self).has(key) or result.has(key) }

  var removed = List<Int>()
  @root.cut(first, last, edit removed)
  @fit_height()
  removed
}

// Drops every trace of the keys that were removed, and releases spare memory.
pub fn Index.compact(edit self) {
  claim every key: Int { @has(key) == (old self).has(key) }

  @root.compact()
  @fit_height()
}

// Drops the levels that have only one node, or adds one above a root that's too large.
fn Index.fit_height(edit self) {
  claim every key: Int { @has(key) == (old self).has(key) }

  while @root.children.size == 1 {
    invariant every key: Int { @has(key) == (old self).has(key) }
    decreases @root.height()

    var Node { log, children, .. } = replace(edit self, Index.new()).root
    var child = children.remove(0)
    child.log.append(log)
    child.settle()
    @root = child
  }

  if @root.is_large() {
    var low = replace(edit self, Index.new()).root
    high = low.split()
    spec level = Height { levels: low.height() + 1 }
    @root = Node {
      first: low.first,
      last: high.last,
      children: [low, high],
      level: proof_only(level),
    }
  }
}

fn Node.is_leaf(self) -> Bool { @children.is_empty() }

fn Node.is_large(self) -> Bool {
  if @is_leaf() { @sorted > most_keys } else { @children.size > most_children }
}

fn Node.is_small(self) -> Bool {
  if @is_leaf() { @sorted < most_keys / 4 } else { @children.size < most_children / 4 }
}

// Whether it's time to settle the log. A leaf's toggles never get to cancel half of its keys.
fn Node.is_full(self) -> Bool {
  @log.size >= if @is_leaf() { @sorted + @sorted / 2 } else { batch_size }
}

inline fn Node.child_for(self, key: Int) -> Int {
  claim 0 <= result <= @children.size
  claim every at, child in @children { (at < result) == (child.last < key) }

  @children.partition_point(child => child.last < key)
}

// Appends what the logs have for the part of a range that's in the leaf for `near`, and returns the
// ends of that part.
simd fn Node.gather(self, first: Int, last: Int, near: Int, edit keys: List<Int>) -> (Int, Int) {
  proved require max(first, @first) <= near <= min(last, @last) and keys.is_empty()
  decreases @height()
  claim max(first, @first) <= result.0 <= near <= result.1 <= min(last, @last)
  claim every key: Int {
    is_odd(keys, key) == (result.0 <= key <= result.1 and @has(key))
  }

  (low, high) = if @is_leaf() {
    (max(first, @first), min(last, @last))
  } else {
    @children[@child_for(near)].gather(first, last, near, edit keys)
  }

  _ = copy_between(@log, low, high, edit keys)
  (low, high)
}

// Leaves a leaf's log with just its keys, or passes a branch's down to its children.
simd fn Node.settle(edit self) {
  decreases (@height(), 1)
  claim terminates
  claim @has_shape_of(old self) and @has_keys_of(old self)

  cancel_pairs(edit @log)
  @sorted = @log.size
  if @is_leaf() { return @log.shrink_to_fit() }

  for child in @children { child.log.prefetch(child.log.size) }
  var start = 0
  spec before = @children
  for at, edit child in @children {
    invariant every n, key in @log { (n < start) == (at > 0 and key <= before[at - 1].last) }
    invariant every n in 0..at {
      @children[n].has_shape_of(before[n]) and @children[n].has_taken(@log, before[n])
    }

    var end = start
    while end < @log.size and @log[end] <= child.last { end += 1 }
    proof logs.slices_a_range(@log, start, end, child.first, child.last)
    if end == start { continue }
    child.log.reserve_exact((child.log.size + end - start).round_up(log_step) - child.log.size)
    child.log.extend(@log[start..end])
    prove child.has_taken(@log, before[at])
    if child.is_full() { child.settle() }
    start = end
  }

  @log.clear()
  @sorted = 0
  prove every key: Int { @has(key) == (old self).has(key) } by {
    has_one_for(before, @first, @last, key)
  }

  @rebalance()
}

// Joins each child that's too small to a neighbor, and then splits those that are too large.
fn Node.rebalance(edit self) {
  decreases (@height(), 0)
  claim @has_shape_of(old self) and @has_keys_of(old self)

  var at = 0
  while at < @children.size and @children.size > 1 {
    invariant at >= 0 and @has_shape_of(old self) and @has_keys_of(old self)
    decreases 2 * @children.size - at

    if @children[at].is_small() {
      at = min(at, @children.size - 2)
      high = @children.remove(at + 1)
      @children[at].join(high)
      @children[at].settle()
    } else {
      at += 1
    }
  }

  for child in reverse 0..@children.size {
    if @children[child].is_large() {
      high = @children[child].split()
      @children.insert(child + 1, high)
    }
  }
}

// Takes over the node that comes next.
fn Node.join(edit self, take high: Node) {
  proved require @last + 1 == high.first and @height() == high.height()
  claim @first == old @first and @last == high.last and @height() == high.height()
  claim every key: Int { @has(key) == ((old self).has(key) or high.has(key)) }

  Node { last, log, children, .. } = take high
  @last = last
  @log.append(log)
  @children.append(children)
}

// Gives up the upper half, as a new node.
fn Node.split(edit self) -> Node {
  proved require @is_large()
  claim @first == old @first and @last + 1 == result.first and result.last == old @last
  claim @height() == (old self).height() and result.height() == @height()
  claim every key: Int { (old self).has(key) == (@has(key) or result.has(key)) }

  half = @children.size / 2
  first = if @is_leaf() { @log[@sorted / 2] } else { @children[half].first }
  cancel_pairs(edit @log)
  log = @log.split_off(@log.partition_point(key => key < first))
  high = Node {
    first,
    last: @last,
    sorted: log.size,
    log,
    children: @children.split_off(half),
    level: @level,
  }

  (@last, @sorted) = (first - 1, @log.size)
  @log.shrink_to_fit()
  @children.shrink_to_fit()
  high
}

// Moves what the logs have from `first` to `last` to `removed`.
simd fn Node.cut(edit self, first: Int, last: Int, edit removed: List<Int>) {
  decreases @height()
  claim terminates
  claim @has_shape_of(old self) and @lacks(first, last, old self)
  claim has_gained(removed, old removed, first, last)
  claim every key in first..=last { not (old self).has(key) or removed.has(key) }

  size_before = removed.size
  spec before = @children
  for at in @child_for(first)..@children.size {
    invariant every n in at..before.size { identical(@children[n], before[n]) }
    invariant every n in 0..at {
      @children[n].has_shape_of(before[n]) and @children[n].lacks(first, last, before[n])
    }

    invariant every n in 0..at {
      every key in first..=last { not before[n].has(key) or removed.has(key) }
    }

    edit child = @children[at]
    if child.first > last { break }
    child.cut(first, last, edit removed)
    if child.is_full() { child.settle() }
  }

  prove every n, child in @children {
    child.has_shape_of(before[n]) and child.lacks(first, last, before[n])
  }

  has_shrunk = removed.size > size_before
  cut_between(edit @log, edit @sorted, first, last, edit removed)
  prove @lacks(first, last, old self)
  if has_shrunk { @rebalance() }
}

fn Node.compact(edit self) {
  decreases @height()
  claim terminates
  claim @has_shape_of(old self) and @has_keys_of(old self)

  @settle()
  for edit child in @children { child.compact() }
  @rebalance()
  @log.shrink_to_fit()
  @children.shrink_to_fit()
}

// The claims are written in terms of these, which are never compiled.

pub spec fn Index.has(self, key: Int) -> Bool { @root.has(key) }

spec fn Node.has(self, key: Int) -> Bool {
  claim if result { @first <= key <= @last }

  is_odd(@log, key) != @children.any(child => child.has(key))
}

// A leaf's is 0. It's a spec type so that the number has no limit.
spec data Height { levels: Int }

spec fn Node.height(self) -> Int { @level.levels }

// If there are any nodes, they divide the range between them, in order.
spec fn are_in_line(nodes: [Node], first: Int, last: Int) -> Bool {
  (nodes.is_empty() or (nodes[0].first == first and nodes[nodes.size - 1].last == last))
    and (every at in 1..nodes.size { nodes[at - 1].last + 1 == nodes[at].first })
    and every j in 0..nodes.size {
      every i in 0..j { nodes[i].last < nodes[j].first }
    }
}

spec fn Node.has_shape_of(self, before: Node) -> Bool {
  @first == before.first and @last == before.last and @height() == before.height()
}

spec fn Node.has_keys_of(self, before: Node) -> Bool {
  every key: Int { @has(key) == before.has(key) }
}

spec fn Node.has_taken(self, log: [Int], before: Node) -> Bool {
  every key: Int {
    @has(key) == (before.has(key) != (@first <= key <= @last and is_odd(log, key)))
  }
}

spec fn Node.lacks(self, first: Int, last: Int, before: Node) -> Bool {
  every key: Int {
    @has(key) == (before.has(key) and not (first <= key <= last))
  }
}

proof fn has_one_for(nodes: [Node], first: Int, last: Int, key: Int) {
  require are_in_line(nodes, first, last), not nodes.is_empty()
  claim if first <= key <= last {
    any node in nodes { node.first <= key <= node.last }
  }
}
