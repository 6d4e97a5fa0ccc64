// The strays' keys in ascending order, so that a range needn't search the hash table.
//
// It's a B-tree whose nodes each have a log of keys. Adding a key and removing it are the same
// step, a toggle, which appends the key to the root's log. So a key is in the index if it's in the
// logs an odd number of times. A branch passes a full log down to its children, and a leaf sorts
// its log and drops the pairs. Working in batches spares each toggle a search and a cache miss.
//
// A reader can't tidy up, so it's the writers that keep removed keys from piling up. Below the
// root, a leaf always has at least 32 keys, and a branch has more keys under it than its log can
// cancel.
import ./logs { cancel_pairs, copy_between, is_odd }

// How many toggles a branch or the root takes before it's settled.
const batch_size = 128

// A node is split when it has more than this, and is joined to a neighbor under a quarter of it.
const most_keys = 256
const most_children = 32

pub type Index { root: Node }

// The part of the index for the keys from `first` to `last`, inclusive.
type Node {
  first: Int,
  last: Int,
  log: List<Int> = [],
  // The log starts with this many keys in ascending order, and the rest are as they came.
  sorted: Size = 0,
  // These divide the node's range between them. A leaf has none.
  children: List<Node> = [],
}

pub fn Index.new() -> Index {
  Index { root: Node { first: Int.min_value(), last: Int.max_value() } }
}

// Adds a key that's absent, or removes one that's present.
pub inline fn Index.toggle(edit self, key: Int) {
  @root.log.push(key)
  if @root.log.size - @root.sorted >= batch_size { @settle() }
}

simd fn Index.settle(edit self) {
  @root.settle()
  @fit_height()
}

// Puts the next few keys from `first` to `last` in `keys`, in ascending order. It returns how far
// it has looked, and there may be no keys up to there.
pub fn Index.read(self, first: Int, last: Int, edit keys: List<Int>) -> Int {
  keys.clear()
  end = @root.gather(first, last, edit keys)
  cancel_pairs(edit keys)
  end
}

// Removes the keys from `first` to `last`, inclusive. It returns them in any order, with repeats,
// and along with some that were removed earlier.
pub fn Index.remove_between(edit self, first: Int, last: Int) -> List<Int> {
  var removed = List<Int>()
  @root.cut(first, last, edit removed)
  @fit_height()
  removed
}

// Drops every trace of the keys that were removed, and releases spare memory.
pub fn Index.compact(edit self) {
  @root.compact()
  @fit_height()
}

// Drops the levels that have only one node, or adds one above a root that's too large.
fn Index.fit_height(edit self) {
  while @root.children.size == 1 {
    var Node { log, children, .. } = replace(edit self, Index.new()).root
    var child = children.remove(0)
    child.log.append(log)
    child.settle()
    @root = child
  }

  if @root.is_large() {
    var low = replace(edit self, Index.new()).root
    high = low.split()
    @root.children = [low, high]
  }
}

fn Node.is_leaf(self) -> Bool { @children.is_empty() }

fn Node.is_large(self) -> Bool {
  if @is_leaf() { @sorted > most_keys } else { @children.size > most_children }
}

fn Node.is_small(self) -> Bool {
  if @is_leaf() { @sorted < most_keys / 4 } else { @children.size < most_children / 4 }
}

// How many more toggles the log takes before it's settled. A leaf's can't cancel half of its keys.
fn Node.room(self) -> Int {
  (if @is_leaf() { @sorted + @sorted / 2 } else { batch_size }) - @log.size
}

inline fn Node.child_for(self, key: Int) -> Int {
  @children.partition_point(child => child.last < key)
}

// Appends what the logs have from `first` to `last`, or to the end of the leaf for `first` if
// that's sooner. Returns where it stopped.
simd fn Node.gather(self, first: Int, last: Int, edit keys: List<Int>) -> Int {
  end = if @is_leaf() {
    min(last, @last)
  } else {
    @children[@child_for(first)].gather(first, last, edit keys)
  }

  _ = copy_between(@log, first, end, edit keys)
  end
}

// Leaves a leaf's log with just its keys, or passes a branch's down to its children.
simd fn Node.settle(edit self) {
  cancel_pairs(edit @log)
  if @is_leaf() {
    @log.shrink_to_fit()
    @sorted = @log.size
    return
  }

  for child in @children { child.log.prefetch(child.log.size) }
  var start = 0
  for edit child in @children {
    var end = start
    while end < @log.size and @log[end] <= child.last { end += 1 }
    if end == start { continue }
    child.log.reserve_exact(max(child.room(), end - start))
    child.log.extend(@log[start..end])
    if child.room() <= 0 { child.settle() }
    start = end
  }

  @log.clear()
  @sorted = 0
  @rebalance()
}

// Joins each child that's too small to a neighbor, and then splits those that are too large.
fn Node.rebalance(edit self) {
  var at = 0
  while at < @children.size and @children.size > 1 {
    if @children[at].is_small() {
      at = min(at, @children.size - 2)
      high = @children.remove(at + 1)
      @children[at].join(high)
      @children[at].settle()
    } else {
      at += 1
    }
  }

  for child in reverse 0..@children.size {
    if @children[child].is_large() {
      high = @children[child].split()
      @children.insert(child + 1, high)
    }
  }
}

// Takes over the node that comes next.
fn Node.join(edit self, take high: Node) {
  Node { last, log, children, .. } = take high
  @last = last
  @log.append(log)
  @children.append(children)
}

// Gives up the upper half, as a new node.
fn Node.split(edit self) -> Node {
  half = @children.size / 2
  first = if @is_leaf() { @log[@sorted / 2] } else { @children[half].first }
  cancel_pairs(edit @log)
  log = @log.split_off(@log.partition_point(key => key < first))
  high = Node { first, last: @last, sorted: log.size, log, children: @children.split_off(half) }
  (@last, @sorted) = (first - 1, @log.size)
  @log.shrink_to_fit()
  @children.shrink_to_fit()
  high
}

// Moves what the logs have from `first` to `last` to `removed`.
simd fn Node.cut(edit self, first: Int, last: Int, edit removed: List<Int>) {
  size_before = removed.size
  for at in @child_for(first)..@children.size {
    edit child = @children[at]
    if child.first > last { break }
    child.cut(first, last, edit removed)
    if child.room() <= 0 { child.settle() }
  }

  if removed.size > size_before { @rebalance() }
  count = copy_between(@log, first, last, edit removed)
  if count == @log.size {
    (@log, @sorted) = ([], 0)
  } else if count > 0 {
    @sorted -= @log[..@sorted].count(key => first <= key <= last)
    @log.retain(key => key < first or key > last)
  }
}

fn Node.compact(edit self) {
  @settle()
  for edit child in @children { child.compact() }
  @rebalance()
  @log.shrink_to_fit()
  @children.shrink_to_fit()
}

// The claims are written in terms of these, which are never compiled.

pub spec fn Index.has(self, key: Int) -> Bool { @root.has(key) }

spec fn Node.has(self, key: Int) -> Bool {
  is_odd(@log, key) != @children.any(child => child.has(key))
}
