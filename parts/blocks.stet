// Keys are counted, and made direct, in aligned blocks of 64. A block is one word of the presence
// bitmap, and blocks' numbers are small enough to add and subtract, even for extreme keys.

pub const block_size = 64
pub const lowest_block = -(1 << 57)
pub const end_of_blocks = 1 << 57

pub type Block = Int where lowest_block <= it < end_of_blocks
pub type Boundary = Int where lowest_block <= it <= end_of_blocks

// The blocks from `first` up to, but not including, `end`.
pub data Span { first: Block, end: Boundary } where first <= end

pub const no_blocks = Span { first: 0, end: 0 }

pub fn block_of(key: Int) -> Block { key >> 6 }

pub fn first_key(block: Block) -> Int { block * block_size }

pub fn Span.width(self) -> Int { @end - @first }

pub fn Span.is_empty(self) -> Bool { @first == @end }

// Returns the first and last keys, unless the span is empty.
pub fn Span.keys(self) -> (Int, Int)? {
  if @is_empty() { return none }
  (first_key(@first), first_key(@end - 1) + (block_size - 1))
}

pub fn Span.has(self, block: Int) -> Bool { @first <= block < @end }

pub fn Span.overlaps(self, other: Span) -> Bool { max(@first, other.first) < min(@end, other.end) }

pub fn Span.covers(self, other: Span) -> Bool { @first <= other.first and other.end <= @end }

// Returns the smallest span that has the blocks of both.
pub fn Span.joined(self, other: Span) -> Span {
  if @is_empty() { return other }
  if other.is_empty() { return self }
  Span { first: min(@first, other.first), end: max(@end, other.end) }
}

// Returns the span's blocks from `first` up to, but not including, `end`.
pub fn Span.clipped(self, first: Int, end: Int) -> Span {
  (low, high) = (max(@first, first), min(@end, end))
  if low < high { Span { first: low, end: high } } else { no_blocks }
}

// Returns the blocks that the span's keys land in if `amount` is added to each. It leaves out any
// that would be past an end of Int, where there are no keys.
pub fn Span.shifted(self, amount: Int) -> Span {
  claim result.end - result.first <= @end - @first + 1

  first = max(@first + amount.floor_div(block_size), lowest_block)
  end = min(@end + amount.ceil_div(block_size), end_of_blocks)
  if @is_empty() or first >= end { no_blocks } else { Span { first, end } }
}

// Whether one of the span's blocks has a key. The claims use this, and the code doesn't.
pub spec fn Span.has_key(self, key: Int) -> Bool { 64 * @first <= key < 64 * @end }
