// Which keys a map has, and lemmas for counting them. None of this is compiled.
//
// It leaves out the values, so nothing that a caller writes to one can change a count.
import ./blocks { Span }
import ./counting { count_in, end_of_keys, is_int }
import ./direct { Bitmap, Direct }
import ./hash_table { HashTable }
import ./slot_layout { Layout }

pub spec data Keys { bitmap: Bitmap, table: Layout }

pub spec fn Keys.of<V: Owned + Copy>(direct: Direct<V>, strays: HashTable<V>) -> Keys {
  Keys { bitmap: direct.bitmap(), table: strays.layout() }
}

pub spec fn Keys.has(self, key: Int) -> Bool { @bitmap.has(key) or @table.has(key) }

// The number of keys from `first` up to, but not including, `end`.
pub spec fn Keys.count(self, first: Int, end: Int) -> Int { count_in(first, end, key => @has(key)) }

pub spec fn Keys.in_block(self, block: Int) -> Int { @count(64 * block, 64 * block + 64) }

pub spec fn Keys.in_span(self, span: Span) -> Int { @count(64 * span.first, 64 * span.end) }

pub spec fn Keys.size(self) -> Int { @count(Int.min_value(), end_of_keys()) }

// The array only has keys of its span, and the hash table has none of those.
pub spec fn Keys.are_apart(self) -> Bool {
  @table.is_sound()
    and @bitmap.is_valid()
    and every key: Int { not (@table.has(key) and @bitmap.span.has_key(key)) }
}

pub proof fn Keys.counts_each_part(self, first: Int, end: Int) {
  require @are_apart(), Int.min_value() <= first, end <= end_of_keys()
  claim @count(first, end) == @bitmap.count(first, end) + @table.count(first, end)

  counting.adds(first, end, key => @has(key), key => @bitmap.has(key), key => @table.has(key))
}

pub proof fn Keys.adds_up(self) {
  require @are_apart()
  claim @size() == @bitmap.count(Int.min_value(), end_of_keys()) + @table.occupied()
  claim @size() <= 64 * @bitmap.words.size + @table.tags.size

  @counts_each_part(Int.min_value(), end_of_keys())
  @table.counts_all()
  @bitmap.has_few_keys(Int.min_value(), end_of_keys())
}

pub proof fn Keys.differs_at(self, before: Keys, at: Int) {
  require is_int(at), every key: Int { key == at or @has(key) == before.has(key) }
  claim @size() - Int(@has(at)) == before.size() - Int(before.has(at)) and @size() >= 0

  counting.differs_at(Int.min_value(), end_of_keys(), at, key => before.has(key), key => @has(key))
}

pub proof fn Keys.only_adds(self, before: Keys, span: Span) {
  require every key: Int {
    if before.has(key) { @has(key) }
  }

  claim before.in_span(span) <= @in_span(span)
}

pub proof fn Keys.keeps_counts(self, before: Keys) {
  require every key: Int { @has(key) == before.has(key) }
  claim @size() == before.size()
  claim every span: Span { @in_span(span) == before.in_span(span) }
  claim every block: blocks.Block { @in_block(block) == before.in_block(block) }
}

pub proof fn Keys.keeps_size_if_shifted(self, before: Keys, amount: Int) {
  spec (low, high) = (Int.min_value() + max(amount, 0), end_of_keys() + min(amount, 0))

  require is_int(amount), every key: Int { not before.has(key) or is_int(key + amount) }
  require every key: Int {
    @has(key) == (is_int(key - amount) and before.has(key - amount))
  }

  claim @size() == before.size()

  counting.narrows(Int.min_value(), low, high, end_of_keys(), key => @has(key))
  counting.narrows(
    Int.min_value(),
    low - amount,
    high - amount,
    end_of_keys(),
    key => before.has(key),
  )
  counting.shifts(low, high, -amount, key => @has(key), key => before.has(key))
}

pub proof fn Keys.loses_a_range(self, before: Keys, first: Int, last: Int) {
  require is_int(first), is_int(last)
  require every key: Int {
    @has(key) == (before.has(key) and not (first <= key <= last))
  }

  claim before.count(first, last + 1) == before.size() - @size()

  counting.removes(
    Int.min_value(),
    first,
    last + 1,
    end_of_keys(),
    key => before.has(key),
    key => @has(key),
  )
}

// The array has lost a range, and the hash table may have lost keys too.
pub proof fn Keys.adds_up_losses(self, before: Keys, first: Int, last: Int) {
  require @are_apart(), before.are_apart(), is_int(first), is_int(last)
  require every key: Int {
    @bitmap.has(key) == (before.bitmap.has(key) and not (first <= key <= last))
  }

  claim before.size() - @size()
    == before.bitmap.count(first, last + 1) + before.table.occupied() - @table.occupied()

  before.adds_up()
  counting.removes(
    Int.min_value(),
    first,
    last + 1,
    end_of_keys(),
    key => before.bitmap.has(key),
    key => @bitmap.has(key),
  )
}
