// The map itself, which halfmap.stet gives to users.
//
// In this folder, `simd` also marks the rare paths of inlined functions. Ordinary code doesn't
// inline such a function, so a caller's loop keeps its registers for the common case.
//
// A function that has a `proved require` is `internal` and not `pub`, or else every importer's
// release would have to prove it again. That's why the map is in this folder too.
import ./blocks { Span, no_blocks }
import ./census { Census }
import ./chooser { Choice, Chooser }
import ./counting { is_int }
import ./direct { Direct }
import ./direction { Direction, ascending, descending }
import ./keys { Keys }
import ./moves
import ./ranges
import ./strays { Strays }
import ./tallies { keys_in }
import ./walk { Iter }

// A map from any Int to a V. A key is in the array if it's in the direct range, and otherwise in
// the hash table.
pub type HalfMap<V: Owned + Copy> {
  direct: Direct<V>,
  strays: Strays<V>,
  blank: V,
  chooser: Chooser = Chooser.new(),
  // The number of keys.
  pub readonly size: Size = 0,
}
  claim moves.are_paired(@direct, @strays)
  // The size is the number of keys that a lookup finds.
  claim @size == @count(Int.min_value(), Int.max_value())
  // A range is made direct only if more than half of it is occupied.
  claim every pub method except [get, get_or_insert] {
    @direct.span == old @direct.span or @is_over_half()
  }

// A shift was refused, since this key plus the amount doesn't fit in an Int.
pub data KeyOverflow { key: Int, amount: Int }

pub KeyOverflow is Shown {
  fn text(self) -> Text {
    "can't shift the key {@key} by {@amount}: the sum doesn't fit in an Int"
  }
}

// Makes an empty map. Unused places hold copies of `blank`, so choose a value that's cheap to copy,
// such as 0 or "". It's never returned for a missing key, and you can store it like any other
// value.
//
// If an adversary chooses the keys, pass a secret random `seed`, so that they can't work out which
// keys collide. The seed changes no result.
pub fn HalfMap.new(take blank: V, seed: u64 = 0) -> HalfMap<V> {
  claim every key: Int { result.lookup(key) is none }
  claim result.direct_range() is none

  HalfMap { direct: Direct.new(), strays: Strays.new(no_blocks, 0, blank, seed), blank }
}

pub fn HalfMap.is_empty(self) -> Bool { @size == 0 }

pub inline fn HalfMap.has(self, key: Int) -> Bool {
  claim result == (@lookup(key) is not none)

  @get(key) is not none
}

// Returns the value itself and not a copy, so `if edit map.get(key) is some(value)` can change it.
pub inline fn HalfMap.get(self, key: Int) -> edit V? {
  if @direct.offset_of(key) is some(offset) {
    if @direct.is_present(offset) { @direct.value_at(offset) } else { none }
  } else {
    @strays.get(key)
  }
}

// Sets a key's value. Returns the value that it replaces, or none if the key is new.
pub inline fn HalfMap.put(edit self, key: Int, take value: V) -> ignorable V? {
  claim identical(result, (old self).lookup(key)) and @is_update_of(old self, key, value)
  claim @size == old @size + Int(result is none)

  // This is inlined in callers' loops, so it only has the common cases.
  proof @keys().adds_up()
  if @direct.offset_of(key) is some(offset) {
    @direct.prefetch(offset)
    if @direct.is_present(offset) { return replace(edit @direct.value_at(offset), value) }
    @direct.add_at(offset, value)
    @size += 1
    proof @keys().differs_at((old self).keys(), key)
    return none
  } else if not @chooser.is_count_due(@strays.size()) and not @direct.covers(key) {
    if @strays.table.vacancy_for(key) is some(vacancy) {
      @strays.add_at(vacancy, key, value)
      @chooser.record_arrival(key)
      @size += 1
      proof @keys().differs_at((old self).keys(), key)
      return none
    }
  }

  @put_slowly(key, value)
}

// Does the work of `put` for any key that isn't present in the array.
simd fn HalfMap.put_slowly(edit self, key: Int, take value: V) -> V? {
  proved require not @direct.has(key)
  claim identical(result, (old self).lookup(key)) and @is_update_of(old self, key, value)
  claim @size == old @size + Int(result is none)
  claim @direct.span == old @direct.span or @is_over_half()

  if edit @strays.get(key) is some(stored) { return replace(edit stored, value) }
  if not @direct.covers(key) and @chooser.is_count_due(@strays.size()) { @count_keys() }

  proof @keys().adds_up()
  spec before = @keys()
  moves.store(edit @direct, edit @strays, key, value, @blank)
  if not @direct.covers(key) { @chooser.record_arrival(key) }
  @size += 1
  proof @keys().differs_at(before, key)
  proof @keys().only_adds(before, @direct.span)
  none
}

// Returns a key's value to read or change, after storing `value` if the key is new.
pub fn HalfMap.get_or_insert(edit self, key: Int, take value: V) -> edit V {
  if not @has(key) { @put(key, value) }
  @get(key) else panic("a key that was just added is present")
}

// Removes a key and returns its value, or returns none if it wasn't there.
pub inline fn HalfMap.remove(edit self, key: Int) -> ignorable V? {
  claim identical(result, (old self).lookup(key)) and @is_update_of(old self, key, none)
  claim @size == old @size - Int(result is not none)

  removed = if @direct.offset_of(key) is some(offset) {
    @direct.remove(offset, @blank)
  } else {
    @strays.remove(key, @blank)
  }

  proof @keys().differs_at((old self).keys(), key)
  if removed is not none { @size -= 1 }
  removed
}

// Removes the keys from `first` to `last`, inclusive, and returns how many there were. There are
// none if `first > last`.
pub fn HalfMap.remove_between(edit self, first: Int, last: Int) -> ignorable Size {
  claim every key: Int {
    identical(@lookup(key), if first <= key <= last { none } else { (old self).lookup(key) })
  }

  claim result == (old self).count(first, last) and @size == old @size - result

  (low, high) = @strays.trim(first, last) else return 0
  var removed = @direct.remove_between(low, high, @blank)
  if not (@direct.covers(low) and @direct.covers(high)) {
    removed += @strays.remove_between(low, high, @blank)
  }

  proof @keys().loses_a_range((old self).keys(), first, last)
  proof @keys().adds_up_losses((old self).keys(), low, high)
  @strays.mark_empty(first, last)
  @size -= removed
  removed
}

// Returns every key and its value, in ascending order, as in `for (key, value) in map.iter()`.
pub fn HalfMap.iter(self) -> Iter<V> {
  claim not result.is_descending()
  claim every key: Int { identical(result.lookup(key), @lookup(key)) }

  @between(Int.min_value(), Int.max_value())
}

// Like `iter`, for the keys from `first` to `last`, inclusive. There are none if `first > last`.
pub fn HalfMap.between(self, first: Int, last: Int) -> Iter<V> {
  claim not result.is_descending() and @is_range(result, first, last)

  @read(first, last, ascending)
}

// Like `iter`, in descending order.
pub fn HalfMap.descending(self) -> Iter<V> {
  claim result.is_descending()
  claim every key: Int { identical(result.lookup(key), @lookup(key)) }

  @descending_between(Int.min_value(), Int.max_value())
}

// Like `between`, in descending order. The lower end still comes first, so it starts at `last`, and
// there are no keys if `first > last`.
pub fn HalfMap.descending_between(self, first: Int, last: Int) -> Iter<V> {
  claim result.is_descending() and @is_range(result, first, last)

  @read(first, last, descending)
}

inline fn HalfMap.read(self, first: Int, last: Int, direction: Direction) -> Iter<V> {
  claim result.is_descending() == (direction == descending) and @is_range(result, first, last)

  (low, high) = @strays.trim(first, last) else (1, 0)
  walk.between(@direct, @strays, low, high, direction)
}

// Returns the lowest key and its value, or none if the map is empty. Like an iterator, this and the
// next five calls lend the value, and don't copy it.
pub fn HalfMap.lowest(self) -> (Int, read V)? {
  claim @is_lowest_between(result, Int.min_value(), Int.max_value())

  @at_or_above(Int.min_value())
}

// Returns the highest key and its value, or none if the map is empty.
pub fn HalfMap.highest(self) -> (Int, read V)? {
  claim @is_highest_between(result, Int.min_value(), Int.max_value())

  @at_or_below(Int.max_value())
}

// Returns the entry with the highest key that's at most `number`, if there is one.
pub fn HalfMap.at_or_below(self, number: Int) -> (Int, read V)? {
  claim @is_highest_between(result, Int.min_value(), number)

  var entries = @descending_between(Int.min_value(), number)
  entries.next()
}

// Returns the entry with the highest key that's less than `number`, if there is one.
pub fn HalfMap.below(self, number: Int) -> (Int, read V)? {
  claim @is_highest_between(result, Int.min_value(), number - 1)

  @at_or_below(try number.checked_sub(1))
}

// Returns the entry with the lowest key that's at least `number`, if there is one.
pub fn HalfMap.at_or_above(self, number: Int) -> (Int, read V)? {
  claim @is_lowest_between(result, number, Int.max_value())

  var entries = @between(number, Int.max_value())
  entries.next()
}

// Returns the entry with the lowest key that's greater than `number`, if there is one.
pub fn HalfMap.above(self, number: Int) -> (Int, read V)? {
  claim @is_lowest_between(result, number + 1, Int.max_value())

  @at_or_above(try number.checked_add(1))
}

// Removes the lowest key and returns it with its value, or returns none if the map is empty.
pub fn HalfMap.take_lowest(edit self) -> ignorable (Int, V)? {
  claim (old self).is_lowest_between(result, Int.min_value(), Int.max_value())
  claim @lacks_just(result, old self) and @direct_range() == (old self).direct_range()

  @take_end((try @lowest()).0)
}

// Removes the highest key and returns it with its value, or returns none if the map is empty.
pub fn HalfMap.take_highest(edit self) -> ignorable (Int, V)? {
  claim (old self).is_highest_between(result, Int.min_value(), Int.max_value())
  claim @lacks_just(result, old self) and @direct_range() == (old self).direct_range()

  @take_end((try @highest()).0)
}

fn HalfMap.take_end(edit self, key: Int) -> (Int, V) {
  proved require @lookup(key) is not none
  claim result.0 == key and identical(some(result.1), (old self).lookup(key))
  claim @lacks_just(result, old self) and @direct.span == old @direct.span

  value = @remove(key) else panic("a key that was just found is present")

  // Later calls are likely to read at this end again.
  if not @direct.covers(key) { @strays.forget(key) }
  (key, value)
}

// Adds `amount` to every key. If that would take a key past either end of Int, it fails and changes
// nothing.
//
// It takes time in proportion to the map's size. A run of keys that was in the array stays there,
// apart from its ragged ends. If the half rule won't let them all, the stretch of them with the
// most keys stays. An empty map is left like a new one, unless the amount is zero.
pub fn HalfMap.shift(edit self, amount: Int) fails KeyOverflow {
  claim succeeds == (old self).can_shift(amount) and @size == old @size
  claim if succeeds { @is_shift_of(old self, amount) } else { identical(self, old self) }

  if amount == 0 { return }
  (key, _) = (if amount < 0 { @lowest() } else { @highest() }) else return @clear()
  if key.checked_add(amount) is none { fail KeyOverflow { key, amount } }

  // The keys that look set to stay in the array are moved straight to a new one.
  before = census.tally_blocks(@direct, @strays.table)
  runs = ranges.runs_in(before, @direct.span)
  proof @keys().adds_up()
  window = ranges.fullest(before, runs).shifted(amount)
  moves.shift(edit @direct, edit @strays, amount, window, @blank)
  proof @keys().keeps_size_if_shifted((old self).keys(), amount)

  // The keys now fall into different blocks, so they're counted again.
  counted = Census.of(@direct, @strays.table)
  @move_keys(counted, @chooser.choose_after_shift(counted, runs.shifted(amount)))
  @allow_strays(0)
}

// Removes every key, and releases the memory that they took.
pub fn HalfMap.clear(edit self) {
  claim every key: Int { @lookup(key) is none }

  self = HalfMap.new(@blank, @strays.table.seed)
}

// Chooses the direct range again, and releases the room that was kept for more keys. The map never
// does this on a removal, so call it after removing many keys, or when you've finished adding them.
pub fn HalfMap.compact(edit self) {
  claim @has_same_entries(old self) and @size == old @size
  claim @direct.span == @chooser.densest and @is_over_half() and @is_densest(@direct.span)

  counted = Census.of(@direct, @strays.table)
  proof census.finds_the_densest(counted.tallies, @keys(), counted.densest.span)
  @move_keys(counted, @chooser.choose_densest(counted))
  @allow_strays(0)
  spec before = @keys()
  @direct.shrink_to_fit()
  @strays.compact_index()
  proof @keys().keeps_counts(before)
}

// Returns the first and last keys that the array has places for, or none if there's no array.
pub fn HalfMap.direct_range(self) -> (Int, Int)? {
  claim (result is none) == (@direct.span.first == @direct.span.end)

  // Every key in that range is in the array, and every other key is in the hash table.
  claim every key: Int {
    if result is some((first, last)) and first <= key <= last {
      @direct.span.has_key(key) and not @strays.has(key)
    } else {
      not @direct.span.has_key(key) and not @direct.has(key)
    }
  }

  @direct.span.keys()
}

// Counts the keys before a put, and makes room if that's called for.
simd fn HalfMap.count_keys(edit self) {
  claim @has_same_entries(old self) and @size == old @size and @chooser.has_patience()
  claim @direct.span == old @direct.span or @is_over_half()

  counted = Census.of(@direct, @strays.table)
  if @chooser.should_choose(counted, @direct.span, @strays.size()) { @make_room(counted) }
  @allow_strays(chooser.spare_slots(@size))
}

fn HalfMap.make_room(edit self, counted: Census) {
  spec dense = counted.densest.span
  proved require census.is_census(counted.tallies, @keys())
  claim @has_same_entries(old self) and @size == old @size
  claim @is_over_half() and @chooser.densest == dense and @is_densest(dense)
  claim dense.first == dense.end
    or (@direct.span.first <= dense.first and dense.end <= @direct.span.end)

  proof census.finds_the_densest(counted.tallies, @keys(), dense)
  @move_keys(counted, @chooser.choose_with_room(counted, @direct.span))
}

// Makes the chosen span direct.
fn HalfMap.move_keys(edit self, counted: Census, choice: Choice) {
  proved require census.is_census(counted.tallies, @keys()) and @chooser.has_chosen(choice, counted)
  claim @has_same_entries(old self) and @size == old @size
  claim @direct.span == choice.span and @chooser.densest == old @chooser.densest
  claim every other: Span { @keys().in_span(other) == (old self).keys().in_span(other) }
  claim @is_over_half()

  span = choice.span
  proof census.never_overcounts(counted.tallies, @keys(), span)
  if span == @direct.span { return }
  left = @size - keys_in(counted.tallies, span)
  moves.make_direct(edit @direct, edit @strays, span, left, choice.order, @blank)
  proof @keys().keeps_counts((old self).keys())
}

// Fits the hash table and its limits to the keys that the map has now, and at least `spare` more.
fn HalfMap.allow_strays(edit self, spare: Size) {
  claim @has_same_entries(old self) and @size == old @size and @chooser.has_patience()
  claim @direct.span == old @direct.span and @chooser.densest == old @chooser.densest
  claim every other: Span { @keys().in_span(other) == (old self).keys().in_span(other) }

  @strays.shrink_table(@blank)
  @chooser.schedule_count(@size, @strays.size(), @direct.span, spare)
  proof @keys().keeps_counts((old self).keys())
}

// The claims above are written in terms of these, which are never compiled.

// The value that `get` returns for a key, as proved.stet shows.
pub spec fn HalfMap.lookup(self, key: Int) -> V? { moves.lookup(@direct, @strays, key) }

spec fn HalfMap.keys(self) -> Keys { Keys.of(@direct, @strays.table) }

// The number of keys from `first` to `last`, inclusive.
pub spec fn HalfMap.count(self, first: Int, last: Int) -> Int { @keys().count(first, last + 1) }

pub spec fn HalfMap.has_same_entries(self, before: HalfMap<V>) -> Bool {
  every key: Int { identical(@lookup(key), before.lookup(key)) }
}

// One key now has this value, or none, and every other key is as it was.
pub spec fn HalfMap.is_update_of(self, before: HalfMap<V>, key: Int, value: V?) -> Bool {
  every other: Int {
    identical(@lookup(other), if other == key { value } else { before.lookup(other) })
  }
}

// This entry has gone, if there is one, and every other key is as it was.
pub spec fn HalfMap.lacks_just(self, entry: (Int, V)?, before: HalfMap<V>) -> Bool {
  (key, _) = entry else return @has_same_entries(before) and @size == before.size
  @is_update_of(before, key, none) and @size == before.size - 1
}

// Every key plus the amount fits in an Int.
pub spec fn HalfMap.can_shift(self, amount: Int) -> Bool {
  every key: Int { @lookup(key) is none or is_int(key + amount) }
}

// Each key has the value that was `amount` below it, or none if there was none.
pub spec fn HalfMap.is_shift_of(self, before: HalfMap<V>, amount: Int) -> Bool {
  every key: Int {
    identical(@lookup(key), if is_int(key - amount) { before.lookup(key - amount) } else { none })
  }
}

// The iterator has yet to give just the entries from `first` to `last`, inclusive.
pub spec fn HalfMap.is_range(self, entries: Iter<V>, first: Int, last: Int) -> Bool {
  every key: Int {
    identical(entries.lookup(key), if first <= key <= last { @lookup(key) } else { none })
  }
}

// It's the entry with the lowest key from `first` to `last`, inclusive, or none if there's no key.
pub spec fn HalfMap.is_lowest_between(self, entry: (Int, V)?, first: Int, last: Int) -> Bool {
  (key, value) = entry else return @has_none_between(first, last)
  first <= key <= last
    and identical(@lookup(key), some(value))
    and @has_none_between(first, key - 1)
}

// It's the entry with the highest key from `first` to `last`, inclusive, or none if there's no key.
pub spec fn HalfMap.is_highest_between(self, entry: (Int, V)?, first: Int, last: Int) -> Bool {
  (key, value) = entry else return @has_none_between(first, last)
  first <= key <= last and identical(@lookup(key), some(value)) and @has_none_between(key + 1, last)
}

pub spec fn HalfMap.has_none_between(self, first: Int, last: Int) -> Bool {
  every key in first..=last { @lookup(key) is none }
}

// There's no direct range, or more than half of its keys are present.
pub spec fn HalfMap.is_over_half(self) -> Bool {
  span = @direct.span
  ranges.is_empty_or_over_half(span, @count(64 * span.first, 64 * span.end - 1))
}

// In no other span do the keys that are present outnumber the absent ones by more.
spec fn HalfMap.is_densest(self, span: Span) -> Bool {
  every other: Span {
    ranges.margin(other, @keys().in_span(other)) <= ranges.margin(span, @keys().in_span(span))
  }
}
