// The order in which a probe visits the hash table's groups. None of this is compiled.
//
// A probe goes round by an odd stride, and the number of groups is a power of two. So it reaches
// every group once before it's back at the first.

pub spec fn is_power_of_two(n: Int) -> Bool {
  opaque

  claim if result { 1 <= n <= 1 << 60 }

  1 <= n <= 1 << 60 and n & (n - 1) == 0
}

pub spec data Probe { groups: Int, first: Int, stride: Int }

pub spec fn Probe.is_valid(self) -> Bool { is_stride(@groups, @stride) and 0 <= @first < @groups }

pub spec fn Probe.after(self, group: Int) -> Int {
  if group + @stride < @groups { group + @stride } else { group + @stride - @groups }
}

// The number of steps that it takes to reach a group.
pub spec fn Probe.steps_to(self, group: Int) -> Int {
  opaque

  claim result >= 0
  claim if @is_valid() and 0 <= group < @groups {
    result < @groups and (result == 0) == (group == @first)
  }

  strides_in(@groups, @stride, minus(@groups, group, @first))
}

// No group is skipped: if another one is still ahead, then it isn't before the next.
pub proof fn Probe.skips_nothing(self, group: Int) {
  require @is_valid(), 0 <= group < @groups
  claim every other in 0..@groups {
    if other != group and @steps_to(other) >= @steps_to(group) {
      @steps_to(other) >= @steps_to(@after(group))
        and @steps_to(@after(group)) == @steps_to(group) + 1
    }
  } by {
    strides_differ(@groups, @stride, minus(@groups, other, @first), minus(@groups, group, @first))
    one_stride_less(@groups, @stride, minus(@groups, @after(group), @first))
  }
}

// The code masks an odd number to get the stride.
pub proof fn masks_a_stride(n: Int, odd: Int) {
  require is_power_of_two(n), Int.min_value() <= odd <= Int.max_value(), odd & 1 == 1
  claim is_stride(n, odd & (n - 1))
}

// The code adds and masks to go round.
pub proof fn masks_a_step(n: Int, group: Int, odd: Int) {
  require is_power_of_two(n), Int.min_value() <= odd <= Int.max_value(), 0 <= group < n
  claim (group +% odd) & (n - 1)
    == if group + (odd & (n - 1)) < n {
      group + (odd & (n - 1))
    } else {
      group + (odd & (n - 1)) - n
    }

  unfold is_power_of_two(n)
}

pub proof fn masks_one_more_bit(n: Int, x: Int) {
  require is_power_of_two(n), Int.min_value() <= x <= Int.max_value()
  claim x & (2 * n - 1) == x & (n - 1) or x & (2 * n - 1) == (x & (n - 1)) + n
}

pub proof fn halves(n: Int) {
  require is_power_of_two(n), n > 1
  claim n % 2 == 0 and is_power_of_two(n / 2)
}

pub proof fn doubles(n: Int) {
  require is_power_of_two(n), n < 1 << 60
  claim is_power_of_two(2 * n)
}

spec fn is_stride(n: Int, stride: Int) -> Bool {
  is_power_of_two(n) and 0 <= stride < n and (n == 1 or stride % 2 == 1)
}

// Subtracts on a circle of `n` places.
spec fn minus(n: Int, a: Int, b: Int) -> Int {
  if a >= b { a - b } else { a - b + n }
}

// The number of strides that add up to a distance. Each pair of them is a stride on a circle of
// half the size.
spec fn strides_in(n: Int, stride: Int, distance: Int) -> Int {
  decreases n
  claim result >= 0
  claim if is_stride(n, stride) and 0 <= distance < n {
    result < n and (result == 0) == (distance == 0)
  }

  if n <= 1 { return 0 }
  proof if is_power_of_two(n) { halves(n) }
  even = if distance % 2 == 0 { distance } else { minus(n, distance, stride) }
  Int(distance % 2 != 0) + 2 * strides_in(n / 2, halved(n, stride), even / 2)
}

spec fn halved(n: Int, stride: Int) -> Int {
  if stride < n / 2 { stride } else { stride - n / 2 }
}

proof fn one_stride_less(n: Int, stride: Int, distance: Int) {
  require is_stride(n, stride), 0 <= distance < n
  decreases n
  claim strides_in(n, stride, minus(n, distance, stride))
    == if distance == 0 { n - 1 } else { strides_in(n, stride, distance) - 1 }

  if n > 1 {
    halves(n)
    if n > 2 { halves(n / 2) }
    if distance % 2 == 0 { one_stride_less(n / 2, halved(n, stride), distance / 2) }
  }
}

proof fn strides_differ(n: Int, stride: Int, a: Int, b: Int) {
  require is_stride(n, stride), 0 <= a < n, 0 <= b < n
  decreases strides_in(n, stride, a)
  claim a == b or strides_in(n, stride, a) != strides_in(n, stride, b)

  if a != 0 and b != 0 {
    one_stride_less(n, stride, a)
    strides_differ(n, stride, minus(n, a, stride), minus(n, b, stride))
  }
}
