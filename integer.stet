// How an integer is stored, and sets of its values.

import ./meaning { bits_at, defined, joined, number_at }

pub type ByteOrder = little | big

// An integer of one to eight bytes. A signed one is in two's complement.
pub data Integer { size: Int, is_signed: Bool = false, order: ByteOrder = :little }
  where 1 <= size <= 8

// The values from low to high, including both.
pub data Interval { low: i128, high: i128 }

pub fn Integer.big_endian(self) -> Integer { Integer { ..self, order: :big } }

// Returns every value that the integer can hold.
pub fn Integer.range(self) -> Interval {
  claim result.high == result.low + radix(@size) - 1
  claim 2 * result.low == if @is_signed { -radix(@size) } else { 0 }

  count = @value_count()
  low = if @is_signed { -count / 2 } else { 0 }
  Interval { low, high: low + count - 1 }
}

internal fn Integer.value_count(self) -> i128 {
  claim result == radix(@size)

  i128(1) << (8 * @size)
}

// How many values this many bytes have.
internal spec fn radix(size: Int) -> Int {
  match size {
    1 => 1 << 8
    2 => 1 << 16
    3 => 1 << 24
    4 => 1 << 32
    5 => 1 << 40
    6 => 1 << 48
    7 => 1 << 56
    8 => 1 << 64
    else => 1
  }
}

internal spec fn is_among(value: Int, intervals: [Interval]) -> Bool {
  any interval in intervals { interval.low <= value <= interval.high }
}

// Any integer, so that a claim about every value has no limit of 64 bits.
internal spec data Number { value: Int }

internal spec fn have_same_values(a: [Interval], b: [Interval]) -> Bool {
  every n: Number { is_among(n.value, a) == is_among(n.value, b) }
}

// Whether no interval is backward, and the integer can hold all of their values.
internal spec fn fit_in(intervals: [Interval], integer: Integer) -> Bool {
  every interval in intervals {
    integer.range().low <= interval.low <= interval.high <= integer.range().high
  }
}

internal spec fn are_ascending(intervals: [Interval]) -> Bool {
  (every interval in intervals { interval.low <= interval.high }) and every j in 0..intervals.size {
    every i in 0..j { intervals[i].high < intervals[j].low }
  }
}

internal spec fn holders(intervals: [Interval], value: Int) -> Int {
  intervals.count(interval => interval.low <= value <= interval.high)
}

internal proof fn held_at_most_once(intervals: [Interval], value: Int) {
  require are_ascending(intervals)
  claim holders(intervals, value) == Int(is_among(value, intervals))

  if intervals.size > 0 { held_at_most_once(intervals[..intervals.size - 1], value) }
}

// An integer whose size isn't a power of two, such as a 24-bit sample, may be at any address.
internal fn Integer.alignment(self) -> Int {
  claim result == if @size is 1 | 2 | 4 | 8 { @size } else { 1 }

  if @size.is_power_of_two() { @size } else { 1 }
}

// Reads the integer at this offset.
internal fn Integer.decode(self, bytes: [u8], at: Size = 0) -> i128 {
  claim number_at(self, defined(bytes), at) == result

  var bits: u64 = 0
  for i in reverse 0..@size {
    invariant bits_at(@order, @size - i, defined(bytes), at + i) == bits

    byte = u64(bytes[at + i])
    spec rest = bits
    bits = if @order == :little {
      bits * 256 + byte
    } else {
      bits + (byte << (8 * (@size - 1 - i)))
    }

    prove bits == joined(@order, @size - i, byte, rest)
  }

  if bits > @range().high { i128(bits) - @value_count() } else { i128(bits) }
}

Integer is Shown {
  fn text(self) -> Text {
    order = if @size == 1 { "" } else if @order == :big { "be" } else { "le" }
    "{if @is_signed { "i" } else { "u" }}{8 * @size}{order}"
  }
}

Interval is Shown {
  fn text(self) -> Text {
    if @low == @high { "{@low}" } else { "{@low}..={@high}" }
  }
}

// Returns the same values as intervals that are in order, and don't overlap or touch.
internal fn merged(intervals: [Interval]) -> List<Interval> {
  proved require every interval in intervals { interval.low <= interval.high }
  claim are_ascending(result), have_same_values(result, intervals)
  claim result.is_empty() == intervals.is_empty()
  claim every interval in result {
    (any given in intervals { given.low == interval.low })
      and any given in intervals { given.high == interval.high }
  }

  var out = List<Interval>()
  sorted = intervals.sorted_by(each => each.low)
  for done, interval in sorted {
    invariant are_ascending(out),
      have_same_values(out, sorted[..done]),
      out.is_empty() == (done == 0)
    invariant done == 0 or out[out.size - 1].low <= sorted[done - 1].low

    if edit out.last() is some(last) and interval.low <= last.high + 1 {
      last.high = max(last.high, interval.high)
    } else {
      out.push(interval)
    }
  }

  out
}

internal fn contains(intervals: [Interval], value: i128) -> Bool {
  claim if are_ascending(intervals) { result == is_among(value, intervals) }

  at = intervals.partition_point(interval => interval.high < value)
  at < intervals.size and intervals[at].low <= value
}
