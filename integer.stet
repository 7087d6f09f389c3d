// How an integer is stored, and sets of its values.

pub type ByteOrder = little | big

// An integer of one to eight bytes. A signed one is in two's complement.
pub data Integer { size: Int, is_signed: Bool = false, order: ByteOrder = :little }
  where 1 <= size <= 8

// The values from low to high, including both.
pub data Interval { low: i128, high: i128 }

pub fn Integer.big_endian(self) -> Integer { Integer { ..self, order: :big } }

// Returns every value that the integer can hold.
pub fn Integer.range(self) -> Interval {
  count = @value_count()
  low = if @is_signed { -count / 2 } else { 0 }
  Interval { low, high: low + count - 1 }
}

internal fn Integer.value_count(self) -> i128 { i128(1) << (8 * @size) }

// An integer whose size isn't a power of two, such as a 24-bit sample, is stored as plain bytes.
internal fn Integer.alignment(self) -> Int {
  claim result == if @size is 1 | 2 | 4 | 8 { @size } else { 1 }

  if @size.is_power_of_two() { @size } else { 1 }
}

// Reads the integer from the start of the bytes.
internal fn Integer.decode(self, bytes: [u8]) -> i128 {
  var bits: u64 = 0
  for i, byte in bytes[..@size] {
    bits |= u64(byte) << (8 * if @order == :little { i } else { @size - 1 - i })
  }

  if bits > @range().high { i128(bits) - @value_count() } else { i128(bits) }
}

Integer is Shown {
  fn text(self) -> Text {
    order = if @size == 1 { "" } else if @order == :big { "be" } else { "le" }
    "{if @is_signed { "i" } else { "u" }}{8 * @size}{order}"
  }
}

Interval is Shown {
  fn text(self) -> Text {
    if @low == @high { "{@low}" } else { "{@low}..={@high}" }
  }
}

// Returns the same values as intervals that are in order, and don't overlap or touch.
internal fn merged(intervals: [Interval]) -> List<Interval> {
  var out = List<Interval>()
  for interval in intervals.sorted_by(each => each.low) {
    if edit out.last() is some(last) and interval.low <= last.high + 1 {
      last.high = max(last.high, interval.high)
    } else {
      out.push(interval)
    }
  }

  out
}

// The intervals have to be merged.
internal fn contains(intervals: [Interval], value: i128) -> Bool {
  at = intervals.partition_point(interval => interval.high < value)
  at < intervals.size and intervals[at].low <= value
}
