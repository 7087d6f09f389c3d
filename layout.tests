import sim
import tasks
import ./reinterpret { between, exactly, int8, uint16, uint32, uint64, uint8 }
import ./tests/layouts { byte, byte_array, byte_slice }

fn offsets(layout: Layout) -> List<Size> {
  :record(members) = layout.shape else panic("it's a record")
  members.map(member => member.offset)
}

fn mixed_fields() -> List<(Text, Layout)> {
  [("a", byte()), ("b", Layout.integer(uint32)), ("c", Layout.integer(uint16))]
}

test "a record is laid out as in C" {
  record = Layout.record(mixed_fields())
  expect offsets(record) == [0, 4, 8] and record.size == 12 and record.alignment == 4
}

test "a packed record has no padding" {
  record = Layout.record(mixed_fields(), :packed)
  expect offsets(record) == [0, 1, 5] and record.size == 7 and record.alignment == 1
}

test "a union's payloads share the strictest alignment" {
  var cases: List<Case> = [
    Case { name: "none", tags: [exactly(0)] },
    Case { name: "text", tags: [exactly(1)], payload: byte_array(5) },
    Case { name: "number", tags: [exactly(2)], payload: Layout.integer(uint32) },
  ]

  cases.swap(each(0..3), 2)  // The strictest may be any of them.
  natural = Layout.union(uint8, cases)
  expect natural.size == 12 and natural.alignment == 4
  expect natural.shape is :union(union) and union.payload_offset == 4
  wide_tag = Layout.union(uint64, cases)
  expect wide_tag.size == 16 and wide_tag.alignment == 8
  packed = Layout.union(uint16, cases, :packed)
  expect packed.size == 7 and packed.alignment == 1
}

test "a new alignment pads the size to a multiple of it" {
  raised = Layout.integer(uint16).aligned_to(16)
  expect raised.size == 16 and raised.alignment == 16
  lowered = Layout.integer(uint64).aligned_to(2)
  expect lowered.size == 8 and lowered.alignment == 2
  bad = each(0, -4, 12, 1 << 57)
  expect Layout.padding(1).aligned_to(bad) fails :bad_alignment(_)
}

test "an empty array keeps its element's alignment" {
  empty = Layout.array(Layout.integer(uint32), 0)
  expect empty.size == 0 and empty.alignment == 4
}

test "intervals are sorted and merged" {
  layout = Layout.ranged(int8, [between(5, 9), exactly(-128), between(0, 4), between(6, 7)])
  expect layout.shape == :integer(int8, [exactly(-128), between(0, 9)])
}

test "values that an integer can't have are refused" {
  expect Layout.ranged(uint8, []) fails :no_values
  expect Layout.ranged(uint8, [between(2, 1)]) fails :backward_interval(_)
  expect Layout.ranged(uint8, [between(0, 256)]) fails :interval_does_not_fit(_)
  expect Layout.ranged(uint8, [exactly(-1)]) fails :interval_does_not_fit(_)
  expect Layout.ranged(int8, [exactly(128)]) fails :interval_does_not_fit(_)
  expect Layout.ranged(int8, [exactly(-129)]) fails :interval_does_not_fit(_)
  expect Layout.ranged(uint64, [exactly(i128.max_value())]) fails :interval_does_not_fit(_)
  expect Layout.ranged(uint64, [exactly(0xffff_ffff_ffff_ffff)]).size == 8
}

test "a union needs cases whose tags are distinct" {
  expect Layout.union(uint8, []) fails :no_values
  expect Layout.union(uint8, [Case { name: "a", tags: [] }]) fails :no_values
  overlapping: List<Case> = [
    Case { name: "a", tags: [exactly(9)] },
    Case { name: "b", tags: [between(0, 9)] },
  ]

  expect Layout.union(uint8, overlapping) fails :repeated_tag(9)
}

test "a union is refused just when two cases share a tag, which is the one that's named" {
  (low, high) = (each(0..8), each(0..8))
  cases: List<Case> = [
    Case { name: "a", tags: [between(2, 5)] },
    Case { name: "b", tags: [between(min(low, high), max(low, high))] },
  ]

  shared = [2, 3, 4, 5].filter(tag => min(low, high) <= tag <= max(low, high))
  _ = Layout.union(uint8, cases) catch e {
    expect e is :repeated_tag(tag) and shared.any(each => each == tag)
    return
  }

  expect shared.is_empty()
}

test "a record or a union can fill a Size to its last byte" {
  most = Layout.padding(max_size - 1)
  expect Layout.record([("a", most), ("b", byte())]).size == 1 << 56
  expect Layout.union(uint8, [Case { name: "a", tags: [exactly(0)], payload: most }]).size
    == 1 << 56
}

test "a layout can be as large as a Size, and no larger" {
  largest = Layout.array(Layout.integer(uint64), 1 << 53)
  expect largest.size == max_size
  expect Layout.array(largest, max_size) fails :too_large
  expect Layout.record([("a", largest), ("b", Layout.padding(1))]) fails :too_large
  expect Layout.union(uint8, [
    Case { name: "a", tags: [exactly(0)], payload: largest },
  ]) fails :too_large
}

test "a slice has its element's alignment, and a length for each count" {
  words = Layout.slice(Layout.integer(uint32), 2, 5)
  expect words.is_open() and words.size == 8 and words.alignment == 4
  expect words.lengths() == Lengths { shortest: 8, longest: 20, step: 4 }
  expect byte_slice().lengths() == Lengths { shortest: 0, longest: 1 << 56 }
  expect Layout.slice(byte(), 3, 3).is_open()
  expect Layout.integer(uint32).lengths() == Lengths { shortest: 4, longest: 4 }
}

test "a slice is placed as an array would be, and no padding follows it" {
  element = Layout.integer(each(uint8, uint16, uint64))
  (packing, least) = (each(Packing.all), each(0, 3))
  open = Layout.record(mixed_fields() + [("d", Layout.slice(element, least))], packing)
  fixed = Layout.record(mixed_fields() + [("d", Layout.array(element, least))], packing)
  expect offsets(open) == offsets(fixed) and open.alignment == fixed.alignment
  expect open.tail == Tail { offset: offsets(fixed)[3], stride: element.size, least, most: none }
  expect open.size == offsets(fixed)[3] + least * element.size
}

test "an open layout can end another record, or be realigned, and gains no padding at its end" {
  inner = Layout.record([("a", Layout.integer(uint32)), ("b", byte()), ("c", byte_slice())])
  expect inner.tail?.offset == 5
  outer = Layout.record([("mark", byte()), ("inner", inner)])
  expect outer.tail?.offset == 9 and outer.lengths() == Lengths { shortest: 9, longest: 1 << 56 }
  alignment = each(1, 16)
  realigned = outer.aligned_to(alignment)
  expect realigned.alignment == alignment and realigned.lengths() == outer.lengths()
}

test "an open layout can't be an element, a payload or an earlier field" {
  open = each(
    byte_slice(),
    byte_slice().aligned_to(2),
    Layout.slice(byte(), 1, 1),
    Layout.record([("a", byte()), ("b", byte_slice())]),
  )

  expect Layout.array(open, each(0, 2)) fails :misplaced_slice
  expect Layout.slice(open) fails :misplaced_slice
  expect Layout.union(uint8, [
    Case { name: "a", tags: [exactly(0)], payload: open },
  ]) fails :misplaced_slice
  later = each(byte(), Layout.padding(0), byte_slice())
  expect Layout.record([("open", open), ("later", later)]) fails :misplaced_slice
}

test "a slice needs an element with bytes, and counts that are in order" {
  expect Layout.slice(Layout.record([])) fails :empty_element
  expect Layout.slice(byte(), 3, 2) fails :backward_counts(3, 2)
}

test "a stated count can't take the whole past 2^56 bytes" {
  (word, too_many) = (Layout.integer(uint32), each((1 << 54) + 1, 1 << 55, Int.max_value()))
  expect Layout.slice(word, too_many) fails :too_large
  expect Layout.slice(word, most: too_many) fails :too_large

  full = each(Layout.slice(word, 1 << 54), Layout.slice(word, most: 1 << 54))
  expect full.lengths().longest == 1 << 56
  expect Layout.record([("a", word), ("b", full)]) fails :too_large
  expect Layout.record([
    ("a", word),
    ("b", Layout.record([("c", full)]).aligned_to(1)),
  ]) fails :too_large
}

test "a slice with no most count stops at the last element that 2^56 bytes hold" {
  fields: List<(Text, Layout)> = [("a", byte()), ("b", Layout.slice(Layout.integer(uint32)))]
  expect Layout.record(fields, :packed).lengths().longest == (1 << 56) - 3
}

test "a length makes whole elements, and a prefix view leaves the rest over" {
  words = Layout.slice(Layout.integer(uint32))
  expect words.fit(12) == Fit { count: 3, left_over: 0 } and words.fit(10) is none
  expect words.fit_prefix(10) == Fit { count: 2, left_over: 2 }
  expect words.fit(1 << 56) == Fit { count: 1 << 54, left_over: 0 }
}

test "a fit has the largest count that's allowed and that there's room for" {
  (least, most) = each<(Int, Int?)>((0, none), (2, none), (0, 0), (2, 2), (1, 4))
  slice = Layout.slice(Layout.padding(3), least, most)
  layout = Layout.record([("a", Layout.integer(uint16)), ("b", slice)])
  for length in 0..24 {
    var expected: Fit? = none
    for count in least..=(most else length) {
      if 2 + 3 * count <= length { expected = Fit { count, left_over: length - 2 - 3 * count } }
    }

    is_whole = expected?.left_over == 0
    expect layout.fit_prefix(length) == expected
    expect layout.fit(length) == if is_whole { expected } else { none }
    expect layout.lengths_that_fit(:prefix).has(length) == (expected is not none)
    expect layout.lengths_that_fit(:whole).has(length) == is_whole
  }
}

test "a layout with no slice fits with a count of 0" {
  word = Layout.integer(uint32)
  expect word.fit(4) == Fit { count: 0, left_over: 0 } and word.fit(5) is none
  expect word.fit_prefix(5) == Fit { count: 0, left_over: 1 } and word.fit_prefix(3) is none
}

test "a fit is that of the bytes after the skip, and a length short of the skip has none" {
  word = Layout.integer(uint32)
  layout = each(Layout.record([]), word, byte_slice(), Layout.slice(word, 1, 3))
  skip = each(0..=6)
  for length in 0..skip {
    expect layout.fit(length, skip) is none and layout.fit_prefix(length, skip) is none
  }

  for after in 0..20 {
    expect layout.fit(skip + after, skip) == layout.fit(after)
    expect layout.fit_prefix(skip + after, skip) == layout.fit_prefix(after)
  }
}

test "a skip may take the size or a stated count up to 2^56 bytes, and no further" {
  word = Layout.integer(uint32)
  (layout, stated, count) = each<(Layout, Size, Size)>(
    (Layout.padding(1), 1, 0),
    (Layout.slice(word, 2), 8, 2),
    (Layout.record([("a", word), ("b", Layout.slice(word, 1, 3))]), 16, 3),
  )

  skip = (1 << 56) - stated
  expect layout.max_skip() == skip
  expect layout.fit(1 << 56, skip) == Fit { count, left_over: 0 }
  sim.allow_panics(2)
  expect tasks.isolated(() => layout.fit(0, skip + 1)) fails tasks.StopReport { .. }
  expect tasks.isolated(() => layout.fit_prefix(0, skip + 1)) fails tasks.StopReport { .. }
}
