// Layouts, which say where each byte of a type is and what it may hold. The constructors refuse
// anything without a valid value, so every Layout has at least one.
part shrinking, simplify, views, proofs/layout, proofs/simplify, proofs/views

import ./integer {
  ByteOrder, Integer, Interval, Number, are_ascending, fit_in, have_same_values, held_at_most_once,
  holders, is_among, merged,
}
import ./lengths { Lengths, max_size }
import ./meaning {
  Outcome, Value, bits_at, fits, has_length, integers_in_cases, integers_in_members,
  no_bytes_are_valid, number_at, part_after, read_elements, read_members, read_part, read_value,
  slice_count,
}

// A layout that ends in a slice is open. It has a tail, and its size is its shortest length.
pub type Layout {
  pub readonly size: Size,
  pub readonly alignment: Alignment,
  pub readonly tail: Tail? = none,
  internal readonly shape: Shape,

  // The integers and tags in the shape, with an array's element counted once. They're numbered in
  // the order that they're written, which is how a graph refers to them.
  internal readonly integer_count: Size,
}
  claim is_consistent(@shape, @size, @integer_count)
  claim is_tail_of(@tail, @shape, @size)
  claim @tail is not some(tail) or tail.has_counts_for(@size)

// Where an open layout's elements start, the size of each, and the counts that its slice was given.
pub data Tail { offset: Size, stride: Size, least: Size, most: Size? } where stride >= 1

pub type Alignment = Size where it.is_power_of_two()

// Any byte of a layout that no part of its shape covers is padding. Intervals are always merged.
internal type Shape =
  | integer(Integer, List<Interval>)
  | array(Layout, Size)
  | slice(element: Layout, most: Size?)
  | record(List<Member>)
  | union(Union)

internal data Member { name: Text, offset: Size, layout: Layout }

// `tags` has the tags of all the cases.
internal data Union { tag: Integer, tags: List<Interval>, payload_offset: Size, cases: List<Case> }

// One case of a tagged union, which applies when the tag has any of these values.
pub data Case { name: Text, tags: List<Interval>, payload: Layout = Layout.padding(0) }

// :natural pads each part to its alignment, as C does. :packed adds no padding, and has an
// alignment of 1.
pub type Packing = natural | packed

pub type LayoutError =
  | no_values
  | backward_interval(Interval)
  | interval_does_not_fit(Interval)
  | repeated_tag(i128)
  | bad_alignment(Int)
  | too_large
  | misplaced_slice
  | empty_element
  | backward_counts(least: Int, most: Int)

LayoutError is Shown {
  fn text(self) -> Text {
    match self {
      :no_values => "an integer or a case needs at least one value, and a union at least one case"
      :backward_interval(interval) => "the interval {interval} ends before it starts"
      :interval_does_not_fit(interval) => "the integer can't hold {interval}"
      :repeated_tag(tag) => "two cases have the tag {tag}"
      :bad_alignment(n) => "the alignment {n} isn't a power of two up to 2^56"
      :too_large => "the layout is larger than 2^56 bytes"
      :misplaced_slice => "a layout with a slice can't be an element, a payload or an earlier field"
      :empty_element => "a slice's element needs at least one byte"
      :backward_counts(least, most) =>
        "a slice can't have at least {least} and at most {most} elements"
    }
  }
}

// An integer that may have any value.
pub fn Layout.integer(integer: Integer) -> Layout {
  claim result.size == integer.size and result.alignment == integer.alignment()
  claim result.shape is :integer(stored, [allowed])
    and stored == integer
    and allowed == integer.range()

  integer_layout(integer, [integer.range()])
}

// An integer that's only valid in the given intervals, which may overlap and be in any order.
pub fn Layout.ranged(integer: Integer, allowed: [Interval]) -> Layout fails LayoutError {
  claim if succeeds {
    result.size == integer.size and result.alignment == integer.alignment()
  }

  claim succeeds == (allowed.size > 0 and fit_in(allowed, integer))
  claim if succeeds {
    result.shape is :integer(stored, kept) and stored == integer and have_same_values(kept, allowed)
  }

  integer_layout(integer, checked_values(integer, allowed))
}

// Bytes that may hold anything, or may never have been written.
pub fn Layout.padding(size: Size) -> Layout {
  claim result.size == size and result.alignment == 1 and result.shape is :record([])

  Layout { size, alignment: 1, shape: :record([]), integer_count: 0 }
}

pub fn Layout.array(take element: Layout, count: Size) -> Layout fails LayoutError {
  claim fails == (element.is_open() or element.size * count > 1 << 56)
  claim if succeeds {
    result.size == element.size * count and result.alignment == element.alignment
  }

  claim if succeeds {
    result.shape is :array(each, n) and identical(each, element) and n == count
  }

  if element.is_open() { fail :misplaced_slice }
  size = checked_size(i128(element.size) * count)
  Layout {
    size,
    alignment: element.alignment,
    integer_count: element.integer_count,
    shape: :array(element, count),
  }
}

// Any number of elements from least to most, with nothing after them. Without a most count, there
// may be as many as keep the whole layout within 2^56 bytes.
pub fn Layout.slice(take element: Layout, least: Int = 0, most: Int? = none) -> Layout
    fails LayoutError {
  require least >= 0, most is not some(count) or count >= 0
  claim fails
    == (element.is_open()
      or element.size == 0
      or least > (most else least)
      or element.size * (most else least) > 1 << 56)
  claim if succeeds {
    result.size == element.size * least and result.alignment == element.alignment
  }

  claim if succeeds { result.shape is :slice(each, _) and identical(each, element) }
  claim if succeeds {
    result.tail is some(tail) and tail.least == least and tail.most == most
  }

  if element.is_open() { fail :misplaced_slice }
  if element.size == 0 { fail :empty_element }
  if most is some(count) {
    if least > count { fail :backward_counts(least, count) }
    _ = checked_size(i128(element.size) * count)
  }

  size = checked_size(i128(element.size) * least)
  tail = Tail { offset: 0, stride: element.size, least, most }
  Layout {
    size,
    alignment: element.alignment,
    tail,
    integer_count: element.integer_count,
    shape: :slice(element, tail.most),
  }
}

// Named fields, one after another. The names are only used to say where something is. If the last
// field is open, so is the record, and no padding follows it.
pub fn Layout.record(take fields: List<(Text, Layout)>, packing: Packing = :natural) -> Layout
    fails LayoutError {
  spec parts = (old fields).map(field => field.1)

  claim if succeeds { result.alignment == strictest(parts, packing) }
  claim if succeeds {
    result.shape is :record(members)
      and are_placed(members, fields, packing)
      and ends_after(result, end_of(members, members.size))
  }

  claim if succeeds {
    result.is_open() == (parts.last() is some(last) and last.is_open())
  }

  if fields.find_where(field => field.1.is_open()) is some(at) and at < fields.size - 1 {
    fail :misplaced_slice
  }

  var members = List<Member>(), end: Size = 0, alignment: Alignment = 1
  for done, (name, layout) in take fields {
    invariant are_placed(members, (old fields)[..done], packing), end == end_of(members, done)
    invariant alignment == strictest(parts[..done], packing)

    needed = packing.alignment_of(layout.alignment)
    offset = round_up(end, needed)
    end = checked_size(offset + layout.size)
    if needed > alignment { alignment = needed }
    members.push(Member { name, offset, layout })
  }

  integer_count = members.sum(member => member.layout.integer_count)
  tail = checked_tail(members)
  size = if tail is none { round_up(end, alignment) } else { end }
  Layout { size, alignment, tail, shape: :record(members), integer_count }
}

// A tag and then the payload of the case that it selects, like a C struct that holds a tag and a
// union. All payloads start at the same offset, and a short one is followed by padding.
pub fn Layout.union(tag: Integer, take cases: List<Case>, packing: Packing = :natural) -> Layout
    fails LayoutError {
  spec payloads = (old cases).map(case => case.payload)

  claim if succeeds {
    result.alignment == max(strictest(payloads, packing), needs(tag.alignment(), packing))
  }

  claim if succeeds {
    result.shape is :union(union)
      and is_rounded_up(union.payload_offset, tag.size, strictest(payloads, packing))
      and is_rounded_up(result.size, union.payload_offset + largest(payloads), result.alignment)
  }

  claim if succeeds and result.shape is :union(union) {
    union.tag == tag
      and union.cases.size == cases.size
      and every i, case in cases { is_same_case(union.cases[i], case) }
  }

  claim if succeeds and packing == :natural and result.shape is :union(union) {
    every payload in payloads {
      result.alignment % payload.alignment == 0 and union.payload_offset % payload.alignment == 0
    }
  }

  if cases.any(case => case.payload.is_open()) { fail :misplaced_slice }
  var payload_size: Size = 0, payload_alignment: Alignment = 1
  for done, case in cases {
    invariant payload_size == largest(payloads[..done])
    invariant payload_alignment == strictest(payloads[..done], packing)

    payload_size = max(payload_size, case.payload.size)
    payload_alignment = max(payload_alignment, packing.alignment_of(case.payload.alignment))
  }

  for edit case in cases { case.tags = checked_values(tag, case.tags) }

  tags = distinct_tags(tag, cases)
  payload_offset = round_up(tag.size, payload_alignment)
  alignment = max(payload_alignment, packing.alignment_of(tag.alignment()))
  size = round_up(checked_size(payload_offset + payload_size), alignment)
  prove if packing == :natural {
    every payload in payloads {
      payload_alignment % payload.alignment == 0 and alignment % payload.alignment == 0
    }
  }

  integer_count = 1 + cases.sum(case => case.payload.integer_count)
  Layout {
    size,
    alignment,
    shape: :union(Union { tag, tags, payload_offset, cases }),
    integer_count,
  }
}

// The same bytes with a higher or lower alignment. As in C, padding is added at the end until the
// size is a multiple of it, unless the layout is open.
pub fn Layout.aligned_to(take self, bytes: Int) -> Layout fails LayoutError {
  claim fails == not (bytes.is_power_of_two() and bytes <= 1 << 56)
  claim if succeeds {
    result.alignment == bytes and result.tail == @tail and ends_after(result, @size)
  }

  claim if succeeds {
    result.shape is :record([only]) and only.offset == 0 and identical(only.layout, self)
  }

  alignment = Alignment.of(bytes) else fail :bad_alignment(bytes)
  size = if @is_open() { @size } else { round_up(@size, alignment) }
  Layout {
    size,
    alignment,
    tail: @tail,
    integer_count: @integer_count,
    shape: :record([Member { name: "", offset: 0, layout: self }]),
  }
}

pub fn Layout.is_open(self) -> Bool { @tail is not none }

// Returns every length that a value of this layout can have.
pub fn Layout.lengths(self) -> Lengths {
  claim every length: Size { result.include(length) == has_length(self, length) }

  @lengths_that_fit(:whole)
}

// A slice takes as many elements as there's room for, up to its most count.
internal fn elements_in(room: Int, stride: Size, most: Size?) -> Size {
  claim result == slice_count(room, stride, most)

  if room < 0 { return 0 }
  if most is some(count) { min(room / stride, count) } else { room / stride }
}

// Whether the parts are in order, within the size, and counted.
spec fn is_consistent(shape: Shape, size: Int, integer_count: Int) -> Bool {
  match shape {
    :integer(integer, allowed) =>
      size == integer.size and integer_count == 1 and are_values_of(allowed, integer)
    :array(element, count) =>
      size == element.size * count and integer_count == element.integer_count
    :slice(element, _) => element.size > 0 and integer_count == element.integer_count
    :record(members) => are_in_order(members, size)
      and integer_count == members.sum(member => member.layout.integer_count)
    :union(union) => is_consistent_union(union, size)
      and integer_count == 1 + union.cases.sum(case => case.payload.integer_count)
  }
}

// Whether only the last part is open, and the tail is that part's.
internal spec fn is_tail_of(tail: Tail?, shape: Shape, size: Int) -> Bool {
  match shape {
    :integer(_, _) => tail is none
    :array(element, _) => tail is none and element.tail is none
    :slice(element, most) => element.tail is none
      and tail is some(own)
      and own.offset == 0
      and own.stride == element.size
      and own.most == most
    :record(members) => (every i, member in members {
      i == members.size - 1 or member.layout.tail is none
    })
      and is_tail_of_last(tail, members)
      and (tail is none or size == end_of(members, members.size))
    :union(union) => tail is none and every case in union.cases { case.payload.tail is none }
  }
}

spec fn is_tail_of_last(tail: Tail?, members: [Member]) -> Bool {
  last = members.last() else return tail is none
  inner = last.layout.tail else return tail is none
  tail is some(own)
    and own.offset == last.offset + inner.offset
    and own.stride == inner.stride
    and own.least == inner.least
    and own.most == inner.most
}

// Whether the least count gives this size, and any most count is allowed.
spec fn Tail.has_counts_for(self, size: Int) -> Bool {
  size == @offset + @least * @stride
    and (@most is not some(most) or (@least <= most and @offset + most * @stride <= 1 << 56))
}

internal spec fn are_values_of(intervals: [Interval], integer: Integer) -> Bool {
  intervals.size > 0 and fit_in(intervals, integer) and are_ascending(intervals)
}

internal spec fn are_in_order(members: [Member], size: Int) -> Bool {
  every i, member in members {
    end_of(members, i) <= member.offset and member.offset + member.layout.size <= size
  }
}

internal spec fn is_consistent_union(union: Union, size: Int) -> Bool {
  union.tag.size <= union.payload_offset <= size
    and union.cases.size > 0
    and are_values_of(union.tags, union.tag)
    and select_one_case(union.tags, union.cases)
    and every case in union.cases {
      are_values_of(case.tags, union.tag) and union.payload_offset + case.payload.size <= size
    }
}

// Whether each of these tags belongs to just one case, and the cases have no others.
internal spec fn select_one_case(tags: [Interval], cases: [Case]) -> Bool {
  opaque
  every n: Number {
    cases.count(case => is_among(n.value, case.tags)) == Int(is_among(n.value, tags))
  }
}

spec fn is_same_case(a: Case, b: Case) -> Bool {
  a.name == b.name and identical(a.payload, b.payload) and have_same_values(a.tags, b.tags)
}

// C's rules for laying out a type, which the constructors' claims are written in.

spec fn needs(alignment: Int, packing: Packing) -> Int {
  if packing == :packed { 1 } else { alignment }
}

spec fn is_rounded_up(rounded: Int, least: Int, alignment: Int) -> Bool {
  alignment > 0 and rounded % alignment == 0 and least <= rounded < least + alignment
}

// Whether the layout has the right size for parts that end here.
spec fn ends_after(layout: Layout, end: Int) -> Bool {
  if layout.is_open() {
    layout.size == end
  } else {
    is_rounded_up(layout.size, end, layout.alignment)
  }
}

spec fn strictest(parts: [Layout], packing: Packing) -> Int {
  claim result == 1 or any part in parts { part.alignment == result }
  claim every part in parts { needs(part.alignment, packing) <= result }

  last = parts.last() else return 1
  max(strictest(parts[..parts.size - 1], packing), needs(last.alignment, packing))
}

spec fn largest(parts: [Layout]) -> Int {
  claim every part in parts { part.size <= result }

  last = parts.last() else return 0
  max(largest(parts[..parts.size - 1]), last.size)
}

// Where the first `count` members end.
internal spec fn end_of(members: [Member], count: Int) -> Int {
  if members.get(count - 1) is some(last) { last.offset + last.layout.size } else { 0 }
}

// Whether each field is at the first offset after the one before that's aligned for it.
spec fn are_placed(members: [Member], fields: [(Text, Layout)], packing: Packing) -> Bool {
  members.size == fields.size and every i, member in members {
    member.name == fields[i].0
      and identical(member.layout, fields[i].1)
      and is_rounded_up(member.offset, end_of(members, i), needs(member.layout.alignment, packing))
  }
}

fn Packing.alignment_of(self, natural: Alignment) -> Alignment {
  match self {
    :natural => natural
    :packed => 1
  }
}

fn integer_layout(integer: Integer, take allowed: List<Interval>) -> Layout {
  proved require are_values_of(allowed, integer)

  Layout {
    size: integer.size,
    alignment: integer.alignment(),
    shape: :integer(integer, allowed),
    integer_count: 1,
  }
}

fn checked_values(integer: Integer, intervals: [Interval]) -> List<Interval> fails LayoutError {
  claim succeeds == (intervals.size > 0 and fit_in(intervals, integer))
  claim if succeeds {
    are_values_of(result, integer) and have_same_values(result, intervals)
  }

  if intervals.is_empty() { fail :no_values }
  range = integer.range()
  for interval in intervals {
    if interval.low > interval.high { fail :backward_interval(interval) }
    if interval.low < range.low or interval.high > range.high {
      fail :interval_does_not_fit(interval)
    }
  }

  merged(intervals)
}

fn distinct_tags(tag: Integer, cases: [Case]) -> List<Interval> fails LayoutError {
  proved require every case in cases { are_values_of(case.tags, tag) }
  claim if succeeds {
    cases.size > 0 and are_values_of(result, tag) and select_one_case(result, cases)
  }

  if cases.is_empty() { fail :no_values }
  var tags = cases.flat_map(case => case.tags)
  spec unsorted = tags
  tags.sort_by(interval => interval.low)
  for i in 1..tags.size {
    invariant are_ascending(tags[..i])

    if tags[i].low <= tags[i - 1].high { fail :repeated_tag(tags[i].low) }
  }

  prove every n: Number {
    cases.count(case => is_among(n.value, case.tags)) == Int(is_among(n.value, tags))
  } by {
    count_cases(cases, n.value)
    held_at_most_once(tags, n.value)
    prove holders(tags, n.value) == holders(unsorted, n.value)
  }

  merged(tags)
}

// Returns the tail of a record with these members.
fn checked_tail(members: [Member]) -> Tail? fails LayoutError {
  last = try members.last()
  inner = try last.layout.tail
  tail = Tail { ..inner, offset: last.offset + inner.offset }
  if tail.most is some(count) { _ = checked_size(tail.offset + i128(tail.stride) * count) }
  tail
}

fn checked_size(size: i128) -> Size fails LayoutError {
  if size > max_size { fail :too_large }
  Int(size)
}

// The result fits, since the largest size is a multiple of every alignment.
fn round_up(size: Size, alignment: Alignment) -> Size { size.round_up(alignment) }
