// What a layout says about some bytes. The claims about values are written in these terms, and
// nothing here is built. A byte is none if it was never written, as padding may not have been.
import ./integer { ByteOrder, Integer, is_among, radix }
import ./layout { Case, Layout, Member, View }

// Integers are read whole and in order, up to the first that's out of range or has an undefined
// byte. An invalid one is given by its number in the layout.
internal spec type Outcome = valid | invalid(integer: Int) | undefined

// Any bytes, so that a claim about every value covers those that are larger than memory too.
internal spec data Value { bytes: [u8?] }

internal spec fn is_value_of(layout: Layout, bytes: [u8?]) -> Bool {
  has_length(layout, bytes.size) and read_value(layout, bytes) is :valid
}

// An open layout ends with its last element, and has a length for each count that it allows.
internal spec fn has_length(layout: Layout, length: Int) -> Bool {
  opaque

  claim if result { layout.size <= length <= 1 << 56 }
  claim if layout.tail is none { result == (length == layout.size) }

  tail = layout.tail else return length == layout.size
  count = (length - tail.offset) / tail.stride
  length == tail.offset + count * tail.stride
    and length <= 1 << 56
    and tail.least <= count
    and (tail.most is not some(most) or count <= most)
}

internal spec fn fits(destination: Layout, view: View, length: Int) -> Bool {
  match view {
    :whole => has_length(destination, length)
    :prefix => destination.size <= length
  }
}

// Bytes in memory, whose padding holds something.
internal spec fn defined(bytes: [u8]) -> [u8?] { bytes.map(byte => some(byte)) }

// Reads the first bytes.
internal spec fn read_value(layout: Layout, bytes: [u8?]) -> Outcome {
  read_part(layout, bytes, 0, 0)
}

// Reads a part that starts at the offset `at`, and whose integers are numbered from `first`.
internal spec fn read_part(layout: Layout, bytes: [u8?], at: Int, first: Int) -> Outcome {
  opaque

  claim if result is :invalid(number) { first <= number < first + layout.integer_count }

  match layout.shape {
    :integer(integer, allowed) => {
      value = number_at(integer, bytes, at) else return :undefined
      if is_among(value, allowed) { :valid } else { :invalid(first) }
    }
    :array(element, count) => read_elements(element, count, bytes, at, first)
    :slice(element, most) =>
      read_elements(element, slice_count(bytes.size - at, element.size, most), bytes, at, first)
    :record(members) => read_members(members, 0, bytes, at, first)
    :union(union) => {
      tag = number_at(union.tag, bytes, at) else return :undefined
      index = union.cases.find_where(case => is_among(tag, case.tags)) else return :invalid(first)
      read_part(
        union.cases[index].payload,
        bytes,
        at + union.payload_offset,
        first + 1 + integers_in_cases(union.cases[..index]),
      )
    }
  }
}

// How many elements a slice has, if the bytes end this far after its start.
internal spec fn slice_count(room: Int, stride: Int, most: Size?) -> Int {
  claim result >= 0, if room >= 0 { result * stride <= room }

  if room < 0 or stride <= 0 { return 0 }
  if most is some(count) and count < room / stride { count } else { room / stride }
}

internal spec fn read_elements(
  element: Layout,
  count: Int,
  bytes: [u8?],
  at: Int,
  first: Int,
) -> Outcome {
  opaque

  claim if result is :invalid(number) { first <= number < first + element.integer_count }

  if count <= 0 { return :valid }
  read_part(element, bytes, at, first)
    .then(read_elements(element, count - 1, bytes, at + element.size, first))
}

// Reads the members from this index on.
internal spec fn read_members(
  members: [Member],
  index: Int,
  bytes: [u8?],
  at: Int,
  first: Int,
) -> Outcome {
  opaque

  claim if result is :invalid(number) { first <= number < first + integers_in_members(members) }

  if index < 0 or index >= members.size { return :valid }
  read_part(
    members[index].layout,
    bytes,
    at + members[index].offset,
    first + integers_in_members(members[..index]),
  ).then(read_members(members, index + 1, bytes, at, first))
}

internal spec fn Outcome.then(self, later: Outcome) -> Outcome {
  if self is :valid { later } else { self }
}

internal spec fn integers_in_members(members: [Member]) -> Int {
  members.sum(member => member.layout.integer_count)
}

internal spec fn integers_in_cases(cases: [Case]) -> Int {
  cases.sum(case => case.payload.integer_count)
}

internal spec fn number_at(integer: Integer, bytes: [u8?], at: Int) -> Int? {
  signed(integer, try bits_at(integer.order, integer.size, bytes, at))
}

internal spec fn signed(integer: Integer, bits: Int) -> Int {
  if integer.is_signed and 2 * bits >= radix(integer.size) {
    bits - radix(integer.size)
  } else {
    bits
  }
}

// Reads `size` bytes as a number with no sign.
internal spec fn bits_at(order: ByteOrder, size: Int, bytes: [u8?], at: Int) -> Int? {
  claim if size <= 8 and result is some(bits) { 0 <= bits < radix(size) }

  if size <= 0 { return 0 }
  if at < 0 or at >= bytes.size { return none }
  joined(order, size, try bytes[at], try bits_at(order, size - 1, bytes, at + 1))
}

// A number of `size` bytes, given the first of them and the number that the rest make.
internal spec fn joined(order: ByteOrder, size: Int, byte: Int, rest: Int) -> Int {
  match order {
    :little => byte + 256 * rest
    :big => byte * radix(size - 1) + rest
  }
}

internal proof fn no_bytes_are_valid(layout: Layout, bytes: [u8?], at: Int, first: Int) {
  require layout.size == 0, layout.tail is none
  claim read_part(layout, bytes, at, first) is :valid

  if layout.shape is :array(element, count) {
    if count > 0 { no_bytes_are_valid(element, bytes, at, first) }
    repeats_in_place(element, count, bytes, at, first)
  }

  if layout.shape is :record(members) {
    prove every i, member in members {
      read_part(member.layout, bytes, at + member.offset, first + integers_in_members(members[..i]))
        is :valid
    } by {
      no_bytes_are_valid(
        member.layout,
        bytes,
        at + member.offset,
        first + integers_in_members(members[..i]),
      )
    }

    members_are_valid(members, 0, bytes, at, first)
  }
}

proof fn repeats_in_place(element: Layout, count: Int, bytes: [u8?], at: Int, first: Int) {
  require count <= 0 or (element.size == 0 and read_part(element, bytes, at, first) is :valid)
  claim read_elements(element, count, bytes, at, first) is :valid

  if count > 0 { repeats_in_place(element, count - 1, bytes, at, first) }
}

proof fn members_are_valid(members: [Member], index: Int, bytes: [u8?], at: Int, first: Int) {
  require every i, member in members {
    read_part(member.layout, bytes, at + member.offset, first + integers_in_members(members[..i]))
      is :valid
  }

  decreases members.size - index
  claim read_members(members, index, bytes, at, first) is :valid

  if 0 <= index < members.size { members_are_valid(members, index + 1, bytes, at, first) }
}

internal proof fn split_elements(
  element: Layout,
  some_count: Int,
  rest: Int,
  bytes: [u8?],
  at: Int,
  first: Int,
) {
  require some_count >= 0, rest >= 0
  claim read_elements(element, some_count + rest, bytes, at, first)
    == read_elements(element, some_count, bytes, at, first)
      .then(read_elements(element, rest, bytes, at + some_count * element.size, first))

  if some_count > 0 {
    split_elements(element, some_count - 1, rest, bytes, at + element.size, first)
  }
}

// An array of rows is read as one array of all their cells.
internal proof fn flatten(
  row: Layout,
  cell: Layout,
  width: Int,
  count: Int,
  bytes: [u8?],
  at: Int,
  first: Int,
) {
  require row.shape is :array(inner, n) and identical(inner, cell) and n == width, count >= 0
  claim read_elements(row, count, bytes, at, first)
    == read_elements(cell, width * count, bytes, at, first)

  if count > 0 {
    flatten(row, cell, width, count - 1, bytes, at + row.size, first)
    split_elements(cell, width, width * (count - 1), bytes, at, first)
  }
}

// A record that's just one member is read as that member.
internal proof fn unwrap(
  outer: Layout,
  inner: Layout,
  count: Int,
  bytes: [u8?],
  at: Int,
  first: Int,
) {
  require outer.shape is :record([only]) and identical(only.layout, inner), inner.size == outer.size
  claim read_elements(outer, count, bytes, at, first)
    == read_elements(inner, count, bytes, at, first)

  if count > 0 and outer.shape is :record(members) {
    unwrap(outer, inner, count - 1, bytes, at + outer.size, first)
    unfold read_part(outer, bytes, at, first)
  }
}

// A part that comes after some skipped bytes is read just as it would be without them.
internal proof fn part_after(skip: Int, layout: Layout, bytes: [u8?], at: Int, first: Int) {
  require 0 <= skip <= bytes.size, at >= 0
  claim read_part(layout, bytes, skip + at, first) == read_part(layout, bytes[skip..], at, first)

  match layout.shape {
    :integer(integer, _) => bits_after(skip, integer.order, integer.size, bytes, at)
    :array(element, count) => elements_after(skip, element, count, bytes, at, first)
    :slice(element, most) => {
      count = slice_count(bytes.size - skip - at, element.size, most)
      elements_after(skip, element, count, bytes, at, first)
    }
    :record(members) => members_after(skip, members, 0, bytes, at, first)
    :union(union) => {
      bits_after(skip, union.tag.order, union.tag.size, bytes, at)
      if number_at(union.tag, bytes, skip + at) is some(tag)
          and union.cases.find_where(case => is_among(tag, case.tags)) is some(index) {
        own_first = first + 1 + integers_in_cases(union.cases[..index])
        part_after(skip, union.cases[index].payload, bytes, at + union.payload_offset, own_first)
      }
    }
  }
}

proof fn elements_after(skip: Int, element: Layout, count: Int, bytes: [u8?], at: Int, first: Int) {
  require 0 <= skip <= bytes.size, at >= 0
  claim read_elements(element, count, bytes, skip + at, first)
    == read_elements(element, count, bytes[skip..], at, first)

  if count > 0 {
    part_after(skip, element, bytes, at, first)
    elements_after(skip, element, count - 1, bytes, at + element.size, first)
  }
}

proof fn members_after(
  skip: Int,
  members: [Member],
  index: Int,
  bytes: [u8?],
  at: Int,
  first: Int,
) {
  require 0 <= skip <= bytes.size, at >= 0
  claim read_members(members, index, bytes, skip + at, first)
    == read_members(members, index, bytes[skip..], at, first)

  if 0 <= index < members.size {
    own_first = first + integers_in_members(members[..index])
    part_after(skip, members[index].layout, bytes, at + members[index].offset, own_first)
    members_after(skip, members, index + 1, bytes, at, first)
  }
}

proof fn bits_after(skip: Int, order: ByteOrder, size: Int, bytes: [u8?], at: Int) {
  require 0 <= skip <= bytes.size, at >= 0
  claim bits_at(order, size, bytes, skip + at) == bits_at(order, size, bytes[skip..], at)

  if size > 0 { bits_after(skip, order, size - 1, bytes, at + 1) }
}
