// What a layout says about some bytes. The claims about values are written in these terms, and
// nothing here is built. A byte is none if it was never written, as padding may not have been.
part proofs/meaning

import ./integer { ByteOrder, Integer, is_among, radix }
import ./layout { Case, Layout, Member, View }

// Integers are read whole and in order, up to the first that's out of range or has an undefined
// byte. An invalid one is given by its number in the layout.
internal spec type Outcome = valid | invalid(integer: Int) | undefined

// Any bytes, so that a claim about every value covers those that are larger than memory too.
internal spec data Value { bytes: [u8?] }

internal spec fn is_value_of(layout: Layout, bytes: [u8?]) -> Bool {
  has_length(layout, bytes.size) and read_value(layout, bytes) is :valid
}

// An open layout ends with its last element, and has a length for each count that it allows.
internal spec fn has_length(layout: Layout, length: Int) -> Bool {
  opaque

  claim if result { layout.size <= length <= 1 << 56 }
  claim if layout.tail is none { result == (length == layout.size) }

  tail = layout.tail else return length == layout.size
  count = (length - tail.offset) / tail.stride
  length == tail.offset + count * tail.stride
    and length <= 1 << 56
    and tail.least <= count
    and (tail.most is not some(most) or count <= most)
}

internal spec fn fits(destination: Layout, view: View, length: Int) -> Bool {
  match view {
    :whole => has_length(destination, length)
    :prefix => destination.size <= length
  }
}

// Bytes in memory, whose padding holds something.
internal spec fn defined(bytes: [u8]) -> [u8?] { bytes.map(byte => some(byte)) }

// Reads the first bytes.
internal spec fn read_value(layout: Layout, bytes: [u8?]) -> Outcome {
  read_part(layout, bytes, 0, 0)
}

// Reads a part that starts at the offset `at`, and whose integers are numbered from `first`.
internal spec fn read_part(layout: Layout, bytes: [u8?], at: Int, first: Int) -> Outcome {
  opaque

  claim if result is :invalid(number) { first <= number < first + layout.integer_count }

  match layout.shape {
    :integer(integer, allowed) => {
      value = number_at(integer, bytes, at) else return :undefined
      if is_among(value, allowed) { :valid } else { :invalid(first) }
    }
    :array(element, count) => read_elements(element, count, bytes, at, first)
    :slice(element, most) =>
      read_elements(element, slice_count(bytes.size - at, element.size, most), bytes, at, first)
    :record(members) => read_members(members, 0, bytes, at, first)
    :union(union) => {
      tag = number_at(union.tag, bytes, at) else return :undefined
      index = union.cases.find_where(case => is_among(tag, case.tags)) else return :invalid(first)
      read_part(
        union.cases[index].payload,
        bytes,
        at + union.payload_offset,
        first + 1 + integers_in_cases(union.cases[..index]),
      )
    }
  }
}

// How many elements a slice has, if the bytes end this far after its start.
internal spec fn slice_count(room: Int, stride: Int, most: Size?) -> Int {
  claim result >= 0, if room >= 0 { result * stride <= room }

  if room < 0 or stride <= 0 { return 0 }
  if most is some(count) and count < room / stride { count } else { room / stride }
}

internal spec fn read_elements(
  element: Layout,
  count: Int,
  bytes: [u8?],
  at: Int,
  first: Int,
) -> Outcome {
  opaque

  claim if result is :invalid(number) { first <= number < first + element.integer_count }

  if count <= 0 { return :valid }
  read_part(element, bytes, at, first)
    .then(read_elements(element, count - 1, bytes, at + element.size, first))
}

// Reads the members from this index on.
internal spec fn read_members(
  members: [Member],
  index: Int,
  bytes: [u8?],
  at: Int,
  first: Int,
) -> Outcome {
  opaque

  claim if result is :invalid(number) { first <= number < first + integers_in_members(members) }

  if index < 0 or index >= members.size { return :valid }
  read_part(
    members[index].layout,
    bytes,
    at + members[index].offset,
    first + integers_in_members(members[..index]),
  ).then(read_members(members, index + 1, bytes, at, first))
}

internal spec fn Outcome.then(self, later: Outcome) -> Outcome {
  if self is :valid { later } else { self }
}

internal spec fn integers_in_members(members: [Member]) -> Int {
  members.sum(member => member.layout.integer_count)
}

internal spec fn integers_in_cases(cases: [Case]) -> Int {
  cases.sum(case => case.payload.integer_count)
}

internal spec fn number_at(integer: Integer, bytes: [u8?], at: Int) -> Int? {
  signed(integer, try bits_at(integer.order, integer.size, bytes, at))
}

internal spec fn signed(integer: Integer, bits: Int) -> Int {
  if integer.is_signed and 2 * bits >= radix(integer.size) {
    bits - radix(integer.size)
  } else {
    bits
  }
}

// Reads `size` bytes as a number with no sign.
internal spec fn bits_at(order: ByteOrder, size: Int, bytes: [u8?], at: Int) -> Int? {
  claim if size <= 8 and result is some(bits) { 0 <= bits < radix(size) }

  if size <= 0 { return 0 }
  if at < 0 or at >= bytes.size { return none }
  joined(order, size, try bytes[at], try bits_at(order, size - 1, bytes, at + 1))
}

// A number of `size` bytes, given the first of them and the number that the rest make.
internal spec fn joined(order: ByteOrder, size: Int, byte: Int, rest: Int) -> Int {
  match order {
    :little => byte + 256 * rest
    :big => byte * radix(size - 1) + rest
  }
}
