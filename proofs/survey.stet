// Why values can be cut down and extended, and what that does to a destination's reading of them.
part of survey

spec fn agree(a: [u8?], b: [u8?], from: Int, to: Int) -> Bool {
  0 <= from and to <= a.size and to <= b.size and every i in from..to { a[i] == b[i] }
}

proof fn same_bits(order: ByteOrder, size: Int, a: [u8?], b: [u8?], at: Int) {
  require agree(a, b, at, at + size)
  claim bits_at(order, size, a, at) == bits_at(order, size, b, at)

  if size > 0 { same_bits(order, size - 1, a, b, at + 1) }
}

// A fixed layout only reads its own bytes.
proof fn same_part(layout: Layout, a: [u8?], b: [u8?], at: Int, first: Int) {
  require layout.tail is none, agree(a, b, at, at + layout.size)
  claim read_part(layout, a, at, first) == read_part(layout, b, at, first)

  unfold read_part(layout, b, at, first)
  match layout.shape {
    :integer(integer, _) => same_bits(integer.order, integer.size, a, b, at)
    :array(element, count) => same_elements(element, count, a, b, at, first)
    :slice(_, _) => {}
    :record(members) => same_members(members, 0, a, b, at, first)
    :union(union) => {
      if number_at(union.tag, a, at) is some(tag)
          and union.cases.find_where(case => is_among(tag, case.tags)) is some(index) {
        own = first + 1 + integers_in_cases(union.cases[..index])
        same_part(union.cases[index].payload, a, b, at + union.payload_offset, own)
      }
    }
  }
}

proof fn same_elements(element: Layout, count: Int, a: [u8?], b: [u8?], at: Int, first: Int) {
  require element.tail is none, agree(a, b, at, at + count * element.size)
  claim read_elements(element, count, a, at, first) == read_elements(element, count, b, at, first)

  if count > 0 {
    same_part(element, a, b, at, first)
    same_elements(element, count - 1, a, b, at + element.size, first)
  }
}

spec fn read_last(members: [Member], bytes: [u8?], at: Int, first: Int) -> Outcome {
  last = members.last() else return :valid
  read_part(
    last.layout,
    bytes,
    at + last.offset,
    first + integers_in_members(members[..members.size - 1]),
  )
}

// Two readings of a record can only differ in an open last member.
proof fn same_members(members: [Member], index: Int, a: [u8?], b: [u8?], at: Int, first: Int) {
  spec (of_a, of_b) =
    (read_members(members, index, a, at, first), read_members(members, index, b, at, first))

  require index >= 0
  require every i, member in members { i == members.size - 1 or member.layout.tail is none }
  require every member in members {
    member.layout.tail is not none
      or agree(a, b, at + member.offset, at + member.offset + member.layout.size)
  }

  claim if index < members.size and members[members.size - 1].layout.tail is not none {
    (of_a is not :valid and of_a == of_b)
      or (of_a == read_last(members, a, at, first) and of_b == read_last(members, b, at, first))
  } else {
    of_a == of_b
  }

  if index < members.size and members[index].layout.tail is none {
    own = first + integers_in_members(members[..index])
    same_part(members[index].layout, a, b, at + members[index].offset, own)
    same_members(members, index + 1, a, b, at, first)
  }
}

// More bytes don't change what has already gone wrong.
proof fn failure_lasts(layout: Layout, short: [u8?], long: [u8?], at: Int, first: Int) {
  require agree(short, long, 0, short.size), 0 <= at, at + layout.size <= short.size
  claim read_part(layout, short, at, first) is :valid
    or read_part(layout, short, at, first) == read_part(layout, long, at, first)

  if layout.tail is none {
    same_part(layout, short, long, at, first)
  } else if layout.shape is :slice(element, most) {
    few = slice_count(short.size - at, element.size, most)
    many = slice_count(long.size - at, element.size, most)
    same_elements(element, few, short, long, at, first)
    split_elements(element, few, many - few, long, at, first)
  } else if layout.shape is :record(members) {
    last = members.size - 1
    same_members(members, 0, short, long, at, first)
    failure_lasts(
      members[last].layout,
      short,
      long,
      at + members[last].offset,
      first + integers_in_members(members[..last]),
    )
  }
}

// `long` starts as the value `short` does, and has its later elements from the value `other`.
proof fn stays_valid(layout: Layout, short: [u8?], other: [u8?], long: [u8?], at: Int, first: Int) {
  require agree(short, long, 0, short.size),
    agree(other, long, short.size, long.size),
    other.size == long.size
  require 0 <= at, at + layout.size <= short.size
  require layout.tail is some(tail) and (short.size - at - tail.offset) % tail.stride == 0
  require read_part(layout, short, at, first) is :valid,
    read_part(layout, other, at, first) is :valid
  claim read_part(layout, long, at, first) is :valid

  if layout.shape is :slice(element, most) {
    few = slice_count(short.size - at, element.size, most)
    many = slice_count(long.size - at, element.size, most)
    same_elements(element, few, short, long, at, first)
    if few < many {
      split_elements(element, few, many - few, long, at, first)
      split_elements(element, few, many - few, other, at, first)
      same_elements(element, many - few, other, long, at + few * element.size, first)
    }
  } else if layout.shape is :record(members) {
    last = members.size - 1
    same_members(members, 0, short, long, at, first)
    same_members(members, 0, other, other, at, first)
    stays_valid(
      members[last].layout,
      short,
      other,
      long,
      at + members[last].offset,
      first + integers_in_members(members[..last]),
    )
  }
}

spec fn extended(short: Value, other: Value) -> Value {
  Value { bytes: short.bytes + other.bytes[min(short.bytes.size, other.bytes.size)..] }
}

// Findings that allow for every value of one length also allow for each shorter one that fails.
proof fn include_shorter(
  findings: Findings,
  source: Layout,
  destination: Layout,
  short: Value,
  length: Int,
) {
  spec outcome = read_value(destination, short.bytes)

  require is_value_of(source, short.bytes), destination.size <= short.bytes.size <= length
  require any value: Value {
    value.bytes.size == length and is_value_of(source, value.bytes)
  }

  require every value: Value {
    if value.bytes.size == length and is_value_of(source, value.bytes) {
      findings.include(read_value(destination, value.bytes))
    }
  }

  claim outcome is :valid or findings.include(outcome)

  prove every other: Value {
    if other.bytes.size == length and is_value_of(source, other.bytes) {
      outcome is :valid or findings.include(outcome)
    }
  } by {
    long = extended(short, other)
    if source.tail is not none {
      stays_valid(source, short.bytes, other.bytes, long.bytes, 0, 0)
      failure_lasts(destination, short.bytes, long.bytes, 0, 0)
      prove findings.include(read_value(destination, long.bytes))
    }
  }
}

// A value that's valid as both layouts can be cut down to a shorter one that is.
proof fn cut_down(source: Layout, destination: Layout, long: Value, length: Int) {
  require is_value_of(source, long.bytes), read_value(destination, long.bytes) is :valid
  require has_length(source, length), destination.size <= length <= long.bytes.size
  claim any value: Value {
    value.bytes.size == length
      and is_value_of(source, value.bytes)
      and read_value(destination, value.bytes) is :valid
  }

  short = Value { bytes: long.bytes[..length] }
  failure_lasts(source, short.bytes, long.bytes, 0, 0)
  failure_lasts(destination, short.bytes, long.bytes, 0, 0)
}
