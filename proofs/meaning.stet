// Facts about reading bytes, which follow from what a layout means.
part of meaning

internal proof fn no_bytes_are_valid(layout: Layout, bytes: [u8?], at: Int, first: Int) {
  require layout.size == 0, layout.tail is none
  claim read_part(layout, bytes, at, first) is :valid

  if layout.shape is :array(element, count) {
    if count > 0 { no_bytes_are_valid(element, bytes, at, first) }
    repeats_in_place(element, count, bytes, at, first)
  }

  if layout.shape is :record(members) {
    prove every i, member in members {
      read_part(member.layout, bytes, at + member.offset, first + integers_in_members(members[..i]))
        is :valid
    } by {
      no_bytes_are_valid(
        member.layout,
        bytes,
        at + member.offset,
        first + integers_in_members(members[..i]),
      )
    }

    members_are_valid(members, 0, bytes, at, first)
  }
}

proof fn repeats_in_place(element: Layout, count: Int, bytes: [u8?], at: Int, first: Int) {
  require count <= 0 or (element.size == 0 and read_part(element, bytes, at, first) is :valid)
  claim read_elements(element, count, bytes, at, first) is :valid

  if count > 0 { repeats_in_place(element, count - 1, bytes, at, first) }
}

proof fn members_are_valid(members: [Member], index: Int, bytes: [u8?], at: Int, first: Int) {
  require every i, member in members {
    read_part(member.layout, bytes, at + member.offset, first + integers_in_members(members[..i]))
      is :valid
  }

  decreases members.size - index
  claim read_members(members, index, bytes, at, first) is :valid

  if 0 <= index < members.size { members_are_valid(members, index + 1, bytes, at, first) }
}

internal proof fn split_elements(
  element: Layout,
  some_count: Int,
  rest: Int,
  bytes: [u8?],
  at: Int,
  first: Int,
) {
  require some_count >= 0, rest >= 0
  claim read_elements(element, some_count + rest, bytes, at, first)
    == read_elements(element, some_count, bytes, at, first)
      .then(read_elements(element, rest, bytes, at + some_count * element.size, first))

  if some_count > 0 {
    split_elements(element, some_count - 1, rest, bytes, at + element.size, first)
  }
}

// An array of rows is read as one array of all their cells.
internal proof fn flatten(
  row: Layout,
  cell: Layout,
  width: Int,
  count: Int,
  bytes: [u8?],
  at: Int,
  first: Int,
) {
  require row.shape is :array(inner, n) and identical(inner, cell) and n == width, count >= 0
  claim read_elements(row, count, bytes, at, first)
    == read_elements(cell, width * count, bytes, at, first)

  if count > 0 {
    flatten(row, cell, width, count - 1, bytes, at + row.size, first)
    split_elements(cell, width, width * (count - 1), bytes, at, first)
  }
}

// A record that's just one member is read as that member.
internal proof fn unwrap(
  outer: Layout,
  inner: Layout,
  count: Int,
  bytes: [u8?],
  at: Int,
  first: Int,
) {
  require outer.shape is :record([only]) and identical(only.layout, inner), inner.size == outer.size
  claim read_elements(outer, count, bytes, at, first)
    == read_elements(inner, count, bytes, at, first)

  if count > 0 and outer.shape is :record(members) {
    unwrap(outer, inner, count - 1, bytes, at + outer.size, first)
    unfold read_part(outer, bytes, at, first)
  }
}

// A part that comes after some skipped bytes is read just as it would be without them.
internal proof fn part_after(skip: Int, layout: Layout, bytes: [u8?], at: Int, first: Int) {
  require 0 <= skip <= bytes.size, at >= 0
  claim read_part(layout, bytes, skip + at, first) == read_part(layout, bytes[skip..], at, first)

  match layout.shape {
    :integer(integer, _) => bits_after(skip, integer.order, integer.size, bytes, at)
    :array(element, count) => elements_after(skip, element, count, bytes, at, first)
    :slice(element, most) => {
      count = slice_count(bytes.size - skip - at, element.size, most)
      elements_after(skip, element, count, bytes, at, first)
    }
    :record(members) => members_after(skip, members, 0, bytes, at, first)
    :union(union) => {
      bits_after(skip, union.tag.order, union.tag.size, bytes, at)
      if number_at(union.tag, bytes, skip + at) is some(tag)
          and union.cases.find_where(case => is_among(tag, case.tags)) is some(index) {
        own_first = first + 1 + integers_in_cases(union.cases[..index])
        part_after(skip, union.cases[index].payload, bytes, at + union.payload_offset, own_first)
      }
    }
  }
}

proof fn elements_after(skip: Int, element: Layout, count: Int, bytes: [u8?], at: Int, first: Int) {
  require 0 <= skip <= bytes.size, at >= 0
  claim read_elements(element, count, bytes, skip + at, first)
    == read_elements(element, count, bytes[skip..], at, first)

  if count > 0 {
    part_after(skip, element, bytes, at, first)
    elements_after(skip, element, count - 1, bytes, at + element.size, first)
  }
}

proof fn members_after(
  skip: Int,
  members: [Member],
  index: Int,
  bytes: [u8?],
  at: Int,
  first: Int,
) {
  require 0 <= skip <= bytes.size, at >= 0
  claim read_members(members, index, bytes, skip + at, first)
    == read_members(members, index, bytes[skip..], at, first)

  if 0 <= index < members.size {
    own_first = first + integers_in_members(members[..index])
    part_after(skip, members[index].layout, bytes, at + members[index].offset, own_first)
    members_after(skip, members, index + 1, bytes, at, first)
  }
}

proof fn bits_after(skip: Int, order: ByteOrder, size: Int, bytes: [u8?], at: Int) {
  require 0 <= skip <= bytes.size, at >= 0
  claim bits_at(order, size, bytes, skip + at) == bits_at(order, size, bytes[skip..], at)

  if size > 0 { bits_after(skip, order, size - 1, bytes, at + 1) }
}
