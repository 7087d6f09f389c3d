// Why an open layout reads some bytes just as its fixed form for that many does.
part of layout

// Anywhere that a part may be read.
spec data Spot { bytes: [u8?], at: Int }

// Reads a part there, whose integers are numbered from `first`.
spec fn Spot.of(self, layout: Layout, first: Int) -> Outcome {
  read_part(layout, @bytes, @at, first)
}

spec fn is_fixed_form(fixed: Layout, open: Layout, room: Int) -> Bool {
  every spot: Spot {
    every first: Number {
      if spot.bytes.size - spot.at == room {
        spot.of(fixed, first.value) == spot.of(open, first.value)
      }
    }
  }
}

proof fn last_member_is_fixed(
  fixed: Layout,
  open: Layout,
  members: [Member],
  last: Member,
  room: Int,
) {
  spec count = members.size - 1

  require open.shape is :record(own) and identical(own[..], members), count >= 0
  require fixed.shape is :record(own) and identical(own[..], members[..count] + [last])
  require members[count].offset == last.offset,
    is_fixed_form(last.layout, members[count].layout, room - last.offset)

  claim is_fixed_form(fixed, open, room)

  prove every spot: Spot {
    every first: Number {
      if spot.bytes.size - spot.at == room {
        spot.of(fixed, first.value) == spot.of(open, first.value)
      }
    }
  } by {
    spot.swap_last(members, last, 0, first.value)
  }
}

proof fn Spot.swap_last(self, members: [Member], last: Member, index: Int, first: Int) {
  spec earlier = members[..members.size - 1]
  spec (inner, own) = (Spot { ..self, at: @at + last.offset }, first + integers_in_members(earlier))

  require 0 <= index < members.size, members[members.size - 1].offset == last.offset
  require inner.of(last.layout, own) == inner.of(members[members.size - 1].layout, own)
  decreases members.size - index

  claim read_members(earlier + [last], index, @bytes, @at, first)
    == read_members(members, index, @bytes, @at, first)

  if index + 1 < members.size { @swap_last(members, last, index + 1, first) }
}
