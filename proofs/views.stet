// Why an open layout reads some bytes just as its fixed form for that many does.
part of layout

internal spec fn is_fixed_form(fixed: Layout, open: Layout, room: Int) -> Bool {
  every spot: Spot {
    if spot.bytes.size - spot.at == room { spot.of(fixed) == spot.of(open) }
  }
}

// Any place where a part may be read.
internal spec data Spot { bytes: [u8?], at: Int, first: Int }

internal spec fn Spot.of(self, layout: Layout) -> Outcome { read_part(layout, @bytes, @at, @first) }

proof fn Spot.swap_last(self, members: [Member], last: Member, index: Int) {
  spec earlier = members[..members.size - 1]
  spec inner = Spot { ..self, at: @at + last.offset, first: @first + integers_in_members(earlier) }

  require 0 <= index < members.size, members[members.size - 1].offset == last.offset
  require inner.of(last.layout) == inner.of(members[members.size - 1].layout)
  decreases members.size - index

  claim read_members(earlier + [last], index, @bytes, @at, @first)
    == read_members(members, index, @bytes, @at, @first)

  if index + 1 < members.size { @swap_last(members, last, index + 1) }
}
