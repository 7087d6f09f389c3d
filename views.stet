// Which lengths a layout fits when it's the destination, and what it makes of each.
part of layout

// A whole view has to use every byte, and a prefix view may leave some over.
internal type View = whole | prefix

// How many elements a layout's slice has at some length, and how many bytes come after the layout.
// The count is 0 if there's no slice.
pub data Fit { count: Size, left_over: Size }

// Whether the count is the one that's read, and the layout then ends `left_over` before the length.
spec fn Fit.is_right_for(self, layout: Layout, length: Int) -> Bool {
  has_length(layout, length - @left_over) and match layout.tail {
    some(tail) => @count == slice_count(length - tail.offset, tail.stride, tail.most)
      and tail.offset + @count * tail.stride + @left_over == length
    none => @count == 0
  }
}

// Returns what a whole view makes of this length, or none if the layout can't have just as many
// bytes as come after the skip.
pub fn Layout.fit(self, length: Size, skip: Size = 0) -> Fit? {
  require skip <= @max_skip()
  claim (result is not none) == fits(self, :whole, length - skip)
  claim if result is some(found) {
    found.is_right_for(self, length - skip) and found.left_over == 0
  }

  fit = try @fit_prefix(length, skip)
  if fit.left_over == 0 { fit } else { none }
}

// Returns what a prefix view makes of this length, or none if it's too short. Skipped bytes don't
// count as left over.
pub fn Layout.fit_prefix(self, length: Size, skip: Size = 0) -> Fit? {
  require skip <= @max_skip()
  claim (result is not none) == fits(self, :prefix, length - skip)
  claim if result is some(found) { found.is_right_for(self, length - skip) }

  room = length - skip
  if room < @size { return none }
  Tail { offset, stride, most, .. } = @tail else return Fit { count: 0, left_over: room - @size }
  count = elements_in(room - offset, stride, most)
  Fit { count, left_over: room - offset - count * stride }
}

// Returns the largest skip that keeps the layout's size, and any most count, within 2^56 bytes.
pub fn Layout.max_skip(self) -> Size {
  if @tail is some(tail) and tail.most is some(count) {
    return max_size - (tail.offset + count * tail.stride)
  }

  max_size - @size
}

// Returns the layout with this many bytes of padding before it, and none added after.
internal fn Layout.after_padding(take self, count: Size) -> Layout {
  require count <= @max_skip()
  claim if count == 0 { identical(result, self) }
  claim result.size == count + @size, result.alignment == @alignment, result.is_open() == @is_open()
  claim every length: Size {
    has_length(result, length) == has_length(self, length - count)
  }

  claim every value: Value {
    if count <= value.bytes.size {
      read_value(result, value.bytes) == read_value(self, value.bytes[count..])
    }
  } by {
    part_after(count, self, value.bytes, 0, 0)
  }

  if count == 0 { return self }
  Layout {
    size: count + @size,
    alignment: @alignment,
    tail: @tail.map(tail => Tail { ..tail, offset: count + tail.offset }),
    integer_count: @integer_count,
    shape: :record([Member { name: "", offset: count, layout: self }]),
  }
}

// The lengths include the skipped bytes.
internal fn Layout.lengths_that_fit(self, view: View, skip: Size = 0) -> Lengths {
  require skip <= @max_skip()
  claim every length: Size { result.include(length) == fits(self, view, length - skip) }

  shortest = skip + @size
  if view == :prefix { return Lengths { shortest, longest: max_size } }
  Tail { offset, stride, most, .. } = @tail else return Lengths { shortest, longest: shortest }
  start = skip + offset
  count = elements_in(max_size - start, stride, most)
  Lengths { shortest, longest: start + count * stride, step: stride }
}

// Returns the layout with an array in place of its slice, of as many elements as there's room for.
internal fn Layout.fixed_within(self, room: Size) -> Layout {
  require @is_open(), @size <= room
  claim result.tail is none, result.size <= room, result.integer_count == @integer_count
  claim is_fixed_form(result, self, room)

  match @shape {
    :slice(element, most) => {
      count = elements_in(room, element.size, most)
      @with_shape(:array(element, count), element.size * count)
    }
    :record(members) => {
      Member { name, offset, layout } = members[members.size - 1]
      last = Member { name, offset, layout: layout.fixed_within(room - offset) }
      size = offset + last.layout.size
      spec swapped = last
      fixed = @with_shape(:record(members[..members.size - 1] + [last]), size)
      proof last_member_is_fixed(fixed, self, members, swapped, room)
      fixed
    }
    else => panic("only a slice or a record is open")
  }
}

fn Layout.with_shape(self, take shape: Shape, size: Size) -> Layout {
  proved require is_consistent(shape, size, @integer_count), is_tail_of(none, shape, size)

  Layout { size, alignment: @alignment, shape, integer_count: @integer_count }
}
