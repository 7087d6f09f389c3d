// Which lengths a layout fits when it's the destination, and what it makes of each.
part of layout

// A whole view has to use every byte, and a prefix view may leave some over.
internal type View = whole | prefix

// How many elements a layout's slice has at some length, and how many bytes come after the layout.
// The count is 0 if there's no slice.
pub data Fit { count: Size, left_over: Size }

// Returns what a whole view makes of this length, or none if the layout can't have just that many
// bytes.
pub fn Layout.fit(self, length: Size) -> Fit? {
  fit = try @fit_prefix(length)
  if fit.left_over == 0 { fit } else { none }
}

// Returns what a prefix view makes of this length, or none if it's too short.
pub fn Layout.fit_prefix(self, length: Size) -> Fit? {
  if length < @size { return none }
  Tail { offset, stride, most, .. } = @tail else return Fit { count: 0, left_over: length - @size }
  count = elements_in(length - offset, stride, most)
  Fit { count, left_over: length - offset - count * stride }
}

internal fn Layout.lengths_that_fit(self, view: View) -> Lengths {
  match view {
    :whole => @lengths()
    :prefix => Lengths { shortest: @size, longest: max_size }
  }
}

// Returns the layout with an array in place of its slice, of as many elements as there's room for.
internal fn Layout.fixed_within(self, room: Size) -> Layout {
  require @is_open(), @size <= room

  match @shape {
    :slice(element, most) => {
      count = elements_in(room, element.size, most)
      @with_shape(:array(element, count), element.size * count)
    }
    :record(members) => {
      Member { name, offset, layout } = members[members.size - 1]
      last = Member { name, offset, layout: layout.fixed_within(room - offset) }
      size = offset + last.layout.size
      @with_shape(:record(members[..members.size - 1] + [last]), size)
    }
    else => panic("only a slice or a record is open")
  }
}

fn Layout.with_shape(self, take shape: Shape, size: Size) -> Layout {
  Layout { size, alignment: @alignment, shape, integer_count: @integer_count }
}
