// Which lengths a layout fits when it's the destination, and what it makes of each.
part of layout

// A whole view has to use every byte, and a prefix view may leave some over.
internal type View = whole | prefix

// How many elements a layout's slice has at some length, and how many bytes come after the layout.
// The count is 0 if there's no slice.
pub data Fit { count: Size, left_over: Size }

// Returns what a whole view makes of this length, or none if the layout can't have just that many
// bytes.
pub fn Layout.fit(self, length: Size) -> Fit? {
  fit = try @fit_prefix(length)
  if fit.left_over == 0 { fit } else { none }
}

// Returns what a prefix view makes of this length, or none if it's too short.
pub fn Layout.fit_prefix(self, length: Size) -> Fit? {
  if length < @size { return none }
  Tail { offset, stride, most, .. } = @tail else return Fit { count: 0, left_over: length - @size }
  count = elements_in(length - offset, stride, most)
  Fit { count, left_over: length - offset - count * stride }
}

internal fn Layout.lengths_that_fit(self, view: View) -> Lengths {
  match view {
    :whole => @lengths()
    :prefix => Lengths { shortest: @size, longest: max_size }
  }
}
