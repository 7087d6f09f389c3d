// Why the skipped bytes make no difference to checks that come after them.
part of checks

// Each of these is about checks that are after the skip, or are run on a part that is.
internal proof fn checks_ignore(skip: Int, checks: [Check], one: Memory, other: Memory, at: Int) {
  require one.is_same_after(skip, other), 0 <= at, skip <= at or are_after(checks, skip)
  claim run_checks(checks, one, at) == run_checks(checks, other, at)

  prove every check in checks { run_check(check, one, at) == run_check(check, other, at) } by {
    check_ignores(skip, check, one, other, at)
  }
}

proof fn check_ignores(skip: Int, check: Check, one: Memory, other: Memory, at: Int) {
  require one.is_same_after(skip, other), 0 <= at, skip <= at or is_after(check, skip)
  claim run_check(check, one, at) == run_check(check, other, at)

  match check {
    :address_is_multiple_of(_) | :address_plus_skip_is_multiple_of(_, _) | :length_is(_) => {}
    :value(field) =>
      bits_ignore(skip, field.integer.order, field.integer.size, one, other, at + field.offset)
    :each_element(array) =>
      elements_ignore(skip, array.checks, array.stride, array.count, one, other, at + array.offset)
    :each_in_slice(slice) => {
      count = slice_count(one.bytes.size - (at + slice.offset), slice.stride, slice.most)
      elements_ignore(skip, slice.checks, slice.stride, count, one, other, at + slice.offset)
    }
    :by_tag(union) => {
      prove every branch in union.branches {
        run_checks(branch.checks, one, at) == run_checks(branch.checks, other, at)
      } by {
        checks_ignore(skip, branch.checks, one, other, at)
      }
    }
  }
}

proof fn elements_ignore(
  skip: Int,
  checks: [Check],
  stride: Int,
  count: Int,
  one: Memory,
  other: Memory,
  at: Int,
) {
  require one.is_same_after(skip, other), 0 <= at, skip <= at, 0 <= stride
  claim run_elements(checks, stride, count, one, at)
    == run_elements(checks, stride, count, other, at)

  if count > 0 {
    checks_ignore(skip, checks, one, other, at)
    elements_ignore(skip, checks, stride, count - 1, one, other, at + stride)
  }
}

proof fn bits_ignore(skip: Int, order: ByteOrder, size: Int, one: Memory, other: Memory, at: Int) {
  require one.is_same_after(skip, other), skip <= at
  claim bits_at(order, size, one.bytes, at) == bits_at(order, size, other.bytes, at)

  if size > 0 { bits_ignore(skip, order, size - 1, one, other, at + 1) }
}
