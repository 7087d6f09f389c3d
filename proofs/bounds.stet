// Why checks never reach past the end of their bytes, whatever those hold.
part of checks

proof fn widen(checks: [Check], size: Int, larger: Int) {
  require are_within(checks, size), size <= larger
  claim are_within(checks, larger)

  prove every check in checks { is_within(check, larger) } by {
    if check is :by_tag(union) {
      prove every branch in union.branches { are_within(branch.checks, larger) } by {
        widen(branch.checks, size, larger)
      }
    }
  }
}

proof fn has_bits(order: ByteOrder, size: Int, memory: Memory, at: Int) {
  require memory.is_written(), 0 <= at, at + size <= memory.bytes.size
  claim bits_at(order, size, memory.bytes, at) is not none

  if size > 0 { has_bits(order, size - 1, memory, at + 1) }
}

internal proof fn checks_stay_in(checks: [Check], size: Int, memory: Memory, at: Int) {
  require are_within(checks, size), memory.is_written(), 0 <= at, at + size <= memory.bytes.size
  claim run_checks(checks, memory, at) is not :read_padding

  prove every check in checks { run_check(check, memory, at) is not :read_padding } by {
    check_stays_in(check, size, memory, at)
  }
}

proof fn check_stays_in(check: Check, size: Int, memory: Memory, at: Int) {
  require is_within(check, size), memory.is_written(), 0 <= at, at + size <= memory.bytes.size
  claim run_check(check, memory, at) is not :read_padding

  match check {
    :address_is_multiple_of(_) | :address_plus_skip_is_multiple_of(_, _) | :length_is(_) => {}
    :value(field) => has_bits(field.integer.order, field.integer.size, memory, at + field.offset)
    :each_element(array) =>
      elements_stay_in(array.checks, array.stride, array.count, memory, at + array.offset)
    :each_in_slice(slice) => {
      count = slice_count(memory.bytes.size - (at + slice.offset), slice.stride, slice.most)

      // A slice only has the elements that there's room for.
      elements_stay_in(slice.checks, slice.stride, count, memory, at + slice.offset)
    }
    :by_tag(union) => {
      prove every branch in union.branches {
        run_checks(branch.checks, memory, at) is not :read_padding
      } by {
        checks_stay_in(branch.checks, size, memory, at)
      }
    }
  }
}

proof fn elements_stay_in(checks: [Check], stride: Int, count: Int, memory: Memory, at: Int) {
  require are_within(checks, stride), memory.is_written()
  require 0 <= at, 0 <= stride, at + count * stride <= memory.bytes.size
  claim run_elements(checks, stride, count, memory, at) is not :read_padding

  if count > 0 {
    checks_stay_in(checks, stride, memory, at)
    elements_stay_in(checks, stride, count - 1, memory, at + stride)
  }
}
