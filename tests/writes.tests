// What happens to a source when a user follows the advice on writing through a view.
import reinterpret { Layout, between, check, check_prefix, uint32 }
import ./layouts { byte, byte_array, byte_slice, flag }

// The rule that README.md gives for a whole view with no skip. No verdict covers any other view.
fn may_write(source: Layout, destination: Layout) -> Bool { check(destination, source) is :safe }

test "a write through a prefix view that's safe both ways can spoil the source" {
  scalars = Layout.slice(Layout.ranged(uint32, [between(0, 0x10_ffff)])).aligned_to(1)
  three = byte_slice(most: 3)
  expect check_prefix(scalars, three) is :safe and check_prefix(three, scalars) is :safe

  // Writing FF FF FF over 00 00 00 00 leaves no source value.
  expect check(byte_slice(), scalars) is :safe_after(conditions)
    and conditions.are_met([0, 0, 0, 0], 1)
    and not conditions.are_met([0xff, 0xff, 0xff, 0], 1)
  expect not may_write(scalars, three)
}

test "a whole view may be written through just if the reverse is always safe" {
  expect may_write(byte_array(4), Layout.integer(uint32))
  expect not may_write(flag(), byte())
}
