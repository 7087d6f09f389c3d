// This file is only here for its proofs, and the package's users can't import it.
import ./reinterpret { Layout, check, check_prefix }

// A view that's called safe never leads to a misaligned load, or to one past the source's end.
pub proof fn a_safe_view_is_aligned_and_in_bounds(
  source: Layout,
  destination: Layout,
  address: Size,
) {
  require check(source, destination) is :safe or check_prefix(source, destination) is :safe
  require address % source.alignment == 0
  claim address % destination.alignment == 0
  claim destination.size <= source.size
}
