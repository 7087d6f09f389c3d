// This file is only here for its proofs, and the package's users can't import it.
import ./reinterpret { Case, Integer, Layout, check, check_prefix }

// A view that's called safe never leads to a misaligned load, or to one past the source's end.
pub proof fn a_safe_view_is_aligned_and_in_bounds(
  source: Layout,
  destination: Layout,
  address: Size,
) {
  require check(source, destination) is :safe or check_prefix(source, destination) is :safe
  require address % source.alignment == 0
  claim address % destination.alignment == 0
  claim destination.size <= source.size
}

// At an address that's aligned for a record, each of its fields is aligned too.
pub proof fn a_field_is_never_misaligned(fields: List<(Text, Layout)>, index: Size, address: Size) {
  claim if Layout.record(fields) returns record
      and record.shape is :record(members)
      and members.get(index) is some(member)
      and address % record.alignment == 0 {
    (address + member.offset) % member.layout.alignment == 0
  }
}

pub proof fn a_payload_is_never_misaligned(
  tag: Integer,
  cases: List<Case>,
  index: Size,
  address: Size,
) {
  claim if Layout.union(tag, cases) returns layout
      and layout.shape is :union(union)
      and cases.get(index) is some(case)
      and address % layout.alignment == 0 {
    (address + union.payload_offset) % case.payload.alignment == 0
  }
}
