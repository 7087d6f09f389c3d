// This file is only here for its proofs, and the package's users can't import it.
import ./checks { Memory, checks_ignore, run_checks }
import ./meaning { Value, defined, has_length, is_value_of, read_value }
import ./reinterpret { Case, Conditions, Integer, Layout, check, check_prefix }

// A view that's called safe never leads to a misaligned load, or to one past the source's end.
pub proof fn a_safe_view_is_aligned_and_in_bounds(
  source: Layout,
  destination: Layout,
  skip: Size,
  address: Size,
) {
  require skip <= destination.max_skip()
  require check(source, destination, skip) is :safe
    or check_prefix(source, destination, skip) is :safe
  require address % source.alignment == 0
  claim (address + skip) % destination.alignment == 0
  claim skip + destination.size <= source.size
}

// Nor does it show a value that's out of range, or one with a byte that was never written.
pub proof fn a_safe_view_is_valid(source: Layout, destination: Layout, skip: Size, bytes: [u8?]) {
  require skip <= destination.max_skip()
  require check(source, destination, skip) is :safe
    or check_prefix(source, destination, skip) is :safe
  require is_value_of(source, bytes)
  claim read_value(destination, bytes[skip..]) is :valid
}

// Whatever a buffer's length or contents, a view that's allowed fits it. The claims on `fit` and
// `fit_prefix` say that the elements then end within it.
pub proof fn an_allowed_view_fits_its_buffer(
  source: Layout,
  destination: Layout,
  skip: Size,
  bytes: [u8],
  address: u64,
) {
  require skip <= destination.max_skip()
  claim if has_length(source, bytes.size) and check(source, destination, skip) returns :safe {
    destination.fit(bytes.size, skip) is not none
  }

  claim if has_length(source, bytes.size)
      and check_prefix(source, destination, skip) returns :safe {
    destination.fit_prefix(bytes.size, skip) is not none
  }

  claim if check(source, destination, skip) returns :safe_after(conditions)
      and conditions.are_met(bytes, address) returns true {
    destination.fit(bytes.size, skip) is not none
  }

  claim if check_prefix(source, destination, skip) returns :safe_after(conditions)
      and conditions.are_met(bytes, address) returns true {
    destination.fit_prefix(bytes.size, skip) is not none
  }
}

// One value that would show its padding is enough to refuse a view, with checks or without. If a
// layout is open, that's a value whose length fits.
pub proof fn a_view_of_padding_is_refused(
  source: Layout,
  destination: Layout,
  skip: Size,
  bytes: [u8?],
) {
  spec are_fixed = source.tail is none and destination.tail is none

  require skip <= destination.max_skip()
  require is_value_of(source, bytes), read_value(destination, bytes[skip..]) is :undefined

  claim if (are_fixed or has_length(destination, bytes.size - skip))
      and check(source, destination, skip) returns verdict {
    verdict is :unusable(_)
  }

  claim if (are_fixed or skip + destination.size <= bytes.size)
      and check_prefix(source, destination, skip) returns verdict {
    verdict is :unusable(_)
  }
}

// `are_met` lets through just the source values that fit, and are valid and aligned as the
// destination.
pub proof fn only_a_fit_value_meets_its_checks(
  source: Layout,
  destination: Layout,
  skip: Size,
  bytes: [u8],
  address: u64,
) {
  spec is_fit = (address + skip) % destination.alignment == 0
    and skip <= bytes.size
    and read_value(destination, defined(bytes)[skip..]) is :valid

  require skip <= destination.max_skip()
  require is_value_of(source, defined(bytes)), address % source.alignment == 0

  claim if check(source, destination, skip) returns :safe_after(conditions)
      and conditions.are_met(bytes, address) returns is_met {
    is_met == (is_fit and has_length(destination, bytes.size - skip))
  }

  claim if check_prefix(source, destination, skip) returns :safe_after(conditions)
      and conditions.are_met(bytes, address) returns is_met {
    is_met == (is_fit and skip + destination.size <= bytes.size)
  }
}

// The checks end the same way whatever the skipped bytes hold, and even if those were never
// written.
pub proof fn skipped_bytes_never_matter(
  source: Layout,
  destination: Layout,
  skip: Size,
  one: Memory,
  other: Memory,
) {
  require skip <= destination.max_skip(), one.is_same_after(skip, other)
  claim if check(source, destination, skip) returns :safe_after(conditions) {
    run_checks(conditions.checks, one, 0) == run_checks(conditions.checks, other, 0)
  }

  claim if check_prefix(source, destination, skip) returns :safe_after(conditions) {
    run_checks(conditions.checks, one, 0) == run_checks(conditions.checks, other, 0)
  }

  if check(source, destination, skip) returns :safe_after(conditions) {
    checks_ignore(skip, conditions.checks, one, other, 0)
  }

  // A prefix view's checks come after the skip too.
  if check_prefix(source, destination, skip) returns :safe_after(conditions) {
    checks_ignore(skip, conditions.checks, one, other, 0)
  }
}

// A whole view with no skip may be written through if the reverse whole view is safe. Whatever
// valid destination is written, and even if its padding is left undefined, it's a valid source.
pub proof fn an_advised_write_keeps_the_source_valid(
  source: Layout,
  destination: Layout,
  written: [u8?],
) {
  require check(destination, source) is :safe, is_value_of(destination, written)
  claim is_value_of(source, written)
}

// A checker that refused everything would keep those rules too.
pub proof fn a_harmless_view_is_called_safe(source: Layout, destination: Layout, skip: Size) {
  require skip <= destination.max_skip()
  require skip + destination.size <= source.size
  require source.alignment % destination.alignment == 0, skip % destination.alignment == 0
  require every value: Value {
    if is_value_of(source, value.bytes) { read_value(destination, value.bytes[skip..]) is :valid }
  }

  claim check_prefix(source, destination, skip) is :safe
  claim if (every length: Size {
    not has_length(source, length) or has_length(destination, length - skip)
  }) {
    check(source, destination, skip) is :safe
  }

  // One case at a time is quicker to prove.
  if check_prefix(source, destination, skip) returns verdict {
    prove verdict is not :unusable(:wrong_size(_, _) | :wrong_lengths(_, _))
    prove verdict is not :unusable(_)
    prove verdict is not :safe_after(Conditions { counterexample: :value(_), .. })
    prove verdict is not :safe_after(Conditions { counterexample: :length(_), .. })
  }

  // A whole view has the same values, so only its lengths can count against it.
  if check(source, destination, skip) returns verdict {
    prove verdict is not :unusable(:reads_padding(_) | :never_valid(_) | :never_aligned(_, _, _))
    prove verdict is not :safe_after(Conditions { counterexample: :value(_), .. })
    prove verdict is not :safe_after(Conditions { counterexample: :address(_), .. })
  }
}

// At an address that's aligned for a record, each of its fields is aligned too.
pub proof fn a_field_is_never_misaligned(fields: List<(Text, Layout)>, index: Size, address: Size) {
  claim if Layout.record(fields) returns record
      and record.shape is :record(members)
      and members.get(index) is some(member)
      and address % record.alignment == 0 {
    (address + member.offset) % member.layout.alignment == 0
  }
}

pub proof fn a_payload_is_never_misaligned(
  tag: Integer,
  cases: List<Case>,
  index: Size,
  address: Size,
) {
  claim if Layout.union(tag, cases) returns layout
      and layout.shape is :union(union)
      and cases.get(index) is some(case)
      and address % layout.alignment == 0 {
    (address + union.payload_offset) % case.payload.alignment == 0
  }
}
