// Decides whether the bytes of one layout can be viewed as another without checking each value.

pub module

import ./checks
import ./decide { decide }
import ./integer
import ./layout
import ./lengths
import ./promises { Conversion }
import ./trail
import ./verdict

pub type Alignment = layout.Alignment

pub type Layout = layout.Layout
pub type Case = layout.Case
pub type Packing = layout.Packing
pub type LayoutError = layout.LayoutError
pub type Tail = layout.Tail
pub type Fit = layout.Fit
pub type Lengths = lengths.Lengths
pub type Integer = integer.Integer
pub type ByteOrder = integer.ByteOrder
pub type Interval = integer.Interval

pub type Verdict = verdict.Verdict
pub type Reason = verdict.Reason
pub type Conditions = verdict.Conditions
pub type Counterexample = verdict.Counterexample
pub type BadValue = verdict.BadValue
pub type Sample = trail.Sample

pub type Check = checks.Check
pub type ValueCheck = checks.ValueCheck
pub type ElementChecks = checks.ElementChecks
pub type SliceChecks = checks.SliceChecks
pub type TagChecks = checks.TagChecks
pub type Branch = checks.Branch

// These are little-endian. For the other order, write `uint32.big_endian()`.
pub const uint8: Integer = Integer { size: 1 }
pub const uint16: Integer = Integer { size: 2 }
pub const uint32: Integer = Integer { size: 4 }
pub const uint64: Integer = Integer { size: 8 }
pub const int8: Integer = Integer { size: 1, is_signed: true }
pub const int16: Integer = Integer { size: 2, is_signed: true }
pub const int32: Integer = Integer { size: 4, is_signed: true }
pub const int64: Integer = Integer { size: 8, is_signed: true }

// The values from low to high, including both.
pub fn between(low: i128, high: i128) -> Interval { Interval { low, high } }

pub fn exactly(value: i128) -> Interval { between(value, value) }

// Decides whether every valid source value can be read as a destination of the same length.
//
// A whole view with no skip may be written through if the reverse whole view is always safe, so if
// `check(destination, source)` is `:safe`. No verdict covers writing through any other view.
//
// The view starts after `skip` bytes, and has to be aligned there. The answer's offsets, sizes and
// lengths include those bytes, and its checks are run on the whole source and its address.
pub fn check(source: Layout, destination: Layout, skip: Size = 0) -> Verdict {
  require skip <= destination.max_skip()

  spec conversion = Conversion { source, destination, view: :whole, skip }

  claim if skip == 0 and source == destination { result is :safe }
  claim (result is :unusable(:wrong_size(_, _)))
    == (source.tail is none and destination.tail is none and skip + destination.size != source.size)
  claim promises.respects_lengths(result, conversion)
  claim promises.respects_alignment(result, conversion)
  claim promises.respects_values(result, conversion)
  claim promises.has_exact_checks(result, conversion)
  claim promises.can_be_met(result, source)
  claim promises.stays_in_bounds(result, conversion)
  claim promises.reads_no_skipped_byte(result, skip)

  decide(Conversion { source, destination, view: :whole, skip })
}

// Like `check`, but the destination may be shorter, and then only covers the first bytes after the
// skip. A slice takes as many elements as there's room for, up to its most count.
//
// No verdict covers writing through a prefix view, even if it's safe in both directions.
pub fn check_prefix(source: Layout, destination: Layout, skip: Size = 0) -> Verdict {
  require skip <= destination.max_skip()

  spec conversion = Conversion { source, destination, view: :prefix, skip }

  claim if skip == 0 and source == destination { result is :safe }
  claim (result is :unusable(:wrong_size(_, _)))
    == (source.tail is none and destination.tail is none and skip + destination.size > source.size)
  claim promises.respects_lengths(result, conversion)
  claim promises.respects_alignment(result, conversion)
  claim promises.respects_values(result, conversion)
  claim promises.has_exact_checks(result, conversion)
  claim promises.can_be_met(result, source)
  claim promises.stays_in_bounds(result, conversion)
  claim promises.reads_no_skipped_byte(result, skip)

  decide(Conversion { source, destination, view: :prefix, skip })
}
