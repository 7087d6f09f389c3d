// The answer that a caller gets.
part printing

import ./checks { Check, Memory, all_pass, describe, have_sorted_intervals, name_or, run_checks }
import ./layout { Alignment }
import ./lengths { Lengths }
import ./meaning { defined }
import ./trail { Sample }

pub type Verdict = safe | safe_after(Conditions) | unusable(Reason)

// The checks that have to pass first, and an example of what they stop. That's a value if there is
// one, else a length, else an address. An open source has `source_lengths`, and its size is the
// shortest of them.
pub data Conditions {
  source_size: Size,
  source_lengths: Lengths? = none,
  checks: List<Check>,
  counterexample: Counterexample,
}

pub type Counterexample =
  | value(BadValue)
  | length(Size)   // This is the source's shortest length that doesn't fit.
  | address(Size)  // This is aligned for the source, and leaves the view misaligned.

// Bytes that are valid as the source and not as the destination, with the name and offset of the
// destination's first integer that's out of range or undefined.
pub data BadValue { sample: Sample, name: Text, offset: Size }

// If several apply, the first is given. A wrong size is :wrong_lengths if either layout is open.
pub type Reason =
  | wrong_size(source: Size, destination: Size)
  | wrong_lengths(source: Lengths, destination: Lengths)
  | reads_padding(BadValue)  // No check can help, since it would have to read the padding too.
  | never_valid(BadValue)    // Every source value would fail the checks.
  | never_aligned(skip: Size, source: Alignment, destination: Alignment)

// Says whether a source value with these bytes, at this address, may be viewed as the destination.
// The bytes are trusted to be valid as the source. It's false if the source can't have that many.
pub fn Conditions.are_met(self, bytes: [u8], address: u64) -> Bool {
  claim if have_sorted_intervals(@checks) {
    result
      == (@allow(bytes.size)
        and run_checks(@checks, Memory { bytes: defined(bytes), address }, 0) is :passed)
  }

  is_source_length = @source_lengths?.has(bytes.size) else (bytes.size == @source_size)
  is_source_length and all_pass(@checks, bytes, address)
}

internal spec fn Conditions.allow(self, length: Int) -> Bool {
  if @source_lengths is some(lengths) { lengths.include(length) } else { length == @source_size }
}
