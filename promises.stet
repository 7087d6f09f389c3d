// What `check` and `check_prefix` promise of a verdict. meaning.stet says what makes bytes a value,
// and `run_checks` in checks.stet says what it means to run checks.
import ./checks { Check, Memory, Run, are_after, have_sorted_intervals, run_checks }
import ./layout { Layout, View }
import ./meaning { Outcome, Value, fits, has_length, is_value_of, read_value }
import ./survey { Fault }
import ./trail { Sample }
import ./verdict { Conditions, Verdict }

// What a caller asks about: a view of the source as the destination, after `skip` unread bytes.
internal data Conversion { source: read Layout, destination: read Layout, view: View, skip: Size }

// Whether a verdict is right about which of the source's lengths fit.
internal spec fn respects_lengths(verdict: Verdict, conversion: Conversion) -> Bool {
  source = conversion.source
  is_wrong_size = verdict is :unusable(:wrong_size(_, _) | :wrong_lengths(_, _))
  is_wrong_size == conversion.never_fits() and match verdict {
    :safe | :safe_after(Conditions { counterexample: :address(_), .. }) => conversion.always_fits()
    :safe_after(Conditions { counterexample: :length(first), .. }) => has_length(source, first)
      and not conversion.fits(first)
      and every length: Size {
        if length < first and has_length(source, length) { conversion.fits(length) }
      }
    else => true
  }
}

// Whether a verdict is right about addresses, for a source that may be at any multiple of its
// alignment.
internal spec fn respects_alignment(verdict: Verdict, conversion: Conversion) -> Bool {
  Conversion { source, destination, skip, .. } = conversion
  is_skip_aligned = skip % destination.alignment == 0
  is_always_aligned = is_skip_aligned and source.alignment % destination.alignment == 0
  needed: Check = if is_skip_aligned {
    :address_is_multiple_of(destination.alignment)
  } else {
    :address_plus_skip_is_multiple_of(skip, destination.alignment)
  }

  match verdict {
    :safe => is_always_aligned
    :safe_after(conditions) => (is_always_aligned or conditions.checks.first() == needed)
      and (if conditions.counterexample is :address(at) {
        at % source.alignment == 0 and (at + skip) % destination.alignment != 0
      } else {
        true
      })
    :unusable(:never_aligned(given, ours, theirs)) => given == skip
      and ours == source.alignment
      and theirs == destination.alignment
      and skip % min(ours, theirs) != 0
      and every address: Size {
        address % source.alignment != 0 or (address + skip) % destination.alignment != 0
      }
    :unusable(_) => true
  }
}

// Whether a verdict is right about every valid source value whose length fits, whatever its padding
// holds and even if that's undefined.
internal spec fn respects_values(verdict: Verdict, conversion: Conversion) -> Bool {
  match verdict {
    :safe => conversion.is_always_valid()
    :safe_after(conditions) => conversion.never_reads_padding()
      and match conditions.counterexample {
        :value(bad) =>
          conversion.has_example(bad.sample, :invalid_value) and conversion.is_ever_valid()
        :length(_) | :address(_) => conversion.is_always_valid()
      }
    :unusable(:reads_padding(bad)) => conversion.has_example(bad.sample, :padding_read)
    :unusable(:never_valid(bad)) => conversion.has_example(bad.sample, :invalid_value)
      and not conversion.is_ever_valid()
      and conversion.never_reads_padding()
    :unusable(:never_aligned(_, _, _)) =>
      conversion.is_ever_valid() and conversion.never_reads_padding()
    :unusable(:wrong_size(_, _) | :wrong_lengths(_, _)) => true
  }
}

// Whether a verdict's checks pass just the source values that fit and are valid and aligned as the
// destination, and stop the others without reading an undefined byte.
internal spec fn has_exact_checks(verdict: Verdict, conversion: Conversion) -> Bool {
  :safe_after(conditions) = verdict else return true
  conditions.source_size == conversion.source.size
    and (every length: Size {
      conditions.allow(length) == has_length(conversion.source, length)
    })
    and have_sorted_intervals(conditions.checks)
    and are_exact(conditions.checks, conversion)
}

internal spec fn are_exact(checks: [Check], conversion: Conversion) -> Bool {
  every memory: Memory {
    if is_value_of(conversion.source, memory.bytes)
        and memory.address >= 0
        and memory.address % conversion.source.alignment == 0 {
      run_checks(checks, memory, 0) == conversion.right_run(memory)
    }
  }
}

// Whether some source value passes a verdict's checks, at an address that the source can have.
internal spec fn can_be_met(verdict: Verdict, source: Layout) -> Bool {
  verdict is not :safe_after(conditions) or can_pass(conditions.checks, source)
}

internal spec fn can_pass(checks: [Check], source: Layout) -> Bool {
  any memory: Memory {
    is_value_of(source, memory.bytes)
      and 0 < memory.address <= 1 << 56
      and memory.address % source.alignment == 0
      and run_checks(checks, memory, 0) is :passed
  }
}

// Whether a verdict's checks stay inside any buffer of a length that the source can have, and only
// pass one that fits. It needn't be aligned or valid as the source.
internal spec fn stays_in_bounds(verdict: Verdict, conversion: Conversion) -> Bool {
  verdict is not :safe_after(conditions) or are_in_bounds(conditions.checks, conversion)
}

internal spec fn are_in_bounds(checks: [Check], conversion: Conversion) -> Bool {
  every memory: Memory {
    if has_length(conversion.source, memory.bytes.size) and memory.is_written() {
      run_checks(checks, memory, 0) is :stopped
        or (run_checks(checks, memory, 0) is :passed and conversion.fits(memory.bytes.size))
    }
  }
}

internal spec fn reads_no_skipped_byte(verdict: Verdict, skip: Int) -> Bool {
  verdict is not :safe_after(conditions) or are_after(conditions.checks, skip)
}

// What follows are the terms that those promises use.

internal spec fn Conversion.fits(self, length: Int) -> Bool {
  fits(@destination, @view, length - @skip)
}

// What the view makes of a whole source's bytes.
internal spec fn Conversion.outcome(self, bytes: [u8?]) -> Outcome {
  if @skip <= bytes.size { read_value(@destination, bytes[@skip..]) } else { :undefined }
}

internal spec fn Conversion.judges(self, bytes: [u8?]) -> Bool {
  is_value_of(@source, bytes) and @fits(bytes.size)
}

spec fn Conversion.always_fits(self) -> Bool {
  every length: Size {
    if has_length(@source, length) { @fits(length) }
  }
}

spec fn Conversion.never_fits(self) -> Bool {
  every length: Size {
    if has_length(@source, length) { not @fits(length) }
  }
}

spec fn Conversion.is_always_valid(self) -> Bool {
  every value: Value {
    if @judges(value.bytes) { @outcome(value.bytes) is :valid }
  }
}

internal spec fn Conversion.is_ever_valid(self) -> Bool {
  any value: Value { @judges(value.bytes) and @outcome(value.bytes) is :valid }
}

spec fn Conversion.never_reads_padding(self) -> Bool {
  every value: Value {
    if @judges(value.bytes) { @outcome(value.bytes) is not :undefined }
  }
}

// Whether the sample is a source value that fits and shows the fault, and no shorter one does.
internal spec fn Conversion.has_example(self, sample: Sample, fault: Fault) -> Bool {
  value = Value { bytes: sample.contents() }
  @fails_on(value.bytes, fault) and every other: Value {
    if @fails_on(other.bytes, fault) { value.bytes.size <= other.bytes.size }
  }
}

spec fn Conversion.fails_on(self, bytes: [u8?], fault: Fault) -> Bool {
  @judges(bytes) and match fault {
    :invalid_value => @outcome(bytes) is :invalid(_)
    :padding_read => @outcome(bytes) is :undefined
  }
}

// How checks should end on a source value.
internal spec fn Conversion.right_run(self, memory: Memory) -> Run {
  if @is_placed_in(memory) and @outcome(memory.bytes) is :valid { :passed } else { :stopped }
}

// Whether the view is aligned there, and the length fits.
internal spec fn Conversion.is_placed_in(self, memory: Memory) -> Bool {
  (memory.address + @skip) % @destination.alignment == 0 and @fits(memory.bytes.size)
}
