// What `check` and `check_prefix` promise of a verdict.
import ./checks { Check, Memory, Run, are_after, have_sorted_intervals, run_checks }
import ./layout { Layout, View }
import ./meaning { Value, fits, has_length, is_value_of, read_value }
import ./survey { Fault }
import ./verdict { BadValue, Conditions, Verdict }

// Whether a verdict is right about which of the source's lengths fit.
internal spec fn respects_lengths(
  verdict: Verdict,
  source: Layout,
  destination: Layout,
  view: View,
) -> Bool {
  is_wrong_size = verdict is :unusable(:wrong_size(_, _) | :wrong_lengths(_, _))
  is_wrong_size == never_fits(source, destination, view) and match verdict {
    :safe | :safe_after(Conditions { counterexample: :address(_), .. }) =>
      always_fits(source, destination, view)
    :safe_after(Conditions { counterexample: :length(first), .. }) => has_length(source, first)
      and not fits(destination, view, first)
      and every length: Size {
        if length < first and has_length(source, length) { fits(destination, view, length) }
      }
    else => true
  }
}

internal spec fn always_fits(source: Layout, destination: Layout, view: View) -> Bool {
  every length: Size {
    if has_length(source, length) { fits(destination, view, length) }
  }
}

spec fn never_fits(source: Layout, destination: Layout, view: View) -> Bool {
  every length: Size {
    if has_length(source, length) { not fits(destination, view, length) }
  }
}

// Whether a verdict is right about addresses, for a source that may be at any multiple of its
// alignment.
internal spec fn respects_alignment(
  verdict: Verdict,
  source: Layout,
  destination: Layout,
  skip: Size,
) -> Bool {
  is_skip_aligned = skip % destination.alignment == 0
  is_always_aligned = is_skip_aligned and source.alignment % destination.alignment == 0
  needed: Check = if is_skip_aligned {
    :address_is_multiple_of(destination.alignment)
  } else {
    :address_plus_skip_is_multiple_of(skip, destination.alignment)
  }

  match verdict {
    :safe => is_always_aligned
    :safe_after(conditions) => (is_always_aligned or conditions.checks.first() == needed)
      and (if conditions.counterexample is :address(at) {
        at % source.alignment == 0 and (at + skip) % destination.alignment != 0
      } else {
        true
      })
    :unusable(:never_aligned(given, ours, theirs)) => given == skip
      and ours == source.alignment
      and theirs == destination.alignment
      and skip % min(ours, theirs) != 0
      and every address: Size {
        address % source.alignment != 0 or (address + skip) % destination.alignment != 0
      }
    :unusable(_) => true
  }
}

// Whether a verdict is right about every valid source value whose length fits, whatever its padding
// holds and even if that's undefined.
internal spec fn respects_values(
  verdict: Verdict,
  source: Layout,
  destination: Layout,
  view: View,
) -> Bool {
  match verdict {
    :safe => are_all_valid(source, destination, view)
    :safe_after(conditions) => never_reads_padding(source, destination, view)
      and match conditions.counterexample {
        :value(bad) => is_example(bad, :invalid_value, source, destination, view)
          and is_any_valid(source, destination, view)
        :length(_) | :address(_) => are_all_valid(source, destination, view)
      }
    :unusable(:reads_padding(bad)) => is_example(bad, :padding_read, source, destination, view)
    :unusable(:never_valid(bad)) => is_example(bad, :invalid_value, source, destination, view)
      and not is_any_valid(source, destination, view)
      and never_reads_padding(source, destination, view)
    :unusable(:never_aligned(_, _, _)) =>
      is_any_valid(source, destination, view) and never_reads_padding(source, destination, view)
    :unusable(:wrong_size(_, _) | :wrong_lengths(_, _)) => true
  }
}

internal spec fn is_judged(bytes: [u8?], source: Layout, destination: Layout, view: View) -> Bool {
  is_value_of(source, bytes) and fits(destination, view, bytes.size)
}

internal spec fn are_all_valid(source: Layout, destination: Layout, view: View) -> Bool {
  every value: Value {
    if is_judged(value.bytes, source, destination, view) {
      read_value(destination, value.bytes) is :valid
    }
  }
}

spec fn is_any_valid(source: Layout, destination: Layout, view: View) -> Bool {
  any value: Value {
    is_judged(value.bytes, source, destination, view)
      and read_value(destination, value.bytes) is :valid
  }
}

spec fn never_reads_padding(source: Layout, destination: Layout, view: View) -> Bool {
  every value: Value {
    if is_judged(value.bytes, source, destination, view) {
      read_value(destination, value.bytes) is not :undefined
    }
  }
}

// Whether the value fits and shows the fault, and no shorter one does.
spec fn is_example(
  bad: BadValue,
  fault: Fault,
  source: Layout,
  destination: Layout,
  view: View,
) -> Bool {
  fits(destination, view, bad.value().bytes.size)
    and fault.is_shown_by(bad.value().bytes, source, destination)
    and every other: Value {
      if fits(destination, view, other.bytes.size)
          and fault.is_shown_by(other.bytes, source, destination) {
        bad.value().bytes.size <= other.bytes.size
      }
    }
}

// Whether a verdict's checks pass just the source values that fit and are valid and aligned as the
// destination, and stop the others without reading an undefined byte.
internal spec fn has_exact_checks(
  verdict: Verdict,
  source: Layout,
  destination: Layout,
  view: View,
  skip: Size,
) -> Bool {
  :safe_after(conditions) = verdict else return true
  conditions.source_size == source.size
    and (every length: Size { conditions.allow(length) == has_length(source, length) })
    and have_sorted_intervals(conditions.checks)
    and every memory: Memory {
      if is_value_of(source, memory.bytes)
          and memory.address >= 0
          and memory.address % source.alignment == 0 {
        run_checks(conditions.checks, memory, 0) == right_run(memory, destination, view, skip)
      }
    }
}

// Whether some source value passes a verdict's checks, at an address that the source can have.
internal spec fn can_be_met(verdict: Verdict, source: Layout) -> Bool {
  :safe_after(conditions) = verdict else return true
  any memory: Memory {
    is_value_of(source, memory.bytes)
      and 0 < memory.address <= 1 << 56
      and memory.address % source.alignment == 0
      and run_checks(conditions.checks, memory, 0) is :passed
  }
}

internal spec fn stays_in_bounds(
  verdict: Verdict,
  source: Layout,
  destination: Layout,
  view: View,
) -> Bool {
  verdict is not :safe_after(conditions)
    or are_in_bounds(conditions.checks, source, destination, view)
}

// Whether the checks stay inside any buffer of a length that the source can have, and only pass one
// that fits. It needn't be aligned or valid as the source.
internal spec fn are_in_bounds(
  checks: [Check],
  source: Layout,
  destination: Layout,
  view: View,
) -> Bool {
  every memory: Memory {
    if has_length(source, memory.bytes.size) and memory.is_written() {
      run_checks(checks, memory, 0) is :stopped
        or (run_checks(checks, memory, 0) is :passed and fits(destination, view, memory.bytes.size))
    }
  }
}

internal spec fn reads_no_skipped_byte(verdict: Verdict, skip: Int) -> Bool {
  verdict is not :safe_after(conditions) or are_after(conditions.checks, skip)
}

internal spec fn right_run(memory: Memory, destination: Layout, view: View, skip: Size) -> Run {
  is_fit =
    is_placed(memory, destination, view, skip) and read_value(destination, memory.bytes) is :valid
  if is_fit { :passed } else { :stopped }
}

internal spec fn is_placed(memory: Memory, destination: Layout, view: View, skip: Size) -> Bool {
  (memory.address + skip) % destination.alignment == 0
    and fits(destination, view, memory.bytes.size)
}
