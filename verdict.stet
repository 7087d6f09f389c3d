// Turns what the graphs show, and the two sizes and alignments, into the answer.
import ./checks {
  Check, Memory, Run, Input, all_pass, are_after, have_sorted_intervals, are_within, checks_stay_in,
  describe, name_or, name_within, run_both, run_check, run_checks, run_few, skip_of, tag_name,
  value_checks,
}
import ./compare { Failure }
import ./integer { contains }
import ./layout { Alignment, Layout, View }
import ./lengths { Lengths }
import ./meaning { Value, defined, fits, has_length, is_value_of, read_value }
import ./survey { Fault, survey }
import ./trail { Sample }

const shown_bytes = 24

pub type Verdict = safe | safe_after(Conditions) | unusable(Reason)

// The checks that have to pass first, and an example of what they stop. That's a value if there is
// one, else a length, else an address. An open source has `source_lengths`, and its size is the
// shortest of them.
pub data Conditions {
  source_size: Size,
  source_lengths: Lengths? = none,
  checks: List<Check>,
  counterexample: Counterexample,
}

pub type Counterexample =
  | value(BadValue)
  | length(Size)   // This is the source's shortest length that doesn't fit.
  | address(Size)  // This is aligned for the source, and leaves the view misaligned.

// Bytes that are valid as the source and not as the destination, with the name and offset of the
// destination's first integer that's out of range or undefined.
pub data BadValue { sample: Sample, name: Text, offset: Size }

// If several apply, the first is given. A wrong size is :wrong_lengths if either layout is open.
pub type Reason =
  | wrong_size(source: Size, destination: Size)
  | wrong_lengths(source: Lengths, destination: Lengths)
  | reads_padding(BadValue)  // No check can help, since it would have to read the padding too.
  | never_valid(BadValue)    // Every source value would fail the checks.
  | never_aligned(skip: Size, source: Alignment, destination: Alignment)

Verdict is Shown {
  fn text(self) -> Text {
    match self {
      :safe => "always safe"
      :safe_after(conditions) => {
        var lines: List<Text> = ["safe after checking, in order, that:"]
        describe(conditions.checks, "  ", edit lines)
        lines.push("counterexample: {conditions.counterexample}")
        lines.join("\n")
      }
      :unusable(reason) => "unusable: {reason}"
    }
  }
}

Reason is Shown {
  fn text(self) -> Text {
    match self {
      :wrong_size(source, destination) =>
        "the source's size is {source}, and the destination's is {destination}"
      :wrong_lengths(source, destination) =>
        "the source's length is {source}, and the destination's is {destination}"
      :reads_padding(bad) => "padding would be read as data\ncounterexample: {bad}"
      :never_valid(bad) => "no source value is valid as the destination\ncounterexample: {bad}"
      :never_aligned(skip, source, destination) => {
        alignments = "the source's alignment is {source} and the destination's is {destination}"
        "a skip of {skip} never aligns the view, since {alignments}"
      }
    }
  }
}

Counterexample is Shown {
  fn text(self) -> Text {
    match self {
      :value(bad) => "{bad}"
      :length(length) => "a source of length {length}"
      :address(address) => "a source at the address {address}"
    }
  }
}

// Shows the bytes near the offset in hex, with "??" for padding and "..." where some are left out.
BadValue is Shown {
  fn text(self) -> Text {
    from = if @sample.size <= shown_bytes { 0 } else { max(@offset - shown_bytes / 2, 0) }
    to = min(from + shown_bytes, @sample.size)
    var words = @sample.slice(from, to).map(byte => byte.map(each => each.hex(2)) else "??")
    if from > 0 { words.insert(0, "... from +{from}:") }
    if to < @sample.size { words.push("...") }
    "[{words.join(" ")}], where {name_or(@name, "the value")} at +{@offset} is invalid"
  }
}

// Says whether a source value with these bytes, at this address, may be viewed as the destination.
// The bytes are trusted to be valid as the source. It's false if the source can't have that many.
pub fn Conditions.are_met(self, bytes: [u8], address: u64) -> Bool {
  claim if have_sorted_intervals(@checks) {
    result
      == (@allow(bytes.size)
        and run_checks(@checks, Memory { bytes: defined(bytes), address }, 0) is :passed)
  }

  is_source_length = @source_lengths?.has(bytes.size) else (bytes.size == @source_size)
  is_source_length and all_pass(@checks, bytes, address)
}

spec fn Conditions.allow(self, length: Int) -> Bool {
  if @source_lengths is some(lengths) { lengths.include(length) } else { length == @source_size }
}

// Whether a verdict is right about which of the source's lengths fit.
internal spec fn respects_lengths(
  verdict: Verdict,
  source: Layout,
  destination: Layout,
  view: View,
) -> Bool {
  is_wrong_size = verdict is :unusable(:wrong_size(_, _) | :wrong_lengths(_, _))
  is_wrong_size == never_fits(source, destination, view) and match verdict {
    :safe | :safe_after(Conditions { counterexample: :address(_), .. }) =>
      always_fits(source, destination, view)
    :safe_after(Conditions { counterexample: :length(first), .. }) => has_length(source, first)
      and not fits(destination, view, first)
      and every length: Size {
        if length < first and has_length(source, length) { fits(destination, view, length) }
      }
    else => true
  }
}

internal spec fn always_fits(source: Layout, destination: Layout, view: View) -> Bool {
  every length: Size {
    if has_length(source, length) { fits(destination, view, length) }
  }
}

spec fn never_fits(source: Layout, destination: Layout, view: View) -> Bool {
  every length: Size {
    if has_length(source, length) { not fits(destination, view, length) }
  }
}

// Whether a verdict is right about addresses, for a source that may be at any multiple of its
// alignment.
internal spec fn respects_alignment(
  verdict: Verdict,
  source: Layout,
  destination: Layout,
  skip: Size,
) -> Bool {
  is_skip_aligned = skip % destination.alignment == 0
  is_always_aligned = is_skip_aligned and source.alignment % destination.alignment == 0
  needed: Check = if is_skip_aligned {
    :address_is_multiple_of(destination.alignment)
  } else {
    :address_plus_skip_is_multiple_of(skip, destination.alignment)
  }

  match verdict {
    :safe => is_always_aligned
    :safe_after(conditions) => (is_always_aligned or conditions.checks.first() == needed)
      and (if conditions.counterexample is :address(at) {
        at % source.alignment == 0 and (at + skip) % destination.alignment != 0
      } else {
        true
      })
    :unusable(:never_aligned(given, ours, theirs)) => given == skip
      and ours == source.alignment
      and theirs == destination.alignment
      and skip % min(ours, theirs) != 0
      and every address: Size {
        address % source.alignment != 0 or (address + skip) % destination.alignment != 0
      }
    :unusable(_) => true
  }
}

// Whether a verdict is right about every valid source value whose length fits, whatever its padding
// holds and even if that's undefined.
internal spec fn respects_values(
  verdict: Verdict,
  source: Layout,
  destination: Layout,
  view: View,
) -> Bool {
  match verdict {
    :safe => are_all_valid(source, destination, view)
    :safe_after(conditions) => never_reads_padding(source, destination, view)
      and match conditions.counterexample {
        :value(bad) => is_example(bad, :invalid_value, source, destination, view)
          and is_any_valid(source, destination, view)
        :length(_) | :address(_) => are_all_valid(source, destination, view)
      }
    :unusable(:reads_padding(bad)) => is_example(bad, :padding_read, source, destination, view)
    :unusable(:never_valid(bad)) => is_example(bad, :invalid_value, source, destination, view)
      and not is_any_valid(source, destination, view)
      and never_reads_padding(source, destination, view)
    :unusable(:never_aligned(_, _, _)) =>
      is_any_valid(source, destination, view) and never_reads_padding(source, destination, view)
    :unusable(:wrong_size(_, _) | :wrong_lengths(_, _)) => true
  }
}

spec fn is_judged(bytes: [u8?], source: Layout, destination: Layout, view: View) -> Bool {
  is_value_of(source, bytes) and fits(destination, view, bytes.size)
}

internal spec fn are_all_valid(source: Layout, destination: Layout, view: View) -> Bool {
  every value: Value {
    if is_judged(value.bytes, source, destination, view) {
      read_value(destination, value.bytes) is :valid
    }
  }
}

spec fn is_any_valid(source: Layout, destination: Layout, view: View) -> Bool {
  any value: Value {
    is_judged(value.bytes, source, destination, view)
      and read_value(destination, value.bytes) is :valid
  }
}

spec fn never_reads_padding(source: Layout, destination: Layout, view: View) -> Bool {
  every value: Value {
    if is_judged(value.bytes, source, destination, view) {
      read_value(destination, value.bytes) is not :undefined
    }
  }
}

// A sample is one of the values that `every value: Value` ranges over.
internal spec fn BadValue.value(self) -> Value { Value { bytes: @sample.contents() } }

// Whether the value fits and shows the fault, and no shorter one does.
spec fn is_example(
  bad: BadValue,
  fault: Fault,
  source: Layout,
  destination: Layout,
  view: View,
) -> Bool {
  fits(destination, view, bad.value().bytes.size)
    and fault.is_shown_by(bad.value().bytes, source, destination)
    and every other: Value {
      if fits(destination, view, other.bytes.size)
          and fault.is_shown_by(other.bytes, source, destination) {
        bad.value().bytes.size <= other.bytes.size
      }
    }
}

// Whether a verdict's checks pass just the source values that fit and are valid and aligned as the
// destination, and stop the others without reading an undefined byte.
internal spec fn has_exact_checks(
  verdict: Verdict,
  source: Layout,
  destination: Layout,
  view: View,
  skip: Size,
) -> Bool {
  :safe_after(conditions) = verdict else return true
  conditions.source_size == source.size
    and (every length: Size { conditions.allow(length) == has_length(source, length) })
    and have_sorted_intervals(conditions.checks)
    and every memory: Memory {
      if is_value_of(source, memory.bytes)
          and memory.address >= 0
          and memory.address % source.alignment == 0 {
        run_checks(conditions.checks, memory, 0) == right_run(memory, destination, view, skip)
      }
    }
}

// Whether some source value passes a verdict's checks, at an address that the source can have.
internal spec fn can_be_met(verdict: Verdict, source: Layout) -> Bool {
  :safe_after(conditions) = verdict else return true
  any memory: Memory {
    is_value_of(source, memory.bytes)
      and 0 < memory.address <= 1 << 56
      and memory.address % source.alignment == 0
      and run_checks(conditions.checks, memory, 0) is :passed
  }
}

internal spec fn stays_in_bounds(
  verdict: Verdict,
  source: Layout,
  destination: Layout,
  view: View,
) -> Bool {
  verdict is not :safe_after(conditions)
    or are_in_bounds(conditions.checks, source, destination, view)
}

// Whether the checks stay inside any buffer of a length that the source can have, and only pass one
// that fits. It needn't be aligned or valid as the source.
spec fn are_in_bounds(checks: [Check], source: Layout, destination: Layout, view: View) -> Bool {
  every memory: Memory {
    if has_length(source, memory.bytes.size) and memory.is_written() {
      run_checks(checks, memory, 0) is :stopped
        or (run_checks(checks, memory, 0) is :passed and fits(destination, view, memory.bytes.size))
    }
  }
}

proof fn add_in_bounds(
  early: [Check],
  late: [Check],
  source: Layout,
  destination: Layout,
  view: View,
) {
  require are_in_bounds(early, source, destination, view), are_within(late, destination.size)
  claim are_in_bounds(early + late, source, destination, view)

  prove every memory: Memory {
    if destination.size <= memory.bytes.size and memory.is_written() {
      run_checks(late, memory, 0) is not :read_padding
    }
  } by {
    checks_stay_in(late, destination.size, memory, 0)
  }
}

internal spec fn reads_no_skipped_byte(verdict: Verdict, skip: Int) -> Bool {
  verdict is not :safe_after(conditions) or are_after(conditions.checks, skip)
}

internal spec fn right_run(memory: Memory, destination: Layout, view: View, skip: Size) -> Run {
  is_fit =
    is_placed(memory, destination, view, skip) and read_value(destination, memory.bytes) is :valid
  if is_fit { :passed } else { :stopped }
}

spec fn is_placed(memory: Memory, destination: Layout, view: View, skip: Size) -> Bool {
  (memory.address + skip) % destination.alignment == 0
    and fits(destination, view, memory.bytes.size)
}

internal fn decide_with_skip(
  source: Layout,
  destination: Layout,
  view: View,
  skip: Size,
) -> Verdict {
  if skip == 0 { return decide(source, destination, view, 0) }  // This saves copying the layout.
  decide(source, destination.with_skip(skip), view, skip)
}

// Judges a view of the source as the destination, at every length that the source can have. The
// destination already begins with the skipped bytes, so `skip` only says where it has to be
// aligned.
fn decide(source: Layout, destination: Layout, view: View, skip: Size) -> Verdict {
  proved require skip <= skip_of(destination)
  claim (result is :unusable(:wrong_size(_, _)))
    == (source.tail is none
      and destination.tail is none
      and not fits(destination, view, source.size))
  claim if skip == 0 and source == destination { result is :safe }
  claim respects_lengths(result, source, destination, view)
  claim respects_alignment(result, source, destination, skip)
  claim respects_values(result, source, destination, view)
  claim has_exact_checks(result, source, destination, view, skip)
  claim can_be_met(result, source)
  claim stays_in_bounds(result, source, destination, view)
  claim reads_no_skipped_byte(result, skip)

  prove has_length(source, source.size)
  lengths = source.lengths()
  fitting = lengths.shared_with(destination.lengths_that_fit(view))
    else return :unusable(wrong_size(source, destination))
  if skip == 0 and source == destination { return :safe }
  findings = survey(source, destination, fitting)
  if findings.padding_read is some(failure) {
    return :unusable(:reads_padding(bad_value(destination, failure)))
  }

  if not findings.has_valid_value and findings.invalid_value is some(failure) {
    return :unusable(:never_valid(bad_value(destination, failure)))
  }

  if not can_align(source.alignment, destination.alignment, skip) {
    return :unusable(:never_aligned(skip, source.alignment, destination.alignment))
  }

  var (checks, counterexample) = buffer_checks(source, destination, view, skip)
  spec early = checks
  if findings.invalid_value is some(failure) {
    counterexample = :value(bad_value(destination, failure))
    late = value_checks(destination, findings.can_fail)
    prove every memory: Memory {
      if is_value_of(source, memory.bytes)
          and memory.address >= 0
          and memory.address % source.alignment == 0 {
        run_checks(early + late, memory, 0) == right_run(memory, destination, view, skip)
      }
    } by {
      (value, input) = (Value { bytes: memory.bytes }, Input { memory, base: 0, first: 0 })
      prove if fitting.include(value.bytes.size) {
        findings.include(read_value(destination, value.bytes))
      },
        input.agrees(late, destination, findings.can_fail, 0)
      run_both(early, late, memory, 0)
    }

    proof add_in_bounds(early, late, source, destination, view)
    checks.append(late)
  }

  found = counterexample else return :safe
  prove every memory: Memory {
    if is_judged(memory.bytes, source, destination, view) {
      findings.include(read_value(destination, memory.bytes))
    }
  }

  spec address = aligning_address(source.alignment, destination.alignment, skip)
  prove every value: Value {
    if is_judged(value.bytes, source, destination, view)
        and read_value(destination, value.bytes) is :valid {
      run_checks(checks, Memory { bytes: value.bytes, address }, 0) is :passed
    }
  }

  source_lengths: Lengths? = if source.is_open() { lengths } else { none }
  :safe_after(Conditions {
    source_size: source.size,
    source_lengths,
    checks,
    counterexample: found,
  })
}

// Says whether the view is aligned at any address that the source can have.
fn can_align(guaranteed: Alignment, needed: Alignment, skip: Size) -> Bool {
  spec example = aligning_address(guaranteed, needed, skip)

  claim if result {
    0 < example <= 1 << 56 and example % guaranteed == 0 and (example + skip) % needed == 0
  } else {
    every address: Size { address % guaranteed != 0 or (address + skip) % needed != 0 }
  }

  proof if guaranteed < needed {
    carry_over(guaranteed, needed, needed - skip % needed, skip)
    prove every address: Size {
      address % guaranteed != 0 or (address + skip) % needed != 0 or skip % guaranteed == 0
    } by {
      carry_over(guaranteed, needed, address, skip)
    }
  } else {
    prove every address: Size { address % guaranteed != 0 or address % needed == 0 } by {
      carry_over(needed, guaranteed, address, 0)
    }
  }

  skip % min(guaranteed, needed) == 0
}

// Two numbers whose sum has the larger alignment have the smaller one both or neither.
proof fn carry_over(small: Alignment, large: Alignment, a: Int, b: Int) {
  require small <= large, a >= 0, b >= 0
  claim if (a + b) % large == 0 { (a % small == 0) == (b % small == 0) }

  prove large % small == 0
}

spec fn aligning_address(guaranteed: Alignment, needed: Alignment, skip: Size) -> Int {
  max(guaranteed, needed - skip % needed)
}

// Returns any checks of the address and the length, and an example of what the last of them stops.
fn buffer_checks(
  source: Layout,
  destination: Layout,
  view: View,
  skip: Size,
) -> (List<Check>, Counterexample?) {
  claim have_sorted_intervals(result.0), are_in_bounds(result.0, source, destination, view)
  claim are_after(result.0, skip)
  claim every memory: Memory {
    if has_length(source, memory.bytes.size)
        and memory.address >= 0
        and memory.address % source.alignment == 0 {
      run_checks(result.0, memory, 0)
        == if is_placed(memory, destination, view, skip) { :passed } else { :stopped }
    }
  } by {
    run_few(result.0, memory)
  }

  var checks = List<Check>(), counterexample: Counterexample? = none
  if address_check(source.alignment, destination.alignment, skip) is some((check, address)) {
    checks.push(check)
    counterexample = :address(address)
  }

  needed = destination.lengths_that_fit(view)
  if source.lengths().shortest_outside(needed) is some(length) {
    checks.push(:length_is(needed))
    counterexample = :length(length)
  }

  (checks, counterexample)
}

// If the view can be misaligned, returns a check of that and the first address after 0 that it
// stops.
fn address_check(guaranteed: Alignment, needed: Alignment, skip: Size) -> (Check, Size)? {
  claim if result is some((_, at)) { at % guaranteed == 0 and (at + skip) % needed != 0 }
  claim every memory: Memory {
    is_aligned = (memory.address + skip) % needed == 0
    match result {
      some((check, _)) => run_check(check, memory, 0) == if is_aligned { :passed } else { :stopped }
      none => is_aligned or memory.address < 0 or memory.address % guaranteed != 0
    }
  }

  if skip % needed != 0 {
    // If the skip aligns the view at the source's first address, it can't at the second too.
    address = if (guaranteed + skip) % needed == 0 { 2 * guaranteed } else { guaranteed }
    return (:address_plus_skip_is_multiple_of(skip, needed), address)
  }

  if guaranteed % needed != 0 { return (:address_is_multiple_of(needed), guaranteed) }
  none
}

fn wrong_size(source: Layout, destination: Layout) -> Reason {
  if source.is_open() or destination.is_open() {
    :wrong_lengths(source.lengths(), destination.lengths())
  } else {
    :wrong_size(source.size, destination.size)
  }
}

fn bad_value(destination: Layout, failure: Failure) -> BadValue {
  claim identical(result.sample, failure.value)

  (name, offset) = failed_integer(destination, failure, "", 0)
  BadValue { sample: failure.value, name, offset }
}

// Returns the name and offset of the integer that failed, within a part that starts at `start`.
fn failed_integer(part: Layout, failure: Failure, name: Str, start: Size) -> (Text, Size) {
  within = failure.offset - start
  match part.shape {
    :integer(_, _) => (name, start)
    :array(element, _) | :slice(element, _) => {
      index = within / element.size
      failed_integer(element, failure, "{name}[{index}]", start + index * element.size)
    }
    :record(members) => {
      member = members.last_where(each => each.offset <= within) else panic("padding can't fail")
      failed_integer(member.layout, failure, name_within(name, member.name), start + member.offset)
    }
    :union(union) => {
      if within < union.tag.size { return (tag_name(name), start) }

      // The tag comes before the failure, so it's defined and valid.
      tag_bytes = failure.value.slice(start, start + union.tag.size)
      tag = union.tag.decode(tag_bytes.map(byte => byte else panic("the tag is defined")))
      case =
        union.cases.first_where(each => contains(each.tags, tag)) else panic("the tag is valid")
      failed_integer(
        case.payload,
        failure,
        name_within(name, case.name),
        start + union.payload_offset,
      )
    }
  }
}
