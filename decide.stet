// Turns what a survey finds, and the two sizes and alignments, into a verdict.
part proofs/decide

import ./alignment { address_check, aligning_address, can_align }
import ./checks {
  Check, Input, Memory, are_after, are_within, checks_stay_in, have_sorted_intervals, name_within,
  run_both, run_checks, run_few, skip_of, tag_name, value_checks,
}
import ./compare { Failure }
import ./integer { contains }
import ./layout { Layout, View }
import ./lengths { Lengths }
import ./meaning { Value, fits, has_length, is_value_of, read_value }
import ./promises {
  are_in_bounds, can_be_met, has_exact_checks, is_judged, is_placed, reads_no_skipped_byte,
  respects_alignment, respects_lengths, respects_values, right_run, stays_in_bounds,
}
import ./survey { survey }
import ./verdict { BadValue, Conditions, Counterexample, Reason, Verdict }

internal fn decide_with_skip(
  source: Layout,
  destination: Layout,
  view: View,
  skip: Size,
) -> Verdict {
  if skip == 0 { return decide(source, destination, view, 0) }  // This saves copying the layout.
  decide(source, destination.with_skip(skip), view, skip)
}

// Judges a view of the source as the destination, at every length that the source can have. The
// destination already begins with the skipped bytes, so `skip` only says where it has to be
// aligned.
fn decide(source: Layout, destination: Layout, view: View, skip: Size) -> Verdict {
  proved require skip <= skip_of(destination)
  claim (result is :unusable(:wrong_size(_, _)))
    == (source.tail is none
      and destination.tail is none
      and not fits(destination, view, source.size))
  claim if skip == 0 and source == destination { result is :safe }
  claim respects_lengths(result, source, destination, view)
  claim respects_alignment(result, source, destination, skip)
  claim respects_values(result, source, destination, view)
  claim has_exact_checks(result, source, destination, view, skip)
  claim can_be_met(result, source)
  claim stays_in_bounds(result, source, destination, view)
  claim reads_no_skipped_byte(result, skip)

  prove has_length(source, source.size)
  lengths = source.lengths()
  fitting = lengths.shared_with(destination.lengths_that_fit(view))
    else return :unusable(wrong_size(source, destination))
  if skip == 0 and source == destination { return :safe }
  findings = survey(source, destination, fitting)
  if findings.padding_read is some(failure) {
    return :unusable(:reads_padding(bad_value(destination, failure)))
  }

  if not findings.has_valid_value and findings.invalid_value is some(failure) {
    return :unusable(:never_valid(bad_value(destination, failure)))
  }

  if not can_align(source.alignment, destination.alignment, skip) {
    return :unusable(:never_aligned(skip, source.alignment, destination.alignment))
  }

  var (checks, counterexample) = buffer_checks(source, destination, view, skip)
  spec early = checks
  if findings.invalid_value is some(failure) {
    counterexample = :value(bad_value(destination, failure))
    late = value_checks(destination, findings.can_fail)
    prove every memory: Memory {
      if is_value_of(source, memory.bytes)
          and memory.address >= 0
          and memory.address % source.alignment == 0 {
        run_checks(early + late, memory, 0) == right_run(memory, destination, view, skip)
      }
    } by {
      (value, input) = (Value { bytes: memory.bytes }, Input { memory, base: 0, first: 0 })
      prove if fitting.include(value.bytes.size) {
        findings.include(read_value(destination, value.bytes))
      },
        input.agrees(late, destination, findings.can_fail, 0)
      run_both(early, late, memory, 0)
    }

    proof add_in_bounds(early, late, source, destination, view)
    checks.append(late)
  }

  found = counterexample else return :safe
  prove every memory: Memory {
    if is_judged(memory.bytes, source, destination, view) {
      findings.include(read_value(destination, memory.bytes))
    }
  }

  spec address = aligning_address(source.alignment, destination.alignment, skip)
  prove every value: Value {
    if is_judged(value.bytes, source, destination, view)
        and read_value(destination, value.bytes) is :valid {
      run_checks(checks, Memory { bytes: value.bytes, address }, 0) is :passed
    }
  }

  source_lengths: Lengths? = if source.is_open() { lengths } else { none }
  :safe_after(Conditions {
    source_size: source.size,
    source_lengths,
    checks,
    counterexample: found,
  })
}

// Returns any checks of the address and the length, and an example of what the last of them stops.
fn buffer_checks(
  source: Layout,
  destination: Layout,
  view: View,
  skip: Size,
) -> (List<Check>, Counterexample?) {
  claim have_sorted_intervals(result.0), are_in_bounds(result.0, source, destination, view)
  claim are_after(result.0, skip)
  claim every memory: Memory {
    if has_length(source, memory.bytes.size)
        and memory.address >= 0
        and memory.address % source.alignment == 0 {
      run_checks(result.0, memory, 0)
        == if is_placed(memory, destination, view, skip) { :passed } else { :stopped }
    }
  } by {
    run_few(result.0, memory)
  }

  var checks = List<Check>(), counterexample: Counterexample? = none
  if address_check(source.alignment, destination.alignment, skip) is some((check, address)) {
    checks.push(check)
    counterexample = :address(address)
  }

  needed = destination.lengths_that_fit(view)
  if source.lengths().shortest_outside(needed) is some(length) {
    checks.push(:length_is(needed))
    counterexample = :length(length)
  }

  (checks, counterexample)
}

fn wrong_size(source: Layout, destination: Layout) -> Reason {
  if source.is_open() or destination.is_open() {
    :wrong_lengths(source.lengths(), destination.lengths())
  } else {
    :wrong_size(source.size, destination.size)
  }
}

fn bad_value(destination: Layout, failure: Failure) -> BadValue {
  claim identical(result.sample, failure.value)

  (name, offset) = failed_integer(destination, failure, "", 0)
  BadValue { sample: failure.value, name, offset }
}

// Returns the name and offset of the integer that failed, within a part that starts at `start`.
fn failed_integer(part: Layout, failure: Failure, name: Str, start: Size) -> (Text, Size) {
  within = failure.offset - start
  match part.shape {
    :integer(_, _) => (name, start)
    :array(element, _) | :slice(element, _) => {
      index = within / element.size
      failed_integer(element, failure, "{name}[{index}]", start + index * element.size)
    }
    :record(members) => {
      member = members.last_where(each => each.offset <= within) else panic("padding can't fail")
      failed_integer(member.layout, failure, name_within(name, member.name), start + member.offset)
    }
    :union(union) => {
      if within < union.tag.size { return (tag_name(name), start) }

      // The tag comes before the failure, so it's defined and valid.
      tag_bytes = failure.value.slice(start, start + union.tag.size)
      tag = union.tag.decode(tag_bytes.map(byte => byte else panic("the tag is defined")))
      case =
        union.cases.first_where(each => contains(each.tags, tag)) else panic("the tag is valid")
      failed_integer(
        case.payload,
        failure,
        name_within(name, case.name),
        start + union.payload_offset,
      )
    }
  }
}
