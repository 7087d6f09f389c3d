// Turns what a survey finds, and the two sizes and alignments, into a verdict.
part proofs/decide

import ./alignment { address_check, aligning_address, can_align }
import ./checks {
  Check, Input, Memory, are_after, are_within, checks_stay_in, have_sorted_intervals, name_within,
  run_both, run_checks, run_few, tag_name, value_checks,
}
import ./compare { Failure, Findings }
import ./integer { contains }
import ./layout { Layout }
import ./lengths { Lengths }
import ./meaning { Value, has_length, is_value_of, part_after }
import ./promises {
  Conversion, are_exact, are_in_bounds, can_pass, can_be_met, has_exact_checks,
  reads_no_skipped_byte, respects_alignment, respects_lengths, respects_values, stays_in_bounds,
}
import ./survey { survey }
import ./verdict { BadValue, Conditions, Counterexample, Reason, Verdict }

// Judges a conversion, at every length that the source can have.
internal fn decide(conversion: Conversion) -> Verdict {
  claim (result is :unusable(:wrong_size(_, _)))
    == (conversion.source.tail is none
      and conversion.destination.tail is none
      and not conversion.fits(conversion.source.size))
  claim if conversion.skip == 0 and conversion.source == conversion.destination { result is :safe }
  claim respects_lengths(result, conversion)
  claim respects_alignment(result, conversion)
  claim respects_values(result, conversion)
  claim has_exact_checks(result, conversion)
  claim can_be_met(result, conversion.source)
  claim stays_in_bounds(result, conversion)
  claim reads_no_skipped_byte(result, conversion.skip)

  Conversion { source, destination, view, skip } = conversion
  fitting = source.lengths().shared_with(destination.lengths_that_fit(view, skip))
    else return :unusable(wrong_size(conversion))
  if skip == 0 and source == destination { return :safe }

  findings = survey_after_skip(conversion, fitting)
  if findings.padding_read is some(failure) {
    return :unusable(:reads_padding(bad_value(conversion, failure)))
  }

  if not findings.has_valid_value and findings.invalid_value is some(failure) {
    return :unusable(:never_valid(bad_value(conversion, failure)))
  }

  if not can_align(source.alignment, destination.alignment, skip) {
    return :unusable(:never_aligned(skip, source.alignment, destination.alignment))
  }

  (checks, example) = take all_checks(conversion, findings)
  counterexample = example else return :safe
  proof exact_checks_can_pass(checks, conversion)
  source_lengths: Lengths? = if source.is_open() { source.lengths() } else { none }
  :safe_after(Conditions { source_size: source.size, source_lengths, checks, counterexample })
}

// A survey reads both layouts from their starts, so it's given the skipped bytes as padding.
fn survey_after_skip(conversion: Conversion, fitting: Lengths) -> Findings {
  proved require every length: Size {
    fitting.include(length) == (has_length(conversion.source, length) and conversion.fits(length))
  }

  claim are_findings_of(result, conversion)

  Conversion { source, destination, skip, .. } = conversion
  if skip == 0 { return survey(source, destination, fitting) }  // This saves copying the layout.
  survey(source, destination.after_padding(skip), fitting)
}

// Returns the checks of the buffer and then of its values, and an example of what they stop.
fn all_checks(conversion: Conversion, findings: Findings) -> (List<Check>, Counterexample?) {
  proved require are_findings_of(findings, conversion), findings.padding_read is none
  claim are_exact(result.0, conversion), are_in_bounds(result.0, conversion)
  claim have_sorted_intervals(result.0), are_after(result.0, conversion.skip)

  var (checks, example) = buffer_checks(conversion)
  failure = findings.invalid_value else return (checks, example)

  late = value_checks(conversion.destination, findings.can_fail, offset: conversion.skip)
  proof add_exact(checks, late, findings, conversion)
  proof add_in_bounds(checks, late, conversion)
  checks.append(late)
  (checks, :value(bad_value(conversion, failure)))
}

// Returns any checks of the address and the length, and an example of what the last of them stops.
fn buffer_checks(conversion: Conversion) -> (List<Check>, Counterexample?) {
  claim have_sorted_intervals(result.0), are_in_bounds(result.0, conversion)
  claim are_after(result.0, conversion.skip)
  claim are_exact_for_buffer(result.0, conversion)

  Conversion { source, destination, view, skip } = conversion
  var checks = List<Check>(), counterexample: Counterexample? = none
  if address_check(source.alignment, destination.alignment, skip) is some((check, address)) {
    checks.push(check)
    counterexample = :address(address)
  }

  needed = destination.lengths_that_fit(view, skip)
  if source.lengths().shortest_outside(needed) is some(length) {
    checks.push(:length_is(needed))
    counterexample = :length(length)
  }

  prove every memory: Memory {
    if has_length(conversion.source, memory.bytes.size)
        and memory.address >= 0
        and memory.address % conversion.source.alignment == 0 {
      run_checks(checks, memory, 0)
        == if conversion.is_placed_in(memory) { :passed } else { :stopped }
    }
  } by {
    run_few(checks, memory)
  }

  (checks, counterexample)
}

fn wrong_size(conversion: Conversion) -> Reason {
  Conversion { source, destination, skip, .. } = conversion
  if source.is_open() or destination.is_open() {
    :wrong_lengths(source.lengths(), destination.lengths_that_fit(:whole, skip))
  } else {
    :wrong_size(source.size, skip + destination.size)
  }
}

fn bad_value(conversion: Conversion, failure: Failure) -> BadValue {
  claim identical(result.sample, failure.value)

  (name, offset) = failed_integer(conversion.destination, failure, "", conversion.skip)
  BadValue { sample: failure.value, name, offset }
}

// Returns the name and offset of the integer that failed, within a part that starts at `start`.
fn failed_integer(part: Layout, failure: Failure, name: Str, start: Size) -> (Text, Size) {
  within = failure.offset - start
  match part.shape {
    :integer(_, _) => (name, start)
    :array(element, _) | :slice(element, _) => {
      index = within / element.size
      failed_integer(element, failure, "{name}[{index}]", start + index * element.size)
    }
    :record(members) => {
      member = members.last_where(each => each.offset <= within) else panic("padding can't fail")
      failed_integer(member.layout, failure, name_within(name, member.name), start + member.offset)
    }
    :union(union) => {
      if within < union.tag.size { return (tag_name(name), start) }

      // The tag comes before the failure, so it's defined and valid.
      tag_bytes = failure.value.slice(start, start + union.tag.size)
      tag = union.tag.decode(tag_bytes.map(byte => byte else panic("the tag is defined")))
      case =
        union.cases.first_where(each => contains(each.tags, tag)) else panic("the tag is valid")
      failed_integer(
        case.payload,
        failure,
        name_within(name, case.name),
        start + union.payload_offset,
      )
    }
  }
}
