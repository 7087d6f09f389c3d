// Finds what happens to a source's values at many lengths, by comparing the layouts at only a few.
//
// A value can be cut down to any shorter length that its layout has, or extended to any longer one.
// The destination is read in order, so whatever goes wrong at one length also goes wrong at each
// longer one, and if any value is valid, then one of the shortest is.
part proofs/survey

import ./compare { Failure, Findings }
import ./integer { ByteOrder, is_among }
import ./layout { Layout, Member }
import ./lengths { Lengths }
import ./meaning {
  Outcome, Value, bits_at, has_length, integers_in_cases, integers_in_members, is_value_of,
  number_at, read_elements, read_members, read_part, read_value, slice_count, split_elements,
}
import ./refine { compare_simplified }

internal type Fault = invalid_value | padding_read

// An example of padding being read is one of the shortest. If there's none, so is an example of an
// invalid value.
internal fn survey(source: Layout, destination: Layout, lengths: Lengths) -> Findings {
  proved require can_compare(source, destination, lengths)
  claim result.can_fail.size == destination.integer_count
  claim result.has_valid_value
    or result.invalid_value is not none
    or result.padding_read is not none
  claim if result.padding_read is some(failure) {
    is_shortest(failure, :padding_read, source, destination, lengths)
  }

  claim if result.padding_read is none and result.invalid_value is some(failure) {
    is_shortest(failure, :invalid_value, source, destination, lengths)
  }

  claim if result.has_valid_value {
    any value: Value {
      lengths.include(value.bytes.size)
        and is_value_of(source, value.bytes)
        and read_value(destination, value.bytes) is :valid
    }
  }

  claim every value: Value {
    if lengths.include(value.bytes.size) and is_value_of(source, value.bytes) {
      result.include(read_value(destination, value.bytes))
    }
  } by {
    if read_value(destination, value.bytes) is :valid {
      cut_down(source, destination, value, lengths.shortest)
    }
  }

  prove lengths.include(lengths.shortest), lengths.include(lengths.longest)
  var findings = compare_up_to(source, destination, lengths.longest)
  if findings.padding_read.take() is some(failure) {
    findings.padding_read = shortest_failure(source, destination, lengths, :padding_read, failure)
  } else if findings.invalid_value.take() is some(failure) {
    findings.invalid_value = shortest_failure(source, destination, lengths, :invalid_value, failure)
    if not findings.has_valid_value and lengths.shortest < lengths.longest {
      findings.has_valid_value =
        compare_simplified(source, destination, lengths.shortest).has_valid_value
    }
  }

  findings
}

// Compares the layouts at one length, which also finds all that can go wrong at shorter ones.
fn compare_up_to(source: Layout, destination: Layout, length: Size) -> Findings {
  claim result.are_sound(source, destination, length),
    result.can_fail.size == destination.integer_count
  claim every value: Value {
    if destination.size <= value.bytes.size <= length and is_value_of(source, value.bytes) {
      result.include(read_value(destination, value.bytes))
        or (value.bytes.size < length and read_value(destination, value.bytes) is :valid)
    }
  } by {
    include_shorter(result, source, destination, value, length)
  }

  findings = compare_simplified(source, destination, length)

  // The proof extends a shorter value with the elements of one that was found.
  if not findings.has_valid_value
      and findings.invalid_value is none
      and findings.padding_read is none {
    panic("a layout has a value of each of its lengths")
  }

  findings
}

// Given one value with this fault, returns one that's as short as any. `guesses` is for tests, and
// changes only the time that it takes.
fn shortest_failure(
  source: Layout,
  destination: Layout,
  lengths: Lengths,
  fault: Fault,
  take known: Failure,
  guesses: Size = 2,
) -> Failure {
  proved require can_compare(source, destination, lengths),
    is_worst(fault, source, destination, lengths.longest)
  proved require lengths.include(known.value.size),
    fault.is_shown_by(known.value.contents(), source, destination)
  claim is_shortest(result, fault, source, destination, lengths)

  var best = known, low: Int = lengths.shortest, tries = 0
  while low <= best.value.size - lengths.step {
    invariant lengths.include(best.value.size),
      fault.is_shown_by(best.value.contents(), source, destination)
    invariant needs_at_least(low, fault, source, destination, lengths)

    // A walk usually finds the earliest failure. So the first try cuts the value off after it, and
    // the second shows that nothing shorter fails. If that's wrong, the rest go by halves.
    high = best.value.size - lengths.step
    guess = if tries < guesses {
      destination.lengths().first_from(best.offset + 1)
    } else {
      (low + high) / 2
    }

    length = lengths.first_from(guess.clamp(low, high))
    match take failure_at(source, destination, length, fault) {
      some(shorter) => best = shorter
      none => low = length + 1
    }

    tries += 1
  }

  prove every value: Value {
    if lengths.include(value.bytes.size) and low <= value.bytes.size {
      best.value.size <= value.bytes.size
    }
  }

  best
}

fn failure_at(source: Layout, destination: Layout, length: Size, fault: Fault) -> Failure? {
  claim if result is some(failure) {
    failure.value.size == length
      and fault.is_shown_by(failure.value.contents(), source, destination)
  }

  claim if result is none and is_worst(fault, source, destination, length) {
    is_absent(fault, source, destination, length)
  }

  findings = compare_up_to(source, destination, length)
  match fault {
    :invalid_value => findings.invalid_value
    :padding_read => findings.padding_read
  }
}

// What follows says what a survey finds.

internal spec fn can_compare(source: Layout, destination: Layout, lengths: Lengths) -> Bool {
  destination.size <= lengths.shortest and every length: Size {
    if lengths.include(length) { has_length(source, length) }
  }
}

internal spec fn Fault.is_shown_by(
  self,
  bytes: [u8?],
  source: Layout,
  destination: Layout,
) -> Bool {
  is_value_of(source, bytes) and match self {
    :invalid_value => read_value(destination, bytes) is :invalid(_)
    :padding_read => read_value(destination, bytes) is :undefined
  }
}

internal spec fn is_shortest(
  failure: Failure,
  fault: Fault,
  source: Layout,
  destination: Layout,
  lengths: Lengths,
) -> Bool {
  lengths.include(failure.value.size)
    and fault.is_shown_by(failure.value.contents(), source, destination)
    and needs_at_least(failure.value.size, fault, source, destination, lengths)
}

// Whether it takes this many bytes to show the fault at one of the lengths.
spec fn needs_at_least(
  least: Int,
  fault: Fault,
  source: Layout,
  destination: Layout,
  lengths: Lengths,
) -> Bool {
  every value: Value {
    if lengths.include(value.bytes.size) and fault.is_shown_by(value.bytes, source, destination) {
      least <= value.bytes.size
    }
  }
}

// Whether no value up to this length shows the fault.
spec fn is_absent(fault: Fault, source: Layout, destination: Layout, length: Int) -> Bool {
  every value: Value {
    if destination.size <= value.bytes.size <= length {
      not fault.is_shown_by(value.bytes, source, destination)
    }
  }
}

// Findings say nothing about invalid values once padding has been read.
spec fn is_worst(fault: Fault, source: Layout, destination: Layout, length: Int) -> Bool {
  fault == :padding_read or is_absent(:padding_read, source, destination, length)
}
