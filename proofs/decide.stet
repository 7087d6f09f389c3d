// Why the checks of the buffer and of its values are right together.
part of decide

// Whether the findings are sound and complete for the values that fit, with the shortest example.
spec fn are_findings_of(findings: Findings, conversion: Conversion) -> Bool {
  has_example = if findings.padding_read is some(failure) {
    conversion.has_example(failure.value, :padding_read)
  } else if findings.invalid_value is some(failure) {
    conversion.has_example(failure.value, :invalid_value)
  } else {
    findings.has_valid_value
  }

  has_example
    and (not findings.has_valid_value or conversion.is_ever_valid())
    and findings.can_fail.size == conversion.destination.integer_count
    and every value: Value {
      if conversion.judges(value.bytes) { findings.include(conversion.outcome(value.bytes)) }
    }
}

proof fn add_in_bounds(early: [Check], late: [Check], conversion: Conversion) {
  spec size = conversion.skip + conversion.destination.size

  require are_in_bounds(early, conversion), are_within(late, size)

  claim are_in_bounds(early + late, conversion)

  prove every memory: Memory {
    if size <= memory.bytes.size and memory.is_written() {
      run_checks(late, memory, 0) is not :read_padding
    }
  } by {
    checks_stay_in(late, size, memory, 0)
  }
}
