// Why the checks of the buffer and of its values are right together.
part of decide

// Whether the findings are sound and complete for the values that fit, with the shortest example.
spec fn are_findings_of(findings: Findings, conversion: Conversion) -> Bool {
  has_example = if findings.padding_read is some(failure) {
    conversion.has_example(failure.value, :padding_read)
  } else if findings.invalid_value is some(failure) {
    conversion.has_example(failure.value, :invalid_value)
  } else {
    findings.has_valid_value
  }

  has_example
    and (not findings.has_valid_value or conversion.is_ever_valid())
    and findings.can_fail.size == conversion.destination.integer_count
    and every value: Value {
      if conversion.judges(value.bytes) { findings.include(conversion.outcome(value.bytes)) }
    }
}

// Whether the checks pass just the source's addresses and lengths that suit the view.
spec fn are_exact_for_buffer(checks: [Check], conversion: Conversion) -> Bool {
  every memory: Memory {
    if has_length(conversion.source, memory.bytes.size)
        and memory.address >= 0
        and memory.address % conversion.source.alignment == 0 {
      run_checks(checks, memory, 0)
        == if conversion.is_placed_in(memory) { :passed } else { :stopped }
    }
  }
}

proof fn add_exact(early: [Check], late: [Check], findings: Findings, conversion: Conversion) {
  spec (destination, skip) = (conversion.destination, conversion.skip)

  require are_findings_of(findings, conversion), findings.padding_read is none
  require are_exact_for_buffer(early, conversion)
  require every input: Input { input.agrees(late, destination, findings.can_fail, skip) }

  claim are_exact(early + late, conversion)

  prove every memory: Memory {
    if is_value_of(conversion.source, memory.bytes)
        and memory.address >= 0
        and memory.address % conversion.source.alignment == 0 {
      run_checks(early + late, memory, 0) == conversion.right_run(memory)
    }
  } by {
    value = Value { bytes: memory.bytes }
    prove Input { memory, base: 0, first: 0 }.agrees(late, destination, findings.can_fail, skip)
    if skip <= value.bytes.size { part_after(skip, destination, value.bytes, 0, 0) }
    run_both(early, late, memory, 0)
  }
}

proof fn add_in_bounds(early: [Check], late: [Check], conversion: Conversion) {
  spec size = conversion.skip + conversion.destination.size

  require are_in_bounds(early, conversion), are_within(late, size)

  claim are_in_bounds(early + late, conversion)

  prove every memory: Memory {
    if size <= memory.bytes.size and memory.is_written() {
      run_checks(late, memory, 0) is not :read_padding
    }
  } by {
    checks_stay_in(late, size, memory, 0)
  }
}

proof fn exact_checks_can_pass(checks: [Check], conversion: Conversion) {
  spec (guaranteed, needed) = (conversion.source.alignment, conversion.destination.alignment)
  spec address = aligning_address(guaranteed, needed, conversion.skip)

  require are_exact(checks, conversion), conversion.is_ever_valid()
  require can_align(guaranteed, needed, conversion.skip)

  claim can_pass(checks, conversion.source)

  prove every value: Value {
    if conversion.judges(value.bytes) and conversion.outcome(value.bytes) is :valid {
      run_checks(checks, Memory { bytes: value.bytes, address }, 0) is :passed
    }
  }
}
