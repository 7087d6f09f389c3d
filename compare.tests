import random
import ./model { all_byte_strings, random_layout, random_style, read_as }

// Expects each example to be a valid source value that fails where it's said to.
fn expect_true_examples(findings: Findings, source: Layout, destination: Layout) {
  if findings.invalid_value is some(failure) {
    bytes = failure.value.bytes()
    expect bytes.size == source.size and read_as(source, bytes) == :valid
    expect read_as(destination, bytes) is :invalid(at) and at <= failure.offset < at + 8
  }

  if findings.padding_read is some(failure) {
    bytes = failure.value.bytes()
    expect bytes.size == source.size and read_as(source, bytes) == :valid
    expect read_as(destination, bytes) is :undefined(at) and at <= failure.offset < at + 8
  }
}

fn leaves_padding_undefined(layout: Layout, bytes: [u8?]) -> Bool {
  for at, byte in bytes {
    var erased = copy bytes
    erased[at] = none
    if byte is not none and read_as(layout, erased) == :valid { return false }
  }

  true
}

test "the walk finds just what trying every value finds" (seed: u64) {
  var rng = random.new(seed)
  for size in 0..=4 {
    source = random_layout(edit rng, size, random_style(edit rng))
    destination = random_layout(edit rng, size, random_style(edit rng))
    var values = all_byte_strings(size).filter(bytes => read_as(source, bytes) == :valid)

    // Where padding is read, what was left in it by luck doesn't count.
    if values.any(bytes => read_as(destination, bytes) is :undefined(_)) {
      values.retain(bytes => leaves_padding_undefined(source, bytes))
    }

    readings = values.map(bytes => read_as(destination, bytes))
    findings = compare(source, destination)
    expect findings.has_valid_value == readings.has(:valid)
    expect (findings.invalid_value is not none) == readings.any(each => each is :invalid(_))
    expect (findings.padding_read is not none) == readings.any(each => each is :undefined(_))
    expect_true_examples(findings, source, destination)
  }
}

test "a graph has no failure against itself" (seed: u64, size: u8) {
  var rng = random.new(seed)
  layout = random_layout(edit rng, size, random_style(edit rng))
  findings = compare(layout, layout)
  expect findings.has_valid_value
    and findings.invalid_value is none
    and findings.padding_read is none
}
