import random
import ./compare { compare }
import ./layout { Case }
import ./model { all_byte_strings, random_layout, random_style, random_value, read_as }
import ./reinterpret { between, exactly, uint16, uint8 }
import ./tests/layouts { byte, flag }

// Runs checks as their comments describe, and returns the name of the one that fails. Reading an
// undefined byte fails the test.
pub fn first_to_fail(checks: [Check], bytes: [u8?], at: Int = 0) -> Text? {
  for check in checks {
    match check {
      :address_is_multiple_of(_) | :address_plus_skip_is_multiple_of(_, _) => {}
      :length_is(Lengths { shortest, longest, step }) => {
        if bytes.size < shortest or bytes.size > longest or bytes.size % step != shortest % step {
          return "(length)"
        }
      }
      :value(field) => {
        value = model.number_at(field.integer, bytes, at + field.offset)
          else panic("a check read padding")
        if not model.is_among(value, field.allowed) { return field.name }
      }
      :each_element(array) => for i in 0..array.count {
        start = at + array.offset + i * array.stride
        if first_to_fail(array.checks, bytes, start) is some(name) { return name }
      }
      :each_in_slice(slice) => {
        var start = at + slice.offset, count = 0
        while count != slice.most and start + slice.stride <= bytes.size {
          if first_to_fail(slice.checks, bytes, start) is some(name) { return name }
          start += slice.stride
          count += 1
        }
      }
      :by_tag(union) => {
        tag = model.number_at(union.tag, bytes, at + union.offset)
          else panic("a check read padding")
        for branch in union.branches {
          if model.is_among(tag, branch.tags)
              and first_to_fail(branch.checks, bytes, at) is some(name) {
            return name
          }
        }
      }
    }
  }

  none
}

pub fn checked_names(checks: [Check]) -> List<Text> {
  checks.flat_map(check => match check {
    :address_is_multiple_of(_) | :address_plus_skip_is_multiple_of(_, _) | :length_is(_) =>
      List<Text>()
    :value(field) => [field.name]
    :each_element(array) => checked_names(array.checks)
    :each_in_slice(slice) => checked_names(slice.checks)
    :by_tag(union) => union.branches.flat_map(branch => checked_names(branch.checks))
  })
}

fn checks_for(source: Layout, destination: Layout) -> List<Check>? {
  findings = compare(source, destination, source.size)
  if findings.padding_read is not none { return none }
  value_checks(destination, findings.can_fail)
}

test "checks pass just the valid values, and each one fails for some value" (seed: u64) {
  var rng = random.new(seed)
  for size in 1..=4 {
    source = random_layout(edit rng, size, random_style(edit rng))
    destination = random_layout(edit rng, size, random_style(edit rng))
    checks = checks_for(source, destination) else continue
    var failed = Set<Text>()
    for bytes in all_byte_strings(size) {
      if read_as(source, bytes) != :valid { continue }
      name = first_to_fail(checks, bytes)
      expect (name is none) == (read_as(destination, bytes) == :valid)
      if name is some(found) { failed.add(found) }
    }

    expect failed == Set.of(checked_names(checks))
  }
}

test "checks agree with the model on longer values" (seed: u64) {
  var rng = random.new(seed)
  for size in 5..40 {
    source = random_layout(edit rng, size, random_style(edit rng))
    destination = random_layout(edit rng, size, random_style(edit rng))
    checks = checks_for(source, destination) else continue
    for _ in 0..10 {
      value = random_value(edit rng, source)
      is_valid = read_as(destination, value) == :valid
      expect (first_to_fail(checks, value) is none) == is_valid
      garbage = u8.wrap(rng.next())
      expect all_pass(checks, value.map(byte => byte else garbage), 0) == is_valid
    }
  }
}

test "only what the source doesn't guarantee is checked" {
  source = Layout.record([("a", flag()), ("b", byte())])
  destination = Layout.record([("on", flag()), ("ready", flag())])
  ready = ValueCheck { name: "ready", offset: 1, integer: uint8, allowed: [between(0, 1)] }
  expect checks_for(source, destination) is some([:value(only)]) and only == ready
}

test "a tag's check can keep padding from being read, but not within one integer" {
  optional = Layout.union(uint8, [
    Case { name: "none", tags: [exactly(0)] },
    Case { name: "some", tags: [exactly(1)], payload: byte() },
  ])

  present = Layout.record([("marker", Layout.ranged(uint8, [exactly(1)])), ("byte", byte())])
  expect checks_for(optional, present) is some(checks) and checked_names(checks) == ["marker"]

  // This permits the same bytes, but its check would load both of them.
  expect checks_for(optional, Layout.ranged(uint16.big_endian(), [between(256, 511)])) is none
}

// The checks of one byte and then a slice of 16-bit flags.
fn checks_of_flags(most: Int?) -> List<Check> {
  flags = Layout.slice(Layout.ranged(uint16, [between(0, 1)]), 0, most)
  layout = Layout.record([("id", byte()), ("flags", flags)], :packed)
  value_checks(layout, [false, true])
}

test "a slice's checks cover each whole element up to its most count, and no other byte" {
  (most, length) = (each<Int?>(none, 0, 2), each(1..10))
  for wrong in 0..length {
    bytes = List<u8>.filled_by(length, at => if at == wrong { 2 } else { 0 })
    is_in_element = 1 <= wrong <= 2 * min((length - 1) / 2, most else length)
    expect all_pass(checks_of_flags(most), bytes, 0) == not is_in_element
    expect (first_to_fail(checks_of_flags(most), bytes.map(byte => some(byte))) is not none)
      == is_in_element
  }
}

test "a slice that starts past the end has no element to check" {
  expect all_pass(checks_of_flags(none), [], 0)
}

test "a length check passes just its lengths" {
  checks: List<Check> = [:length_is(Lengths { shortest: 3, longest: 7, step: 2 })]
  length = each(0..12)
  expect all_pass(checks, List.filled(length, u8(0)), 0) == [3, 5, 7].has(length)
}

test "the checks of a length and of a slice can be printed" {
  var lines = List<Text>()
  describe([:length_is(Lengths { shortest: 1, longest: 5, step: 2 })], "", edit lines)
  describe(checks_of_flags(2) + checks_of_flags(none), "", edit lines)
  expect lines.join("\n") == """
    the length is 1, 3 or 5
    for each element of flags (up to 2 at +1, stride 2):
      flags[] (u16le at +0) is 0..=1
    for each element of flags (any number at +1, stride 2):
      flags[] (u16le at +0) is 0..=1
    """
}

test "a check of the address plus a skip passes just those that align what follows the skip" {
  checks: List<Check> = [:address_plus_skip_is_multiple_of(5, 4)]
  (base, past) = (each<u64>(0, 0x1000, u64.max_value() - 7), each(0..8))
  expect all_pass(checks, [], base + u64(past)) == [3, 7].has(past)

  var lines = List<Text>()
  describe(checks, "", edit lines)
  expect lines == ["the address plus 5 is a multiple of 4"]
}
