import random
import ./compare { compare }
import ./layout { Case }
import ./model { all_byte_strings, random_layout, random_style, random_value, read_as }
import ./reinterpret { between, exactly, uint16, uint8 }

// Runs checks as their comments describe, and returns the name of the one that fails. Reading an
// undefined byte fails the test.
pub fn first_to_fail(checks: [Check], bytes: [u8?], at: Int = 0) -> Text? {
  for check in checks {
    match check {
      :address_is_multiple_of(_) => {}
      :value(field) => {
        value = model.number_at(field.integer, bytes, at + field.offset)
          else panic("a check read padding")
        if not model.is_among(value, field.allowed) { return field.name }
      }
      :each_element(array) => for i in 0..array.count {
        start = at + array.offset + i * array.stride
        if first_to_fail(array.checks, bytes, start) is some(name) { return name }
      }
      :by_tag(union) => {
        tag = model.number_at(union.tag, bytes, at + union.offset)
          else panic("a check read padding")
        for branch in union.branches {
          if model.is_among(tag, branch.tags)
              and first_to_fail(branch.checks, bytes, at) is some(name) {
            return name
          }
        }
      }
    }
  }

  none
}

pub fn checked_names(checks: [Check]) -> List<Text> {
  checks.flat_map(check => match check {
    :address_is_multiple_of(_) => List<Text>()
    :value(field) => [field.name]
    :each_element(array) => checked_names(array.checks)
    :by_tag(union) => union.branches.flat_map(branch => checked_names(branch.checks))
  })
}

fn checks_for(source: Layout, destination: Layout) -> List<Check>? {
  findings = compare(source, destination, source.size)
  if findings.padding_read is not none { return none }
  value_checks(destination, findings.can_fail)
}

test "checks pass just the valid values, and each one fails for some value" (seed: u64) {
  var rng = random.new(seed)
  for size in 1..=4 {
    source = random_layout(edit rng, size, random_style(edit rng))
    destination = random_layout(edit rng, size, random_style(edit rng))
    checks = checks_for(source, destination) else continue
    var failed = Set<Text>()
    for bytes in all_byte_strings(size) {
      if read_as(source, bytes) != :valid { continue }
      name = first_to_fail(checks, bytes)
      expect (name is none) == (read_as(destination, bytes) == :valid)
      if name is some(found) { failed.add(found) }
    }

    expect failed == Set.of(checked_names(checks))
  }
}

test "checks agree with the plain reader on longer values" (seed: u64) {
  var rng = random.new(seed)
  for size in 5..40 {
    source = random_layout(edit rng, size, random_style(edit rng))
    destination = random_layout(edit rng, size, random_style(edit rng))
    checks = checks_for(source, destination) else continue
    for _ in 0..10 {
      value = random_value(edit rng, source)
      is_valid = read_as(destination, value) == :valid
      expect (first_to_fail(checks, value) is none) == is_valid
      garbage = u8.wrap(rng.next())
      expect all_pass(checks, value.map(byte => byte else garbage), 0) == is_valid
    }
  }
}

test "only what the source doesn't guarantee is checked" {
  (byte, flag) = (Layout.integer(uint8), Layout.ranged(uint8, [between(0, 1)]))
  source = Layout.record([("a", flag), ("b", byte)])
  destination = Layout.record([("on", flag), ("ready", flag)])
  ready = ValueCheck { name: "ready", offset: 1, integer: uint8, allowed: [between(0, 1)] }
  expect checks_for(source, destination) is some([:value(only)]) and only == ready
}

test "a tag's check can keep padding from being read, but not within one integer" {
  byte = Layout.integer(uint8)
  optional = Layout.union(uint8, [
    Case { name: "none", tags: [exactly(0)] },
    Case { name: "some", tags: [exactly(1)], payload: byte },
  ])

  present = Layout.record([("marker", Layout.ranged(uint8, [exactly(1)])), ("byte", byte)])
  expect checks_for(optional, present) is some(checks) and checked_names(checks) == ["marker"]

  // This permits the same bytes, but its check would load both of them.
  expect checks_for(optional, Layout.ranged(uint16.big_endian(), [between(256, 511)])) is none
}
