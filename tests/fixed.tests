// What a user sees of layouts that have no slice.
import reinterpret {
  Case, Integer, Layout, between, check, check_prefix, exactly, int16, int32, int64, int8, uint16,
  uint32, uint64, uint8,
}
import ./helpers { bad_value, conditions_of, printed_checks }
import ./layouts { byte, byte_array, flag }

fn optional(take payload: Layout) -> Layout {
  Layout.union(uint8, [
    Case { name: "none", tags: [exactly(0)] },
    Case { name: "some", tags: [exactly(1)], payload },
  ])
}

test "each named integer has its own size, range and byte order" {
  (integer, size, low, high) = each<(Integer, Int, i128, i128)>(
    (uint8, 1, 0, 255),
    (uint16, 2, 0, 65_535),
    (uint32, 4, 0, 4_294_967_295),
    (uint64, 8, 0, 18_446_744_073_709_551_615),
    (int8, 1, -128, 127),
    (int16, 2, -32_768, 32_767),
    (int32, 4, -2_147_483_648, 2_147_483_647),
    (int64, 8, -9_223_372_036_854_775_808, 9_223_372_036_854_775_807),
  )

  expect integer.range() == between(low, high)
  expect Layout.integer(integer).size == size and Layout.integer(integer).alignment == size
  one = List<u8?>.filled_by(size, at => u8(at == 0))
  expect only_value(Layout.ranged(integer, [exactly(1)])) == one
  expect only_value(Layout.ranged(integer.big_endian(), [exactly(1)])) == one.reversed()
}

// Returns the bytes of a layout's one value, which mustn't start with 7.
fn only_value(layout: Layout) -> List<u8?> {
  :unusable(:never_valid(bad)) =
    check_prefix(layout, Layout.ranged(uint8, [exactly(7)])) else panic("it can start with 7")
  bad.sample.bytes()
}

test "the checks are only met by as many bytes as the source has" {
  conditions = conditions_of(check_prefix(byte_array(3), flag()))
  size = each(0..=5)
  expect conditions.are_met(List.filled(size, u8(1)), 0) == (size == 3)
}

test "a narrower range can be viewed as a wider one, and the reverse needs a check" {
  expect check(flag(), byte()) is :safe
  expect bad_value(check(byte(), flag())).sample.bytes() == [2]
}

test "ranges are compared by their bytes, whatever the sign and order" {
  minus_one = Layout.ranged(int16, [exactly(-1)])
  expect check(minus_one, Layout.ranged(uint16, [between(0x8000, 0xffff)])) is :safe
  small = Layout.ranged(uint16, [between(0, 255)])
  expect check(small, Layout.ranged(uint16.big_endian(), [between(0, 0xff00)])) is :safe
  swapped = check(small, Layout.ranged(uint16.big_endian(), [between(0, 0xfeff)]))
  expect bad_value(swapped).sample.bytes() == [255, 0]
}

test "the one bad value among 2^64 is found" {
  hole: i128 = 0x0123_4567_89ab_cdef
  others = Layout.ranged(uint64, [between(0, hole - 1), between(hole + 1, uint64.range().high)])
  bad = bad_value(check(Layout.integer(uint64), others))
  expect bad.sample.bytes() == [0xef, 0xcd, 0xab, 0x89, 0x67, 0x45, 0x23, 0x01]
}

test "data can be viewed as padding, but padding can't be viewed as data" {
  padded = Layout.record([("a", byte()), ("b", Layout.integer(uint16))])
  expect check(Layout.integer(uint32), padded) is :safe
  expect check(padded, byte_array(4)) is :unusable(:reads_padding(bad))
    and bad.name == "[1]"
    and bad.offset == 1
    and bad.sample.bytes() == [0, none, 0, 0]
}

test "padding in just one case of a union is enough" {
  expect check(optional(byte()), byte_array(2)) is :unusable(:reads_padding(bad))
    and bad.sample.bytes() == [0, none]
}

test "a counterexample names the case and field that are wrong" {
  source = Layout.array(optional(Layout.record([("x", flag()), ("y", byte())])), 2)
  destination = Layout.array(optional(Layout.record([("x", flag()), ("y", flag())])), 2)
  bad = bad_value(check(source, destination))
  expect bad.name == "[0].some.y" and bad.offset == 2
  expect bad_value(check(byte_array(2), optional(byte()))).name == "(tag)"
}

// The case "odd" has tags that are apart, with another case's between them.
fn odd_or_even(take odd: Layout) -> Layout {
  Layout.union(uint8, [
    Case { name: "odd", tags: [exactly(1), exactly(3), exactly(5)], payload: odd },
    Case { name: "even", tags: [exactly(2), exactly(4)], payload: byte() },
  ])
}

test "a case's payload is judged, checked and named under each of its tags" {
  tag = each(1, 3, 5)
  source = Layout.record([("tag", Layout.ranged(uint8, [exactly(tag)])), ("payload", byte())])
  expect check(source, odd_or_even(byte())) is :safe
  verdict = check(source, odd_or_even(flag()))
  bad = bad_value(verdict)
  expect bad.name == "odd" and bad.offset == 1 and bad.sample.bytes() == [u8(tag), 2]
  expect verdict is :safe_after(conditions)
    and conditions.are_met([u8(tag), 1], 0)
    and not conditions.are_met([u8(tag), 2], 0)
}

test "each of a case's tags is a value of the source" {
  tag = each(1, 3, 5)
  others = Layout.ranged(uint8, [between(0, tag - 1), between(tag + 1, 255)])
  verdict = check(odd_or_even(byte()), Layout.record([("tag", others), ("payload", byte())]))
  expect bad_value(verdict).sample.bytes() == [u8(tag), 0]
}

test "stricter alignment needs the address to be checked" {
  expect check(Layout.integer(uint32), byte_array(4)) is :safe
  expect check(byte_array(4).aligned_to(4), Layout.integer(uint32)) is :safe
  conditions = conditions_of(check(byte_array(4).aligned_to(2), Layout.integer(uint32)))
  expect conditions.checks == [:address_is_multiple_of(4)]
  expect conditions.counterexample is :address(2)
  expect conditions.are_met([1, 2, 3, 4], 0x1004) and not conditions.are_met([1, 2, 3, 4], 0x1002)
  expect not conditions.are_met([1, 2, 3], 0x1004)
}

test "alignment matters even with no bytes" {
  expect check(byte_array(0), Layout.array(Layout.integer(uint64), 0)) is :safe_after(conditions)
    and conditions.checks == [:address_is_multiple_of(8)]
}

test "an array of no elements is never checked or named" {
  nothing = Layout.array(flag(), 0)
  destination = Layout.record([("before", nothing), ("flag", flag()), ("after", nothing)])
  verdict = check(byte(), destination)
  expect bad_value(verdict).name == "flag"
  expect conditions_of(verdict).checks is [:value(only)] and only.name == "flag"
}

test "layouts with no value in common are unusable" {
  expect check(flag(), Layout.ranged(uint8, [between(2, 9)])) is :unusable(:never_valid(_))
}

test "layouts of different sizes are unusable" {
  expect check(byte_array(3), byte_array(4)) is :unusable(:wrong_size(3, 4))
  expect check(byte_array(4), byte_array(3)) is :unusable(:wrong_size(4, 3))
}

test "the one bad byte in the middle of a huge array is found" {
  half = 1 << 55
  flags = Layout.array(flag(), half - 1)
  source = Layout.record([("a", flags), ("stray", byte()), ("b", flags)])
  destination = Layout.array(flag(), source.size)
  bad = bad_value(check(source, destination))
  expect bad.offset == half - 1 and bad.name == "[{half - 1}]"
  expect bad.sample.slice(half - 2, half + 1) == [0, 2, 0] and bad.sample.size == source.size
  expect check(destination, source) is :safe
}

test "huge arrays with different strides are compared" {
  count = 1 << 50
  threes = Layout.record([("a", flag()), ("b", flag()), ("c", Layout.padding(1))])
  sixes = Layout.record([
    ("a", byte_array(2)),
    ("", Layout.padding(1)),
    ("b", flag()),
    ("", Layout.padding(2)),
  ])
  fives = Layout.record([("a", byte()), ("", Layout.padding(4))])
  source = Layout.array(threes, 10 * count)
  expect check(source, Layout.array(sixes, 5 * count)) is :safe
  expect check(source, Layout.array(fives, 6 * count)) is :unusable(:reads_padding(bad))
    and bad.offset == 5
}

fn nested(take leaf: Layout, depth: Size) -> Layout {
  var layout = leaf
  for _ in 0..depth {
    layout = Layout.record([("mark", flag()), ("items", Layout.array(layout, 2))])
  }

  layout
}

test "deeply nested arrays don't double the work at each level" {
  (flags, anything) = (nested(flag(), 54), nested(byte(), 54))
  expect check(flags, anything) is :safe
  expect bad_value(check(anything, flags)).offset == 54
  expect check(flags, Layout.array(flag(), flags.size)) is :safe
  expect bad_value(check(byte_array(flags.size), flags)).offset == 0
}

test "a prefix ignores the rest of the source, but has to fit in it" {
  message = Layout.record([("kind", byte()), ("length", Layout.integer(uint32))])
  expect check_prefix(message, byte()) is :safe
  expect bad_value(check_prefix(message, flag())).sample.size == 8
  expect check_prefix(message, byte_array(2)) is :unusable(:reads_padding(_))
  expect check_prefix(message, byte_array(9)) is :unusable(:wrong_size(8, 9))
}

test "each kind of verdict can be printed" {
  expect "{check(flag(), byte())}" == "always safe"
  expect "{check(byte(), byte_array(2))}"
    == "unusable: the source's size is 1, and the destination's is 2"
  expect "{check(optional(byte()), byte_array(2))}" == """
    unusable: padding would be read as data
    counterexample: [00 ??], where [1] at +1 is invalid
    """
  expect "{check(flag(), Layout.ranged(int8, [exactly(-1)]))}" == """
    unusable: no source value is valid as the destination
    counterexample: [00], where the value at +0 is invalid
    """
  expect "{check(byte_array(2), Layout.integer(uint16))}" == """
    safe after checking, in order, that:
      the address is a multiple of 2
    counterexample: a source at the address 1
    """
}

test "nested checks are indented, and a long counterexample is cut short" {
  level = Layout.ranged(int16.big_endian(), [between(-3, 3), exactly(99)])
  destination =
    Layout.record([("id", byte_array(20)), ("levels", Layout.array(optional(level), 5))], :packed)
  expect "{check(byte_array(40), destination)}" == """
    safe after checking, in order, that:
      for each element of levels (5 at +20, stride 4):
        levels[].(tag) (u8 at +0) is 0..=1
        if levels[].(tag) (u8 at +0) is 1:
          levels[].some (i16be at +2) is -3..=3 or 99
    counterexample: [... from +8: {"00 ".repeat(12)}02 {"00 ".repeat(11)}...], where levels[0].(tag) at +20 is invalid
    """
}

test "every branch is printed, with all of its tags and its offset" {
  choice = Layout.union(
    uint16,
    [
      Case { name: "odd", tags: [exactly(1), between(3, 5)], payload: flag() },
      Case { name: "any", tags: [exactly(0)], payload: byte() },
      Case { name: "two", tags: [exactly(2)], payload: Layout.ranged(int8, [exactly(-1)]) },
    ],
    :packed,
  )

  destination = Layout.record([("id", byte_array(300)), ("choice", choice)])
  lines = "{check(byte_array(303), destination)}".lines()
  expect lines[1..lines.size - 1].join("\n") == """
      choice.(tag) (u16le at +300) is 0..=5
      if choice.(tag) (u16le at +300) is 1 or 3..=5:
        choice.odd (u8 at +302) is 0..=1
      if choice.(tag) (u16le at +300) is 2:
        choice.two (i8 at +302) is -1
    """
}

test "a printed counterexample shows the wrong byte, wherever it is" {
  (before, after) = (each(0..40), each(0, 1, 11, 12, 40))
  destination =
    Layout.record([("a", byte_array(before)), ("flag", flag()), ("b", byte_array(after))])
  (shown, rest) = "{bad_value(check(byte_array(destination.size), destination))}".cut(']')
  expect rest == ", where flag at +{before} is invalid"
  words = shown[1..].words().list()
  from = if words[0] == "..." {
    words[2].trim_chars(":").to_int() else panic("an offset")
  } else {
    0
  }

  hex = words.filter(word => word.size == 2)
  expect hex.size <= 24 and hex.find("02") == before - from
  expect shown.ends_with("...") == (from + hex.size < destination.size)
}

test "an array of realigned elements has their padding" {
  spaced = Layout.array(flag().aligned_to(4), 1000)
  expect check(spaced, byte_array(4000)) is :unusable(:reads_padding(bad)) and bad.offset == 1
  rows = Layout.array(Layout.array(flag(), 4).aligned_to(4), 1000)
  expect check(rows, spaced) is :safe
  source = Layout.record([("flags", Layout.array(flag(), 3999)), ("stray", byte())])
  expect bad_value(check(source, rows)).name == "[999][3]"
}

test "a signed, big-endian integer of 3 bytes is checked at both ends of its range" {
  sample = Integer { size: 3, is_signed: true }.big_endian()
  verdict = check(byte_array(3), Layout.ranged(sample, [between(-1000, 1000)]))
  expect printed_checks(verdict) == ["the value (i24be at +0) is -1000..=1000"]

  conditions = conditions_of(verdict)
  expect conditions.are_met([0xff, 0xfc, 0x18], 1) and not conditions.are_met([0xff, 0xfc, 0x17], 1)
  expect conditions.are_met([0x00, 0x03, 0xe8], 1) and not conditions.are_met([0x00, 0x03, 0xe9], 1)
}
