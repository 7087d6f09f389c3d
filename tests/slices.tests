// What a user sees of slices.
import reinterpret {
  Fit, Layout, Lengths, SliceChecks, ValueCheck, between, check, check_prefix, uint16, uint32,
  uint64, uint8,
}
import ./helpers { bad_value, conditions_of, largest }
import ./layouts { byte, byte_array, byte_slice, flag, packet }

test "words are bytes, and bytes are words at the right address and length" {
  words = Layout.slice(Layout.integer(uint32))
  expect check(words, byte_slice()) is :safe

  whole = conditions_of(check(byte_slice(), words))
  multiples = Lengths { shortest: 0, longest: largest, step: 4 }
  expect whole.checks == [:address_is_multiple_of(4), :length_is(multiples)]
  expect whole.counterexample is :length(1)
  expect words.fit(12) == Fit { count: 3, left_over: 0 } and words.fit(10) is none

  prefix = conditions_of(check_prefix(byte_slice(), words))
  expect prefix.checks == [:address_is_multiple_of(4)] and prefix.counterexample is :address(1)
  expect words.fit_prefix(10) == Fit { count: 2, left_over: 2 }
}

test "bytes are a packet after checking the length, the header and each item" {
  verdict = check(byte_slice().aligned_to(2), packet())
  expect "{verdict}" == """
    safe after checking, in order, that:
      the length is one of 4, 8, 12 and so on
      kind (u8 at +0) is 1..=2
      for each element of items (any number at +4, stride 4):
        items[].on (u8 at +0) is 0..=1
    counterexample: [00 00 00 00], where kind at +0 is invalid
    """

  conditions = conditions_of(verdict)
  expect conditions.are_met([1, 0, 7, 0, 1, 0, 9, 0], 2)
  expect not conditions.are_met([1, 0, 7, 0, 2, 0, 9, 0], 2)
  expect not conditions.are_met([1, 0, 7], 2)
}

test "a packet is safe as itself, and shows its padding as bytes" {
  expect check(packet(), packet()) is :safe
  expect check(packet(), byte_slice()) is :unusable(:reads_padding(bad))
    and (bad.sample.size, bad.name, bad.offset) == (4, "[1]", 1)
}

test "a record's slice can start and end where a fixed record would have padding" {
  record = Layout.record([("a", Layout.integer(uint32)), ("b", byte()), ("rest", byte_slice())])
  expect record.tail?.offset == 5 and check(record, byte_slice()) is :safe
  expect conditions_of(check(byte_array(7), record)).checks == [:address_is_multiple_of(4)]
  expect record.fit(7) == Fit { count: 2, left_over: 0 }
  expect "{check(byte_array(4), record)}"
    == "unusable: the source's length is 4, and the destination's is at least 5"
  expect check(byte_slice(5), record.aligned_to(1)) is :safe
}

test "even lengths never make an odd one, but can start with one" {
  half = Layout.integer(uint16)
  odd = Layout.record([("first", byte()), ("rest", Layout.slice(half))], :packed)
  expect check(Layout.slice(half), odd) is :unusable(:wrong_lengths(source, destination))
    and source == Lengths { shortest: 0, longest: largest, step: 2 }
    and destination == Lengths { shortest: 1, longest: largest - 1, step: 2 }

  prefix = conditions_of(check_prefix(Layout.slice(half), odd))
  expect prefix.checks == [:length_is(Lengths { shortest: 1, longest: largest })]
  expect prefix.counterexample is :length(0)
  expect odd.fit_prefix(6) == Fit { count: 2, left_over: 1 }
  expect check_prefix(Layout.slice(half, 1), odd) is :safe
}

test "the empty slice is valid even if no element is" {
  (other, flags) = (Layout.ranged(uint8, [between(2, 3)]), Layout.slice(flag()))
  verdict = check(Layout.slice(other), flags)
  conditions = conditions_of(verdict)
  expect conditions.are_met([], 0)
  expect not conditions.are_met([2], 0) and not conditions.are_met([3, 2], 0)
  expect bad_value(verdict).sample.size == 1
  expect check(Layout.slice(other, 1), flags) is :unusable(:never_valid(bad))
    and bad.sample.size == 1
}

test "padding only counts at the lengths that fit, and in the elements that are taken" {
  item = Layout.record([("a", byte()), ("b", Layout.integer(uint16))])
  source = Layout.record([("id", Layout.integer(uint16)), ("items", Layout.slice(item))])
  short = conditions_of(check(source, byte_slice(most: 5)))
  expect short.checks is [:length_is(_)] and short.counterexample is :length(6)
  for length in 0..12 {
    expect short.are_met(List.filled(length, u8(0)), 0) == (length == 2)
  }

  expect check(source, byte_slice(most: 6)) is :unusable(:reads_padding(bad))
    and (bad.sample.size, bad.name, bad.offset) == (6, "[3]", 3)
  expect check_prefix(source, byte_slice(most: 3)) is :safe
  expect check_prefix(source, byte_slice(most: 4)) is :unusable(:reads_padding(_))
}

test "every element is checked, even if the first million can't be wrong" {
  source = Layout.record([("flags", Layout.array(flag(), 1_000_000)), ("rest", byte_slice())])
  verdict = check(source, Layout.slice(flag()))
  is_flag = ValueCheck { name: "[]", offset: 0, integer: uint8, allowed: [between(0, 1)] }
  expect conditions_of(verdict).checks is [:each_in_slice(slice)]
    and slice
      == SliceChecks { name: "", offset: 0, stride: 1, most: none, checks: [:value(is_flag)] }

  bad = bad_value(verdict)
  expect bad.sample.size == 1_000_001 and bad.name == "[1000000]"
}

test "rows of different widths first fit where they line up" {
  source = Layout.slice(byte_array(1009))
  verdict = check(source, Layout.slice(Layout.array(flag(), 997)))
  expect bad_value(verdict).sample.size == 1_005_973
  expect "{verdict}" == """
    safe after checking, in order, that:
      the length is one of 0, 997, 1994 and so on
      for each element of the slice (any number at +0, stride 997):
        for each element of [] (997 at +0, stride 1):
          [][] (u8 at +0) is 0..=1
    counterexample: [02 {"00 ".repeat(23)}...], where [0][0] at +0 is invalid
    """
}

test "the checks refuse a length that the source can't have, even if it fits" {
  conditions =
    conditions_of(check(Layout.slice(Layout.integer(uint16), 1, 3), Layout.slice(flag())))
  expect conditions.source_lengths == Lengths { shortest: 2, longest: 6, step: 2 }
  length = each(0..10)
  expect conditions.are_met(List.filled(length, u8(1)), 0) == [2, 4, 6].has(length)
}

test "only the very longest length may be the one that goes wrong" {
  expect "{check(byte_slice(), byte_slice(most: largest - 1))}" == """
    safe after checking, in order, that:
      the length is 0..={largest - 1}
    counterexample: a source of length {largest}
    """

  source = Layout.record([("flags", Layout.array(flag(), largest - 1)), ("rest", byte_slice())])
  bad = bad_value(check(source, Layout.slice(flag())))
  expect bad.sample.size == largest and bad.offset == largest - 1
}

test "an element is named through each record that it's in" {
  outer = Layout.record([("mark", byte()), ("packet", packet().aligned_to(1))])
  source = Layout.record([
    ("head", Layout.array(Layout.ranged(uint8, [between(1, 1)]), 10)),
    ("rest", byte_slice()),
  ])
  bad = bad_value(check_prefix(source, outer))
  expect (bad.sample.size, bad.name, bad.offset) == (17, "packet.items[2].on", 13)
}

test "elements that allow any value still have their padding" {
  words = Layout.slice(Layout.integer(uint64))
  padded = Layout.slice(Layout.record([("a", byte()), ("b", Layout.integer(uint32))]))
  expect check(words, padded) is :safe
  expect check(padded, words) is :unusable(:reads_padding(bad))
    and "{bad}" == "[00 ?? ?? ?? 00 00 00 00], where [0] at +0 is invalid"
}
