// What a user sees of skips.
import sim
import tasks
import reinterpret {
  Case, Fit, Layout, Lengths, between, check, check_prefix, exactly, uint16, uint32, uint64, uint8,
}
import ./helpers { bad_value, conditions_of, largest }
import ./layouts { byte, byte_array, byte_slice, flag, packet }

fn word() -> Layout { Layout.integer(uint32) }

test "the second half of 8 bytes is a word, and the skip counts in a wrong size" {
  wide = Layout.integer(uint64)
  expect check(wide, word(), skip: 4) is :safe
  expect conditions_of(check(byte_array(8), word(), skip: 4)).checks == [:address_is_multiple_of(4)]
  expect check(wide, word(), skip: 8) is :unusable(:wrong_size(8, 12))
  expect check_prefix(wide, word(), skip: 8) is :unusable(:wrong_size(8, 12))
  expect "{check(wide, Layout.slice(word()), skip: 3)}"
    == "unusable: the source's length is 8, and the destination's is one of 3, 7, 11 and so on"
}

test "padding may be skipped, but not read" {
  padded = Layout.record([("a", byte()), ("b", Layout.integer(uint16))])
  expect check(padded, byte_array(2), skip: 2) is :safe
  expect check(padded, byte_array(3), skip: 1) is :unusable(:reads_padding(bad))
    and (bad.sample.size, bad.name, bad.offset) == (4, "[0]", 1)
}

test "a packet behind a preamble is checked from the source's start" {
  verdict = check(byte_slice().aligned_to(2), packet(), skip: 6)
  expect "{verdict}" == """
    safe after checking, in order, that:
      the length is one of 10, 14, 18 and so on
      kind (u8 at +6) is 1..=2
      for each element of items (any number at +10, stride 4):
        items[].on (u8 at +0) is 0..=1
    counterexample: [00 00 00 00 00 00 00 00 00 00], where kind at +6 is invalid
    """

  (conditions, preamble) = (conditions_of(verdict), List.filled(6, u8(0xff)))
  expect conditions.are_met(preamble + [1, 0, 7, 0, 1, 0, 9, 0], 2)
  expect packet().fit(14, skip: 6) == Fit { count: 1, left_over: 0 }
  expect not conditions.are_met(preamble + [1, 0, 7, 0, 2, 0, 9, 0], 2)
  expect not conditions.are_met(preamble[..5], 2)
}

test "a skipped tag isn't checked, though it decides what follows" {
  source = Layout.union(uint8, [
    Case { name: "flag", tags: [exactly(5)], payload: flag() },
    Case { name: "nine", tags: [exactly(6)], payload: Layout.ranged(uint8, [exactly(9)]) },
  ])

  expect "{check(source, flag(), skip: 1)}" == """
    safe after checking, in order, that:
      the value (u8 at +1) is 0..=1
    counterexample: [06 09], where the value at +1 is invalid
    """
}

test "a prefix view starts after the skip, and only leaves over what follows it" {
  flags = Layout.slice(flag(), most: 2)
  expect "{check_prefix(byte_slice(), flags, skip: 3)}" == """
    safe after checking, in order, that:
      the length is at least 3
      for each element of the slice (up to 2 at +3, stride 1):
        [] (u8 at +0) is 0..=1
    counterexample: [00 00 00 02], where [0] at +3 is invalid
    """
  expect flags.fit_prefix(7, skip: 3) == Fit { count: 2, left_over: 2 }
  expect flags.fit_prefix(3, skip: 3) == Fit { count: 0, left_over: 0 }
  expect flags.fit_prefix(2, skip: 3) is none
}

test "a length that's shorter than the skip never fits, even an empty destination" {
  expect check(byte_slice(3), byte_slice(), skip: 3) is :safe
  short = conditions_of(check(byte_slice(2), byte_slice(), skip: 3))
  expect short.checks == [:length_is(Lengths { shortest: 3, longest: largest })]
  expect short.counterexample is :length(2)

  (three, empty) = (byte_array(3), Layout.record([]))
  expect check(three, empty, skip: 3) is :safe
  expect check(three, empty, skip: 4) is :unusable(:wrong_size(3, 4))
  expect check_prefix(three, empty, skip: 4) is :unusable(:wrong_size(3, 4))
}

test "half of a huge array can be skipped" {
  half = 1 << 49
  verdict = check(byte_array(2 * half), Layout.array(flag(), half), skip: half)
  expect conditions_of(verdict).checks is [:each_element(array)]
    and (array.offset, array.count) == (562_949_953_421_312, half)
  expect bad_value(verdict).offset == half and bad_value(verdict).name == "[0]"
}

test "a layout needn't be safe as itself after a skip" {
  pairs = Layout.slice(Layout.record([("on", flag()), ("level", byte())]))
  expect bad_value(check_prefix(pairs, pairs, skip: 1)).name == "[0].on"
  expect check(byte(), byte(), skip: 1) is :unusable(:wrong_size(1, 2))
}

test "a view has to be aligned where the skip ends" {
  verdict = check(byte_array(7), word(), skip: 3)
  expect "{verdict}" == """
    safe after checking, in order, that:
      the address plus 3 is a multiple of 4
    counterexample: a source at the address 2
    """

  address = each(0..8)
  expect conditions_of(verdict).are_met([0; 7], u64(address)) == [1, 5].has(address)
}

fn never_aligned(skip: Size, source: Int, destination: Int) -> Text {
  "unusable: a skip of {skip} never aligns the view, since the source's alignment is {source} and the destination's is {destination}"
}

test "a view that a skip misaligns at every address is unusable, even if it's empty" {
  wide = Layout.integer(uint64)
  expect "{check_prefix(wide, word(), skip: 1)}"
    == "unusable: a skip of 1 never aligns the view, since the source's alignment is 8 and the destination's is 4"
  expect "{check_prefix(wide, word(), skip: 2)}" == never_aligned(2, 8, 4)
  expect "{check_prefix(wide, Layout.array(word(), 0), skip: 1)}" == never_aligned(1, 8, 4)
  expect check_prefix(wide, word(), skip: 4) is :safe
  expect check_prefix(wide, word().aligned_to(1), skip: 1) is :safe
}

test "a skip has to be a multiple of the smaller alignment" {
  (words, alignment) = (Layout.array(word(), 5), each(1, 2, 4, 8))
  verdict = check_prefix(byte_slice().aligned_to(alignment), words, skip: 14)
  if alignment >= 4 {
    expect "{verdict}" == never_aligned(14, alignment, 4)
  } else {
    expect conditions_of(verdict).checks == [
      :address_plus_skip_is_multiple_of(14, 4),
      :length_is(Lengths { shortest: 34, longest: largest }),
    ]
  }

  expect "{check_prefix(byte_slice().aligned_to(2), words, skip: 13)}" == never_aligned(13, 2, 4)
}

test "a wrong size, padding and having no valid value all come before never being aligned" {
  expect check(Layout.integer(uint64), word(), skip: 1) is :unusable(:wrong_size(8, 5))
  padded = Layout.record([("a", byte()), ("b", word())])
  expect check_prefix(padded, Layout.integer(uint16), skip: 1) is :unusable(:reads_padding(_))
  (zero, one) = (Layout.ranged(uint32, [exactly(0)]), Layout.ranged(uint16, [exactly(1)]))
  expect check_prefix(zero, one, skip: 1) is :unusable(:never_valid(_))
  expect "{check_prefix(word(), one, skip: 1)}" == never_aligned(1, 4, 2)
}

test "the address is checked just if only some addresses align the view, and only those pass" {
  (ours, theirs, skip) = (each(1, 2, 4, 8), each(1, 2, 4, 8), each(0..=9))
  verdict = check(byte_slice(skip).aligned_to(ours), byte_slice().aligned_to(theirs), skip)
  addresses = List.filled_by(8, i => (i + 1) * ours)
  misaligned = addresses.filter(address => (address + skip) % theirs != 0)
  expect (verdict is :safe) == misaligned.is_empty()
  expect (verdict is :unusable(:never_aligned(_, _, _))) == (misaligned == addresses)
  if misaligned.is_empty() or misaligned == addresses { return }

  conditions = conditions_of(verdict)
  expect conditions.checks.size == 1
  expect conditions.counterexample is :address(example) and example == misaligned[0]
  for address in addresses {
    expect conditions.are_met(List.filled(skip, u8(0)), u64(address)) == not misaligned.has(address)
  }
}

test "the largest skip gets an answer, and a larger or a negative one panics" {
  flags = each(Layout.array(flag(), 2), Layout.slice(flag(), 2), Layout.slice(flag(), most: 2))
  skip = largest - 2
  expect bad_value(check(byte_slice(), flags, skip)).offset == skip
  expect bad_value(check_prefix(byte_slice(), flags, skip)).offset == skip
  expect check(byte_slice(largest), byte_slice(), skip: largest) is :safe

  mistake = each(-1, largest - 1)
  sim.allow_panics(2)
  expect tasks.isolated(() => check(byte_slice(), flags, mistake)) fails tasks.StopReport { .. }
  expect tasks.isolated(() => check_prefix(byte_slice(), flags, mistake)) fails tasks.StopReport {
    ..,
  }
}
