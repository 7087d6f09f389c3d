// Cases with the same payload are compared as one, and still each get their own checks.
import reinterpret { Case, Layout, between, check, check_prefix, exactly, uint16, uint8 }
import ./helpers { bad_value, conditions_of, printed_checks }
import ./layouts { byte, byte_array, flag, union_of }

test "of cases with the same payload, only those that can be wrong are checked" {
  verdict = check(union_of([flag(), byte(), flag(), byte()]), union_of(List.filled(5, flag())))
  expect "{verdict}" == """
    safe after checking, in order, that:
      if (tag) (u8 at +0) is 1:
        c1 (u8 at +1) is 0..=1
      if (tag) (u8 at +0) is 3:
        c3 (u8 at +1) is 0..=1
    counterexample: [01 02], where c1 at +1 is invalid
    """
}

test "a case is told apart by an integer that holds both its tag and its payload" {
  source = Layout.ranged(uint16, [between(0, 2), exactly(0x0202)])
  verdict = check(source, union_of(List.filled(3, flag())))
  expect conditions_of(verdict).checks is [:by_tag(union)]
    and union.branches.map(branch => branch.tags) == [[exactly(2)]]
  expect bad_value(verdict).name == "c2"
}

test "an inner case is only checked inside the outer cases where it can be wrong" {
  source = union_of([union_of([byte(), flag()]), union_of([flag(), byte()])])
  inner = union_of([flag(), flag()])
  expect "{check(source, union_of([inner, inner]))}" == """
    safe after checking, in order, that:
      if (tag) (u8 at +0) is 0:
        if c0.(tag) (u8 at +1) is 0:
          c0.c0 (u8 at +2) is 0..=1
      if (tag) (u8 at +0) is 1:
        if c1.(tag) (u8 at +1) is 1:
          c1.c1 (u8 at +2) is 0..=1
    counterexample: [00 00 02], where c0.c0 at +2 is invalid
    """
}

test "a tag is only checked if some value has no case" {
  half = Layout.integer(uint16)
  expect check(half, union_of(List.filled(256, byte()))) is :safe

  verdict = check(half, union_of(List.filled(255, byte())))
  expect printed_checks(verdict) == ["(tag) (u8 at +0) is 0..=254"]
  expect bad_value(verdict).sample.bytes() == [0xff, 0]
}

test "a union that allows any tag and any payload still has the padding between them" {
  source = union_of(List.filled(256, Layout.integer(uint16)))
  expect check(source, byte_array(4)) is :unusable(:reads_padding(bad))
    and "{bad}" == "[00 ?? 00 00], where [1] at +1 is invalid"
}

test "cases are told apart in a slice, after a skip" {
  source = Layout.slice(union_of([flag(), byte(), flag()]))
  destination = Layout.slice(union_of([flag(), flag(), flag()]))
  expect "{check_prefix(source, destination, skip: 2)}" == """
    safe after checking, in order, that:
      the length is at least 2
      for each element of the slice (any number at +2, stride 2):
        if [].(tag) (u8 at +0) is 1:
          [].c1 (u8 at +1) is 0..=1
    counterexample: [00 00 01 02], where [0].c1 at +3 is invalid
    """
}
