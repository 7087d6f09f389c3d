// Cases with the same payload are compared as one, and still each get their own checks.
import reinterpret { Case, Layout, between, check, exactly, uint16, uint8 }
import ./helpers { bad_value, conditions_of }
import ./layouts { byte, flag, union_of }

test "of cases with the same payload, only those that can be wrong are checked" {
  verdict = check(union_of([flag(), byte(), flag(), byte()]), union_of(List.filled(5, flag())))
  expect "{verdict}" == """
    safe after checking, in order, that:
      if (tag) (u8 at +0) is 1:
        c1 (u8 at +1) is 0..=1
      if (tag) (u8 at +0) is 3:
        c3 (u8 at +1) is 0..=1
    counterexample: [01 02], where c1 at +1 is invalid
    """
}

test "a case is told apart by an integer that holds both its tag and its payload" {
  source = Layout.ranged(uint16, [between(0, 2), exactly(0x0202)])
  verdict = check(source, union_of(List.filled(3, flag())))
  expect conditions_of(verdict).checks is [:by_tag(union)]
    and union.branches.map(branch => branch.tags) == [[exactly(2)]]
  expect bad_value(verdict).name == "c2"
}

test "an inner case is only checked inside the outer cases where it can be wrong" {
  source = union_of([union_of([byte(), flag()]), union_of([flag(), byte()])])
  inner = union_of([flag(), flag()])
  expect "{check(source, union_of([inner, inner]))}" == """
    safe after checking, in order, that:
      if (tag) (u8 at +0) is 0:
        if c0.(tag) (u8 at +1) is 0:
          c0.c0 (u8 at +2) is 0..=1
      if (tag) (u8 at +0) is 1:
        if c1.(tag) (u8 at +1) is 1:
          c1.c1 (u8 at +2) is 0..=1
    counterexample: [00 00 02], where c0.c0 at +2 is invalid
    """
}
