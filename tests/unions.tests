// Cases with the same payload are compared as one, and still each get their own checks.
import reinterpret { Case, Layout, between, check, exactly, uint16, uint8 }
import ./helpers { bad_value, byte, conditions_of, flag }

fn union_of(payloads: [Layout]) -> Layout {
  Layout.union(uint8, List.filled_by(payloads.size, tag => Case {
    name: "case{tag}",
    tags: [exactly(tag)],
    payload: payloads[tag],
  }))
}

test "of cases with the same payload, only those that can be wrong are checked" {
  verdict = check(union_of([flag(), byte(), flag(), byte()]), union_of(List.filled(5, flag())))
  expect "{verdict}" == """
    safe after checking, in order, that:
      if (tag) (u8 at +0) is 1:
        case1 (u8 at +1) is 0..=1
      if (tag) (u8 at +0) is 3:
        case3 (u8 at +1) is 0..=1
    counterexample: [01 02], where case1 at +1 is invalid
    """
}

test "a case is told apart by an integer that holds both its tag and its payload" {
  source = Layout.ranged(uint16, [between(0, 2), exactly(0x0202)])
  conditions = conditions_of(check(source, union_of(List.filled(3, flag()))))
  expect conditions.checks is [:by_tag(union)]
    and union.branches.map(branch => branch.tags) == [[exactly(2)]]
  expect bad_value(conditions).name == "case2"
}

test "an inner case is only checked inside the outer cases where it can be wrong" {
  source = union_of([union_of([byte(), flag()]), union_of([flag(), byte()])])
  inner = union_of([flag(), flag()])
  expect "{check(source, union_of([inner, inner]))}" == """
    safe after checking, in order, that:
      if (tag) (u8 at +0) is 0:
        if case0.(tag) (u8 at +1) is 0:
          case0.case0 (u8 at +2) is 0..=1
      if (tag) (u8 at +0) is 1:
        if case1.(tag) (u8 at +1) is 1:
          case1.case1 (u8 at +2) is 0..=1
    counterexample: [00 00 02], where case0.case0 at +2 is invalid
    """
}
