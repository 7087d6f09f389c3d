// Why each of a union's tags selects just one case.
part of layout

proof fn count_cases(cases: [Case], tag: Int) {
  spec count = cases.count(case => is_among(tag, case.tags))
  spec intervals = holders(cases.flat_map(case => case.tags), tag)

  claim count <= intervals, (count == 0) == (intervals == 0)

  if cases.last() is some(last) { count_cases(cases[..cases.size - 1], tag) }
}

// A tag is valid if a case has it, and then that's the only one.
internal proof fn tag_has_one_case(union: Union, tag: Int, index: Int) {
  spec found = union.cases.find_where(case => is_among(tag, case.tags))

  require select_one_case(union.tags, union.cases)

  claim is_among(tag, union.tags) == (found is not none)
  claim if union.cases.get(index) is some(case) and is_among(tag, case.tags) { found == index }
}
