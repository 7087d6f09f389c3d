// Why the checks stop just the invalid values.
part of checks

internal proof fn run_both(first: [Check], second: [Check], memory: Memory, at: Int) {
  claim run_checks(first + second, memory, at)
    == run_checks(first, memory, at).then(run_checks(second, memory, at))
}

internal proof fn run_few(checks: [Check], memory: Memory) {
  claim if checks is [only] { run_checks(checks, memory, 0) == run_check(only, memory, 0) }
  claim if checks is [first, second] {
    run_checks(checks, memory, 0) == run_check(first, memory, 0).then(run_check(second, memory, 0))
  }
}

// Whether the checks are right for the members before this index.
spec fn Input.has_checked(
  self,
  checks: [Check],
  members: [Member],
  index: Int,
  can_fail: [Bool],
  offset: Int,
) -> Bool {
  run = run_checks(checks, @memory, @base)
  outcome = read_members(members, 0, @memory.bytes, @base + offset, @first)
  (run is :passed
      and outcome == read_members(members, index, @memory.bytes, @base + offset, @first))
    or (outcome is not :valid and @matches(run, outcome, can_fail))
}

// Whether `own` is the part of `can_fail` for a layout's integers, which come after `earlier`
// others.
spec fn is_part_of(own: [Bool], can_fail: [Bool], earlier: Int, layout: Layout) -> Bool {
  0 <= earlier
    and earlier + layout.integer_count <= can_fail.size
    and own == can_fail[earlier..earlier + layout.integer_count]
}

proof fn Input.of_member(
  self,
  checks: [Check],
  inner: [Check],
  members: [Member],
  index: Int,
  can_fail: [Bool],
  own: [Bool],
  offset: Int,
) {
  spec earlier = integers_in_members(members[..index])

  require 0 <= index < members.size, @has_checked(checks, members, index, can_fail, offset)
  require is_part_of(own, can_fail, earlier, members[index].layout)
  require every input: Input {
    input.agrees(inner, members[index].layout, own, offset + members[index].offset)
  }

  claim @has_checked(checks + inner, members, index + 1, can_fail, offset)

  prove Input { ..self, first: @first + earlier }.agrees(
    inner,
    members[index].layout,
    own,
    offset + members[index].offset,
  )
  run_both(checks, inner, @memory, @base)
}

proof fn Input.of_elements(
  self,
  checks: [Check],
  element: Layout,
  can_fail: [Bool],
  count: Int,
  at: Int,
) {
  require every input: Input { input.agrees(checks, element, can_fail, 0) }
  decreases count

  claim @matches(
    run_elements(checks, element.size, count, @memory, at),
    read_elements(element, count, @memory.bytes, at, @first),
    can_fail,
  )

  if count > 0 {
    prove Input { ..self, base: at }.agrees(checks, element, can_fail, 0)
    @of_elements(checks, element, can_fail, count - 1, at + element.size)
  }
}

// Whether the branches are right for the cases before this index, and have no other tag.
spec fn Input.has_branched(
  self,
  branches: [Branch],
  union: Union,
  index: Int,
  can_fail: [Bool],
  offset: Int,
) -> Bool {
  tag = number_at(union.tag, @memory.bytes, @base + offset) else return true
  if union.cases.find_where(case => is_among(tag, case.tags)) is some(found) and found < index {
    first = @first + 1 + integers_in_cases(union.cases[..found])
    outcome = read_part(
      union.cases[found].payload,
      @memory.bytes,
      @base + offset + union.payload_offset,
      first,
    )
    return @matches(run_branch(branches, tag, @memory, @base), outcome, can_fail)
  }

  every branch in branches { not is_among(tag, branch.tags) }
}

proof fn Input.of_case(
  self,
  before: [Branch],
  branches: [Branch],
  inner: [Check],
  union: Union,
  index: Int,
  can_fail: [Bool],
  own: [Bool],
  offset: Int,
) {
  spec earlier = 1 + integers_in_cases(union.cases[..index])
  spec case = union.cases[index]

  require 0 <= index < union.cases.size,
    select_one_case(union.tags, union.cases),
    @has_branched(before, union, index, can_fail, offset)
  require is_part_of(own, can_fail, earlier, case.payload)
  require every input: Input {
    input.agrees(inner, case.payload, own, offset + union.payload_offset)
  }

  require before.is_prefix_of(branches), branches.size == before.size + Int(inner.size > 0)
  require inner.size == 0
    or (branches[before.size].tags == case.tags
      and identical(branches[before.size].checks[..], inner))

  claim @has_branched(branches, union, index + 1, can_fail, offset)

  prove Input { ..self, first: @first + earlier }.agrees(
    inner,
    case.payload,
    own,
    offset + union.payload_offset,
  )
  if number_at(union.tag, @memory.bytes, @base + offset) is some(tag) {
    tag_has_one_case(union, tag, index)
    prove run_branch(branches, tag, @memory, @base)
      == if is_among(tag, case.tags) {
        run_checks(inner, @memory, @base)
      } else {
        run_branch(before, tag, @memory, @base)
      }
  }
}

// `early` has any check of the tag, and `late` any check of the branches.
proof fn Input.of_union(
  self,
  early: [Check],
  late: [Check],
  branches: [Branch],
  layout: Layout,
  union: Union,
  can_fail: [Bool],
  offset: Int,
) {
  require layout.shape is :union(own) and identical(own, union),
    @has_branched(branches, union, union.cases.size, can_fail, offset)
  require if can_fail.get(0) != true {
    early.size == 0
  } else {
    early is [:value(tag)]
      and tag.offset == offset
      and tag.integer == union.tag
      and tag.allowed == union.tags
  }

  require if branches.size == 0 {
    late.size == 0
  } else {
    late is [:by_tag(all)]
      and all.offset == offset
      and all.tag == union.tag
      and identical(all.branches[..], branches)
  }

  claim @agrees(early + late, layout, can_fail, offset)

  run_both(early, late, @memory, @base)
  unfold read_part(layout, @memory.bytes, @base + offset, @first)
  if number_at(union.tag, @memory.bytes, @base + offset) is some(tag) {
    tag_has_one_case(union, tag, 0)
  }
}

proof fn Input.of_part(self, checks: [Check], layout: Layout, can_fail: [Bool], offset: Int) {
  require match layout.shape {
    :integer(integer, allowed) => checks is [:value(field)]
      and field.offset == offset
      and field.integer == integer
      and field.allowed == allowed
    :array(element, count) => checks is [:each_element(array)]
      and array.offset == offset
      and array.stride == element.size
      and array.count == count
      and every input: Input { input.agrees(array.checks, element, can_fail, 0) }
    :slice(element, most) => checks is [:each_in_slice(slice)]
      and slice.offset == offset
      and slice.stride == element.size
      and slice.most == most
      and every input: Input { input.agrees(slice.checks, element, can_fail, 0) }
    :record(members) => @has_checked(checks, members, members.size, can_fail, offset)
    :union(_) => @agrees(checks, layout, can_fail, offset)
  }

  claim @agrees(checks, layout, can_fail, offset)

  if checks is [check] {
    if check is :each_element(array) and layout.shape is :array(element, _) {
      @of_elements(array.checks, element, can_fail, array.count, @base + offset)
    }

    if check is :each_in_slice(slice) and layout.shape is :slice(element, most) {
      count = slice_count(@memory.bytes.size - (@base + offset), element.size, most)
      @of_elements(slice.checks, element, can_fail, count, @base + offset)
    }
  }
}
