// The tests that make a conversion safe, as data that a code generator can turn into code.
part proofs/bounds, proofs/checks, proofs/skipped

import ./integer { ByteOrder, Integer, Interval, are_ascending, contains, is_among }
import ./layout {
  Alignment, Layout, Member, Union, are_in_order, elements_in, select_one_case, tag_has_one_case,
}
import ./lengths { Lengths }
import ./meaning {
  Outcome, bits_at, defined, integers_in_cases, integers_in_members, number_at, read_elements,
  read_members, read_part, slice_count,
}

// Checks have to run in order, and stop at the first that fails, since an earlier one may be what
// shows that a later one isn't reading padding, or past the end. They take for granted that the
// length is one that the source can have.
pub type Check =
  | address_is_multiple_of(Alignment)
  | address_plus_skip_is_multiple_of(skip: Size, alignment: Alignment)
  | length_is(Lengths)
  | value(ValueCheck)
  | each_element(ElementChecks)
  | each_in_slice(SliceChecks)
  | by_tag(TagChecks)

// The integer at this offset has to be in one of the intervals. A name is a path into the
// destination, such as "header.flags[].kind".
pub data ValueCheck { name: Text, offset: Size, integer: Integer, allowed: List<Interval> }

// Each element of an array has to pass these checks, whose offsets count from that element.
pub data ElementChecks { name: Text, offset: Size, stride: Size, count: Size, checks: List<Check> }

// The same for a slice. Its elements are all the whole ones between the offset and the end of the
// bytes, or just the first `most` of them.
pub data SliceChecks { name: Text, offset: Size, stride: Size, most: Size?, checks: List<Check> }

// The branch that has the tag at this offset has to pass. With no such branch, there's nothing to
// check. A branch's offsets count from the same place as the tag's.
pub data TagChecks { name: Text, offset: Size, tag: Integer, branches: List<Branch> }

pub data Branch { tags: List<Interval>, checks: List<Check> }

// Returns the checks of just those integers that can fail.
internal fn value_checks(
  layout: Layout,
  can_fail: [Bool],
  name: Str = "",
  offset: Size = 0,
) -> List<Check> {
  require can_fail.size == layout.integer_count
  claim have_sorted_intervals(result),
    every input: Input { input.agrees(result, layout, can_fail, offset) }
  claim are_within(result, offset + layout.size)
  claim every skip: Size {
    if skip <= offset { are_after(result, skip) }
  }

  var checks = List<Check>()
  if not can_fail.has(true) { return checks }
  match layout.shape {
    :integer(integer, allowed) => checks.push(:value(ValueCheck { name, offset, integer, allowed }))
    :array(element, count) => {
      inner = value_checks(element, can_fail, "{name}[]")
      checks.push(:each_element(ElementChecks {
        name,
        offset,
        stride: element.size,
        count,
        checks: inner,
      }))
    }
    :slice(element, most) => {
      inner = value_checks(element, can_fail, "{name}[]")
      checks.push(:each_in_slice(SliceChecks {
        name,
        offset,
        stride: element.size,
        most,
        checks: inner,
      }))
    }
    :record(members) =>
      checks = member_checks(members, can_fail, name, offset, proof_only(layout.size))
    :union(union) => {
      branches = branches_of(union, can_fail, name, offset, proof_only(layout.size))
      tag = ValueCheck { name: tag_name(name), offset, integer: union.tag, allowed: union.tags }
      spec (all_branches, tag_check) = (branches, tag)
      if can_fail[0] { checks.push(:value(tag)) }
      spec early = checks
      if not branches.is_empty() {
        checks.push(:by_tag(TagChecks { name: tag.name, offset, tag: union.tag, branches }))
      }

      prove every input: Input { input.agrees(checks, layout, can_fail, offset) } by {
        input.of_union(early, checks[early.size..], all_branches, layout, union, can_fail, offset)
      }
    }
  }

  prove every input: Input { input.agrees(checks, layout, can_fail, offset) } by {
    input.of_part(checks, layout, can_fail, offset)
  }

  checks
}

fn member_checks(
  members: [Member],
  can_fail: [Bool],
  name: Str,
  offset: Size,
  size: ProofOnly<Int>,
) -> List<Check> {
  proved require are_in_order(members, size)
  claim are_within(result, offset + size)
  claim every skip: Size {
    if skip <= offset { are_after(result, skip) }
  }

  claim have_sorted_intervals(result),
    every input: Input {
      input.has_checked(result, members, members.size, can_fail, offset)
    }

  var checks = List<Check>(), first = 0
  for done, member in members {
    // The checks so far have either stopped the value, or passed each member so far.
    invariant every input: Input { input.has_checked(checks, members, done, can_fail, offset) }

    own = can_fail[first..first + member.layout.integer_count]
    inner = value_checks(member.layout, own, name_within(name, member.name), offset + member.offset)
    prove every input: Input {
      input.has_checked(checks + inner, members, done + 1, can_fail, offset)
    } by {
      input.of_member(checks, inner, members, done, can_fail, own, offset)
    }

    proof widen(inner, offset + member.offset + member.layout.size, offset + size)
    checks.append(inner)
    first += own.size
  }

  checks
}

fn branches_of(
  union: Union,
  can_fail: [Bool],
  name: Str,
  offset: Size,
  size: ProofOnly<Int>,
) -> List<Branch> {
  proved require every case in union.cases { union.payload_offset + case.payload.size <= size }
  proved require select_one_case(union.tags, union.cases),
    every case in union.cases { are_ascending(case.tags) }
  claim every branch in result {
    are_ascending(branch.tags) and have_sorted_intervals(branch.checks)
  }

  claim every branch in result { are_within(branch.checks, offset + size) }
  claim every skip: Size {
    if skip <= offset {
      every branch in result { are_after(branch.checks, skip) }
    }
  }

  claim every input: Input {
    input.has_branched(result, union, union.cases.size, can_fail, offset)
  }

  var branches = List<Branch>(), first = 1
  for done, case in union.cases {
    // No tag of a later case has a branch yet, so the first branch that has a tag is the right one.
    invariant every input: Input { input.has_branched(branches, union, done, can_fail, offset) }

    own = can_fail[first..first + case.payload.integer_count]
    inner =
      value_checks(case.payload, own, name_within(name, case.name), offset + union.payload_offset)
    proof widen(inner, offset + union.payload_offset + case.payload.size, offset + size)
    spec (before, added) = (branches, inner)
    if not inner.is_empty() { branches.push(Branch { tags: case.tags, checks: inner }) }
    prove every input: Input {
      input.has_branched(branches, union, done + 1, can_fail, offset)
    } by {
      input.of_case(before, branches, added, union, done, can_fail, own, offset)
    }

    first += own.size
  }

  branches
}

internal fn name_within(outer: Str, inner: Str) -> Text {
  if outer.is_empty() or inner.is_empty() { "{outer}{inner}" } else { "{outer}.{inner}" }
}

// The parentheses keep it apart from a case that's called "tag".
internal fn tag_name(union: Str) -> Text { name_within(union, "(tag)") }

// Adds a line for each check, with the ones that it holds indented below it.
internal fn describe(checks: [Check], indent: Str, edit lines: List<Text>) {
  for check in checks {
    match check {
      :address_is_multiple_of(alignment) =>
        lines.push("{indent}the address is a multiple of {alignment}")
      :address_plus_skip_is_multiple_of(skip, alignment) =>
        lines.push("{indent}the address plus {skip} is a multiple of {alignment}")
      :length_is(lengths) => lines.push("{indent}the length is {lengths}")
      :value(field) => {
        subject = name_or(field.name, "the value")
        lines.push(
          "{indent}{subject} ({field.integer} at +{field.offset}) is {any_of(field.allowed)}"
        )
      }
      :each_element(array) => {
        where_they_are = "{array.count} at +{array.offset}, stride {array.stride}"
        lines.push(
          "{indent}for each element of {name_or(array.name, "the array")} ({where_they_are}):"
        )
        describe(array.checks, "{indent}  ", edit lines)
      }
      :each_in_slice(slice) => {
        count = if slice.most is some(most) { "up to {most}" } else { "any number" }
        where_they_are = "{count} at +{slice.offset}, stride {slice.stride}"
        lines.push(
          "{indent}for each element of {name_or(slice.name, "the slice")} ({where_they_are}):"
        )
        describe(slice.checks, "{indent}  ", edit lines)
      }
      :by_tag(union) => for branch in union.branches {
        lines.push(
          "{indent}if {union.name} ({union.tag} at +{union.offset}) is {any_of(branch.tags)}:"
        )
        describe(branch.checks, "{indent}  ", edit lines)
      }
    }
  }
}

internal fn name_or(name: Str, whole: Str) -> Text {
  if name.is_empty() { whole } else { name }
}

fn any_of(intervals: [Interval]) -> Text { intervals.map(interval => "{interval}").join(" or ") }

// Runs the checks of a part that starts at the offset `at`. The bytes have to reach as far as the
// checks do.
internal fn all_pass(checks: [Check], bytes: [u8], address: u64, at: Size = 0) -> Bool {
  claim if have_sorted_intervals(checks) {
    result == (run_checks(checks, Memory { bytes: defined(bytes), address }, at) is :passed)
  }

  for check in checks {
    if not passes(check, bytes, address, at) { return false }
  }

  true
}

// This is inline because a call for each check makes `are_met` a tenth slower.
inline fn passes(check: Check, bytes: [u8], address: u64, at: Size) -> Bool {
  spec memory = Memory { bytes: defined(bytes), address }

  claim if has_sorted_intervals(check) { result == (run_check(check, memory, at) is :passed) }

  match check {
    :address_is_multiple_of(alignment) => address % u64(alignment) == 0
    :address_plus_skip_is_multiple_of(skip, alignment) => (i128(address) + skip) % alignment == 0
    :length_is(lengths) => lengths.has(bytes.size)
    :value(field) => contains(field.allowed, field.integer.decode(bytes, at + field.offset))
    :each_element(array) =>
      elements_pass(array.checks, array.stride, array.count, bytes, address, at + array.offset)
    :each_in_slice(slice) => {
      count = elements_in(bytes.size - (at + slice.offset), slice.stride, slice.most)
      elements_pass(slice.checks, slice.stride, count, bytes, address, at + slice.offset)
    }
    :by_tag(union) => {
      tag = union.tag.decode(bytes, at + union.offset)
      index = union.branches.find_where(each => contains(each.tags, tag)) else return true
      all_pass(union.branches[index].checks, bytes, address, at)
    }
  }
}

inline fn elements_pass(
  checks: [Check],
  stride: Size,
  count: Size,
  bytes: [u8],
  address: u64,
  at: Int,
) -> Bool {
  spec memory = Memory { bytes: defined(bytes), address }
  spec run = run_elements(checks, stride, count, memory, at)

  claim if have_sorted_intervals(checks) { result == (run is :passed) }

  for i in 0..count {
    invariant not have_sorted_intervals(checks)
      or run == run_elements(checks, stride, count - i, memory, at + i * stride)

    if not all_pass(checks, bytes, address, at + i * stride) { return false }
  }

  true
}

// What follows says what it means to run checks, as the comments on their types do.

// A byte that's past the end counts as padding.
internal spec type Run = passed | stopped | read_padding

internal spec data Memory { bytes: [u8?], address: Int }

internal spec fn Memory.is_written(self) -> Bool {
  every byte in @bytes { byte is not none }
}

// Whether the two differ at most in their first `skip` bytes.
internal spec fn Memory.is_same_after(self, skip: Int, other: Memory) -> Bool {
  @address == other.address
    and @bytes.size == other.bytes.size
    and every at, byte in @bytes { at < skip or byte == other.bytes[at] }
}

internal spec fn Run.then(self, later: Run) -> Run {
  if self is :passed { later } else { self }
}

internal spec fn run_checks(checks: [Check], memory: Memory, at: Int) -> Run {
  first_stop(checks.map(check => run_check(check, memory, at)))
}

spec fn first_stop(runs: [Run]) -> Run { runs.first_where(run => run is not :passed) else :passed }

internal spec fn run_check(check: Check, memory: Memory, at: Int) -> Run {
  opaque
  match check {
    :address_is_multiple_of(alignment) => if memory.address % alignment == 0 {
      :passed
    } else {
      :stopped
    }
    :address_plus_skip_is_multiple_of(skip, alignment) => {
      start = memory.address + skip
      if start % alignment == 0 { :passed } else { :stopped }
    }
    :length_is(lengths) => if lengths.include(memory.bytes.size) { :passed } else { :stopped }
    :value(field) => {
      value = number_at(field.integer, memory.bytes, at + field.offset) else return :read_padding
      if is_among(value, field.allowed) { :passed } else { :stopped }
    }
    :each_element(array) =>
      run_elements(array.checks, array.stride, array.count, memory, at + array.offset)
    :each_in_slice(slice) => {
      count = slice_count(memory.bytes.size - (at + slice.offset), slice.stride, slice.most)
      run_elements(slice.checks, slice.stride, count, memory, at + slice.offset)
    }
    :by_tag(union) => {
      tag = number_at(union.tag, memory.bytes, at + union.offset) else return :read_padding
      run_branch(union.branches, tag, memory, at)
    }
  }
}

spec fn run_branch(branches: [Branch], tag: Int, memory: Memory, at: Int) -> Run {
  index = branches.find_where(branch => is_among(tag, branch.tags)) else return :passed
  run_checks(branches[index].checks, memory, at)
}

// Runs the checks of `count` elements, of which the first starts at `at`.
spec fn run_elements(checks: [Check], stride: Int, count: Int, memory: Memory, at: Int) -> Run {
  opaque
  if count <= 0 { return :passed }
  run_checks(checks, memory, at).then(run_elements(checks, stride, count - 1, memory, at + stride))
}

// Anything that a part's checks may be run on. Their offsets count from `base`, and `first` is the
// number of the part's first integer.
internal spec data Input { memory: Memory, base: Int, first: Int }

// Whether the checks pass the part if it's valid, and stop it if an integer that can fail does.
internal spec fn Input.agrees(
  self,
  checks: [Check],
  layout: Layout,
  can_fail: [Bool],
  offset: Int,
) -> Bool {
  @matches(
    run_checks(checks, @memory, @base),
    read_part(layout, @memory.bytes, @base + offset, @first),
    can_fail,
  )
}

spec fn Input.matches(self, run: Run, outcome: Outcome, can_fail: [Bool]) -> Bool {
  match outcome {
    :valid => run is :passed
    :invalid(number) => run is :stopped or can_fail.get(number - @first) != true
    :undefined => true
  }
}

// Whether every list of intervals is in order, so that it can be searched by halves.
internal spec fn have_sorted_intervals(checks: [Check]) -> Bool {
  every check in checks { has_sorted_intervals(check) }
}

internal spec fn has_sorted_intervals(check: Check) -> Bool {
  opaque
  match check {
    :address_is_multiple_of(_) | :address_plus_skip_is_multiple_of(_, _) | :length_is(_) => true
    :value(field) => are_ascending(field.allowed)
    :each_element(array) => have_sorted_intervals(array.checks)
    :each_in_slice(slice) => have_sorted_intervals(slice.checks)
    :by_tag(union) => every branch in union.branches {
      are_ascending(branch.tags) and have_sorted_intervals(branch.checks)
    }
  }
}

// Whether any bytes that are at least this long have all that the checks read.
internal spec fn are_within(checks: [Check], size: Int) -> Bool {
  every check in checks { is_within(check, size) }
}

spec fn is_within(check: Check, size: Int) -> Bool {
  opaque
  match check {
    :address_is_multiple_of(_) | :address_plus_skip_is_multiple_of(_, _) | :length_is(_) => true
    :value(field) => field.offset + field.integer.size <= size
    :each_element(array) =>
      array.offset + array.count * array.stride <= size and are_within(array.checks, array.stride)
    :each_in_slice(slice) => slice.offset <= size and are_within(slice.checks, slice.stride)
    :by_tag(union) => union.offset + union.tag.size <= size
      and every branch in union.branches { are_within(branch.checks, size) }
  }
}

// Whether all that the checks read comes after this many bytes. An element's checks can't reach
// back before it, since no offset is negative.
internal spec fn are_after(checks: [Check], skip: Int) -> Bool {
  every check in checks { is_after(check, skip) }
}

spec fn is_after(check: Check, skip: Int) -> Bool {
  opaque
  match check {
    :address_is_multiple_of(_) | :address_plus_skip_is_multiple_of(_, _) | :length_is(_) => true
    :value(field) => skip <= field.offset
    :each_element(array) => skip <= array.offset
    :each_in_slice(slice) => skip <= slice.offset
    :by_tag(union) => skip <= union.offset
      and every branch in union.branches { are_after(branch.checks, skip) }
  }
}
