// Rewrites a layout so that its graph is small, however its values were written.
//
// A walk takes time for each pair of nodes that it can reach, and each case of a union has its own
// nodes. So cases whose payloads hold the same values become one case. Names and alignments are
// dropped, or they'd hide that two payloads are the same.
//
// A walk can only jump ahead where two arrays line up, and an array of bytes lines up with any
// other. So a part that's plain, which means that it has no padding and allows any bytes, becomes
// just those bytes.
part of layout

// A fixed layout with the same values as another. For each integer of the other, `stand_ins` has
// the number of the integer here that's wrong whenever that one is, or none if it never is.
internal data Simplified { layout: Layout, stand_ins: List<Size?> }

// Whether it reads any bytes of this length just as the other layout does.
internal spec fn Simplified.stands_for(self, other: Layout, length: Int) -> Bool {
  @layout.tail is none and @stand_ins.size == other.integer_count and every value: Value {
    if value.bytes.size == length {
      stands_in(read_value(@layout, value.bytes), read_value(other, value.bytes), @stand_ins)
    }
  }
}

internal spec fn stands_in(simple: Outcome, outcome: Outcome, stand_ins: [Size?]) -> Bool {
  :invalid(number) = outcome else return simple == outcome
  simple is :invalid(own)
    and 0 <= number < stand_ins.size
    and stand_ins[number] is some(given)
    and given == own
}

// Limits which cases are merged. For some unions, each known by its tag's number, it has the group
// of each case in order. Cases in different groups are kept apart, even with the same payload.
internal type CaseGroups = Map<Size, List<Size>>

// Simplifies the layout for values of this length.
internal fn Layout.simplified(self, length: Size, groups: CaseGroups = Map()) -> Simplified {
  require @size <= length
  claim result.stands_for(self, length)

  if @is_open() {
    fixed = @fixed_within(length)

    // allow(may-not-terminate): this layout isn't open.
    return fixed.simplified(length, groups)
  }

  var stand_ins = List<Size?>()
  layout = simplify(self, groups, 0, edit stand_ins)
  Simplified { layout, stand_ins }
}

// Adds a stand-in for each integer of a part. The result's own are numbered from `first`.
fn simplify(
  layout: Layout,
  groups: CaseGroups,
  first: Size,
  edit stand_ins: List<Size?>,
) -> Layout {
  spec start = old stand_ins.size

  proved require layout.tail is none
  claim result.tail is none, result.size == layout.size
  claim (old stand_ins).is_prefix_of(stand_ins), stand_ins.size == start + layout.integer_count
  claim are_alike(result, first, layout, start, stand_ins)

  if layout.size == 0 {
    stand_ins.grow_by(layout.integer_count, none)
    return Layout.padding(0)
  }

  match layout.shape {
    :integer(integer, allowed) => {
      if is_plain(layout) {
        stand_ins.push(none)
        return plain_bytes(layout.size)
      }

      stand_ins.push(first)
      fixed_layout(:integer(integer, allowed), layout.size, 1)
    }
    :array(element, count) => {
      inner = simplify(element, groups, first, edit stand_ins)
      if is_plain(inner) {
        bytes = plain_bytes(layout.size)
        proof arrays_are_alike(bytes, inner, first, layout, element, count, start, stand_ins)
        return bytes
      }

      integer_count = inner.integer_count
      spec simple = inner
      array = fixed_layout(:array(inner, count), layout.size, integer_count)
      proof arrays_are_alike(array, simple, first, layout, element, count, start, stand_ins)
      array
    }
    :slice(_, _) => panic("only a fixed layout is simplified")
    :record(members) => simplify_record(layout, members, groups, first, edit stand_ins)
    :union(union) => simplify_union(layout, union, groups, first, edit stand_ins)
  }
}

fn simplify_record(
  layout: Layout,
  members: [Member],
  groups: CaseGroups,
  first: Size,
  edit stand_ins: List<Size?>,
) -> Layout {
  spec start = old stand_ins.size

  proved require layout.tail is none, layout.shape is :record(own) and identical(own[..], members)
  claim result.tail is none, result.size == layout.size
  claim (old stand_ins).is_prefix_of(stand_ins), stand_ins.size == start + layout.integer_count
  claim are_alike(result, first, layout, start, stand_ins)

  var kept = List<Member>(), integer_count = 0
  for done, member in members {
    invariant (old stand_ins).is_prefix_of(stand_ins),
      stand_ins.size == start + integers_in_members(members[..done])
    invariant are_fixed_members(kept, end_of(members, done)),
      integer_count == integers_in_members(kept)

    // The members that were kept are read just as those that are done.
    invariant are_alike_members(kept, first, members[..done], start, stand_ins)

    spec (before, earlier) = (kept, stand_ins)
    part = Member {
      name: "",
      offset: member.offset,
      layout: simplify(member.layout, groups, first + integer_count, edit stand_ins),
    }

    spec added = part
    integer_count += add_member(edit kept, part, proof_only(first))
    proof one_more_member(kept, before, added, first, members, done, start, stand_ins, earlier)
  }

  spec simple = kept
  record = if kept.size == 1 and kept[0].layout.size == layout.size {
    kept.remove(0).layout
  } else {
    fixed_layout(:record(kept), layout.size, integer_count)
  }

  proof records_are_alike(record, simple, first, layout, members, start, stand_ins)
  record
}

// Leaves out padding, and joins plain bytes to any just before them. Returns how many integers
// were added.
fn add_member(edit members: List<Member>, take member: Member, first: ProofOnly<Int>) -> Size {
  proved require are_fixed_members(members, member.offset), member.layout.tail is none
  claim are_fixed_members(members, member.offset + member.layout.size)
  claim integers_in_members(members) == integers_in_members(old members) + result
  claim every spot: Spot { spot.reads_added(members, old members, member, first) }

  spec (before, added) = (members, member)
  if member.layout.shape is :record([]) { return 0 }

  if is_plain(member.layout)
      and members.last() is some(last)
      and is_plain(last.layout)
      and last.offset + last.layout.size == member.offset {
    (offset, dropped) = (last.offset, last.layout.integer_count)
    joined = Member { name: "", offset, layout: plain_bytes(last.layout.size + member.layout.size) }
    _ = members.pop()
    members.push(joined)
    proof plain_are_joined(members, before, added, first)
    return 1 - dropped
  }

  integer_count = member.layout.integer_count
  members.push(member)
  proof member_is_added(members, before, added, first)
  integer_count
}

fn simplify_union(
  layout: Layout,
  union: Union,
  groups: CaseGroups,
  first: Size,
  edit stand_ins: List<Size?>,
) -> Layout {
  spec start = old stand_ins.size

  proved require layout.shape is :union(own) and identical(own, union)
  claim result.tail is none, result.size == layout.size
  claim (old stand_ins).is_prefix_of(stand_ins), stand_ins.size == start + layout.integer_count
  claim are_alike(result, first, layout, start, stand_ins)

  tag_number = stand_ins.size
  stand_ins.push(first)
  own_groups: [Size] = if groups.get(tag_number) is some(given) { given[..] } else { [] }
  (payloads, owners) =
    take simplify_payloads(union.cases, own_groups, groups, first + 1, edit stand_ins)
  spec distinct = payloads
  joined = merge_cases(layout, union, payloads, owners)
  proof unions_are_alike(joined, distinct, owners, first, layout, union, start, stand_ins)
  if not is_plain_union(joined) { return joined }

  spec earlier = stand_ins
  stand_ins[tag_number] = none
  bytes = plain_bytes(layout.size)
  proof plain_union_is_alike(bytes, joined, first, layout, start, stand_ins, earlier)
  bytes
}

// Returns the payloads that differ, and the index among them of each case's own. `own_groups` has
// the group of each case, or is empty if any of them may be merged.
fn simplify_payloads(
  cases: [Case],
  own_groups: [Size],
  groups: CaseGroups,
  first: Size,
  edit stand_ins: List<Size?>,
) -> (List<Layout>, List<Size>) {
  spec start = old stand_ins.size

  proved require every case in cases { case.payload.tail is none }
  claim (old stand_ins).is_prefix_of(stand_ins), stand_ins.size == start + integers_in_cases(cases)
  claim are_alike_payloads(result.0, result.1, first, cases, start, stand_ins)

  var payloads = List<Layout>(), owners = List<Size>(), next = first
  total = cases.sum(case => case.payload.integer_count)

  // The index of each payload, and the number of its first integer.
  var known = Map<(Layout, Size?), (Size, Size)>()
  for done, case in cases {
    invariant (old stand_ins).is_prefix_of(stand_ins),
      stand_ins.size == start + integers_in_cases(cases[..done])
    invariant next == first + integers_in(payloads)
    invariant every key, entry in known { is_known(key.0, entry, payloads, first) }
    invariant are_alike_payloads(payloads, owners, first, cases[..done], start, stand_ins)

    spec (before, earlier, owned) = (payloads, stand_ins, owners)
    own_start = stand_ins.size
    payload = simplify(case.payload, groups, next, edit stand_ins)
    group = own_groups.get(done)

    // A payload with most of the integers has no twin. Looking for one would copy and hash it again
    // at each level of nested unions.
    is_alone = payload.integer_count > total - case.payload.integer_count
    fresh = (payloads.size, next)
    (index, number) = if is_alone { fresh } else { known.get_or_insert((payload, group), fresh) }
    if index < payloads.size {
      spec numbered = stand_ins
      renumber(edit stand_ins, own_start, number - next)
      proof still_alike_renumbered(
        payload, next, number, case.payload, own_start, stand_ins, numbered,
      )
    } else {
      next += payload.integer_count
      payloads.push(payload)
    }

    owners.push(index)
    proof one_more_payload(
      payloads, before, owned, index, first, cases, done, start, stand_ins, earlier,
    )
  }

  (payloads, owners)
}

fn renumber(edit stand_ins: List<Size?>, from: Size, distance: Int) {
  claim is_renumbered(stand_ins, old stand_ins, from, distance)

  for at in from..stand_ins.size {
    if stand_ins[at] is some(number) { stand_ins[at] = number + distance }
  }
}

// Returns a union with a case for each payload, which has the tags of the cases that it owns.
fn merge_cases(
  layout: Layout,
  union: Union,
  take payloads: List<Layout>,
  owners: [Size],
) -> Layout {
  proved require layout.shape is :union(own) and identical(own, union),
    owners.size == union.cases.size
  proved require every payload in payloads {
    payload.tail is none and any case in union.cases { payload.size == case.payload.size }
  }

  claim result.tail is none, result.size == layout.size
  claim result.shape is :union(simple) and is_merged(simple, payloads, owners, union)

  var tags = List.filled(payloads.size, List<Interval>())
  for done, case in union.cases {
    invariant tags.size == payloads.size,
      every index, own in tags { has_tags_of(own, index, owners, union.cases[..done]) }

    spec before = tags
    tags[owners[done]].extend(case.tags)
  }

  var cases = List<Case>()
  for index, payload in take payloads {
    invariant cases.size == index
    invariant every i, case in cases {
      identical(case.payload, (old payloads)[i])
        and are_values_of(case.tags, union.tag)
        and has_tags_of(case.tags, i, owners, union.cases)
    }

    own = checked_values(union.tag, tags[index]) catch _ { panic("each payload has a case's tags") }
    cases.push(Case { name: "", tags: own, payload })
  }

  all_tags = distinct_tags(union.tag, cases) catch _ { panic("each tag had one case") }
  integer_count = 1 + cases.sum(case => case.payload.integer_count)
  shape: Shape =
    :union(Union { tag: union.tag, tags: all_tags, payload_offset: union.payload_offset, cases })
  fixed_layout(shape, layout.size, integer_count)
}

// A few bytes are quicker to walk as an integer than as an array.
fn plain_bytes(size: Size) -> Layout {
  claim is_plain(result), result.tail is none, result.size == size, result.integer_count == 1

  integer = Integer { size: if size <= 8 { size } else { 1 } }
  unit = fixed_layout(:integer(integer, [integer.range()]), integer.size, 1)
  if size <= 8 { unit } else { fixed_layout(:array(unit, size), size, 1) }
}

// Says whether an integer or a simplified layout is plain.
fn is_plain(layout: Layout) -> Bool {
  unit = if layout.shape is :array(element, _) { element } else { layout }
  layout.size == 0 or (unit.shape is :integer(integer, [allowed]) and allowed == integer.range())
}

fn is_plain_union(layout: Layout) -> Bool {
  layout.shape is :union(union)
    and union.cases is [only]
    and union.tags == [union.tag.range()]
    and is_plain(only.payload)
    and union.tag.size + only.payload.size == layout.size
}

fn fixed_layout(take shape: Shape, size: Size, integer_count: Size) -> Layout {
  proved require is_consistent(shape, size, integer_count), is_tail_of(none, shape, size)

  Layout { size, alignment: 1, shape, integer_count }
}
