// Why a simplified layout reads any bytes just as the original does.
part of layout

spec fn Spot.agrees(
  self,
  simple: Layout,
  first: Int,
  layout: Layout,
  start: Int,
  stand_ins: [Size?],
) -> Bool {
  stands_in(@of(simple, first), @of(layout, start), stand_ins)
}

// The simple part's integers are numbered from `first`, and the original's from `start`.
spec fn are_alike(
  simple: Layout,
  first: Int,
  layout: Layout,
  start: Int,
  stand_ins: [Size?],
) -> Bool {
  opaque
  every spot: Spot { spot.agrees(simple, first, layout, start, stand_ins) }
}

proof fn still_alike(
  simple: Layout,
  first: Int,
  layout: Layout,
  start: Int,
  later: [Size?],
  earlier: [Size?],
) {
  require are_alike(simple, first, layout, start, earlier), earlier.is_prefix_of(later)
  claim are_alike(simple, first, layout, start, later)
}

// Plain bytes.

spec fn read_plain(size: Int, bytes: [u8?], at: Int) -> Outcome {
  claim result is not :invalid(_)

  if size <= 0 { return :valid }
  if at < 0 or at >= bytes.size or bytes[at] is none { return :undefined }
  read_plain(size - 1, bytes, at + 1)
}

proof fn split_plain(early: Int, late: Int, bytes: [u8?], at: Int) {
  require early >= 0, late >= 0
  claim read_plain(early + late, bytes, at)
    == read_plain(early, bytes, at).then(read_plain(late, bytes, at + early))

  if early > 0 { split_plain(early - 1, late, bytes, at + 1) }
}

proof fn plain_number(integer: Integer, bytes: [u8?], at: Int) {
  claim match number_at(integer, bytes, at) {
    some(value) => read_plain(integer.size, bytes, at) is :valid
      and integer.range().low <= value <= integer.range().high
    none => read_plain(integer.size, bytes, at) is :undefined
  }
}

proof fn plain_part(layout: Layout, bytes: [u8?], at: Int, first: Int) {
  require is_plain(layout), layout.tail is none
  claim read_part(layout, bytes, at, first) == read_plain(layout.size, bytes, at)

  if layout.size == 0 {
    no_bytes_are_valid(layout, bytes, at, first)
  } else if layout.shape is :array(element, count) {
    plain_elements(element, count, bytes, at, first)
  }
}

proof fn plain_elements(element: Layout, count: Int, bytes: [u8?], at: Int, first: Int) {
  require is_plain(element), element.tail is none, count >= 0
  claim read_elements(element, count, bytes, at, first)
    == read_plain(element.size * count, bytes, at)

  if count > 0 {
    plain_part(element, bytes, at, first)
    plain_elements(element, count - 1, bytes, at + element.size, first)
    split_plain(element.size, element.size * (count - 1), bytes, at)
  }
}

// Arrays.

proof fn elements_are_alike(
  inner: Layout,
  first: Int,
  element: Layout,
  start: Int,
  stand_ins: [Size?],
  count: Int,
  bytes: [u8?],
  at: Int,
) {
  require are_alike(inner, first, element, start, stand_ins), inner.size == element.size
  claim stands_in(
    read_elements(inner, count, bytes, at, first),
    read_elements(element, count, bytes, at, start),
    stand_ins,
  )

  if count > 0 {
    elements_are_alike(inner, first, element, start, stand_ins, count - 1, bytes, at + element.size)
  }
}

proof fn arrays_are_alike(
  simple: Layout,
  inner: Layout,
  first: Int,
  layout: Layout,
  element: Layout,
  count: Size,
  start: Int,
  stand_ins: [Size?],
) {
  require layout.shape is :array(each, n) and identical(each, element) and n == count
  require are_alike(inner, first, element, start, stand_ins),
    inner.size == element.size,
    inner.tail is none
  require simple.size == layout.size, simple.tail is none
  require if is_plain(inner) {
    is_plain(simple)
  } else {
    simple.shape is :array(each, n) and identical(each, inner) and n == count
  }

  claim are_alike(simple, first, layout, start, stand_ins)

  prove every spot: Spot { spot.agrees(simple, first, layout, start, stand_ins) } by {
    elements_are_alike(inner, first, element, start, stand_ins, count, spot.bytes, spot.at)
    if is_plain(inner) {
      plain_elements(inner, count, spot.bytes, spot.at, first)
      plain_part(simple, spot.bytes, spot.at, first)
    }
  }
}

// Records.

spec fn are_fixed_members(members: [Member], end: Int) -> Bool {
  end >= 0 and are_in_order(members, end) and every member in members { member.layout.tail is none }
}

spec fn are_alike_members(
  kept: [Member],
  first: Int,
  members: [Member],
  start: Int,
  stand_ins: [Size?],
) -> Bool {
  opaque

  claim if kept.size == 0 and members.size == 0 { result }

  every spot: Spot {
    stands_in(
      read_members(kept, 0, spot.bytes, spot.at, first),
      read_members(members, 0, spot.bytes, spot.at, start),
      stand_ins,
    )
  }
}

// Whether the members are read as the earlier ones and then one more would be.
spec fn Spot.reads_added(
  self,
  members: [Member],
  earlier: [Member],
  last: Member,
  first: Int,
) -> Bool {
  opaque
  read_members(members, 0, @bytes, @at, first) == read_members(earlier, 0, @bytes, @at, first)
    .then(read_part(last.layout, @bytes, @at + last.offset, first + integers_in_members(earlier)))
}

proof fn read_last_member(members: [Member], index: Int, bytes: [u8?], at: Int, first: Int) {
  spec (earlier, last) = (members[..members.size - 1], members[members.size - 1])

  require 0 <= index < members.size
  decreases members.size - index

  claim read_members(members, index, bytes, at, first)
    == read_members(earlier, index, bytes, at, first)
      .then(read_part(last.layout, bytes, at + last.offset, first + integers_in_members(earlier)))

  if index + 1 < members.size { read_last_member(members, index + 1, bytes, at, first) }
}

proof fn member_is_added(members: [Member], earlier: [Member], last: Member, first: Int) {
  require members == earlier + [last]
  claim every spot: Spot { spot.reads_added(members, earlier, last, first) } by {
    read_last_member(members, 0, spot.bytes, spot.at, first)
  }
}

proof fn plain_are_joined(members: [Member], earlier: [Member], added: Member, first: Int) {
  spec count = members.size - 1
  spec (joined, last) = (members[count], earlier[count])

  require count >= 0, earlier.size == members.size, members[..count] == earlier[..count]
  require every each in [joined, last, added] { is_plain(each.layout) and each.layout.tail is none }
  require joined.offset == last.offset,
    added.offset == last.offset + last.layout.size,
    joined.layout.size == last.layout.size + added.layout.size

  claim every spot: Spot { spot.reads_added(members, earlier, added, first) } by {
    Spot { bytes, at } = spot
    read_last_member(members, 0, bytes, at, first)
    read_last_member(earlier, 0, bytes, at, first)
    plain_part(last.layout, bytes, at + last.offset, first + integers_in_members(earlier[..count]))
    split_plain(last.layout.size, added.layout.size, bytes, at + last.offset)
  }
}

proof fn one_more_member(
  kept: [Member],
  before: [Member],
  added: Member,
  first: Int,
  members: [Member],
  done: Int,
  start: Int,
  stand_ins: [Size?],
  earlier: [Size?],
) {
  spec (own_first, own_start) =
    (first + integers_in_members(before), start + integers_in_members(members[..done]))

  require 0 <= done < members.size,
    added.offset == members[done].offset,
    earlier.is_prefix_of(stand_ins)
  require are_alike_members(before, first, members[..done], start, earlier)
  require are_alike(added.layout, own_first, members[done].layout, own_start, stand_ins)
  require every spot: Spot { spot.reads_added(kept, before, added, first) }

  claim are_alike_members(kept, first, members[..done + 1], start, stand_ins)

  prove every spot: Spot {
    stands_in(
      read_members(kept, 0, spot.bytes, spot.at, first),
      read_members(members[..done + 1], 0, spot.bytes, spot.at, start),
      stand_ins,
    )
  } by {
    read_last_member(members[..done + 1], 0, spot.bytes, spot.at, start)
  }
}

proof fn records_are_alike(
  simple: Layout,
  kept: [Member],
  first: Int,
  layout: Layout,
  members: [Member],
  start: Int,
  stand_ins: [Size?],
) {
  require layout.shape is :record(own) and identical(own[..], members)
  require are_alike_members(kept, first, members, start, stand_ins)
  require (kept is [only] and only.offset == 0 and identical(only.layout, simple))
    or (simple.shape is :record(own) and identical(own[..], kept))
  claim are_alike(simple, first, layout, start, stand_ins)

  prove every spot: Spot { spot.agrees(simple, first, layout, start, stand_ins) }
}

// Numbering a part's integers from somewhere else.

spec fn shifted(outcome: Outcome, distance: Int) -> Outcome {
  if outcome is :invalid(number) { :invalid(number + distance) } else { outcome }
}

proof fn shift_part(layout: Layout, bytes: [u8?], at: Int, first: Int, distance: Int) {
  claim read_part(layout, bytes, at, first + distance)
    == shifted(read_part(layout, bytes, at, first), distance)

  match layout.shape {
    :integer(_, _) => {}
    :array(element, count) => shift_elements(element, count, bytes, at, first, distance)
    :slice(element, most) => shift_elements(
      element,
      slice_count(bytes.size - at, element.size, most),
      bytes,
      at,
      first,
      distance,
    )
    :record(members) => shift_members(members, 0, bytes, at, first, distance)
    :union(union) => {
      if number_at(union.tag, bytes, at) is some(tag)
          and union.cases.find_where(case => is_among(tag, case.tags)) is some(index) {
        own = first + 1 + integers_in_cases(union.cases[..index])
        shift_part(union.cases[index].payload, bytes, at + union.payload_offset, own, distance)
      }
    }
  }
}

proof fn shift_elements(
  element: Layout,
  count: Int,
  bytes: [u8?],
  at: Int,
  first: Int,
  distance: Int,
) {
  claim read_elements(element, count, bytes, at, first + distance)
    == shifted(read_elements(element, count, bytes, at, first), distance)

  if count > 0 {
    shift_part(element, bytes, at, first, distance)
    shift_elements(element, count - 1, bytes, at + element.size, first, distance)
  }
}

proof fn shift_members(
  members: [Member],
  index: Int,
  bytes: [u8?],
  at: Int,
  first: Int,
  distance: Int,
) {
  claim read_members(members, index, bytes, at, first + distance)
    == shifted(read_members(members, index, bytes, at, first), distance)

  if 0 <= index < members.size {
    own = first + integers_in_members(members[..index])
    shift_part(members[index].layout, bytes, at + members[index].offset, own, distance)
    shift_members(members, index + 1, bytes, at, first, distance)
  }
}

spec fn is_renumbered(later: [Size?], earlier: [Size?], from: Int, distance: Int) -> Bool {
  later.size == earlier.size and every at, each in earlier {
    if at >= from and each is some(number) {
      later[at] is some(own) and own == number + distance
    } else {
      later[at] == each
    }
  }
}

proof fn still_alike_renumbered(
  simple: Layout,
  first: Int,
  new_first: Int,
  layout: Layout,
  start: Int,
  later: [Size?],
  earlier: [Size?],
) {
  require are_alike(simple, first, layout, start, earlier),
    is_renumbered(later, earlier, start, new_first - first)
  claim are_alike(simple, new_first, layout, start, later)

  prove every spot: Spot { spot.agrees(simple, new_first, layout, start, later) } by {
    shift_part(simple, spot.bytes, spot.at, first, new_first - first)
  }
}

// Unions.

spec fn integers_in(payloads: [Layout]) -> Int { payloads.sum(payload => payload.integer_count) }

spec fn is_known(payload: Layout, entry: (Size, Size), payloads: [Layout], first: Int) -> Bool {
  entry.0 < payloads.size
    and payloads[entry.0] == payload
    and entry.1 == first + integers_in(payloads[..entry.0])
}

// Whether the case at this index is read as the payload that owns it.
spec fn is_owned(
  index: Int,
  owner: Int,
  payloads: [Layout],
  first: Int,
  cases: [Case],
  start: Int,
  stand_ins: [Size?],
) -> Bool {
  opaque
  0 <= owner < payloads.size
    and 0 <= index < cases.size
    and are_alike(
      payloads[owner],
      first + integers_in(payloads[..owner]),
      cases[index].payload,
      start + integers_in_cases(cases[..index]),
      stand_ins,
    )
}

spec fn are_alike_payloads(
  payloads: [Layout],
  owners: [Size],
  first: Int,
  cases: [Case],
  start: Int,
  stand_ins: [Size?],
) -> Bool {
  owners.size == cases.size
    and (every payload in payloads {
      payload.tail is none and any case in cases { payload.size == case.payload.size }
    })
    and every i, owner in owners { is_owned(i, owner, payloads, first, cases, start, stand_ins) }
}

proof fn one_more_payload(
  payloads: [Layout],
  before: [Layout],
  owners: [Size],
  owner: Size,
  first: Int,
  cases: [Case],
  done: Int,
  start: Int,
  stand_ins: [Size?],
  earlier: [Size?],
) {
  require 0 <= done < cases.size,
    are_alike_payloads(before, owners, first, cases[..done], start, earlier)
  require earlier.is_prefix_of(stand_ins), before.is_prefix_of(payloads), owner < payloads.size
  require every i in before.size..payloads.size {
    payloads[i].tail is none and payloads[i].size == cases[done].payload.size
  }

  require are_alike(
    payloads[owner],
    first + integers_in(payloads[..owner]),
    cases[done].payload,
    start + integers_in_cases(cases[..done]),
    stand_ins,
  )
  claim are_alike_payloads(payloads, owners + [owner], first, cases[..done + 1], start, stand_ins)

  prove every i, each in owners {
    is_owned(i, each, payloads, first, cases[..done + 1], start, stand_ins)
  } by {
    still_alike(
      before[each],
      first + integers_in(before[..each]),
      cases[i].payload,
      start + integers_in_cases(cases[..i]),
      stand_ins,
      earlier,
    )
  }
}

// Whether these are the tags of just the cases that have this owner.
spec fn has_tags_of(tags: [Interval], owner: Int, owners: [Size], cases: [Case]) -> Bool {
  every n: Number {
    is_among(n.value, tags)
      == any i, case in cases { owners.get(i) == owner and is_among(n.value, case.tags) }
  }
}

spec fn is_merged(simple: Union, payloads: [Layout], owners: [Size], union: Union) -> Bool {
  simple.tag == union.tag
    and simple.payload_offset == union.payload_offset
    and simple.cases.size == payloads.size
    and every i, case in simple.cases {
      identical(case.payload, payloads[i]) and has_tags_of(case.tags, i, owners, union.cases)
    }
}

proof fn same_integers(cases: [Case], payloads: [Layout], count: Int) {
  require 0 <= count <= cases.size,
    cases.size == payloads.size,
    every i, case in cases { identical(case.payload, payloads[i]) }
  claim integers_in_cases(cases[..count]) == integers_in(payloads[..count])

  if count > 0 { same_integers(cases, payloads, count - 1) }
}

proof fn unions_are_alike(
  joined: Layout,
  payloads: [Layout],
  owners: [Size],
  first: Size,
  layout: Layout,
  union: Union,
  start: Int,
  stand_ins: [Size?],
) {
  require layout.shape is :union(own) and identical(own, union)
  require joined.shape is :union(simple) and is_merged(simple, payloads, owners, union)
  require are_alike_payloads(payloads, owners, first + 1, union.cases, start + 1, stand_ins)
  require 0 <= start < stand_ins.size, stand_ins[start] == first
  claim are_alike(joined, first, layout, start, stand_ins)

  prove every spot: Spot { spot.agrees(joined, first, layout, start, stand_ins) } by {
    unfold read_part(joined, spot.bytes, spot.at, first)
    if joined.shape is :union(simple) and number_at(union.tag, spot.bytes, spot.at) is some(tag) {
      n = Number { value: tag }
      if union.cases.find_where(case => is_among(tag, case.tags)) is some(index) {
        owner = owners[index]
        prove is_among(n.value, simple.cases[owner].tags)
        tag_has_one_case(simple, tag, owner)
        same_integers(simple.cases, payloads, owner)
      }
    }
  }
}

proof fn plain_union(layout: Layout, bytes: [u8?], at: Int, first: Int) {
  require is_plain_union(layout)
  claim read_part(layout, bytes, at, first) == read_plain(layout.size, bytes, at)

  unfold read_part(layout, bytes, at, first)
  if layout.shape is :union(union) {
    payload = union.cases[0].payload
    plain_number(union.tag, bytes, at)
    plain_part(payload, bytes, at + union.tag.size, first + 1)
    split_plain(union.tag.size, payload.size, bytes, at)
    if number_at(union.tag, bytes, at) is some(tag) {
      n = Number { value: tag }
      unfold select_one_case(union.tags, union.cases)
      prove is_among(n.value, union.tags)
      prove is_among(n.value, union.cases[0].tags)
    }
  }
}

proof fn plain_union_is_alike(
  simple: Layout,
  joined: Layout,
  first: Int,
  layout: Layout,
  start: Int,
  later: [Size?],
  earlier: [Size?],
) {
  require is_plain(simple), simple.tail is none, is_plain_union(joined), simple.size == joined.size
  require are_alike(joined, first, layout, start, earlier)
  claim are_alike(simple, first, layout, start, later)

  prove every spot: Spot { spot.agrees(simple, first, layout, start, later) } by {
    plain_union(joined, spot.bytes, spot.at, first)
    plain_part(simple, spot.bytes, spot.at, first)
  }
}
