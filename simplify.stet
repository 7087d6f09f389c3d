// Rewrites a layout so that its graph is small, however its values were written.
//
// A walk takes time for each pair of nodes that it can reach, and each case of a union has its own
// nodes. So cases whose payloads hold the same values become one case. Names and alignments are
// dropped, or they'd hide that two payloads are the same.
//
// A walk can only skip ahead where two arrays line up, and an array of bytes lines up with any
// other. So a part that's plain, which means that it has no padding and allows any bytes, becomes
// just those bytes.
part of layout

// A fixed layout with the same values as another. For each integer of the other, `stand_ins` has
// the number of the integer here that's wrong whenever that one is, or none if it never is.
internal data Simplified { layout: Layout, stand_ins: List<Size?> }

// Simplifies the layout for values of this length. Cases are only merged if they're of the same
// kind, which `kinds` has at the number of a case's first integer. With no kinds, any may be.
internal fn Layout.simplified(self, length: Size, kinds: [Size] = []) -> Simplified {
  require @size <= length

  // allow(may-not-terminate): that layout isn't open.
  if @is_open() { return @fixed_within(length).simplified(length, kinds) }

  var stand_ins = List<Size?>()
  layout = simplify(self, kinds, 0, edit stand_ins)
  Simplified { layout, stand_ins }
}

// Adds a stand-in for each integer of a part. The result's own are numbered from `first`.
fn simplify(layout: Layout, kinds: [Size], first: Size, edit stand_ins: List<Size?>) -> Layout {
  if layout.size == 0 {
    stand_ins.grow_by(layout.integer_count, none)
    return Layout.padding(0)
  }

  match layout.shape {
    :integer(integer, allowed) => {
      if allowed == [integer.range()] {
        stand_ins.push(none)
        return plain_bytes(layout.size)
      }

      stand_ins.push(first)
      fixed_layout(:integer(integer, allowed), layout.size, 1)
    }
    :array(element, count) => {
      inner = simplify(element, kinds, first, edit stand_ins)
      if is_plain(inner) { return plain_bytes(layout.size) }
      integer_count = inner.integer_count
      fixed_layout(:array(inner, count), layout.size, integer_count)
    }
    :slice(_, _) => panic("only a fixed layout is simplified")
    :record(members) => simplify_record(members, layout.size, kinds, first, edit stand_ins)
    :union(union) => simplify_union(layout, union, kinds, first, edit stand_ins)
  }
}

fn simplify_record(
  members: [Member],
  size: Size,
  kinds: [Size],
  first: Size,
  edit stand_ins: List<Size?>,
) -> Layout {
  var kept = List<Member>(), integer_count = 0
  for member in members {
    part = simplify(member.layout, kinds, first + integer_count, edit stand_ins)
    if part.shape is :record([]) { continue }
    if is_plain(part)
        and edit kept.last() is some(last)
        and is_plain(last.layout)
        and last.offset + last.layout.size == member.offset {
      last.layout = plain_bytes(last.layout.size + part.size)
    } else {
      integer_count += part.integer_count
      kept.push(Member { name: "", offset: member.offset, layout: part })
    }
  }

  if kept.size == 1 and kept[0].layout.size == size { return kept.remove(0).layout }
  fixed_layout(:record(kept), size, integer_count)
}

fn simplify_union(
  layout: Layout,
  union: Union,
  kinds: [Size],
  first: Size,
  edit stand_ins: List<Size?>,
) -> Layout {
  var cases = List<Case>(), integer_count = 1

  // The index of each merged case, and how many integers come before it.
  var known = Map<(Layout, Size?), (Size, Size)>()
  tag_number = stand_ins.size
  stand_ins.push(first)
  for case in union.cases {
    start = stand_ins.size
    payload = simplify(case.payload, kinds, first + integer_count, edit stand_ins)
    kind = if payload.integer_count > 0 { kinds.get(start) } else { none }

    // A payload with most of the integers has no twin. Looking for one would copy and hash it again
    // at each level of nested unions.
    is_alone = payload.integer_count > layout.integer_count - case.payload.integer_count
    next = (cases.size, integer_count)
    (index, before) = if is_alone { next } else { known.get_or_insert((payload, kind), next) }
    if index < cases.size {
      cases[index].tags.extend(case.tags)
      for edit each in stand_ins[start..] {
        each = each.map(number => number - integer_count + before)
      }
    } else {
      integer_count += payload.integer_count
      cases.push(Case { name: "", tags: case.tags, payload })
    }
  }

  if cases is [only]
      and union.tags == [union.tag.range()]
      and is_plain(only.payload)
      and union.tag.size + only.payload.size == layout.size {
    stand_ins[tag_number] = none
    return plain_bytes(layout.size)
  }

  for edit case in cases { case.tags = merged(case.tags) }
  shape: Shape =
    :union(Union { tag: union.tag, tags: union.tags, payload_offset: union.payload_offset, cases })
  fixed_layout(shape, layout.size, integer_count)
}

// A few bytes are quicker to walk as an integer than as an array.
fn plain_bytes(size: Size) -> Layout {
  integer = Integer { size: if size <= 8 { size } else { 1 } }
  unit = fixed_layout(:integer(integer, [integer.range()]), integer.size, 1)
  if size <= 8 { unit } else { fixed_layout(:array(unit, size), size, 1) }
}

// Says whether a simplified layout is plain.
fn is_plain(layout: Layout) -> Bool {
  unit = if layout.shape is :array(element, _) { element } else { layout }
  layout.size == 0 or (unit.shape is :integer(integer, [allowed]) and allowed == integer.range())
}

fn fixed_layout(take shape: Shape, size: Size, integer_count: Size) -> Layout {
  Layout { size, alignment: 1, shape, integer_count }
}

// Says whether simplifying might merge some cases, or turn an array into one of bytes. If not, it
// would only cost the time and memory of a copy.
internal fn Layout.may_shrink(self) -> Bool { fingerprint(self) is none }

// Returns none if the layout may shrink. Otherwise it's a sum over the restricted integers, and so
// is the same for two payloads that would be merged, and is 0 for a plain part.
fn fingerprint(layout: Layout) -> u64? {
  if layout.size == 0 and not layout.is_open() { return 0 }
  match layout.shape {
    :integer(integer, allowed) => fingerprint_of_values(integer, allowed)
    :array(element, _) | :slice(element, _) => {
      own = try fingerprint(element)
      if own == 0 and element.size > 1 { none } else { own }
    }
    :record(members) => {
      var sum: u64 = 0
      for member in members { sum = sum +% try fingerprint(member.layout) }
      sum
    }
    :union(union) => {
      var sum = fingerprint_of_values(union.tag, union.tags), seen = Set<(Size, u64)>()
      for case in union.cases {
        own = try fingerprint(case.payload)
        if not seen.add((case.payload.size, own)) { return none }
        sum = sum +% own
      }

      sum
    }
  }
}

fn fingerprint_of_values(integer: Integer, allowed: [Interval]) -> u64 {
  if allowed == [integer.range()] { return 0 }
  var hash: u64 = 1
  for Interval { low, high } in allowed {
    for bound in [low, high] { hash = (hash +% u64.wrap(bound)) *% 0x9e37_79b9_7f4a_7c15 }
  }

  hash
}
