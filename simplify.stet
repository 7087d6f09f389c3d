// Rewrites a layout so that its graph is small, however its values were written.
//
// A walk takes time for each pair of nodes that it can reach, and each case of a union has its own
// nodes. So cases whose payloads hold the same values become one case. Names and alignments are
// dropped, or they'd hide that two payloads are the same.
part of layout

// Returns a fixed layout with the same values of this length.
internal fn Layout.simplified(self, length: Size) -> Layout {
  require @size <= length

  if @is_open() { simplify(@fixed_within(length)) } else { simplify(self) }
}

fn simplify(layout: Layout) -> Layout {
  match layout.shape {
    :integer(integer, allowed) => fixed_layout(:integer(integer, allowed), layout.size, 1)
    :array(element, count) => {
      inner = simplify(element)
      integer_count = inner.integer_count
      fixed_layout(:array(inner, count), layout.size, integer_count)
    }
    :slice(_, _) => panic("only a fixed layout is simplified")
    :record(members) => simplify_record(members, layout.size)
    :union(union) => simplify_union(layout, union)
  }
}

fn simplify_record(members: [Member], size: Size) -> Layout {
  var kept = List<Member>(), integer_count = 0
  for member in members {
    part = simplify(member.layout)
    if part.shape is :record([]) { continue }
    integer_count += part.integer_count
    kept.push(Member { name: "", offset: member.offset, layout: part })
  }

  if kept.size == 1 and kept[0].layout.size == size { return kept.remove(0).layout }
  fixed_layout(:record(kept), size, integer_count)
}

fn simplify_union(layout: Layout, union: Union) -> Layout {
  var cases = List<Case>(), indexes = Map<Layout, Size>(), integer_count = 1
  for case in union.cases {
    payload = simplify(case.payload)

    // A payload with most of the integers has no twin. Looking for one would copy and hash it again
    // at each level of nested unions.
    is_alone = payload.integer_count > layout.integer_count - case.payload.integer_count
    index = if is_alone { cases.size } else { indexes.get_or_insert(payload, cases.size) }
    if index == cases.size {
      integer_count += payload.integer_count
      cases.push(Case { name: "", tags: [], payload })
    }

    cases[index].tags.extend(case.tags)
  }

  for edit case in cases { case.tags = merged(case.tags) }
  shape: Shape =
    :union(Union { tag: union.tag, tags: union.tags, payload_offset: union.payload_offset, cases })
  fixed_layout(shape, layout.size, integer_count)
}

fn fixed_layout(take shape: Shape, size: Size, integer_count: Size) -> Layout {
  Layout { size, alignment: 1, shape, integer_count }
}
