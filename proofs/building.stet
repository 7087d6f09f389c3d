// Why the nodes of each kind of layout read what that layout does.
part of graph

// Whether the node reads the layout, and then goes on as `next` does.
spec fn Trial.reads(self, node: NodeId, layout: Layout, place: Place, next: NodeId) -> Bool {
  opaque
  @from(node, place.offset)
    == read_part(layout, @bytes, @base + place.offset, place.first_integer)
      .then(@from(next, place.offset + layout.size))
}

spec fn Trial.reads_array(
  self,
  node: NodeId,
  element: Layout,
  count: Int,
  place: Place,
  next: NodeId,
) -> Bool {
  @from(node, place.offset)
    == read_elements(element, count, @bytes, @base + place.offset, place.first_integer)
      .then(@from(next, place.offset + element.size * count))
}

// The node is at `offset` in the record, and reads its members from `index` on.
spec fn Trial.reads_members(
  self,
  node: NodeId,
  offset: Int,
  members: [Member],
  index: Int,
  size: Int,
  place: Place,
  next: NodeId,
) -> Bool {
  @from(node, place.offset + offset)
    == read_members(members, index, @bytes, @base + place.offset, place.first_integer)
      .then(@from(next, place.offset + size))
}

// The node comes just after the tag.
spec fn Trial.reads_case(
  self,
  node: NodeId,
  union: Union,
  index: Int,
  size: Int,
  place: Place,
  next: NodeId,
) -> Bool {
  opaque
  case = union.cases.get(index) else return false
  first = place.first_integer + 1 + integers_in_cases(union.cases[..index])
  @from(node, place.offset + union.tag.size)
    == read_part(case.payload, @bytes, @base + place.offset + union.payload_offset, first)
      .then(@from(next, place.offset + size))
}

// Padding.

spec fn Graph.is_padding(
  self,
  node: NodeId,
  from: Int,
  to: Int,
  place: Place,
  next: NodeId,
) -> Bool {
  opaque
  every position in place.offset + from..place.offset + to {
    @stands(node, place.inside, position) and every trial: Trial {
      if trial.applies(self, place.inside) {
        trial.from(node, position) == trial.from(next, place.offset + to)
      }
    }
  }
}

proof fn still_padding(
  later: Graph,
  earlier: Graph,
  node: NodeId,
  from: Int,
  to: Int,
  place: Place,
  next: NodeId,
) {
  about later.extends(earlier), earlier.is_padding(node, from, to, place, next)
  claim if later.extends(earlier) and earlier.is_padding(node, from, to, place, next) {
    later.is_padding(node, from, to, place, next)
  }

  unfold earlier.is_padding(node, from, to, place, next)
  unfold later.is_padding(node, from, to, place, next)
  if later.extends(earlier) and earlier.is_padding(node, from, to, place, next) {
    prove every position in place.offset + from..place.offset + to {
      later.stands(node, place.inside, position)
    } by {
      still_stands(later, earlier, node, place.inside, position)
    }

    prove every trial: Trial {
      if trial.applies(later, place.inside) { trial.applies(earlier, place.inside) }
    }
  }
}

proof fn Graph.join_padding(
  self,
  node: NodeId,
  from: Int,
  to: Int,
  offset: Int,
  place: Place,
  next: NodeId,
) {
  require @is_padding(node, from, to, place, next), from <= offset
  claim offset >= to or @stands(node, place.inside, place.offset + offset)
  claim offset >= to or every trial: Trial {
    if trial.applies(self, place.inside) {
      trial.from(node, place.offset + offset) == trial.from(next, place.offset + to)
    }
  }
}

// Loops.

spec fn Graph.is_loop(self, id: LoopId, again: NodeId) -> Bool {
  @is_sound()
    and id > 0
    and @loops.get(id) is some(each)
    and @stands(again, id, each.stride)
    and @stands(each.body, id, 0)
}

// A loop's body stands at the start of each element.
proof fn Graph.enter(self, id: LoopId, again: NodeId, index: Int) {
  spec each = @loops[id]

  require @is_loop(id, again), 0 <= index * each.stride < each.size

  claim @stands(each.body, each.place.inside, each.place.offset + index * each.stride)

  position = each.place.offset + index * each.stride
  @compose(@nodes[each.body].inside, id, each.place.inside, position, 0)
}

spec fn Trial.of_element(self, each: Loop, index: Int) -> Trial {
  Trial { ..self, base: @base + each.place.offset + index * each.stride }
}

// Each element is a trial of the loop's body, which ends where the next one starts.
proof fn Trial.element(self, graph: Graph, id: LoopId, again: NodeId, index: Int) {
  spec each = graph.loops[id]
  spec inner = @of_element(each, index)
  spec start = each.place.offset + index * each.stride

  require graph.is_loop(id, again),
    @applies(graph, each.place.inside),
    index >= 0,
    index * each.stride + each.stride <= each.size

  claim inner.applies(graph, id), inner.from(each.body, 0) == @from(each.body, start)
  claim inner.from(again, each.stride) == @from(
    if index * each.stride + each.stride < each.size { each.body } else { each.exit },
    start + each.stride,
  )

  @graph.loop_is_sound(id)
  prove every offset in inner.base..inner.base + each.stride {
    @graph.position_in(id, none, offset) == offset - inner.base
  }

  @graph.what_stands(again, id, each.stride)
  @graph.what_stands(each.body, id, 0)
  @graph.node_is_sound(again)
}

proof fn Trial.reads_elements(
  self,
  graph: Graph,
  id: LoopId,
  again: NodeId,
  element: Layout,
  count: Int,
  index: Int,
) {
  spec each = graph.loops[id]
  spec start = each.place.offset + index * each.stride

  require graph.is_loop(id, again), @applies(graph, each.place.inside), 0 <= index < count
  require each.stride == element.size, each.size == element.size * count
  require every trial: Trial {
    if trial.applies(graph, id) {
      trial.reads(each.body, element, Place { ..each.place, inside: id, offset: 0 }, again)
    }
  }

  decreases count - index

  claim @from(each.body, start)
    == read_elements(element, count - index, @bytes, @base + start, each.place.first_integer)
      .then(@from(each.exit, each.place.offset + each.size))

  prove (index * each.stride + each.stride < each.size) == (index + 1 < count),
    index * each.stride + each.stride <= each.size
  @element(graph, id, again, index)
  if index + 1 < count { @reads_elements(graph, id, again, element, count, index + 1) }
}

proof fn Graph.one_element(self, node: NodeId, element: Layout, place: Place, next: NodeId) {
  claim every trial: Trial {
    if trial.reads(node, element, place, next) { trial.reads_array(node, element, 1, place, next) }
  }
}

proof fn Trial.passes_padding(self, graph: Graph, id: LoopId, again: NodeId, index: Int) {
  spec each = graph.loops[id]

  require graph.is_loop(id, again),
    @applies(graph, each.place.inside),
    0 <= index < each.size,
    each.stride == 1
  require every trial: Trial {
    if trial.applies(graph, id) { trial.from(each.body, 0) == trial.from(again, 1) }
  }

  decreases each.size - index

  claim @from(each.body, each.place.offset + index)
    == @from(each.exit, each.place.offset + each.size)

  @element(graph, id, again, index)
  if index + 1 < each.size { @passes_padding(graph, id, again, index + 1) }
}

proof fn Graph.loop_is_padding(self, id: LoopId, again: NodeId, from: Int, to: Int, place: Place) {
  spec each = @loops[id]

  require @is_loop(id, again), each.stride == 1, each.size == to - from
  require each.place.inside == place.inside, each.place.offset == place.offset + from
  require every trial: Trial {
    if trial.applies(self, id) { trial.from(each.body, 0) == trial.from(again, 1) }
  }

  claim @is_padding(each.body, from, to, place, each.exit)

  prove every position in place.offset + from..place.offset + to {
    @stands(each.body, place.inside, position) and every trial: Trial {
      if trial.applies(self, place.inside) {
        trial.from(each.body, position) == trial.from(each.exit, place.offset + to)
      }
    }
  } by {
    @enter(id, again, position - each.place.offset)
    prove every trial: Trial {
      if trial.applies(self, place.inside) {
        trial.from(each.body, position) == trial.from(each.exit, place.offset + to)
      }
    } by {
      trial.passes_padding(self, id, again, position - each.place.offset)
    }
  }
}

// Integers and unions.

spec fn routes_for(routes: [Route], value: Int) -> Int { routes.count(route => route.has(value)) }

// Whether a route to the target was added for each interval.
spec fn were_routed(
  routes: [Route],
  before: [Route],
  intervals: [Interval],
  target: NodeId,
) -> Bool {
  routes.size == before.size + intervals.size
    and before.is_prefix_of(routes)
    and (every i in before.size..routes.size {
      routes[i] == Route { values: intervals[i - before.size], target }
    })
    and every n: Number {
      routes_for(routes, n.value) == routes_for(before, n.value) + Int(is_among(n.value, intervals))
    }
}

// Whether the tags of each case, and no others, are routed to its entry.
spec fn are_routes_of(routes: [Route], cases: [Case], entries: [NodeId], tag: Integer) -> Bool {
  entries.size == cases.size
    and routes.size >= cases.size
    and (every route in routes {
      tag.range().low <= route.values.low <= route.values.high <= tag.range().high
        and entries.has(route.target)
    })
    and serve_cases(routes, cases, entries)
}

spec fn serve_cases(routes: [Route], cases: [Case], entries: [NodeId]) -> Bool {
  opaque
  every n: Number { serve_tag(routes, cases, entries, n.value) }
}

spec fn serve_tag(routes: [Route], cases: [Case], entries: [NodeId], tag: Int) -> Bool {
  opaque
  routes_for(routes, tag) == cases.count(case => is_among(tag, case.tags))
    and every i, case in cases {
      if is_among(tag, case.tags) {
        any route in routes { route.has(tag) and entries.get(i) == route.target }
      }
    }
}

proof fn route_case(
  before: [Route],
  routes: [Route],
  cases: [Case],
  index: Int,
  entries: [NodeId],
  entry: NodeId,
  tag: Integer,
) {
  require 0 <= index < cases.size, are_routes_of(before, cases[..index], entries, tag)
  require are_values_of(cases[index].tags, tag),
    were_routed(routes, before, cases[index].tags, entry)
  claim are_routes_of(routes, cases[..index + 1], entries + [entry], tag)

  unfold serve_cases(before, cases[..index], entries)
}

proof fn routes_are_distinct(routes: [Route], union: Union, size: Int, entries: [NodeId]) {
  require is_consistent_union(union, size), are_routes_of(routes, union.cases, entries, union.tag)
  claim are_routes(routes, union.tag)
}

proof fn Trial.reads_union(
  self,
  node: NodeId,
  routes: [Route],
  entries: [NodeId],
  layout: Layout,
  union: Union,
  place: Place,
  next: NodeId,
) {
  require layout.shape is :union(own) and identical(own, union),
    are_routes_of(routes, union.cases, entries, union.tag)
  require @follows(node, routes, union.tag, place)
  require every i, entry in entries { @reads_case(entry, union, i, layout.size, place, next) }
  claim @reads(node, layout, place, next)

  if number_at(union.tag, @bytes, @base + place.offset) is some(value) {
    n = Number { value }
    prove serve_tag(routes, union.cases, entries, n.value)
    unfold serve_tag(routes, union.cases, entries, value)
  }
}

// The whole graph is a trial of itself.
proof fn Graph.is_complete(self, built: Graph, rest: NodeId, layout: Layout) {
  spec place = Place { inside: none, offset: 0, first_integer: 0 }

  require @is_sound(), @extends(built), @stands(@start, none, 0), @stands(accepted, none, @size())
  require every id in 1..@loops.size { not has_failed(@loops[id].body) }
  require every trial: Trial {
    if trial.applies(built, none) {
      trial.reads(@start, layout, place, rest)
        and trial.from(rest, layout.size) == trial.from(accepted, @size())
    }
  }

  claim @is_finished(), @is_at(@start, 0), @means(layout)

  @what_stands(@start, none, 0)
  @what_stands(accepted, none, @size())
  unfold @means(layout)
  prove every value: Value {
    if value.bytes.size == @size() {
      read_value(layout, value.bytes)
        == outcome_at(@after(@start, 0, value.bytes), @culprit(@start, 0, value.bytes))
    }
  } by {
    trial = Trial { graph: self, bytes: value.bytes, base: 0 }
    prove trial.is_in(none) by { unfold trial.is_in(none) }
    prove trial.applies(built, none)
    unfold trial.reads(@start, layout, place, rest)
    unfold trial.from(@start, 0)
    unfold trial.from(accepted, @size())
    unfold @outcome(@start, 0, value.bytes)
    unfold @outcome(accepted, @size(), value.bytes)
    unfold @settled(@start, 0)
    unfold @settled(accepted, @size())
    prove trial.from(accepted, @size()) is :valid
  }
}
