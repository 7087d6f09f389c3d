// Builds the graph of a layout.
part of graph

// The graph reads `size` bytes. A slice takes what it can of them, and any that are left are
// padding.
internal fn Graph.new(layout: Layout, size: Size) -> Graph {
  require layout.size <= size
  claim result.is_finished(), result.size() == size, result.is_at(result.start, 0)
  claim result.is_sound(), not has_failed(result.start), result.means(layout)

  if layout.is_open() {
    fixed = layout.fixed_within(size)

    // allow(may-not-terminate): this layout isn't open.
    return Graph(fixed, size)
  }

  var graph = Graph.empty(size)
  whole = Place { inside: none, offset: 0, first_integer: 0 }
  rest = graph.add_padding(layout.size, size, whole, accepted)
  start = graph.add_layout(layout, whole, rest)
  spec built = graph
  graph.start = start
  proof stays_sound(graph, built)
  proof graph.is_complete(built, rest, layout)
  graph
}

// Returns the nodes and the loop that every graph has.
fn Graph.empty(size: Size) -> Graph {
  claim result.is_sound(),
    result.loops.size == 1,
    result.size() == size,
    result.stands(accepted, none, size)

  var nodes = List<Node>(), edges = List<Edge>()
  for sink in read_padding..=rejected { nodes.push(Node { step: :padding(sink), inside: 0 }) }
  for next in rejected..last_failing {
    nodes.push(Node { step: :data(next - 1, next) })
    edges.push(Edge { last: 255, target: next })
  }

  nodes.push(Node { step: :end, position: proof_only(size) })
  whole = Place { inside: none, offset: 0, first_integer: 0 }
  loops: List<Loop> = [Loop { place: whole, size, stride: 1, body: 0, exit: 0 }]
  graph = Graph { start: accepted, nodes, edges, loops }
  prove every id, node in graph.nodes { graph.is_sound_node(id, node) }

  graph
}

// The graph is built from the end. Each of these adds the nodes for one part, leads them to `next`,
// and returns the first of them.

fn Graph.add_layout(edit self, layout: Layout, place: Place, next: NodeId) -> NodeId {
  proved require layout.tail is none, @can_follow(next, place, layout.size)
  claim @grew_from(old self), @stands(result, place.inside, place.offset)
  claim every trial: Trial {
    if trial.applies(self, place.inside) { trial.reads(result, layout, place, next) }
  }

  if layout.size == 0 {
    prove every trial: Trial { trial.reads(next, layout, place, next) } by {
      no_bytes_are_valid(layout, trial.bytes, trial.base + place.offset, place.first_integer)
    }

    return next
  }

  first = match layout.shape {
    :integer(integer, allowed) => {
      var routes = List<Route>()
      add_routes(edit routes, allowed, next)
      node = @add_integer(integer, routes, place)

      node
    }
    // allow(may-not-terminate): each call is for a smaller part of the layout.
    :array(element, count) => @add_array(element, count, place, next)
    :slice(_, _) => panic("a graph is built from a fixed layout")
    :record(members) => @add_record(members, layout.size, place, next)
    :union(union) => @add_union(layout, union, place, next)
  }

  first
}

fn Graph.add_array(edit self, element: Layout, count: Size, place: Place, next: NodeId) -> NodeId {
  proved require element.tail is none,
    element.size > 0,
    count > 0,
    @can_follow(next, place, element.size * count)
  claim @grew_from(old self), @stands(result, place.inside, place.offset)
  claim every trial: Trial {
    if trial.applies(self, place.inside) { trial.reads_array(result, element, count, place, next) }
  }

  if count == 1 {
    node = @add_layout(element, place, next)
    proof @one_element(node, element, place, next)
    return node
  }

  // An array of arrays is one loop, whose stride is as short as it can be.
  if element.shape is :array(cell, width) {
    node = @add_array(cell, width * count, place, next)
    prove every trial: Trial {
      if trial.applies(self, place.inside) { trial.reads_array(node, element, count, place, next) }
    } by {
      flatten(
        element,
        cell,
        width,
        count,
        trial.bytes,
        trial.base + place.offset,
        place.first_integer,
      )
    }

    return node
  }

  if element.shape is :record([only]) and only.layout.size == element.size {
    node = @add_array(only.layout, count, place, next)
    prove every trial: Trial {
      if trial.applies(self, place.inside) { trial.reads_array(node, element, count, place, next) }
    } by {
      unwrap(
        element,
        only.layout,
        count,
        trial.bytes,
        trial.base + place.offset,
        place.first_integer,
      )
    }

    return node
  }

  (id, again) = @open_loop(place, element.size, count, next)
  body = @add_layout(element, Place { ..place, inside: id, offset: 0 }, again)
  @close_loop(id, body)
  proof @enter(id, again, 0)
  prove every trial: Trial {
    if trial.applies(self, place.inside) { trial.reads_array(body, element, count, place, next) }
  } by {
    trial.reads_elements(self, id, again, element, count, 0)
  }

  body
}

// Adds a loop with no body, and returns it and the node that ends its element.
fn Graph.open_loop(
  edit self,
  place: Place,
  stride: Size,
  count: Size,
  next: NodeId,
) -> (LoopId, NodeId) {
  proved require stride > 0, count > 0, @can_follow(next, place, stride * count)
  claim @is_sound(), @extends(old self), result.0 == old @loops.size, result.0 > 0
  claim @loops
    == old @loops + [Loop { place, size: stride * count, stride, body: rejected, exit: next }]
  claim @stands(result.1, result.0, stride)

  id = u32(@loops.size)
  spec before = self
  @loops.push(Loop { place, size: stride * count, stride, body: rejected, exit: next })
  proof before.what_stands(next, place.inside, place.offset + stride * count)
  proof stays_sound(self, before)
  again = Node { step: :end_of_element(id), inside: id, position: proof_only(stride) }
  (id, @add_node(again))
}

fn Graph.close_loop(edit self, id: LoopId, body: NodeId) {
  proved require @is_sound(),
    0 < id < @loops.size,
    @loops[id].body == rejected,
    @stands(body, id, 0)
  claim @is_sound(), @extends(old self)
  claim @loops == (old @loops).with_item_at(id, Loop { ..(old @loops)[id], body })

  spec before = self
  @loops[id].body = body

  proof stays_sound(self, before)
}

fn Graph.add_record(
  edit self,
  members: [Member],
  size: Size,
  place: Place,
  next: NodeId,
) -> NodeId {
  proved require are_in_order(members, size), @can_follow(next, place, size)
  proved require every member in members { member.layout.tail is none }
  claim @grew_from(old self), @stands(result, place.inside, place.offset)
  claim every trial: Trial {
    if trial.applies(self, place.inside) {
      trial.reads_members(result, 0, members, 0, size, place, next)
    }
  }

  var node = next, end = size, integers = members.sum(member => member.layout.integer_count)
  for index, member in reverse members {
    invariant @grew_from(old self), @stands(node, place.inside, place.offset + end)
    invariant end == if index < members.size { members[index].offset } else { size }
    invariant integers == integers_in_members(members[..index])
    invariant every trial: Trial {
      if trial.applies(self, place.inside) {
        trial.reads_members(node, end, members, index, size, place, next)
      }
    }

    integers -= member.layout.integer_count
    gap = @add_padding(member.offset + member.layout.size, end, place, node)
    first = @add_layout(member.layout, place.plus(member.offset, integers), gap)
    prove every trial: Trial {
      if trial.applies(self, place.inside) {
        trial.reads_members(first, member.offset, members, index, size, place, next)
      }
    } by {
      prove trial.reads_members(node, end, members, index + 1, size, place, next)
      prove trial.from(gap, place.offset + member.offset + member.layout.size)
        == trial.from(node, place.offset + end)
      prove trial.reads(first, member.layout, place.plus(member.offset, integers), gap)
      unfold trial.reads(first, member.layout, place.plus(member.offset, integers), gap)
      unfold read_members(
        members,
        index,
        trial.bytes,
        trial.base + place.offset,
        place.first_integer,
      )
    }

    (node, end) = (first, member.offset)
  }

  @add_padding(0, end, place, node)
}

fn Graph.add_union(edit self, layout: Layout, union: Union, place: Place, next: NodeId) -> NodeId {
  proved require layout.shape is :union(own) and identical(own, union),
    @can_follow(next, place, layout.size)
  claim @grew_from(old self), @stands(result, place.inside, place.offset)
  claim every trial: Trial {
    if trial.applies(self, place.inside) { trial.reads(result, layout, place, next) }
  }

  // The cases share their trailing padding, which each joins at its own offset.
  size = layout.size
  tail = @add_padding(union.payload_offset, size, place, next)
  var routes = List<Route>(), integers = 1
  spec var entries: List<NodeId> = []
  for done, case in union.cases {
    invariant @grew_from(old self), integers == 1 + integers_in_cases(union.cases[..done])
    invariant are_routes_of(routes, union.cases[..done], entries, union.tag)

    // Each case so far has an entry just after the tag, which reads that case's payload.
    invariant every trial: Trial {
      if trial.applies(self, place.inside) {
        every i, entry in entries { trial.reads_case(entry, union, i, size, place, next) }
      }
    }

    after = if union.payload_offset + case.payload.size < size { tail } else { next }
    proof @join_padding(
      tail,
      union.payload_offset,
      size,
      union.payload_offset + case.payload.size,
      place,
      next,
    )
    payload = @add_layout(case.payload, place.plus(union.payload_offset, integers), after)
    gap = @add_padding(union.tag.size, union.payload_offset, place, payload)
    prove every trial: Trial {
      if trial.applies(self, place.inside) { trial.reads_case(gap, union, done, size, place, next) }
    } by {
      prove trial.reads(payload, case.payload, place.plus(union.payload_offset, integers), after)
    }

    integers += case.payload.integer_count
    spec before = routes
    add_routes(edit routes, case.tags, gap)
    proof route_case(before, routes, union.cases, done, entries, gap, union.tag)
    spec entries = entries + [gap]
  }

  proof routes_are_distinct(routes, union, size, entries)
  node = @add_integer(union.tag, routes, place)
  prove every trial: Trial {
    if trial.applies(self, place.inside) { trial.reads(node, layout, place, next) }
  } by {
    trial.reads_union(node, routes, entries, layout, union, place, next)
  }

  node
}

fn add_routes(edit routes: List<Route>, intervals: [Interval], target: NodeId) {
  proved require are_ascending(intervals)
  claim were_routed(routes, old routes, intervals, target)

  for values in intervals { routes.push(Route { values, target }) }
}

// A path may join the padding at any of its offsets.
fn Graph.add_padding(edit self, from: Size, to: Size, place: Place, next: NodeId) -> NodeId {
  proved require from <= to, @can_follow(next, place, to)
  claim @grew_from(old self), @stands(result, place.inside, place.offset + from)
  claim @is_padding(result, from, to, place, next)
  claim every trial: Trial {
    if trial.applies(self, place.inside) {
      trial.from(result, place.offset + from) == trial.from(next, place.offset + to)
    }
  }

  if to == from { return next }
  if to - from == 1 {
    node = @add_padding_byte(place.inside, proof_only(place.offset + from), next)

    return node
  }

  (id, again) = @open_loop(place.plus(from), 1, to - from, next)
  body = @add_padding_byte(id, proof_only(0), again)
  @close_loop(id, body)
  proof @loop_is_padding(id, again, from, to, place)
  body
}

fn Graph.add_padding_byte(
  edit self,
  inside: LoopId?,
  position: ProofOnly<Int>,
  next: NodeId,
) -> NodeId {
  proved require @is_sound(), inside != 0, position >= 0, @stands(next, inside, position + 1)
  claim @grew_from(old self), @stands(result, inside, position)
  claim every trial: Trial {
    if trial.applies(self, inside) {
      trial.from(result, position) == trial.from(next, position + 1)
    }
  }

  node = Node { step: :padding(next), inside, position }
  proof @what_stands(next, inside, position + 1)
  id = @add_node(node)
  prove every trial: Trial {
    if trial.applies(self, inside) { trial.from(id, position) == trial.from(next, position + 1) }
  } by {
    trial.step(id, inside, position)
  }

  id
}

fn Place.plus(self, bytes: Size, integers: Size = 0) -> Place {
  Place { ..self, offset: @offset + bytes, first_integer: @first_integer + integers }
}

fn Graph.add_node(edit self, node: Node) -> NodeId {
  proved require @is_sound(), @is_sound_node(@nodes.size, node)
  claim @grew_from(old self), result == old @nodes.size, result > accepted
  claim @nodes == old @nodes + [node], @loops == old @loops, @edges == old @edges

  @nodes.push(node)
  u32(@nodes.size - 1)
}

fn Graph.add_edges(edit self, edges: [Edge]) -> Step {
  proved require @is_sound()
  claim @grew_from(old self), @nodes == old @nodes, @loops == old @loops
  claim result is :data(first, end) and first <= end <= @edges.size and @edges[first..end] == edges

  first = u32(@edges.size)
  @edges.extend(edges)
  :data(first, u32(@edges.size))
}
