// Builds the graph of a layout.
part of graph

// The graph reads `size` bytes, and those after the layout are padding.
internal fn Graph.new(layout: Layout, size: Size) -> Graph {
  require layout.size <= size

  var graph = Graph { start: accepted, nodes: [], edges: [], loops: [] }
  whole = Place { inside: none, offset: 0, first_integer: 0 }
  graph.loops.push(Loop { place: whole, size, stride: 1, body: 0, exit: 0 })
  for sink in [read_padding, rejected] {
    _ = graph.add_node(Node { step: :padding(sink), inside: 0 })
  }

  for next in rejected..last_failing {
    _ = graph.add_node(Node { step: graph.add_edges([Edge { last: 255, target: next }]) })
  }

  _ = graph.add_node(Node { step: :end })
  rest = graph.add_padding(layout.size, size, whole, accepted)
  graph.start = graph.add_layout(layout, whole, rest)
  graph
}

// The graph is built from the end. Each of these adds the nodes for one part, leads them to `next`,
// and returns the first of them.

fn Graph.add_layout(edit self, layout: Layout, place: Place, next: NodeId) -> NodeId {
  if layout.size == 0 { return next }
  match layout.shape {
    :integer(integer, allowed) =>
      @add_integer(integer, allowed.map(values => Route { values, target: next }), place)
    // allow(may-not-terminate): each call is for a smaller part of the layout.
    :array(element, _) => @add_array(element, layout.size, place, next)
    :record(members) => @add_record(members, layout.size, place, next)
    :union(union) => @add_union(union, layout.size, place, next)
  }
}

fn Graph.add_array(edit self, element: Layout, size: Size, place: Place, next: NodeId) -> NodeId {
  if element.size == size { return @add_layout(element, place, next) }

  // An array of arrays is one loop, whose stride is as short as it can be.
  if element.shape is :array(inner, _) { return @add_array(inner, size, place, next) }
  if element.shape is :record([only]) and only.layout.size == element.size {
    return @add_array(only.layout, size, place, next)
  }

  id = u32(@loops.size)
  @loops.push(Loop { place, size, stride: element.size, body: rejected, exit: next })
  again = @add_node(Node { step: :end_of_element(id), inside: id })
  body = @add_layout(element, Place { ..place, inside: id, offset: 0 }, again)
  @loops[id].body = body
  body
}

fn Graph.add_record(
  edit self,
  members: [Member],
  size: Size,
  place: Place,
  next: NodeId,
) -> NodeId {
  var node = next, end = size, integers = members.sum(member => member.layout.integer_count)
  for member in reverse members {
    integers -= member.layout.integer_count
    node = @add_padding(member.offset + member.layout.size, end, place, node)
    node = @add_layout(member.layout, place.plus(member.offset, integers), node)
    end = member.offset
  }

  @add_padding(0, end, place, node)
}

fn Graph.add_union(edit self, union: Union, size: Size, place: Place, next: NodeId) -> NodeId {
  // The cases share their trailing padding, which each joins at its own offset.
  tail = @add_padding(union.payload_offset, size, place, next)
  var routes = List<Route>(), integers = 1
  for case in union.cases {
    after = if union.payload_offset + case.payload.size < size { tail } else { next }
    payload = @add_layout(case.payload, place.plus(union.payload_offset, integers), after)
    integers += case.payload.integer_count
    gap = @add_padding(union.tag.size, union.payload_offset, place, payload)
    for tags in case.tags { routes.push(Route { values: tags, target: gap }) }
  }

  @add_integer(union.tag, routes, place)
}

fn Graph.add_padding(edit self, from: Size, to: Size, place: Place, next: NodeId) -> NodeId {
  if to - from > 1 {
    return @add_array(Layout.padding(1), to - from, place.plus(from), next)
  }

  if to == from {
    next
  } else {
    @add_node(Node { step: :padding(next), inside: place.inside })
  }
}

fn Place.plus(self, bytes: Size, integers: Size = 0) -> Place {
  Place { ..self, offset: @offset + bytes, first_integer: @first_integer + integers }
}

fn Graph.add_node(edit self, node: Node) -> NodeId {
  proved require @is_sound(), @is_sound_node(@nodes.size, node)
  claim @grew_from(old self), result == old @nodes.size, result > accepted
  claim @nodes == old @nodes + [node], @loops == old @loops, @edges == old @edges

  spec before = self
  @nodes.push(node)
  proof stays_sound(self, before)
  u32(@nodes.size - 1)
}

fn Graph.add_edges(edit self, edges: [Edge]) -> Step {
  proved require @is_sound()
  claim @grew_from(old self), @nodes == old @nodes, @loops == old @loops
  claim result is :data(first, end) and first <= end <= @edges.size and @edges[first..end] == edges

  spec before = self
  first = u32(@edges.size)
  @edges.extend(edges)
  proof stays_sound(self, before)
  :data(first, u32(@edges.size))
}
