// Builds the graph of a layout.
part of graph

// The graph reads `size` bytes, and those after the layout are padding.
internal fn Graph.new(layout: Layout, size: Size) -> Graph {
  require layout.size <= size

  var graph = Graph { start: accepted, nodes: [], edges: [], loops: [] }
  whole = Place { inside: none, offset: 0, first_integer: 0 }
  graph.loops.push(Loop { place: whole, size, stride: 1, body: 0, exit: 0 })
  for sink in [read_padding, rejected] {
    _ = graph.add_node(Node { step: :padding(sink), inside: 0 })
  }

  for next in rejected..last_failing {
    _ = graph.add_node(Node { step: graph.add_edges([Edge { last: 255, target: next }]) })
  }

  _ = graph.add_node(Node { step: :end })
  rest = graph.add_padding(layout.size, size, whole, accepted)
  graph.start = graph.add_layout(layout, whole, rest)
  graph
}

// The graph is built from the end. Each of these adds the nodes for one part, leads them to `next`,
// and returns the first of them.

fn Graph.add_layout(edit self, layout: Layout, place: Place, next: NodeId) -> NodeId {
  if layout.size == 0 { return next }
  match layout.shape {
    :integer(integer, allowed) =>
      @add_integer(integer, allowed.map(values => Route { values, target: next }), place)
    // allow(may-not-terminate): each call is for a smaller part of the layout.
    :array(element, _) => @add_array(element, layout.size, place, next)
    :record(members) => @add_record(members, layout.size, place, next)
    :union(union) => @add_union(union, layout.size, place, next)
  }
}

fn Graph.add_array(edit self, element: Layout, size: Size, place: Place, next: NodeId) -> NodeId {
  if element.size == size { return @add_layout(element, place, next) }

  // An array of arrays is one loop, whose stride is as short as it can be.
  if element.shape is :array(inner, _) { return @add_array(inner, size, place, next) }
  if element.shape is :record([only]) and only.layout.size == element.size {
    return @add_array(only.layout, size, place, next)
  }

  id = u32(@loops.size)
  @loops.push(Loop { place, size, stride: element.size, body: rejected, exit: next })
  again = @add_node(Node { step: :end_of_element(id), inside: id })
  body = @add_layout(element, Place { ..place, inside: id, offset: 0 }, again)
  @loops[id].body = body
  body
}

fn Graph.add_record(
  edit self,
  members: [Member],
  size: Size,
  place: Place,
  next: NodeId,
) -> NodeId {
  var node = next, end = size, integers = members.sum(member => member.layout.integer_count)
  for member in reverse members {
    integers -= member.layout.integer_count
    node = @add_padding(member.offset + member.layout.size, end, place, node)
    node = @add_layout(member.layout, place.plus(member.offset, integers), node)
    end = member.offset
  }

  @add_padding(0, end, place, node)
}

fn Graph.add_union(edit self, union: Union, size: Size, place: Place, next: NodeId) -> NodeId {
  // The cases share their trailing padding, which each joins at its own offset.
  tail = @add_padding(union.payload_offset, size, place, next)
  var routes = List<Route>(), integers = 1
  for case in union.cases {
    after = if union.payload_offset + case.payload.size < size { tail } else { next }
    payload = @add_layout(case.payload, place.plus(union.payload_offset, integers), after)
    integers += case.payload.integer_count
    gap = @add_padding(union.tag.size, union.payload_offset, place, payload)
    for tags in case.tags { routes.push(Route { values: tags, target: gap }) }
  }

  @add_integer(union.tag, routes, place)
}

fn Graph.add_padding(edit self, from: Size, to: Size, place: Place, next: NodeId) -> NodeId {
  if to - from > 1 {
    return @add_array(Layout.padding(1), to - from, place.plus(from), next)
  }

  if to == from {
    next
  } else {
    @add_node(Node { step: :padding(next), inside: place.inside })
  }
}

fn Place.plus(self, bytes: Size, integers: Size = 0) -> Place {
  Place { ..self, offset: @offset + bytes, first_integer: @first_integer + integers }
}

fn Graph.add_node(edit self, node: Node) -> NodeId {
  @nodes.push(node)
  u32(@nodes.size - 1)
}

fn Graph.add_edges(edit self, edges: [Edge]) -> Step {
  first = u32(@edges.size)
  @edges.extend(edges)
  :data(first, u32(@edges.size))
}

// What the nodes of one integer share.
type IntegerNodes {
  integer: Integer,
  place: Place,
  by_edges: Map<List<Edge>, NodeId> = Map(),  // This keeps two nodes from doing the same job.

  // A little-endian integer's low bytes come first, and all that matters later is how they compare
  // with the low bytes of each band's start. Those are sorted in low_starts[n - 1], for n bytes. So
  // n and a rank in that list identify a node, without its bands being worked out again.
  low_starts: List<List<u64>> = [],
  by_rank: Map<(Int, Int), NodeId> = Map(),
}

// Each interval leads to its own node, and any other value is rejected.
fn Graph.add_integer(edit self, integer: Integer, routes: [Route], place: Place) -> NodeId {
  bands = bands_of(integer, routes)
  var shared = IntegerNodes { integer, place }
  if integer.order == :little and bands.size > 1 {
    for n in 1..integer.size {
      shared.low_starts.push(bands.map(band => band.start % (u64(1) << (8 * n))).sorted())
    }
  }

  @add_bytes(integer.size, bands, 0, edit shared)
}

// Adds the nodes for the last `size` bytes of an integer. `earlier` holds the bytes that lead here,
// with the first one lowest.
fn Graph.add_bytes(
  edit self,
  size: Int,
  bands: [Band],
  earlier: u64,
  edit shared: IntegerNodes,
) -> NodeId {
  if bands is [only] {
    if only.target == rejected { return rejected + u32(size) }
    var node = only.target
    for _ in 0..size {
      node = @find_or_add_node([Edge { last: 255, target: node }], edit shared)
    }

    return node
  }

  done = shared.integer.size - size
  var edges = List<Edge>()
  for last in last_bytes_of_groups(bands, size, shared.integer) {
    prefix = earlier | (u64(last) << (8 * done))
    key = shared.low_starts.get(done)
      .map(starts => (done, starts.partition_point(low => low <= prefix)))
    target = if key is some(rank) and shared.by_rank.get(rank) is some(known) {
      known
    } else {
      // allow(may-not-terminate): at size 0 there's just one band, so this is at most 8 deep.
      node =
        @add_bytes(size - 1, bands_after(bands, last, size, shared.integer), prefix, edit shared)
      if key is some(rank) { shared.by_rank[rank] = node }
      node
    }

    if edges.last()?.target == target { _ = edges.pop() }
    edges.push(Edge { last, target })
  }

  @find_or_add_node(edges, edit shared)
}

fn Graph.find_or_add_node(edit self, edges: [Edge], edit shared: IntegerNodes) -> NodeId {
  Place { inside, first_integer, .. } = shared.place
  shared.by_edges.get_or_insert_by(edges, () => {
    @add_node(Node { step: @add_edges(edges), inside, integer: u32(first_integer) })
  })
}
