// Why what's been shown of a graph stays true as more is added to it.
//
// A part's nodes are judged in any finished graph that they may end up in, on any bytes, and in any
// run of the loop around them. A Trial is one choice of those.
part of graph

// `base` is the offset at which the loop's element starts.
spec data Trial { graph: Graph, bytes: [u8?], base: Int }

spec fn Trial.applies(self, part: Graph, inside: LoopId?) -> Bool {
  @graph.is_sound() and @graph.extends(part) and @is_in(inside)
}

spec fn Trial.is_in(self, inside: LoopId?) -> Bool {
  opaque
  end = @base + @graph.extent(inside)
  0 <= @base
    and end <= @bytes.size
    and every offset in @base..end { @graph.position_in(inside, none, offset) == offset - @base }
}

spec fn Trial.from(self, target: NodeId, position: Int) -> Outcome {
  opaque
  @graph.outcome(target, @base + position, @bytes)
}

// Whether all that's changed is that things were added, and that loops got their bodies.
spec fn Graph.extends(self, earlier: Graph) -> Bool {
  opaque
  earlier.nodes.is_prefix_of(@nodes)
    and earlier.edges.is_prefix_of(@edges)
    and earlier.loops.size <= @loops.size
    and every id, each in earlier.loops {
      @loops[id] == each
        or (each.body == rejected and @loops[id] == Loop { ..each, body: @loops[id].body })
    }
}

// Whether whole parts were added.
spec fn Graph.grew_from(self, earlier: Graph) -> Bool {
  @is_sound() and @extends(earlier) and only_finished_were_added(@loops, earlier.loops)
}

spec fn only_finished_were_added(loops: [Loop], earlier: [Loop]) -> Bool {
  earlier.is_prefix_of(loops)
    and every id in earlier.size..loops.size { not has_failed(loops[id].body) }
}

// Whether `next` can follow a part of this size.
spec fn Graph.can_follow(self, next: NodeId, place: Place, size: Int) -> Bool {
  @is_sound() and place.inside != 0 and @stands(next, place.inside, place.offset + size)
}

proof fn extends_itself(graph: Graph) {
  about graph.is_sound()
  claim graph.extends(graph)
}

proof fn extends_both(last: Graph, middle: Graph, first: Graph) {
  about last.extends(middle), middle.extends(first)
  claim if last.extends(middle) and middle.extends(first) { last.extends(first) }
}

proof fn positions_stay(
  later: Graph,
  earlier: Graph,
  inner: LoopId?,
  outer: LoopId?,
  position: Int,
) {
  require later.extends(earlier), earlier.position_in(inner, outer, position) is not none
  decreases rank(inner)
  claim later.position_in(inner, outer, position) == earlier.position_in(inner, outer, position)

  if inner != outer and inner is some(id) {
    positions_stay(later, earlier, earlier.loops[id].place.inside, outer, position)
  }
}

proof fn still_stands(later: Graph, earlier: Graph, node: NodeId, inside: LoopId?, position: Int) {
  about later.extends(earlier), earlier.stands(node, inside, position)
  claim if later.extends(earlier) and earlier.stands(node, inside, position) {
    later.stands(node, inside, position)
  }

  if later.extends(earlier) and earlier.stands(node, inside, position) {
    positions_stay(later, earlier, earlier.nodes[node].inside, inside, position)
  }
}

proof fn stays_sound(later: Graph, earlier: Graph) {
  require earlier.is_sound(), later.extends(earlier)
  require every id in earlier.nodes.size..later.nodes.size {
    earlier.is_sound_node(id, later.nodes[id])
  }

  require every id, each in later.loops {
    earlier.loops.get(id) == each or earlier.is_sound_loop(id, each)
  }

  claim later.is_sound()
}

// A node that reads a byte gets the blame if that byte makes the value invalid.
proof fn Trial.step(self, node: NodeId, inside: LoopId?, position: Int) {
  require @graph.is_sound(), @is_in(inside), 0 <= position < @graph.extent(inside)
  require has_failed(node) or @graph.stands(node, inside, position)
  claim @bytes.get(@base + position) is some(byte) and node < @graph.nodes.size and {
    target = @graph.target(node, byte)
    later = @from(target, position + 1)
    @from(node, position)
      == if has_failed(target)
          and later is :invalid(_)
          and @graph.nodes[node].integer is some(number) {
            :invalid(number)
          } else {
            later
          }
  }
}

proof fn Trial.sinks(self, inside: LoopId?, position: Int) {
  require @graph.is_sound(), @is_in(inside), 0 <= position <= @graph.extent(inside)
  claim @from(read_padding, position) is :undefined, @from(rejected, position) == :invalid(-1)

  at = @base + position
  @graph.failure_lasts(read_padding, at, @bytes[at..])
  @graph.failure_lasts(rejected, at, @bytes[at..])
}
