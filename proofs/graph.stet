// Why a path stays on nodes that belong at its offset, and why every period of a jump is alike.
part of graph

proof fn Graph.node_is_sound(self, node: NodeId) {
  require @is_sound(), node < @nodes.size or node <= accepted
  claim node < @nodes.size and @is_sound_node(node, @nodes[node])
}

proof fn Graph.loop_is_sound(self, id: LoopId) {
  require @is_sound(), id < @loops.size or id == 0
  claim id < @loops.size and @is_sound_loop(id, @loops[id])
}

proof fn Graph.compose(
  self,
  inner: LoopId?,
  middle: LoopId?,
  outer: LoopId?,
  position: Int,
  within: Int,
) {
  require @position_in(middle, outer, position) == within,
    @position_in(inner, middle, within) is not none
  decreases rank(inner)
  claim @position_in(inner, outer, position) == @position_in(inner, middle, within)

  if inner != middle and inner is some(id) {
    @compose(@loops[id].place.inside, middle, outer, position, within)
  }
}

proof fn stays_in_element(within: Int, size: Int, stride: Int, distance: Int) {
  require stride > 0,
    size % stride == 0,
    0 <= within < size,
    0 <= within % stride + distance < stride
  claim 0 <= within + distance < size, (within + distance) % stride == within % stride + distance
}

// A move that stays in one element of a loop does so in each loop around it.
proof fn Graph.move(self, inner: LoopId?, outer: LoopId?, position: Int, distance: Int) {
  require @is_sound()
  require @position_in(inner, outer, position) is some(within)
    and (inner == outer or 0 <= within + distance < @extent(inner))
  decreases rank(inner)
  claim @position_in(inner, outer, position) is some(within)
    and @position_in(inner, outer, position + distance) == within + distance
  claim inner == outer or 0 <= position + distance < @extent(outer)

  if inner != outer and inner is some(id) {
    Loop { place, size, stride, .. } = @loops[id]
    stays_in_element(
      (@position_in(place.inside, outer, position) else 0) - place.offset,
      size,
      stride,
      distance,
    )
    @move(place.inside, outer, position, distance)
  }
}

proof fn Graph.position_in_span(self, span: Span, offset: Int) {
  require @is_sound(), @is_span(span), span.start <= offset < span.end
  claim @position_in(span.id, none, offset) == (offset - span.start) % span.stride
  claim @position_in(@loops[span.id].place.inside, none, offset)
    == @loops[span.id].place.offset + offset - span.start

  @move(@loops[span.id].place.inside, none, span.start, offset - span.start)
}

// A node that stands inside an element reads a byte, and one at its end is that end.
proof fn Graph.what_stands(self, node: NodeId, inside: LoopId?, position: Int) {
  require @is_sound(), @stands(node, inside, position)
  claim 0 <= position <= @extent(inside)
  claim if position < @extent(inside) { @nodes[node].step is :padding(_) | :data(_, _) }
  claim if position == @extent(inside) {
    if inside is some(id) {
      @nodes[node].step == :end_of_element(id)
    } else {
      @nodes[node].step is :end
    }
  }

  if @nodes[node].inside != inside and @nodes[node].inside is some(id) {
    @move(id, inside, position, 0)
  }
}

// What stands just after a position in an inner loop arrives in the outer one.
proof fn Graph.arrive(
  self,
  target: NodeId,
  inner: LoopId?,
  outer: LoopId?,
  position: Int,
  within: Int,
) {
  require @is_sound(), @position_in(inner, outer, position - 1) == within - 1, within > 0
  require has_failed(target) or @stands(target, inner, within)
  claim @arrives_in(target, outer, position)

  if not has_failed(target) {
    @what_stands(target, inner, within)
    if within < @extent(inner) or inner is none {
      @move(inner, outer, position - 1, 1)
      @compose(@nodes[target].inside, inner, outer, position, within)
    }
  }
}

// After an element comes the loop's exit, or else its body.
proof fn Graph.pass_end(self, node: NodeId, id: LoopId, outer: LoopId?, position: Int) {
  require @is_sound(), node < @nodes.size, @nodes[node].step == :end_of_element(id), outer != id
  require @arrives_in(node, outer, position)
  claim @loops.get(id) is some(Loop { place, size, body, exit, .. })
    and exit < node
    and @position_in(id, outer, position - 1) is not none
    and @position_in(place.inside, outer, position - 1) is some(within)
    and if within == place.offset + size - 1 {
      @arrives_in(exit, outer, position)
    } else {
      body == rejected
        or (@stands(body, outer, position) and @nodes[body].step is :padding(_) | :data(_, _))
    }

  @loop_is_sound(id)
  Loop { place, size, stride, body, exit } = @loops[id]
  within = @position_in(place.inside, outer, position - 1) else 0
  if within == place.offset + size - 1 {
    @arrive(exit, place.inside, outer, position, within + 1)
  } else if body != rejected {
    @move(place.inside, outer, position - 1, 1)
    @compose(@nodes[body].inside, id, outer, position, 0)
  }
}

proof fn Graph.decompose(self, inner: LoopId, middle: LoopId, offset: Int, within: Int) {
  require @is_sound(), encloses(@loops, middle, inner), @position_in(middle, none, offset) == within
  require @position_in(inner, none, offset) is not none
  decreases inner
  claim @position_in(inner, middle, within) == @position_in(inner, none, offset),
    middle > 0 or inner == 0

  if inner != middle and @loops[inner].place.inside is some(parent) {
    @decompose(parent, middle, offset, within)
  }
}

proof fn Graph.is_around(self, node: NodeId, id: LoopId, span: Span, offset: Int) {
  require @is_sound(),
    @is_at(node, offset),
    node < @nodes.size,
    @nodes[node].inside == id,
    @holds(span, id, offset)
  claim @is_within(node, span, offset)

  if not has_failed(node) {
    @position_in_span(span, offset)
    @decompose(id, span.id, offset, (offset - span.start) % span.stride)
  }
}

// What the walk relies on.

internal proof fn Graph.failure_lasts(self, node: NodeId, offset: Int, bytes: [u8?]) {
  require @is_sound(), has_failed(node)
  decreases bytes.size
  claim has_failed(@after(node, offset, bytes)), @culprit(node, offset, bytes) is none
  claim if node <= rejected { @after(node, offset, bytes) == node }

  if bytes.size > 0 {
    @failure_lasts(@target(node, bytes[0]), offset + 1, bytes[1..])
  }
}

internal proof fn Graph.step_after_failure(self, node: NodeId, offset: Int, byte: u8?) {
  require @is_sound(), has_failed(node)
  claim has_failed(@target(node, byte)), @settled(node, offset) == node
  claim @settled(@target(node, byte), offset + 1) == @target(node, byte)
  claim @target(node, byte)
    == if node <= rejected { node } else if byte is none { read_padding } else { node - 1 }
  claim node < @nodes.size and @nodes[node].integer is none
}

proof fn Graph.step_arrives(self, node: NodeId, outer: LoopId?, position: Int, byte: u8?) {
  require @is_sound(), @stands(node, outer, position), position < @extent(outer)
  claim @arrives_in(@target(node, byte), outer, position + 1)

  @arrive(@target(node, byte), @nodes[node].inside, outer, position + 1, @nodes[node].position + 1)
}

// Before the end, a path is at a node that reads a byte.
internal proof fn Graph.can_step(self, node: NodeId, offset: Int) {
  require @is_sound(), @is_at(node, offset), offset < @size()
  claim every byte: u8? { @arrives(@target(node, byte), offset + 1) }
  claim node < @nodes.size and match @nodes[node].step {
    :padding(_) => true
    :data(first, end) => first <= end <= @edges.size and cover_all_bytes(@edges[first..end])
    else => false
  }

  prove every byte: u8? { @arrives(@target(node, byte), offset + 1) } by {
    if has_failed(node) {} else { @step_arrives(node, none, offset, byte) }
  }
}

internal proof fn Graph.split(self, node: NodeId, offset: Int, first: [u8?], second: [u8?]) {
  spec middle = @after(node, offset, first)

  require @is_sound()
  decreases first.size

  claim @after(node, offset, first + second) == @after(middle, offset + first.size, second)
  claim @culprit(node, offset, first + second) == @culprit(node, offset, first)
    or @culprit(node, offset, first + second) == @culprit(middle, offset + first.size, second)
  claim @culprit(node, offset, first + second) == @culprit(node, offset, first)
    or @culprit(node, offset, first) is none

  if first.size > 0 {
    @split(@settled(@target(node, first[0]), offset + 1), offset + 1, first[1..], second)
  }
}

// The loops inside an element settle alike wherever that element is.
proof fn Graph.settle_alike(self, target: NodeId, id: LoopId, position: Int, a: Int, b: Int) {
  require @is_finished(), @arrives_in(target, id, position + 1), not has_failed(target)
  require @position_in(id, none, a) == position, @position_in(id, none, b) == position
  decreases target
  claim @loops.get(id) is some(Loop { place, size, stride, body, exit })
    and if position + 1 < stride {
      @settled(target, a + 1) == @settled(target, b + 1)
        and @stands(@settled(target, a + 1), id, position + 1)
    } else {
      @settled(target, a + 1)
        == if @position_in(place.inside, none, a) == place.offset + size - 1 {
          @settled(exit, a + 1)
        } else {
          body
        }
    }

  if @nodes[target].step is :end_of_element(inner) {
    if inner != id {
      @pass_end(target, inner, id, position + 1)
      Loop { place, size, body, exit, .. } = @loops[inner]
      @compose(place.inside, id, none, a, position)
      @compose(place.inside, id, none, b, position)
      if @position_in(place.inside, id, position) == place.offset + size - 1 {
        @settle_alike(exit, id, position, a, b)
      } else {
        @what_stands(body, id, position + 1)
      }
    }
  } else {
    @what_stands(target, id, position + 1)
  }
}

// One byte, in the first period at `a` and in a later one at `b`.
proof fn Graph.step_alike(self, node: NodeId, span: Span, a: Int, b: Int, byte: u8?) {
  spec next = @settled(@target(node, byte), a + 1)

  require @is_finished(), @is_within(node, span, a), a + 1 < span.end, a <= b < span.end
  require span.stride > 0 and (b - a) % span.stride == 0

  claim @is_within(next, span, a + 1)
  claim @settled(@target(node, byte), b + 1) == @left_if_over(next, span, b + 1)

  target = @target(node, byte)
  if has_failed(node) { @step_after_failure(node, a, byte) }
  if has_failed(target) {} else {
    position = (a - span.start) % span.stride
    @loop_is_sound(span.id)
    @position_in_span(span, a)
    @position_in_span(span, b)
    @step_arrives(node, span.id, position, byte)
    @settle_alike(target, span.id, position, a, b)
    @settle_alike(target, span.id, position, b, a)
  }
}

// Bytes lead to the same node at `b` as they do at `a`, unless the loop ends with them.
internal proof fn Graph.periods_are_alike(
  self,
  node: NodeId,
  span: Span,
  a: Int,
  b: Int,
  bytes: [u8?],
) {
  require @is_finished(),
    @is_within(node, span, a),
    a <= b < span.end,
    span.stride > 0 and (b - a) % span.stride == 0
  require a + bytes.size < span.end, b + bytes.size <= span.end
  decreases bytes.size
  claim @is_within(@after(node, a, bytes), span, a + bytes.size)
  claim @after(node, b, bytes) == @left_if_over(@after(node, a, bytes), span, b + bytes.size)
  claim @culprit(node, b, bytes) == @culprit(node, a, bytes)

  if bytes.size > 0 {
    @step_alike(node, span, a, b, bytes[0])
    if bytes.size > 1 {
      @periods_are_alike(@settled(@target(node, bytes[0]), a + 1), span, a + 1, b + 1, bytes[1..])
    }
  }
}

internal proof fn Graph.stays_within(self, node: NodeId, span: Span, a: Int, b: Int) {
  require @is_sound(),
    @is_within(node, span, a),
    span.start <= b < span.end,
    span.stride > 0 and (b - a) % span.stride == 0
  claim @is_within(node, span, b), @is_at(node, b)

  if not has_failed(node) {
    position = (b - span.start) % span.stride
    prove position == (a - span.start) % span.stride
    @position_in_span(span, b)
    @compose(@nodes[node].inside, span.id, none, b, position)
  }
}

proof fn Graph.exit_arrives(self, node: NodeId, span: Span, offset: Int) {
  require @is_sound(), @is_within(node, span, offset), not has_failed(node)
  claim span.id < @loops.size and @arrives(@loops[span.id].exit, span.end)

  Loop { place, size, exit, .. } = @loops[span.id]
  @position_in_span(span, span.end - 1)
  @arrive(exit, place.inside, none, span.end, place.offset + size)
}

proof fn Graph.settles(self, target: NodeId, offset: Int) {
  require @is_sound(), @arrives_in(target, none, offset)
  decreases target
  claim @is_at(@settled(target, offset), offset)

  if @nodes.get(target)?.step is some(:end_of_element(id)) {
    @pass_end(target, id, none, offset)
    if @position_in(@loops[id].place.inside, none, offset - 1)
        == @loops[id].place.offset + @loops[id].size - 1 {
      @settles(@loops[id].exit, offset)
    }
  }
}

internal proof fn Graph.stays_in_step(self, node: NodeId, offset: Int, bytes: [u8?]) {
  require @is_sound(), @is_at(node, offset), offset + bytes.size <= @size()
  decreases bytes.size
  claim @is_at(@after(node, offset, bytes), offset + bytes.size)

  if bytes.size > 0 {
    @can_step(node, offset)
    @settles(@target(node, bytes[0]), offset + 1)
    @stays_in_step(@settled(@target(node, bytes[0]), offset + 1), offset + 1, bytes[1..])
  }
}

// The edge at this index takes the bytes that are above the one before it.
internal proof fn Graph.edge_takes(self, node: NodeId, first: u32, end: u32, at: Int) {
  require @nodes.get(node)?.step == Step.data(first, end),
    first <= at < end,
    end <= @edges.size,
    cover_all_bytes(@edges[first..end])
  claim every byte: u8 {
    if (at == first or @edges[at - 1].last < byte) and byte <= @edges[at].last {
      @target(node, byte) == @edges[at].target
    }
  }

  claim at == first or @edges[at - 1].last < @edges[at].last
  claim (at + 1 == end) == (@edges[at].last == 255)
}

internal proof fn Graph.settling_never_fails(self, target: NodeId, offset: Int) {
  require @is_finished(), not has_failed(target)
  decreases target
  claim not has_failed(@settled(target, offset))

  if @nodes.get(target)?.step is some(:end_of_element(id)) {
    @settling_never_fails(@loops[id].exit, offset)
  }
}

internal proof fn Graph.leaving_never_fails(self, node: NodeId, span: Span, offset: Int) {
  require @is_finished(), @is_within(node, span, offset), not has_failed(node)
  claim every later: Int { not has_failed(@left_if_over(node, span, later)) } by {
    @settling_never_fails(@loops[span.id].exit, later)
  }
}
