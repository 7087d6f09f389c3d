// A layout as a graph of the byte sequences that it permits.
//
// Each node reads one byte, and each byte leads to just one node, so a value is one path. An array
// is a loop around one copy of its element. Loops need no counters, because every size is fixed,
// and so the offset alone says whether an array is over.
part building, integer_nodes, proofs/building, proofs/graph, proofs/growth, proofs/integer_nodes

import ./bands {
  Band, Route, a_group_acts_alike, are_bands, are_groups, are_routes, bands_after, bands_of,
  is_routed, last_bytes_of_groups, look_up, look_up_alike,
}
import ./integer { Integer, Interval, Number, are_ascending, is_among, radix }
import ./layout { Case, Layout, Member, Union, are_in_order, are_values_of, is_consistent_union }
import ./meaning {
  Outcome, Value, bits_at, flatten, integers_in_cases, integers_in_members, joined,
  no_bytes_are_valid, number_at, read_value, read_elements, read_members, read_part, signed, unwrap,
}

internal type NodeId = u32
internal type LoopId = u32

// Every graph starts with the same nodes. A path that has gone wrong ends in one of the first two,
// which absorb the remaining bytes.
internal const read_padding: NodeId = 0
internal const rejected: NodeId = 1

// Node `rejected + n` reads n more bytes and then rejects. Real code loads a whole integer, so the
// rest of one is still read as data after its first byte has ruled it out.
const last_failing: NodeId = rejected + 7
internal const accepted: NodeId = last_failing + 1

// An edge takes the bytes that are above the previous edge's `last`, up to its own.
internal data Edge { last: u8, target: NodeId }

internal type Step =
  | data(first_edge: u32, end_edge: u32)  // These edges cover 0 to 255, and no undefined byte.
  | padding(next: NodeId)
  | end_of_element(LoopId)  // This reads nothing, and `settle` passes over it.
  | end

// `inside` is the innermost loop around the node, and `integer` is the number of the layout's
// integer that it reads a byte of. `position` is its offset in that loop's element, or in the
// value.
internal data Node {
  step: Step,
  inside: LoopId? = none,
  integer: u32? = none,
  position: ProofOnly<Int> = proof_only(0),
}

// Where something starts, counted from the start of the enclosing loop's element, or of the value.
data Place { inside: LoopId?, offset: Size, first_integer: Size }

type Loop { place: Place, size: Size, stride: Size, body: NodeId, exit: NodeId } where stride >= 1

// The offsets that one run of a loop covers.
internal data Span { id: LoopId, start: Size, end: Size, stride: Size } where stride >= 1

internal type Graph {
  internal readonly start: NodeId,
  internal readonly nodes: List<Node>,
  internal readonly edges: List<Edge>,
  loops: List<Loop>,
}

internal fn has_failed(node: NodeId) -> Bool { node <= last_failing }

// Given the target of an edge, returns the node that reads the byte at this offset.
internal fn Graph.settle(self, target: NodeId, offset: Size) -> NodeId {
  proved require @is_sound(), @arrives(target, offset)
  claim result == @settled(target, offset), @is_at(result, offset)

  var node = target
  while @nodes[node].step is :end_of_element(id) {
    proof @pass_end(node, id, none, offset)
    if @span(id, offset - 1).end != offset { return @loops[id].body }
    node = @loops[id].exit
  }

  node
}

// Returns each node that `settle` may give for this target, at one offset or another.
internal fn Graph.settlings(self, target: NodeId) -> List<NodeId> {
  var nodes = List<NodeId>(), node = target
  while @nodes[node].step is :end_of_element(id) {
    nodes.push(@loops[id].body)
    node = @loops[id].exit
  }

  nodes + [node]
}

// A node that doesn't read data has no edges.
internal fn Graph.edges_of(self, node: NodeId) -> [Edge] {
  if @nodes[node].step is :data(first, end) { @edges[first..end] } else { [] }
}

// Given a node that was reached as if the loop would go on, returns the one that really reads the
// byte at this offset.
internal fn Graph.leave_if_over(
  self,
  node: NodeId,
  span: Span,
  offset: Size,
  _seen_at: ProofOnly<Int>,
) -> NodeId {
  proved require @is_sound(), offset <= span.end, @is_within(node, span, _seen_at)
  claim result == @left_if_over(node, span, offset)
  claim offset < span.end or @is_at(result, offset)

  proof if not has_failed(node) { @exit_arrives(node, span, _seen_at) }
  if offset < span.end or has_failed(node) { node } else { @settle(@loops[span.id].exit, offset) }
}

// Replaces `out` with the loops around the node that reads the byte at this offset, outermost
// first.
internal fn Graph.find_spans(self, node: NodeId, offset: Size, edit out: List<Span>) {
  proved require @is_sound(), @is_at(node, offset), offset < @size()
  claim every span in out { @is_within(node, span, offset) }

  out.clear()
  if @nodes[node].inside is some(id) {
    _ = @push_spans(id, offset, edit out)
    prove every span in out { @is_within(node, span, offset) } by {
      @is_around(node, id, span, offset)
    }
  }
}

// Adds the run of a loop that holds the byte at this offset, after the runs around it.
fn Graph.push_spans(self, id: LoopId, offset: Size, edit out: List<Span>) -> Span {
  proved require @is_sound(), @position_in(id, none, offset) is not none, out.is_empty()
  claim @holds(result, id, offset), result.id == id
  claim every span in out { @holds(span, id, offset) }

  // allow(may-not-terminate): a loop is at least twice the size of one inside it.
  outer: Span? = if @loops[id].place.inside is some(parent) {
    @push_spans(parent, offset, edit out)
  } else {
    none
  }

  span = @span_within(id, outer, offset)
  out.push(span)
  span
}

// Returns the run of a loop that holds the byte at this offset.
fn Graph.span(self, id: LoopId, offset: Size) -> Span {
  proved require @is_sound(), @position_in(id, none, offset) is not none
  claim @holds(result, id, offset), result.id == id
  claim @position_in(@loops[id].place.inside, none, offset)
    == @loops[id].place.offset + offset - result.start

  // allow(may-not-terminate): a loop is at least twice the size of one inside it.
  outer: Span? = if @loops[id].place.inside is some(parent) { @span(parent, offset) } else { none }
  @span_within(id, outer, offset)
}

// The same, given the run of the loop around it.
fn Graph.span_within(self, id: LoopId, outer: Span?, offset: Size) -> Span {
  proved require @is_sound(), @position_in(id, none, offset) is not none, id < @loops.size
  proved require @loops[id].place.inside == outer?.id,
    outer is not some(span) or @holds(span, span.id, offset)
  claim @holds(result, id, offset), result.id == id
  claim @position_in(@loops[id].place.inside, none, offset)
    == @loops[id].place.offset + offset - result.start

  Loop { place, size, stride, .. } = @loops[id]
  var start = place.offset
  if outer is some(span) {
    proof @position_in_span(span, offset)
    start += offset - (offset - span.start) % span.stride
  }

  proof @move(place.inside, none, offset, start - offset)
  Span { id, start, end: start + size, stride }
}

// What follows says how a graph reads bytes, and what keeps it well formed.

internal spec fn Graph.size(self) -> Int { @loops.first()?.size else 0 }

// The node that this one leads to on a byte, before any loop is passed.
internal spec fn Graph.target(self, node: NodeId, byte: u8?) -> NodeId {
  opaque
  match @nodes.get(node)?.step {
    some(:padding(next)) => next
    some(:data(first, end)) if first <= end <= @edges.size => if byte is some(value) {
      target_among(@edges[first..end], value)
    } else {
      read_padding
    }
    else => rejected
  }
}

internal spec fn target_among(edges: [Edge], byte: u8) -> NodeId {
  edges.first_where(edge => byte <= edge.last)?.target else rejected
}

// Passes over the ends of elements, given the offset of the next byte.
internal spec fn Graph.settled(self, target: NodeId, offset: Int) -> NodeId {
  opaque

  decreases target

  some(:end_of_element(id)) = @nodes.get(target)?.step else return target
  Loop { place, size, body, exit, .. } = @loops.get(id) else return rejected
  if @position_in(place.inside, none, offset - 1) != place.offset + size - 1 { return body }
  if exit < target { @settled(exit, offset) } else { rejected }
}

internal spec fn Graph.left_if_over(self, node: NodeId, span: Span, offset: Int) -> NodeId {
  if offset < span.end or has_failed(node) { return node }
  @settled(@loops.get(span.id)?.exit else rejected, offset)
}

// The node after these bytes, starting from the one that reads the byte at this offset.
internal spec fn Graph.after(self, node: NodeId, offset: Int, bytes: [u8?]) -> NodeId {
  opaque

  decreases bytes.size

  if bytes.size == 0 { return node }
  @after(@settled(@target(node, bytes[0]), offset + 1), offset + 1, bytes[1..])
}

// The number of the integer at which those bytes first go wrong.
internal spec fn Graph.culprit(self, node: NodeId, offset: Int, bytes: [u8?]) -> u32? {
  opaque

  decreases bytes.size

  if bytes.size == 0 or has_failed(node) { return none }
  target = @target(node, bytes[0])
  if has_failed(target) { return @nodes.get(node)?.integer }
  @culprit(@settled(target, offset + 1), offset + 1, bytes[1..])
}

// Whether the graph reads any bytes just as the layout does.
internal spec fn Graph.means(self, layout: Layout) -> Bool {
  opaque
  every value: Value {
    if value.bytes.size == @size() {
      read_value(layout, value.bytes)
        == outcome_at(@after(@start, 0, value.bytes), @culprit(@start, 0, value.bytes))
    }
  }
}

// What the graph says about the bytes from this offset on.
internal spec fn Graph.outcome(self, target: NodeId, offset: Int, bytes: [u8?]) -> Outcome {
  opaque
  if offset < 0 or offset > bytes.size { return :undefined }
  node = @settled(target, offset)
  outcome_at(@after(node, offset, bytes[offset..]), @culprit(node, offset, bytes[offset..]))
}

// An integer's number is -1 if the path had failed before it started.
internal spec fn outcome_at(end: NodeId, culprit: u32?) -> Outcome {
  if end == read_padding { return :undefined }
  if not has_failed(end) { return :valid }
  :invalid(if culprit is some(number) { Int(number) } else { -1 })
}

// Turns a position in the element of `outer` into one in the element of a loop inside it. With no
// loop, a position is an offset in the value.
spec fn Graph.position_in(self, inner: LoopId?, outer: LoopId?, position: Int) -> Int? {
  position_among(@loops, inner, outer, position)
}

spec fn position_among(loops: [Loop], inner: LoopId?, outer: LoopId?, position: Int) -> Int? {
  opaque

  decreases rank(inner)
  claim if inner == outer { result == position }
  claim if result is not none { rank(outer) <= rank(inner) }

  if inner == outer { return position }
  Loop { place, size, stride, .. } = try loops.get(try inner)
  if rank(place.inside) >= rank(inner) { return none }
  within = (try position_among(loops, place.inside, outer, position)) - place.offset
  if 0 <= within < size { within % stride } else { none }
}

spec fn rank(id: LoopId?) -> Int {
  if id is some(number) { number + 1 } else { 0 }
}

// The size of the loop's element, or of the value.
spec fn Graph.extent(self, id: LoopId?) -> Int {
  if id is some(number) { @loops.get(number)?.stride else 0 } else { @size() }
}

// Whether the node belongs at this position in a loop's element.
spec fn Graph.stands(self, node: NodeId, inside: LoopId?, position: Int) -> Bool {
  not has_failed(node)
    and node < @nodes.size
    and @position_in(@nodes[node].inside, inside, position) == @nodes[node].position
}

// Whether an edge may lead to this target from the position before.
spec fn Graph.arrives_in(self, target: NodeId, inside: LoopId?, position: Int) -> Bool {
  if @nodes.get(target)?.step is some(:end_of_element(id)) {
    @position_in(id, inside, position - 1) == @extent(id) - 1
  } else {
    has_failed(target) or @stands(target, inside, position)
  }
}

internal spec fn Graph.arrives(self, target: NodeId, offset: Int) -> Bool {
  opaque
  @arrives_in(target, none, offset)
}

// Whether a path can be at this node just before the byte at this offset.
internal spec fn Graph.is_at(self, node: NodeId, offset: Int) -> Bool {
  opaque
  has_failed(node) or (@stands(node, none, offset) and @nodes[node].step is not :end_of_element(_))
}

spec fn Graph.is_span(self, span: Span) -> Bool {
  @loops.get(span.id) is some(Loop { place, size, stride, .. })
    and span.stride == stride
    and span.end == span.start + size
    and @position_in(place.inside, none, span.start) == place.offset
}

// Whether the span is of the loop `inner` or one around it, and has this offset.
spec fn Graph.holds(self, span: Span, inner: LoopId, offset: Int) -> Bool {
  @is_span(span) and span.start <= offset < span.end and encloses(@loops, span.id, inner)
}

spec fn encloses(loops: [Loop], outer: LoopId, inner: LoopId) -> Bool {
  decreases inner

  inner == outer
    or (loops.get(inner)?.place.inside is some(parent)
      and parent < inner
      and encloses(loops, outer, parent))
}

// Whether the node reads the byte at this offset as part of the span, or has failed.
internal spec fn Graph.is_within(self, node: NodeId, span: Span, offset: Int) -> Bool {
  opaque
  @is_span(span)
    and span.start <= offset < span.end
    and (has_failed(node)
      or (span.id > 0 and @stands(node, span.id, (offset - span.start) % span.stride)))
}

internal spec fn Graph.is_sound(self) -> Bool {
  opaque
  @nodes.size > accepted
    and @loops.size > 0
    and (every id, node in @nodes { @is_sound_node(id, node) })
    and every id, each in @loops { @is_sound_loop(id, each) }
}

// A loop's body is `rejected` until it has been built.
internal spec fn Graph.is_finished(self) -> Bool {
  opaque
  @is_sound() and every id in 1..@loops.size { not has_failed(@loops[id].body) }
}

spec fn Graph.is_sound_node(self, id: Int, node: Node) -> Bool {
  opaque
  if id <= rejected {
    return node.step is :padding(next) and next == id and node.inside == 0 and node.integer is none
  }

  if id <= last_failing {
    return node.step is :data(first, end)
      and end == first + 1
      and end <= @edges.size
      and @edges[first].last == 255
      and @edges[first].target == id - 1
      and node.inside is none
      and node.integer is none
  }

  is_inside = node.inside != 0 and 0 <= node.position < @extent(node.inside)
  match node.step {
    :padding(next) => is_inside and @stands(next, node.inside, node.position + 1)
    :data(first, end) => is_inside
      and first <= end <= @edges.size
      and cover_all_bytes(@edges[first..end])
      and every edge in @edges[first..end] {
        has_failed(edge.target) or @stands(edge.target, node.inside, node.position + 1)
      }
    :end_of_element(own) => own > 0
      and node.inside == own
      and @loops.get(own) is some(each)
      and node.position == each.stride
      and each.exit < id
    :end => node.inside is none and node.position == @size()
  }
}

internal spec fn cover_all_bytes(edges: [Edge]) -> Bool {
  edges.last()?.last == 255 and every j in 0..edges.size {
    every i in 0..j { edges[i].last < edges[j].last }
  }
}

// The first loop is the whole value, which the two nodes that absorb bytes go around.
spec fn Graph.is_sound_loop(self, id: Int, each: Loop) -> Bool {
  opaque
  Loop { place, size, stride, body, exit } = each
  if id == 0 {
    return place.inside is none and place.offset == 0 and stride == 1
  }

  0 < id < 1 << 32
    and rank(place.inside) <= id
    and place.inside != 0
    and size > 0
    and size % stride == 0
    and place.offset + size <= @extent(place.inside)
    and @stands(exit, place.inside, place.offset + size)
    and (body == rejected or @stands(body, u32(id), 0))
}
