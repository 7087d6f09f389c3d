// A layout as a graph of the byte sequences that it permits.
//
// Each node reads one byte, and each byte leads to just one node, so a value is one path. An array
// is a loop around one copy of its element. Loops need no counters, because every size is fixed,
// and so the offset alone says whether an array is over.
part building

import ./bands { Band, Route, bands_after, bands_of, last_bytes_of_groups }
import ./integer { Integer, Interval }
import ./layout { Layout, Member, Union }

internal type NodeId = u32
internal type LoopId = u32

// Every graph starts with the same nodes. A path that has gone wrong ends in one of the first two,
// which absorb the remaining bytes.
internal const read_padding: NodeId = 0
internal const rejected: NodeId = 1

// Node `rejected + n` reads n more bytes and then rejects. Real code loads a whole integer, so the
// rest of one is still read as data after its first byte has ruled it out.
const last_failing: NodeId = rejected + 7
internal const accepted: NodeId = last_failing + 1

// An edge takes the bytes that are above the previous edge's `last`, up to its own.
internal data Edge { last: u8, target: NodeId }

internal type Step =
  | data(first_edge: u32, end_edge: u32)  // These edges cover 0 to 255, and no undefined byte.
  | padding(next: NodeId)
  | end_of_element(LoopId)  // This reads nothing, and `settle` passes over it.
  | end

// `inside` is the innermost loop around the node, and `integer` is the number of the layout's
// integer that it reads a byte of.
internal data Node { step: Step, inside: LoopId? = none, integer: u32? = none }

// Where something starts, counted from the start of the enclosing loop's element, or of the value.
data Place { inside: LoopId?, offset: Size, first_integer: Size }

type Loop { place: Place, size: Size, stride: Size, body: NodeId, exit: NodeId }

// The offsets that one run of a loop covers.
internal data Span { id: LoopId, start: Size, end: Size, stride: Size }

internal type Graph {
  internal readonly start: NodeId,
  internal readonly nodes: List<Node>,
  internal readonly edges: List<Edge>,
  loops: List<Loop>,
}

internal fn has_failed(node: NodeId) -> Bool { node <= last_failing }

// Given the target of an edge, returns the node that reads the byte at this offset.
internal fn Graph.settle(self, target: NodeId, offset: Size) -> NodeId {
  var node = target
  while @nodes[node].step is :end_of_element(id) {
    if @span(id, offset - 1, _ => {}).end != offset { return @loops[id].body }
    node = @loops[id].exit
  }

  node
}

// Given a node that was reached as if the loop would go on, returns the one that really reads the
// byte at this offset.
internal fn Graph.leave_if_over(self, node: NodeId, span: Span, offset: Size) -> NodeId {
  if offset < span.end or has_failed(node) { node } else { @settle(@loops[span.id].exit, offset) }
}

// Replaces `out` with the loops around the node that reads the byte at this offset, outermost
// first.
internal fn Graph.find_spans(self, node: NodeId, offset: Size, edit out: List<Span>) {
  out.clear()
  if @nodes[node].inside is some(id) { _ = @span(id, offset, span => out.push(span)) }
}

// Returns the run of a loop that holds the byte at this offset, and visits each run down to it.
fn Graph.span(self, id: LoopId, offset: Size, visit: fn(Span)) -> Span {
  Loop { place, size, stride, .. } = @loops[id]
  var start = place.offset
  if place.inside is some(parent) {
    // allow(may-not-terminate): a loop is at least twice the size of one inside it.
    outer = @span(parent, offset, visit)
    start += offset - (offset - outer.start) % outer.stride
  }

  span = Span { id, start, end: start + size, stride }
  visit(span)
  span
}
