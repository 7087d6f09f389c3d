// Finds a stretch in which both graphs repeat, so that it needn't be walked byte by byte.
import ./graph { Span }

// From `start`, both graphs go through the same `period` bytes `count` times, inside these loops.
internal data Jump { start: Size, period: Size, count: Size, source: Span, destination: Span }

internal fn Jump.end(self) -> Size {
  claim result == @after(@count)

  @start + @period * @count
}

// The offset after this many periods.
internal spec fn Jump.after(self, periods: Int) -> Int { @start + @period * periods }

// Whether each period is a whole number of elements, and both loops last until the end.
internal spec fn Jump.is_possible(self) -> Bool {
  @period > 0 and @count >= 2 and @suits(@source) and @suits(@destination)
}

internal spec fn Jump.suits(self, span: Span) -> Bool {
  span.stride > 0 and @period % span.stride == 0 and @after(@count) <= span.end
}

// Returns the jump from this offset that goes furthest, given the loops that each graph is in.
internal fn longest_jump(sources: [Span], destinations: [Span], start: Size, limit: Size) -> Jump? {
  claim result is not some(jump) or is_among_spans(jump, sources, destinations, start, limit)

  var longest: Jump? = none
  for source in sources {
    for destination in destinations {
      jump = jump_within(source, destination, start, limit) else continue
      if jump.end() > (longest?.end() else start) { longest = jump }
    }
  }

  longest
}

internal spec fn is_among_spans(
  jump: Jump,
  sources: [Span],
  destinations: [Span],
  start: Int,
  limit: Int,
) -> Bool {
  jump.is_possible()
    and jump.start == start
    and jump.after(jump.count) <= limit
    and sources.has(jump.source)
    and destinations.has(jump.destination)
}

fn jump_within(source: Span, destination: Span, start: Size, limit: Size) -> Jump? {
  claim result is not some(jump) or is_among_spans(jump, [source], [destination], start, limit)

  // A jump waits for the start of the larger element. Then paths jump together, and the arrays
  // inside that element aren't cut in two.
  larger = if source.stride >= destination.stride { source } else { destination }
  room = min(limit, min(source.end, destination.end)) - start
  if room < 2 * larger.stride or (start - larger.start) % larger.stride != 0 { return none }

  // The elements line up again after their least common multiple. The first period stands in for
  // the rest, so it mustn't be the last, where a loop may end.
  period = i128(source.stride / source.stride.gcd(destination.stride)) * destination.stride
  if room < 2 * period { return none }
  Jump { start, period: Int(period), count: room / Int(period), source, destination }
}
