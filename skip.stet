// Finds a stretch in which both graphs repeat, so that it needn't be walked byte by byte.
import ./graph { Span }

// From `start`, both graphs go through the same `period` bytes `count` times, inside these loops.
internal data Skip { start: Size, period: Size, count: Size, source: Span, destination: Span }

internal fn Skip.end(self) -> Size { @start + @period * @count }

// Returns the skip from this offset that goes furthest, given the loops that each graph is in.
internal fn longest_skip(sources: [Span], destinations: [Span], start: Size, limit: Size) -> Skip? {
  var longest: Skip? = none
  for source in sources {
    for destination in destinations {
      skip = skip_within(source, destination, start, limit) else continue
      if skip.end() > (longest?.end() else start) { longest = skip }
    }
  }

  longest
}

fn skip_within(source: Span, destination: Span, start: Size, limit: Size) -> Skip? {
  // A skip waits for the start of the larger element. Then paths skip together, and the arrays
  // inside that element aren't cut in two.
  larger = if source.stride >= destination.stride { source } else { destination }
  room = min(limit, min(source.end, destination.end)) - start
  if room < 2 * larger.stride or (start - larger.start) % larger.stride != 0 { return none }

  // The elements line up again after their least common multiple. The first period stands in for
  // the rest, so it mustn't be the last, where a loop may end.
  period = i128(source.stride / source.stride.gcd(destination.stride)) * destination.stride
  if room < 2 * period { return none }
  Skip { start, period: Int(period), count: room / Int(period), source, destination }
}
