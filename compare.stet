// Walks two graphs together, to find everything that can happen when a valid source value is read
// as the destination.
//
// The walk keeps the pairs of nodes that some source value can reach at the current offset, with
// one example for each. Values that reach the same pair have the same future, so the work depends
// on the number of pairs and not on the number of values. Where both graphs are in arrays, the
// pairs soon repeat, and the walk skips to where one of the arrays ends.
import sorted { SortedMap }
import ./graph { Graph, NodeId, Span, accepted, has_failed, read_padding, rejected }
import ./layout { Layout }
import ./path { Pair, Path, chain, empty_paths, pairs_of, repeat }
import ./skip { Skip, longest_skip }
import ./trail { Sample, Trail, Trails, forgotten, no_bytes, undefined_byte }

// Arrays that never line up need new trails and periods for each element. So that their memory
// doesn't grow with their length, a walk only remembers so many, for each node of its graphs.
const joins_per_node = 16
const least_nodes = 1 << 16  // Smaller graphs get as much room as this many nodes would.
const joins_per_period = 64

// A source value that isn't valid as the destination. `offset` is in the first integer that's
// wrong.
internal data Failure { value: Sample, offset: Size }

// What happens to the source's values, with all of their padding taken to be undefined.
internal data Findings {
  has_valid_value: Bool = false,
  invalid_value: Failure? = none,
  padding_read: Failure? = none,

  // For each integer of the destination, whether it's the first wrong one in some value.
  can_fail: List<Bool>,
}

// A path whose last byte hasn't been joined to its trail yet, since it may turn out to be a
// duplicate.
data Candidate { path: Path, last: Trail }

// Paths that have skipped ahead, and wait for the others to reach their offset. There's only one
// for each offset and pair, or a new one could be waiting for every element of an array.
type Arrivals = SortedMap<(Size, NodeId, NodeId), Path>

type Walk {
  source: Graph,
  destination: Graph,
  trails: Trails,
  can_fail: List<Bool>,

  // The periods that have been crossed, by their first pairs, offset and length. Without these,
  // each level of nested arrays would double the work.
  periods: Map<(List<Pair>, Size, Size), List<Path>> = Map(),
  max_periods: Size,

  // These are only kept so that find_skip doesn't allocate.
  source_spans: List<Span> = [],
  destination_spans: List<Span> = [],
}

// `max_joins` is for tests, and changes only the time and memory that it takes.
internal fn compare(source: Layout, destination: Layout, max_joins: Size? = none) -> Findings {
  require destination.size <= source.size

  var walk = Walk(source, destination, max_joins)
  paths = walk.cross([walk.start()], 0, source.size)
  var findings = Findings { can_fail: walk.can_fail }
  for path in paths {
    match path.pair.destination {
      graph.accepted => findings.has_valid_value = true
      graph.rejected => findings.invalid_value = walk.failure(path, source.size)
      graph.read_padding => findings.padding_read = walk.failure(path, source.size)
      else => panic("both graphs end at the same offset")
    }
  }

  findings
}

fn Walk.new(source: Layout, destination: Layout, max_joins: Size?) -> Walk {
  source_graph = Graph(source, source.size)
  destination_graph = Graph(destination, source.size)
  nodes = source_graph.nodes.size + destination_graph.nodes.size
  limit = max_joins else joins_per_node * max(nodes, least_nodes)
  Walk {
    source: source_graph,
    destination: destination_graph,
    trails: Trails(limit),
    can_fail: List.filled(destination.integer_count, false),
    max_periods: limit / joins_per_period,
  }
}

fn Walk.start(self) -> Pair {
  Pair { source: @source.start, destination: @destination.start }
}

// Returns a value that ends where this path through all `size` bytes does.
fn Walk.failure(self, path: Path, size: Size) -> Failure {
  if path.trail != forgotten { return failure_on(path, @trails) }

  // A second walk forgets no trail. But from the end of the integer that's wrong it only follows
  // values that have failed, and those skip over the source's arrays whatever the destination has.
  var walk = Walk { ..self, trails: Trails(), periods: Map() }
  middle = min(path.bytes_read + 7, size)
  first = walk.cross([walk.start()], 0, middle)
    .filter(each => each.pair.destination == path.pair.destination)
  second = walk.cross(pairs_of(first), middle, size)
  [whole] = chain(edit walk.trails, first, second) else panic("the first walk found such a value")
  failure_on(whole, walk.trails)
}

fn failure_on(path: Path, trails: Trails) -> Failure {
  Failure { value: trails.sample(path.trail), offset: path.bytes_read - 1 }
}

// Returns a path to each pair that these pairs lead to, in order of pair.
fn Walk.cross(edit self, starts: [Pair], from: Size, to: Size) -> List<Path> {
  var paths = empty_paths(starts), offset = from, candidates = List<Candidate>()
  var skipping = Map<Skip, List<Path>>(), ahead = Arrivals.new()
  while offset < to {
    for path in paths {
      if @find_skip(path.pair, offset, to) is some(skip) {
        skipping.get_or_insert(skip, []).push(path)
      } else {
        @step(path, offset, edit candidates)
      }
    }

    if not skipping.is_empty() {
      for skip, group in replace(edit skipping, Map()) {
        // allow(may-not-terminate): a skip crosses one period, which is at most half of this stretch.
        for path in @take_skip(group, skip) { add_arrival(edit ahead, skip.end(), path) }
      }
    }

    offset = if candidates.is_empty() and ahead.first() is some(next) {
      next.key.0
    } else {
      offset + 1
    }

    while ahead.first()?.key.0 == offset and ahead.pop_first() is some(arrival) {
      candidates.push(Candidate { path: arrival.value, last: no_bytes })
    }

    @keep_distinct(edit candidates, edit paths)
  }

  paths
}

fn add_arrival(edit ahead: Arrivals, offset: Size, path: Path) {
  key = (offset, path.pair.source, path.pair.destination)
  if ahead.get(key) is some(other) and other.bytes_read <= path.bytes_read { return }
  _ = ahead.put(key, path)
}

fn Walk.find_skip(edit self, pair: Pair, offset: Size, to: Size) -> Skip? {
  @source.find_spans(pair.source, offset, edit @source_spans)
  if @source_spans.is_empty() { return none }
  @destination.find_spans(pair.destination, offset, edit @destination_spans)
  longest_skip(@source_spans, @destination_spans, offset, to)
}

// Extends the paths to the end of the skip. Every period has the same edges, so the first one
// stands in for them all.
fn Walk.take_skip(edit self, paths: [Path], skip: Skip) -> List<Path> {
  // Periods are crossed until the same pairs come back. A lap is twice as long each time that they
  // don't, so a cycle of any length is found (this is Brent's method).
  var done = copy paths, left = skip.count, longest_lap = 1
  while left > 0 {
    starts = pairs_of(done)
    var lap = empty_paths(starts), periods = 0, is_cycle = false
    while periods < min(longest_lap, left) and not is_cycle {
      period = @cross_period(pairs_of(lap), skip)
      lap = chain(edit @trails, lap, period)
      periods += 1
      is_cycle = pairs_of(lap) == starts
    }

    laps = if is_cycle { left / periods } else { 1 }
    done = chain(edit @trails, done, repeat(edit @trails, lap, laps))
    left -= laps * periods
    if not is_cycle { longest_lap *= 2 }
  }

  for edit path in done {
    path.pair = Pair {
      source: @source.leave_if_over(
        path.pair.source,
        skip.source,
        skip.end(),
        proof_only(skip.start),
      ),
      destination: @destination.leave_if_over(
        path.pair.destination,
        skip.destination,
        skip.end(),
        proof_only(skip.start),
      ),
    }
  }

  done
}

fn Walk.cross_period(edit self, take starts: List<Pair>, skip: Skip) -> List<Path> {
  key = (starts, skip.start, skip.period)
  if @periods.get(key) is some(known) { return known }
  paths = @cross(key.0, skip.start, skip.start + skip.period)
  if @periods.size >= @max_periods { @periods.clear() }
  @periods[key] = paths
  paths
}

// Adds a candidate for each group of bytes that the source permits and both graphs treat alike.
fn Walk.step(edit self, path: Path, offset: Size, edit out: List<Candidate>) {
  match (@source.nodes[path.pair.source].step, @destination.nodes[path.pair.destination].step) {
    (:padding(next), :padding(other)) =>
      @follow(path, offset, undefined_byte, next, other, edit out)
    (:padding(next), :data(_, _)) =>
      @follow(path, offset, undefined_byte, next, read_padding, edit out)
    (:data(first, end), :padding(other)) => {
      var byte: Trail = 0
      for at in first..end {
        edge = @source.edges[at]
        @follow(path, offset, byte, edge.target, other, edit out)
        byte = Trail(edge.last) + 1
      }
    }
    (:data(first, _), :data(other_first, _)) => {
      var byte: Trail = 0, at = first, other_at = other_first
      while byte <= 255 {
        (edge, other) = (@source.edges[at], @destination.edges[other_at])
        @follow(path, offset, byte, edge.target, other.target, edit out)
        byte = Trail(min(edge.last, other.last)) + 1
        if edge.last < byte { at += 1 }
        if other.last < byte { other_at += 1 }
      }
    }
    else => panic("before the end, a settled node reads a byte")
  }
}

fn Walk.follow(
  edit self,
  path: Path,
  offset: Size,
  byte: Trail,
  source: NodeId,
  destination: NodeId,
  edit out: List<Candidate>,
) {
  if has_failed(source) { return }  // No valid source value has this byte.
  if has_failed(destination) and @destination.nodes[path.pair.destination].integer is some(number) {
    @can_fail[number] = true
  }

  pair = Pair {
    source: @source.settle(source, offset + 1),
    destination: @destination.settle(destination, offset + 1),
  }

  bytes_read = path.bytes_read + Int(not has_failed(path.pair.destination))
  out.push(Candidate { path: Path { ..path, pair, bytes_read }, last: byte })
}

// Replaces the paths with one candidate for each pair. It prefers one that fails early, which makes
// a counterexample easier to read.
fn Walk.keep_distinct(edit self, edit candidates: List<Candidate>, edit paths: List<Path>) {
  candidates.sort_by(
    each => (each.path.pair.source, each.path.pair.destination, each.path.bytes_read)
  )
  paths.clear()
  for Candidate { path, last } in candidates {
    if paths.last()?.pair != path.pair {
      paths.push(Path { ..path, trail: @trails.join(path.trail, last) })
    }
  }

  candidates.clear()
}
