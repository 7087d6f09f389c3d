// Walks two graphs together, to find everything that can happen when a valid source value is read
// as the destination.
//
// The walk keeps the pairs of nodes that some source value can reach at the current offset, with
// one example for each. Values that reach the same pair have the same future, so the work depends
// on the number of pairs and not on the number of values.
import ./graph { Graph, NodeId, accepted, has_failed, read_padding, rejected }
import ./layout { Layout }
import ./trail { Sample, Trail, Trails, no_bytes, undefined_byte }

// A source value that isn't valid as the destination. `offset` is in the first integer that's
// wrong.
internal data Failure { value: Sample, offset: Size }

// What happens to the source's values, with all of their padding taken to be undefined.
internal data Findings {
  has_valid_value: Bool = false,
  invalid_value: Failure? = none,
  padding_read: Failure? = none,

  // For each integer of the destination, whether it's the first wrong one in some value.
  can_fail: List<Bool>,
}

data Pair { source: NodeId, destination: NodeId }

// One way to reach a pair. `bytes_read` counts the bytes of the trail up to and including the one
// at which the destination failed, or all of them if it hasn't.
data Path { pair: Pair, trail: Trail, bytes_read: Size }

// A path whose last byte hasn't been joined to its trail yet, since it may turn out to be a
// duplicate.
data Candidate { path: Path, last: Trail }

type Walk { source: Graph, destination: Graph, trails: Trails, can_fail: List<Bool> }

internal fn compare(source: Layout, destination: Layout) -> Findings {
  require source.size == destination.size

  var walk = Walk {
    source: Graph(source),
    destination: Graph(destination),
    trails: Trails(),
    can_fail: List.filled(destination.integer_count, false),
  }

  start = Pair { source: walk.source.start, destination: walk.destination.start }
  paths = walk.cross([start], 0, source.size)
  var findings = Findings { can_fail: walk.can_fail }
  for path in paths {
    match path.pair.destination {
      graph.accepted => findings.has_valid_value = true
      graph.rejected => findings.invalid_value = walk.failure(path)
      graph.read_padding => findings.padding_read = walk.failure(path)
      else => panic("both graphs end at the same offset")
    }
  }

  findings
}

fn Walk.failure(self, path: Path) -> Failure {
  Failure { value: @trails.sample(path.trail), offset: path.bytes_read - 1 }
}

// Returns a path to each pair that these pairs lead to, in order of pair.
fn Walk.cross(edit self, starts: [Pair], from: Size, to: Size) -> List<Path> {
  var paths = starts.map(pair => Path { pair, trail: no_bytes, bytes_read: 0 })
  var candidates = List<Candidate>()
  for offset in from..to {
    for path in paths { @step(path, offset, edit candidates) }
    @keep_distinct(edit candidates, edit paths)
  }

  paths
}

// Adds a candidate for each group of bytes that the source permits and both graphs treat alike.
fn Walk.step(edit self, path: Path, offset: Size, edit out: List<Candidate>) {
  match (@source.nodes[path.pair.source].step, @destination.nodes[path.pair.destination].step) {
    (:padding(next), :padding(other)) =>
      @follow(path, offset, undefined_byte, next, other, edit out)
    (:padding(next), :data(_, _)) =>
      @follow(path, offset, undefined_byte, next, read_padding, edit out)
    (:data(first, end), :padding(other)) => {
      var byte: Trail = 0
      for at in first..end {
        edge = @source.edges[at]
        @follow(path, offset, byte, edge.target, other, edit out)
        byte = Trail(edge.last) + 1
      }
    }
    (:data(first, _), :data(other_first, _)) => {
      var byte: Trail = 0, at = first, other_at = other_first
      while byte <= 255 {
        (edge, other) = (@source.edges[at], @destination.edges[other_at])
        @follow(path, offset, byte, edge.target, other.target, edit out)
        byte = Trail(min(edge.last, other.last)) + 1
        if edge.last < byte { at += 1 }
        if other.last < byte { other_at += 1 }
      }
    }
    else => panic("before the end, a settled node reads a byte")
  }
}

fn Walk.follow(
  edit self,
  path: Path,
  offset: Size,
  byte: Trail,
  source: NodeId,
  destination: NodeId,
  edit out: List<Candidate>,
) {
  if has_failed(source) { return }  // No valid source value has this byte.
  if has_failed(destination) and @destination.nodes[path.pair.destination].integer is some(number) {
    @can_fail[number] = true
  }

  pair = Pair {
    source: @source.settle(source, offset + 1),
    destination: @destination.settle(destination, offset + 1),
  }

  bytes_read = path.bytes_read + Int(not has_failed(path.pair.destination))
  out.push(Candidate { path: Path { ..path, pair, bytes_read }, last: byte })
}

// Replaces the paths with one candidate for each pair. It prefers one that fails early, which makes
// a counterexample easier to read.
fn Walk.keep_distinct(edit self, edit candidates: List<Candidate>, edit paths: List<Path>) {
  candidates.sort_by(
    each => (each.path.pair.source, each.path.pair.destination, each.path.bytes_read)
  )
  paths.clear()
  for Candidate { path, last } in candidates {
    if paths.last()?.pair != path.pair {
      paths.push(Path { ..path, trail: @trails.join(path.trail, last) })
    }
  }

  candidates.clear()
}
