// Paths through two graphs at once. A list of them covers one stretch of bytes, and has one path to
// each pair of nodes that can be reached at its end.
import ./graph { NodeId }
import ./trail { Trail, Trails, no_bytes }

internal data Pair { source: NodeId, destination: NodeId }

// One way to reach a pair. `origin` is the position of the pair that it started from. `bytes_read`
// counts the bytes of the trail up to and including the one at which the destination failed, or all
// of them if it hasn't.
internal data Path { origin: u32, pair: Pair, trail: Trail, bytes_read: Size }

internal fn empty_paths(pairs: [Pair]) -> List<Path> {
  List.filled_by(pairs.size, i => Path {
    origin: u32(i),
    pair: pairs[i],
    trail: no_bytes,
    bytes_read: 0,
  })
}

internal fn pairs_of(paths: [Path]) -> List<Pair> { paths.map(path => path.pair) }

// Joins two stretches. The second has to start from the pairs that the first ends at.
internal fn chain(edit trails: Trails, first: [Path], second: [Path]) -> List<Path> {
  second.map(after => {
    before = first[after.origin]
    Path {
      origin: before.origin,
      pair: after.pair,
      trail: trails.join(before.trail, after.trail),
      bytes_read: before.bytes_read + after.bytes_read,
    }
  })
}

// Chains a stretch to itself, by squaring. To go more than once, it has to end at the pairs that it
// starts from.
internal fn repeat(edit trails: Trails, lap: [Path], times: Size) -> List<Path> {
  require times >= 1

  var total = copy lap
  for bit in reverse 0..Int(u64(times).bit_width()) - 1 {
    total = chain(edit trails, total, total)
    if (times >> bit) & 1 == 1 { total = chain(edit trails, total, lap) }
  }

  total
}
