// Paths through two graphs at once. A list of them covers one stretch of bytes, and has one path to
// each pair of nodes that can be reached at its end.
import ./graph { NodeId }
import ./trail { Trail, Trails, no_bytes }

internal data Pair { source: NodeId, destination: NodeId }

// One way to reach a pair. `origin` is the position of the pair that it started from. `bytes_read`
// counts the bytes of the trail up to and including the one at which the destination failed, or all
// of them if it hasn't. Proofs know its bytes even once the trail is forgotten.
internal data Path {
  origin: u32,
  pair: Pair,
  trail: Trail,
  bytes_read: Size,
  bytes: ProofOnly<List<u8?>> = proof_only([]),
}

internal fn empty_paths(pairs: [Pair]) -> List<Path> {
  claim result.size == pairs.size
  claim every i, path in result {
    path.origin == i and path.pair == pairs[i] and path.trail == no_bytes and path.bytes.size == 0
  }

  List.filled_by(pairs.size, i => Path {
    origin: u32(i),
    pair: pairs[i],
    trail: no_bytes,
    bytes_read: 0,
  })
}

internal fn pairs_of(paths: [Path]) -> List<Pair> {
  claim result == ends_of(paths)

  paths.map(path => path.pair)
}

// Of the paths that end at the same pair, keeps one that fails first.
internal fn one_to_each_pair(take paths: List<Path>) -> List<Path> {
  claim every kept in result {
    any path in old paths { identical(path, kept) }
  }

  claim every path in old paths {
    any kept in result { kept.pair == path.pair }
  }

  paths.sort_by(path => (path.pair.source, path.pair.destination, path.bytes_read))
  var distinct = List<Path>()
  for path in paths {
    if distinct.last()?.pair != path.pair { distinct.push(path) }
  }

  distinct
}

// Joins two stretches. The second has to start from the pairs that the first ends at.
internal fn chain(edit trails: Trails, first: [Path], second: [Path]) -> List<Path> {
  proved require are_spelled(first, trails), are_spelled(second, trails)
  claim trails.extends(old trails), are_spelled(result, trails), is_chain(result, first, second)

  var paths = List<Path>()
  paths.reserve(second.size)
  for after in second {
    before = first[after.origin]
    prove is_spelled(before, trails), is_spelled(after, trails)
    paths.push(Path {
      origin: before.origin,
      pair: after.pair,
      trail: trails.join(before.trail, after.trail),
      bytes_read: before.bytes_read + after.bytes_read,
      bytes: proof_only(before.bytes + after.bytes),
    })
  }

  paths
}

internal spec fn ends_of(paths: [Path]) -> [Pair] { paths.map(path => path.pair) }

internal spec fn is_chain(paths: [Path], first: [Path], second: [Path]) -> Bool {
  paths.size == second.size and every i, path in paths {
    first.get(second[i].origin) is some(before)
      and path.origin == before.origin
      and path.pair == second[i].pair
      and path.bytes == before.bytes + second[i].bytes
  }
}

internal spec fn is_spelled(path: Path, trails: Trails) -> Bool {
  opaque
  trails.spells(path.trail, path.bytes)
}

internal spec fn are_spelled(paths: [Path], trails: Trails) -> Bool {
  every path in paths { is_spelled(path, trails) }
}

internal proof fn still_spelled(path: Path, later: Trails, earlier: Trails) {
  about later.extends(earlier), is_spelled(path, earlier)
  claim if later.extends(earlier) and is_spelled(path, earlier) { is_spelled(path, later) }

  if later.extends(earlier) and is_spelled(path, earlier) { later.keeps(earlier, path.trail) }
}
