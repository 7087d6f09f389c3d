// Builds the nodes that read one integer.
part of graph

// What the nodes of one integer share.
type Site {
  integer: Integer,
  place: Place,
  bands: ProofOnly<List<Band>>,

  // A little-endian integer's low bytes come first, and all that matters later is how they compare
  // with the low bytes of each band's start. Those are sorted in low_starts[n - 1], for n bytes. So
  // n and a rank in that list identify a node, without its bands being worked out again.
  low_starts: List<List<u64>>,
}

// The integer's nodes so far, which keep two of them from doing the same job.
type Made {
  by_edges: Map<(Int, List<Edge>), NodeId> = Map(),  // The Int is how many bytes are left.
  by_rank: Map<(Int, Int), NodeId> = Map(),
}

// Each route's values lead to its target, and any other value is rejected.
fn Graph.add_integer(edit self, integer: Integer, routes: [Route], place: Place) -> NodeId {
  proved require @is_sound(), routes.size > 0, are_routes(routes, integer)
  proved require every route in routes { @can_follow(route.target, place, integer.size) }
  claim @grew_from(old self), @stands(result, place.inside, place.offset)
  claim every trial: Trial {
    if trial.applies(self, place.inside) { trial.follows(result, routes, integer, place) }
  }

  bands = bands_of(integer, routes)
  site = Site {
    integer,
    place,
    bands: proof_only(bands),
    low_starts: low_starts_of(bands, integer),
  }

  var made = Made {}
  proof @what_stands(routes[0].target, place.inside, place.offset + integer.size)
  proof @routes_make_a_site(site, routes)
  node = @add_bytes(integer.size, bands, 0, site, edit made)
  proof @follows_routes(node, site, routes)
  node
}

fn low_starts_of(bands: [Band], integer: Integer) -> List<List<u64>> {
  claim result.size == 0 or (integer.order == :little and result.size < integer.size)
  claim every n, starts in result { are_low_starts(starts, bands, n + 1) }

  var lists = List<List<u64>>()
  if integer.order == :big or bands.size <= 1 { return lists }
  for n in 1..integer.size {
    count = u64(1) << (8 * n)
    lows = bands.map(band => band.start % count)
    starts = lows.sorted()

    lists.push(starts)
  }

  lists
}

// Adds the nodes for the last `size` bytes of an integer. `earlier` holds the bytes that lead here,
// with the first one lowest.
fn Graph.add_bytes(
  edit self,
  size: Int,
  bands: [Band],
  earlier: u64,
  site: Site,
  edit made: Made,
) -> NodeId {
  proved require @is_site(site), @has_made(made, site), @are_left(bands, size, earlier, site)
  claim @grew_from(old self), @has_made(made, site), @decodes(result, whole(bands, size), site)

  if bands is [only] {
    if only.target == rejected {
      proof @rejects_all(bands, size, site)
      return rejected + u32(size)
    }

    var node = only.target
    proof @ends_integer(bands, site)
    for left in 0..size {
      edges: List<Edge> = [Edge { last: 255, target: node }]
      proof @one_edge(edges, bands, left + 1, site)
      node = @find_or_add_node(left + 1, edges, proof_only(bands), site, edit made)
    }

    return node
  }

  var edges = List<Edge>()
  lasts = last_bytes_of_groups(bands, size, site.integer)
  for done, last in lasts {
    invariant @grew_from(old self), @has_made(made, site)
    invariant @are_edges(
      edges,
      if done == 0 { -1 } else { Int(lasts[done - 1]) },
      bands,
      size,
      site,
    )

    target = @add_bytes_after(last, size, bands, earlier, site, edit made)
    proof @group_decodes(target, lasts, done, bands, size, site)
    if edges.last()?.target == target { _ = edges.pop() }
    edges.push(Edge { last, target })
  }

  @find_or_add_node(size, edges, proof_only(bands), site, edit made)
}

// The same, for the bytes that follow this one.
fn Graph.add_bytes_after(
  edit self,
  byte: u8,
  size: Int,
  bands: [Band],
  earlier: u64,
  site: Site,
  edit made: Made,
) -> NodeId {
  proved require @is_site(site),
    @has_made(made, site),
    @are_left(bands, size, earlier, site),
    size >= 1
  claim @grew_from(old self),
    @has_made(made, site),
    @decodes(result, part_after(byte, bands, size, site), site)

  done = site.integer.size - size
  prefix = earlier + (u64(byte) << (8 * done))
  proof @longer_prefix(byte, bands, size, earlier, prefix, site)
  key = rank_key(site, done, prefix)
  if key is some(rank) and made.by_rank.get(rank) is some(known) {
    proof @recall(known, rank, prefix, part_after(byte, bands, size, site), made, site)
    return known
  }

  later = bands_after(bands, byte, size, site.integer)
  proof @later_bands(later, byte, bands, size, earlier, prefix, site)

  // allow(may-not-terminate): at size 0 there's just one band, so this is at most 8 deep.
  node = @add_bytes(size - 1, later, prefix, site, edit made)
  if key is some(rank) {
    spec before = made
    made.by_rank[rank] = node
    proof @remember(node, rank, prefix, part_after(byte, bands, size, site), before, made, site)
  }

  node
}

// Returns what identifies the node after `done` + 1 low bytes, if they have a rank.
fn rank_key(site: Site, done: Int, prefix: u64) -> (Int, Int)? {
  claim if result is some(key) {
    key.0 == done
      and site.low_starts.get(done) is some(starts)
      and (not are_low_starts(starts, site.bands, done + 1) or has_rank(prefix, key.1, starts))
  }

  starts = try site.low_starts.get(done)
  (done, starts.partition_point(low => low <= prefix))
}

fn Graph.find_or_add_node(
  edit self,
  size: Int,
  take edges: List<Edge>,
  _bands: ProofOnly<[Band]>,
  site: Site,
  edit made: Made,
) -> NodeId {
  proved require @is_site(site),
    @has_made(made, site),
    1 <= size <= site.integer.size,
    @are_edges(edges, 255, _bands, size, site)
  claim @grew_from(old self), @has_made(made, site), @decodes(result, whole(_bands, size), site)

  key = (size, edges)
  if made.by_edges.get(key) is some(known) {
    proof @node_decodes(known, key.1, _bands, size, site)
    return known
  }

  step = @add_edges(key.1)
  node = Node {
    step,
    inside: site.place.inside,
    integer: u32(site.place.first_integer),
    position: proof_only(site.position(size)),
  }

  proof @edges_make_a_node(node, key.1, _bands, size, site)
  id = @add_node(node)
  proof @node_decodes(id, key.1, _bands, size, site)
  made.by_edges[key] = id

  id
}
