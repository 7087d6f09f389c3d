// Why an integer's nodes take each of its values where its bands say.
part of graph

// Where the last `size` bytes of an integer lead, if their number is scaled and added to `low`.
spec data Rest { bands: [Band], size: Int, low: Int, scale: Int }

spec fn Rest.target(self, bits: Int) -> NodeId {
  opaque
  look_up(@bands, @low + @scale * bits)
}

spec fn whole(bands: [Band], size: Int) -> Rest { Rest { bands, size, low: 0, scale: 1 } }

spec fn part_after(byte: u8, bands: [Band], size: Int, site: Site) -> Rest {
  match site.integer.order {
    :little => Rest { bands, size: size - 1, low: byte, scale: 256 }
    :big => Rest { bands, size: size - 1, low: byte * radix(size - 1), scale: 1 }
  }
}

// What's left of a little-endian integer after its low bytes.
spec fn Site.after_low_bytes(self, prefix: Int, count: Int) -> Rest {
  Rest { bands: @bands, size: @integer.size - count, low: prefix, scale: radix(count) }
}

spec fn are_alike(a: Rest, b: Rest) -> Bool {
  a.size == b.size and every bits in 0..radix(a.size) { a.target(bits) == b.target(bits) }
}

// The position of the node that has `size` bytes left to read.
spec fn Site.position(self, size: Int) -> Int { @place.offset + @integer.size - size }

spec fn are_low_starts(starts: [u64], bands: [Band], count: Int) -> Bool {
  (every j in 0..starts.size {
    every i in 0..j { starts[i] <= starts[j] }
  })
    and every band in bands {
      any low in starts { low == band.start % radix(count) }
    }
}

spec fn has_rank(prefix: Int, place: Int, starts: [u64]) -> Bool {
  opaque
  every i, low in starts { (low <= prefix) == (i < place) }
}

spec fn Graph.is_site(self, site: Site) -> Bool {
  @is_sound()
    and site.place.inside != 0
    and site.position(0) <= @extent(site.place.inside)
    and site.has_low_starts()
}

spec fn Site.has_low_starts(self) -> Bool {
  opaque
  (@low_starts.size == 0 or (@integer.order == :little and @low_starts.size < @integer.size))
    and every n, starts in @low_starts { are_low_starts(starts, @bands, n + 1) }
}

// Whether these are the bands for the last `size` bytes, after the earlier ones.
spec fn Graph.are_left(self, bands: [Band], size: Int, earlier: Int, site: Site) -> Bool {
  opaque
  done = site.integer.size - size
  0 <= size <= site.integer.size
    and are_bands(bands, radix(size) - 1)
    and 0 <= earlier < radix(done)
    and (size < 8 or any bits in 0..radix(size) { look_up(bands, bits) != rejected })
    and (site.integer.order == :big
      or are_alike(whole(bands, size), site.after_low_bytes(earlier, done)))
    and every bits in 0..radix(size) {
      look_up(bands, bits) == rejected
        or @stands(look_up(bands, bits), site.place.inside, site.position(0))
    }
}

spec fn Graph.decodes(self, node: NodeId, rest: Rest, site: Site) -> Bool {
  opaque
  (if has_failed(node) {
    every bits in 0..radix(rest.size) { rest.target(bits) == rejected }
  } else {
    @stands(node, site.place.inside, site.position(rest.size))
  })
    and every trial: Trial {
      if trial.applies(self, site.place.inside) { trial.decodes(node, rest, site) }
    }
}

spec fn Trial.decodes(self, node: NodeId, rest: Rest, site: Site) -> Bool {
  opaque
  position = site.position(rest.size)
  outcome = @from(node, position)
  bits = bits_at(site.integer.order, rest.size, @bytes, @base + position)
    else return outcome is :undefined
  if rest.target(bits) != rejected { return outcome == @from(rest.target(bits), site.position(0)) }
  outcome == :invalid(if has_failed(node) { -1 } else { site.place.first_integer })
}

// Whether the edges are right for the bytes up to `last`.
spec fn Graph.are_edges(
  self,
  edges: [Edge],
  last: Int,
  bands: [Band],
  size: Int,
  site: Site,
) -> Bool {
  opaque
  (if edges.last() is some(edge) { edge.last == last } else { last == -1 })
    and (every j in 0..edges.size {
      every i in 0..j { edges[i].last < edges[j].last }
    })
    and every byte: u8 {
      if byte <= last {
        @decodes(target_among(edges, byte), part_after(byte, bands, size, site), site)
      }
    }
}

spec fn Graph.has_edges(self, id: NodeId, edges: [Edge], size: Int, site: Site) -> Bool {
  opaque
  not has_failed(id)
    and @nodes.get(id) is some(node)
    and node.inside == site.place.inside
    and node.position == site.position(size)
    and node.integer is some(number)
    and number == site.place.first_integer
    and node.step is :data(first, end)
    and first <= end <= @edges.size
    and @edges[first..end] == edges
}

spec fn Graph.has_made(self, made: Made, site: Site) -> Bool {
  opaque
  (every key, node in made.by_edges { @has_edges(node, key.1, key.0, site) })
    and every key, node in made.by_rank { @serves_rank(node, key, site) }
}

spec fn Graph.serves_rank(self, node: NodeId, key: (Int, Int), site: Site) -> Bool {
  opaque
  site.low_starts.get(key.0) is some(starts) and every prefix in 0..radix(key.0 + 1) {
    if has_rank(prefix, key.1, starts) {
      @decodes(node, site.after_low_bytes(prefix, key.0 + 1), site)
    }
  }
}

// Whether the integer's value leads where its route does.
spec fn Trial.follows(self, node: NodeId, routes: [Route], integer: Integer, place: Place) -> Bool {
  opaque
  outcome = @from(node, place.offset)
  value = number_at(integer, @bytes, @base + place.offset) else return outcome is :undefined
  (every route in routes {
    if route.has(value) { outcome == @from(route.target, place.offset + integer.size) }
  }) and (outcome == :invalid(place.first_integer) or any route in routes { route.has(value) })
}

// Each of those stays true as the graph grows.

proof fn extent_stays(later: Graph, earlier: Graph, inside: LoopId?) {
  about later.extends(earlier), earlier.extent(inside)
  claim if later.extends(earlier) and earlier.extent(inside) > 0 {
    later.extent(inside) == earlier.extent(inside)
  }
}

proof fn still_decodes(later: Graph, earlier: Graph, node: NodeId, rest: Rest, site: Site) {
  about later.extends(earlier), earlier.decodes(node, rest, site)
  claim if later.extends(earlier) and earlier.decodes(node, rest, site) {
    later.decodes(node, rest, site)
  }
}

proof fn still_left(
  later: Graph,
  earlier: Graph,
  bands: [Band],
  size: Int,
  bytes: Int,
  site: Site,
) {
  about later.extends(earlier), earlier.are_left(bands, size, bytes, site)
  claim if later.extends(earlier) and earlier.are_left(bands, size, bytes, site) {
    later.are_left(bands, size, bytes, site)
  }
}

proof fn still_edges(
  later: Graph,
  earlier: Graph,
  edges: [Edge],
  last: Int,
  bands: [Band],
  size: Int,
  site: Site,
) {
  about later.extends(earlier), earlier.are_edges(edges, last, bands, size, site)
  claim if later.extends(earlier) and earlier.are_edges(edges, last, bands, size, site) {
    later.are_edges(edges, last, bands, size, site)
  }
}

proof fn still_has_edges(
  later: Graph,
  earlier: Graph,
  id: NodeId,
  edges: [Edge],
  size: Int,
  site: Site,
) {
  about later.extends(earlier), earlier.has_edges(id, edges, size, site)
  claim if later.extends(earlier) and earlier.has_edges(id, edges, size, site) {
    later.has_edges(id, edges, size, site)
  }
}

proof fn still_serves(later: Graph, earlier: Graph, node: NodeId, key: (Int, Int), site: Site) {
  about later.extends(earlier), earlier.serves_rank(node, key, site)
  claim if later.extends(earlier) and earlier.serves_rank(node, key, site) {
    later.serves_rank(node, key, site)
  }
}

proof fn still_made(later: Graph, earlier: Graph, made: Made, site: Site) {
  about later.extends(earlier), earlier.has_made(made, site)
  claim if later.extends(earlier) and earlier.has_made(made, site) { later.has_made(made, site) }
}

// With just one band.

proof fn Trial.rejects_all(self, size: Int, site: Site) {
  spec position = site.position(size)

  require @graph.is_site(site), @is_in(site.place.inside), 0 <= size <= site.integer.size, size <= 7

  claim @from(u32(rejected + size), position)
    == if bits_at(site.integer.order, size, @bytes, @base + position) is none {
      :undefined
    } else {
      :invalid(-1)
    }

  @sinks(site.place.inside, position)
  if size > 0 {
    @rejects_all(size - 1, site)
    @step(u32(rejected + size), site.place.inside, position)
  }
}

proof fn Graph.rejects_all(self, bands: [Band], size: Int, site: Site) {
  require @is_site(site),
    bands is [only] and only.start == 0 and only.target == rejected,
    0 <= size <= site.integer.size,
    size <= 7
  claim @decodes(u32(rejected + size), whole(bands, size), site)

  prove every trial: Trial {
    if trial.applies(self, site.place.inside) {
      trial.decodes(u32(rejected + size), whole(bands, size), site)
    }
  } by {
    trial.rejects_all(size, site)
  }
}

proof fn Graph.ends_integer(self, bands: [Band], site: Site) {
  require bands is [only]
    and only.start == 0
    and @stands(look_up(bands, 0), site.place.inside, site.position(0))
  claim @decodes(bands[0].target, whole(bands, 0), site)
}

proof fn Graph.one_edge(self, edges: [Edge], bands: [Band], size: Int, site: Site) {
  require bands is [only] and only.start == 0, 1 <= size <= 8
  require edges is [edge]
    and edge.last == 255
    and @decodes(edge.target, whole(bands, size - 1), site)
  claim @are_edges(edges, 255, bands, size, site)

  unfold @are_edges(edges, 255, bands, size, site)
}

// With several.

proof fn part_target(byte: u8, bands: [Band], size: Int, site: Site, bits: Int) {
  spec number = joined(site.integer.order, size, byte, bits)

  require 1 <= size <= 8, 0 <= bits < radix(size - 1)

  claim part_after(byte, bands, size, site).target(bits) == look_up(bands, number)
  claim whole(bands, size).target(number) == look_up(bands, number), 0 <= number < radix(size)
}

proof fn Graph.group_decodes(
  self,
  target: NodeId,
  lasts: [u8],
  index: Int,
  bands: [Band],
  size: Int,
  site: Site,
) {
  require 0 <= index < lasts.size,
    1 <= size <= 8,
    are_groups(lasts, bands, size, site.integer.order)
  require every j in 0..lasts.size {
    every i in 0..j { lasts[i] < lasts[j] }
  }

  require @decodes(target, part_after(lasts[index], bands, size, site), site)
  claim every byte: u8 {
    if (index == 0 or lasts[index - 1] < byte) and byte <= lasts[index] {
      @decodes(target, part_after(byte, bands, size, site), site)
    }
  } by {
    prove every bits in 0..radix(size - 1) {
      part_after(lasts[index], bands, size, site).target(bits)
        == part_after(byte, bands, size, site).target(bits)
    } by {
      a_group_acts_alike(lasts, bands, size, site.integer.order, byte, lasts[index], bits)
    }
  }
}

proof fn Graph.longer_prefix(
  self,
  byte: u8,
  bands: [Band],
  size: Int,
  earlier: Int,
  prefix: Int,
  site: Site,
) {
  spec done = site.integer.size - size

  require @are_left(bands, size, earlier, site), size >= 1, prefix == earlier + radix(done) * byte

  claim 0 <= prefix < radix(done + 1)
  claim site.integer.order == :big
    or are_alike(part_after(byte, bands, size, site), site.after_low_bytes(prefix, done + 1))

  if site.integer.order == :little {
    prove every bits in 0..radix(size - 1) {
      part_after(byte, bands, size, site).target(bits)
        == site.after_low_bytes(prefix, done + 1).target(bits)
    } by {
      part_target(byte, bands, size, site, bits)
    }
  }
}

proof fn Graph.later_bands(
  self,
  later: [Band],
  byte: u8,
  bands: [Band],
  size: Int,
  earlier: Int,
  prefix: Int,
  site: Site,
) {
  require @are_left(bands, size, earlier, site),
    size >= 1,
    prefix == earlier + radix(site.integer.size - size) * byte
  require are_bands(later, radix(size - 1) - 1)
  require every bits in 0..radix(size - 1) {
    look_up(later, bits) == look_up(bands, joined(site.integer.order, size, byte, bits))
  }

  claim @are_left(later, size - 1, prefix, site),
    are_alike(whole(later, size - 1), part_after(byte, bands, size, site))

  @longer_prefix(byte, bands, size, earlier, prefix, site)
}

// Low bytes that have the same rank leave the same bands.
proof fn same_rank(a: Int, b: Int, place: Int, starts: [u64], count: Int, site: Site) {
  require 1 <= count <= 8, 0 <= a < radix(count), 0 <= b < radix(count)
  require are_low_starts(starts, site.bands, count),
    has_rank(a, place, starts),
    has_rank(b, place, starts)
  claim are_alike(site.after_low_bytes(a, count), site.after_low_bytes(b, count))

  scale = radix(count)
  prove every bits in 0..radix(site.integer.size - count) {
    site.after_low_bytes(a, count).target(bits) == site.after_low_bytes(b, count).target(bits)
  } by {
    prove every band in site.bands {
      (band.start <= a + scale * bits) == (band.start <= b + scale * bits)
    }

    look_up_alike(site.bands, a + scale * bits, b + scale * bits)
  }
}

proof fn Graph.recall(
  self,
  node: NodeId,
  key: (Int, Int),
  prefix: Int,
  rest: Rest,
  made: Made,
  site: Site,
) {
  require @is_site(site),
    @has_made(made, site),
    made.by_rank.get(key) == node,
    0 <= prefix < radix(key.0 + 1)
  require site.low_starts.get(key.0) is some(starts)
    and (not are_low_starts(starts, site.bands, key.0 + 1) or has_rank(prefix, key.1, starts))
  require site.integer.order == :big or are_alike(rest, site.after_low_bytes(prefix, key.0 + 1))
  claim @decodes(node, rest, site)
}

proof fn Graph.remember(
  self,
  node: NodeId,
  key: (Int, Int),
  prefix: Int,
  rest: Rest,
  before: Made,
  after: Made,
  site: Site,
) {
  require site.has_low_starts(),
    @has_made(before, site),
    @decodes(node, rest, site),
    0 <= prefix < radix(key.0 + 1)
  require site.low_starts.get(key.0) is some(starts)
    and (not are_low_starts(starts, site.bands, key.0 + 1) or has_rank(prefix, key.1, starts))
  require site.integer.order == :big or are_alike(rest, site.after_low_bytes(prefix, key.0 + 1))
  require identical(after.by_edges, before.by_edges)
  require every other, known in after.by_rank {
    (other == key and known == node) or before.by_rank.get(other) == known
  }

  claim @has_made(after, site)

  starts = site.low_starts[key.0]
  prove every other in 0..radix(key.0 + 1) {
    if has_rank(other, key.1, starts) {
      @decodes(node, site.after_low_bytes(other, key.0 + 1), site)
    }
  } by {
    same_rank(prefix, other, key.1, starts, key.0 + 1, site)
  }
}

// From edges to a node.

proof fn edge_for(edges: [Edge], index: Int, byte: u8) {
  require cover_all_bytes(edges),
    0 <= index < edges.size,
    index == 0 or edges[index - 1].last < byte,
    byte <= edges[index].last
  claim target_among(edges, byte) == edges[index].target
}

proof fn Graph.edges_make_a_node(
  self,
  node: Node,
  edges: [Edge],
  bands: [Band],
  size: Int,
  site: Site,
) {
  require @is_site(site), 1 <= size <= site.integer.size, @are_edges(edges, 255, bands, size, site)
  require node.inside == site.place.inside, node.position == site.position(size)
  require node.step is :data(first, end)
    and first <= end <= @edges.size
    and @edges[first..end] == edges
  claim @is_sound_node(@nodes.size, node)

  prove every i, edge in edges {
    has_failed(edge.target) or @stands(edge.target, node.inside, node.position + 1)
  } by {
    edge_for(edges, i, edge.last)
  }
}

proof fn Trial.node_decodes(self, id: NodeId, edges: [Edge], bands: [Band], size: Int, site: Site) {
  require @graph.is_site(site), @is_in(site.place.inside), 1 <= size <= site.integer.size
  require @graph.are_edges(edges, 255, bands, size, site), @graph.has_edges(id, edges, size, site)
  claim @decodes(id, whole(bands, size), site)

  position = site.position(size)
  @step(id, site.place.inside, position)
  @sinks(site.place.inside, position + 1)
  if @bytes[@base + position] is some(byte) {
    (target, rest) = (target_among(edges, byte), part_after(byte, bands, size, site))

    prove @decodes(target, rest, site)
  }
}

proof fn Graph.node_decodes(self, id: NodeId, edges: [Edge], bands: [Band], size: Int, site: Site) {
  require @is_site(site), 1 <= size <= site.integer.size
  require @are_edges(edges, 255, bands, size, site), @has_edges(id, edges, size, site)
  claim @decodes(id, whole(bands, size), site)

  prove every trial: Trial {
    if trial.applies(self, site.place.inside) { trial.decodes(id, whole(bands, size), site) }
  } by {
    trial.node_decodes(id, edges, bands, size, site)
  }
}

// From routes to bands, and back.

spec fn Site.has_routes(self, routes: [Route]) -> Bool {
  routes.size > 0
    and are_routes(routes, @integer)
    and are_bands(@bands, radix(@integer.size) - 1)
    and (every route in routes { not has_failed(route.target) })
    and every bits in 0..radix(@integer.size) {
      is_routed(routes, signed(@integer, bits), look_up(@bands, bits))
    }
}

// Some value isn't rejected.
proof fn Site.takes_a_value(self, routes: [Route]) {
  spec low = routes[0].values.low
  spec bits = if low < 0 { low + radix(@integer.size) } else { low }

  require @has_routes(routes)

  claim 0 <= bits < radix(@integer.size), look_up(@bands, bits) != rejected
}

proof fn Graph.routes_make_a_site(self, site: Site, routes: [Route]) {
  require site.has_routes(routes),
    every route in routes { @can_follow(route.target, site.place, site.integer.size) }
  claim @are_left(site.bands, site.integer.size, 0, site)

  site.takes_a_value(routes)
}

proof fn Graph.follows_routes(self, node: NodeId, site: Site, routes: [Route]) {
  spec all = whole(site.bands, site.integer.size)

  require site.has_routes(routes), @decodes(node, all, site)

  claim @stands(node, site.place.inside, site.place.offset)
  claim every trial: Trial {
    if trial.applies(self, site.place.inside) {
      trial.follows(node, routes, site.integer, site.place)
    }
  }

  site.takes_a_value(routes)
  prove every bits in 0..radix(site.integer.size) { all.target(bits) == look_up(site.bands, bits) }
}
