// Why every path of a walk is real: its bytes are valid as the source, and lead to its pair.
part of compare

spec fn Graphs.are_ready(self) -> Bool {
  @source.is_finished()
    and @source.is_sound()
    and @destination.is_finished()
    and @destination.is_sound()
    and @source.size() == @destination.size()
}

spec fn Graphs.are_at(self, pair: Pair, offset: Int) -> Bool {
  not has_failed(pair.source)
    and @source.is_at(pair.source, offset)
    and @destination.is_at(pair.destination, offset)
}

// Whether the source permits these bytes at this offset, and they lead from one pair to the other.
spec fn Graphs.lead(self, start: Pair, offset: Int, bytes: [u8?], end: Pair) -> Bool {
  opaque
  not has_failed(end.source)
    and @source.after(start.source, offset, bytes) == end.source
    and @destination.after(start.destination, offset, bytes) == end.destination
}

proof fn Graphs.lead_on(
  self,
  start: Pair,
  offset: Int,
  first: [u8?],
  middle: Pair,
  second: [u8?],
  end: Pair,
) {
  require @are_ready(),
    @lead(start, offset, first, middle),
    @lead(middle, offset + first.size, second, end)
  claim @lead(start, offset, first + second, end)

  @source.split(start.source, offset, first, second)
  @destination.split(start.destination, offset, first, second)
}

// Where some paths begin.
spec data Start { pairs: [Pair], offset: Int }

spec fn Graphs.can_start(self, start: Start) -> Bool {
  opaque
  start.offset >= 0 and every pair in start.pairs { @are_at(pair, start.offset) }
}

// Whether the path's bytes really lead from its origin to this pair, and end at this offset.
spec fn Graphs.follow(self, path: Path, start: Start, end: Pair, offset: Int) -> Bool {
  start.pairs.get(path.origin) is some(origin)
    and start.offset + path.bytes.size == offset
    and @lead(origin, start.offset, path.bytes, end)
}

spec fn Graphs.are_real(self, paths: [Path], start: Start, offset: Int) -> Bool {
  every path in paths { @follow(path, start, path.pair, offset) }
}

proof fn Graphs.stay_in_step(self, path: Path, start: Start, offset: Int) {
  require @are_ready(),
    @can_start(start),
    @follow(path, start, path.pair, offset),
    offset <= @source.size()
  claim @are_at(path.pair, offset), offset >= 0

  origin = start.pairs[path.origin]
  @source.stays_in_step(origin.source, start.offset, path.bytes)
  @destination.stays_in_step(origin.destination, start.offset, path.bytes)
}

spec fn Walk.is_ready(self) -> Bool {
  @graphs.are_ready() and every key, paths in @periods { @has_period(key, paths) }
}

spec fn Walk.has_period(self, key: (List<Pair>, Size, Size), paths: [Path]) -> Bool {
  @has(paths, Start { pairs: key.0, offset: key.1 }, key.1 + key.2)
    and @covers(key.0, key.1, ends_of(paths), key.1 + key.2)
}

spec fn Walk.went_on_from(self, earlier: Walk) -> Bool {
  @is_ready()
    and identical(@graphs, earlier.graphs)
    and @trails.extends(earlier.trails)
    and @kept_marks(earlier)
}

spec fn Walk.only_marked(self, earlier: Walk) -> Bool {
  identical(self, Walk { ..earlier, can_fail: @can_fail }) and @kept_marks(earlier)
}

spec fn Walk.can_go(self, start: Start, offset: Int, to: Int) -> Bool {
  @is_ready() and @graphs.can_start(start) and start.offset <= offset <= to <= @graphs.source.size()
}

spec fn Walk.can_step(self, path: Path, offset: Int, start: Start) -> Bool {
  @graphs.are_ready()
    and @graphs.are_at(path.pair, offset)
    and offset < @graphs.source.size()
    and @graphs.follow(path, start, path.pair, offset)
    and is_spelled(path, @trails)
}

spec fn Walk.has(self, paths: [Path], start: Start, offset: Int) -> Bool {
  @graphs.are_real(paths, start, offset) and are_spelled(paths, @trails)
}

spec fn Walk.has_candidates(self, candidates: [Candidate], start: Start, offset: Int) -> Bool {
  every candidate in candidates {
    @graphs.follow(candidate.path, start, candidate.path.pair, offset)
      and is_almost_spelled(candidate, @trails)
  }
}

spec fn is_almost_spelled(candidate: Candidate, trails: Trails) -> Bool {
  opaque
  Candidate { path, last } = candidate
  last.piece <= no_bytes.piece
    and last.times == 1
    and trails.has(path.trail)
    and (path.trail == forgotten or trails.bytes(path.trail) + trails.bytes(last) == path.bytes)
}

proof fn still_almost_spelled(candidate: Candidate, later: Trails, earlier: Trails) {
  about later.extends(earlier), is_almost_spelled(candidate, earlier)
  claim if later.extends(earlier) and is_almost_spelled(candidate, earlier) {
    is_almost_spelled(candidate, later)
  }

  if later.extends(earlier) and is_almost_spelled(candidate, earlier) {
    later.keeps(earlier, candidate.path.trail)
  }
}

spec fn Walk.has_arrivals(self, ahead: Arrivals, start: Start, from: Int, to: Int) -> Bool {
  ahead.is_valid() and every entry in ahead.entries() {
    from <= entry.key.0 <= to
      and entry.key == key_of(entry.key.0, entry.value)
      and @graphs.follow(entry.value, start, entry.value.pair, entry.key.0)
      and is_spelled(entry.value, @trails)
  }
}

spec fn Walk.has_groups(
  self,
  jumping: Map<Jump, List<Path>>,
  start: Start,
  offset: Int,
  to: Int,
) -> Bool {
  every jump, group in jumping { @is_group(group, jump, start, offset, to) }
}

spec fn Walk.is_group(self, group: [Path], jump: Jump, start: Start, offset: Int, to: Int) -> Bool {
  is_ahead(jump, offset, to)
    and @has(group, start, offset)
    and every path in group { @graphs.can_jump(path.pair, jump) }
}

spec fn is_ahead(jump: Jump, offset: Int, to: Int) -> Bool {
  jump.is_possible() and jump.start == offset and jump.after(jump.count) <= to
}

spec fn is_edge_for(graph: Graph, first: Int, end: Int, at: Int, byte: Int) -> Bool {
  0 <= first <= at < end <= graph.edges.size
    and (at == first or graph.edges[at - 1].last < byte)
    and byte <= graph.edges[at].last
}

proof fn Walk.one_byte(self, path: Path, candidate: Candidate, start: Start, offset: Int) {
  spec byte = u8.of(candidate.last.piece)
  spec source = @graphs.source.target(path.pair.source, byte)
  spec destination = @graphs.destination.target(path.pair.destination, byte)

  require @can_step(path, offset, start),
    candidate.last.piece <= undefined_byte,
    candidate.last.times == 1,
    not has_failed(source)
  require candidate.path.origin == path.origin,
    candidate.path.trail == path.trail,
    candidate.path.bytes == path.bytes + [byte]
  require candidate.path.pair == Pair {
    source: @graphs.source.settled(source, offset + 1),
    destination: @graphs.destination.settled(destination, offset + 1),
  }

  claim @has_candidates([candidate], start, offset + 1)

  @graphs.source.settling_never_fails(source, offset + 1)
  @graphs.lead_on(
    start.pairs[path.origin],
    start.offset,
    path.bytes,
    path.pair,
    [byte],
    candidate.path.pair,
  )
}

proof fn Graphs.start_from(self, paths: [Path], start: Start, offset: Int) {
  require @are_ready(),
    @can_start(start),
    @are_real(paths, start, offset),
    0 <= offset <= @source.size()
  claim @can_start(Start { pairs: ends_of(paths), offset })

  prove every path in paths { @are_at(path.pair, offset) } by { @stay_in_step(path, start, offset) }
}

// Jumps. A path that's part way through one is at a pair for the start of a period, as if both
// loops went on.

spec fn Graphs.can_jump(self, pair: Pair, jump: Jump) -> Bool {
  not has_failed(pair.source)
    and @source.is_within(pair.source, jump.source, jump.start)
    and @destination.is_within(pair.destination, jump.destination, jump.start)
}

spec fn Walk.can_take(self, jump: Jump, pairs: [Pair]) -> Bool {
  @is_ready()
    and is_ahead(jump, jump.start, @graphs.source.size())
    and every pair in pairs { @graphs.can_jump(pair, jump) }
}

// The pair that such a path is really at, after this many periods.
spec fn Graphs.left(self, pair: Pair, jump: Jump, periods: Int) -> Pair {
  opaque
  Pair {
    source: @source.left_if_over(pair.source, jump.source, jump.after(periods)),
    destination: @destination.left_if_over(pair.destination, jump.destination, jump.after(periods)),
  }
}

proof fn Graphs.not_over(self, pair: Pair, jump: Jump, periods: Int) {
  require jump.is_possible(), periods < jump.count
  claim @left(pair, jump, periods) == pair
}

spec fn Graphs.have_jumped(self, paths: [Path], jump: Jump, start: Start, periods: Int) -> Bool {
  every path in paths {
    @can_jump(path.pair, jump)
      and @follow(path, start, @left(path.pair, jump, periods), jump.after(periods))
  }
}

// Whether the path crosses this many periods, wherever in the jump they are.
spec fn Graphs.is_lap(self, path: Path, jump: Jump, starts: [Pair], periods: Int) -> Bool {
  opaque
  path.bytes.size == jump.period * periods
    and starts.get(path.origin) is some(origin)
    and every first in 0..jump.count {
      if first + periods <= jump.count {
        @lead(origin, jump.after(first), path.bytes, @left(path.pair, jump, first + periods))
      }
    }
}

spec fn Graphs.are_laps(self, paths: [Path], jump: Jump, starts: [Pair], periods: Int) -> Bool {
  every path in paths {
    @can_jump(path.pair, jump) and @is_lap(path, jump, starts, periods)
  }
}

spec fn Walk.has_lap(self, paths: [Path], jump: Jump, starts: [Pair], periods: Int) -> Bool {
  @graphs.are_laps(paths, jump, starts, periods)
    and are_spelled(paths, @trails)
    and @covers_laps(starts, ends_of(paths), jump, periods)
}

spec fn Walk.has_leaps(self, known: Leaps, jump: Jump) -> Bool {
  every key, paths in known { @has_lap(paths, jump, [key.0], key.1) }
}

// The laps from one more of the starts join those from the earlier ones.
proof fn Walk.add_leap(
  self,
  paths: [Path],
  before: [Path],
  own: [Path],
  jump: Jump,
  starts: [Pair],
  origin: u32,
  periods: Int,
) {
  require origin < starts.size, @has_lap(own, jump, [starts[origin]], periods)
  require @graphs.are_laps(before, jump, starts, periods), are_spelled(before, @trails)
  require @covers_laps(starts[..origin], ends_of(before), jump, periods)
  require identical(paths, before + own.map(path => Path { ..path, origin }))
  claim @graphs.are_laps(paths, jump, starts, periods), are_spelled(paths, @trails)
  claim @covers_laps(starts[..origin + 1], ends_of(paths), jump, periods)

  prove ends_of(paths) == ends_of(before) + ends_of(own)
}

proof fn Graphs.start_period(self, starts: [Pair], jump: Jump) {
  require @are_ready(), jump.is_possible(), every pair in starts { @can_jump(pair, jump) }
  claim @can_start(Start { pairs: starts, offset: jump.start }),
    jump.start + jump.period <= jump.after(jump.count)

  prove every pair in starts { @are_at(pair, jump.start) } by {
    @source.stays_within(pair.source, jump.source, jump.start, jump.start)
  }
}

// One graph reads a later period as it does the first.
proof fn later_period(
  graph: Graph,
  node: NodeId,
  span: Span,
  jump: Jump,
  index: Int,
  bytes: [u8?],
) {
  spec end = graph.after(node, jump.start, bytes)

  require graph.is_finished(),
    graph.is_sound(),
    graph.is_within(node, span, jump.start),
    jump.is_possible(),
    jump.suits(span)
  require 0 <= index < jump.count, bytes.size == jump.period

  claim graph.after(node, jump.after(index), bytes)
    == graph.left_if_over(end, span, jump.after(index + 1))
  claim graph.culprit(node, jump.after(index), bytes) == graph.culprit(node, jump.start, bytes)
  claim graph.is_within(end, span, jump.start)
  claim has_failed(graph.left_if_over(end, span, jump.after(index + 1))) == has_failed(end)

  graph.periods_are_alike(node, span, jump.start, jump.after(index), bytes)
  if not has_failed(end) { graph.leaving_never_fails(end, span, jump.start) }
}

proof fn Graphs.one_lap(self, paths: [Path], jump: Jump, starts: [Pair]) {
  require @are_ready(), jump.is_possible(), every pair in starts { @can_jump(pair, jump) }
  require @are_real(paths, Start { pairs: starts, offset: jump.start }, jump.start + jump.period)
  claim @are_laps(paths, jump, starts, 1)

  prove every path in paths {
    @can_jump(path.pair, jump) and @is_lap(path, jump, starts, 1)
  } by {
    origin = starts[path.origin]
    later_period(@source, origin.source, jump.source, jump, 0, path.bytes)
    later_period(@destination, origin.destination, jump.destination, jump, 0, path.bytes)
    prove every index in 0..jump.count {
      @lead(origin, jump.after(index), path.bytes, @left(path.pair, jump, index + 1))
    } by {
      later_period(@source, origin.source, jump.source, jump, index, path.bytes)
      later_period(@destination, origin.destination, jump.destination, jump, index, path.bytes)
    }
  }
}

proof fn Graphs.lap_on(
  self,
  paths: [Path],
  first: [Path],
  second: [Path],
  jump: Jump,
  starts: [Pair],
  early: Int,
  late: Int,
) {
  require @are_ready(), jump.is_possible(), early >= 1, late >= 1, is_chain(paths, first, second)
  require @are_laps(first, jump, starts, early), @are_laps(second, jump, ends_of(first), late)
  claim @are_laps(paths, jump, starts, early + late), ends_of(paths) == ends_of(second)

  prove every i, path in paths { @is_lap(path, jump, starts, early + late) } by {
    (before, after) = (first[second[i].origin], second[i])
    unfold @is_lap(before, jump, starts, early)
    origin = starts[path.origin]
    prove every index in 0..jump.count {
      if index + early + late <= jump.count {
        @lead(origin, jump.after(index), path.bytes, @left(path.pair, jump, index + early + late))
      }
    } by {
      @lead_on(
        origin,
        jump.after(index),
        before.bytes,
        before.pair,
        after.bytes,
        @left(path.pair, jump, index + early + late),
      )
    }
  }
}

proof fn Graphs.jump_on(
  self,
  paths: [Path],
  first: [Path],
  second: [Path],
  jump: Jump,
  start: Start,
  early: Int,
  late: Int,
) {
  require @are_ready(),
    jump.is_possible(),
    early >= 0,
    late >= 1,
    early + late <= jump.count,
    is_chain(paths, first, second)
  require @have_jumped(first, jump, start, early), @are_laps(second, jump, ends_of(first), late)
  claim @have_jumped(paths, jump, start, early + late), ends_of(paths) == ends_of(second)

  prove every i, path in paths {
    @follow(path, start, @left(path.pair, jump, early + late), jump.after(early + late))
  } by {
    (before, after) = (first[second[i].origin], second[i])
    @lead_on(
      start.pairs[path.origin],
      start.offset,
      before.bytes,
      before.pair,
      after.bytes,
      @left(path.pair, jump, early + late),
    )
  }
}

// Whole values.

spec fn Graphs.beginning(self) -> Start {
  Start { pairs: [Pair { source: @source.start, destination: @destination.start }], offset: 0 }
}

spec fn Graphs.stand_for(self, source: Layout, destination: Layout) -> Bool {
  @are_ready()
    and has_length(source, @source.size())
    and @source.means(source)
    and @destination.means(destination)
    and @can_start(@beginning())
}

// Whether the source accepts these bytes, and they take the destination to this node.
spec fn Graphs.end_at(self, bytes: [u8?], node: NodeId) -> Bool {
  not has_failed(@source.after(@source.start, 0, bytes))
    and @destination.after(@destination.start, 0, bytes) == node
}

proof fn Graphs.judge(self, bytes: [u8?], source: Layout, destination: Layout) {
  require @stand_for(source, destination), bytes.size == @source.size()
  claim is_value_of(source, bytes) == not has_failed(@source.after(@source.start, 0, bytes))
  claim read_value(destination, bytes) == outcome_at(
    @destination.after(@destination.start, 0, bytes),
    @destination.culprit(@destination.start, 0, bytes),
  )
}

proof fn Graphs.judge_path(self, path: Path, source: Layout, destination: Layout) {
  require @stand_for(source, destination), @follow(path, @beginning(), path.pair, @source.size())
  claim if path.pair.destination == accepted {
    any value: Value {
      value.bytes.size == @source.size()
        and is_value_of(source, value.bytes)
        and read_value(destination, value.bytes) is :valid
    }
  }
}

proof fn Graphs.fail_for_good(
  self,
  paths: [Path],
  first: [Path],
  second: [Path],
  middle: Int,
  sink: NodeId,
) {
  require @are_ready(),
    paths.size == 1,
    is_chain(paths, first, second),
    sink <= rejected,
    every path in first { path.pair.destination == sink }
  require @are_real(first, @beginning(), middle),
    @are_real(second, Start { pairs: ends_of(first), offset: middle }, @source.size())
  claim paths[0].bytes.size == @source.size(), @end_at(paths[0].bytes, sink)

  (before, after) = (first[second[0].origin], second[0])
  @lead_on(@beginning().pairs[0], 0, before.bytes, before.pair, after.bytes, after.pair)
  @destination.failure_lasts(sink, middle, after.bytes)
}
