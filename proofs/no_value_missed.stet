// Why a walk misses no value. Each stage hands any valid source bytes on to a path that has the
// same pair of nodes, or else to one that has read padding.
part of compare

// Any bytes to follow through a walk, from a pair at an offset. `marks` stands for what `can_fail`
// will be in the end.
spec data Probe { start: Pair, offset: Int, bytes: [u8?], marks: [Bool] }

spec fn Probe.suits(self, can_fail: [Bool], to: Int) -> Bool {
  has_marks(@marks, can_fail) and to <= @offset + @bytes.size
}

spec fn has_marks(later: [Bool], earlier: [Bool]) -> Bool {
  opaque

  claim if later == earlier { result }

  every i, is_set in earlier {
    if is_set { later.get(i) == true }
  }
}

proof fn marks_stay(last: [Bool], middle: [Bool], first: [Bool]) {
  about has_marks(last, middle), has_marks(middle, first)
  claim if has_marks(last, middle) and has_marks(middle, first) { has_marks(last, first) }
}

spec fn Walk.kept_marks(self, earlier: Walk) -> Bool {
  @can_fail.size == earlier.can_fail.size and has_marks(@can_fail, earlier.can_fail)
}

spec fn is_marked(marks: [Bool], integer: u32?) -> Bool {
  integer is not some(number) or marks.get(number) == true
}

// Whether `end` stands for where these bytes lead from `start`.
spec fn Graphs.stands_in(
  self,
  end: Pair,
  start: Pair,
  offset: Int,
  bytes: [u8?],
  marks: [Bool],
) -> Bool {
  end.source == @source.after(start.source, offset, bytes)
    and (end.destination == read_padding
      or (end.destination == @destination.after(start.destination, offset, bytes)
        and is_marked(marks, @destination.culprit(start.destination, offset, bytes))))
}

// Whether the source permits all of the probe's bytes, and this pair stands for it at this offset.
spec fn Graphs.meets(self, probe: Probe, offset: Int, pair: Pair) -> Bool {
  opaque
  done = offset - probe.offset
  0 <= done <= probe.bytes.size
    and not has_failed(@source.after(probe.start.source, probe.offset, probe.bytes))
    and @stands_in(pair, probe.start, probe.offset, probe.bytes[..done], probe.marks)
}

// The places where a probe can be.

spec fn Graphs.is_among(self, probe: Probe, offset: Int, pairs: [Pair]) -> Bool {
  any pair in pairs { @meets(probe, offset, pair) }
}

spec fn Graphs.is_on(self, probe: Probe, offset: Int, paths: [Path]) -> Bool {
  any path in paths { @meets(probe, offset, path.pair) }
}

spec fn Graphs.is_candidate(self, probe: Probe, offset: Int, candidates: [Candidate]) -> Bool {
  any candidate in candidates { @meets(probe, offset, candidate.path.pair) }
}

spec fn Graphs.is_grouped(self, probe: Probe, offset: Int, jumping: Map<Jump, List<Path>>) -> Bool {
  any _, group in jumping { @is_on(probe, offset, group) }
}

spec fn Graphs.is_placed(
  self,
  probe: Probe,
  offset: Int,
  candidates: [Candidate],
  jumping: Map<Jump, List<Path>>,
) -> Bool {
  @is_candidate(probe, offset + 1, candidates) or @is_grouped(probe, offset, jumping)
}

spec fn Graphs.is_waiting(self, probe: Probe, ahead: Arrivals) -> Bool {
  any entry in ahead.entries() {
    @meets(probe, entry.key.0, Pair { source: entry.key.1, destination: entry.key.2 })
  }
}

spec fn Graphs.is_jumping(self, probe: Probe, jump: Jump, periods: Int, pairs: [Pair]) -> Bool {
  opaque
  any pair in pairs {
    @meets(probe, jump.after(periods), @left(pair, jump, periods))
  }
}

// Whether any probe that's at one of the starts goes on to one of the ends.
spec fn Walk.covers(self, starts: [Pair], from: Int, ends: [Pair], to: Int) -> Bool {
  @graphs.cover(@can_fail, starts, from, ends, to)
}

spec fn Graphs.cover(
  self,
  can_fail: [Bool],
  starts: [Pair],
  from: Int,
  ends: [Pair],
  to: Int,
) -> Bool {
  opaque
  every probe: Probe {
    if probe.suits(can_fail, to) and @is_among(probe, from, starts) { @is_among(probe, to, ends) }
  }
}

// The same over this many periods, wherever in the jump they are.
spec fn Walk.covers_laps(self, starts: [Pair], ends: [Pair], jump: Jump, periods: Int) -> Bool {
  @graphs.cover_laps(@can_fail, starts, ends, jump, periods)
}

spec fn Graphs.cover_laps(
  self,
  can_fail: [Bool],
  starts: [Pair],
  ends: [Pair],
  jump: Jump,
  periods: Int,
) -> Bool {
  opaque
  every probe: Probe {
    every first in 0..=jump.count - periods {
      if probe.suits(can_fail, jump.after(jump.count)) and @is_jumping(probe, jump, first, starts) {
        @is_jumping(probe, jump, first + periods, ends)
      }
    }
  }
}

proof fn still_covers(
  graphs: Graphs,
  later: [Bool],
  earlier: [Bool],
  starts: [Pair],
  from: Int,
  ends: [Pair],
  to: Int,
) {
  about has_marks(later, earlier), graphs.cover(earlier, starts, from, ends, to)
  claim if has_marks(later, earlier) and graphs.cover(earlier, starts, from, ends, to) {
    graphs.cover(later, starts, from, ends, to)
  }
}

proof fn still_covers_laps(
  graphs: Graphs,
  later: [Bool],
  earlier: [Bool],
  starts: [Pair],
  ends: [Pair],
  jump: Jump,
  periods: Int,
) {
  about has_marks(later, earlier), graphs.cover_laps(earlier, starts, ends, jump, periods)
  claim if has_marks(later, earlier) and graphs.cover_laps(earlier, starts, ends, jump, periods) {
    graphs.cover_laps(later, starts, ends, jump, periods)
  }
}

proof fn Graphs.on_or_among(self, offset: Int, paths: [Path]) {
  claim every probe: Probe {
    @is_on(probe, offset, paths) == @is_among(probe, offset, ends_of(paths))
  }
}

proof fn Walk.on_paths(self, first: [Path], from: Int, second: [Path], end: Int, to: Int) {
  require @covers(ends_of(first), from, ends_of(second), end), end <= to
  claim every probe: Probe {
    if probe.suits(@can_fail, to) and @graphs.is_on(probe, from, first) {
      @graphs.is_on(probe, end, second)
    }
  }
}

spec fn Probe.part(self, offset: Int, size: Int) -> [u8?] {
  from = offset - @offset
  if 0 <= from <= from + size <= @bytes.size { @bytes[from..from + size] } else { [] }
}

// A probe goes on with its next bytes.
proof fn Graphs.go_on(self, probe: Probe, offset: Int, pair: Pair, size: Int, end: Pair) {
  spec part = probe.part(offset, size)

  require @are_ready(),
    @meets(probe, offset, pair),
    size >= 0,
    offset + size <= probe.offset + probe.bytes.size

  claim part.size == size, not has_failed(@source.after(pair.source, offset, part))
  claim if @stands_in(end, pair, offset, part, probe.marks) { @meets(probe, offset + size, end) }

  done = offset - probe.offset
  (before, after) = (probe.bytes[..done], probe.bytes[done + size..])
  @source.split(probe.start.source, probe.offset, before, part)
  @source.split(probe.start.source, probe.offset, before + part, after)
  @destination.split(probe.start.destination, probe.offset, before, part)
  @destination.failure_lasts(read_padding, offset, part)
  reached = @source.after(pair.source, offset, part)
  if has_failed(reached) { @source.failure_lasts(reached, offset + size, after) }
}

// One byte.

spec fn Walk.has_followed(
  self,
  pair: Pair,
  offset: Int,
  source: NodeId,
  destination: NodeId,
  out: [Candidate],
) -> Bool {
  @graphs.were_followed(@can_fail, pair, offset, source, destination, out)
}

spec fn Graphs.were_followed(
  self,
  can_fail: [Bool],
  pair: Pair,
  offset: Int,
  source: NodeId,
  destination: NodeId,
  out: [Candidate],
) -> Bool {
  opaque

  claim if has_failed(source) { result }

  next = Pair {
    source: @source.settled(source, offset + 1),
    destination: @destination.settled(destination, offset + 1),
  }

  has_failed(source)
    or ((any candidate in out { candidate.path.pair == next })
      and (not has_failed(destination)
        or is_marked(can_fail, @destination.nodes.get(pair.destination)?.integer)))
}

proof fn still_followed(
  graphs: Graphs,
  later: [Bool],
  earlier: [Bool],
  pair: Pair,
  offset: Int,
  source: NodeId,
  destination: NodeId,
  out: [Candidate],
  more: [Candidate],
) {
  about graphs.were_followed(earlier, pair, offset, source, destination, out),
    graphs.were_followed(later, pair, offset, source, destination, more)
  claim if has_marks(later, earlier)
      and out.is_prefix_of(more)
      and graphs.were_followed(earlier, pair, offset, source, destination, out) {
    graphs.were_followed(later, pair, offset, source, destination, more)
  }
}

// Where the source has padding, the undefined byte stands for all the others.
spec fn Walk.has_tried(self, byte: u8?, pair: Pair, offset: Int, out: [Candidate]) -> Bool {
  source = @graphs.source.target(pair.source, byte)
  @has_followed(pair, offset, source, @graphs.destination.target(pair.destination, byte), out)
    or @has_followed(pair, offset, source, read_padding, out)
}

proof fn Walk.take_step(self, pair: Pair, offset: Int, to: Int, out: [Candidate]) {
  require @graphs.are_ready(), offset < to, every byte: u8? { @has_tried(byte, pair, offset, out) }
  claim every probe: Probe {
    if probe.suits(@can_fail, to) and @graphs.meets(probe, offset, pair) {
      @graphs.is_candidate(probe, offset + 1, out)
    }
  } by {
    part = probe.part(offset, 1)
    source = @graphs.source.target(pair.source, part[0])
    destination = @graphs.destination.target(pair.destination, part[0])
    followed = if @has_followed(pair, offset, source, destination, out) {
      destination
    } else {
      read_padding
    }

    next = Pair {
      source: @graphs.source.settled(source, offset + 1),
      destination: @graphs.destination.settled(followed, offset + 1),
    }

    @graphs.go_on(probe, offset, pair, 1, next)
  }
}

// Groups and arrivals.

proof fn Graphs.join_group(
  self,
  before: Map<Jump, List<Path>>,
  after: Map<Jump, List<Path>>,
  jump: Jump,
  path: Path,
  offset: Int,
) {
  require after.get(jump) is some(group)
    and identical(group[..], (before.get(jump) else []) + [path])
  require every other, members in before {
    other == jump or identical(after.get(other), some(members))
  }

  claim every probe: Probe {
    if @is_grouped(probe, offset, before) or @meets(probe, offset, path.pair) {
      @is_grouped(probe, offset, after)
    }
  }
}

spec fn was_added(ahead: Arrivals, earlier: Arrivals, key: (Size, NodeId, NodeId)) -> Bool {
  (any entry in ahead.entries() { entry.key == key }) and every kept in earlier.entries() {
    any entry in ahead.entries() { entry.key == kept.key }
  }
}

// Jumps.

// A probe's bytes for a later period are a probe of the first.
proof fn Walk.later_lap(
  self,
  probe: Probe,
  start: Pair,
  starts: [Pair],
  ends: [Pair],
  jump: Jump,
  index: Int,
) {
  require @graphs.are_ready(),
    jump.is_possible(),
    0 <= index < jump.count,
    starts.has(start),
    @graphs.can_jump(start, jump)
  require @covers(starts, jump.start, ends, jump.start + jump.period)
  require probe.suits(@can_fail, jump.after(jump.count)),
    @graphs.meets(probe, jump.after(index), start)
  claim @graphs.is_jumping(probe, jump, index + 1, ends)

  bytes = probe.part(jump.after(index), jump.period)
  @graphs.go_on(probe, jump.after(index), start, jump.period, start)
  later_period(@graphs.source, start.source, jump.source, jump, index, bytes)
  later_period(@graphs.destination, start.destination, jump.destination, jump, index, bytes)
  early = Probe { start, offset: jump.start, bytes, marks: probe.marks }
  prove @graphs.meets(early, jump.start, start)

  prove every end in ends {
    if @graphs.meets(early, jump.start + jump.period, end) {
      @graphs.meets(probe, jump.after(index + 1), @graphs.left(end, jump, index + 1))
    }
  } by {
    @graphs.go_on(probe, jump.after(index), start, jump.period, @graphs.left(end, jump, index + 1))
  }
}

proof fn Walk.first_lap(self, starts: [Pair], ends: [Pair], jump: Jump) {
  require @graphs.are_ready(),
    jump.is_possible(),
    every pair in starts { @graphs.can_jump(pair, jump) }
  require @covers(starts, jump.start, ends, jump.start + jump.period)
  claim @covers_laps(starts, ends, jump, 1)

  prove every probe: Probe {
    every first in 0..jump.count {
      if probe.suits(@can_fail, jump.after(jump.count))
          and @graphs.is_jumping(probe, jump, first, starts) {
        @graphs.is_jumping(probe, jump, first + 1, ends)
      }
    }
  } by {
    if starts.first_where(
      pair => @graphs.meets(probe, jump.after(first), @graphs.left(pair, jump, first))
    ) is some(start) {
      @graphs.not_over(start, jump, first)
      @later_lap(probe, start, starts, ends, jump, first)
    }
  }
}

proof fn Walk.all_laps(self, starts: [Pair], ends: [Pair], arrivals: [Pair], jump: Jump) {
  require jump.is_possible(), @covers_laps(starts, ends, jump, jump.count)
  require arrivals.size == ends.size,
    every i, end in ends { arrivals[i] == @graphs.left(end, jump, jump.count) }
  claim @covers(starts, jump.start, arrivals, jump.after(jump.count))
}

proof fn Graphs.cover_more(
  self,
  can_fail: [Bool],
  starts: [Pair],
  ends: [Pair],
  more: [Pair],
  jump: Jump,
  periods: Int,
) {
  require @cover_laps(can_fail, starts, ends, jump, periods), every end in ends { more.has(end) }
  claim @cover_laps(can_fail, starts, more, jump, periods)
}

// Whole values.

// Whether the findings tell of a path that ends at this node.
spec fn Findings.note(self, end: NodeId) -> Bool {
  (end == accepted and @has_valid_value)
    or (end == rejected and @invalid_value is not none)
    or (end == read_padding and @padding_read is not none)
}

proof fn Walk.misses_nothing(
  self,
  paths: [Path],
  findings: Findings,
  bytes: [u8?],
  source: Layout,
  destination: Layout,
) {
  spec starts = @graphs.beginning().pairs

  require @graphs.stand_for(source, destination),
    is_value_of(source, bytes),
    bytes.size == @graphs.source.size(),
    @covers(starts, 0, ends_of(paths), bytes.size)
  require findings.can_fail == @can_fail,
    every path in paths { findings.note(path.pair.destination) }

  claim findings.include(read_value(destination, bytes))

  @graphs.judge(bytes, source, destination)
  probe = Probe { start: starts[0], offset: 0, bytes, marks: @can_fail }
  prove @graphs.meets(probe, 0, starts[0]) by { unfold @graphs.meets(probe, 0, starts[0]) }
  unfold @graphs.cover(@can_fail, starts, 0, ends_of(paths), bytes.size)
  @graphs.on_or_among(bytes.size, paths)
  prove @graphs.is_on(probe, bytes.size, paths)
  if paths.first_where(path => @graphs.meets(probe, bytes.size, path.pair)) is some(found) {
    unfold @graphs.meets(probe, bytes.size, found.pair)
    prove bytes[..bytes.size] == bytes
  }
}
