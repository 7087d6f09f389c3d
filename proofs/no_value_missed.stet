// Why a walk misses no value. Each stage hands any valid source bytes on to a path that has the
// same pair of nodes, or else to one that has read padding.
part of compare

// Any bytes to follow through a walk, from a pair at an offset. `marks` stands for what `can_fail`
// will be in the end.
spec data Probe { start: Pair, offset: Int, bytes: [u8?], marks: [Bool] }

spec fn Probe.suits(self, can_fail: [Bool], to: Int) -> Bool {
  has_marks(@marks, can_fail) and to <= @offset + @bytes.size
}

spec fn has_marks(later: [Bool], earlier: [Bool]) -> Bool {
  opaque

  claim if later == earlier { result }

  every i, is_set in earlier {
    if is_set { later.get(i) == true }
  }
}

proof fn marks_stay(last: [Bool], middle: [Bool], first: [Bool]) {
  about has_marks(last, middle), has_marks(middle, first)
  claim if has_marks(last, middle) and has_marks(middle, first) { has_marks(last, first) }
}

spec fn Walk.kept_marks(self, earlier: Walk) -> Bool {
  @can_fail.size == earlier.can_fail.size and has_marks(@can_fail, earlier.can_fail)
}

spec fn is_marked(marks: [Bool], integer: u32?) -> Bool {
  integer is not some(number) or marks.get(number) == true
}

// Whether `end` stands for where these bytes lead from `start`.
spec fn Graphs.stands_in(
  self,
  end: Pair,
  start: Pair,
  offset: Int,
  bytes: [u8?],
  marks: [Bool],
) -> Bool {
  end.source == @source.after(start.source, offset, bytes)
    and (end.destination == read_padding
      or (end.destination == @destination.after(start.destination, offset, bytes)
        and is_marked(marks, @destination.culprit(start.destination, offset, bytes))))
}

// Whether the source permits all of the probe's bytes, and this pair stands for it at this offset.
spec fn Graphs.meets(self, probe: Probe, offset: Int, pair: Pair) -> Bool {
  opaque
  done = offset - probe.offset
  0 <= done <= probe.bytes.size
    and not has_failed(@source.after(probe.start.source, probe.offset, probe.bytes))
    and @stands_in(pair, probe.start, probe.offset, probe.bytes[..done], probe.marks)
}

// The places where a probe can be.

spec fn Graphs.is_among(self, probe: Probe, offset: Int, pairs: [Pair]) -> Bool {
  any pair in pairs { @meets(probe, offset, pair) }
}

spec fn Graphs.is_on(self, probe: Probe, offset: Int, paths: [Path]) -> Bool {
  any path in paths { @meets(probe, offset, path.pair) }
}

spec fn Graphs.is_candidate(self, probe: Probe, offset: Int, candidates: [Candidate]) -> Bool {
  any candidate in candidates { @meets(probe, offset, candidate.path.pair) }
}

spec fn Graphs.is_grouped(
  self,
  probe: Probe,
  offset: Int,
  skipping: Map<Skip, List<Path>>,
) -> Bool {
  any _, group in skipping { @is_on(probe, offset, group) }
}

spec fn Graphs.is_placed(
  self,
  probe: Probe,
  offset: Int,
  candidates: [Candidate],
  skipping: Map<Skip, List<Path>>,
) -> Bool {
  @is_candidate(probe, offset + 1, candidates) or @is_grouped(probe, offset, skipping)
}

spec fn Graphs.is_waiting(self, probe: Probe, ahead: Arrivals) -> Bool {
  any entry in ahead.entries() {
    @meets(probe, entry.key.0, Pair { source: entry.key.1, destination: entry.key.2 })
  }
}

spec fn Graphs.is_skipping(self, probe: Probe, skip: Skip, periods: Int, pairs: [Pair]) -> Bool {
  opaque
  any pair in pairs {
    @meets(probe, skip.after(periods), @left(pair, skip, periods))
  }
}

// Whether any probe that's at one of the starts goes on to one of the ends.
spec fn Walk.covers(self, starts: [Pair], from: Int, ends: [Pair], to: Int) -> Bool {
  @graphs.cover(@can_fail, starts, from, ends, to)
}

spec fn Graphs.cover(
  self,
  can_fail: [Bool],
  starts: [Pair],
  from: Int,
  ends: [Pair],
  to: Int,
) -> Bool {
  opaque
  every probe: Probe {
    if probe.suits(can_fail, to) and @is_among(probe, from, starts) { @is_among(probe, to, ends) }
  }
}

// The same over this many periods, wherever in the skip they are.
spec fn Walk.covers_laps(self, starts: [Pair], ends: [Pair], skip: Skip, periods: Int) -> Bool {
  @graphs.cover_laps(@can_fail, starts, ends, skip, periods)
}

spec fn Graphs.cover_laps(
  self,
  can_fail: [Bool],
  starts: [Pair],
  ends: [Pair],
  skip: Skip,
  periods: Int,
) -> Bool {
  opaque
  every probe: Probe {
    every first in 0..=skip.count - periods {
      if probe.suits(can_fail, skip.after(skip.count))
          and @is_skipping(probe, skip, first, starts) {
        @is_skipping(probe, skip, first + periods, ends)
      }
    }
  }
}

proof fn still_covers(
  graphs: Graphs,
  later: [Bool],
  earlier: [Bool],
  starts: [Pair],
  from: Int,
  ends: [Pair],
  to: Int,
) {
  about has_marks(later, earlier), graphs.cover(earlier, starts, from, ends, to)
  claim if has_marks(later, earlier) and graphs.cover(earlier, starts, from, ends, to) {
    graphs.cover(later, starts, from, ends, to)
  }
}

proof fn still_covers_laps(
  graphs: Graphs,
  later: [Bool],
  earlier: [Bool],
  starts: [Pair],
  ends: [Pair],
  skip: Skip,
  periods: Int,
) {
  about has_marks(later, earlier), graphs.cover_laps(earlier, starts, ends, skip, periods)
  claim if has_marks(later, earlier) and graphs.cover_laps(earlier, starts, ends, skip, periods) {
    graphs.cover_laps(later, starts, ends, skip, periods)
  }
}

proof fn Graphs.on_or_among(self, offset: Int, paths: [Path]) {
  claim every probe: Probe {
    @is_on(probe, offset, paths) == @is_among(probe, offset, ends_of(paths))
  }
}

proof fn Walk.on_paths(self, first: [Path], from: Int, second: [Path], end: Int, to: Int) {
  require @covers(ends_of(first), from, ends_of(second), end), end <= to
  claim every probe: Probe {
    if probe.suits(@can_fail, to) and @graphs.is_on(probe, from, first) {
      @graphs.is_on(probe, end, second)
    }
  }
}

spec fn Probe.part(self, offset: Int, size: Int) -> [u8?] {
  from = offset - @offset
  if 0 <= from <= from + size <= @bytes.size { @bytes[from..from + size] } else { [] }
}

// A probe goes on with its next bytes.
proof fn Graphs.go_on(self, probe: Probe, offset: Int, pair: Pair, size: Int, end: Pair) {
  spec part = probe.part(offset, size)

  require @are_ready(),
    @meets(probe, offset, pair),
    size >= 0,
    offset + size <= probe.offset + probe.bytes.size

  claim part.size == size, not has_failed(@source.after(pair.source, offset, part))
  claim if @stands_in(end, pair, offset, part, probe.marks) { @meets(probe, offset + size, end) }

  done = offset - probe.offset
  (before, after) = (probe.bytes[..done], probe.bytes[done + size..])
  @source.split(probe.start.source, probe.offset, before, part)
  @source.split(probe.start.source, probe.offset, before + part, after)
  @destination.split(probe.start.destination, probe.offset, before, part)
  @destination.failure_lasts(read_padding, offset, part)
  reached = @source.after(pair.source, offset, part)
  if has_failed(reached) { @source.failure_lasts(reached, offset + size, after) }
}

// One byte.

spec fn Walk.has_followed(
  self,
  pair: Pair,
  offset: Int,
  source: NodeId,
  destination: NodeId,
  out: [Candidate],
) -> Bool {
  @graphs.were_followed(@can_fail, pair, offset, source, destination, out)
}

spec fn Graphs.were_followed(
  self,
  can_fail: [Bool],
  pair: Pair,
  offset: Int,
  source: NodeId,
  destination: NodeId,
  out: [Candidate],
) -> Bool {
  opaque

  claim if has_failed(source) { result }

  next = Pair {
    source: @source.settled(source, offset + 1),
    destination: @destination.settled(destination, offset + 1),
  }

  has_failed(source)
    or ((any candidate in out { candidate.path.pair == next })
      and (not has_failed(destination)
        or is_marked(can_fail, @destination.nodes.get(pair.destination)?.integer)))
}

proof fn still_followed(
  graphs: Graphs,
  later: [Bool],
  earlier: [Bool],
  pair: Pair,
  offset: Int,
  source: NodeId,
  destination: NodeId,
  out: [Candidate],
  more: [Candidate],
) {
  about graphs.were_followed(earlier, pair, offset, source, destination, out),
    graphs.were_followed(later, pair, offset, source, destination, more)
  claim if has_marks(later, earlier)
      and out.is_prefix_of(more)
      and graphs.were_followed(earlier, pair, offset, source, destination, out) {
    graphs.were_followed(later, pair, offset, source, destination, more)
  }
}

// Where the source has padding, the undefined byte stands for all the others.
spec fn Walk.has_tried(self, byte: u8?, pair: Pair, offset: Int, out: [Candidate]) -> Bool {
  source = @graphs.source.target(pair.source, byte)
  @has_followed(pair, offset, source, @graphs.destination.target(pair.destination, byte), out)
    or @has_followed(pair, offset, source, read_padding, out)
}

proof fn Walk.take_step(self, pair: Pair, offset: Int, to: Int, out: [Candidate]) {
  require @graphs.are_ready(), offset < to, every byte: u8? { @has_tried(byte, pair, offset, out) }
  claim every probe: Probe {
    if probe.suits(@can_fail, to) and @graphs.meets(probe, offset, pair) {
      @graphs.is_candidate(probe, offset + 1, out)
    }
  } by {
    part = probe.part(offset, 1)
    source = @graphs.source.target(pair.source, part[0])
    destination = @graphs.destination.target(pair.destination, part[0])
    followed = if @has_followed(pair, offset, source, destination, out) {
      destination
    } else {
      read_padding
    }

    next = Pair {
      source: @graphs.source.settled(source, offset + 1),
      destination: @graphs.destination.settled(followed, offset + 1),
    }

    @graphs.go_on(probe, offset, pair, 1, next)
  }
}

// Groups and arrivals.

proof fn Graphs.join_group(
  self,
  before: Map<Skip, List<Path>>,
  after: Map<Skip, List<Path>>,
  skip: Skip,
  path: Path,
  offset: Int,
) {
  require after.get(skip) is some(group)
    and identical(group[..], (before.get(skip) else []) + [path])
  require every other, members in before {
    other == skip or identical(after.get(other), some(members))
  }

  claim every probe: Probe {
    if @is_grouped(probe, offset, before) or @meets(probe, offset, path.pair) {
      @is_grouped(probe, offset, after)
    }
  }
}

spec fn was_added(ahead: Arrivals, earlier: Arrivals, key: (Size, NodeId, NodeId)) -> Bool {
  (any entry in ahead.entries() { entry.key == key }) and every kept in earlier.entries() {
    any entry in ahead.entries() { entry.key == kept.key }
  }
}

// Skips.

// A probe's bytes for a later period are a probe of the first.
proof fn Walk.later_lap(
  self,
  probe: Probe,
  start: Pair,
  starts: [Pair],
  ends: [Pair],
  skip: Skip,
  index: Int,
) {
  require @graphs.are_ready(),
    skip.is_possible(),
    0 <= index < skip.count,
    starts.has(start),
    @graphs.can_skip(start, skip)
  require @covers(starts, skip.start, ends, skip.start + skip.period)
  require probe.suits(@can_fail, skip.after(skip.count)),
    @graphs.meets(probe, skip.after(index), start)
  claim @graphs.is_skipping(probe, skip, index + 1, ends)

  bytes = probe.part(skip.after(index), skip.period)
  @graphs.go_on(probe, skip.after(index), start, skip.period, start)
  later_period(@graphs.source, start.source, skip.source, skip, index, bytes)
  later_period(@graphs.destination, start.destination, skip.destination, skip, index, bytes)
  early = Probe { start, offset: skip.start, bytes, marks: probe.marks }
  prove @graphs.meets(early, skip.start, start)

  prove every end in ends {
    if @graphs.meets(early, skip.start + skip.period, end) {
      @graphs.meets(probe, skip.after(index + 1), @graphs.left(end, skip, index + 1))
    }
  } by {
    @graphs.go_on(probe, skip.after(index), start, skip.period, @graphs.left(end, skip, index + 1))
  }
}

proof fn Walk.first_lap(self, starts: [Pair], ends: [Pair], skip: Skip) {
  require @graphs.are_ready(),
    skip.is_possible(),
    every pair in starts { @graphs.can_skip(pair, skip) }
  require @covers(starts, skip.start, ends, skip.start + skip.period)
  claim @covers_laps(starts, ends, skip, 1)

  prove every probe: Probe {
    every first in 0..skip.count {
      if probe.suits(@can_fail, skip.after(skip.count))
          and @graphs.is_skipping(probe, skip, first, starts) {
        @graphs.is_skipping(probe, skip, first + 1, ends)
      }
    }
  } by {
    if starts.first_where(
      pair => @graphs.meets(probe, skip.after(first), @graphs.left(pair, skip, first))
    ) is some(start) {
      @graphs.not_over(start, skip, first)
      @later_lap(probe, start, starts, ends, skip, first)
    }
  }
}

proof fn Walk.all_laps(self, starts: [Pair], ends: [Pair], arrivals: [Pair], skip: Skip) {
  require skip.is_possible(), @covers_laps(starts, ends, skip, skip.count)
  require arrivals.size == ends.size,
    every i, end in ends { arrivals[i] == @graphs.left(end, skip, skip.count) }
  claim @covers(starts, skip.start, arrivals, skip.after(skip.count))
}

proof fn Graphs.cover_more(
  self,
  can_fail: [Bool],
  starts: [Pair],
  ends: [Pair],
  more: [Pair],
  skip: Skip,
  periods: Int,
) {
  require @cover_laps(can_fail, starts, ends, skip, periods), every end in ends { more.has(end) }
  claim @cover_laps(can_fail, starts, more, skip, periods)
}

// Whole values.

// Whether the findings tell of a path that ends at this node.
spec fn Findings.note(self, end: NodeId) -> Bool {
  (end == accepted and @has_valid_value)
    or (end == rejected and @invalid_value is not none)
    or (end == read_padding and @padding_read is not none)
}

proof fn Walk.misses_nothing(
  self,
  paths: [Path],
  findings: Findings,
  bytes: [u8?],
  source: Layout,
  destination: Layout,
) {
  spec starts = @graphs.beginning().pairs

  require @graphs.stand_for(source, destination),
    is_value_of(source, bytes),
    bytes.size == @graphs.source.size(),
    @covers(starts, 0, ends_of(paths), bytes.size)
  require findings.can_fail == @can_fail,
    every path in paths { findings.note(path.pair.destination) }

  claim findings.include(read_value(destination, bytes))

  @graphs.judge(bytes, source, destination)
  probe = Probe { start: starts[0], offset: 0, bytes, marks: @can_fail }
  prove @graphs.meets(probe, 0, starts[0]) by { unfold @graphs.meets(probe, 0, starts[0]) }
  unfold @graphs.cover(@can_fail, starts, 0, ends_of(paths), bytes.size)
  @graphs.on_or_among(bytes.size, paths)
  prove @graphs.is_on(probe, bytes.size, paths)
  if paths.first_where(path => @graphs.meets(probe, bytes.size, path.pair)) is some(found) {
    unfold @graphs.meets(probe, bytes.size, found.pair)
    prove bytes[..bytes.size] == bytes
  }
}
