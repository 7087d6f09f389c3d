// Walks two graphs together, to find everything that can happen when a valid source value is read
// as the destination.
//
// The walk keeps the pairs of nodes that some source value can reach at the current offset, with
// one example for each. Values that reach the same pair have the same future, so the work depends
// on the number of pairs and not on the number of values. Where both graphs are in arrays, the
// same edges repeat, and the walk jumps to where one of the arrays ends.
part proofs/no_value_missed, proofs/real_paths

import sorted { SortedMap }
import ./graph { Graph, NodeId, Span, accepted, has_failed, outcome_at, read_padding, rejected }
import ./layout { Layout }
import ./meaning { Outcome, Value, has_length, is_value_of, read_value }
import ./path {
  Pair, Path, are_spelled, chain, empty_paths, ends_of, is_chain, is_spelled, one_to_each_pair,
  pairs_of,
}
import ./jump { Jump, longest_jump }
import ./trail { Piece, Sample, Trail, Trails, forgotten, no_bytes, undefined_byte }

// Arrays that never line up need new trails for each element. So that their memory doesn't grow
// with their length, a walk only keeps so many, for each node of its graphs.
const joins_per_node = 16
const least_nodes = 1 << 16  // Smaller graphs get as much room as this many nodes would.

// A source value that isn't valid as the destination. `offset` is in the first integer that's
// wrong.
internal data Failure { value: Sample, offset: Size }

// What happens to the source's values, with all of their padding taken to be undefined.
internal data Findings {
  has_valid_value: Bool = false,
  invalid_value: Failure? = none,
  padding_read: Failure? = none,

  // For each integer of the destination, whether it's the first wrong one in some value.
  can_fail: List<Bool>,
}

// Whether the findings allow for a source value that the destination reads like this. Once padding
// has been read, they say no more.
internal spec fn Findings.include(self, outcome: Outcome) -> Bool {
  @padding_read is not none or match outcome {
    :valid => @has_valid_value
    :invalid(integer) =>
      @invalid_value is not none and (integer < 0 or @can_fail.get(integer) == true)
    :undefined => false
  }
}

// Whether some source value of this length bears out each finding.
internal spec fn Findings.are_sound(
  self,
  source: Layout,
  destination: Layout,
  length: Int,
) -> Bool {
  (@invalid_value is not some(failure)
      or (failure.value.size == length
        and is_value_of(source, failure.value.contents())
        and read_value(destination, failure.value.contents()) is :invalid(_)))
    and (@padding_read is not some(failure)
      or (failure.value.size == length
        and is_value_of(source, failure.value.contents())
        and read_value(destination, failure.value.contents()) is :undefined))
    and (not @has_valid_value or any value: Value {
      value.bytes.size == length
        and is_value_of(source, value.bytes)
        and read_value(destination, value.bytes) is :valid
    })
}

// Whether the findings are sound, and miss no source value of this length.
internal spec fn Findings.are_sound_and_complete(
  self,
  source: Layout,
  destination: Layout,
  length: Int,
) -> Bool {
  @are_sound(source, destination, length)
    and @can_fail.size == destination.integer_count
    and every value: Value {
      if value.bytes.size == length and is_value_of(source, value.bytes) {
        @include(read_value(destination, value.bytes))
      }
    }
}

// A path whose last byte hasn't been joined to its trail yet, since it may turn out to be a
// duplicate.
data Candidate { path: Path, last: Trail }

// Paths that have jumped ahead, and wait for the others to reach their offset. There's only one
// for each offset and pair, or a new one could be waiting for every element of an array.
type Arrivals = SortedMap<(Size, NodeId, NodeId), Path>

type Periods = Map<(List<Pair>, Size, Size), List<Path>>

// The paths from one pair across some number of a jump's periods.
type Leaps = Map<(Pair, Size), List<Path>>

// For some of the destination's integers, each pair at which a walk read one of its bytes.
internal data Sightings { source: Graph, pairs: Map<Size, Set<Pair>> }

data Graphs { source: Graph, destination: Graph }

type Walk {
  graphs: Graphs,
  trails: Trails,
  can_fail: List<Bool>,
  max_lap: Size,  // The longest cycle of periods that a jump looks for.

  // The periods that have been crossed, by their first pairs, offset and length. Without these,
  // each level of nested arrays would double the work.
  periods: Periods = Map(),

  // The pairs of each integer that's being watched.
  seen: Map<Size, Set<Pair>> = Map(),

  // These are only kept so that find_jump doesn't allocate.
  source_spans: List<Span> = [],
  destination_spans: List<Span> = [],
}

// Judges the source's values of one length.
internal fn compare(source: Layout, destination: Layout, length: Size) -> Findings {
  claim result.are_sound_and_complete(source, destination, length)

  (findings, _) = take compare_and_watch(source, destination, length, watched: [])
  findings
}

// The same, but it also reports where these integers of the destination were read. `max_joins` and
// `max_lap` are for tests, and change only the time and memory that it takes.
internal fn compare_and_watch(
  source: Layout,
  destination: Layout,
  length: Size,
  watched: [Size],
  max_joins: Size? = none,
  max_lap: Size? = none,
) -> (Findings, Sightings) {
  require source.lengths().has(length), destination.size <= length
  claim result.0.are_sound_and_complete(source, destination, length)

  var walk = Walk(source, destination, length, max_joins, max_lap)
  walk.seen = Map.of(watched, number => (number, Set<Pair>()))
  findings = walk.judge(proof_only(source), proof_only(destination), length)
  (findings, Sightings { source: take walk.graphs.source, pairs: take walk.seen })
}

fn Walk.judge(
  edit self,
  source: ProofOnly<Layout>,
  destination: ProofOnly<Layout>,
  length: Size,
) -> Findings {
  proved require @is_ready(),
    @graphs.source.size() == length,
    @graphs.stand_for(source, destination),
    @can_fail.size == destination.integer_count
  claim result.are_sound_and_complete(source, destination, length)

  paths = @cross([@start()], 0, length)
  var findings = Findings { can_fail: @can_fail }
  for path in paths {
    invariant findings.are_sound(source, destination, length)

    proof @graphs.judge_path(path, source, destination)
    match path.pair.destination {
      graph.accepted => findings.has_valid_value = true
      graph.rejected | graph.read_padding => {
        failure = @failure(path, length)
        if path.pair.destination == rejected {
          findings.invalid_value = failure
        } else {
          findings.padding_read = failure
        }
      }
      else => panic("both graphs end at the same offset")
    }
  }

  prove every value: Value {
    if value.bytes.size == length and is_value_of(source, value.bytes) {
      findings.include(read_value(destination, value.bytes))
    }
  } by {
    @misses_nothing(paths, findings, value.bytes, source, destination)
  }

  findings
}

fn Walk.new(
  source: Layout,
  destination: Layout,
  length: Size,
  max_joins: Size?,
  max_lap: Size? = none,
) -> Walk {
  proved require has_length(source, length)
  claim result.is_ready(),
    result.graphs.source.size() == length,
    result.graphs.stand_for(source, destination),
    result.can_fail.size == destination.integer_count

  graphs = Graphs { source: Graph(source, length), destination: Graph(destination, length) }

  limit = max_joins else joins_per_node * max(graphs.node_count(), least_nodes)
  Walk {
    graphs,
    trails: Trails(limit),
    can_fail: List.filled(destination.integer_count, false),
    max_lap: max_lap else graphs.node_count(),
  }
}

fn Graphs.node_count(self) -> Int { @source.nodes.size + @destination.nodes.size }

fn Walk.start(self) -> Pair {
  Pair { source: @graphs.source.start, destination: @graphs.destination.start }
}

// Returns a value that ends where this path through all `size` bytes does.
fn Walk.failure(self, path: Path, size: Size) -> Failure {
  proved require @is_ready(), size == @graphs.source.size(), @graphs.can_start(@graphs.beginning())
  proved require @graphs.follow(path, @graphs.beginning(), path.pair, size),
    is_spelled(path, @trails),
    path.pair.destination <= rejected
  claim result.value.contents().size == size,
    @graphs.end_at(result.value.contents(), path.pair.destination)

  if path.trail != forgotten { return failure_on(path, @trails) }

  // A second walk forgets no trail. But from the end of the integer that's wrong it only follows
  // values that have failed, and those jump over the source's arrays whatever the destination has.
  var walk = Walk { ..self, trails: Trails(), periods: Map() }
  middle = min(path.bytes_read + 7, size)
  first = walk.cross([walk.start()], 0, middle)
    .filter(each => each.pair.destination == path.pair.destination)
  proof @graphs.start_from(first, @graphs.beginning(), middle)
  second = walk.cross(pairs_of(first), middle, size)
  chained = chain(edit walk.trails, first, second)
  [whole] = chained else panic("the first walk found such a value")
  proof @graphs.fail_for_good(chained, first, second, middle, path.pair.destination)
  failure_on(whole, walk.trails)
}

fn failure_on(path: Path, trails: Trails) -> Failure {
  proved require is_spelled(path, trails)
  claim result.value.contents() == path.bytes

  Failure { value: trails.sample(path.trail), offset: path.bytes_read - 1 }
}

// Returns a path to each pair that these pairs lead to, in order of pair.
fn Walk.cross(edit self, starts: [Pair], from: Size, to: Size) -> List<Path> {
  spec start = Start { pairs: starts, offset: from }

  proved require @can_go(start, from, to)
  claim @went_on_from(old self), @has(result, start, to), @covers(starts, from, ends_of(result), to)

  var paths = empty_paths(starts), offset = from, candidates = List<Candidate>()
  var jumping = Map<Jump, List<Path>>(), ahead = Arrivals.new(), jumps = 0
  while offset < to {
    invariant @went_on_from(old self),
      from <= offset <= to,
      candidates.is_empty(),
      jumping.is_empty()
    invariant @has(paths, start, offset), @has_arrivals(ahead, start, offset + 1, to)
    invariant every probe: Probe {
      if probe.suits(@can_fail, to) and @graphs.is_among(probe, from, starts) {
        @graphs.is_on(probe, offset, paths) or @graphs.is_waiting(probe, ahead)
      }
    }

    @step_or_group(paths, offset, to, edit candidates, edit jumping, proof_only(start))
    if not jumping.is_empty() {
      // With more jumps than nodes, this stretch is going through an array one element at a time,
      // so it stops keeping their periods. Dropping older ones instead would slow down nested
      // arrays.
      jumps += 1
      kept: Periods? = if jumps > @graphs.node_count() {
        replace(edit @periods, Map())
      } else {
        none
      }

      // allow(may-not-terminate): a jump crosses one period, which is at most half of this stretch.
      @take_jumps(
        replace(edit jumping, Map()),
        edit ahead,
        proof_only(start),
        proof_only(offset),
        proof_only(to),
      )

      if take kept is some(periods) { @periods = periods }
    }

    offset = @arrive(edit ahead, offset + 1, edit candidates, proof_only(start), proof_only(to))
    @keep_distinct(edit candidates, edit paths, proof_only(start), proof_only(offset))
  }

  paths
}

// Each path either takes one step, or joins the group of those that can take the same jump.
fn Walk.step_or_group(
  edit self,
  paths: [Path],
  offset: Size,
  to: Size,
  edit candidates: List<Candidate>,
  edit jumping: Map<Jump, List<Path>>,
  start: ProofOnly<Start>,
) {
  proved require @can_go(start, offset + 1, to),
    @has(paths, start, offset),
    candidates.is_empty(),
    jumping.is_empty()
  claim @went_on_from(old self),
    @has_candidates(candidates, start, offset + 1),
    @has_groups(jumping, start, offset, to)
  claim every probe: Probe {
    if probe.suits(@can_fail, to) and @graphs.is_on(probe, offset, paths) {
      @graphs.is_placed(probe, offset, candidates, jumping)
    }
  }

  for path in paths {
    invariant @has_candidates(candidates, start, offset + 1),
      @has_groups(jumping, start, offset, to)

    proof @graphs.stay_in_step(path, start, offset)
    if @find_jump(path.pair, offset, to) is some(jump) {
      spec before = jumping
      jumping.get_or_insert(jump, []).push(path)
      proof @graphs.join_group(before, jumping, jump, path, offset)
    } else {
      @watch(path.pair)
      @step(path, offset, edit candidates, start)
      proof @take_step(path.pair, offset, to, candidates)
    }
  }
}

fn Walk.watch(edit self, pair: Pair) {
  claim identical(self, Walk { ..old self, seen: @seen })

  if @seen.is_empty() { return }
  number = @graphs.destination.nodes[pair.destination].integer else return
  if edit @seen.get(number) is some(pairs) { pairs.add(pair) }
}

fn Walk.take_jumps(
  edit self,
  jumping: Map<Jump, List<Path>>,
  edit ahead: Arrivals,
  start: ProofOnly<Start>,
  offset: ProofOnly<Int>,
  to: ProofOnly<Int>,
) {
  proved require @can_go(start, offset, to),
    @has_groups(jumping, start, offset, to),
    @has_arrivals(ahead, start, offset + 1, to)
  claim @went_on_from(old self), @has_arrivals(ahead, start, offset + 1, to)
  claim every probe: Probe {
    if probe.suits(@can_fail, to)
        and (@graphs.is_waiting(probe, old ahead) or @graphs.is_grouped(probe, offset, jumping)) {
      @graphs.is_waiting(probe, ahead)
    }
  }

  for jump, group in jumping {
    invariant @went_on_from(old self), @has_arrivals(ahead, start, offset + 1, to)
    invariant every probe: Probe {
      if @graphs.is_waiting(probe, old ahead) { @graphs.is_waiting(probe, ahead) }
    }

    invariant every probe: Probe {
      every other, members in jumping {
        if not _rest.has(other)
            and probe.suits(@can_fail, to)
            and @graphs.is_on(probe, offset, members) {
          @graphs.is_waiting(probe, ahead)
        }
      }
    }

    prove @is_group(group, jump, start, offset, to)
    arrivals = @take_jump(group, jump, start)
    end = jump.end()
    prove end > offset
    spec before = ahead
    for done, path in arrivals {
      invariant every probe: Probe {
        if @graphs.is_waiting(probe, before) or @graphs.is_on(probe, end, arrivals[..done]) {
          @graphs.is_waiting(probe, ahead)
        }
      }

      add_arrival(edit ahead, end, path)
    }

    proof @on_paths(group, offset, arrivals, end, to)
  }
}

fn add_arrival(edit ahead: Arrivals, offset: Size, path: Path) {
  proved require ahead.is_valid()
  claim ahead.is_valid()
  claim was_added(ahead, old ahead, key_of(offset, path))
  claim every entry in ahead.entries() {
    (entry.key == key_of(offset, path) and identical(entry.value, path))
      or any earlier in (old ahead).entries() { identical(earlier, entry) }
  }

  key = key_of(offset, path)
  if ahead.get(key) is some(other) and other.bytes_read <= path.bytes_read { return }
  _ = ahead.put(key, path)
}

fn key_of(offset: Size, path: Path) -> (Size, NodeId, NodeId) {
  (offset, path.pair.source, path.pair.destination)
}

// Returns the first offset from `next` on that any path is at, and makes candidates of those that
// have been waiting there.
fn Walk.arrive(
  self,
  edit ahead: Arrivals,
  next: Size,
  edit candidates: List<Candidate>,
  start: ProofOnly<Start>,
  to: ProofOnly<Int>,
) -> Size {
  proved require next <= to,
    @has_arrivals(ahead, start, next, to),
    @has_candidates(candidates, start, next)
  claim next <= result <= to,
    @has_arrivals(ahead, start, result + 1, to),
    @has_candidates(candidates, start, result)
  claim every probe: Probe {
    if @graphs.is_candidate(probe, next, old candidates) or @graphs.is_waiting(probe, old ahead) {
      @graphs.is_candidate(probe, result, candidates) or @graphs.is_waiting(probe, ahead)
    }
  }

  offset = if candidates.is_empty() and ahead.first() is some(first) { first.key.0 } else { next }
  while ahead.first()?.key.0 == offset and ahead.pop_first() is some(arrival) {
    invariant @has_arrivals(ahead, start, offset, to), @has_candidates(candidates, start, offset)

    candidates.push(Candidate { path: arrival.value, last: no_bytes })
  }

  offset
}

fn Walk.find_jump(edit self, pair: Pair, offset: Size, to: Size) -> Jump? {
  proved require @graphs.are_ready(),
    @graphs.are_at(pair, offset),
    offset < to <= @graphs.source.size()
  claim identical(self, Walk {
    ..old self,
    source_spans: @source_spans,
    destination_spans: @destination_spans,
  })

  claim if result is some(jump) { is_ahead(jump, offset, to) and @graphs.can_jump(pair, jump) }

  @graphs.source.find_spans(pair.source, offset, edit @source_spans)
  if @source_spans.is_empty() { return none }
  @graphs.destination.find_spans(pair.destination, offset, edit @destination_spans)
  longest_jump(@source_spans, @destination_spans, offset, to)
}

// Extends the paths to the end of the jump. Every period has the same edges, so the first one
// stands in for them all.
fn Walk.take_jump(edit self, paths: [Path], jump: Jump, start: ProofOnly<Start>) -> List<Path> {
  proved require @can_take(jump, ends_of(paths)), @has(paths, start, jump.start)
  claim @went_on_from(old self), @has(result, start, jump.after(jump.count))
  claim @covers(ends_of(paths), jump.start, ends_of(result), jump.after(jump.count))

  // Periods are crossed until the same pairs come back. A lap is twice as long each time that they
  // don't (this is Brent's method). Pairs that go round cycles of different lengths may hardly ever
  // come back together, so once laps are too long, the rest is crossed in one leap.
  var done = copy paths, left = jump.count, longest_lap = 1
  while left > 0 {
    invariant @went_on_from(old self),
      0 <= left <= jump.count,
      longest_lap >= 1,
      are_spelled(done, @trails)

    // The paths so far are real, and between them they stand for every value.
    invariant @graphs.have_jumped(done, jump, start, jump.count - left)
    invariant @covers_laps(ends_of(paths), ends_of(done), jump, jump.count - left)

    starts = pairs_of(done)
    (lap, periods, is_cycle) = if longest_lap <= @max_lap {
      @find_lap(starts, jump, min(longest_lap, left))
    } else {
      var known = Leaps()
      (@leap(starts, jump, left, edit known), left, false)
    }

    laps = if is_cycle { left / periods } else { 1 }
    rest = @repeat(lap, laps, proof_only(jump), proof_only(starts), proof_only(periods))
    spec before = done
    done = chain(edit @trails, done, rest)
    proof @graphs.jump_on(done, before, rest, jump, start, jump.count - left, laps * periods)
    left -= laps * periods
    if not is_cycle { longest_lap *= 2 }
  }

  spec ends = ends_of(done)
  arrivals = @leave(done, jump, start)
  proof @all_laps(ends_of(paths), ends, ends_of(arrivals), jump)
  arrivals
}

// Crosses periods until the pairs come back, or `most` of them. Returns the paths, how many periods
// they cross, and whether the pairs came back.
fn Walk.find_lap(edit self, starts: [Pair], jump: Jump, most: Int) -> (List<Path>, Int, Bool) {
  proved require @can_take(jump, starts), most >= 1
  claim @went_on_from(old self), 1 <= result.1 <= most, not result.2 or ends_of(result.0) == starts
  claim @has_lap(result.0, jump, starts, result.1)

  var lap = @cross_period(starts, jump), periods = 1
  loop {
    ends = pairs_of(lap)
    is_cycle = ends == starts
    if is_cycle or periods == most { return (lap, periods, is_cycle) }
    period = @cross_period(ends, jump)
    lap = @chain_laps(
      lap,
      period,
      proof_only(jump),
      proof_only(starts),
      proof_only(periods),
      proof_only(1),
    )
    periods += 1
  }
}

// Chains a lap to itself, by squaring. To go more than once, it has to end at the pairs that it
// starts from.
fn Walk.repeat(
  edit self,
  lap: [Path],
  times: Size,
  jump: ProofOnly<Jump>,
  starts: ProofOnly<[Pair]>,
  periods: ProofOnly<Int>,
) -> List<Path> {
  proved require @can_take(jump, starts), @has_lap(lap, jump, starts, periods), periods >= 1
  proved require times == 1 or (times > 1 and ends_of(lap) == starts), times * periods <= jump.count
  claim @went_on_from(old self),
    @has_lap(result, jump, starts, times * periods),
    ends_of(result) == ends_of(lap)
  decreases times

  if times <= 1 { return copy lap }
  half = @repeat(lap, times / 2, jump, starts, periods)
  spec halfway = times / 2 * periods
  even = @chain_laps(half, half, jump, starts, proof_only(halfway), proof_only(halfway))
  if times % 2 == 0 { return even }
  @chain_laps(even, lap, jump, starts, proof_only(2 * halfway), periods)
}

// Crosses this many periods from each pair by itself. That's slower than finding a short cycle, but
// its work only grows with the number of pairs and the logarithm of the periods.
fn Walk.leap(
  edit self,
  starts: [Pair],
  jump: Jump,
  periods: Size,
  edit known: Leaps,
) -> List<Path> {
  proved require @can_take(jump, starts), periods >= 1, @has_leaps(known, jump)
  claim @went_on_from(old self), @has_lap(result, jump, starts, periods), @has_leaps(known, jump)

  var paths = List<Path>()
  for done, start in starts {
    invariant @covers_laps(starts[..done], ends_of(paths), jump, periods)

    origin = u32(done)
    own = @leap_from(start, jump, periods, edit known)
    spec before = paths
    paths.append(own.map(path => Path { ..path, origin }))
    proof @add_leap(paths, before, own, jump, starts, origin, periods)
  }

  spec ends = ends_of(paths)
  distinct = one_to_each_pair(paths)
  proof @graphs.cover_more(@can_fail, starts, ends, ends_of(distinct), jump, periods)
  distinct
}

// The same from one pair, half of the periods at a time.
fn Walk.leap_from(
  edit self,
  start: Pair,
  jump: Jump,
  periods: Size,
  edit known: Leaps,
) -> List<Path> {
  proved require @can_take(jump, [start]), periods >= 1, @has_leaps(known, jump)
  claim @went_on_from(old self), @has_lap(result, jump, [start], periods), @has_leaps(known, jump)

  if periods == 1 { return @cross_period([start], jump) }
  if known.get((start, periods)) is some(paths) { return paths }
  (early, late) = (periods / 2, periods - periods / 2)
  first = @leap_from(start, jump, early, edit known)
  second = @leap(pairs_of(first), jump, late, edit known)
  paths = @chain_laps(
    first,
    second,
    proof_only(jump),
    proof_only([start]),
    proof_only(early),
    proof_only(late),
  )
  known[(start, periods)] = paths
  paths
}

// The last two arguments are how many periods each lap crosses.
fn Walk.chain_laps(
  edit self,
  first: [Path],
  second: [Path],
  jump: ProofOnly<Jump>,
  starts: ProofOnly<[Pair]>,
  early: ProofOnly<Int>,
  late: ProofOnly<Int>,
) -> List<Path> {
  proved require @is_ready(), jump.is_possible(), early >= 1, late >= 1
  proved require @has_lap(first, jump, starts, early), @has_lap(second, jump, ends_of(first), late)
  claim @went_on_from(old self),
    @has_lap(result, jump, starts, early + late),
    ends_of(result) == ends_of(second)

  paths = chain(edit @trails, first, second)
  proof @graphs.lap_on(paths, first, second, jump, starts, early, late)
  paths
}

fn Walk.cross_period(edit self, starts: [Pair], jump: Jump) -> List<Path> {
  proved require @can_take(jump, starts)
  claim @went_on_from(old self), @has_lap(result, jump, starts, 1)

  key = (copy starts, jump.start, jump.period)
  proof @graphs.start_period(starts, jump)
  if @periods.get(key) is some(known) {
    prove @has_period(key, known)
    proof @graphs.one_lap(known, jump, starts)
    proof @first_lap(starts, ends_of(known), jump)
    return known
  }

  paths = @cross(starts, jump.start, jump.start + jump.period)
  proof @graphs.one_lap(paths, jump, starts)
  proof @first_lap(starts, ends_of(paths), jump)
  @periods[key] = paths
  paths
}

// Moves the paths out of each loop that ends with the jump.
fn Walk.leave(self, take paths: List<Path>, jump: Jump, start: ProofOnly<Start>) -> List<Path> {
  proved require @is_ready(),
    jump.is_possible(),
    are_spelled(paths, @trails),
    @graphs.have_jumped(paths, jump, start, jump.count)
  claim @has(result, start, jump.after(jump.count))
  claim result.size == paths.size
    and every i, path in result { path.pair == @graphs.left(paths[i].pair, jump, jump.count) }

  end = jump.end()
  for done, edit path in paths {
    invariant every i, each in paths {
      identical(
        each,
        if i < done {
          Path { ..(old paths)[i], pair: @graphs.left((old paths)[i].pair, jump, jump.count) }
        } else {
          (old paths)[i]
        },
      )
    }

    path.pair = Pair {
      source: @graphs.source.leave_if_over(
        path.pair.source,
        jump.source,
        end,
        proof_only(jump.start),
      ),
      destination: @graphs.destination.leave_if_over(
        path.pair.destination,
        jump.destination,
        end,
        proof_only(jump.start),
      ),
    }
  }

  paths
}

// Adds a candidate for each group of bytes that the source permits and both graphs treat alike.
fn Walk.step(
  edit self,
  path: Path,
  offset: Size,
  edit out: List<Candidate>,
  start: ProofOnly<Start>,
) {
  proved require @can_step(path, offset, start), @has_candidates(out, start, offset + 1)
  claim @only_marked(old self), @has_candidates(out, start, offset + 1), (old out).is_prefix_of(out)
  claim every byte: u8? { @has_tried(byte, path.pair, offset, out) }

  Pair { source, destination } = path.pair
  proof @graphs.source.can_step(source, offset)
  proof @graphs.destination.can_step(destination, offset)
  match (@graphs.source.nodes[source].step, @graphs.destination.nodes[destination].step) {
    (:padding(next), :padding(other)) =>
      @follow(path, offset, undefined_byte, next, other, edit out, start)
    (:padding(next), :data(_, _)) =>
      @follow(path, offset, undefined_byte, next, read_padding, edit out, start)
    (:data(first, end), :padding(other)) => {
      var byte: Piece = 0
      for at in first..end {
        invariant (old out).is_prefix_of(out),
          every tried: u8 { tried >= byte or @has_tried(tried, path.pair, offset, out) }
        invariant byte == if at == first { 0 } else { @graphs.source.edges[at - 1].last + 1 }

        edge = @graphs.source.edges[at]
        @follow(path, offset, byte, edge.target, other, edit out, start)
        byte = Piece(edge.last) + 1
      }
    }
    (:data(first, _end), :data(other_first, _other_end)) => {
      var byte: Piece = 0, at = first, other_at = other_first
      proof @graphs.source.edge_takes(source, first, _end, at)
      while byte <= 255 {
        invariant (old out).is_prefix_of(out),
          every tried: u8 { tried >= byte or @has_tried(tried, path.pair, offset, out) }
        invariant byte > 255 or is_edge_for(@graphs.source, first, _end, at, byte)
        invariant byte > 255
          or is_edge_for(@graphs.destination, other_first, _other_end, other_at, byte)

        proof @graphs.source.edge_takes(source, first, _end, at)

        (edge, other) = (@graphs.source.edges[at], @graphs.destination.edges[other_at])
        @follow(path, offset, byte, edge.target, other.target, edit out, start)
        byte = Piece(min(edge.last, other.last)) + 1
        if edge.last < byte { at += 1 }
        if other.last < byte { other_at += 1 }
      }
    }
    else => panic("before the end, a settled node reads a byte")
  }
}

fn Walk.follow(
  edit self,
  path: Path,
  offset: Size,
  byte: Piece,
  source: NodeId,
  destination: NodeId,
  edit out: List<Candidate>,
  start: ProofOnly<Start>,
) {
  proved require @can_step(path, offset, start),
    @has_candidates(out, start, offset + 1),
    byte <= undefined_byte
  proved require source == @graphs.source.target(path.pair.source, u8.of(byte))
  proved require destination == @graphs.destination.target(path.pair.destination, u8.of(byte))
  claim @only_marked(old self), @has_candidates(out, start, offset + 1), (old out).is_prefix_of(out)
  claim @has_followed(path.pair, offset, source, destination, out)

  if has_failed(source) { return }  // No valid source value has this byte.
  if has_failed(destination)
      and @graphs.destination.nodes[path.pair.destination].integer is some(number) {
    @can_fail[number] = true
  }

  proof @graphs.source.can_step(path.pair.source, offset)
  proof @graphs.destination.can_step(path.pair.destination, offset)
  pair = Pair {
    source: @graphs.source.settle(source, offset + 1),
    destination: @graphs.destination.settle(destination, offset + 1),
  }

  bytes_read = path.bytes_read + Int(not has_failed(path.pair.destination))
  candidate = Candidate {
    path: Path { ..path, pair, bytes_read, bytes: proof_only(path.bytes + [u8.of(byte)]) },
    last: Trail { piece: byte },
  }

  proof @one_byte(path, candidate, start, offset)
  out.push(candidate)
}

// Replaces the paths with one candidate for each pair. It prefers one that fails early, which makes
// a counterexample easier to read.
fn Walk.keep_distinct(
  edit self,
  edit candidates: List<Candidate>,
  edit paths: List<Path>,
  start: ProofOnly<Start>,
  offset: ProofOnly<Int>,
) {
  proved require @is_ready(), @has_candidates(candidates, start, offset)
  claim @went_on_from(old self), @has(paths, start, offset), candidates.is_empty()
  claim every candidate in old candidates {
    any path in paths { path.pair == candidate.path.pair }
  }

  candidates.sort_by(
    each => (each.path.pair.source, each.path.pair.destination, each.path.bytes_read)
  )
  paths.clear()
  for done, Candidate { path, last } in candidates {
    invariant @went_on_from(old self), @has(paths, start, offset)
    invariant every candidate in candidates[..done] {
      any kept in paths { kept.pair == candidate.path.pair }
    }

    prove is_almost_spelled(candidates[done], @trails)
    if paths.last()?.pair != path.pair {
      paths.push(Path { ..path, trail: @trails.join(path.trail, last) })
    }
  }

  candidates.clear()
}
