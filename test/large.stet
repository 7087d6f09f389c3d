// Times large conversions, and fails if one has the wrong kind of verdict.
import random
import reinterpret {
  Case, Interval, Layout, Verdict, between, check, check_prefix, exactly, uint16, uint32, uint64,
  uint8,
}

type Kind = safe | safe_after | unusable

data WrongVerdict { title: Text }
data TooSlow {}

fn kind_of(verdict: Verdict) -> Kind {
  match verdict {
    :safe => :safe
    :safe_after(_) => :safe_after
    :unusable(_) => :unusable
  }
}

fn time(
  title: Str,
  source: Layout,
  destination: Layout,
  expected: Kind,
  is_prefix: Bool = false,
  skip: Size = 0,
) {
  start = Clock.monotonic()
  kind = kind_of(
    if is_prefix {
      check_prefix(source, destination, skip)
    } else {
      check(source, destination, skip)
    }
  )
  Console.print("{title}: {Clock.monotonic() - start}")
  if kind != expected { fail WrongVerdict { title } }
}

fn up_to(high: Int) -> Layout { Layout.ranged(uint8, [between(0, high)]) }

fn bytes(count: Size) -> Layout { Layout.array(up_to(255), count) }

fn from_bytes(title: Str, destination: Layout) {
  time(title, bytes(destination.size), destination, :safe_after)
}

// Each case has a payload of its own, so the graph can't merge them.
fn choice(tag_size: Int, count: Size) -> Layout {
  cases = List.filled_by(count, i => Case {
    name: "case{i}",
    tags: [exactly(i)],
    payload: up_to(i % 256),
  })

  Layout.union(reinterpret.Integer { size: tag_size }, cases, :packed)
}

fn row(width: Size, high: Int) -> Layout {
  Layout.record([("mark", up_to(high)), ("cells", Layout.array(up_to(high), width - 1))])
}

fn rows(width: Size, count: Size, high: Int) -> Layout { Layout.array(row(width, high), count) }

// Each level doubles the work if the walk forgets the periods inside it.
fn nested(depth: Size, width: Size, high: Int) -> Layout {
  others = Layout.record(List.filled_by(width, i => ("field{i}", Layout.array(up_to(high), 4))))
  var layout = up_to(high)
  for _ in 0..depth {
    layout = Layout.record([("items", Layout.array(layout, 2)), ("others", others)])
  }

  layout
}

// The payload of each case is one value, which is given for each tag.
fn mapping(payloads: [Int]) -> Layout {
  Layout.union(uint8, List.filled_by(payloads.size, tag => Case {
    name: "case{tag}",
    tags: [exactly(tag)],
    payload: Layout.ranged(uint8, [exactly(payloads[tag])]),
  }))
}

// The source repeats each byte, and the destination is one byte behind. So its tags go round one
// of these cycles.
fn time_cycles(title: Str, lengths: [Int], count: Size) {
  var firsts = List<Interval>(), nexts = List<Int>()
  for length in lengths {
    first = nexts.size
    firsts.push(exactly(first))
    for i in 1..=length { nexts.push(first + i % length) }
  }

  source = Layout.array(mapping(List.filled_by(nexts.size, tag => tag)), count + 1)
  destination = Layout.record([
    ("first", Layout.ranged(uint8, firsts)),
    ("steps", Layout.array(mapping(nexts), count)),
    ("last", up_to(255)),
  ])

  time(title, source, destination, :safe_after)
}

fn scattered_intervals(count: Size) -> List<Interval> {
  var rng = random.new(1), bounds = List<u64>()
  for _ in 0..2 * count { bounds.push(rng.next()) }
  bounds.sort()
  List.filled_by(count, i => between(bounds[2 * i], bounds[2 * i + 1]))
}

fn time_slices(entry: Layout) {
  (buffer, flags) = (Layout.slice(up_to(255)), Layout.slice(up_to(1)))
  time("a slice of small records", buffer, Layout.slice(entry), :safe_after)

  start = Clock.monotonic()
  late = Layout.record([("flags", Layout.array(up_to(1), 1_000_000)), ("rest", buffer)])
  time("a slice that only goes wrong after a million flags", late, flags, :safe_after)
  time(
    "slices of 1,009 bytes and of 997 flags",
    Layout.slice(bytes(1009)),
    Layout.slice(Layout.array(up_to(1), 997)),
    :safe_after,
  )
  if Clock.monotonic() - start > 1s { fail TooSlow {} }

  choices = Layout.slice(choice(1, 256))
  behind = Layout.record([("first", up_to(255)), ("choices", choices)])
  time(
    "a slice of unions of 256 cases, one byte out of step",
    choices,
    behind,
    :safe_after,
    is_prefix: true,
  )
  time("a slice of unions of 65,536 cases", buffer, Layout.slice(choice(2, 65_536)), :safe_after)

  (wide, narrow) = (Layout.slice(row(100_003, 2)), Layout.slice(row(99_991, 1)))
  time("slices of rows of 100,000 bytes that seldom line up", wide, narrow, :safe_after)
  time("the same, as a prefix", wide, narrow, :safe_after, is_prefix: true)
}

fn time_skips(entry: Layout) {
  (half, buffer) = (1 << 49, Layout.slice(up_to(255)))
  start = Clock.monotonic()
  time(
    "2^49 flags after as many bytes",
    bytes(2 * half),
    Layout.array(up_to(1), half),
    :safe_after,
    skip: half,
  )
  time("a small record after the largest skip", buffer, entry, :safe_after, skip: entry.max_skip())
  if Clock.monotonic() - start > 500ms { fail TooSlow {} }

  choices = Layout.slice(choice(1, 256))
  time(
    "a slice of unions of 256 cases, after a skip that ends inside one",
    choices,
    choices,
    :safe_after,
    is_prefix: true,
    skip: (1 << 55) + 1,
  )
}

fn main() {
  scalar = Layout.ranged(uint32, [between(0, 0xd7ff), between(0xe000, 0x10ffff)])
  entry = Layout.record([("key", scalar), ("kind", choice(1, 3)), ("size", Layout.integer(uint16))])
  from_bytes("a small record", entry)
  from_bytes("an array of 2^53 of them", Layout.array(entry, 1 << 53))
  from_bytes(
    "a record of 100,000 of them",
    Layout.record(List.filled_by(100_000, i => ("field{i}", entry))),
  )
  from_bytes("a union of 65,536 cases", choice(2, 65_536))
  from_bytes("a u64 with 1,000 scattered ranges", Layout.ranged(uint64, scattered_intervals(1000)))

  var deep = up_to(1)
  for _ in 0..2000 { deep = Layout.record([("inner", deep), ("flag", up_to(1))]) }
  from_bytes("records nested 2,000 deep", deep)

  var chain = up_to(1)
  for _ in 0..100_000 {
    last = Case { name: "last", tags: [exactly(0)], payload: up_to(1) }
    chain = Layout.union(uint8, [last, Case { name: "more", tags: [exactly(1)], payload: chain }])
  }

  time("unions nested 100,000 deep", chain, chain.aligned_to(1), :safe)

  time(
    "arrays nested 38 deep, with 200 more at each level",
    nested(38, 200, 2),
    nested(38, 200, 1),
    :safe_after,
  )

  choices = Layout.array(choice(1, 256), 1 << 50)
  time(
    "2^50 unions of 256 cases, one byte out of step",
    Layout.record([("choices", choices), ("last", up_to(255))]),
    Layout.record([("first", up_to(255)), ("choices", choices)]),
    :safe_after,
  )

  primes = [2, 3, 5, 7, 11, 13, 17, 19, 23, 29, 31, 37, 41]
  time_cycles("2^50 unions whose tags go round cycles of 13 lengths", primes, 1 << 50)

  (a, b) = (100_003, 99_991)
  time("100,000 rows that never line up", rows(a, b, 1), rows(b, a, 2), :safe)
  time("the same, with checks", rows(a, b, 2), rows(b, a, 1), :safe_after)

  // Each mark is 1 and each cell may be 0, so the counterexample is too varied for one walk to
  // keep. If the cells allowed any byte, the destination's rows would be one run of bytes.
  (c, d) = (1_000_003, 999_983)
  cells = Layout.array(up_to(254), c - 1)
  marked = Layout.record([("mark", Layout.ranged(uint8, [exactly(1)])), ("cells", cells)])
  time(
    "a million rows that never line up, and then a byte to check",
    Layout.record([("rows", Layout.array(marked, d)), ("last", up_to(2))]),
    Layout.record([("rows", rows(d, c, 254)), ("last", up_to(1))]),
    :safe_after,
  )

  time_slices(entry)
  time_skips(entry)
}
