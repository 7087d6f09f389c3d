// Times large conversions, and fails if one has the wrong kind of verdict.
import random
import reinterpret {
  Case, Integer, Interval, Layout, between, exactly, uint16, uint32, uint64, uint8,
}
import ../tests/layouts {
  byte, byte_array, byte_slice, cycles, flag, one_of, row, rows, stepping, union_of, up_to,
}
import ./timing { time }

fn from_bytes(title: Str, destination: Layout) {
  time(title, byte_array(destination.size), destination, :safe_after)
}

// There are up to 256 payloads, which the cases take in turn. So none of the first 256 cases can be
// merged, and any more are merged with them.
fn wide_union(tag: Integer, count: Size) -> Layout {
  union_of(List.filled_by(count, i => up_to(i % 256)), tag, :packed)
}

// Each level doubles the work if the walk forgets the periods inside it.
fn nested(depth: Size, width: Size, high: Int) -> Layout {
  others = Layout.record(List.filled_by(width, i => ("field{i}", Layout.array(up_to(high), 4))))
  var layout = up_to(high)
  for _ in 0..depth {
    layout = Layout.record([("items", Layout.array(layout, 2)), ("others", others)])
  }

  layout
}

fn scattered_intervals(count: Size) -> List<Interval> {
  var rng = random.new(1), bounds = List<u64>()
  for _ in 0..2 * count { bounds.push(rng.next()) }
  bounds.sort()
  List.filled_by(count, i => between(bounds[2 * i], bounds[2 * i + 1]))
}

fn time_slices(entry: Layout) {
  (buffer, flags) = (byte_slice(), Layout.slice(flag()))
  time("a slice of small records", buffer, Layout.slice(entry), :safe_after)

  late = Layout.record([("flags", Layout.array(flag(), 1_000_000)), ("rest", buffer)])
  time("a slice that only goes wrong after a million flags", late, flags, :safe_after, limit: 500ms)
  time(
    "slices of 1,009 bytes and of 997 flags",
    Layout.slice(byte_array(1009)),
    Layout.slice(Layout.array(flag(), 997)),
    :safe_after,
    limit: 500ms,
  )

  unions = Layout.slice(wide_union(uint8, 256))
  behind = Layout.record([("first", byte()), ("unions", unions)])
  time(
    "a slice of unions of 256 cases, one byte out of step",
    unions,
    behind,
    :safe_after,
    is_prefix: true,
  )
  time(
    "a slice of unions of 65,536 cases",
    buffer,
    Layout.slice(wide_union(uint16, 65_536)),
    :safe_after,
  )

  (wide, narrow) = (Layout.slice(row(100_003, up_to(2))), Layout.slice(row(99_991, flag())))
  time("slices of rows of 100,000 bytes that seldom line up", wide, narrow, :safe_after)
  time("the same, as a prefix", wide, narrow, :safe_after, is_prefix: true)
}

fn time_skips(entry: Layout) {
  (half, buffer) = (1 << 49, byte_slice())
  time(
    "2^49 flags after as many bytes",
    byte_array(2 * half),
    Layout.array(flag(), half),
    :safe_after,
    skip: half,
    limit: 250ms,
  )
  time(
    "a small record after the largest skip",
    buffer,
    entry,
    :safe_after,
    skip: entry.max_skip(),
    limit: 250ms,
  )

  unions = Layout.slice(wide_union(uint8, 256))
  time(
    "a slice of unions of 256 cases, after a skip that ends inside one",
    unions,
    unions,
    :safe_after,
    is_prefix: true,
    skip: (1 << 55) + 1,
  )
}

fn main() {
  scalar = Layout.ranged(uint32, [between(0, 0xd7ff), between(0xe000, 0x10ffff)])
  entry = Layout.record([
    ("key", scalar),
    ("kind", wide_union(uint8, 3)),
    ("size", Layout.integer(uint16)),
  ])
  from_bytes("a small record", entry)
  from_bytes("an array of 2^53 of them", Layout.array(entry, 1 << 53))
  from_bytes(
    "a record of 100,000 of them",
    Layout.record(List.filled_by(100_000, i => ("field{i}", entry))),
  )
  from_bytes("a union of 65,536 cases", wide_union(uint16, 65_536))
  from_bytes("a u64 with 1,000 scattered ranges", Layout.ranged(uint64, scattered_intervals(1000)))

  var deep = flag()
  for _ in 0..2000 { deep = Layout.record([("inner", deep), ("flag", flag())]) }
  from_bytes("records nested 2,000 deep", deep)

  var chain = flag()
  for _ in 0..100_000 {
    last = Case { name: "last", tags: [exactly(0)], payload: flag() }
    chain = Layout.union(uint8, [last, Case { name: "more", tags: [exactly(1)], payload: chain }])
  }

  time("unions nested 100,000 deep", chain, chain.aligned_to(1), :safe)

  time(
    "arrays nested 38 deep, with 200 more at each level",
    nested(38, 200, 2),
    nested(38, 200, 1),
    :safe_after,
  )

  unions = Layout.array(wide_union(uint8, 256), 1 << 50)
  time(
    "2^50 unions of 256 cases, one byte out of step",
    Layout.record([("unions", unions), ("last", byte())]),
    Layout.record([("first", byte()), ("unions", unions)]),
    :safe_after,
  )

  (firsts, nexts) = cycles([2, 3, 5, 7, 11, 13, 17, 19, 23, 29, 31, 37, 41])
  (repeats, steps) = stepping(firsts, nexts, 1 << 50, byte())
  time("2^50 unions whose tags go round cycles of 13 lengths", repeats, steps, :safe_after)

  (a, b) = (100_003, 99_991)
  time("100,000 rows that never line up", rows(a, b, flag()), rows(b, a, up_to(2)), :safe)
  time("the same, with checks", rows(a, b, up_to(2)), rows(b, a, flag()), :safe_after)

  // Each mark is 1 and each cell may be 0, so the counterexample is too varied for one walk to
  // keep. If the cells allowed any byte, the destination's rows would be one run of bytes.
  (c, d) = (1_000_003, 999_983)
  time(
    "a million rows that never line up, and then a byte to check",
    Layout.record([("rows", rows(c, d, up_to(254), mark: one_of([1]))), ("last", up_to(2))]),
    Layout.record([("rows", rows(d, c, up_to(254))), ("last", flag())]),
    :safe_after,
  )

  time_slices(entry)
  time_skips(entry)
}
