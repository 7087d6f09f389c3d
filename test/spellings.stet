// Checks that an answer comes about as soon, however the same values are written.
import random { Rng }
import reinterpret {
  Case, Integer, Layout, LayoutError, Packing, Verdict, between, check, check_prefix, exactly,
  uint16, uint64, uint8,
}

const id_step = 0x9_e377_9b97_f4a7

data WrongChecks { title: Text, checks: Text }
data TooSlow { title: Text }

fn bytes(count: Size) -> Layout { Layout.array(Layout.integer(uint8), count) }

// Case i has the tag i.
fn union_of(
  tag: Integer,
  count: Size,
  payload: fn(Int) -> Layout fails LayoutError,
  packing: Packing = :natural,
) -> Layout {
  var cases = List<Case>()
  for i in 0..count {
    cases.push(Case { name: "case{i}", tags: [exactly(i)], payload: payload(i) })
  }

  Layout.union(tag, cases, packing)
}

fn id(ranges: Size) -> Layout {
  allowed = List.filled_by(ranges, i => between(2 * i * id_step, (2 * i + 1) * id_step))
  Layout.ranged(uint64, allowed)
}

// Returns the line of each check, without its indent, and with only its first range.
fn summary(verdict: Verdict) -> Text {
  lines = "{verdict}".lines()
  if verdict is not :safe_after(_) { return lines[0] }
  lines[1..lines.size - 1].map(line => line.trim().cut_text(" or ").0).join("; ")
}

fn expect_soon(title: Str, checks: Str, ask: fn() -> Verdict) {
  start = Clock.monotonic()
  verdict = ask()
  time = Clock.monotonic() - start
  Console.print("{title}: {time}")
  if summary(verdict) != checks { fail WrongChecks { title, checks: summary(verdict) } }
  if time > 3s { fail TooSlow { title } }
}

fn time_messages() {
  tag = "(tag) (u16le at +2) is 0..=4095"
  message = union_of(uint16, 4096, _ => bytes(32))
  envelope = union_of(uint16, 4096, _ => bytes(64))
  expect_soon("a message in an envelope", tag, () => check_prefix(envelope, message, skip: 2))

  inner = union_of(uint16, 4096, i => Layout.record([("field{i}", bytes(32))]))
  outer = union_of(uint16, 4096, i => Layout.record([("field{i}", bytes(64))]))
  expect_soon("the same, with a name for each payload", tag, () => check_prefix(outer, inner, 2))

  short = Layout.slice(union_of(uint8, 256, _ => bytes(63), :packed))
  long = Layout.slice(union_of(uint8, 256, _ => bytes(99), :packed))
  expect_soon("slices of unions of two sizes", "always safe", () => check_prefix(short, long))
}

fn time_payloads() {
  codes = Layout.ranged(uint16, List.filled_by(1000, i => exactly(61 * i)))
  coded = Layout.record([("kind", Layout.integer(uint16)), ("code", codes)])
  halves = union_of(uint16, 65_536, _ => Layout.integer(uint16))
  expect_soon("65,536 payloads as a code", "code (u16le at +2) is 0", () => check(halves, coded))

  entry = Layout.record([("kind", Layout.integer(uint8)), ("id", id(1000))])
  words = union_of(uint8, 256, _ => Layout.integer(uint64))
  expect_soon(
    "256 payloads as an id",
    "id (u64le at +8) is 0..={id_step}",
    () => check(words, entry),
  )
  expect_soon("an id as 256 payloads", "always safe", () => check(entry, words))
}

fn tree(levels: Size, parts: Size) -> Layout {
  flag = Layout.ranged(uint8, [between(0, 1)])
  var layout = flag
  for _ in 0..levels {
    layout = Layout.record([("on", flag), ("parts", Layout.array(layout, parts))])
  }

  layout
}

// The checks of every flag are the ones that just as many bytes need.
fn flag_checks(layout: Layout) -> Text { summary(check(bytes(layout.size), layout)) }

fn time_trees() {
  word = Layout.integer(uint64)
  (words, many) = (Layout.slice(word), Layout.array(word, 1 << 25))
  (deep, bushy, small) = (tree(9, 8), tree(6, 100), tree(8, 8))
  expect_soon(
    "2^25 u64s as a tree of 8 levels",
    flag_checks(small),
    () => check_prefix(many, small),
  )
  expect_soon(
    "u64s as a tree of 9 levels",
    "the length is at least 153391689; {flag_checks(deep)}",
    () => check_prefix(words, deep),
  )
  expect_soon(
    "u64s as a tree with 100 parts",
    "the length is at least 1010101010101; {flag_checks(bushy)}",
    () => check_prefix(words, bushy),
  )
}

fn expect_as_soon(title: Str, quick: fn() -> Verdict, other: fn() -> Verdict) {
  start = Clock.monotonic()
  expected = quick()
  middle = Clock.monotonic()
  verdict = other()
  if Clock.monotonic() - middle > (middle - start) * 5 + 1s { fail TooSlow { title } }
  if "{verdict}".lines()[0] != "{expected}".lines()[0] {
    fail WrongChecks { title, checks: summary(verdict) }
  }
}

// The same values, with a case for each tag and with a case for each kind of payload.
data Spellings { wide: Layout, narrow: Layout }

// Returns a union of 2,048 tags, which are scattered among up to three of these payloads.
fn random_union(edit rng: Rng, payloads: [Layout]) -> Spellings {
  var narrow = List.filled_by(rng.between(1, 3), i => Case {
    name: "kind{i}",
    tags: [],
    payload: payloads[rng.below(payloads.size)],
  })

  var wide = List<Case>()
  for tag in 0..2048 {
    edit kind = narrow[rng.below(narrow.size)]
    kind.tags.push(exactly(tag))
    payload = Layout.record([("field{tag}", kind.payload)])
    wide.push(Case { name: "case{tag}", tags: [exactly(tag)], payload })
  }

  Spellings { wide: Layout.union(uint16, wide), narrow: Layout.union(uint16, narrow) }
}

// The destination is inside the source's payload, or else starts with it.
fn time_random_unions(seed: u64) {
  var rng = random.new(seed)
  flag = Layout.ranged(uint8, [between(0, 1)])
  nonzero = Layout.ranged(uint64, [between(1, uint64.range().high)])
  is_inside = rng.chance(0.5)
  (outer, inner): (List<Layout>, List<Layout>) = if is_inside {
    (
      [bytes(64), Layout.record([("a", bytes(63)), ("b", flag)])],
      [bytes(32), Layout.array(flag, 32)],
    )
  } else {
    ([Layout.integer(uint64), nonzero, id(50)], [Layout.integer(uint64), nonzero, id(40)])
  }

  (source, destination) = (random_union(edit rng, outer), random_union(edit rng, inner))
  skip = if is_inside { rng.between(1, 8) * 2 } else { 0 }
  ours = if rng.chance(0.7) { source.wide } else { source.narrow }
  expect_as_soon(
    "random unions, with the seed {seed}",
    () => check_prefix(source.narrow, destination.narrow, skip),
    () => check_prefix(ours, destination.wide, skip),
  )
}

// Returns a layout that has no padding, and whose bytes may have any values.
fn random_plain(edit rng: Rng, depth: Int) -> Layout {
  match if depth == 0 { 0 } else { rng.below(4) } {
    0 => {
      integer = Integer { size: rng.between(1, 8), is_signed: rng.chance(0.5) }
      Layout.integer(if rng.chance(0.5) { integer.big_endian() } else { integer })
    }
    // allow(may-not-terminate): the depth counts down to 0.
    1 => Layout.array(random_plain(edit rng, depth - 1), rng.between(1, 300))
    2 => {
      (a, b) = (random_plain(edit rng, depth - 1), random_plain(edit rng, depth - 1))
      Layout.record([("a", a), ("nothing", Layout.padding(0)), ("b", b)], :packed)
    }
    else => {
      payload = random_plain(edit rng, depth - 1)
      union_of(uint8, 256, _ => payload, :packed)
    }
  }
}

// The plain elements are the source, or else the destination.
fn time_random_buffers(seed: u64) {
  var rng = random.new(seed)
  (element, nested) = (random_plain(edit rng, 2), tree(rng.between(7, 8), rng.between(7, 10)))
  plain = Layout.slice(element)
  spelled_out = Layout.slice(bytes(element.size).aligned_to(element.alignment))
  (title, skip) = ("random buffers, with the seed {seed}", rng.below(3) * 8)
  expect_as_soon(
    title,
    () => check_prefix(spelled_out, nested, skip),
    () => check_prefix(plain, nested, skip),
  )
  expect_as_soon(
    title,
    () => check_prefix(nested, spelled_out, skip),
    () => check_prefix(nested, plain, skip),
  )
}

fn main() {
  for seed in 0..100 { time_random_buffers(u64(seed)) }
  for seed in 0..30 { time_random_unions(u64(seed)) }
  time_messages()
  time_payloads()
  time_trees()
}
