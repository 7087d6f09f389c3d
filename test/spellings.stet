// Checks that an answer comes about as soon, however the same values are written.
import random { Rng }
import reinterpret { Case, Integer, Layout, between, check, exactly, uint16, uint64, uint8 }
import ../tests/layouts { byte, byte_array, flag, union_of }
import ./timing { ask, heading, summary, time }

const id_step = 0x9_e377_9b97_f4a7
const soon = 3s

fn id(ranges: Size) -> Layout {
  allowed = List.filled_by(ranges, i => between(2 * i * id_step, (2 * i + 1) * id_step))
  Layout.ranged(uint64, allowed)
}

fn time_messages() {
  tag = "(tag) (u16le at +2) is 0..=4095"
  message = union_of(List.filled(4096, byte_array(32)), uint16)
  envelope = union_of(List.filled(4096, byte_array(64)), uint16)
  time(
    "a message in an envelope",
    envelope,
    message,
    :checks(tag),
    is_prefix: true,
    skip: 2,
    limit: soon,
  )

  inner = union_of(List.filled_by(4096, i => Layout.record([("field{i}", byte_array(32))])), uint16)
  outer = union_of(List.filled_by(4096, i => Layout.record([("field{i}", byte_array(64))])), uint16)
  time(
    "the same, with a name for each payload",
    outer,
    inner,
    :checks(tag),
    is_prefix: true,
    skip: 2,
    limit: soon,
  )

  short = Layout.slice(union_of(List.filled(256, byte_array(63)), uint8, :packed))
  long = Layout.slice(union_of(List.filled(256, byte_array(99)), uint8, :packed))
  time("slices of unions of two sizes", short, long, :safe, is_prefix: true, limit: soon)
}

fn time_payloads() {
  codes = Layout.ranged(uint16, List.filled_by(1000, i => exactly(61 * i)))
  coded = Layout.record([("kind", Layout.integer(uint16)), ("code", codes)])
  halves = union_of(List.filled(65_536, Layout.integer(uint16)), uint16)
  time("65,536 payloads as a code", halves, coded, :checks("code (u16le at +2) is 0"), limit: soon)

  entry = Layout.record([("kind", byte()), ("id", id(1000))])
  words = union_of(List.filled(256, Layout.integer(uint64)), uint8)
  time(
    "256 payloads as an id",
    words,
    entry,
    :checks("id (u64le at +8) is 0..={id_step}"),
    limit: soon,
  )
  time("an id as 256 payloads", entry, words, :safe, limit: soon)
}

fn tree(levels: Size, parts: Size) -> Layout {
  var layout = flag()
  for _ in 0..levels {
    layout = Layout.record([("on", flag()), ("parts", Layout.array(layout, parts))])
  }

  layout
}

// The checks of every flag are the ones that just as many bytes need.
fn flag_checks(layout: Layout) -> Text { summary(check(byte_array(layout.size), layout)) }

fn time_trees() {
  word = Layout.integer(uint64)
  (words, many) = (Layout.slice(word), Layout.array(word, 1 << 25))
  (deep, bushy, small) = (tree(9, 8), tree(6, 100), tree(8, 8))
  time(
    "2^25 u64s as a tree of 8 levels",
    many,
    small,
    :checks(flag_checks(small)),
    is_prefix: true,
    limit: soon,
  )
  time(
    "u64s as a tree of 9 levels",
    words,
    deep,
    :checks("the length is at least 153391689; {flag_checks(deep)}"),
    is_prefix: true,
    limit: soon,
  )
  time(
    "u64s as a tree with 100 parts",
    words,
    bushy,
    :checks("the length is at least 1010101010101; {flag_checks(bushy)}"),
    is_prefix: true,
    limit: soon,
  )
}

// Each pair is a source and a destination. A prefix view of `other` has to get the kind of verdict
// that one of `quick` does, about as soon.
fn time_against(title: Str, quick: (Layout, Layout), other: (Layout, Layout), skip: Size) {
  (verdict, taken) = ask(quick.0, quick.1, true, skip)
  time(
    title,
    other.0,
    other.1,
    :heading(heading(verdict)),
    is_prefix: true,
    skip: skip,
    limit: taken * 5 + 1s,
  )
}

// The same values, with a case for each tag and with a case for each kind of payload.
data Spellings { wide: Layout, narrow: Layout }

// Returns a union of 2,048 tags, which are scattered among up to three of these payloads.
fn random_union(edit rng: Rng, payloads: [Layout]) -> Spellings {
  var narrow = List.filled_by(rng.between(1, 3), i => Case {
    name: "kind{i}",
    tags: [],
    payload: payloads[rng.below(payloads.size)],
  })

  var wide = List<Case>()
  for tag in 0..2048 {
    edit kind = narrow[rng.below(narrow.size)]
    kind.tags.push(exactly(tag))
    payload = Layout.record([("field{tag}", kind.payload)])
    wide.push(Case { name: "case{tag}", tags: [exactly(tag)], payload })
  }

  Spellings { wide: Layout.union(uint16, wide), narrow: Layout.union(uint16, narrow) }
}

// The destination is inside the source's payload, or else starts with it.
fn time_random_unions(seed: u64) {
  var rng = random.new(seed)
  nonzero = Layout.ranged(uint64, [between(1, uint64.range().high)])
  is_inside = rng.chance(0.5)
  (outer, inner): (List<Layout>, List<Layout>) = if is_inside {
    (
      [byte_array(64), Layout.record([("a", byte_array(63)), ("b", flag())])],
      [byte_array(32), Layout.array(flag(), 32)],
    )
  } else {
    ([Layout.integer(uint64), nonzero, id(50)], [Layout.integer(uint64), nonzero, id(40)])
  }

  (source, destination) = (random_union(edit rng, outer), random_union(edit rng, inner))
  skip = if is_inside { rng.between(1, 8) * 2 } else { 0 }
  ours = if rng.chance(0.7) { source.wide } else { source.narrow }
  time_against(
    "random unions, with the seed {seed}",
    (source.narrow, destination.narrow),
    (ours, destination.wide),
    skip,
  )
}

// Returns a layout that has no padding, and whose bytes may have any values.
fn random_plain(edit rng: Rng, depth: Int) -> Layout {
  match if depth == 0 { 0 } else { rng.below(4) } {
    0 => {
      integer = Integer { size: rng.between(1, 8), is_signed: rng.chance(0.5) }
      Layout.integer(if rng.chance(0.5) { integer.big_endian() } else { integer })
    }
    // allow(may-not-terminate): the depth counts down to 0.
    1 => Layout.array(random_plain(edit rng, depth - 1), rng.between(1, 300))
    2 => {
      (a, b) = (random_plain(edit rng, depth - 1), random_plain(edit rng, depth - 1))
      Layout.record([("a", a), ("nothing", Layout.padding(0)), ("b", b)], :packed)
    }
    else => {
      payload = random_plain(edit rng, depth - 1)
      union_of(List.filled(256, payload), uint8, :packed)
    }
  }
}

// The plain elements are the source, or else the destination.
fn time_random_buffers(seed: u64) {
  var rng = random.new(seed)
  (element, nested) = (random_plain(edit rng, 2), tree(rng.between(7, 8), rng.between(7, 10)))
  plain = Layout.slice(element)
  spelled_out = Layout.slice(byte_array(element.size).aligned_to(element.alignment))
  (title, skip) = ("random buffers, with the seed {seed}", rng.below(3) * 8)
  time_against(title, (spelled_out, nested), (plain, nested), skip)
  time_against(title, (nested, spelled_out), (nested, plain), skip)
}

fn main() {
  for seed in 0..100 { time_random_buffers(u64(seed)) }
  for seed in 0..30 { time_random_unions(u64(seed)) }
  time_messages()
  time_payloads()
  time_trees()
}
