// Checks that an answer comes about as soon, however the same values are written.
import reinterpret {
  Case, Integer, Layout, LayoutError, Packing, Verdict, between, check, check_prefix, exactly,
  uint16, uint64, uint8,
}

const id_step = 0x9_e377_9b97_f4a7

data WrongChecks { title: Text, checks: Text }
data TooSlow { title: Text }

fn bytes(count: Size) -> Layout { Layout.array(Layout.integer(uint8), count) }

// Case i has the tag i.
fn union_of(
  tag: Integer,
  count: Size,
  payload: fn(Int) -> Layout fails LayoutError,
  packing: Packing = :natural,
) -> Layout {
  var cases = List<Case>()
  for i in 0..count {
    cases.push(Case { name: "case{i}", tags: [exactly(i)], payload: payload(i) })
  }

  Layout.union(tag, cases, packing)
}

fn id(ranges: Size) -> Layout {
  allowed = List.filled_by(ranges, i => between(2 * i * id_step, (2 * i + 1) * id_step))
  Layout.ranged(uint64, allowed)
}

// Returns the line of each check, without its indent, and with only its first range.
fn summary(verdict: Verdict) -> Text {
  lines = "{verdict}".lines()
  if verdict is not :safe_after(_) { return lines[0] }
  lines[1..lines.size - 1].map(line => line.trim().cut_text(" or ").0).join("; ")
}

fn expect_soon(title: Str, checks: Str, ask: fn() -> Verdict) {
  start = Clock.monotonic()
  verdict = ask()
  time = Clock.monotonic() - start
  Console.print("{title}: {time}")
  if summary(verdict) != checks { fail WrongChecks { title, checks: summary(verdict) } }
  if time > 3s { fail TooSlow { title } }
}

fn time_messages() {
  tag = "(tag) (u16le at +2) is 0..=4095"
  message = union_of(uint16, 4096, _ => bytes(32))
  envelope = union_of(uint16, 4096, _ => bytes(64))
  expect_soon("a message in an envelope", tag, () => check_prefix(envelope, message, skip: 2))

  inner = union_of(uint16, 4096, i => Layout.record([("field{i}", bytes(32))]))
  outer = union_of(uint16, 4096, i => Layout.record([("field{i}", bytes(64))]))
  expect_soon("the same, with a name for each payload", tag, () => check_prefix(outer, inner, 2))

  short = Layout.slice(union_of(uint8, 256, _ => bytes(63), :packed))
  long = Layout.slice(union_of(uint8, 256, _ => bytes(99), :packed))
  expect_soon("slices of unions of two sizes", "always safe", () => check_prefix(short, long))
}

fn time_payloads() {
  codes = Layout.ranged(uint16, List.filled_by(1000, i => exactly(61 * i)))
  coded = Layout.record([("kind", Layout.integer(uint16)), ("code", codes)])
  halves = union_of(uint16, 65_536, _ => Layout.integer(uint16))
  expect_soon("65,536 payloads as a code", "code (u16le at +2) is 0", () => check(halves, coded))

  entry = Layout.record([("kind", Layout.integer(uint8)), ("id", id(1000))])
  words = union_of(uint8, 256, _ => Layout.integer(uint64))
  expect_soon(
    "256 payloads as an id",
    "id (u64le at +8) is 0..={id_step}",
    () => check(words, entry),
  )
  expect_soon("an id as 256 payloads", "always safe", () => check(entry, words))
}

fn main() {
  time_messages()
  time_payloads()
}
