import random
import ./checks { checked_names, value_checks }
import ./layout { Case }
import ./reinterpret { between, uint8 }
import ./model {
  all_byte_strings, random_layout, random_open_layout, random_style, random_value, read_as,
}
import ./tests/layouts { byte, cycles, flag, one_of, rows, stepping }

// Expects each example to be a valid source value that fails where it's said to.
fn expect_true_examples(findings: Findings, source: Layout, destination: Layout, length: Size) {
  if findings.invalid_value is some(failure) {
    bytes = failure.value.bytes()
    expect bytes.size == length and read_as(source, bytes) == :valid
    expect read_as(destination, bytes) is :invalid(at) and at <= failure.offset < at + 8
  }

  if findings.padding_read is some(failure) {
    bytes = failure.value.bytes()
    expect bytes.size == length and read_as(source, bytes) == :valid
    expect read_as(destination, bytes) is :undefined(at) and at <= failure.offset < at + 8
  }
}

// Expects the same kinds of value as another walk found, with true examples. Which integers can
// fail is left to the caller, since the other walk may number them differently.
pub fn expect_same_outcomes(
  findings: Findings,
  other: Findings,
  source: Layout,
  destination: Layout,
) {
  expect findings.has_valid_value == other.has_valid_value
  expect (findings.invalid_value is none) == (other.invalid_value is none)
  expect (findings.padding_read is none) == (other.padding_read is none)
  expect_true_examples(findings, source, destination, source.size)
}

fn leaves_padding_undefined(layout: Layout, bytes: [u8?]) -> Bool {
  for at, byte in bytes {
    var erased = copy bytes
    erased[at] = none
    if byte is not none and read_as(layout, erased) == :valid { return false }
  }

  true
}

test "the walk finds just what trying every value finds" (seed: u64) {
  var rng = random.new(seed)
  for size in 0..=4 {
    source = random_layout(edit rng, size, random_style(edit rng))
    destination = random_layout(edit rng, size, random_style(edit rng))
    var values = all_byte_strings(size).filter(bytes => read_as(source, bytes) == :valid)

    // Where padding is read, what was left in it by luck doesn't count.
    if values.any(bytes => read_as(destination, bytes) is :undefined(_)) {
      values.retain(bytes => leaves_padding_undefined(source, bytes))
    }

    readings = values.map(bytes => read_as(destination, bytes))
    findings = compare(source, destination, source.size)
    expect findings.has_valid_value == readings.has(:valid)
    expect (findings.invalid_value is not none) == readings.any(each => each is :invalid(_))
    expect (findings.padding_read is not none) == readings.any(each => each is :undefined(_))
    expect_true_examples(findings, source, destination, source.size)
  }
}

test "a graph has no failure against itself" (seed: u64, size: u8) {
  var rng = random.new(seed)
  layout = random_layout(edit rng, size, random_style(edit rng))
  findings = compare(layout, layout, size)
  expect findings.has_valid_value
    and findings.invalid_value is none
    and findings.padding_read is none
}

// Returns the same bytes with each array written out as a record, which a walk can't jump over.
fn unrolled(layout: Layout) -> Layout {
  match layout.shape {
    :integer(_, _) | :slice(_, _) => layout
    :array(element, count) =>
      Layout.record(List.filled(count, (Text("[]"), unrolled(element))), :packed)
    :record(members) => {
      var fields = List<(Text, Layout)>(), end = 0
      for member in members {
        fields.push(("", Layout.padding(member.offset - end)))
        fields.push((member.name, unrolled(member.layout)))
        end = member.offset + member.layout.size
      }

      Layout.record(fields + [("", Layout.padding(layout.size - end))], :packed)
    }
    :union(union) => {
      gap = Layout.padding(union.payload_offset - union.tag.size)
      cases = union.cases.map(case => {
        tail = Layout.padding(layout.size - union.payload_offset - case.payload.size)
        Case {
          ..case,
          payload: Layout.record([("", gap), ("", unrolled(case.payload)), ("", tail)], :packed),
        }
      })

      Layout.union(union.tag, cases, :packed)
    }
  }
}

fn names_that_fail(layout: Layout, findings: Findings) -> Set<Text> {
  Set.of(
    checked_names(value_checks(layout, findings.can_fail)).map(name => name.replace(".[]", "[]"))
  )
}

fn expect_same_as_unrolled(source: Layout, destination: Layout) {
  unrolled_destination = unrolled(destination)
  fast = compare(source, destination, source.size)
  slow = compare(unrolled(source), unrolled_destination, source.size)
  expect_same_outcomes(fast, slow, source, destination)
  expect names_that_fail(destination, fast) == names_that_fail(unrolled_destination, slow)
}

test "jumping finds just what walking every byte finds" (seed: u64) {
  var rng = random.new(seed)
  for size in [7, 12, 24, 36, 60, 120] {
    source = random_layout(edit rng, size, random_style(edit rng))
    expect_same_as_unrolled(source, random_layout(edit rng, size, random_style(edit rng)))
  }
}

// Compares a walk that has these limits with one that has the usual ones.
fn expect_same_with_limits(
  source: Layout,
  destination: Layout,
  max_joins: Size?,
  max_lap: Size? = none,
) {
  (limited, _) = compare_and_watch(source, destination, source.size, [], max_joins, max_lap)
  usual = compare(source, destination, source.size)
  expect_same_outcomes(limited, usual, source, destination)
  expect limited.can_fail == usual.can_fail
}

test "a walk that runs out of room finds the same" (seed: u64) {
  var rng = random.new(seed)
  for size in [1, 3, 7, 12, 24, 36, 60, 120] {
    source = random_layout(edit rng, size, random_style(edit rng))
    destination = random_layout(edit rng, size, random_style(edit rng))
    expect_same_with_limits(source, destination, max_joins: rng.below(3 * size))
  }
}

test "leaping finds just what looking for cycles finds" (seed: u64) {
  var rng = random.new(seed)
  for size in [2, 7, 12, 24, 36, 60, 120] {
    source = random_layout(edit rng, size, random_style(edit rng))
    destination = random_layout(edit rng, size, random_style(edit rng))
    max_joins: Size? = if rng.chance(0.5) { rng.below(3 * size) } else { none }
    expect_same_with_limits(source, destination, max_joins, max_lap: rng.below(2))
  }
}

test "what a walk remembers doesn't grow with rows that never line up" {
  mark = Layout.ranged(uint8, [between(1, 255)])
  (source, destination) = (rows(1009, 997, byte(), mark), rows(997, 1009, byte()))
  var walk = Walk(source, destination, source.size, 640)
  paths = walk.cross([walk.start()], 0, source.size)
  expect paths.map(path => path.trail) == [forgotten]
  expect 0 < walk.periods.size <= walk.graphs.node_count() < 50
}

test "a counterexample that's all one byte until it goes wrong needs no room for its rows" {
  source = Layout.record([("rows", rows(1009, 997, byte())), ("last", byte())])
  destination = Layout.record([("rows", rows(997, 1009, byte())), ("last", flag())])
  var walk = Walk(source, destination, source.size, 1)
  paths = walk.cross([walk.start()], 0, source.size)
  expect paths.size == 2 and paths.all(path => path.trail != forgotten)
}

test "of the paths that jump to one offset and pair, only the one that fails first waits" {
  var ahead = Arrivals.new()
  pair = Pair { source: accepted, destination: rejected }
  for bytes_read in [5, 3, 9] {
    add_arrival(edit ahead, 100, Path { origin: 0, pair, trail: no_bytes, bytes_read })
  }

  expect ahead.values().map(path => path.bytes_read) == [3]
}

test "pairs that take several periods to come back are followed exactly" {
  (cycle, base) = (each(2, 3, 7), each(0, 1 << 50))
  (firsts, nexts) = cycles([cycle])
  for count in base..base + 24 {
    for last in 0..cycle {
      (source, destination) = stepping(firsts, nexts, count, one_of([last]))
      expect compare(source, destination, source.size).has_valid_value == (last == count % cycle)
      if base == 0 { expect_same_as_unrolled(source, destination) }
    }
  }
}

test "cycles that hardly ever come back together are followed through a huge array" {
  (firsts, nexts) = cycles([29, 23, 19, 17, 13, 11, 7, 5, 3, 2])
  (count, extra) = (1 << 50, each(0, 1))
  (source, destination) = stepping(firsts, nexts, count + extra, one_of([count % 29]))
  expect compare(source, destination, source.size).has_valid_value == (extra == 0)
}

// Returns the tags that can come `count` steps after each tag.
fn tags_after(nexts: [List<Int>], count: Size) -> List<List<Int>> {
  if count == 0 { return List.filled_by(nexts.size, tag => [tag]) }
  half = tags_after(nexts, count / 2)
  even = half.map(tags => any_after(tags, half))
  if count % 2 == 0 { even } else { even.map(tags => any_after(tags, nexts)) }
}

fn any_after(tags: [Int], nexts: [List<Int>]) -> List<Int> {
  Set.of(tags.flat_map(tag => nexts[tag])).keys()
}

test "any rule from one tag to the next is judged exactly, in work that its length doesn't set" (
  seed: u64,
) {
  var rng = random.new(seed)
  var (firsts, nexts) = cycles(List.filled_by(rng.between(1, 6), _ => rng.between(1, 13)))
  for _ in 0..rng.below(3) { nexts[rng.below(nexts.size)].push(rng.below(nexts.size)) }
  for _ in 0..rng.below(3) { firsts.push(rng.below(nexts.size)) }
  for count in [rng.below(5000), rng.below(1 << 54)] {
    lasts = any_after(firsts, tags_after(nexts, count))
    last = if rng.chance(0.5) { lasts[rng.below(lasts.size)] } else { rng.below(nexts.size) }
    (source, destination) = stepping(firsts, nexts, count, one_of([last]))
    var walk = Walk(source, destination, source.size, none)
    _ = walk.cross([walk.start()], 0, source.size)
    expect walk.periods.size <= 5 * walk.graphs.node_count()

    findings = compare(source, destination, source.size)
    expect findings.has_valid_value == lasts.has(last)
    expect findings.can_fail.last() == (lasts != [last])
    if count < 5000 {
      expect_true_examples(findings, source, destination, source.size)
    }
  }
}

test "open layouts are compared at the length that's asked for" (seed: u64) {
  var rng = random.new(seed)
  for scale in 1..=8 {
    source = random_open_layout(edit rng, scale, random_style(edit rng))
    destination = random_open_layout(edit rng, scale, random_style(edit rng))
    length = source.lengths().first_from(min(rng.below(60), source.lengths().longest))
    if length < destination.size { continue }
    findings = compare(source, destination, length)
    for _ in 0..10 {
      match read_as(destination, random_value(edit rng, source, length)) {
        :valid => expect findings.has_valid_value
        :invalid(_) => expect findings.invalid_value is not none
        :undefined(_) => expect findings.padding_read is not none
      }
    }

    expect_true_examples(findings, source, destination, length)
  }
}
