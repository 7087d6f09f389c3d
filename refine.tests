// Compares what's found by way of simpler layouts with what a walk of the layouts themselves finds.
import random { Rng }
import ./compare { expect_same_outcomes }
import ./integer { Interval }
import ./layout { Case }
import ./reinterpret { between, int32, uint16, uint64, uint8 }
import ./model { Style, number_at, random_integer, random_layout, random_style }
import ./tests/layouts { byte_array }

// Returns a layout of this size, in which the cases of each union share a few payloads.
fn random_repetitive(edit rng: Rng, size: Size, style: Style) -> Layout {
  if size <= 1 or rng.chance(0.15) { return random_layout(edit rng, size, style) }
  if rng.chance(0.5) { return random_union(edit rng, size, style) }

  count = rng.between(1, min(size, 6))
  stride = rng.between(1, if count == 1 { size - 1 } else { size / count })
  var fields: List<(Text, Layout)> = [
    ("items", Layout.array(random_repetitive(edit rng, stride, style), count)),
    ("rest", random_repetitive(edit rng, size - stride * count, style)),
  ]

  rng.shuffle(edit fields)
  Layout.record(fields, :packed)
}

fn random_union(edit rng: Rng, size: Size, style: Style) -> Layout {
  tag = random_integer(edit rng, rng.between(1, min(size - 1, 3)))
  var payloads = List<Layout>(), values = List<i128>(), cases = List<Case>()
  for _ in 0..rng.between(1, 2) {
    payloads.push(random_repetitive(edit rng, size - tag.size, style))
  }

  for _ in 0..rng.between(2, 6) {
    bytes = List<u8?>.filled_by(tag.size, _ => [u8(0), 0, 1, 1, 2, 128, 255][rng.below(7)])
    values.push_unique(number_at(tag, bytes, 0) else panic("each byte is defined"))
  }

  values.sort()
  for i, low in values {
    high = if rng.chance(0.7) { low } else { values.get(i + 1).map(next => next - 1) else low }
    payload = Layout.record([("field{i}", payloads[rng.below(payloads.size)])], :packed)
    cases.push(Case { name: "case{i}", tags: [Interval { low, high }], payload })
  }

  rng.shuffle(edit cases)
  Layout.union(tag, cases, :packed)
}

test "simpler layouts give the same findings, case by case" (seed: u64) {
  var rng = random.new(seed)
  for size in [2, 3, 3, 4, 4, 5, 6, 8, 12] {
    style = Style { padding: [0.0, 0.0, 0.1][rng.below(3)], ranges: [0.2, 0.6][rng.below(2)] }
    source = random_repetitive(edit rng, size, style)
    destination = random_repetitive(edit rng, size, style)
    fast = compare_simplified(source, destination, size)
    slow = compare(source, destination, size)
    expect_same_outcomes(fast, slow, source, destination)

    // Where padding is read, there are no checks to make.
    expect fast.padding_read is not none or fast.can_fail == slow.can_fail
  }
}

test "plain data is simplified to its bytes, however it's written" {
  (word, half) = (Layout.integer(uint64), Layout.integer(int32.big_endian()))
  any_code = Layout.union(uint16, [
    Case { name: "low", tags: [between(0, 9)] },
    Case { name: "high", tags: [between(10, 65_535)] },
  ])

  layout = each(
    Layout.slice(word),
    Layout.array(Layout.record([("a", word), ("b", Layout.array(half, 2))]), 3),
    Layout.record([("code", any_code), ("rest", Layout.slice(Layout.integer(uint16)))]),
  )

  expect layout.may_shrink()
  simple = layout.simplified(48)
  expect simple.layout == byte_array(48)
  expect simple.stand_ins.all(number => number is none)
}

fn case_count(layout: Layout) -> Int {
  if layout.size == 0 { return 0 }
  match layout.shape {
    :integer(_, _) => 0
    :array(element, _) | :slice(element, _) => case_count(element)
    :record(members) => members.sum(member => case_count(member.layout))
    :union(union) => union.cases.sum(case => 1 + case_count(case.payload)) - 1
  }
}

test "a layout is only left as it is if no cases would be merged" (seed: u64) {
  var rng = random.new(seed)
  for size in 2..=12 {
    layout = random_repetitive(edit rng, size, random_style(edit rng))
    expect layout.may_shrink() or case_count(layout.simplified(size).layout) == case_count(layout)
  }
}
