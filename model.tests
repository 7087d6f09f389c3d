// The slow model that the tests compare the graphs with. It reads one whole value at a time,
// and lists every value of a small layout. A byte is none if it was never written.
import random { Rng }
import ./integer { Integer, Interval }
import ./layout { Case, Layout, Packing }

// A fault has the offset of the first integer that's wrong.
pub type Reading = valid | invalid(Int) | undefined(Int)

pub fn number_at(integer: Integer, bytes: [u8?], at: Int) -> i128? {
  var value: i128 = 0, limit: i128 = 1
  for i in 0..integer.size {
    byte = try bytes[if integer.order == :big { at + i } else { at + integer.size - 1 - i }]
    value = value * 256 + byte
    limit *= 256
  }

  if integer.is_signed and value >= limit / 2 { value - limit } else { value }
}

pub fn is_among(value: i128, intervals: [Interval]) -> Bool {
  intervals.any(interval => interval.low <= value <= interval.high)
}

pub fn read_as(layout: Layout, bytes: [u8?], at: Int = 0) -> Reading {
  match layout.shape {
    :integer(integer, allowed) => {
      value = number_at(integer, bytes, at) else return :undefined(at)
      if not is_among(value, allowed) { return :invalid(at) }
    }
    :array(element, count) => for i in 0..count {
      reading = read_as(element, bytes, at + i * element.size)
      if reading != :valid { return reading }
    }
    :slice(element, most) => {
      var count = 0
      while count != most and at + (count + 1) * element.size <= bytes.size {
        reading = read_as(element, bytes, at + count * element.size)
        if reading != :valid { return reading }
        count += 1
      }
    }
    :record(members) => for member in members {
      reading = read_as(member.layout, bytes, at + member.offset)
      if reading != :valid { return reading }
    }
    :union(union) => {
      tag = number_at(union.tag, bytes, at) else return :undefined(at)
      case = union.cases.first_where(each => is_among(tag, each.tags)) else return :invalid(at)
      return read_as(case.payload, bytes, at + union.payload_offset)
    }
  }

  :valid
}

// The bounds in a random layout are made of these bytes alone. So every other byte acts like 64 or
// like 192, and the alphabet stands for all 257 things that a byte can be.
const bound_bytes: [u8; 4] = [0, 1, 128, 255]
const alphabet: [u8?; 7] = [0, 1, 64, 128, 192, 255, none]

pub fn all_byte_strings(size: Size) -> List<List<u8?>> {
  var strings: List<List<u8?>> = [[]]
  for _ in 0..size {
    strings = strings.flat_map(start => alphabet.map(byte => start + [byte]))
  }

  strings
}

// How often a random layout has padding where it could have data, and a range where it could have
// any value.
pub data Style { padding: F64, ranges: F64 }

pub fn random_style(edit rng: Rng) -> Style {
  Style { padding: [0.0, 0.0, 0.1, 0.4][rng.below(4)], ranges: [0.1, 0.5, 0.9][rng.below(3)] }
}

// Returns a layout of exactly this size.
pub fn random_layout(edit rng: Rng, size: Size, style: Style) -> Layout {
  if size == 0 { return random_empty_layout(edit rng, style) }
  if size <= 4 and rng.chance(style.padding) { return Layout.padding(size) }
  if rng.chance(0.1) {
    // Raising a shorter part's alignment adds padding.
    used = if rng.chance(style.padding) { rng.between(1, size) } else { size }
    realigned = random_layout(edit rng, used, style).aligned_to(1 << rng.below(5))
    if realigned.size == size { return realigned }
  }

  if size == 1 or (size <= 8 and rng.chance(0.25)) {
    integer = random_integer(edit rng, size)
    if not rng.chance(style.ranges) { return Layout.integer(integer) }
    return Layout.ranged(integer, random_intervals(edit rng, integer))
  }

  part = random_compound(edit rng, size, style)
  if part.size > size { return random_layout(edit rng, size, style) }
  if part.size == size { return part }
  var fields: List<(Text, Layout)> = [
    ("part", part),
    ("rest", random_layout(edit rng, size - part.size, style)),
  ]

  rng.shuffle(edit fields)
  Layout.record(fields, :packed)
}

// Returns a slice whose element has up to `scale` bytes, after up to two headers of less than that.
pub fn random_open_layout(edit rng: Rng, scale: Size, style: Style) -> Layout {
  least = if rng.chance(0.6) { 0 } else { rng.between(1, 2) }
  most: Int? = if rng.chance(0.6) { none } else { least + rng.below(5) }
  var layout = Layout.slice(random_layout(edit rng, rng.between(1, scale), style), least, most)
  for _ in 0..rng.below(3) {
    packing: Packing = if rng.chance(style.padding) { :natural } else { :packed }
    head = random_layout(edit rng, rng.below(scale), style)
    layout = Layout.record([("head", head), ("tail", layout)], packing)
    if rng.chance(0.2) { layout = layout.aligned_to(1 << rng.below(4)) }
  }

  layout
}

// An array of no elements has no bytes, but its element has an alignment and numbered integers.
fn random_empty_layout(edit rng: Rng, style: Style) -> Layout {
  match rng.below(4) {
    0 => Layout.padding(0)
    1 => Layout.array(random_empty_layout(edit rng, style), rng.below(4))
    else => Layout.array(random_layout(edit rng, rng.between(1, 4), style), 0)
  }
}

// Returns a layout of roughly this size.
fn random_compound(edit rng: Rng, size: Size, style: Style) -> Layout {
  packing: Packing = if rng.chance(style.padding) { :natural } else { :packed }
  match rng.below(4) {
    0 | 1 => {
      stride = rng.between(1, if rng.chance(0.7) { min(size / 2, 5) } else { size - 1 })
      Layout.array(random_layout(edit rng, stride, style), size / stride)
    }
    2 => {
      first = random_layout(edit rng, rng.below(size), style)
      second = random_layout(edit rng, rng.between(1, size - max(first.size, 1)), style)
      var fields: List<(Text, Layout)> = [("first", first), ("second", second)]
      if rng.chance(0.3) {
        fields.insert(rng.below(3), ("empty", random_empty_layout(edit rng, style)))
      }

      Layout.record(fields, packing)
    }
    else => {
      tag = random_integer(edit rng, rng.between(1, 2))
      var cases = List<Case>()
      for i, tags in random_intervals(edit rng, tag) {
        if not cases.is_empty() and rng.chance(0.4) {
          cases[rng.below(cases.size)].tags.push(tags)
          continue
        }

        room = size - tag.size
        used = if rng.chance(style.padding) { rng.below(room + 1) } else { room }
        payload = random_layout(edit rng, used, style)
        cases.push(Case { name: "case{i}", tags: [tags], payload })
      }

      Layout.union(tag, cases, packing)
    }
  }
}

pub fn random_integer(edit rng: Rng, size: Int) -> Integer {
  Integer { size, is_signed: rng.chance(0.3), order: if rng.chance(0.5) { :big } else { :little } }
}

// Returns intervals that don't overlap.
fn random_intervals(edit rng: Rng, integer: Integer) -> List<Interval> {
  var bounds = List<i128>()
  for _ in 0..rng.between(1, 5) {
    var bytes = List<u8?>()
    for _ in 0..integer.size { bytes.push(bound_bytes[rng.below(4)]) }
    bounds.push_unique(number_at(integer, bytes, 0) else panic("each byte is defined"))
  }

  bounds.sort()
  var intervals = List<Interval>(), at = 0
  while at < bounds.size {
    last = if at + 1 < bounds.size and rng.chance(0.7) { at + 1 } else { at }
    intervals.push(Interval { low: bounds[at], high: bounds[last] })
    at = last + 1
  }

  intervals
}

// Returns a valid value whose padding is undefined. Its integers are mostly at or near a bound.
pub fn random_value(edit rng: Rng, layout: Layout, length: Size? = none) -> List<u8?> {
  var bytes = List<u8?>.filled(length else layout.size, none)
  write_value(edit rng, layout, edit bytes)
  bytes
}

fn write_value(edit rng: Rng, layout: Layout, edit bytes: [u8?]) {
  match layout.shape {
    :integer(integer, allowed) => write_number(edit rng, integer, allowed, edit bytes)
    :array(element, count) => for i in 0..count {
      write_value(edit rng, element, edit bytes[i * element.size..])
    }
    :slice(element, _) => for at in 0..bytes.size by element.size {
      write_value(edit rng, element, edit bytes[at..])
    }
    :record(members) => for member in members {
      write_value(edit rng, member.layout, edit bytes[member.offset..])
    }
    :union(union) => {
      case = union.cases[rng.below(union.cases.size)]
      write_number(edit rng, union.tag, case.tags, edit bytes)
      write_value(edit rng, case.payload, edit bytes[union.payload_offset..])
    }
  }
}

fn write_number(edit rng: Rng, integer: Integer, allowed: [Interval], edit bytes: [u8?]) {
  for i in 0..integer.size { bytes[i] = alphabet[rng.below(6)] }
  if number_at(integer, bytes, 0) is some(drawn) and is_among(drawn, allowed) { return }
  interval = allowed[rng.below(allowed.size)]
  var value = if rng.chance(0.5) { interval.low } else { interval.high }
  for i in 0..integer.size {
    bytes[if integer.order == :big { integer.size - 1 - i } else { i }] = u8(value.floor_mod(256))
    value = value.floor_div(256)
  }
}
