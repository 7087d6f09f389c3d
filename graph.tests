import random
import ./model { Reading, all_byte_strings, random_integer, random_layout, random_style, read_as }
import ./reinterpret { between, uint64, uint8 }
import ./tests/layouts { byte }

// Returns the node that these bytes lead to.
fn Graph.run(self, bytes: [u8?]) -> NodeId {
  var node = @start
  for offset, byte in bytes {
    target = match @nodes[node].step {
      :padding(next) => next
      :data(first, end) => {
        edge = @edges[first..end].first_where(each => byte is some(value) and value <= each.last)
        edge?.target else read_padding
      }
      :end_of_element(_) | :end => panic("the path is at a node that can't read")
    }

    node = @settle(target, offset + 1)
  }

  node
}

fn end_for(reading: Reading) -> NodeId {
  match reading {
    :valid => accepted
    :invalid(_) => rejected
    :undefined(_) => read_padding
  }
}

// A value that doesn't fit wraps around.
fn stored(integer: Integer, value: i128) -> List<u8?> {
  bits = u64(value.floor_mod(integer.value_count()))
  var bytes: List<u8?> = bits.le_bytes()[..integer.size].map(byte => some(byte))
  if integer.order == :big { bytes.reverse() }
  bytes
}

test "a graph reads every byte string as the model does" (seed: u64) {
  var rng = random.new(seed)
  for size in 0..=4 {
    layout = random_layout(edit rng, size, random_style(edit rng))
    graph = Graph(layout, size)
    for bytes in all_byte_strings(size) {
      expect graph.run(bytes) == end_for(read_as(layout, bytes))
    }
  }
}

test "an integer's graph is right on both sides of any bound" (seed: u64) {
  var rng = random.new(seed)
  for size in 1..=8 {
    integer = random_integer(edit rng, size)
    range = integer.range()
    var bounds = [range.low, range.high, 0, 0, 0, 0]
    for i in 2..6 {
      bounds[i] = range.low + i128(rng.next()) % integer.value_count()
    }

    rng.shuffle(edit bounds)
    bounds[..4].sort()
    allowed = [between(bounds[0], bounds[1]), between(bounds[2], bounds[3])]
    layout = Layout.ranged(integer, allowed)
    graph = Graph(layout, size)
    for bound in bounds {
      for distance in [-65536, -256, -1, 0, 1, 256, 65536] {
        bytes = stored(integer, bound + distance)
        expect graph.run(bytes) == end_for(read_as(layout, bytes))
      }
    }
  }
}

test "a graph's size doesn't depend on how many values or elements there are" {
  wide = Layout.ranged(uint64, [between(0x0123_4567_89ab_cdef, 0xfedc_ba98_7654_3210)])
  entry = Layout.record([("kind", byte()), ("value", wide)])
  entries = Layout.array(entry, 1 << 50)
  expect Graph(entries, entries.size).nodes.size < 50
}

test "an integer with many ranges is right on values spliced from their bounds" (seed: u64) {
  var rng = random.new(seed)
  integer = random_integer(edit rng, rng.between(2, 8))
  var bounds = List<i128>()
  for _ in 0..24 {
    bounds.push(integer.range().low + i128(rng.next()) % integer.value_count())
  }

  bounds.sort()
  layout =
    Layout.ranged(integer, List.filled_by(12, i => between(bounds[2 * i], bounds[2 * i + 1])))
  graph = Graph(layout, layout.size)
  for _ in 0..300 {
    // The high bytes are a bound's, so the answer turns on the low ones, which are near another's.
    split = i128(1) << (8 * rng.below(integer.size))
    (high, low) = (bounds[rng.below(24)], bounds[rng.below(24)] + rng.between(-1, 1))
    bytes = stored(integer, high - high.floor_mod(split) + low.floor_mod(split))
    expect graph.run(bytes) == end_for(read_as(layout, bytes))
  }
}
