// Where each bit pattern of an integer leads, and what's left of that once its first byte is known.
import ./graph { NodeId, rejected }
import ./integer { ByteOrder, Integer, Interval, Number, radix }
import ./meaning { joined, signed }

// A band lasts until the next one starts, the first starts at 0, and neighbors have different
// targets.
internal data Band { start: u64, target: NodeId }

// Some of an integer's values, and the node that they lead to.
internal data Route { values: Interval, target: NodeId }

internal spec fn look_up(bands: [Band], bits: Int) -> NodeId {
  last = bands.last() else return rejected
  if last.start <= bits { last.target } else { look_up(bands[..bands.size - 1], bits) }
}

// Whether the bands start at 0, and are in order up to `last`.
internal spec fn are_bands(bands: [Band], last: Int) -> Bool {
  bands.size > 0
    and bands[0].start == 0
    and (every band in bands { band.start <= last })
    and every j in 0..bands.size {
      every i in 0..j { bands[i].start < bands[j].start }
    }
}

internal spec fn Route.has(self, value: Int) -> Bool { @values.low <= value <= @values.high }

// Whether the integer can hold the routes' values, and no value has two routes.
internal spec fn are_routes(routes: [Route], integer: Integer) -> Bool {
  (every route in routes {
    integer.range().low <= route.values.low <= route.values.high <= integer.range().high
  }) and every n: Number { routes.count(route => route.has(n.value)) <= 1 }
}

// Whether `target` is where the value's route leads, or `rejected` if it has none.
internal spec fn is_routed(routes: [Route], value: Int, target: NodeId) -> Bool {
  (every route in routes {
    if route.has(value) { route.target == target }
  }) and (target == rejected or any route in routes { route.has(value) })
}

internal fn bands_of(integer: Integer, routes: [Route]) -> List<Band> {
  proved require are_routes(routes, integer)
  claim are_bands(result, radix(integer.size) - 1)
  claim every bits in 0..radix(integer.size) {
    is_routed(routes, signed(integer, bits), look_up(result, bits))
  }

  count = integer.value_count()
  var patterns = bit_patterns(integer, routes)
  spec unsorted = patterns
  patterns.sort_by(pattern => pattern.values.low)
  prove every i in 1..patterns.size { patterns[i - 1].values.high < patterns[i].values.low } by {
    spec n = Number { value: patterns[i].values.low }
    prove unsorted.count(route => route.has(n.value)) <= 1
    counted_twice(patterns, i, n.value)
  }

  var bands: List<Band> = [Band { start: 0, target: rejected }]
  for done, Route { values, target } in patterns {
    spec free = if done == 0 { 0 } else { patterns[done - 1].values.high + 1 }

    invariant are_bands(bands, min(free, count - 1))
    invariant every route in patterns[..done] { route.values.high < free }
    invariant every bits in 0..count { is_routed(patterns[..done], bits, look_up(bands, bits)) }

    push_band(edit bands, u64(values.low), target)
    if values.high + 1 < count { push_band(edit bands, u64(values.high + 1), rejected) }
  }

  bands
}

proof fn counted_twice(routes: [Route], i: Int, value: Int) {
  require 0 < i < routes.size
  claim if routes[i - 1].has(value) and routes[i].has(value) {
    routes.count(route => route.has(value)) >= 2
  }
}

// Returns the routes for the integer's bits. A negative value's are those of a large positive one.
fn bit_patterns(integer: Integer, routes: [Route]) -> List<Route> {
  proved require are_routes(routes, integer)
  claim every pattern in result {
    0 <= pattern.values.low <= pattern.values.high < radix(integer.size)
  }

  claim every n: Number { result.count(route => route.has(n.value)) <= 1 }
  claim every bits in 0..radix(integer.size) {
    stand_for(result, routes, bits, signed(integer, bits))
  }

  count = integer.value_count()
  var patterns = List<Route>()
  for done, Route { values: Interval { low, high }, target } in routes {
    invariant every pattern in patterns { 0 <= pattern.values.low <= pattern.values.high < count }
    invariant every n: Number {
      patterns.count(route => route.has(n.value))
        <= routes[..done].count(route => route.has(signed(integer, n.value)))
    }

    invariant every bits in 0..count {
      stand_for(patterns, routes[..done], bits, signed(integer, bits))
    }

    spec before = patterns
    if low < 0 {
      patterns.push(Route {
        values: Interval { low: low + count, high: min(high, -1) + count },
        target,
      })
    }

    if high >= 0 {
      patterns.push(Route { values: Interval { low: max(low, 0), high }, target })
    }

    prove every bits in 0..count {
      stand_for(patterns, routes[..done + 1], bits, signed(integer, bits))
    } by {
      add_route(before, patterns, routes, done, bits, signed(integer, bits))
    }
  }

  prove every n: Number { patterns.count(route => route.has(n.value)) <= 1 } by {
    spec m = Number { value: signed(integer, n.value) }
    prove routes.count(route => route.has(m.value)) <= 1
  }

  patterns
}

spec fn stand_for(patterns: [Route], routes: [Route], bits: Int, value: Int) -> Bool {
  opaque
  (every route in routes {
    if route.has(value) {
      any pattern in patterns { pattern.has(bits) and pattern.target == route.target }
    }
  })
    and every pattern in patterns {
      if pattern.has(bits) {
        any route in routes { route.has(value) }
      }
    }
}

proof fn add_route(
  before: [Route],
  after: [Route],
  routes: [Route],
  done: Int,
  bits: Int,
  value: Int,
) {
  require 0 <= done < routes.size, stand_for(before, routes[..done], bits, value)
  require before.is_prefix_of(after), after.size <= before.size + 2
  require every i in before.size..after.size { after[i].target == routes[done].target }
  require routes[done].has(value)
    == ((after.size > before.size and after[before.size].has(bits))
      or (after.size > before.size + 1 and after[before.size + 1].has(bits)))
  claim stand_for(after, routes[..done + 1], bits, value)
}

// The first of `size` bytes of a number.
spec fn first_byte(order: ByteOrder, size: Int, bits: Int) -> Int {
  match order {
    :little => bits % 256
    :big => bits / radix(size - 1)
  }
}

// Whether these are the last bytes of groups that no band tells apart.
internal spec fn are_groups(lasts: [u8], bands: [Band], size: Int, order: ByteOrder) -> Bool {
  opaque
  every band in bands {
    byte = first_byte(order, size, band.start)
    band.start == 0
      or ((byte == 0 or any last in lasts { last == byte - 1 })
        and (order == :little or any last in lasts { last == byte }))
  }
}

// Splits the values of the next byte into groups that leave the same bands for the later bytes.
internal fn last_bytes_of_groups(bands: [Band], size: Int, integer: Integer) -> List<u8> {
  proved require 1 <= size <= 8, are_bands(bands, radix(size) - 1)
  claim are_groups(result, bands, size, integer.order)
  claim result.last() == 255
  claim every j in 0..result.size {
    every i in 0..j { result[i] < result[j] }
  }

  var lasts: List<u8> = [255]
  for done, band in bands[1..] {
    invariant lasts.has(255), are_groups(lasts, bands[..done + 1], size, integer.order)

    byte = u8.wrap(if integer.order == :big { band.start >> (8 * size - 8) } else { band.start })
    if byte > 0 { lasts.push(byte - 1) }
    if integer.order == :big { lasts.push(byte) }
  }

  lasts.sort_by_int(byte => byte)
  lasts.dedup()
  lasts
}

internal proof fn a_group_acts_alike(
  lasts: [u8],
  bands: [Band],
  size: Int,
  order: ByteOrder,
  byte: u8,
  last: u8,
  rest: Int,
) {
  require 1 <= size <= 8, 0 <= rest < radix(size - 1), are_groups(lasts, bands, size, order)
  require byte <= last, every other in lasts { other < byte or other >= last }
  claim look_up(bands, joined(order, size, byte, rest))
    == look_up(bands, joined(order, size, last, rest))
}

internal proof fn look_up_alike(bands: [Band], a: Int, b: Int) {
  require every band in bands { (band.start <= a) == (band.start <= b) }
  claim look_up(bands, a) == look_up(bands, b)

  if bands.size > 0 { look_up_alike(bands[..bands.size - 1], a, b) }
}

// Returns the bands for the later bytes of an integer, once the next byte is known.
internal fn bands_after(bands: [Band], byte: u8, size: Int, integer: Integer) -> List<Band> {
  proved require 1 <= size <= 8, are_bands(bands, radix(size) - 1)
  claim are_bands(result, radix(size - 1) - 1)
  claim every bits in 0..radix(size - 1) {
    look_up(result, bits) == look_up(bands, joined(integer.order, size, byte, bits))
  }

  count = i128(1) << (8 * size - 8)
  prove count == radix(size - 1)
  var rest = List<Band>()
  for done, band in bands {
    invariant if done == 0 {
      rest.is_empty()
    } else {
      are_bands(rest, min(count - 1, least_rest(integer.order, size, byte, bands[done - 1].start)))
    }

    invariant every bits in 0..count {
      look_up(rest, bits) == look_up(bands[..done], joined(integer.order, size, byte, bits))
    }

    start: i128 = match integer.order {
      :big => max(i128(band.start) - count * byte, 0)
      :little => (i128(band.start) - byte + 255) >> 8
    }

    if start >= count { return rest }

    push_band(edit rest, u64(start), band.target)
  }

  rest
}

// The least value of the later bytes that brings the whole integer up to `start`.
spec fn least_rest(order: ByteOrder, size: Int, byte: Int, start: Int) -> Int {
  match order {
    :big => max(start - byte * radix(size - 1), 0)
    :little => (start - byte + 255) / 256
  }
}

fn push_band(edit bands: List<Band>, start: u64, target: NodeId) {
  proved require if bands.is_empty() { start == 0 } else { are_bands(bands, start) }
  claim are_bands(bands, start)
  claim every bits in 0..1 << 64 {
    look_up(bands, bits) == if bits >= start { target } else { look_up(old bands, bits) }
  }

  if bands.last()?.start == start { _ = bands.pop() }
  if bands.last()?.target != target { bands.push(Band { start, target }) }
}
