// Layouts that the tests and the scripts share. This isn't a .tests file, which a script couldn't
// import.
import reinterpret { Case, Integer, Layout, Packing, between, exactly, uint16, uint8 }

pub fn byte() -> Layout { Layout.integer(uint8) }

pub fn up_to(high: Int) -> Layout { Layout.ranged(uint8, [between(0, high)]) }

pub fn flag() -> Layout { up_to(1) }

pub fn byte_array(count: Size) -> Layout { Layout.array(byte(), count) }

pub fn byte_slice(least: Int = 0, most: Int? = none) -> Layout { Layout.slice(byte(), least, most) }

// The cases are named c0, c1 and so on, and have the tags 0, 1 and so on.
pub fn union_of(payloads: [Layout], tag: Integer = uint8, packing: Packing = :natural) -> Layout {
  cases = List.filled_by(payloads.size, i => Case {
    name: "c{i}",
    tags: [exactly(i)],
    payload: payloads[i],
  })

  Layout.union(tag, cases, packing)
}

pub fn packet() -> Layout {
  item = Layout.record([("on", flag()), ("value", Layout.integer(uint16))])
  Layout.record([
    ("kind", Layout.ranged(uint8, [between(1, 2)])),
    ("id", Layout.integer(uint16)),
    ("items", Layout.slice(item)),
  ])
}
