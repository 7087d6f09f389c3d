// Layouts that the tests and the scripts share. This isn't a .tests file, which a script couldn't
// import.
import reinterpret { Case, Integer, Layout, Packing, between, exactly, uint16, uint8 }

pub fn byte() -> Layout { Layout.integer(uint8) }

pub fn up_to(high: Int) -> Layout { Layout.ranged(uint8, [between(0, high)]) }

pub fn flag() -> Layout { up_to(1) }

pub fn byte_array(count: Size) -> Layout { Layout.array(byte(), count) }

pub fn byte_slice(least: Int = 0, most: Int? = none) -> Layout { Layout.slice(byte(), least, most) }

// The cases are named c0, c1 and so on, and have the tags 0, 1 and so on.
pub fn union_of(payloads: [Layout], tag: Integer = uint8, packing: Packing = :natural) -> Layout {
  cases = List.filled_by(payloads.size, i => Case {
    name: "c{i}",
    tags: [exactly(i)],
    payload: payloads[i],
  })

  Layout.union(tag, cases, packing)
}

pub fn packet() -> Layout {
  item = Layout.record([("on", flag()), ("value", Layout.integer(uint16))])
  Layout.record([
    ("kind", Layout.ranged(uint8, [between(1, 2)])),
    ("id", Layout.integer(uint16)),
    ("items", Layout.slice(item)),
  ])
}

// A mark and then cells, each of which is one byte.
pub fn row(width: Size, take cell: Layout, take mark: Layout? = none) -> Layout {
  Layout.record([("mark", mark else cell), ("cells", Layout.array(cell, width - 1))])
}

pub fn rows(width: Size, count: Size, take cell: Layout, take mark: Layout? = none) -> Layout {
  Layout.array(row(width, cell, mark), count)
}

pub fn one_of(values: [Int]) -> Layout { Layout.ranged(uint8, values.map(value => exactly(value))) }

// Returns a source that repeats each byte, and a destination that's one byte behind. So the
// destination reads a row of tags, which starts with one of `firsts` and where each has to be in
// the last one's `nexts`.
pub fn stepping(
  firsts: [Int],
  nexts: [List<Int>],
  count: Size,
  take last: Layout,
) -> (Layout, Layout) {
  repeat = union_of(List.filled_by(nexts.size, tag => one_of([tag])))
  step = union_of(nexts.map(tags => one_of(tags)))
  destination =
    Layout.record([("first", one_of(firsts)), ("steps", Layout.array(step, count)), ("last", last)])

  (Layout.array(repeat, count + 1), destination)
}

// Returns the first tag of each cycle, and the tag that follows each tag.
pub fn cycles(lengths: [Int]) -> (List<Int>, List<List<Int>>) {
  var firsts = List<Int>(), nexts = List<List<Int>>()
  for length in lengths {
    first = nexts.size
    firsts.push(first)
    for i in 1..=length { nexts.push([first + i % length]) }
  }

  (firsts, nexts)
}
