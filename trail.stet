// Byte strings that share their parts. Joining two takes constant time and space, so a string of
// 2^50 bytes that repeats itself is only a few dozen joins.

// A number up to 255 is that one byte, and one from first_join up is a join of two earlier trails.
internal type Trail = u32

internal const undefined_byte: Trail = 256
internal const no_bytes: Trail = 257
internal const forgotten: Trail = 258  // This stands for any trail that there was no room for.
const first_join: Trail = 259

type Join { left: Trail, right: Trail, size: Size }

internal type Trails { joins: List<Join>, limit: Size? }

// The bytes of one value. It may be far larger than memory, so ask for the part that you need.
pub type Sample { pub readonly size: Size, trails: Trails, root: Trail }

// Once it holds `limit` joins, any new one is forgotten.
internal fn Trails.new(limit: Size? = none) -> Trails { Trails { joins: [], limit } }

internal fn Trails.join(edit self, left: Trail, right: Trail) -> Trail {
  if left == no_bytes { return right }
  if right == no_bytes { return left }
  if left == forgotten or right == forgotten or @limit == @joins.size { return forgotten }
  @joins.push(Join { left, right, size: @size_of(left) + @size_of(right) })
  first_join + u32(@joins.size - 1)
}

fn Trails.size_of(self, trail: Trail) -> Size {
  if trail >= first_join { @joins[trail - first_join].size } else { Int(trail != no_bytes) }
}

// Copies one trail out, without the joins that only other trails use.
internal fn Trails.sample(self, root: Trail) -> Sample {
  require root != forgotten

  var is_used = List.filled(first_join + @joins.size, false)
  is_used[root] = true
  for i, join in reverse @joins {
    if is_used[first_join + i] { (is_used[join.left], is_used[join.right]) = (true, true) }
  }

  var trails = Trails(), renamed = List.filled_by(first_join, trail => Trail(trail))
  for i, join in @joins {
    renamed.push(
      if is_used[first_join + i] {
        trails.join(renamed[join.left], renamed[join.right])
      } else {
        no_bytes
      }
    )
  }

  Sample { size: @size_of(root), trails, root: renamed[root] }
}

// Returns every byte. One that's none is padding, which may never have been written.
pub fn Sample.bytes(self) -> List<u8?> { @slice(0, @size) }

// Returns the bytes at the offsets from..to.
pub fn Sample.slice(self, from: Size, to: Size) -> List<u8?> {
  require from <= to <= @size

  var out = List<u8?>(), pending: List<Trail> = [@root], offset = 0
  while offset < to and pending.pop() is some(trail) {
    size = @trails.size_of(trail)
    if offset + size <= from {
      offset += size
    } else if trail >= first_join {
      join = @trails.joins[trail - first_join]
      pending.extend([join.right, join.left])
    } else {
      out.push(u8.of(trail))
      offset += 1
    }
  }

  out
}
