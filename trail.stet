// Byte strings that share their parts. Joining two takes constant time and space, so a string of
// 2^50 bytes that repeats itself is only a few dozen joins.

// A number up to 255 is that one byte, and one from first_join up is a join of two earlier trails.
internal type Trail = u32

internal const undefined_byte: Trail = 256
internal const no_bytes: Trail = 257
internal const forgotten: Trail = 258  // This stands for any trail that there was no room for.
const first_join: Trail = 259

type Join { left: Trail, right: Trail, size: Size }

internal type Trails { joins: List<Join>, limit: Size? }
  claim every i in 0..@joins.size { is_join_of_earlier(@joins, i) }

// The bytes of one value. It may be far larger than memory, so ask for the part that you need.
pub type Sample { pub readonly size: Size, trails: Trails, root: Trail }
  claim @trails.has(@root) and @root != forgotten and @size == @trails.bytes(@root).size

// The bytes that a sample stands for.
pub spec fn Sample.contents(self) -> [u8?] { @trails.bytes(@root) }

internal spec fn Trails.bytes(self, trail: Trail) -> [u8?] { bytes_in(@joins, trail) }

spec fn bytes_in(joins: [Join], trail: Trail) -> [u8?] {
  opaque

  decreases trail
  claim if trail < undefined_byte { result == [some(u8(trail))] }
  claim if trail == undefined_byte { result == [none] }
  claim if trail == no_bytes { result.size == 0 }

  if trail < undefined_byte { return [some(u8(trail))] }
  if trail == undefined_byte { return [none] }
  Join { left, right, .. } = joins.get(trail - first_join) else return []
  if left < trail and right < trail { bytes_in(joins, left) + bytes_in(joins, right) } else { [] }
}

spec fn is_join_of_earlier(joins: [Join], index: Int) -> Bool {
  joins.get(index) is some(Join { left, right, size })
    and left < first_join + index
    and right < first_join + index
    and first_join + index < 1 << 32
    and left != forgotten
    and right != forgotten
    and left != no_bytes
    and right != no_bytes
    and size == bytes_in(joins, left).size + bytes_in(joins, right).size
}

internal spec fn Trails.has(self, trail: Trail) -> Bool { trail < first_join + @joins.size }

internal spec fn Trails.extends(self, earlier: Trails) -> Bool {
  earlier.joins.is_prefix_of(@joins)
}

// Whether the trail has these bytes, unless it was forgotten.
internal spec fn Trails.spells(self, trail: Trail, bytes: [u8?]) -> Bool {
  @has(trail) and (trail == forgotten or @bytes(trail) == bytes)
}

proof fn bytes_stay(later: [Join], earlier: [Join], trail: Trail) {
  require earlier.is_prefix_of(later), trail < first_join + earlier.size
  decreases trail
  claim bytes_in(later, trail) == bytes_in(earlier, trail)

  unfold bytes_in(later, trail)
  unfold bytes_in(earlier, trail)
  if earlier.get(trail - first_join) is some(join) and join.left < trail and join.right < trail {
    bytes_stay(later, earlier, join.left)
    bytes_stay(later, earlier, join.right)
  }
}

internal proof fn Trails.keeps(self, earlier: Trails, trail: Trail) {
  require @extends(earlier), earlier.has(trail)
  claim @bytes(trail) == earlier.bytes(trail)

  bytes_stay(@joins, earlier.joins, trail)
}

// Once it holds `limit` joins, any new one is forgotten.
internal fn Trails.new(limit: Size? = none) -> Trails { Trails { joins: [], limit } }

internal fn Trails.join(edit self, left: Trail, right: Trail) -> Trail {
  proved require @has(left), @has(right)
  claim @extends(old self), @has(result), @limit == old @limit
  claim result == forgotten
    or (left != forgotten
      and right != forgotten
      and @bytes(result) == (old self).bytes(left) + (old self).bytes(right))
  claim result != forgotten or left == forgotten or right == forgotten or @limit is not none

  if left == no_bytes { return right }
  if right == no_bytes { return left }
  if left == forgotten or right == forgotten or @limit == @joins.size { return forgotten }
  trail = first_join + u32(@joins.size)
  spec before = @joins
  @joins.push(Join { left, right, size: @size_of(left) + @size_of(right) })
  prove every earlier in 0..trail { bytes_in(@joins, earlier) == bytes_in(before, earlier) } by {
    bytes_stay(@joins, before, earlier)
  }

  proof unfold bytes_in(@joins, trail)
  trail
}

fn Trails.size_of(self, trail: Trail) -> Size {
  claim if @has(trail) and trail != forgotten { result == @bytes(trail).size }

  proof unfold bytes_in(@joins, trail)
  if trail >= first_join { @joins[trail - first_join].size } else { Int(trail != no_bytes) }
}

// Copies one trail out, without the joins that only other trails use.
internal fn Trails.sample(self, root: Trail) -> Sample {
  require root != forgotten
  proved require @has(root)
  claim result.contents() == @bytes(root)

  var is_used = List.filled(first_join + @joins.size, false)
  is_used[root] = true
  for i, join in reverse @joins {
    invariant is_used.size == first_join + @joins.size, is_used[root]
    invariant every later in i..@joins.size {
      if is_used[first_join + later] {
        is_used[@joins[later].left] and is_used[@joins[later].right]
      }
    }

    if is_used[first_join + i] { (is_used[join.left], is_used[join.right]) = (true, true) }
  }

  var trails = Trails(), renamed = List.filled_by(first_join, trail => Trail(trail))
  for i, join in @joins {
    invariant renamed.size == first_join + i, trails.limit is none
    invariant every trail, name in renamed {
      trails.has(name)
        and (not is_used[trail]
          or trail == forgotten
          or (name != forgotten and trails.bytes(name) == @bytes(u32(trail))))
    }

    spec before = trails
    proof unfold bytes_in(@joins, u32(first_join + i))
    renamed.push(
      if is_used[first_join + i] {
        trails.join(renamed[join.left], renamed[join.right])
      } else {
        no_bytes
      }
    )
    prove every name in renamed[..first_join + i] { trails.bytes(name) == before.bytes(name) } by {
      trails.keeps(before, name)
    }
  }

  Sample { size: @size_of(root), trails, root: renamed[root] }
}

// Returns every byte. One that's none is padding, which may never have been written.
pub fn Sample.bytes(self) -> List<u8?> {
  claim result == @contents()

  @slice(0, @size)
}

// Returns the bytes at the offsets from..to.
pub fn Sample.slice(self, from: Size, to: Size) -> List<u8?> {
  require from <= to <= @size
  claim result == @contents()[from..to]

  var out = List<u8?>(), pending: List<Trail> = [@root], offset = 0
  while offset < to and pending.pop() is some(trail) {
    invariant 0 <= offset <= @size,
      offset <= to,
      every each in pending {
        @trails.has(each) and each != forgotten and (each != no_bytes or @size == 0)
      }

    invariant @trails.stacked(pending) == @contents()[offset..]
    invariant out == @contents()[from..max(from, offset)]

    proof unfold bytes_in(@trails.joins, trail)
    prove @contents()[offset..] == @trails.bytes(trail) + @trails.stacked(pending)
    size = @trails.size_of(trail)
    if offset + size <= from {
      offset += size
    } else if trail >= first_join {
      join = @trails.joins[trail - first_join]
      spec below = pending
      pending.extend([join.right, join.left])
      prove pending == below + [join.right] + [join.left]
      proof unfold @trails.stacked(pending) 2
    } else {
      prove @trails.bytes(trail) == [u8.of(trail)]
      prove @contents()[offset] == u8.of(trail), offset >= from
      prove @contents()[offset + 1..] == @contents()[offset..][1..]
      out.push(u8.of(trail))
      offset += 1
    }
  }

  out
}

// The bytes of a stack of trails, from its top down.
spec fn Trails.stacked(self, trails: [Trail]) -> [u8?] {
  top = trails.last() else return []
  @bytes(top) + @stacked(trails[..trails.size - 1])
}
