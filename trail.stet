// Byte strings that share their parts. Joining two takes constant time and space, and joining one
// to itself takes no space, so a string of 2^50 bytes that repeats itself is small.

// A number up to 255 is that one byte, and one from first_join up is a join of two earlier trails.
internal type Piece = u32

internal const undefined_byte: Piece = 256
const empty: Piece = 257
const lost: Piece = 258
const first_join: Piece = 259

// A piece, repeated.
internal data Trail { piece: Piece, times: Size = 1 }

internal const no_bytes: Trail = Trail { piece: empty }

// This stands for any trail that there was no room for.
internal const forgotten: Trail = Trail { piece: lost }

type Join { left: Trail, right: Trail, size: Size }

internal type Trails { joins: List<Join>, limit: Size? }
  claim every i in 0..@joins.size { is_join_of_earlier(@joins, i) }

// The bytes of one value. It may be far larger than memory, so ask for the part that you need.
pub type Sample { pub readonly size: Size, trails: Trails, root: Trail }
  claim @trails.has(@root) and @root != forgotten and @size == @trails.bytes(@root).size

// Once it holds `limit` joins, any new one is forgotten.
internal fn Trails.new(limit: Size? = none) -> Trails { Trails { joins: [], limit } }

internal fn Trails.join(edit self, left: Trail, right: Trail) -> Trail {
  proved require @has(left), @has(right)
  claim @extends(old self), @has(result), @limit == old @limit
  claim result == forgotten
    or (left != forgotten
      and right != forgotten
      and @bytes(result) == (old self).bytes(left) + (old self).bytes(right))
  claim result != forgotten or left == forgotten or right == forgotten or @limit is not none

  if left == no_bytes { return right }
  if right == no_bytes { return left }
  if left == forgotten or right == forgotten { return forgotten }
  if left.piece == right.piece {
    proof repeat_more(bytes_in(@joins, left.piece), left.times, right.times)
    return Trail { piece: left.piece, times: left.times + right.times }
  }

  if @limit == @joins.size { forgotten } else { Trail { piece: @add(left, right) } }
}

fn Trails.add(edit self, left: Trail, right: Trail) -> Piece {
  proved require is_part(left, first_join + @joins.size), is_part(right, first_join + @joins.size)
  claim @extends(old self), @limit == old @limit, first_join <= result < first_join + @joins.size
  claim bytes_in(@joins, result) == (old self).bytes(left) + (old self).bytes(right)
  claim every earlier: Piece {
    if earlier < first_join + old @joins.size {
      bytes_in(@joins, earlier) == bytes_in(old @joins, earlier)
    }
  }

  piece = first_join + u32(@joins.size)
  spec before = @joins
  @joins.push(Join { left, right, size: @size_of(left) + @size_of(right) })
  prove every earlier in 0..piece { bytes_in(@joins, earlier) == bytes_in(before, earlier) }

  piece
}

fn Trails.size_of(self, trail: Trail) -> Size {
  claim if @has(trail) and trail != forgotten { result == @bytes(trail).size }

  Trail { piece, times } = trail
  times * if piece >= first_join { @joins[piece - first_join].size } else { Int(piece != empty) }
}

// Copies one trail out, without the joins that only other trails use.
internal fn Trails.sample(self, root: Trail) -> Sample {
  require root != forgotten
  proved require @has(root)
  claim result.contents() == @bytes(root)

  var is_used = List.filled(first_join + @joins.size, false)
  is_used[root.piece] = true
  for i, Join { left, right, .. } in reverse @joins {
    invariant is_used.size == first_join + @joins.size, is_used[root.piece]
    invariant every later in i..@joins.size {
      if is_used[first_join + later] {
        is_used[@joins[later].left.piece] and is_used[@joins[later].right.piece]
      }
    }

    if is_used[first_join + i] { (is_used[left.piece], is_used[right.piece]) = (true, true) }
  }

  var trails = Trails(), renamed = List.filled_by(first_join, piece => Piece(piece))
  for i, Join { left, right, .. } in @joins {
    invariant renamed.size == first_join + i, trails.limit is none
    invariant every piece, name in renamed {
      not is_used[piece] or @is_renamed(u32(piece), name, trails)
    }

    if not is_used[first_join + i] {
      renamed.push(empty)
      continue
    }

    proof unfold bytes_in(@joins, u32(first_join + i))
    renamed.push(
      trails.add(
        Trail { ..left, piece: renamed[left.piece] },
        Trail { ..right, piece: renamed[right.piece] },
      )
    )
  }

  Sample { size: @size_of(root), trails, root: Trail { ..root, piece: renamed[root.piece] } }
}

// Returns every byte. One that's none is padding, which may never have been written.
pub fn Sample.bytes(self) -> List<u8?> {
  claim result == @contents()

  @slice(0, @size)
}

// Returns the bytes at the offsets from..to.
pub fn Sample.slice(self, from: Size, to: Size) -> List<u8?> {
  require from <= to <= @size
  claim result == @contents()[from..to]

  var out = List<u8?>(), pending: List<Trail> = [@root], offset = 0
  while offset < to and pending.pop() is some(trail) {
    invariant 0 <= offset <= to,
      every each in pending {
        @trails.has(each) and each != forgotten and (each != no_bytes or @size == 0)
      }

    invariant @trails.stacked(pending) == @contents()[offset..]
    invariant out == @contents()[from..max(from, offset)]

    prove @contents()[offset..] == @trails.bytes(trail) + @trails.stacked(pending)
    size = @trails.size_of(trail)
    if offset + size <= from {
      offset += size
    } else if trail.times > 1 or trail.piece >= first_join {
      (left, right) = @trails.split(trail)
      spec below = pending
      pending.extend([right, left])
      prove pending == below + [right] + [left]
      proof unfold @trails.stacked(pending) 2
    } else {
      prove @trails.bytes(trail) == [u8.of(trail.piece)]
      prove @contents()[offset] == u8.of(trail.piece), offset >= from
      prove @contents()[offset + 1..] == @contents()[offset..][1..]
      out.push(u8.of(trail.piece))
      offset += 1
    }
  }

  out
}

// Cuts a trail of several bytes in two.
fn Trails.split(self, trail: Trail) -> (Trail, Trail) {
  proved require @has(trail), trail.times > 1 or trail.piece >= first_join
  claim every part in [result.0, result.1] { is_part(part, first_join + @joins.size) }
  claim @bytes(trail) == @bytes(result.0) + @bytes(result.1)

  Trail { piece, times } = trail
  if times > 1 {
    proof repeat_more(bytes_in(@joins, piece), times / 2, times - times / 2)
    return (Trail { piece, times: times / 2 }, Trail { piece, times: times - times / 2 })
  }

  Join { left, right, .. } = @joins[piece - first_join]
  (left, right)
}

// What follows says which bytes a trail stands for.

pub spec fn Sample.contents(self) -> [u8?] { @trails.bytes(@root) }

internal spec fn Trails.bytes(self, trail: Trail) -> [u8?] {
  repeated(bytes_in(@joins, trail.piece), trail.times)
}

spec fn repeated(bytes: [u8?], times: Int) -> [u8?] {
  opaque

  claim if times >= 0 { result.size == times * bytes.size }
  claim if times == 1 { result == bytes }

  if times <= 0 { [] } else { repeated(bytes, times - 1) + bytes }
}

spec fn bytes_in(joins: [Join], piece: Piece) -> [u8?] {
  opaque

  decreases piece
  claim if piece <= undefined_byte { result == [u8.of(piece)] }
  claim if piece == empty { result.size == 0 }

  if piece <= undefined_byte { return [u8.of(piece)] }
  Join { left, right, .. } = joins.get(piece - first_join) else return []
  if left.piece >= piece or right.piece >= piece { return [] }
  repeated(bytes_in(joins, left.piece), left.times)
    + repeated(bytes_in(joins, right.piece), right.times)
}

// Whether the trail has some bytes, from a piece below `end`.
spec fn is_part(trail: Trail, end: Int) -> Bool {
  trail.times >= 1 and trail.piece < end and trail.piece != empty and trail.piece != lost
}

spec fn is_join_of_earlier(joins: [Join], index: Int) -> Bool {
  joins.get(index) is some(Join { left, right, size })
    and first_join + index < 1 << 32
    and is_part(left, first_join + index)
    and is_part(right, first_join + index)
    and size
      == repeated(bytes_in(joins, left.piece), left.times).size
        + repeated(bytes_in(joins, right.piece), right.times).size
}

internal spec fn Trails.has(self, trail: Trail) -> Bool {
  trail == no_bytes or trail == forgotten or is_part(trail, first_join + @joins.size)
}

internal spec fn Trails.extends(self, earlier: Trails) -> Bool {
  earlier.joins.is_prefix_of(@joins)
}

// Whether the trail has these bytes, unless it was forgotten.
internal spec fn Trails.spells(self, trail: Trail, bytes: [u8?]) -> Bool {
  @has(trail) and (trail == forgotten or @bytes(trail) == bytes)
}

spec fn Trails.is_renamed(self, piece: Piece, name: Piece, other: Trails) -> Bool {
  (if piece < first_join {
    name == piece
  } else {
    first_join <= name < first_join + other.joins.size
  }) and bytes_in(other.joins, name) == bytes_in(@joins, piece)
}

// The bytes of a stack of trails, from its top down.
spec fn Trails.stacked(self, trails: [Trail]) -> [u8?] {
  top = trails.last() else return []
  @bytes(top) + @stacked(trails[..trails.size - 1])
}

proof fn repeat_more(bytes: [u8?], times: Int, more: Int) {
  require times >= 0, more >= 0
  claim repeated(bytes, times + more) == repeated(bytes, times) + repeated(bytes, more)

  if more > 0 { repeat_more(bytes, times, more - 1) }
}

proof fn bytes_stay(later: [Join], earlier: [Join], piece: Piece) {
  require earlier.is_prefix_of(later), piece < first_join + earlier.size
  decreases piece
  claim bytes_in(later, piece) == bytes_in(earlier, piece)

  if earlier.get(piece - first_join) is some(join)
      and join.left.piece < piece
      and join.right.piece < piece {
    bytes_stay(later, earlier, join.left.piece)
    bytes_stay(later, earlier, join.right.piece)
  }
}

internal proof fn Trails.keeps(self, earlier: Trails, trail: Trail) {
  require @extends(earlier), earlier.has(trail)
  claim @bytes(trail) == earlier.bytes(trail)

  bytes_stay(@joins, earlier.joins, trail.piece)
}
