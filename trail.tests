fn byte(piece: Piece) -> Trail { Trail { piece } }

test "a sample has the bytes that were joined" (joins: List<(u8, u8)>, cut: (u8, u8)) {
  var trails = Trails()
  var made: List<(Trail, List<u8?>)> = [
    (no_bytes, []),
    (byte(undefined_byte), [none]),
    (byte(0), [0]),
    (byte(255), [255]),
  ]

  for (a, b) in joins.first_items(10) {
    (left, right) = (made[a % made.size], made[b % made.size])
    made.push((trails.join(left.0, right.0), left.1 + right.1))
  }

  for (trail, bytes) in made {
    sample = trails.sample(trail)
    expect sample.bytes() == bytes
    to = cut.1 % (bytes.size + 1)
    from = cut.0 % (to + 1)
    expect sample.slice(from, to) == bytes[from..to]
  }
}

test "a join that there's no room for is forgotten, and so is all that it's part of" {
  var trails = Trails(1)
  kept = trails.join(byte(1), byte(2))
  expect trails.join(kept, byte(3)) == forgotten and trails.join(forgotten, no_bytes) == forgotten
  expect trails.join(no_bytes, kept) == kept and trails.sample(kept).bytes() == [1, 2]
  expect trails.sample(trails.join(kept, kept)).bytes() == [1, 2, 1, 2]  // A repeat needs no room.
  var roomy = Trails()
  expect roomy.join(forgotten, byte(3)) == forgotten and roomy.join(byte(3), forgotten) == forgotten
}

test "a huge sample stays small, and any part of it can be read" {
  var trails = Trails()
  _ = trails.join(byte(8), byte(9))
  var trail = trails.join(byte(7), byte(undefined_byte))
  for _ in 0..50 { trail = trails.join(trail, trail) }
  sample = trails.sample(trail)
  expect sample.size == 1 << 51 and sample.trails.joins.size == 1
  expect sample.slice(sample.size - 3, sample.size) == [none, 7, none]
}
