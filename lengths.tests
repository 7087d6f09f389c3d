import random

fn spaced(shortest: Size, step: Size, count: Int) -> Lengths {
  Lengths { shortest, longest: shortest + (count - 1) * step, step }
}

fn endless(shortest: Size, step: Size) -> Lengths {
  spaced(shortest, step, (max_size - shortest) / step + 1)
}

pub fn listed(lengths: Lengths) -> List<Int> {
  var all = List<Int>()
  for length in lengths.shortest..=lengths.longest by lengths.step { all.push(length) }
  all
}

test "lengths act like a list of them" (seed: u64) {
  var rng = random.new(seed)
  for _ in 0..50 {
    a = spaced(rng.below(12), rng.between(1, 9), rng.between(1, 14))
    b = spaced(rng.below(12), rng.between(1, 9), rng.between(1, 14))
    (ours, theirs) = (listed(a), listed(b))
    shared = a.shared_with(b).map(lengths => listed(lengths)) else []
    expect shared == ours.filter(length => theirs.has(length))
    expect a.shortest_outside(b) == ours.first_where(length => not theirs.has(length))

    least = rng.between(0, a.longest)
    expect a.has(least) == ours.has(least) and not a.has(a.longest + a.step)
    expect a.first_from(least) == ours.first_where(length => length >= least)
  }
}

test "a length that two huge steps both land on is found" (seed: u64) {
  var rng = random.new(seed)
  for _ in 0..50 {
    length = rng.between(0, max_size)
    (a, b) = (rng.between(1, 1 << rng.below(57)), rng.between(1, 1 << rng.below(57)))
    (ours, theirs) = (endless(length % a, a), endless(length % b, b))
    shared = ours.shared_with(theirs) else panic("both have the length")
    expect shared.has(length)
    expect [shared.shortest, shared.longest].all(end => ours.has(end) and theirs.has(end))
  }
}

test "steps that would only meet past the largest size don't" {
  (a, b) = (max_size - 1, max_size - 2)
  expect endless(0, a).shared_with(endless(0, b)) == spaced(0, 1, 1)
  expect endless(1, a).shared_with(endless(0, b)) is none
  expect endless(1, a).shared_with(endless(2, b)) == spaced(max_size, 1, 1)
}

test "lengths can be printed" {
  expect "{spaced(4, 4, 1)}" == "4"
  expect "{spaced(4, 4, 2)}" == "4 or 8"
  expect "{spaced(4, 4, 3)}" == "4, 8 or 12"
  expect "{spaced(4, 4, 10)}" == "one of 4, 8, 12 and so on up to 40"
  expect "{endless(4, 4)}" == "one of 4, 8, 12 and so on"
  expect "{spaced(0, 1, 6)}" == "0..=5"
  expect "{endless(5, 1)}" == "at least 5"
}
