// The lengths that a layout can have, and the ones that two layouts share.

internal const max_size = 1 << 56  // This is the most that a Size holds.

// The lengths from shortest to longest, including both, that are `step` bytes apart.
pub data Lengths { shortest: Size, longest: Size, step: Size = 1 }
  where step >= 1 and shortest <= longest and (longest - shortest) % step == 0

pub fn Lengths.has(self, length: Size) -> Bool {
  claim result == @include(length)

  @shortest <= length <= @longest and (length - @shortest) % @step == 0
}

internal spec fn Lengths.include(self, length: Int) -> Bool {
  @shortest <= length <= @longest and (length - @shortest) % @step == 0
}

// Leaves out the longest if it's only there because a Size can hold no more.
Lengths is Shown {
  fn text(self) -> Text {
    (first, second, third) = (@shortest, @shortest + @step, @shortest + 2 * @step)
    if @longest == first { return "{first}" }
    if @longest == second { return "{first} or {second}" }
    is_endless = @longest + @step > max_size
    if @step == 1 {
      return if is_endless { "at least {first}" } else { "{first}..={@longest}" }
    }

    if @longest == third { return "{first}, {second} or {third}" }
    "one of {first}, {second}, {third} and so on{if is_endless { "" } else { " up to {@longest}" }}"
  }
}

// Returns the lengths that both have, if there are any.
internal fn Lengths.shared_with(self, other: Lengths) -> Lengths? {
  // By the Chinese remainder theorem, the two meet only if the gap between them is a multiple of
  // their steps' greatest common divisor, and then meet again after their least common multiple.
  (divisor, factor, _) = bezout(@step, other.step)
  gap = other.shortest - @shortest
  if gap % divisor != 0 { return none }
  cycle = other.step / divisor
  meeting = @shortest + (factor * (gap / divisor)).floor_mod(cycle) * @step
  (low, high) = (max(@shortest, other.shortest), min(@longest, other.longest))
  lengths_through(meeting, i128(cycle) * @step, low, high)
}

// Returns the lengths from low to high that are a whole number of steps from `origin`.
fn lengths_through(origin: i128, step: i128, low: Size, high: Size) -> Lengths? {
  first = low + (origin - low).floor_mod(step)
  if first > high { return none }
  last = high - (high - first) % step

  // A step that's never taken may be too large for a Size.
  Lengths {
    shortest: Int(first),
    longest: Int(last),
    step: if first < last { Int(step) } else { 1 },
  }
}

// Returns the greatest common divisor of a and b, and an x and a y for which it's a * x + b * y.
fn bezout(a: Size, b: Size) -> (Size, i128, i128) {
  decreases b

  if b == 0 { return (a, 1, 0) }
  (divisor, x, y) = bezout(b, a % b)
  (divisor, y, x - a / b * y)
}

// Returns the shortest of these lengths that the other doesn't have.
internal fn Lengths.shortest_outside(self, other: Lengths) -> Size? {
  if not other.has(@shortest) { return @shortest }
  if @shortest == @longest { return none }
  if not other.has(@shortest + @step) { return @shortest + @step }

  // The other has two in a row, so it has all of them until it ends.
  if @longest <= other.longest { none } else { @first_from(other.longest + 1) }
}

// Returns the shortest of these lengths that's at least this long.
internal fn Lengths.first_from(self, least: Size) -> Size {
  require least <= @longest

  if least <= @shortest { @shortest } else { least + (@shortest - least).floor_mod(@step) }
}
