// The lengths that a layout can have, and the ones that two layouts share.
part proofs/lengths

internal const max_size = 1 << 56  // This is the most that a Size holds.

// The lengths from shortest to longest, including both, that are `step` bytes apart.
pub data Lengths { shortest: Size, longest: Size, step: Size = 1 }
  where step >= 1 and shortest <= longest and (longest - shortest) % step == 0

pub fn Lengths.has(self, length: Size) -> Bool {
  claim result == @include(length)

  @shortest <= length <= @longest and (length - @shortest) % @step == 0
}

internal spec fn Lengths.include(self, length: Int) -> Bool {
  opaque

  claim if result { @shortest <= length <= @longest }
  claim result or (length != @shortest and length != @longest)

  @shortest <= length <= @longest and (length - @shortest) % @step == 0
}

// Leaves out the longest if it's only there because a Size can hold no more.
Lengths is Shown {
  fn text(self) -> Text {
    (first, second, third) = (@shortest, @shortest + @step, @shortest + 2 * @step)
    if @longest == first { return "{first}" }
    if @longest == second { return "{first} or {second}" }
    is_endless = @longest + @step > max_size
    if @step == 1 {
      return if is_endless { "at least {first}" } else { "{first}..={@longest}" }
    }

    if @longest == third { return "{first}, {second} or {third}" }
    "one of {first}, {second}, {third} and so on{if is_endless { "" } else { " up to {@longest}" }}"
  }
}

// Returns the lengths that both have, if there are any.
internal fn Lengths.shared_with(self, other: Lengths) -> Lengths? {
  claim every length: Size {
    (result is some(both) and both.include(length)) == (@include(length) and other.include(length))
  }

  // By the Chinese remainder theorem, the two meet only if the gap between them is a multiple of
  // their steps' greatest common divisor, and then meet again after their least common multiple.
  (divisor, factor, _other_factor) = bezout(@step, other.step)
  gap = other.shortest - @shortest
  prove every length: Size {
    if @include(length) and other.include(length) { gap % divisor == 0 }
  }

  if gap % divisor != 0 { return none }
  cycle = other.step / divisor
  steps = (factor * (gap / divisor)).floor_mod(cycle)
  meeting = @shortest + steps * @step
  (low, high) = (max(@shortest, other.shortest), min(@longest, other.longest))
  step = i128(cycle) * @step
  prove every length: Size {
    (@include(length) and other.include(length))
      == (low <= length <= high and (length - meeting) % step == 0)
  } by {
    where_steps_meet(
      @step,
      other.step,
      divisor,
      factor,
      _other_factor,
      gap,
      steps,
      length - @shortest,
    )
  }

  lengths_through(meeting, step, low, high)
}

// Returns the lengths from low to high that are a whole number of steps from `origin`.
fn lengths_through(origin: i128, step: i128, low: Size, high: Size) -> Lengths? {
  require step > 0
  claim every length: Size {
    (result is some(all) and all.include(length))
      == (low <= length <= high and (length - origin) % step == 0)
  }

  first = low + (origin - low).floor_mod(step)
  proof is_multiple(origin - first, step, (origin - low).floor_div(step))
  prove every length: Size {
    ((length - origin) % step == 0) == ((length - first) % step == 0)
  }

  if first > high { return none }

  // A step that's never taken may be too large for a Size.
  if first + step > high { return Lengths { shortest: Int(first), longest: Int(first) } }
  last = first + (high - first) / step * step

  Lengths { shortest: Int(first), longest: Int(last), step: Int(step) }
}

// Returns the greatest common divisor of a and b, and an x and a y for which it's a * x + b * y.
fn bezout(a: Size, b: Size) -> (Size, i128, i128) {
  decreases b
  claim result.0 == a * result.1 + b * result.2
  claim if a > 0 { result.0 > 0 and a % result.0 == 0 and b % result.0 == 0 }

  if b == 0 { return (a, 1, 0) }

  // allow(deep-input): Euclid's algorithm takes under 90 steps for any two Sizes.
  (divisor, x, y) = bezout(b, a % b)
  (divisor, y, x - a / b * y)
}

// Returns the shortest of these lengths that the other doesn't have.
internal fn Lengths.shortest_outside(self, other: Lengths) -> Size? {
  claim if result is some(length) { @include(length) and not other.include(length) }
  claim every length: Size {
    if @include(length) and not other.include(length) { result is some(first) and first <= length }
  }

  if not other.has(@shortest) { return @shortest }
  if @shortest == @longest { return none }
  if not other.has(@shortest + @step) { return @shortest + @step }

  // The other has two in a row, so it has all of them until it ends.
  proof @count_from(@shortest, @longest)
  if @longest <= other.longest { none } else { @first_from(other.longest + 1) }
}

// Returns the shortest of these lengths that's at least this long.
internal fn Lengths.first_from(self, least: Size) -> Size {
  require least <= @longest
  claim @include(result), least <= result
  claim every length: Size {
    if @include(length) and least <= length { result <= length }
  }

  if least <= @shortest { @shortest } else { least + (@shortest - least).floor_mod(@step) }
}
