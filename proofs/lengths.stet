// The arithmetic of evenly spaced numbers.
part of lengths

proof fn is_multiple(n: Int, step: Int, times: Int) {
  require step > 0, n == step * times
  claim n % step == 0, n / step == times
}

// Any one of the lengths will do to count the others from.
internal proof fn Lengths.count_from(self, known: Int, length: Int) {
  require @include(known)
  claim @include(length) == (@shortest <= length <= @longest and (length - known) % @step == 0)
  claim if @include(length) and length != known {
    length <= known - @step or length >= known + @step
  }
}

// If their greatest does, they meet after `steps` steps of a, and at each common multiple from
// there.
proof fn where_steps_meet(
  a: Int,
  b: Int,
  divisor: Int,
  x: Int,
  y: Int,
  gap: Int,
  steps: Int,
  n: Int,
) {
  spec (p, q, g) = (a / divisor, b / divisor, gap / divisor)

  require a > 0, b > 0, divisor > 0, a % divisor == 0, b % divisor == 0, gap % divisor == 0
  require divisor == a * x + b * y, q > 0, steps == (x * g).floor_mod(q)

  claim (n % a == 0 and (n - gap) % b == 0) == ((n - steps * a) % (q * a) == 0)

  laps = (x * g).floor_div(q)
  prove steps == x * g - q * laps
  multiply_both_sides(a, divisor * p, x)
  multiply_both_sides(b, divisor * q, y)
  cancel(p * x + q * y, 1, divisor)
  if n % a == 0 and (n - gap) % b == 0 {
    (i, j) = (n / a, (n - gap) / b)
    multiply_both_sides(a, divisor * p, i)
    multiply_both_sides(b, divisor * q, j)
    cancel(p * i, g + q * j, divisor)
    multiply_both_sides(p * x + q * y, 1, i)
    multiply_both_sides(p * i, g + q * j, x)
    multiply_both_sides(i - steps, q * (laps + x * j + y * i), a)
    is_multiple(n - steps * a, q * a, laps + x * j + y * i)
  }

  if (n - steps * a) % (q * a) == 0 {
    t = (n - steps * a) / (q * a)
    is_multiple(n, a, steps + q * t)
    multiply_both_sides(steps, x * g - q * laps, p)
    multiply_both_sides(p * x + q * y, 1, g)
    j = p * t - p * laps - y * g
    multiply_both_sides(p * (steps + q * t) - g, q * j, divisor)
    multiply_both_sides(a, divisor * p, steps + q * t)
    multiply_both_sides(b, divisor * q, j)
    is_multiple(n - gap, b, j)
  }
}

proof fn cancel(a: Int, b: Int, factor: Int) {
  require factor > 0, a * factor == b * factor
  claim a == b
}
