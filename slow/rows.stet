// Compares 2^55 bytes in rows that never line up. It takes minutes, so the gate doesn't run it. Its
// memory should stay under 50 MB.
import ../test/timing { time }
import ../tests/layouts { flag, rows, up_to }

fn main() {
  (a, b) = ((1 << 28) - 1, 1 << 27)
  time("2^55 bytes in rows that never line up", rows(a, b, flag()), rows(b, a, up_to(2)), :safe)
}
