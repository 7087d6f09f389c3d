// Compares 2^55 bytes in rows that never line up. It takes minutes, so the gate doesn't run it. Its
// memory should stay under 50 MB.
import reinterpret { Layout, between, check, uint8 }

data WrongVerdict {}

fn rows(width: Size, count: Size, high: Int) -> Layout {
  cell = Layout.ranged(uint8, [between(0, high)])
  Layout.array(Layout.record([("mark", cell), ("cells", Layout.array(cell, width - 1))]), count)
}

fn main() {
  (a, b) = ((1 << 28) - 1, 1 << 27)
  start = Clock.monotonic()
  verdict = check(rows(a, b, 1), rows(b, a, 2))
  Console.print("{verdict}, after {Clock.monotonic() - start}")
  if verdict is not :safe { fail WrongVerdict {} }
}
