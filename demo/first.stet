// The first example in README.md.
import reinterpret { Layout, between, check, uint16, uint8 }

fn main() {
  flag = Layout.ranged(uint8, [between(0, 1)])
  header = Layout.record([("urgent", flag), ("length", Layout.integer(uint16))])
  bytes = Layout.array(Layout.integer(uint8), 4)

  Console.print("{check(flag, Layout.integer(uint8))}")
  Console.print("{check(bytes, header)}")
  Console.print("{check(header, bytes)}")
}
