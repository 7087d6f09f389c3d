// Asks what a zero-copy library would, about a packet of sensor readings.
import reinterpret {
  Case, Layout, between, check, check_prefix, exactly, int16, uint16, uint32, uint8,
}

fn reading() -> Layout {
  Layout.union(uint8, [
    Case { name: "missing", tags: [exactly(0)] },
    Case {
      name: "celsius",
      tags: [exactly(1)],
      payload: Layout.ranged(int16, [between(-273, 2000)]),
    },
    Case { name: "count", tags: [exactly(2)], payload: Layout.integer(uint16) },
  ])
}

fn packet(take readings: Layout) -> Layout {
  Layout.record([("id", Layout.integer(uint32)), ("readings", readings)])
}

// With a slice after the header, one answer covers a buffer of any length.
fn show_any_length() {
  typed = packet(Layout.slice(reading()))
  verdict = check(Layout.slice(Layout.integer(uint8)), typed)
  Console.print("A buffer as a packet of any length: {verdict}\n")

  received: List<u8> = [7, 0, 0, 0, 1, 0, 21, 0, 2, 0, 99, 0]
  if verdict is :safe_after(conditions)
      and conditions.are_met(received, 0x1000)
      and typed.fit(received.size) is some(fit) {
    Console.print("These {received.size} bytes have {fit.count} readings\n")
  }
}

fn main() {
  show_any_length()

  typed = packet(Layout.array(reading(), 1_000_000))
  bytes = Layout.array(Layout.integer(uint8), typed.size)
  Console.print("A packet's start as a u32: {check_prefix(typed, Layout.integer(uint32))}\n")
  Console.print("Bytes as a packet: {check(bytes, typed)}\n")
  Console.print("A packet as bytes: {check(typed, bytes)}")

  // The checks are data for a code generator, and can also be run as they are.
  if check(bytes, typed) is :safe_after(conditions) {
    var received = List.filled(typed.size, u8(0))
    Console.print("\nZeros are a packet: {conditions.are_met(received, 0x1000)}")
    received[4000] = 3
    Console.print("With a tag of 3 they are: {conditions.are_met(received, 0x1000)}")
  }
}
