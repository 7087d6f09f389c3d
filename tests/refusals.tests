// What a user is told when a layout makes no sense.
import reinterpret { Case, Layout, LayoutError, between, exactly, uint16, uint8 }
import ./helpers { largest }
import ./layouts { byte, byte_slice }

fn refusal(build: fn() -> Layout fails LayoutError) -> Text {
  _ = build() catch e { return "{e}" }
  panic("the layout is refused")
}

test "a refusal of some values says what's wrong" {
  expect refusal(() => Layout.ranged(uint8, []))
    == "an integer or a case needs at least one value, and a union at least one case"
  expect refusal(() => Layout.ranged(uint8, [between(2, 1)]))
    == "the interval 2..=1 ends before it starts"
  expect refusal(() => Layout.ranged(uint8, [between(1, 300)])) == "the integer can't hold 1..=300"

  overlapping: List<Case> = [
    Case { name: "a", tags: [exactly(9)] },
    Case { name: "b", tags: [between(0, 9)] },
  ]

  expect refusal(() => Layout.union(uint8, overlapping)) == "two cases have the tag 9"
}

test "a refusal of an alignment or a size says what's wrong" {
  expect refusal(() => byte().aligned_to(12)) == "the alignment 12 isn't a power of two up to 2^56"
  expect refusal(() => Layout.array(Layout.integer(uint16), largest))
    == "the layout is larger than 2^56 bytes"
}

test "a refusal of a slice says what's wrong" {
  expect refusal(() => Layout.array(byte_slice(), 2))
    == "a layout with a slice can't be an element, a payload or an earlier field"
  expect refusal(() => Layout.slice(Layout.padding(0)))
    == "a slice's element needs at least one byte"
  expect refusal(() => byte_slice(3, 2)) == "a slice can't have at least 3 and at most 2 elements"
}
