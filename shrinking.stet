// Guesses, without copying a layout, whether it's worth simplifying.
part of layout

// Simplifying takes more stack for each level than building a graph does. So that it never turns an
// answer into an overflow, a layout that's nested deeper than this is compared as it is.
const max_levels = 20_000

// A part that would stay as it is has a fingerprint, by which the part around it is judged.
type Outlook = may_shrink | stays(Fingerprint)

// A sum of hashes, with one for each restricted integer. Two payloads that would be merged have the
// same one. Others may too, which only gets a layout simplified for no gain. Even so, a simplified
// layout may get another counterexample, so changing the hash changes some answers.
data Fingerprint { sum: u64 }

// This is the fingerprint of plain data, and of padding.
const unrestricted = Fingerprint { sum: 0 }

// Says whether simplifying might merge some cases, or turn an array into one of bytes. If not, it
// would only cost the time and memory of a copy.
internal fn Layout.may_shrink(self) -> Bool {
  outlook(self) is :may_shrink and levels(self) <= max_levels
}

fn levels(layout: Layout) -> Int {
  var below = 0
  match layout.shape {
    :integer(_, _) => {}
    :array(element, _) | :slice(element, _) => below = levels(element)
    :record(members) => for member in members { below = max(below, levels(member.layout)) }
    :union(union) => for case in union.cases { below = max(below, levels(case.payload)) }
  }

  below + 1
}

fn outlook(layout: Layout) -> Outlook {
  if layout.size == 0 and not layout.is_open() { return :stays(unrestricted) }
  match layout.shape {
    :integer(integer, allowed) => :stays(Fingerprint.of_values(integer, allowed))
    :array(element, _) | :slice(element, _) => {
      :stays(own) = outlook(element) else return :may_shrink
      may_become_bytes = own == unrestricted and element.size > 1
      if may_become_bytes { :may_shrink } else { :stays(own) }
    }
    :record(members) => {
      var total = unrestricted
      for member in members {
        :stays(own) = outlook(member.layout) else return :may_shrink
        total = total.plus(own)
      }

      :stays(total)
    }
    :union(union) => {
      var total = Fingerprint.of_values(union.tag, union.tags), seen = Set<(Size, Fingerprint)>()
      for case in union.cases {
        :stays(own) = outlook(case.payload) else return :may_shrink
        may_have_twin = not seen.add((case.payload.size, own))
        if may_have_twin { return :may_shrink }
        total = total.plus(own)
      }

      :stays(total)
    }
  }
}

fn Fingerprint.of_values(integer: Integer, allowed: [Interval]) -> Fingerprint {
  if allowed == [integer.range()] { return unrestricted }
  var hash: u64 = 1
  for Interval { low, high } in allowed {
    for bound in [low, high] { hash = (hash +% u64.wrap(bound)) *% 0x9e37_79b9_7f4a_7c15 }
  }

  Fingerprint { sum: hash }
}

fn Fingerprint.plus(self, other: Fingerprint) -> Fingerprint {
  Fingerprint { sum: @sum +% other.sum }
}
