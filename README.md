# reinterpret
This Stet package decides whether every valid value of one layout is still valid when its bytes are read as another. It's for authors of zero-copy libraries, who want to know which casts need no checks, and just which checks the others need.

You describe the *source*, which is what the bytes are, and the *destination*, which is how you want to view them. Then `check(source, destination)` says that the view is always safe, that it's safe after some checks, or that it's unusable. `check_prefix` does the same for a destination that may be shorter than the source, and both can *skip* the source's first bytes.

## A first example
This program is demo/first.stet. It views a flag as a byte, four bytes as a header, and that header as bytes.

```stet
import reinterpret { Layout, between, check, uint16, uint8 }

fn main() {
  flag = Layout.ranged(uint8, [between(0, 1)])
  header = Layout.record([("urgent", flag), ("length", Layout.integer(uint16))])
  bytes = Layout.array(Layout.integer(uint8), 4)

  Console.print("{check(flag, Layout.integer(uint8))}")
  Console.print("{check(bytes, header)}")
  Console.print("{check(header, bytes)}")
}
```
With Stet installed, run it from this folder:

```sh
stet run demo/first.stet
```
It prints the three verdicts, in which `??` is a byte of padding:

```text
always safe
safe after checking, in order, that:
  the address is a multiple of 2
  urgent (u8 at +0) is 0..=1
counterexample: [02 00 00 00], where urgent at +0 is invalid
unusable: padding would be read as data
counterexample: [00 ?? 00 00], where [1] at +1 is invalid
```
To use the package in your own project, run `stet add PATH_TO_THIS_FOLDER local/reinterpret` there, and import it as `local/reinterpret`, as the later examples do.

The checks are data, so you can generate code from them, or run them on a buffer with `conditions.are_met(bytes, address)`. `stet run demo/main.stet` runs a longer example, which has a tagged union and calls `are_met`.

## Before you rely on a verdict
Verdicts are about reading. A whole view with no skip may be written through if the reverse whole view is always safe, so if `check(destination, source)` is `:safe`. **No verdict covers writing through any other view.** That includes any view with a skip, and a prefix view that's always safe in both directions.

Nothing follows the last element of a layout that ends in a slice, not even padding. So **don't make a reference to it that rounds its size up to its alignment, as Rust's would.** That reference could reach past the buffer.

**Neither the checks nor `are_met` test that a buffer is valid and aligned as the source.** If it isn't, they can pass a view that's invalid or misaligned.

## What's proved, and what's tested
It's proved that a verdict is never wrong, that its checks pass just the right source values, and that its counterexample is real. It's only tested that an answer comes, how soon it comes, and how it's named and printed.

The proofs cover fixed layouts of every size, layouts that end in a slice at every length, every skip, and values whose padding holds anything or was never written. A length *fits* if the destination can have it, or for a prefix view, if it has room for the destination.

The rules here are proved of every call of `check` and `check_prefix` that returns. With a skip, it's the bytes and the address after it that have to fit, be valid and be aligned as the destination.

These hold of the verdict:
- A conversion is called safe exactly when every length of the source fits, every valid source value is a valid destination, and the view is aligned at every address that the source may have. So any layout can safely be viewed as itself, with no skip.
- If the reverse whole view is always safe, any valid destination that's written over the whole source is a valid source.
- A conversion is unusable if it would read padding as data, for even one source value whose length fits.
- It's refused for its size exactly when no length of the source fits. It's refused for having no valid value only if no source value both fits and is a valid destination.
- It's refused as never aligned only if no address of the source aligns the view, and none of the other reasons applies. The reason has the skip and the two alignments.

These hold of the checks, if they're run in order and stop at the first that fails:
- Given a valid source value at an address that's aligned for the source, they pass exactly when the length fits, the value is a valid destination and the view is aligned. They read no padding, and `are_met` gives the same answer.
- Some source value passes them, at some address that the source can have.
- If the view could be misaligned, the first check is of the address.
- No check reads a skipped byte. The checks end the same way whatever those bytes hold, and even if they were never written.
- At any length that the source can have, no check reads past the end, whatever the buffer holds, and the checks only pass if the length fits. `are_met` refuses every other length, and code that you generate has to refuse those itself.

These hold of the counterexample:
- A value is valid as the source and not as the destination, and its length fits. If the reason is padding, it has padding where data is read, and otherwise it has an integer that's out of range. No shorter value that fits shows the same reason. `sample.bytes()` and `sample.slice` return its bytes.
- A length is the source's shortest one that doesn't fit. It's only given if every source value that fits is a valid destination.
- An address is aligned for the source, and leaves the view misaligned. It's only given if every source value fits and is a valid destination.

These are proved of the constructors, for every call that succeeds:
- Sizes, offsets and alignments follow C's rules, so a field or a payload that isn't packed is aligned whenever its record or union is. Putting that in a packed layout, or lowering its alignment, gives this up.
- Only the last part of a layout can be a slice, and no padding follows it. A slice has the element and the counts that it was given.
- An integer or a case has just the values that it was given, and no two cases share a tag.

It's also proved that `fit` and `fit_prefix` return none just for a length that doesn't fit, with any skip. Otherwise `count` is the number of elements that the verdict and its checks cover, and just `left_over` bytes come after the view.

The proofs don't say that a call returns. One could still panic, run out of memory or run forever, but not give a wrong verdict. These are only tested:
- That an answer comes, and how soon. Memory is measured by hand, though tests check the limits on what a walk keeps.
- The `name` and `offset` of a counterexample, the names in checks, and all printed text.
- That no check is needless: each of them fails for some source value. For a union, that rests on finding which cases the source can tell apart.
- That a length check comes straight after any check of the address, and which sizes or lengths a wrong size reports.
- The limit that `max_skip()` gives, and that a skip panics just when it's negative or over that.
- When `Layout.record` and `Layout.union` fail, and which error any constructor gives.
- That `uint8` to `int64`, `big_endian()`, `between` and `exactly` describe the integers and values that they're named for.

The tests also compare every part with a slow model that reads one value at a time (model.tests). It shares no code with meaning.stet, and so would show a slip in it. The tests use every kind of byte string for random layouts of up to 4 bytes, and sampled values for longer ones. A walk that jumps ahead is compared with the same layouts written out without arrays, simplified layouts with the ones that they came from, and a view with a skip with a record that begins with padding.

## Layouts
| Call | What it describes |
|-|-|
| `Layout.integer(uint32)` | Any value. There are `uint8` to `uint64` and `int8` to `int64`, which are little-endian, `uint32.big_endian()`, and other sizes up to 8 bytes, as in `Integer { size: 3 }`. |
| `Layout.ranged(int8, [between(-3, 3), exactly(9)])` | An integer with only these values. |
| `Layout.padding(3)` | Bytes that may hold anything, or be uninitialized. |
| `Layout.array(element, count)` | An array. |
| `Layout.slice(element)` | Any number of elements. To limit them, add `least: 1` or `most: 8`. |
| `Layout.record([("name", layout)])` | Fields, padded as in C. Add `:packed` for no padding. |
| `Layout.union(uint8, [Case { name: "some", tags: [exactly(1)], payload }])` | A tag and then a payload, as in Rust's `#[repr(C, u8)]` enums. Add `:packed` to put each payload right after the tag. |
| `layout.aligned_to(16)` | The same, with a higher or lower alignment. |

A call fails with a `LayoutError` if it makes no sense, as with an empty range or a tag that two cases share, or if the layout would be over 2^56 bytes. Describe a float as an integer of its size, and an unrestricted 128-bit integer as 16 aligned bytes.

A slice stands alone or is a record's last field, where it's placed as an array would be. Such a layout is *open*. It can be realigned or be the last field of another record, but can't be an element, a payload or an earlier field. Nothing follows its last element, not even padding. `layout.lengths()` gives the lengths that it can have, and its `size` is the shortest. `layout.tail` has the `offset` and `stride` of its elements.

## Verdicts
`check(source, destination)` judges a whole view, where a length *fits* if the destination can have exactly that length. `check_prefix` lets the destination be shorter, and a slice then takes as many elements as there's room for, up to its most count. Either side may be open, and values are only judged at the source's lengths that fit.

| Verdict | Meaning |
|-|-|
| `:safe` | Every source value fits and is a valid destination, at any address that the source may have. |
| `:safe_after(conditions)` | `conditions.checks` is a tree of tests on the address, the length and integers, to run in order. It leaves out what the source guarantees, such as that the length is `conditions.source_size`, or is one of `conditions.source_lengths` if the source is open. Generate code from it, or call `conditions.are_met(bytes, address)`, which tests that too. `conditions.counterexample` is a value that they stop, or else the shortest length, or else an address. |
| `:unusable(reason)` | The size is wrong, or padding would be read as data, or no source value is valid, or a skip never aligns the view. The first of those that applies is given. Padding and having no valid value come with a counterexample. A wrong size is `:wrong_size` with two sizes, or `:wrong_lengths` with the lengths of both sides if either is open. |

`destination.fit(length)` and `destination.fit_prefix(length)` return the `count` of its slice's elements and the bytes that are `left_over`, or none if the length doesn't fit that view. With no slice, the count is 0.

A value counterexample is as short as any that fits and shows the reason. It has the `name` and `offset` of the first integer that's wrong, and a `sample`. `sample.bytes()` returns all of its bytes, with none for padding, and `sample.slice(from, to)` reads part of one that's too large for memory.

## Buffers of any length
A header with a slice after it gets one answer, and one set of checks, for a buffer of any length:

```stet
import local/reinterpret { Layout, between, check, uint16, uint8 }

fn main() {
  flag = Layout.ranged(uint8, [between(0, 1)])
  item = Layout.record([("on", flag), ("value", Layout.integer(uint16))])
  packet = Layout.record([
    ("kind", Layout.ranged(uint8, [between(1, 2)])),
    ("id", Layout.integer(uint16)),
    ("items", Layout.slice(item)),
  ])

  Console.print("{check(Layout.slice(Layout.integer(uint8)), packet)}")
  if packet.fit(12) is some(fit) { Console.print("12 bytes have {fit.count} items") }
}
```
```text
safe after checking, in order, that:
  the address is a multiple of 2
  the length is one of 4, 8, 12 and so on
  kind (u8 at +0) is 1..=2
  for each element of items (any number at +4, stride 4):
    items[].on (u8 at +0) is 0..=1
counterexample: [00 00 00 00], where kind at +0 is invalid
12 bytes have 2 items
```

## Skipping the first bytes
To view something that starts partway into the source, say how many bytes to skip:

```stet
import local/reinterpret { Layout, between, check, check_prefix, uint16, uint32, uint64, uint8 }

fn main() {
  flag = Layout.ranged(uint8, [between(0, 1)])
  header = Layout.record([("urgent", flag), ("length", Layout.integer(uint16))])

  Console.print("{check(Layout.integer(uint64), Layout.integer(uint32), skip: 4)}")
  Console.print("{check_prefix(Layout.slice(Layout.integer(uint8)), header, skip: 3)}")
  if header.fit_prefix(12, skip: 3) is some(fit) { Console.print("{fit.left_over} bytes follow") }
}
```
```text
always safe
safe after checking, in order, that:
  the address plus 3 is a multiple of 2
  the length is at least 7
  urgent (u8 at +3) is 0..=1
counterexample: [00 00 00 02 00 00 00], where urgent at +3 is invalid
5 bytes follow
```
`check`, `check_prefix`, `fit` and `fit_prefix` all take a `skip`, which is 0 unless you give one. The answer is the one for a destination that begins with just that many unread bytes. They may be padding, and may end in the middle of one of the source's parts.

- A length fits if the bytes after the skip do, so one that's shorter than the skip never fits. The destination's size and lengths in a verdict include the skipped bytes, and `left_over` doesn't.
- Offsets count from the source's start, except inside an element, and names are the destination's own. Run the checks on the whole source and its address. A value counterexample is a whole source value.
- The view has to be aligned where it starts. If the skip isn't a multiple of the destination's alignment, the check is `:address_plus_skip_is_multiple_of(skip, alignment)` in place of `:address_is_multiple_of`.
- If the skip isn't a multiple of the smaller of the two alignments, no address of the source aligns the view, as with a u32 one byte into a u64. That's unusable, even for an empty destination, and the reason is `:never_aligned` with the skip and both alignments. If you read it with unaligned loads, ask about `destination.aligned_to(1)`.
- A negative skip panics. So does one over `destination.max_skip()`, which would take its size, or a count that it states, past 2^56 bytes. That goes for `fit` and `fit_prefix` too, whatever the length.

## Speed and its limits
An answer usually comes at once, however long the arrays and slices are, since values are never listed.

| Conversion, from test/large.stet and test/spellings.stet | Time |
|-|-|
| Bytes to a small record, or to an array of 2^53 of them, or to a slice of them | under 0.1 ms |
| 2^50 bytes to 2^49 flags, with a skip of 2^49 | under 0.1 ms |
| A slice of u64s to 9 levels of arrays of 8, which is 153 MB of flags | under 0.1 ms |
| A union of 4,096 cases inside another, each with the same payload in every case | 2 ms |
| 2^50 unions of 256 cases, read one byte out of step | 11 ms |
| Bytes to a union of 65,536 cases | 0.12 s |
| 2^50 unions of 238 cases, out of step, whose tags go round cycles of 13 lengths | 0.14 s |
| 100,000 rows of 100,000 bytes, to rows that never line up with them | 0.2 s |
| Bytes to a u64 with 1,000 scattered ranges | 0.7 s |
| A union of 256 u64s to a byte and a u64 with 1,000 ranges, or back | 0.7 s |
| Bytes to a record of 100,000 small records | 1 s |

The shapes below are costly, and can fail for want of time or memory. A part is *plain* if it has no padding and allows any bytes.

Arrays that never line up, if neither is plain, take time for each element: about 2 s for a million rows of a million bytes, and four times that if they need checks. 2^28 - 1 by 2^27 bytes takes about 9 minutes (slow/rows.stet). Slices of such rows take up to three times as long as those arrays.

Memory mostly depends on how many parts the layouts have, and not on how long their arrays are. Those rows that never line up all take under 50 MB. The exception is a counterexample that only goes wrong after many rows that never line up, and whose bytes until then aren't all alike. It has to hold each of those rows, which is about 300 MB for a million.

Nested arrays are costly if they're out of step at every level with the other side's arrays, and neither side is plain. The other side may be nested too, or be one array of restricted or padded elements. Each level multiplies the time by about its number of elements, or by less if that's large, and can double the memory:

| Nested arrays of flags, viewed from | Elements at each level | Time |
|-|-|-|
| Other nested arrays | 2 | 1 to 3 s at 18 levels, and up to a minute and 1 GB at 23 |
| Other nested arrays | 8 | 1 s at 7 levels, and 9 s at 8 |
| A slice of u64s that are never 0 | 8 | 2 s at 7 levels, and 24 s at 8 |
| A slice of u64s that are never 0 | 100 | 2 s at 5 levels, and 35 s at 6 |

A wide union is costly if its cases can't be merged, and the other side can be in many states at once. It then takes time and memory for each case in each of those states:

| Conversion | Time and memory |
|-|-|
| One union inside another, each with a different payload in every case | 3 s and 800 MB with 1,000 cases, and 15 s and 3 GB with 2,000 |
| A union of 256 different payloads, to a byte and a u64 with 100 ranges | 7 s and 1 GB |
| A u64 with scattered ranges, to a union of 256 cases whose tag is that u64's first byte, and whose one payload can fail | 2 s and 400 MB with 100 ranges, and 13 s and 2 GB with 300 |

Payloads also count as different if they hold the same values, but end in different amounts of padding, or have restricted parts that are grouped differently.

A few other things cost more than their size suggests:
- A little-endian integer takes time for the square of its scattered ranges. A u64 with 10,000 takes 27 s and 600 MB. Single values and big-endian integers don't.
- Tags that go round cycles of many lengths can take time for the cube of their cases. With 150 more cases that can all follow each other, that's about 15 s.
- A layout that's used in several places counts as new parts in each. A million fields take 700 MB. A layout that's simplified is copied, which can double its time and memory.
- Nesting takes memory for the square of its depth, which is 100 MB at 10,000 levels and 10 GB at 100,000. A layout of over 20,000 levels isn't simplified, and a million levels overflow the stack.
- `are_met` tries a union's branches in turn. Each element takes up to 1 µs with 256 of them, and 0.3 ms with 65,536, so generate a `switch` for a wide union.

## How it works
Each layout becomes a graph whose edges are ranges of bytes, with a loop for each array (graph.stet and building.stet). The two graphs are walked together, keeping the pairs of nodes that a source value can reach (compare.stet). Inside arrays those pairs usually soon repeat, and the walk jumps ahead (jump.stet). If they don't, it finds where each pair leads after 1, 2, 4 and so on elements.

First, each layout is simplified (simplify.stet), unless that would gain nothing (shrinking.stet). A plain part becomes just its bytes. A union's cases become one if their payloads differ only in names, alignments and how their plain parts are written. The destination's cases still get their own checks, so if a payload can fail, only those that the source can't tell apart stay merged (refine.stet and tags.stet).

Whatever goes wrong at one length also goes wrong at each longer one. So open layouts are compared at the longest length that fits, and then usually at two or three more to find the shortest counterexample and any valid value (survey.stet).

decide.stet turns what was found into a verdict, with checks of the address (alignment.stet) and of the values (checks.stet).

To see exactly what's proved, read meaning.stet, which says what makes bytes a valid value, and promises.stet, which says what `check` and `check_prefix` promise in those terms. proved.stet has the main consequences, and proofs/ has the reasons.

To check a change, run `stet prove --thorough` and then `stet test --thorough --scripts`. AGENTS.md says where each kind of test goes.
