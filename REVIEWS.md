# Reviews

## 2027-01-07, of a592845

I found one bug, in time and memory. I saw no wrong verdict, check or counterexample.

**What I tried**, from callers that aren't committed:
- README.md's three examples, which print just what it shows.
- A million random conversions, whole and prefix, fixed and open, with counts up to 2^40 and skips up to `max_skip()`. None panicked or took a second. Each value counterexample of up to 100,000 bytes agreed with the plain reader, offset and all.
- Alignments and skips of 2^55 and 2^56, 2^56 empty elements, and names that are empty, repeated or not ASCII.
- The same layouts with and without a skip, for wide unions, slices of them, and a u64 with 1,000 scattered ranges. Slices of records of 5,000 and 4,999 fields took 7 s.

### Bug: one wide union viewed inside another takes gigabytes
This is a message in an envelope, each with a 16-bit type code:

```stet
fn message(kinds: Size, size: Size) -> Layout {
  payload = Layout.array(Layout.integer(uint8), size)
  Layout.union(uint16, List.filled_by(kinds, i => Case { name: "c{i}", tags: [exactly(i)], payload }))
}

check_prefix(message(4096, 64), message(4096, 32), skip: 2)
```

**The right answer** is to check the tag at +2, and it should come in about as much time and memory as it does with no skip. The layouts are 66 and 34 bytes long. They have none of the costly shapes in rule 7 of NOTES.md, which that rule gives as the limits on a quick answer. README.md says that otherwise "memory depends on how many parts the layouts have", and gives 0.12 s for a union of 65,536 cases.

**The program** gives a right verdict if it has the memory:

| Cases in each union | Skip | Time | Memory |
|-|-|-|-|
| 4,096 | 0 | 0.02 s | 9 MB |
| 1,000 | 2 | 2.5 s | 720 MB |
| 2,000 | 2 | 10 s | 2.7 GB |
| 4,096 | 2 | 49 s | 11 GB |
| 8,192 | 2 | no answer when I stopped it, after 40 s | over 13 GB |

With the skip of 2, and a source whose 4,096 tags are written as one case, the same values take 0.01 s. With payloads of one u64 and one u32, and so no arrays, 4,096 cases take 9 s and 4 GB.

Narrower unions show it too, with no skip. Take a slice of packed unions of 256 cases, each with a payload of 63 bytes, and a prefix view of it as a slice of the same with 99 bytes. That takes 4 to 5 s and 700 MB, though the two line up every 1,600 bytes.

### For the owner to decide
These look deliberate, but could hurt a user.
- **"Safe after checking" can mean never.** `check_prefix` of a u64 as a u32 with a skip of 1 is `:safe_after`, and `are_met` is false at every address that a u64 can have. An author who only refuses `:unusable` at build time ships a cast that always fails. This is the second open question in NOTES.md.
- **`are_met` tests the source's length, but trusts its address and its values.** For a u32 as a u32 from 0 to 9, it's true at the address 1. For a flag and a byte as two flags, it's true for the bytes 07 00. So a caller who gives it a raw buffer, without first checking that as the source, gets a misaligned or invalid view with no warning.

## 2027-01-08, of 8dabef1

The code is the same as in the review above, so I looked elsewhere. I found two bugs, both in what an answer costs. I saw no wrong answer, and no panic.

**What I tried**, from callers that aren't committed:
- The parts that are only tested: printed verdicts, names, offsets, reported lengths, and that no check is needless. 808,000 random conversions agreed with a separate Python reader that lists every source value. They had bounds at any byte value, where the project's random layouts use only 00, 01, 80 and FF.
- Sizes and alignments against rustc's, for 1,000 random `#[repr(C)]` structs and enums. All agreed.
- 50,000 constructor calls at small sizes and near 2^56 bytes, with `max_skip()` of each layout, and odd tags, alignments and counts. Each size and error was right.
- Three conversions with numbers past 2^53, in a `const`, a caller's test, `stet run` and a JavaScript build. The answers were the same.
- Unions, open records, arrays and `aligned_to` nested 10,000 deep, a u64 with 100,000 single values, and a union with 65,536 sizes of payload. Each took under 4 s.

### Bug: a union's payload, viewed as a restricted integer, takes minutes and gigabytes
Both layouts are 16 bytes long, and their fields line up:

```stet
word = Layout.integer(uint64)
message = Layout.union(uint8, List.filled_by(256, i => Case { name: "c{i}", tags: [exactly(i)], payload: word }))

step = 0x9_e377_9b97_f4a7
id = Layout.ranged(uint64, List.filled_by(1000, i => between(2 * i * step, (2 * i + 1) * step)))
check(message, Layout.record([("kind", Layout.integer(uint8)), ("id", id)]))
```

**The right answer** is to check `id`, and it should take about a second. Rule 7 of NOTES.md allows for scattered ranges, but by README.md's figures, which are 0.7 s for 1,000 of them and 600 MB for 10,000. With the 256 tags written as one case, the same values do take 0.7 s and 67 MB.

**The program:**

| Ranges | Time | Memory |
|-|-|-|
| 100 | 8 s | 1 GB |
| 300 | 37 s | 3.7 GB |
| 1,000 | no answer when I stopped it, after 200 s | 12 GB |
| 1,000, in the reverse direction, which is always safe | 115 s | 12 GB |

It also shows with none of rule 7's shapes. Take a union of 65,536 cases, each with a u16 payload, and view it as a u16 and then a u16 with the 1,000 single values `61 * i`. Those 4 bytes take 7 s and 3.9 GB, against 5 ms with one case.

This may be akin to the bug in the review above, but it needs only one union, and no skip or slice. So try a fix on both.

### Bug: a buffer of plain u64s, viewed as nested arrays, takes time for every byte
This is a full octree of flags, which is 153 MB long:

```stet
flag = Layout.ranged(uint8, [between(0, 1)])
var tree = flag
for _ in 0..9 { tree = Layout.record([("on", flag), ("parts", Layout.array(tree, 8))]) }
check_prefix(Layout.slice(Layout.integer(uint64)), tree)
```

**The right answer** is to check the length and each flag, and it should come at once. With each u64 written as 8 bytes aligned to 8, the source has the same values, lengths and alignment, and the very same answer takes 3 ms.

**The program** takes 2 s at 7 levels, 20 s at 8 and 138 s at 9, in 43 MB. A fixed array of u64s takes 8 s at 8 levels. With 100 parts in place of 8, 5 levels take 1.2 s and 6 take 23 s.

This is the lesser bug, since rule 7 names "nested arrays that are out of step". But only one side is nested here, and the other is the usual way to get an aligned buffer. And README.md says that each level doubles the time, to 1 to 3 s at 18 levels. That fits arrays of 2 elements, while here each level multiplies it by 7 to 19.

### For the owner to decide
README.md names both of these gaps, but they could hurt a user.
- **"Always safe" doesn't cover a Rust reference to an open layout.** Five bytes aligned to 4, written as a slice of just 5, are always safe as a u32 followed by a slice of bytes. Rust's `size_of_val` of that view is 8, so the reference reaches 3 bytes past the buffer. Neither the verdict nor `fit` shows that.
- **For a prefix view, safe in both directions doesn't make writing safe.** README.md asks only that the reverse conversion be safe too. Take a slice of u32s from 0 to 0x10FFFF, aligned to 1, and a slice of at most 3 bytes. `check_prefix` says "always safe" both ways, since the reverse view never has an element. Yet writing FF FF FF through the bytes leaves the first u32 invalid. With a skip, there's no reverse conversion to ask about.
