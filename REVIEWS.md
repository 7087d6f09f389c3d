# Reviews

## 2027-01-07, of a592845

I found one bug, in time and memory. I saw no wrong verdict, check or counterexample.

**What I tried**, from callers that aren't committed:
- README.md's three examples, which print just what it shows.
- A million random conversions, whole and prefix, fixed and open, with counts up to 2^40 and skips up to `max_skip()`. None panicked or took a second. Each value counterexample of up to 100,000 bytes agreed with the plain reader, offset and all.
- Alignments and skips of 2^55 and 2^56, 2^56 empty elements, and names that are empty, repeated or not ASCII.
- The same layouts with and without a skip, for wide unions, slices of them, and a u64 with 1,000 scattered ranges. Slices of records of 5,000 and 4,999 fields took 7 s.

### Bug: one wide union viewed inside another takes gigabytes
This is a message in an envelope, each with a 16-bit type code:

```stet
fn message(kinds: Size, size: Size) -> Layout {
  payload = Layout.array(Layout.integer(uint8), size)
  Layout.union(uint16, List.filled_by(kinds, i => Case { name: "c{i}", tags: [exactly(i)], payload }))
}

check_prefix(message(4096, 64), message(4096, 32), skip: 2)
```

**The right answer** is to check the tag at +2, and it should come in about as much time and memory as it does with no skip. The layouts are 66 and 34 bytes long. They have none of the costly shapes in rule 7 of NOTES.md, which that rule gives as the limits on a quick answer. README.md says that otherwise "memory depends on how many parts the layouts have", and gives 0.12 s for a union of 65,536 cases.

**The program** gives a right verdict if it has the memory:

| Cases in each union | Skip | Time | Memory |
|-|-|-|-|
| 4,096 | 0 | 0.02 s | 9 MB |
| 1,000 | 2 | 2.5 s | 720 MB |
| 2,000 | 2 | 10 s | 2.7 GB |
| 4,096 | 2 | 49 s | 11 GB |
| 8,192 | 2 | no answer when I stopped it, after 40 s | over 13 GB |

With the skip of 2, and a source whose 4,096 tags are written as one case, the same values take 0.01 s. With payloads of one u64 and one u32, and so no arrays, 4,096 cases take 9 s and 4 GB.

Narrower unions show it too, with no skip. Take a slice of packed unions of 256 cases, each with a payload of 63 bytes, and a prefix view of it as a slice of the same with 99 bytes. That takes 4 to 5 s and 700 MB, though the two line up every 1,600 bytes.

### For the owner to decide
These look deliberate, but could hurt a user.
- **"Safe after checking" can mean never.** `check_prefix` of a u64 as a u32 with a skip of 1 is `:safe_after`, and `are_met` is false at every address that a u64 can have. An author who only refuses `:unusable` at build time ships a cast that always fails. This is the second open question in NOTES.md.
- **`are_met` tests the source's length, but trusts its address and its values.** For a u32 as a u32 from 0 to 9, it's true at the address 1. For a flag and a byte as two flags, it's true for the bytes 07 00. So a caller who gives it a raw buffer, without first checking that as the source, gets a misaligned or invalid view with no warning.
