# Notes

## Rules that must always hold
1. If a conversion is called safe, every valid source value, of any length, is a valid destination value.
2. A conversion that reads padding as data is never called safe, with or without checks. No check reads padding or a skipped byte. Whatever the buffer's length, neither a check nor a view that I'm allowed reaches past its end.
3. A conversion that needs stricter alignment than the source guarantees is never called safe, and any checks that it's given include the address.
4. Every value counterexample is valid as the source and invalid as the destination.
5. Any layout, fixed or open, can safely be viewed as itself.
6. The checks that I'm given pass exactly the source values, of any length, that are valid as the destination. Some source value passes them, at some address that the source can have.
7. Values are never listed, however long my arrays and slices are. An answer comes about as soon whether or not cases with the same payload are written as one, and whether or not plain data, which has no padding and allows any bytes, is written as bytes. The only limits on a quick answer are these shapes, which README.md gives figures for, and which can fail for want of time or memory:
   - Arrays or slices that never line up, and a counterexample that only goes wrong after many of their elements.
   - Nested arrays that are out of step with arrays that aren't plain.
   - Wide unions whose payloads differ from case to case, and a wide destination whose payloads can fail and whose tags the source tells apart in many ways.
   - A little-endian integer with many scattered ranges.
   - Tags that go round cycles of many lengths.
   - A layout that's used in very many places, and very deep nesting.

## Other rules
- The destination is read one whole integer at a time, in address order, up to the first that's invalid. An integer with any padding in it reads padding, even if its other bytes already rule it out.
- If only some cases of a union have padding where the destination has data, the conversion is unusable, unless an earlier integer of the destination rejects all of those cases.
- Checks state the destination's rules, and never narrow the source further. So a check of the length may allow lengths that the source can't have.
- The length is checked only if some lengths fit and others don't, after the address and before any integer.
- If an integer can be wrong in any element of an array or a slice, it's checked in every element.
- A union's tag is at its start. A tag that follows its payload, or hides in the middle of one, can't be described.
- An integer is aligned to its size, or to 1 if its size isn't a power of two. For a target that differs, use `aligned_to`.
- Raising an open layout's alignment adds no padding at its end, and a skip adds none at the end of any layout.
- A slice whose least and most counts are equal is still open.
- A negative size, count or length, a length of over 2^56, an Integer of over 8 bytes, or a `sample.slice` outside its sample is the caller's mistake, and panics.
- There's no limit on how long an answer may take, and no fourth verdict such as "too costly to decide".
- Layouts have to come from trusted authors, since nothing limits how deeply one is nested.
- A printed counterexample shows at most 24 bytes, around the integer that's wrong.
