# Notes

## Open questions
None.

The owner has settled these:
- **May the destination be shorter than the source?** Not for `check`, so that no bytes are dropped by accident. `check_prefix` allows it.
- **Is stricter alignment unusable, or a check?** It's a check, since an address can be tested at run time.
- **What has to be aligned if there's a skip?** The address plus the skip, since that's where the view is.
- **Is a view unusable if its skip misaligns it at every address that the source can have?** Yes, even if the destination is empty. That's when the skip isn't a multiple of the smaller of the two alignments.
- **What if only some cases of a union have padding where the destination has data?** That's unusable, unless an earlier integer of the destination rejects all of those cases. Checks test the destination's rules, and never narrow the source further.
- **Where is a union's tag?** At its start. A tag that follows its payload, or hides in the middle of one, can't be described.
- **May the view be written through?** The answer is about reading. A whole view with no skip may be written through if the reverse whole view is always safe. No verdict covers writing through any other view.
- **How soon does an answer have to come?** There's no limit, and no fourth verdict such as "too costly to decide". Rule 7 names the costly shapes.
- **Can layouts come from someone who isn't trusted?** No. They come from trusted authors, and nothing limits how deeply one is nested.
- **Does `are_met` have to be quick for a union of thousands of cases?** No. It may try the branches in turn.

## Rules that must always hold
1. If a conversion is called safe, every valid source value is a valid destination value.
2. A conversion that reads padding as data is never called safe, with or without checks. The checks don't read padding either.
3. A conversion that needs stricter alignment than the source guarantees is never called safe, and any checks that it's given include the address.
4. Every value counterexample is valid as the source and invalid as the destination.
5. Any layout can safely be viewed as itself.
6. The checks that I'm given pass exactly the source values that are valid as the destination.
7. Values are never listed, however long my arrays and slices are. The limits on a quick answer are the costly shapes that README.md gives figures for: arrays or slices that never line up, a counterexample that only goes wrong after many of their elements, nested arrays that are out of step with arrays that aren't plain, wide unions whose payloads differ from case to case, a wide destination whose payloads can fail and whose tags the source tells apart in many ways, a little-endian integer with many scattered ranges, tags that go round cycles of many lengths, a layout that's used in very many places, and very deep nesting. Those can fail for want of time or memory.
8. Whatever the buffer's length, neither a view that I'm allowed nor any check reaches past its end.
9. Every rule above holds for open layouts, which end in a slice, at every length.
10. Layouts without a slice get the same verdicts and checks as they did before there were slices, with as much proved about them.
11. With a skip of 0, every verdict and check is the same as it was before there were skips, with as much proved about it.
12. No check reads a skipped byte.
13. Whenever I'm given checks, some source value passes them at some address that the source can have.
14. Outside rule 7's limits, an answer comes about as soon whether or not cases with the same payload are written as one, and whether or not plain data is written as bytes. Plain data has no padding, and allows any bytes.

## Other rules
- The destination is read one whole integer at a time, in address order, up to the first that's invalid. An integer with any padding in it reads padding, even if its other bytes already rule it out.
- If several reasons apply, a wrong size comes first, then padding, then having no valid value, and then never being aligned.
- Values are judged only at the source's lengths that fit. If there are none, the size is wrong.
- The counterexample is a value if there is one, else the shortest source length that doesn't fit, else an address. A value has the shortest length that fits and shows the reason given.
- The length is checked only if some lengths fit and others don't, after the address and before any integer. Like other checks, it states the destination's rule, so it may allow lengths that the source can't have.
- If an integer can be wrong in any element of an array or a slice, it's checked in every element.
- Nothing follows a slice's last element, even if the layout's alignment is raised. A slice whose least and most counts are equal is still open.
- An integer is aligned to its size, or to 1 if its size isn't a power of two. For a target that differs, use `aligned_to`.
- A negative size, count or length, a length of over 2^56, an Integer of over 8 bytes, or a `sample.slice` outside its sample is the caller's mistake, and panics.
- So is a negative skip, or one that takes the destination's size, or a count that it states, past 2^56 bytes. That goes for `fit` and `fit_prefix` too, whatever the length.
- With a skip, the answer is the one for a destination that begins with just that many unread bytes, and gains no padding at its end. Only its alignment still applies where the view starts.
- `are_met` is false for a length that the source can't have.
- A printed counterexample shows at most 24 bytes, around the integer that's wrong.
