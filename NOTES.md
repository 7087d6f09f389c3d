# Notes

## Open questions
SPEC.md leaves these open. Each has the answer that the package gives today.
- **May the destination be shorter than the source?** Not for `check`, which calls any difference in size unusable, so that no bytes are dropped by accident. `check_prefix` allows it.
- **Is stricter alignment unusable, or a check?** It's a check, since an address can be tested at run time.
- **What if only some cases of a union have padding where the destination has data?** That's unusable, unless an earlier integer of the destination rejects all of those cases. Checks test the destination's rules, and never narrow the source further.
- **Where is a union's tag?** At its start. A tag that follows its payload, or hides in the middle of one, can't be described.
- **May the view be written through?** The answer is about reading. To write, the reverse conversion has to be safe too.
- **How soon does an answer have to come?** Rule 7 sets no limit, and today there's none. Arrays that never line up are walked one element at a time, which takes minutes for the longest. Each level of nested arrays that are out of step doubles the time and can double the memory. A counterexample that only goes wrong after many such elements may also take memory for each. So rule 7 can fail for want of time or memory, and README.md has the figures. Two layouts can state any subset-sum problem that fits their size, so no known method is quick for all of them. A limit would need a fourth answer, such as "too costly to decide".
- **Can layouts come from someone who isn't trusted?** Not today. Besides those costs, nothing limits how deeply a layout is nested, and 100,000 levels or more can use up memory or the stack. Allowing it would take that fourth answer, and a `LayoutError` for depth.
- **Does `are_met` have to be quick for a union of thousands of cases?** Today it tries the branches in turn, so whoever chooses the bytes can make 400 KB take 30 s with 65,536 cases. A search by halves would need a sorted table in the public `TagChecks`, which anyone who edits its branches would have to keep in step.

## Rules that must always hold
1. If a conversion is called safe, every valid source value is a valid destination value.
2. A conversion that reads padding as data is never called safe, with or without checks. The checks don't read padding either.
3. A conversion that needs stricter alignment than the source guarantees is never called safe, and its checks include the address.
4. Every value counterexample is valid as the source and invalid as the destination.
5. Any layout can safely be viewed as itself.
6. The checks that I'm given pass exactly the source values that are valid as the destination.
7. I get an answer without values being listed, however long my arrays are.

## Other rules
- The destination is read one whole integer at a time, in address order, up to the first that's invalid. An integer with any padding in it reads padding, even if its other bytes already rule it out.
- If several reasons apply, a wrong size comes first, then padding, and then having no valid value.
- If both a value and an address can be wrong, the counterexample is the value.
- If an integer can be wrong in any element of an array, it's checked in every element.
- An integer is aligned to its size, or to 1 if its size isn't a power of two. For a target that differs, use `aligned_to`.
- A negative size or count, an Integer of over 8 bytes, or a slice outside a sample is the caller's mistake, and panics.
- `are_met` is false for bytes that aren't the source's size.
- A printed counterexample shows at most 24 bytes, around the integer that's wrong.
