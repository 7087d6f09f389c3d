# Notes

## Open questions
SPEC.md leaves these open. Each has the answer that the package gives today.
- **May the destination be shorter than the source?** Not for `check`, which calls any difference in size unusable, so that no bytes are dropped by accident. `check_prefix` allows it.
- **Is stricter alignment unusable, or a check?** It's a check, since an address can be tested at run time.
- **What if only some cases of a union have padding where the destination has data?** That's unusable, unless an earlier integer of the destination rejects all of those cases. Checks test the destination's rules, and never narrow the source further.
- **Where is a union's tag?** At its start. A tag that follows its payload, or hides in the middle of one, can't be described.
- **May the view be written through?** The answer is about reading. To write, the reverse conversion has to be safe too.

## Rules that must always hold
1. If a conversion is called safe, every valid source value is a valid destination value.
2. A conversion that reads padding as data is never called safe, with or without checks. The checks don't read padding either.
3. A conversion that needs stricter alignment than the source guarantees is never called safe, and its checks include the address.
4. Every value counterexample is valid as the source and invalid as the destination.
5. Any layout can safely be viewed as itself.
6. The checks that I'm given pass exactly the source values that are valid as the destination.
7. I get an answer without values being listed, however long my arrays are.
