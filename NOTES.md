# Notes

## Open questions
- **Who keeps a value's bytes?** The spec doesn't say. Here the package does, beside the record of what's initialized, so that nothing can change one without the other. Plans can't be run on the host's own memory, and layouts are packed, with no C alignment.
- **Is a type copyable if its uncopyable field is in an inactive case, or in an array of no items?** It's taken to contain that field, so it isn't. A copyable part of it can still be copied.
- **Does "moved away" have to be told from "never initialized"?** Here both are just empty.
- **Should a host's failure be wrapped?** Here a copy passes it on as it is. So if a host fails with a `Refusal`, as one that clones values of its own easily could, the copy is undone but looks as if it had been refused. Wrapping would tell the two apart, and change every caller's `catch`.
- **May a name be empty, or have a dot in it?** Here it may, and only `part` finds it. `place("a.b")` is always the b in a, even if a field is named "a.b", and `place("")` is the whole value. The alternative is to refuse such names.

## Rules that must always hold
1. Every resource that I give to a value is released exactly once, unless I take it back.
2. A field that was moved away, was never initialized or is in an inactive case is never released, copied or read.
3. A type that contains an uncopyable field, at any depth, is never copied.
4. A copy that fails midway leaves the source and all reference counts exactly as they were, and frees only the buffers that it made.
5. A copy that succeeds has the same contents as its source, with its own buffers and one more reference for each handle.
6. A call that's refused changes nothing, and asks nothing of my host.

## Other rules
- A copy or a cleanup reaches resources in the order that they were described, and a failed copy releases them in that order too.
- A copy transfers all of a part's bytes in one piece, including those that only an inactive case would use.
- Layouts that were described in the same way, names and kinds included, are interchangeable. They're compared by SHA-256.
- Nothing but `write` overwrites. To assign to a place or to change its case, `clear` it first.
- A move empties its source, even if that's plain.
- Moving everything out of a case leaves the case selected, so its choice is partial until it's refilled or cleared.
- A part with no bytes is always whole, and is never occupied, as long as it's active.
- An array of no items still has its item's type, so `write` and `read` refuse one whose item isn't plain, and any record around it.
- An item's number in a path may have a sign or leading zeros.
- A listing writes the control characters and backslashes in a name as `\xHH`.
- Clearing an empty place does nothing. Clearing one in an inactive case is refused.
- A handle that `put_handle` refuses is still the caller's. The package can't tell if one handle is given to it twice.
- A layout can have at most 2^56 bytes, and a choice 2^32 cases. Nesting has no limit.
