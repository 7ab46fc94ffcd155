# Notes

## Open questions
None.

## Rules that must always hold
1. Every resource that I give to a value is released exactly once, unless I take it back or the work is stopped. Work that's stopped by a limit or by any panic releases nothing more, even to undo a copy or an assignment. So its resources may leak, but none is released twice.
2. A field that was moved away, was never initialized or is in an inactive case is never released, copied or read.
3. A type that contains an uncopyable field, at any depth, is never copied.
4. A copy or an assignment that fails midway leaves its source, its target, every selected case and all reference counts exactly as they were, and frees only the buffers that it made.
5. A copy that succeeds is whole, and has the same contents as its source, with its own buffers and one more reference for each handle. An assignment to a range that succeeds makes each item in the range such a copy.
6. A call that's refused changes nothing, and asks nothing of my host.
7. An assignment that succeeds releases exactly what it replaced, once each, and only after it has acquired everything.
8. An assignment to a range is one assignment under rules 4 and 7. It leaves its source, and everything outside the range, as they were.
9. A swap acquires and releases nothing, and swapping twice restores both places.
10. Followed as they're shown, the examples release each resource exactly once, even when a budget of steps runs out, a list is long or a handle is refused.
11. Reading a listed name's escapes back gives exactly that name, so different names are never written alike.

## Other rules
- The package keeps a value's bytes itself, so plans can't be run on the host's own memory.
- A type is uncopyable even if its uncopyable field is in an inactive case, or in an array of no items. A copyable part of it can still be copied, or be assigned a copy.
- A copy or a cleanup reaches resources in the order that they were described, and a failed copy releases them in that order too.
- A copy transfers all of a part's bytes in one piece, including those that only an inactive case would use.
- Layouts that were described in the same way, names and kinds included, are interchangeable.
- An assignment may select a case of an empty choice too, and then releases nothing.
- An assignment with several faults is refused for the first of these, as a copy is: an uncopyable source, different layouts, its source's place, its target's place. A swap checks the layouts, then its second place as if that were a move's source, and then its first.
- An assignment to a range is refused first for a place that isn't an array, then for its range, and then in the same order as other assignments.
- A move empties its source, even if that's plain, unless it assigns a place to itself.
- Swapping a case swaps what's in it, and leaves it selected. To swap which case is selected, swap the choices.
- Moving everything out of a case leaves the case selected, so its choice is partial until it's refilled or cleared.
- A part with no bytes is always whole, and is never occupied, as long as it's active.
- An array of no items still has its item's type, so `write` and `read` refuse one whose item isn't plain, and any record around it.
- An item's number in a path may have a sign or leading zeros.
- A listing writes every backslash in a name as `\x5c`, whatever follows it. Each byte of a character that's unsafe to print, such as a control character or U+202E, is written as `\xHH`.
- Clearing an empty place does nothing. Clearing one in an inactive case is refused.
- A layout can have at most 2^56 bytes, and a choice 2^32 cases.
