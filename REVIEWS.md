# Reviews

## 2027-01-08, after assignments to ranges (74b4b27)
One small bug, in listings. I found none in copying, moving, assigning, swapping or cleaning up.

### Bugs
1. **A listing doesn't escape a backslash that already looks like an escape, so two cases can get one name.**
   - Input: ``Layout.choice([("\n", Layout.buffer()), (`\x0a`, Layout.counted())]).cleanup_plan()``. The first name is a newline. The second is the four characters `\`, `x`, `0` and `a`.
   - Right answer: `if \x0a, …` for the first and `if \x5cx0a, …` for the second. NOTES.md says that a listing writes the control characters and backslashes in a name as `\xHH`.
   - What it did: it listed `if \x0a, at 4: free_buffer kind 0` and then `if \x0a, at 4: release kind 0`. Likewise `a\b` and `a\x5cb` are both listed as `a\x5cb`, and `C:\x86` keeps its bare backslash.

### Gaps for the owner to decide
README.md or NOTES.md names each of these. I tried them, and each could hurt a user.
- **A host that panics leaks.** With a panic in a range's third `retain`, inside `Value.scoped` and `tasks.isolated`, the program went on. Neither the two new references nor the value's own was released.
- **A host's own `Refusal` looks like a misuse.** A range whose third `retain` failed with `not_whole` was undone correctly. But its caller saw just what it would for a source that isn't whole, though the host had made two retains and two releases.
- **A handle that's given twice is freed twice.** After `put_handle(b, value.handle(a))`, which is an easy slip for `take_handle`, the cleanup called `free_buffer` twice on one buffer.
- **Running out of memory stops the program.** `Value.new` of a valid layout of 2^50 bytes did, with no failure to catch. Checking `size()` first isn't quite enough, since a range also allocates twice its size: filling an empty array of 4.4 GB peaked at 8.6 GB.
- **Changing a case takes time in proportion to the choice's largest case,** even if that's never used. Two assignments between small cases took 0.1 µs beside a case of 100 rows, and 75 µs beside one of three million. `clear` and `select` are alike.

### What I tried
All of it ran from a separate program that added the package with `stet add`.
- README.md's example, which prints what it says.
- 240,000 random calls on 4,000 layouts, rich in parts with no bytes, empty choices, repeated layouts and arrays of about 64 items. They had failing hosts, misuses and the extreme Ints as bounds, and about 3,400 filled a range. Nothing panicked or leaked, each copy or move that I compared had its source's contents, and no failure changed a part or a count.
- Two million levels of records, arrays, choices and a mix: describing, finding a part, listing, cleaning up an empty value and dropping the layout took 8 s at most.
- Ranges of 100 million single bytes (0.6 s), of 4.4 GB (9 s) and of 2^56 items with no bytes, each with its source inside it.
- Ranges, assignments, swaps and finding a part, with the rest of the value 30,000 times larger. Apart from changing a case, none took much longer.
- Odd paths and names, such as `-0`, `+1`, `0.`, a number too large for an Int, and backslashes.
