# Reviews

## 2027-01-08, after assignments to ranges (74b4b27)
One small bug, in listings. I found none in copying, moving, assigning, swapping or cleaning up.

### Bugs
1. **A listing doesn't escape a backslash that already looks like an escape, so two cases can get one name.**
   - Input: ``Layout.choice([("\n", Layout.buffer()), (`\x0a`, Layout.counted())]).cleanup_plan()``. The first name is a newline. The second is the four characters `\`, `x`, `0` and `a`.
   - Right answer: `if \x0a, …` for the first and `if \x5cx0a, …` for the second. NOTES.md says that a listing writes the control characters and backslashes in a name as `\xHH`.
   - What it did: it listed `if \x0a, at 4: free_buffer kind 0` and then `if \x0a, at 4: release kind 0`. Likewise `a\b` and `a\x5cb` are both listed as `a\x5cb`, and `C:\x86` keeps its bare backslash.

### Gaps for the owner to decide
README.md or NOTES.md names each of these. I tried them, and each could hurt a user.
- **A host that panics leaks.** With a panic in a range's third `retain`, inside `Value.scoped` and `tasks.isolated`, the program went on. Neither the two new references nor the value's own was released.
- **A host's own `Refusal` looks like a misuse.** A range whose third `retain` failed with `not_whole` was undone correctly. But its caller saw just what it would for a source that isn't whole, though the host had made two retains and two releases.
- **A handle that's given twice is freed twice.** After `put_handle(b, value.handle(a))`, which is an easy slip for `take_handle`, the cleanup called `free_buffer` twice on one buffer.
- **Running out of memory stops the program.** `Value.new` of a valid layout of 2^50 bytes did, with no failure to catch. Checking `size()` first isn't quite enough, since a range also allocates twice its size: filling an empty array of 4.4 GB peaked at 8.6 GB.
- **Changing a case takes time in proportion to the choice's largest case,** even if that's never used. Two assignments between small cases took 0.1 µs beside a case of 100 rows, and 75 µs beside one of three million. `clear` and `select` are alike.

### What I tried
All of it ran from a separate program that added the package with `stet add`.
- README.md's example, which prints what it says.
- 240,000 random calls on 4,000 layouts, rich in parts with no bytes, empty choices, repeated layouts and arrays of about 64 items. They had failing hosts, misuses and the extreme Ints as bounds, and about 3,400 filled a range. Nothing panicked or leaked, each copy or move that I compared had its source's contents, and no failure changed a part or a count.
- Two million levels of records, arrays, choices and a mix: describing, finding a part, listing, cleaning up an empty value and dropping the layout took 8 s at most.
- Ranges of 100 million single bytes (0.6 s), of 4.4 GB (9 s) and of 2^56 items with no bytes, each with its source inside it.
- Ranges, assignments, swaps and finding a part, with the rest of the value 30,000 times larger. Apart from changing a case, none took much longer.
- Odd paths and names, such as `-0`, `+1`, `0.`, a number too large for an Int, and backslashes.

## 2027-01-08, a second look at the same code (38e0172)
I looked where the review above didn't, and found no new bug. Its bug in listings is still open.

### Gaps for the owner to decide
I saw each of these. The first two are named nowhere, and README.md or NOTES.md names the others.
- **A limit on CPU time or memory leaks, even with a host that never panics.** I repeated a range of 1,000 counted handles inside `Value.scoped`, under `tasks.isolated` with 200 ms of CPU time, as an interpreter might run a script. It was stopped, and the program went on with 1,285 references never released. A memory limit that stopped a range leaked the value's one reference too. README.md only warns of a host's panic.
- **A long linked list stops the program as it's cleaned up.** My host held values in its buffers, as core/host.stet allows and tests/boxes.tests does, and its `free_buffer` called `clean_up`. A list of 200,000 was freed, but one of 300,000 ended with "The recursion is too deep". That recursion is the host's own, but nothing warns of it, and NOTES.md says of layouts that nesting has no limit.
- **A name that's used as a path can reach the wrong part, with no warning.** Take a record of buffers named `"a.b"` and `""`, and a record `a` with a buffer `b`. `handle(place("a.b"))` gave the inner buffer, and `clear(place(""), host)` freed all three.
- **A refused `put_handle` is an easy leak.** With b occupied, `value.put_handle(b, value.take_handle(a))` failed, and a's buffer was never freed. The handle is still the caller's, but the refusal doesn't carry it. demo/main.stet passes new handles straight to `put_handle` in that way.
- **Copying or swapping a choice costs as much as its largest case,** even if it holds a case with no bytes. Beside an unused case of three million rows, assigning a copy of `nil` took 22 ms, and swapping two took 34 ms. Beside one of 100 rows, the assignment took 0.1 µs.
- **Filling nested choices takes quadratic time,** since each call tests every tag around it. 20,000 levels took 1.2 s, 40,000 took 6 s, and 100,000 took 52 s. Cloning that last value and cleaning up the clone took 73 ms.

### What I tried
All but the last two ran from a separate program that added the package with `stet add`.
- Nearly 60 programs that drop, duplicate, alias or forge a value, a place or a layout: through lists, maps, optionals, patterns, generics, failures, `Value.scoped` and a call that fails between two clones. The compiler rejected them all. Sorting values in a list, swapping them and returning one from `Value.scoped` leaked nothing.
- Full values of a million levels of records, 100,000 levels of choices and a million fields. Each was cloned, failed a clone at its last resource, and was assigned to a range, swapped and moved. Every count was right.
- Each case in turn of a choice of a million, and the listing of a choice whose million cases are each that choice (0.6 s).
- 200 tasks that cloned one source and filled ranges at once, with hosts that wait. 84 ran out of time on the way, and nothing leaked.
- Layouts at and just over 2^56 bytes, and the last item of such a layout.
- Listings with names that are empty, are 200 KB long, or have ASCII or Unicode control characters.
- `FakeHost` in a user's test, and `stet release` of a user's program.
- The demo and test/large.stet as JavaScript. The demo printed the same, and the large run passed.
- The benchmark's six single-row timings from before and after ranges were added, twelve runs each. Their best times are within 3%.
