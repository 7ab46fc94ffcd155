# cleanup_plans

This package copies, moves and cleans up an interpreter's records, whose types are only known at run time. A record can mix plain bytes with *resources*, such as owned buffers and counted handles. The package sees that each resource is released exactly once, even if some fields were moved away or a copy failed midway.

You describe a type as a `Layout`, and the package derives a compact *plan* from it: one bulk copy of the bytes, and a step for each run of resources. A `Value` holds the data for a layout, and a `Place` names a part of it. You supply a `Host`, which the plan asks to clone, retain or release each resource.

A value tracks which of its parts are initialized. A part is *whole* if all of it is, *empty* if none of it is, and *partial* in between. A field that was moved away is empty, just like one that was never initialized. A *choice* holds at most one of its cases, and a part of any other case is *inactive*.

**A value is only cleaned up if your work returns or fails.** Work that's stopped by a limit on time or memory, or by any panic, releases nothing more, even inside `Value.scoped`. So its resources may leak, but none is released twice. To end a runaway script with no leak, give it [a budget of steps](#ending-a-runaway-script).

## A first program
This program describes a pair of orders, and prints the plan for copying it. It then fills one order, copies it, moves a field out, assigns over what's left and cleans up.

```stet
import local/cleanup_plans { Host, Layout, Value }

// This host has one counted object, and no other resources.
type Heap { count: Int }

Heap is Host {
  fn retain(edit self, _kind: u32, _handle: u64) fails nothing { @count += 1 }
  fn release(edit self, _kind: u32, _handle: u64) { @count -= 1 }
  fn clone_buffer(edit self, _kind: u32, _handle: u64) -> u64 fails nothing { panic("no buffers") }
  fn free_buffer(edit self, _kind: u32, _handle: u64) { panic("no buffers") }
  fn destroy(edit self, _kind: u32, _handle: u64) { panic("nothing is uncopyable") }
}

fn main() {
  order = Layout.record([("id", Layout.plain(4)), ("customer", Layout.counted())])
  pair = Layout.array(order, 2)
  Console.print(pair.copy_plan() else "A pair can't be copied.")
  var heap = Heap { count: 1 }

  // The value is cleaned up when the closure returns or fails, but not if it's stopped.
  Value.scoped(pair, edit heap, (edit value, edit host) => {
    // The value takes over our reference. If that's refused, it's still ours to release.
    value.put_handle(pair.place("0.customer"), 42) catch refusal {
      host.release(0, 42)
      fail refusal
    }

    value.write(pair.place("0.id"), u32(7).le_bytes())
    value.copy_within(pair.place("1"), pair.place("0"), edit host)
    _ = value.take_handle(pair.place("0.customer"))  // This reference is ours again.
    Console.print("{host.count} references, and the pair is {value.status(pair.place())}")

    // This is `pair[0] = pair[1]`. Its target may be in use, and a failed copy leaves it alone.
    value.assign_copy_within(pair.place("0"), pair.place("1"), edit host)
    Console.print("{host.count} references, and the pair is {value.status(pair.place())}")
  })

  Console.print("{heap.count} reference")
  heap.release(0, 42)  // That's the one that we took back.
}
```

To run it from this folder, use `stet run demo/readme.stet`. To run it in a project of your own, use these commands, where DIR is the full path of this folder:

```sh
stet new orders tool empty
cd orders
stet add DIR local/cleanup_plans
# Replace src/main.stet with the program above.
stet run
```

It prints this:

```text
copy 24 bytes
at 4, 2 times, every 12: retain kind 0

2 references, and the pair is partial
3 references, and the pair is whole
1 reference
```

The first two lines are the plan. It copies all 24 bytes at once, and then retains the handles at bytes 4 and 16. `stet run demo/main.stet` goes on to buffers, choices and a copy that runs out of memory.

If your buffers will hold values of their own, read about [long lists](#long-lists) before you write your host, since the obvious host can overflow the stack.

## Layouts and places
These functions of `Layout` describe a type.

| Layout | Bytes | A copy calls | A cleanup calls |
|-|-|-|-|
| `plain(size)` | `size` | | |
| `buffer(kind)` | 8 | `clone_buffer`, which may fail | `free_buffer` |
| `counted(kind)` | 8 | `retain`, which may fail | `release` |
| `uncopyable(kind)` | 8 | It's refused | `destroy` |
| `record(fields)`, `array(item, count)` | Its parts', with no padding | Each part's | Each initialized part's |
| `choice(cases)` | 4, and its largest case's | The active case's | The active case's |

A resource is a u64 handle, and `kind` is a number of yours that's passed to the host with it. `copy_plan()`, `move_plan()` and `cleanup_plan()` list a layout's steps. If a description comes from untrusted input, look at its `size()` before you make a value of it, since running out of memory stops the program.

`layout.place("rows.3.note.text")` finds a part by its fields, items and cases, and `layout.place()` or an empty path gives the entire value. `place.part(name)` and `place.item(index)` go further in. A path is split at every dot, so use `part` for a name that may be empty or have a dot in it. Find a place once, and keep it.

## Values
A call whose name ends in `_from` or `_with` works between two values, and one that ends in `_within` works between two places of one value.

| Call | What it does |
|-|-|
| `Value.new(layout)`, `clean_up(host)` | Starts an empty value, and ends it. A program that forgets `clean_up` doesn't compile, and `Value.scoped` does both. |
| `write(place, bytes)`, `read(place)` | Initializes or overwrites plain bytes, and gets them. |
| `put_handle(place, handle)`, `take_handle(place)`, `handle(place)` | Gives an empty place a resource, takes one back, and looks at one. **A handle that's refused is still yours to release,** and the host is asked nothing. To get one from one place to another, use a move. |
| `select(case)`, `selected(choice)` | Activates a case of an empty choice, and says which is active. |
| `move_from(target, source, part)`, `move_within(target, part)` | Moves a whole part to an empty place. |
| `copy_from(target, source, part, host)`, `copy_within(target, part, host)`, `clone(host)` | Copies a whole part to an empty place, or a whole value to a new one. If the host fails, it releases what it acquired, and passes on the host's failure. |
| `assign_copy_from(target, source, part, host)`, `assign_copy_within(target, part, host)` | Copies a whole part, and only then releases what the target still owned. If the host fails, it releases what it acquired, and passes on the host's failure with nothing changed. |
| `assign_range_from(array, start, end, source, part, host)`, `assign_range_within(array, start, end, part, host)` | Gives each item from `start` up to, but not including, `end` its own copy of a whole part, and only then releases what those items still owned. If the host fails, it releases what it acquired, and passes on the host's failure with no item changed. |
| `assign_move_from(target, source, part, host)`, `assign_move_within(target, part, host)` | Releases what the target still owned, and moves a whole part there. |
| `swap_with(place, other, other_place)`, `swap_within(one, other)` | Exchanges two active places, with their selected cases and their empty parts. |
| `clear(place, host)` | Releases what a place still owns, and leaves it empty. |
| `status(place)` | Says if it's `whole`, `partial`, `empty` or `inactive`. |

A move is the safe way from one place to another. If `value.move_within(b, a)` is refused, `a` still owns its handle, but a refused `put_handle` leaves you with the one that you took from `a`. So wherever you give a value a handle, release it if that's refused:

```stet
pub fn put_buffer<H: Host>(edit value: Value, at: cleanup_plans.Place, handle: u64, edit host: H) {
  value.put_handle(at, handle) catch refusal {
    host.free_buffer(0, handle)
    fail refusal
  }
}
```

An assignment's target may be whole, partial or empty, and assigning a whole place to itself does nothing. The target may also be an inactive case of an active choice. That selects the case, and releases what the choice still owned. The source may be in the old case, so `e = Right(e.left.name)` is `value.assign_move_within(e.part("right"), e.part("left").part("name"), edit host)`.

`rows[2..9] = blank` is `value.assign_range_within(rows, 2, 9, blank, edit host)`. If the source is an item in the range, that item stays as it is. The array has to be active, even if it's a case. A place that isn't an array is refused as `not_array`, and a range without 0 ≤ start ≤ end ≤ the number of items as `out_of_range`. An empty range does nothing, but a misuse is still refused.

A misuse, such as a second move of one field, fails with a `Refusal`. Give your host's failures a type of their own, or you can't tell them from those. For your own tests, the package has a `FakeHost` that panics at a double release.

## Ending a runaway script
A limit of `tasks.isolated` stops a script with no cleanup. So have your interpreter count its steps, and fail when they run out. That's an ordinary failure, and `Value.scoped` cleans up before it passes it on.

```stet
pub type Instruction = assign_to_all(Int) | jump_to(Int)
pub data OutOfSteps {}

// Runs a script on four counted handles. Item 0 takes over the caller's reference to `argument`.
pub fn run_script<H: Host>(script: [Instruction], argument: u64, max_steps: Size, edit heap: H) {
  items = Layout.array(Layout.counted(), 4).place()
  Value.scoped(items.layout, edit heap, (edit value, edit host) => {
    value.put_handle(items.item(0), argument) catch refusal {
      host.release(0, argument)
      fail refusal
    }

    var next = 0, steps_left = max_steps
    while script.get(next) is some(instruction) {
      if steps_left == 0 { fail OutOfSteps {} }
      steps_left -= 1
      next += 1
      match instruction {
        :assign_to_all(i) => value.assign_range_within(items, 0, 4, items.item(i), edit host)
        :jump_to(target) => next = target
      }
    }
  })
}
```
The script `[:assign_to_all(0), :jump_to(1)]` retains its argument three times, and then loops. When its `max_steps` run out, the argument is released four times, and the caller gets `OutOfSteps`.

If you keep limits too, choose a budget that runs out well before they do, and charge more for a step that copies more. For memory, have `clone_buffer` fail when your heap is full, as demo/main.stet does. Have a script's own errors fail too, and not panic.

## Long lists
Only a layout's nesting has no limit. Your host may keep values in its buffers, to make a linked list or a tree. But if `free_buffer` cleans up the value inside and `clone_buffer` clones it, they recurse once for each node. **A long list then overflows the stack,** which ends your program with "The recursion is too deep". 300,000 nodes are enough, and far fewer on a small stack.

So copy the host in [demo/list_host.stet](demo/list_host.stet), and change its import to `local/cleanup_plans`. demo/lists.stet builds a list with it.
- **It frees a list of any length.** A `free_buffer` that comes during another only queues its buffer, and the outer one frees the queue before it returns.
- **It copies a list of up to 200 nodes,** counting the value that you copy. For a tree, that's the longest path. A longer one fails with the host's own `CopyError.too_long`, and the copy is undone like any other that fails. That length fits JavaScript's stack too, and a native program can raise `max_copy_length`.

## What's proved, and what's only tested
`stet prove --thorough` checks the claims, which start in core/value.stet, and `stet test --thorough --scripts` runs the tests. The prover calls some claims empty or not built for the hosts in demo/, bench/ and test/, which keep no history or never fail. It proves them in full for the host in proved.stet, which wraps any other.

These rules are proved, for every layout and every host:
- **Each resource is released exactly once,** unless you take it back or your work is stopped. That holds for any series of calls on two values, misuses and failed copies included. A value owns what's in its initialized, active fields. `clear` and `clean_up` release just that, in order, with the right operation, kind and handle, so a moved or inactive field is never released.
- **A copy that succeeds** has cloned or retained each of its source's resources once, and owns what the host gave it. Its other bytes are the source's.
- **A copy that fails** has released just what it had acquired, and only after its last clone or retain. Its source is unchanged, and its target is still empty.
- **An assignment that succeeds** leaves its target active and whole, with the source's contents. It has released just what it replaced, in order, and only after it has acquired everything. A part that's moved out of the old case isn't released. Assigning a place to itself changes no value and no host.
- **An assignment to a range** leaves each item in it whole, with the source's contents. Each item gets its own clones and retains, in item order, unless it's the source itself. The source, and everything outside the range, are as they were.
- **An assignment that fails,** to one place or to a range, has released just what it had acquired. Both values are exactly as they were.
- **A swap** gives each place exactly what the other had, and neither makes nor loses a resource. Swapping twice restores both places.
- A record, a choice or an array is copyable just when all the layouts in it are, and every copy of an uncopyable layout is refused.
- A call is refused just when it's a misuse, and then it changes no value and no host. If it's your host that fails with a `Refusal`, that counts as a copy that fails.
- A call stores, moves or returns exactly the bytes or the handle that it should, and changes nothing outside the places that it names. Selecting a case, by `select` or by an assignment, also changes that case's choice.
- A part is `whole` just when all of its active fields and tags are initialized.
- A layout has the parts that were described, and its fields and items don't overlap. A description is refused only if it repeats a name or is too large. `place`, `part` and `item` find just the part that's named, and fail only if there's none.
- Describing a layout, deriving its plan and finding a part never panic, as long as memory lasts.

The proofs stop here:
- **Telling layouts apart.** Layouts are compared by a SHA-256 digest of their descriptions. The rules about values, including that a wrong layout or another layout's place is refused, suppose that different layouts have different digests. That a digest covers all of a description is only tested.
- **Your host.** The proofs say what it's asked to do. It has to do that, and acquire nothing in an operation that fails. If you give a value one handle twice, it's released twice.
- **Panics and limits.** All but the last rule are about calls that return or fail. It's only tested that a value's calls and the listings don't panic, and that no call loops forever. If a limit or any panic stops your work, the values in use are lost without a cleanup. That nothing is then released twice is only tested.

These rules are only tested too:
- Each misuse gets the right `Refusal`, and each kind of failure prints its message.
- `Value.scoped` cleans up when its body returns or fails, and `FakeHost` panics when a resource is misused.
- The examples release each resource exactly once, and the first program prints what this page shows.
- Plans are compact, their listings match their layouts, and each listed name reads back as itself.
- A call's time doesn't depend on the other fields and items of its value.
- The compiler rejects a program that drops or duplicates a value.

The tests also compare each host call and each part with a plain model, on random layouts, calls and failures, and they stop work at each call to its host. The largest have a million rows, 100,000 fields, 20,000 levels of nesting and a list of a million nodes.

## Speed
These times are from bench/main.stet, whose host only counts. Its row has 68 bytes and three resources, one of them in a choice.

| Work | About |
|-|-|
| Move a row | 11 ns |
| Copy a row and clean it up | 50 ns |
| Swap two rows | 17 ns |
| Assign a row by moving, within a value | 50 ns |
| Assign a copy over a whole row | 75 ns |
| Clone an array of a million rows and clean it up | 65 ms |
| The same for a million counted handles | 4 ms |

**Copying, swapping, clearing or changing the case of a choice takes time for its largest case,** even if that case is never used. Beside an unused case of three million rows, assigning a copy of a choice that held no bytes took 22 ms, and two assignments between small cases took 75 µs.

A call also tests the tag of each choice that its place is inside, so filling deeply nested choices takes quadratic time. 20,000 levels took about a second, and 100,000 took about a minute.

A value takes its layout's size, and at most one bit more for each plain field, resource and tag. An assignment allocates its source's size while it runs, unless it's a move between two values. A swap allocates nothing.

An assignment to a range allocates twice the range's size while it runs. For seven rows, it takes about a third longer than a call for each. For a million rows of 20 bytes, it takes about a third less.
