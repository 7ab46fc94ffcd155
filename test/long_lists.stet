// Frees and copies a list of a million nodes, with the host that README.md points to.

import cleanup_plans { Value }
import /demo/list_host { CopyError, ListHost }
import /demo/lists { owner, with_list }

const length = 1_000_000

fn check_list(host: ListHost) {
  if host.buffers.size != length - 1 or host.counts[owner] != length { panic("the list is wrong") }
}

fn fail_to_copy(first: Value, edit host: ListHost) {
  check_list(host)
  first.clone(edit host).clean_up(edit host) catch CopyError.too_long { return check_list(host) }
  panic("the copy should have failed")
}

// The host panics if a buffer is freed twice, or if its owner is released too often. So if it ends
// with nothing, it made just the right calls.
fn main() {
  var heap = ListHost.new()
  start = Clock.monotonic()
  with_list(length, edit heap, (first, edit host) => fail_to_copy(first, edit host)) catch _ {
    panic("a valid call failed")
  }

  heap.close()
  Console.print("built, failed to copy and freed a million nodes in {Clock.monotonic() - start}")
}
