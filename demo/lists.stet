// Builds a linked list in a ListHost's buffers.

import cleanup_plans { Host, Layout, Place, Value }
import ./list_host { CopyError, ListHost }

// Each node has its own reference to this.
pub const owner: u64 = 20

// Lends `body` the first node of a list, and then cleans the list up.
pub fn with_list<E>(length: Size, edit heap: ListHost, body: fn(Value, edit ListHost) fails E) {
  require length >= 1

  next = Layout.choice([("end", Layout.plain(0)), ("more", Layout.buffer())])
  node = Layout.record([("owner", Layout.counted()), ("next", next)])
  (owner_place, end, more) = (node.place("owner"), node.place("next.end"), node.place("next.more"))
  Value.scoped(node, edit heap, (edit first, edit host) => {
    first.select(end)
    put_owner(edit first, owner_place, edit host)
    for _ in 1..length {
      rest = host.add_buffer(replace(edit first, Value.new(node)))
      {
        first.select(more)
        first.put_handle(more, rest)
      } catch refusal {
        host.free_buffer(0, rest)
        fail refusal
      }

      put_owner(edit first, owner_place, edit host)
    }

    body(first, edit host)
  })
}

fn put_owner(edit node: Value, place: Place, edit host: ListHost) {
  host.retain(0, owner)
  node.put_handle(place, owner) catch refusal {
    host.release(0, owner)
    fail refusal
  }
}
