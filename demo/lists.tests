fn with_new_list<E>(length: Size, body: fn(Value, edit ListHost) fails E) {
  var heap = ListHost.new()
  with_list(length, edit heap, body) catch _ { panic("a valid call failed") }
  heap.close()
}

fn link_in(node: Value, more: Place) -> u64? {
  if node.status(more) == :whole { node.handle(more) } else { none }
}

// Each node's buffer and owner, from the second node on.
fn nodes_after(first: Value, host: ListHost) -> List<(u64, u64)> {
  (more, owner_place) = (first.layout.place("next.more"), first.layout.place("owner"))
  var nodes = List<(u64, u64)>(), next = link_in(first, more)
  while next is some(handle) {
    nodes.push((handle, host.buffers[handle].handle(owner_place)))
    next = link_in(host.buffers[handle], more)
  }

  nodes
}

test "a copy of a list has its own buffers and references" {
  length = each(1, 100, 200)
  with_new_list(length, (first, edit heap) => {
    nodes = nodes_after(first, heap)
    Value.scoped(first.layout, edit heap, (edit twin, edit host) => {
      twin.copy_from(first.layout.place(), first, first.layout.place(), edit host)
      expect host.buffers.size == 2 * (length - 1) and host.counts[owner] == 2 * length
      expect Set.of(nodes + nodes_after(twin, host)).size == 2 * (length - 1)
    })

    expect heap.buffers.size == length - 1 and heap.counts[owner] == length
    expect nodes_after(first, heap) == nodes
  })
}

test "a copy of a list that's one node too long fails, and is undone" {
  with_new_list(201, (first, edit host) => {
    nodes = nodes_after(first, host)
    var problem: CopyError? = none
    first.clone(edit host).clean_up(edit host) catch CopyError(error) { problem = error }
    expect problem == :too_long
    expect host.buffers.size == 200 and host.counts[owner] == 201
    expect nodes_after(first, host) == nodes
  })
}
