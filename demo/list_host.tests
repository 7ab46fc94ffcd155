import cleanup_plans { Layout, Place }
import random { Rng }

// A node has one child for each of its places.
data Node { layout: Layout, children: List<Place> }

fn node_with(count: Size) -> Node {
  layout = Layout.array(Layout.buffer(), count)
  Node { layout, children: List.filled_by(count, i => layout.place("{i}")) }
}

// Makes `root`, which starts as a leaf, a tree whose longest path has `height` nodes. That path
// goes through a random child of each node, and the other children are leaves.
fn grow(edit root: Value, height: Int, edit host: ListHost, edit rng: Rng) {
  nodes = List.filled_by(4, count => node_with(count))
  for _ in 1..height {
    node = nodes[1 + rng.below(3)]
    rest = host.add_buffer(replace(edit root, Value.new(node.layout)))
    way = rng.below(node.children.size)
    for i, child in node.children {
      root.put_handle(
        child,
        if i == way { rest } else { host.add_buffer(Value.new(nodes[0].layout)) },
      )
    }
  }
}

// The host panics at a second free, and `close` panics if a buffer is left.
fn with_tree<E>(height: Int, seed: u64, body: fn(Value, edit ListHost) fails E) {
  var heap = ListHost.new(), rng = random.new(seed)
  Value.scoped(node_with(0).layout, edit heap, (edit root, edit host) => {
    grow(edit root, height, edit host, edit rng)
    body(root, edit host)
  }) catch _ {
    panic("a valid call failed")
  }

  heap.close()
}

// A failed copy has to leave the host able to make the next one, so this tries twice.
fn check_copies(height: Int, root: Value, edit host: ListHost) {
  before = Set.of(host.buffers.map((handle, _) => handle))
  for _ in 0..2 {
    var problem: CopyError? = none
    {
      twin = root.clone(edit host)
      expect host.buffers.size == 2 * before.size
      twin.clean_up(edit host)
    } catch CopyError(error) {
      problem = error
    }

    expect problem == if height > 200 { :too_long } else { none }
    expect host.buffers.size == before.size and host.buffers.all((handle, _) => before.has(handle))
  }
}

test "a tree is copied just when it's short enough, and each buffer is freed once" (seed: u64) {
  height = each(1, 2, 199, 200, 201, 1_001)
  with_tree(height, seed, (root, edit host) => check_copies(height, root, edit host))
}

test "a tree that's too deep for the stack isn't copied, and is freed" {
  set_time_limit(120s)
  with_tree(300_000, 1, (root, edit host) => check_copies(300_000, root, edit host))
}

test "a buffer that can't be copied is the host's own failure" {
  var heap = ListHost.new()
  handle = heap.add_buffer(Value.new(Layout.plain(1)))
  expect heap.clone_buffer(0, handle) fails :refused(:not_whole)
  heap.free_buffer(0, handle)
  heap.close()
}
