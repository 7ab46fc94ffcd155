import ./calls { new_calls, refusal_of }
import ./rows { at, give, row_at, with_rows }

test "uncopyable resources can be swapped" {
  with_rows([], (edit value, edit _, edit host) => {
    value.swap_within(at("p"), at("q"))
    expect value.handle(at("p")) == 31 and value.handle(at("q")) == 30
    value.assign_move_within(at("p"), at("q"), edit host)
    expect new_calls(edit host) == "destroy 31"
    expect value.handle(at("p")) == 30 and value.status(at("q")) == :empty
  })
}

test "a swap carries selected cases and empty parts to another value" {
  with_rows([12], (edit value, edit other, edit host) => {
    _ = value.take_handle(at("e.left.name"))
    other.select(at("e.right"))
    give(edit other, "e.right", :buffer, 13, edit host)

    value.swap_with(at("e"), edit other, at("e"))
    expect value.status(at("e")) == :whole and value.handle(at("e.right")) == 13
    expect other.status(at("e")) == :partial and other.status(at("e.left.name")) == :empty
    expect other.read(at("e.left.id")) == [3, 0, 0, 0] and other.handle(at("e.left.owner")) == 22

    other.clear(at("e"), edit host)
    expect new_calls(edit host) == "release 22"
    value.clear(at("e"), edit host)
    expect new_calls(edit host) == "free_buffer 13"
  })
}

test "a swap with an empty place moves a partly moved row on, and a second moves it back" {
  with_rows([10], (edit value, edit _, edit host) => {
    _ = value.take_handle(at("x.name"))
    value.clear(at("e.left"), edit host)
    for (holder, emptied) in [("e.left", "x"), ("x", "e.left")] {
      value.swap_within(at("e.left"), at("x"))
      expect value.status(at(emptied)) == :empty and value.status(at("{holder}.name")) == :empty
      expect value.read(at("{holder}.id")) == [1, 0, 0, 0]
      expect value.handle(at("{holder}.owner")) == 20
    }
  })
}

test "swapping a place with itself changes nothing" {
  with_rows([], (edit value, edit _, edit _) => {
    for path in ["x", "e", "e.left", "stream", "unit", ""] { value.swap_within(at(path), at(path)) }
    expect row_at(value, "x") == (1, 10, 20) and row_at(value, "e.left") == (3, 12, 22)
    expect value.status(at("stream")) == :empty
  })
}

test "a swap needs two active places of one layout, and never selects a case" {
  with_rows([], (edit value, edit other, edit _) => {
    expect value.swap_within(at("e.other"), at("y")) fails :inactive
    expect value.swap_within(at("e.other"), at("e.left")) fails :inactive
    for (one, another, refusal) in rows.misuses() {
      expect refusal_of(() => value.swap_within(one, another)) == refusal
      expect refusal_of(() => other.swap_with(one, edit value, another)) == refusal
    }

    expect row_at(value, "y") == (2, 11, 21) and row_at(value, "e.left") == (3, 12, 22)
  })
}
