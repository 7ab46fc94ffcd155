// A place is a part of a layout, resolved ahead of time so that using it needs no search.

import ./layout { Digest, Layout, Part }

// A field, a case or an item at any depth, or a whole value. It works with every value of the
// layout that it came from.
pub type Place {
  internal root: Digest,
  pub readonly layout: Layout,
  internal at: Size = 0,
  internal flag: Size = 0,

  // The innermost case that has to be active for it to exist.
  internal condition: Frozen<Condition>? = none,

  // It's all that this case holds, and not something inside that.
  internal is_case: Bool = false,
}

// The choice that starts at this byte and has these flags must have this tag, and any case
// around it must be active too. Places share these, so finding a part allocates only for a case.
internal data Condition {
  at: Size,
  flag: Size,
  end_flag: Size,
  tag: u32,
  outer: Frozen<Condition>?,
}

pub data NoSuchPart { name: Text }

NoSuchPart is Shown {
  fn text(self) -> Text { "there's no field, case or item \"{@name}\"" }
}

internal fn find(root: Layout, path: Str) -> Place fails NoSuchPart {
  var place = Place { root: root.shape.digest, layout: root }
  if path.is_empty() { return place }
  for name in path.split('.') { place.enter(name) }
  place
}

// The field or the case with this name, which may have dots in it.
pub fn Place.part(self, name: Str) -> Place fails NoSuchPart {
  var place = copy self
  place.enter(name)
  place
}

// An item of an array, counting from 0.
pub fn Place.item(self, index: Int) -> Place fails NoSuchPart {
  var place = copy self
  if not place.enter_item(index) { fail NoSuchPart { name: "{index}" } }
  place
}

internal fn Place.end(self) -> Int { @at + @layout.shape.size }
internal fn Place.end_flag(self) -> Int { @flag + @layout.shape.flag_count }

fn Place.enter(edit self, name: Str) fails NoSuchPart {
  shape = @layout.shape
  match shape.form {
    :record(fields) => {
      position = fields.positions.get(name) else fail NoSuchPart { name }
      @enter_part(fields.list[position], is_case: false)
    }
    :choice(cases) => {
      position = cases.positions.get(name) else fail NoSuchPart { name }
      @condition = Frozen.of(Condition {
        at: @at,
        flag: @flag,
        end_flag: @end_flag(),
        tag: u32(position),
        outer: @condition,
      })

      @enter_part(cases.list[position], is_case: true)
    }
    :array(_, _) => {
      index = name.to_int() else fail NoSuchPart { name }
      if not @enter_item(index) { fail NoSuchPart { name } }
    }
    :plain | :resource(_) => fail NoSuchPart { name }
  }
}

fn Place.enter_part(edit self, part: Part, is_case: Bool) {
  @at += part.at
  @flag += part.flag
  @layout = part.layout
  @is_case = is_case
}

// Returns false, and stays where it is, if there's no such item.
fn Place.enter_item(edit self, index: Int) -> Bool {
  :array(item, count) = @layout.shape.form else return false
  if not 0 <= index < count { return false }
  @at += index * item.shape.size
  @flag += index * item.shape.flag_count
  @layout = item
  @is_case = false
  true
}
