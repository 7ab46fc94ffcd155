// A place is a part of a layout, resolved ahead of time so that using it needs no search.

import ./layout { Digest, Layout, Part }
import ./memory { Memory }
import ./site { Site }
import ./span { Span }

// A field, a case or an item at any depth, or an entire value. It works with every value of the
// layout that it came from.
pub type Place {
  internal readonly root: Digest,
  pub readonly layout: Layout,
  internal readonly at: Size = 0,
  internal readonly flag: Size = 0,

  // The innermost case that has to be active for it to exist.
  internal readonly condition: Frozen<Condition>? = none,

  // It's all that this case holds, and not something inside that.
  internal readonly is_case: Bool = false,
  internal readonly site: ProofOnly<Site>,
}
  claim @root == @site.root().shape.digest and identical(@layout, @site.layout())
  claim @at == @site.at() and @flag == @site.flag()
  claim @at + @layout.shape.size <= 1 << 56 and @flag + @layout.shape.flag_count <= 1 << 56
  claim @is_case == @site.is_case()
  claim is_condition_for(@condition, @site)

// The choice that has this layout, first byte and flags must have this tag, and any case around it
// must be active too. Places share these, so finding a part allocates only for a case.
internal data Condition {
  layout: Layout,
  at: Size,
  flag: Size,
  end_flag: Size,
  tag: u32,
  outer: Frozen<Condition>?,
}

pub data NoSuchPart { name: Text }

NoSuchPart is Shown {
  fn text(self) -> Text { "there's no field, case or item \"{@name}\"" }
}

internal fn find(root: Layout, path: Str) -> Place fails NoSuchPart {
  var place = Place { root: root.shape.digest, layout: root, site: proof_only(:top(root)) }
  if path.is_empty() { return place }
  for name in path.split('.') {
    invariant identical(followed(place.site, _rest.remaining()), site_at(root, path))

    place.enter(name)
  }

  place
}

// The field or the case with this name, which may have dots in it.
pub fn Place.part(self, name: Str) -> Place fails NoSuchPart {
  claim never panics
  claim if succeeds {
    result.site is :inside(parent, i) and identical(parent, @site) and is_named(@layout, i, name)
  }

  claim if fails {
    every i in 0..@layout.shape.part_count() { not is_named(@layout, i, name) }
  }

  var place = copy self
  place.enter(name)
  place
}

// An item of an array, counting from 0.
pub fn Place.item(self, index: Int) -> Place fails NoSuchPart {
  claim never panics
  claim succeeds == (@layout.shape.form is :array(_, count) and 0 <= index < count)
  claim if succeeds { identical(result.site, Site.inside(@site, index)) }

  var place = copy self
  if not place.enter_item(index) { fail NoSuchPart { name: "{index}" } }
  place
}

internal fn Place.end(self) -> Int { @at + @layout.shape.size }
internal fn Place.end_flag(self) -> Int { @flag + @layout.shape.flag_count }

fn Place.enter(edit self, name: Str) fails NoSuchPart {
  claim if position_of(old @layout, name) is some(i) {
    succeeds and identical(@site, Site.inside(old @site, i))
  } else {
    fails
  }

  shape = @layout.shape
  match shape.form {
    :record(fields) => {
      position = fields.positions.get(name) else fail NoSuchPart { name }
      @enter_part(fields.list[position], position, is_case: false)
    }
    :choice(cases) => {
      position = cases.positions.get(name) else fail NoSuchPart { name }
      @enter_part(cases.list[position], position, is_case: true)
    }
    :array(_, _) => {
      index = name.to_int() else fail NoSuchPart { name }
      if not @enter_item(index) { fail NoSuchPart { name } }
    }
    :plain | :resource(_) => fail NoSuchPart { name }
  }
}

fn Place.enter_part(edit self, part: Part, position: Size, is_case: Bool) {
  proved require @layout.shape.form is :record(parts) | :choice(parts)
    and position < parts.list.size
    and identical(parts.list[position], part)
  proved require is_case == (@layout.shape.form is :choice(_))

  if is_case {
    @condition = Frozen.of(Condition {
      layout: @layout,
      at: @at,
      flag: @flag,
      end_flag: @end_flag(),
      tag: u32(position),
      outer: @condition,
    })
  }

  @site = proof_only(:inside(@site, position))
  @at += part.at
  @flag += part.flag
  @layout = part.layout
  @is_case = is_case
}

// Returns false, and stays where it is, if there's no such item.
fn Place.enter_item(edit self, index: Int) -> Bool {
  :array(item, count) = @layout.shape.form else return false
  if not 0 <= index < count { return false }
  @site = proof_only(:inside(@site, index))
  @at += index * item.shape.size
  @flag += index * item.shape.flag_count
  @layout = item
  @is_case = false
  true
}

// The claims above are written in terms of these.

internal spec fn Place.span(self) -> Span {
  shape = @layout.shape
  Span { at: @at, end: @at + shape.size, flag: @flag, end_flag: @flag + shape.flag_count }
}

spec fn is_named(layout: Layout, i: Int, name: Str) -> Bool {
  0 <= i < layout.shape.part_count() and match layout.shape.form {
    :record(parts) | :choice(parts) => parts.list[i].name == name
    else => name.to_int() is some(index) and index == i
  }
}

// Where a dotted path leads, if anywhere.
internal spec fn site_at(root: Layout, path: Str) -> Site? {
  followed(:top(root), if path.is_empty() { [] } else { path.bytes.parts('.') })
}

spec fn followed(site: Site, names: [List<u8>]) -> Site? {
  if names.size == 0 { return site }
  followed(:inside(site, try position_of(site.layout(), names[0])), names[1..])
}

spec fn position_of(layout: Layout, name: [u8]) -> Int? {
  match layout.shape.form {
    :plain | :resource(_) => none
    :record(parts) | :choice(parts) => parts.list.find_where(part => part.name.bytes == name)
    :array(_, count) => if name.to_int() is some(i) and 0 <= i < count { i } else { none }
  }
}

// There's one link for each case on the way to the site.
internal spec fn is_condition_for(condition: Frozen<Condition>?, site: Site) -> Bool {
  :inside(parent, i) = site else return condition is none
  if not 0 <= i < parent.layout().shape.part_count() { return false }
  if not site.is_case() { return is_condition_for(condition, parent) }

  condition is some(choice)
    and identical(choice.layout, parent.layout())
    and choice.at == parent.at()
    and choice.flag == parent.flag()
    and choice.tag == i
    and choice.end_flag == parent.flag() + parent.layout().shape.flag_count
    and is_condition_for(choice.outer, parent)
}

internal spec fn is_met(condition: Frozen<Condition>?, memory: Memory) -> Bool {
  choice = condition else return true
  memory.is_set(choice.flag)
    and memory.tag(choice.at) == choice.tag
    and is_met(choice.outer, memory)
}

internal proof fn condition_is_right(condition: Frozen<Condition>?, site: Site, memory: Memory) {
  require is_condition_for(condition, site)
  claim is_met(condition, memory) == site.is_active(memory)

  if site is :inside(parent, _) {
    if site.is_case() and condition is some(choice) {
      condition_is_right(choice.outer, parent, memory)
    } else {
      condition_is_right(condition, parent, memory)
    }
  }
}
