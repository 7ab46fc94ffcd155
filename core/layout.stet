// Type descriptions. A layout is packed, with no padding, and gives each part a range of bytes and
// a range of flags. A flag says whether one plain field, one resource or one tag is initialized.

part shape_rules

import sha256 { Sha256 }
import ./listing
import ./place { NoSuchPart, Place }
import ./plan { Step }

internal const handle_size = 8

// A choice begins with its tag, which is the position of the active case. The tag has the choice's
// first flag. All the cases share the bytes and the flags that follow.
internal const tag_size = 4

// An immutable description of a type. Copying it only raises a count.
pub type Layout { internal readonly shape: Frozen<Shape> }
  claim @shape.suits_its_form()
  claim plan.is_plan_for(@shape.steps, @shape.form)
  claim plan.stay_within(@shape.steps, @shape.size, @shape.flag_count)

internal data Shape {
  form: Form,
  size: Size,
  flag_count: Size,
  is_copyable: Bool,

  // It holds no resources and no tags, so any bytes are a value of it.
  is_plain: Bool,
  digest: Digest,
  steps: List<Step>,
}

// A hash of an entire description. Layouts share their parts, so comparing two of them part by part
// could take exponential time.
internal type Digest = [u8; 32]

internal type Form =
  | plain
  | resource(Resource)
  | record(Parts)
  | choice(Parts)
  | array(Layout, Size)

internal type Ownership = buffer | counted | uncopyable
internal data Resource { ownership: Ownership, kind: u32 }

// A field or a case, with where its bytes and its flags start.
internal data Part { name: Text, layout: Layout, at: Size, flag: Size }
internal data Parts { list: List<Part> = [], positions: Map<Text, Size> = Map() }

pub type LayoutError = too_large | duplicate_name(Text)

LayoutError is Shown {
  fn text(self) -> Text {
    match self {
      :too_large => "a layout can't have over 2^56 bytes, or a choice over 2^32 cases"
      :duplicate_name(name) => "two parts are named \"{name}\""
    }
  }
}

// Bytes that own nothing, such as a number.
pub fn Layout.plain(size: Size) -> Layout {
  claim never panics
  claim result.size() == size and result.is_copyable()
  claim result.shape.form is :plain

  Layout.of(Shape {
    form: :plain,
    size,
    flag_count: min(size, 1),
    is_copyable: true,
    is_plain: true,
    digest: start_digest("plain", size).digest(),
    steps: [],
  })
}

// A handle to something that has one owner, so that a copy needs its own. `kind` is yours to
// choose, and is passed to the host along with the handle.
pub fn Layout.buffer(kind: u32 = 0) -> Layout {
  claim never panics
  claim result.is_copyable()
  claim result.shape.form is :resource(held) and held == Resource { ownership: :buffer, kind }

  Layout.of_resource(Resource { ownership: :buffer, kind })
}

// A handle to something that's shared, and counts its references.
pub fn Layout.counted(kind: u32 = 0) -> Layout {
  claim never panics
  claim result.is_copyable()
  claim result.shape.form is :resource(held) and held == Resource { ownership: :counted, kind }

  Layout.of_resource(Resource { ownership: :counted, kind })
}

// A handle that can be moved but not copied, such as an open file.
pub fn Layout.uncopyable(kind: u32 = 0) -> Layout {
  claim never panics
  claim not result.is_copyable()
  claim result.shape.form is :resource(held) and held == Resource { ownership: :uncopyable, kind }

  Layout.of_resource(Resource { ownership: :uncopyable, kind })
}

// Named fields, one after another.
pub fn Layout.record(fields: [(Str, Layout)]) -> Layout fails LayoutError {
  claim never panics
  claim if succeeds {
    result.is_copyable() == fields.all(field => field.1.is_copyable())
  }

  claim if succeeds { result.shape.form is :record(held) and held.are(fields) }
  claim succeeds == (have_distinct_names(fields) and total_size(fields) <= 1 << 56)
  claim if succeeds { result.size() == total_size(fields) }

  var parts = Parts {}, size: Size = 0, flag_count: Size = 0
  for i, (name, layout) in fields {
    invariant parts.are(fields[..i]) and parts.is_indexed() and are_packed(parts.list)
    invariant size == bytes_before(parts.list, i) and flag_count == flags_before(parts.list, i)
    invariant min(size, 1) <= flag_count <= size and size == total_size(fields[..i])

    parts.add(Part { name, layout, at: size, flag: flag_count })
    size = checked_size(size + layout.shape.size)
    flag_count = checked_size(flag_count + layout.shape.flag_count)
  }

  steps = plan.record_steps(parts.list)
  Layout.of(Shape {
    form: :record(parts),
    size,
    flag_count,
    is_copyable: fields.all(field => field.1.is_copyable()),
    is_plain: fields.all(field => field.1.shape.is_plain),
    digest: digest_parts("record", fields),
    steps,
  })
}

// Tagged alternatives, of which at most one is active. For a case that holds nothing, use
// `Layout.plain(0)`.
pub fn Layout.choice(cases: [(Str, Layout)]) -> Layout fails LayoutError {
  claim never panics
  claim if succeeds {
    result.is_copyable() == cases.all(case => case.1.is_copyable())
  }

  claim if succeeds { result.shape.form is :choice(held) and held.are(cases) }
  claim succeeds
    == (have_distinct_names(cases)
      and cases.size <= 1 << 32
      and every case in cases { 4 + case.1.shape.size <= 1 << 56 })
  claim if succeeds {
    result.size() == 4 or any case in cases { result.size() == 4 + case.1.shape.size }
  }

  // Switches are merged by their digests, so each has to have its own choice's.
  claim if succeeds {
    every step in result.shape.steps {
      step.action is :switch(switch) and switch.digest == result.shape.digest
    }
  }

  if cases.size > 1 << 32 { fail :too_large }

  var parts = Parts {}, size: Size = 0, flag_count: Size = 0
  for i, (name, layout) in cases {
    invariant parts.are(cases[..i]) and parts.is_indexed() and fit_in(parts.list, size, flag_count)
    invariant flag_count <= size

    parts.add(Part { name, layout, at: tag_size, flag: 1 })
    size = max(size, layout.shape.size)
    flag_count = max(flag_count, layout.shape.flag_count)
  }

  size = checked_size(tag_size + size)
  flag_count = checked_size(1 + flag_count)
  digest = digest_parts("choice", cases)
  steps = plan.choice_steps(parts.list, digest)
  Layout.of(Shape {
    form: :choice(parts),
    size,
    flag_count,
    is_copyable: cases.all(case => case.1.is_copyable()),
    is_plain: false,
    digest,
    steps,
  })
}

// A fixed number of items, each of which is tracked by itself.
pub fn Layout.array(item: Layout, count: Size) -> Layout fails LayoutError {
  claim never panics
  claim if succeeds { result.is_copyable() == item.is_copyable() }
  claim if succeeds {
    result.shape.form is :array(held, n) and identical(held, item) and n == count
  }

  claim succeeds == (count * item.shape.size <= 1 << 56)

  var hash = start_digest("array", count)
  hash.add(item.shape.digest)
  Layout.of(Shape {
    form: :array(item, count),
    size: checked_size(item.shape.size.checked_mul(count)),
    flag_count: checked_size(item.shape.flag_count.checked_mul(count)),
    is_copyable: item.is_copyable(),
    is_plain: item.shape.is_plain,
    digest: hash.digest(),
    steps: plan.array_steps(item, count),
  })
}

// How many bytes a value's data takes.
pub fn Layout.size(self) -> Size { @shape.size }

// Whether it has no uncopyable part, at any depth or in any case.
pub fn Layout.is_copyable(self) -> Bool { @shape.is_copyable }

// Whether the two were described in the same way, names and kinds included.
pub fn Layout.is_same(self, other: Layout) -> Bool { @shape.digest == other.shape.digest }

// Finds a part by a path of fields, cases and items, such as "rows.3.cell.text". With no path, it's
// the entire value.
pub fn Layout.place(self, path: Str = "") -> Place fails NoSuchPart {
  claim never panics
  claim if place.site_at(self, path) is some(site) {
    succeeds and identical(result.site, site)
  } else {
    fails
  }

  place.find(self, path)
}

// The steps of a copy, one to a line, or none if the layout is uncopyable.
pub fn Layout.copy_plan(self) -> Text? {
  if @is_copyable() {
    "copy {@size()} bytes\n" + listing.text(@shape.steps, :copying)
  } else {
    none
  }
}

// The steps of a move, which never involves the host.
pub fn Layout.move_plan(self) -> Text { "move {@size()} bytes\n" }

// The steps of a cleanup, one to a line. Those for parts that are empty are skipped as it runs.
pub fn Layout.cleanup_plan(self) -> Text { listing.text(@shape.steps, :cleaning_up) }

fn Layout.of(take shape: Shape) -> Layout {
  proved require shape.suits_its_form()
  proved require plan.is_plan_for(shape.steps, shape.form)
  proved require plan.stay_within(shape.steps, shape.size, shape.flag_count)

  Layout { shape: Frozen.of(shape) }
}

fn Layout.of_resource(resource: Resource) -> Layout {
  Layout.of(Shape {
    form: :resource(resource),
    size: handle_size,
    flag_count: 1,
    is_copyable: resource.ownership != :uncopyable,
    is_plain: false,
    digest: start_digest(resource.ownership.name, resource.kind).digest(),
    steps: [Step { action: :own(resource) }],
  })
}

fn Parts.add(edit self, take part: Part) fails LayoutError {
  if @positions.has(part.name) { fail :duplicate_name(part.name) }
  @positions[part.name] = @list.size
  @list.push(part)
}

fn checked_size(size: Int?) -> Size fails LayoutError {
  Size.of(size else fail :too_large) else fail :too_large
}

fn start_digest(form: Str, number: Size) -> Sha256 {
  var hash = Sha256.new()
  hash.add("{form} {number};")
  hash
}

fn digest_parts(form: Str, parts: [(Str, Layout)]) -> Digest {
  var hash = start_digest(form, parts.size)
  for (name, layout) in parts {
    hash.add(u64(name.size).le_bytes())
    hash.add(name)
    hash.add(layout.shape.digest)
  }

  hash.digest()
}
