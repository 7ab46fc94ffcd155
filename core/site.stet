// For claims: a part of a layout, named by the way there. A Place claims to be where its Site is.

part proofs/nesting, proofs/site

import ./history { Reference }
import ./layout { Layout }
import ./memory { Memory }
import ./plan
import ./view { View }

// An entire layout, or the field, case or item at a position in another site.
internal spec type Site = top(Layout) | inside(Site, Int)

internal spec fn Site.root(self) -> Layout {
  match self {
    :top(root) => root
    :inside(parent, _) => parent.root()
  }
}

internal spec fn Site.layout(self) -> Layout {
  match self {
    :top(root) => root
    :inside(parent, i) => {
      shape = parent.layout().shape
      if 0 <= i < shape.part_count() { shape.part(i) } else { parent.layout() }
    }
  }
}

internal spec fn Site.at(self) -> Int {
  if self is :inside(parent, i) { parent.at() + parent.layout().shape.part_at(i) } else { 0 }
}

internal spec fn Site.flag(self) -> Int {
  if self is :inside(parent, i) { parent.flag() + parent.layout().shape.part_flag(i) } else { 0 }
}

internal spec fn Site.is_case(self) -> Bool {
  self is :inside(parent, _) and parent.layout().shape.form is :choice(_)
}

internal spec fn Site.view(self, memory: Memory) -> View {
  View { memory, layout: @layout(), at: @at(), flag: @flag() }
}

// Every case on the way there is selected.
internal spec fn Site.is_active(self, memory: Memory) -> Bool {
  match self {
    :top(_) => true
    :inside(parent, i) => parent.is_active(memory) and parent.view(memory).has_part(i)
  }
}
