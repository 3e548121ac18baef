// Helpers for both the tests and the scripts. A script can't import a .tests file.

import twofingers { Heap, Kind, Link, Value }

pub fn link_of(value: Value) -> Link {
  :link(link) = value else panic("a link stays a link")
  link
}

pub fn allocate_cell(edit heap: Heap, kind: Kind, size: Size) -> Link {
  if kind == :words { heap.allocate(size) } else { heap.allocate_bytes(size) }
}

// Returns the size of the longest cell of a kind that takes this many words.
pub fn longest_in(kind: Kind, words: Size) -> Size {
  if kind == :words { words } else { 8 * words - 1 }
}

// Collects with one root.
pub fn renewed(edit heap: Heap, root: Link) -> Link {
  var roots = [Value.link(root)]
  heap.collect(edit roots)
  link_of(roots[0])
}

pub fn link_to(heap: Heap, cell: Link, field: Int) -> Value {
  :link(heap.link_to_field(cell, field))
}
