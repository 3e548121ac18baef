// Finds the class for a shape without a search.

import ./page_table { PageTable }
import ./shape { Shape }
import ./size_class { SizeClass, list_all_pages }
import ./word { PageId }

// The large cells' class comes first, and then one for each size up to the largest that has a cell
// and fits on a page.
pub data SizeTable { classes: List<SizeClass> = [] }

pub spec fn SizeTable.is_in_order(self) -> Bool {
  every at, class in @classes { class.shape.words == at }
}

// Says that each page is in the class where it will be looked for, and that no hole is overlooked.
pub spec fn SizeTable.describes(self, pages: PageTable) -> Bool {
  @is_in_order()
    and list_all_pages(@classes, pages)
    and every class in @classes { class.skips_no_hole(pages) }
}

// A shape with no class has no pages.
pub spec fn SizeTable.ids_of(self, shape: Shape) -> [PageId] {
  if @find(shape) is some(at) { @classes[at].ids } else { [] }
}

// Says that no class is kept above the largest size that has a cell.
pub spec fn SizeTable.is_trimmed(self) -> Bool {
  if @classes.last() is some(largest) { not largest.ids.is_empty() } else { true }
}

// Returns the position of a shape's class.
pub fn SizeTable.find(self, shape: Shape) -> Size? {
  if shape.words < @classes.size { Size(shape.words) } else { none }
}

// Adds a class for a shape, and for those before it, and returns its position.
pub fn SizeTable.add(edit self, shape: Shape, pages: ProofOnly<PageTable>) -> Size {
  proved require @describes(pages) and @find(shape) is none

  claim terminates
  claim never panics
  claim @describes(pages) and result < @classes.size and @classes[result].shape == shape

  while @classes.size <= shape.words {
    @classes.push(SizeClass(Shape { ..shape, words: u32(@classes.size) }))
  }

  shape.words
}

// Drops the sizes above the largest that has a cell, since every later collection would visit them.
pub fn SizeTable.trim(edit self, pages: ProofOnly<PageTable>) {
  proved require @describes(pages)

  claim terminates
  claim never panics
  claim @describes(pages) and @is_trimmed()
  claim every shape: Shape { @ids_of(shape) == (old self).ids_of(shape) }

  while @classes.last() is some(largest) and largest.ids.is_empty() { @classes.pop() }
  if @classes.is_empty() { @classes = [] }  // Unlike `pop`, this frees the list's room.
}
