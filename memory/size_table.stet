// Finds the class for a shape without a search. There are three levels: a SizeTable has a SizeList
// for each kind, that has a SizeClass for each size, and that has the ids of its pages.

import ./page_table { PageTable }
import ./shape { Kind, Shape }
import ./size_class { SizeClass }
import ./size_list { SizeList }
import ./word { PageId }

// Each kind has a list of its own, so that one grows without moving the other.
pub data SizeTable {
  of_words: SizeList = SizeList { kind: :words },
  of_bytes: SizeList = SizeList { kind: :bytes },
}

pub inline fn SizeTable.list_of(self, kind: Kind) -> edit SizeList {
  if kind == :words { @of_words } else { @of_bytes }
}

// All the classes, in the order that a collection visits them.
pub spec fn SizeTable.classes(self) -> [SizeClass] { @of_words.classes + @of_bytes.classes }

pub spec fn SizeTable.has_every_page(self, pages: PageTable) -> Bool {
  @of_words.kind == :words
    and @of_bytes.kind == :bytes
    and @of_words.covers(pages)
    and @of_bytes.covers(pages)
}

// Also says that no hole is overlooked.
pub spec fn SizeTable.describes(self, pages: PageTable) -> Bool {
  @has_every_page(pages)
    and (every class in @of_words.classes { class.skips_no_hole(pages) })
    and (every class in @of_bytes.classes { class.skips_no_hole(pages) })
}

pub spec fn SizeTable.ids_of(self, shape: Shape) -> [PageId] {
  @list_of(shape.kind).ids_at(shape.word_count)
}

pub fn SizeTable.has(self, shape: Shape) -> Bool {
  shape.word_count < @list_of(shape.kind).classes.size
}

pub inline fn SizeTable.class(self, shape: Shape) -> edit SizeClass {
  @list_of(shape.kind).classes[shape.word_count]
}

// Adds a class for a shape, and for those of its kind before it.
pub fn SizeTable.add(edit self, shape: Shape, pages: ProofOnly<PageTable>) {
  proved require @describes(pages) and not @has(shape) and shape.word_count <= word.max_page_words

  claim terminates
  claim never panics
  claim @describes(pages) and @has(shape)

  @list_of(shape.kind).extend_to(shape)
}

// Returns how many cells of both kinds are in use.
pub fn SizeTable.total_cells(self, pages: PageTable) -> Int {
  proved require @has_every_page(pages)

  claim never panics
  claim result == size_class.cells_in(@classes(), pages) and result >= 0

  @of_words.listed_cells(pages) + @of_bytes.listed_cells(pages)
}

// Gives back what a collection has emptied: pages, the sizes above the longest that has a cell, and
// the lists themselves if no cell is left.
pub inline fn SizeTable.shrink(edit self, edit pages: PageTable) {
  proved require @has_every_page(pages)
  proved require every class in @classes() { class.has_empty_pages_last(pages) }

  claim terminates
  claim never panics
  claim @describes(pages) and pages.has_returned_pages(old pages)
  claim @of_words.is_trimmed() and @of_bytes.is_trimmed()
  claim every id: Int { pages.room(id) == 0 or pages.fullness(id) > 0 }
  claim every class in (old self).classes() {
    @ids_of(class.shape) == class.ids[..class.occupied(old pages)]
  }

  @of_words.trim(edit pages)
  @of_bytes.trim(edit pages)
  if @of_words.classes.is_empty() and @of_bytes.classes.is_empty() { self = SizeTable {} }
}
