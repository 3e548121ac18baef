// Finds the class for a shape without a search.

import ./page_table { PageTable }
import ./shape { Kind, Shape }
import ./size_class { SizeClass, is_among }
import ./word { PageId }

// Each kind begins with its large cells, and has a class for each size up to the largest that has a
// cell and fits on a page. Each has a list of its own, so that it grows without moving the other.
pub data SizeTable { of_words: List<SizeClass> = [], of_bytes: List<SizeClass> = [] }

pub inline fn SizeTable.classes_of(self, kind: Kind) -> edit List<SizeClass> {
  if kind == :words { @of_words } else { @of_bytes }
}

// All the classes, in the order that a collection visits them.
pub spec fn SizeTable.classes(self) -> [SizeClass] { @of_words + @of_bytes }

spec fn are_in_order(classes: [SizeClass], kind: Kind) -> Bool {
  classes.size <= word.max_page_words + 1
    and every at, class in classes { class.shape.kind == kind and class.shape.word_count == at }
}

spec fn SizeTable.is_in_order(self) -> Bool {
  are_in_order(@of_words, :words) and are_in_order(@of_bytes, :bytes)
}

// Says that each page is in the class where it will be looked for.
pub spec fn SizeTable.lists_pages(self, pages: PageTable) -> Bool {
  @is_in_order()
    and (every class in @of_words { class.lists_pages(pages) })
    and (every class in @of_bytes { class.lists_pages(pages) })
    and every id: Int {
      pages.shape(id) is none
        or is_among(pages.shape(id), @of_words, @of_words.size)
        or is_among(pages.shape(id), @of_bytes, @of_bytes.size)
    }
}

// Also says that no hole is overlooked.
pub spec fn SizeTable.describes(self, pages: PageTable) -> Bool {
  @lists_pages(pages)
    and (every class in @of_words { class.skips_no_hole(pages) })
    and (every class in @of_bytes { class.skips_no_hole(pages) })
}

// A shape with no class has no pages.
pub spec fn SizeTable.ids_of(self, shape: Shape) -> [PageId] {
  if @classes_of(shape.kind).get(shape.word_count) is some(class) { class.ids } else { [] }
}

// Says that neither kind has a class above the largest size that has a cell.
pub spec fn SizeTable.is_trimmed(self) -> Bool { is_trimmed(@of_words) and is_trimmed(@of_bytes) }

spec fn is_trimmed(classes: [SizeClass]) -> Bool {
  classes.is_empty() or not classes[classes.size - 1].ids.is_empty()
}

pub fn SizeTable.has(self, shape: Shape) -> Bool { shape.word_count < @classes_of(shape.kind).size }

pub inline fn SizeTable.class(self, shape: Shape) -> edit SizeClass {
  @classes_of(shape.kind)[shape.word_count]
}

// Adds a class for a shape, and for those of its kind before it.
pub fn SizeTable.add(edit self, shape: Shape, pages: ProofOnly<PageTable>) {
  proved require @describes(pages) and not @has(shape) and shape.word_count <= word.max_page_words

  claim terminates
  claim never panics
  claim @describes(pages) and @has(shape)

  extend_to(edit @classes_of(shape.kind), shape)
}

// Adds empty classes until the last has this shape.
fn extend_to(edit classes: List<SizeClass>, shape: Shape) {
  proved require classes.size <= shape.word_count

  claim terminates
  claim never panics
  claim classes.size == shape.word_count + 1 and identical(classes[..old classes.size], old classes)
  claim every at in old classes.size..classes.size { classes[at].is_new(shape.kind, at) }

  for count in classes.size..=shape.word_count {
    classes.push(SizeClass(Shape { ..shape, word_count: u32(count) }))
  }
}

pub fn SizeTable.cell_count(self, pages: PageTable) -> Int {
  proved require @lists_pages(pages)

  claim never panics
  claim result == size_class.cells_in(@classes(), pages) and result >= 0

  size_class.cell_count(@of_words, pages) + size_class.cell_count(@of_bytes, pages)
}

pub inline fn SizeTable.return_empty_pages(edit self, edit pages: PageTable) {
  proved require @lists_pages(pages)
  proved require every class in @classes() { class.has_empty_pages_last(pages) }

  claim @describes(pages) and pages.has_returned_pages(old pages)
  claim every id: Int { pages.room(id) == 0 or pages.fullness(id) > 0 }
  claim every class in (old self).classes() {
    @ids_of(class.shape) == class.ids[..class.occupied(old pages)]
  }

  size_class.return_empty_pages(edit @of_words, edit pages)
  size_class.return_empty_pages(edit @of_bytes, edit pages)
}

// Drops the sizes above the largest that has a cell, since every later collection would visit them.
pub fn SizeTable.trim(edit self, pages: ProofOnly<PageTable>) {
  proved require @describes(pages)

  claim terminates
  claim never panics
  claim @describes(pages) and @is_trimmed()
  claim every shape: Shape { @ids_of(shape) == (old self).ids_of(shape) }

  @of_words.truncate(end_of_used(@of_words))
  @of_bytes.truncate(end_of_used(@of_bytes))

  // This frees the lists' room.
  if @of_words.is_empty() and @of_bytes.is_empty() { self = SizeTable {} }
}

// Returns where the empty classes begin that end a list.
fn end_of_used(classes: [SizeClass]) -> Size {
  claim terminates
  claim never panics
  claim result <= classes.size and (result == 0 or not classes[result - 1].ids.is_empty())
  claim every at in result..classes.size { classes[at].ids.is_empty() }

  var used = classes.size
  while used > 0 and classes[used - 1].ids.is_empty() { used -= 1 }
  used
}
