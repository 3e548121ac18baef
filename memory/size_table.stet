// Finds the class for a shape without a search.

import ./page_table { PageTable }
import ./shape { Shape }
import ./size_class { SizeClass, list_all_pages }
import ./word { PageId }

// The classes of words come first, and then those of bytes. Each kind begins with its large cells,
// and has a class for each size up to the largest that has a cell and fits on a page. They share a
// list so that each phase of a collection is one loop.
pub data SizeTable { classes: List<SizeClass> = [], word_classes: Size = 0 }

pub spec fn SizeTable.is_in_order(self) -> Bool {
  @word_classes <= min(@classes.size, word.max_page_words + 1)
    and @classes.size - @word_classes <= word.max_page_words + 1
    and every at, class in @classes {
      if at < @word_classes {
        class.shape.kind == :words and class.shape.words == at
      } else {
        class.shape.kind == :bytes and class.shape.words == at - @word_classes
      }
    }
}

// Says that each page is in the class where it will be looked for, and that no hole is overlooked.
pub spec fn SizeTable.describes(self, pages: PageTable) -> Bool {
  @is_in_order()
    and list_all_pages(@classes, pages)
    and every class in @classes { class.skips_no_hole(pages) }
}

// A shape with no class has no pages.
pub spec fn SizeTable.ids_of(self, shape: Shape) -> [PageId] {
  if @find(shape) is some(at) and @classes.get(at) is some(class) { class.ids } else { [] }
}

// Says that neither kind has a class above the largest size that has a cell.
pub spec fn SizeTable.is_trimmed(self) -> Bool {
  every at, class in @classes {
    at + 1 != @word_classes and at + 1 != @classes.size or not class.ids.is_empty()
  }
}

// Returns the position of a shape's class.
pub fn SizeTable.find(self, shape: Shape) -> Size? {
  (start, end) = if shape.kind == :words {
    (0, @word_classes)
  } else {
    (@word_classes, @classes.size)
  }

  if shape.words < end - start { Size(start + shape.words) } else { none }
}

// Adds a class for a shape, and for those before it, and returns its position.
pub fn SizeTable.add(edit self, shape: Shape, pages: ProofOnly<PageTable>) -> Size {
  proved require @describes(pages) and @find(shape) is none and shape.words <= word.max_page_words

  claim terminates
  claim never panics
  claim @describes(pages) and result < @classes.size and @classes[result].shape == shape

  if shape.kind == :bytes {
    extend_to(edit @classes, @word_classes, shape)
    return @classes.size - 1
  }

  byte_classes = @classes.split_off(@word_classes)
  extend_to(edit @classes, 0, shape)
  @word_classes = @classes.size
  @classes.append(byte_classes)
  @word_classes - 1
}

// Adds empty classes to the kind that begins at `start`, until the last has this shape.
fn extend_to(edit classes: List<SizeClass>, start: Size, shape: Shape) {
  proved require start <= classes.size <= start + shape.words

  claim terminates
  claim never panics
  claim classes.size == start + shape.words + 1
    and identical(classes[..old classes.size], old classes)
  claim every at in old classes.size..classes.size { classes[at].is_new(shape.kind, at - start) }

  while classes.size - start <= shape.words {
    classes.push(SizeClass(Shape { ..shape, words: u32(classes.size - start) }))
  }
}

// Drops the sizes above the largest that has a cell, since every later collection would visit them.
pub fn SizeTable.trim(edit self, pages: ProofOnly<PageTable>) {
  proved require @describes(pages)

  claim terminates
  claim never panics
  claim @describes(pages) and @is_trimmed()
  claim every shape: Shape { @ids_of(shape) == (old self).ids_of(shape) }

  @classes.truncate(end_of_used(@classes, @word_classes, @classes.size))
  used = end_of_used(@classes, 0, @word_classes)
  @classes.remove_range(used, @word_classes)
  @word_classes = used
  if @classes.is_empty() { @classes = [] }  // This also frees the list's room.
}

// Returns where the empty classes begin that end a range.
fn end_of_used(classes: [SizeClass], start: Size, end: Size) -> Size {
  proved require start <= end <= classes.size

  claim terminates
  claim never panics
  claim start <= result <= end and (result == start or not classes[result - 1].ids.is_empty())
  claim every at in result..end { classes[at].ids.is_empty() }

  var used = end
  while used > start and classes[used - 1].ids.is_empty() { used -= 1 }
  used
}
