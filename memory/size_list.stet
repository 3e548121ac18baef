// The classes of one kind of cell, in order of size.

import ./page_table { PageTable }
import ./shape { Kind, Shape }
import ./size_class { SizeClass }
import ./word { PageId }

// A class's position is its shape's `word_count`, so the large cells come first. Then there's a
// class for each size up to the longest that has a cell and fits on a page.
pub data SizeList { kind: Kind, classes: List<SizeClass> = [] }

pub spec fn SizeList.is_in_order(self) -> Bool {
  @classes.size <= word.max_page_words + 1
    and every at, class in @classes { class.shape.kind == @kind and class.shape.word_count == at }
}

// Says whether one of the first `count` classes is for this shape.
pub spec fn SizeList.is_among_first(self, count: Int, of: Shape?) -> Bool {
  of is some(shape) and shape.kind == @kind and shape.word_count < count
}

// Says that each page of the list's kind is in the class where it will be looked for.
pub spec fn SizeList.covers(self, pages: PageTable) -> Bool {
  @is_in_order() and (every class in @classes { class.lists_pages(pages) }) and every id: Int {
    pages.shape(id) is none
      or pages.kind(id) != @kind
      or @is_among_first(@classes.size, pages.shape(id))
  }
}

// A shape with no class has no pages.
pub spec fn SizeList.ids_at(self, word_count: Int) -> [PageId] {
  if @classes.get(word_count) is some(class) { class.ids } else { [] }
}

// Says that there's no class above the longest size that has a cell.
pub spec fn SizeList.is_trimmed(self) -> Bool {
  @classes.is_empty() or not @classes[@classes.size - 1].ids.is_empty()
}

// A bound on the cells of a list's first `count` classes, which shows that a total fits an Int. The
// class of one-word cells counts twice, since a page can hold twice as many of those as of any
// other. Allowing that many for every class would be too much for an Int.
pub spec fn max_cells_in(count: Int) -> Int { (count + Int(count > 1)) * (word.max_cells / 2) }

// Adds empty classes until the last is for this shape.
pub fn SizeList.extend_to(edit self, shape: Shape) {
  proved require shape.kind == @kind and @classes.size <= shape.word_count

  claim terminates
  claim never panics
  claim @kind == old @kind and @classes.size == shape.word_count + 1
  claim identical(@classes[..old @classes.size], old @classes)
  claim every at in old @classes.size..@classes.size { @classes[at].is_new(@kind, at) }

  for count in @classes.size..=shape.word_count {
    @classes.push(SizeClass(Shape { ..shape, word_count: u32(count) }))
  }
}

// Returns how many cells are in use on the pages that its classes list.
pub fn SizeList.listed_cells(self, pages: PageTable) -> Int {
  proved require @covers(pages)

  claim never panics
  claim result == size_class.cells_in(@classes, pages)
    and 0 <= result <= max_cells_in(@classes.size)

  var count = 0
  for at, class in @classes {
    invariant 0 <= count <= max_cells_in(at)

    count += class.cell_count(pages)
  }

  count
}

// Has each class return its empty pages. Then it drops the empty classes at the end, since every
// later collection would visit them.
pub fn SizeList.trim(edit self, edit pages: PageTable) {
  proved require @covers(pages)
  proved require every class in @classes { class.has_empty_pages_last(pages) }

  claim terminates
  claim never panics
  claim @kind == old @kind and @covers(pages) and @is_trimmed()
  claim every class in @classes { class.skips_no_hole(pages) }
  claim every at, class in old @classes { @ids_at(at) == class.ids[..class.occupied(old pages)] }

  // Just the empty pages of this kind have gone.
  claim pages.has_returned_pages(old pages)
  claim every id: Int {
    if (old pages).kind(id) == @kind {
      pages.room(id) == 0 or pages.fullness(id) > 0
    } else {
      pages.shape(id) == (old pages).shape(id)
    }
  }

  for at in 0..@classes.size {
    invariant @covers(pages) and pages.has_returned_pages(old pages)
    invariant every id: Int {
      not @is_among_first(at, pages.shape(id)) or pages.fullness(id) > 0
    }

    @classes[at].return_empty_pages(edit pages)
  }

  used = @end_of_used()

  // No page is left without a class, since each is listed by its own.
  prove every id: Int {
    if pages.shape(id) is some(shape) and shape.kind == @kind { shape.word_count < used }
  } by {
    if pages.shape(id) is some(shape) and shape.kind == @kind {
      prove @classes[shape.word_count].lists_pages(pages)
      prove @classes[shape.word_count].shape == shape
      prove not @classes[shape.word_count].ids.is_empty()
    }
  }

  @classes.truncate(used)
}

// Returns where the empty classes begin that end the list.
fn SizeList.end_of_used(self) -> Size {
  claim terminates
  claim never panics
  claim result <= @classes.size and (result == 0 or not @classes[result - 1].ids.is_empty())
  claim every at in result..@classes.size { @classes[at].ids.is_empty() }

  var used = @classes.size
  while used > 0 and @classes[used - 1].ids.is_empty() { used -= 1 }
  used
}

// A list stays right while one class and its pages change, if that class stays right.
pub proof fn one_class_may_change(
  list: SizeList,
  changed: SizeList,
  shape: Shape,
  before: PageTable,
  after: PageTable,
) {
  require list.covers(before) and every class in list.classes { class.skips_no_hole(before) }
  require shape.kind != list.kind or shape.word_count < list.classes.size
  require changed.kind == list.kind and changed.classes.size == list.classes.size
  require every at, class in changed.classes {
    if list.classes[at].shape == shape {
      class.shape == shape and class.lists_pages(after) and class.skips_no_hole(after)
    } else {
      identical(class, list.classes[at])
    }
  }

  require every id: Int {
    if after.shape(id) == shape {
      before.shape(id) is none or before.shape(id) == shape
    } else {
      after.shape(id) == before.shape(id) and after.is_full(id) == before.is_full(id)
    }
  }

  claim changed.covers(after) and every class in changed.classes { class.skips_no_hole(after) }
}
