// Moves survivors off sparse pages, and repairs the links to them.
//
// A cell that has been vacated holds a link to its new place in its first word. A page is either
// emptied or loses nothing, so no cell needs a flag to say that it holds such a note: a survivor's
// link that leads to an empty page always leads to one.

import ../memory/page { Cursor }
import ../memory/page_table { PageTable }
import ../memory/size_class { SizeClass, list_all_pages }
import ../memory/word { Address, PageId, Position }

// Compacts each class, and returns how many cells it moved.
pub fn compact_all(edit pages: PageTable, edit classes: [SizeClass]) -> Int {
  proved require list_all_pages(classes, pages)

  claim pages.has_same_pages(old pages) and list_all_pages(classes, pages)

  var moved = 0
  for at in 0..classes.size {
    invariant pages.has_same_pages(old pages) and list_all_pages(classes, pages)

    moved += compact(edit pages, edit classes[at])
  }

  moved
}

// Packs a class's marked cells onto its fullest pages, and returns how many it moved. The other
// pages are left empty and last in the class, and have to stay until the links are repaired.
fn compact(edit pages: PageTable, edit class: SizeClass) -> Int {
  proved require class.lists_pages(pages)

  claim pages.has_same_pages(old pages) and class.lists_pages(pages)

  class.rank(pages)
  fullest = class.ids.first() else return 0
  kept = pages_needed(class.cell_count(pages), pages.page(fullest).capacity)
  evacuate(edit pages, class.ids[..kept], class.ids[kept..])
}

fn pages_needed(survivors: Size, capacity: Size) -> Size {
  require capacity > 0

  // They're enough, and one fewer wouldn't be.
  claim (result - 1) * capacity < survivors <= result * capacity

  survivors.ceil_div(capacity)
}

// The two fingers. One starts at the fullest page and looks for holes, and the other starts at the
// emptiest and looks for survivors. Each stops at the boundary, and not when it meets the other,
// since a move between two pages that are both kept would free nothing.
fn evacuate(edit pages: PageTable, kept: [PageId], leaving: [PageId]) -> Int {
  claim pages.has_same_pages(old pages)

  var open = 0, moved = 0
  for id in reverse leaving {
    var cursor = Cursor()
    while pages.page(id).next_used(edit cursor) is some(cell) {
      while pages.page(kept[open]).is_full() { open += 1 }
      move_cell(edit pages, id, cell, kept[open])
      moved += 1
    }

    pages.unmark_all(id)
  }

  moved
}

// Copies a cell into a hole on another page, and leaves the forwarding note in its place.
fn move_cell(edit pages: PageTable, from: PageId, cell: Position, to: PageId) {
  hole = pages.copy_to_hole(from, cell, to)
  pages.write(from, cell, 0, Address(to, hole, 0).word())
}

// Returns where a word of a survivor is now.
pub fn forward(pages: PageTable, address: Address) -> Address {
  claim result.offset() == address.offset()
  claim if pages.page(address.page()).fullness > 0 {
    result == address
  } else {
    word.target(pages.read(address.page(), address.cell(), 0)) is some(noted)
      and result.page() == noted.page()
      and result.cell() == noted.cell()
  }

  if pages.page(address.page()).fullness > 0 { return address }
  stored = pages.read(address.page(), address.cell(), 0)
  note = word.target(stored) else panic("a vacated cell holds a note")
  note.with_offset(address.offset())
}

// Forwards each link that the survivors hold.
pub fn repair_links(edit pages: PageTable, classes: [SizeClass]) {
  claim pages.has_same_pages(old pages)

  for class in classes {
    for id in class.ids { repair_page(edit pages, id) }
  }
}

fn repair_page(edit pages: PageTable, id: PageId) {
  claim pages.has_same_pages(old pages)

  size = pages.page(id).cell_size
  var cursor = Cursor()
  while pages.page(id).next_used(edit cursor) is some(cell) {
    for offset in 0..size {
      address = word.target(pages.read(id, cell, offset)) else continue
      pages.write(id, cell, offset, forward(pages, address).word())
    }
  }
}
