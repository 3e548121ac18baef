// These tests learn what moved by comparing memory before and after, so they don't depend on the
// count that `compact` returns.

import random
import ../memory/shape { Extent, Shape }
import ../memory/word { Word }

const cell_size = 2
const capacity = 3
const extent = Extent { kind: :words, size: cell_size }
const page_words = capacity * cell_size

fn words_of(pages: PageTable, cell: Address) -> [Word] {
  pages.page(cell.page()).cell_words(cell.cell())
}

fn expect_single_moves(survives: [Bool]) {
  // No two words are alike, even in dead cells, so any write shows.
  var pages = PageTable(), class = SizeClass(Shape(page_words, extent)), cells = List<Address>()
  for number in 0..survives.size {
    cell = class.allocate(edit pages, page_words, extent) else panic("there's room")
    for at in 0..cell_size {
      pages.write(cell.page(), cell.cell(), at, number * cell_size + at)
    }

    cells.push(cell)
  }

  for id in class.ids { pages.unmark_all(id) }
  for at, cell in cells {
    if survives[at] { _ = pages.mark(cell) }
  }

  before = copy pages
  reported = compact(edit pages, edit class)

  // A cell that had moved again would have left a note that leads to a hole, or to another note.
  vacated = cells.filter(cell => before.has(cell) and not pages.has(cell))
  var arrivals = List<Address>()
  for cell in vacated {
    noted = word.target(words_of(pages, cell)[0]) else panic("a vacated cell holds a note")
    expect pages.has(noted) and not before.has(noted)
    expect words_of(pages, noted) == words_of(before, cell)
    arrivals.push(noted)
  }

  // Nor did it pass through any other cell on its way.
  for cell in cells {
    if vacated.has(cell) or arrivals.has(cell) { continue }
    expect pages.has(cell) == before.has(cell) and words_of(pages, cell) == words_of(before, cell)
  }

  expect reported == vacated.size
}

test "for every set of survivors on three pages, each move is straight to its last place" {
  expect_single_moves(List.filled_by(3 * capacity, _ => each(false, true)))
}

test "on many pages, each move is straight to its last place" (seed: u32, density: u8) {
  var rng = random.new(seed)
  expect_single_moves(List.filled_by(40 * capacity, _ => rng.below(256) < density))
}
