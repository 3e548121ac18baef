import random
import ../memory/shape { Extent, Kind, Shape }
import ../memory/size_class { SizeClass }

// The plain version, with a list that can grow.
fn reachable(pages: PageTable, root: Address) -> Set<(Int, Int)> {
  var found = Set<(Int, Int)>(), pending: List<Address> = [root]
  while pending.pop() is some(address) {
    if not found.add((address.page(), address.cell())) { continue }
    page = pages.page(address.page())
    if page.holds_bytes() { continue }
    pending.append(page.cell_words(address.cell()).filter_map(word.target))
  }

  found
}

// Small graphs never fill the stack, so these tests also start the reversal themselves.
type Method = stack_first | reversal_only

fn mark_by_reversal(edit pages: PageTable, root: Address, graph: ProofOnly<Graph>) {
  var backlog = Backlog(), pending: List<Address> = [root]
  while pending.pop() is some(cell) {
    if enters(edit pages, edit backlog, cell, graph) {
      trace_by_reversal(edit pages, edit backlog, cell, graph)
    }

    while backlog.pop(pages) is some(lone) {
      pending.append(pages.page(lone.page()).cell_words(0).filter_map(word.target))
    }
  }
}

fn expect_exact_marks(pages: PageTable, cells: [Address], root: Address, method: Method) {
  var marked = copy pages, marker = Marker()
  for id in 0..marked.page_count { marked.unmark_all(id) }
  graph: ProofOnly<Graph> = proof_only(Graph { pages, roots: [root.home()] })
  match method {
    :stack_first => marker.mark_from(edit marked, root, graph)
    :reversal_only => mark_by_reversal(edit marked, root, graph)
  }

  expected = reachable(pages, root)
  for cell in cells {
    expect marked.has(cell) == expected.has((cell.page(), cell.cell()))
  }

  for id in 0..pages.page_count { expect marked.page(id).words == pages.page(id).words }
}

fn allocate(edit pages: PageTable, size: Size, count: Size, kind: Kind = :words) -> List<Address> {
  extent = Extent { kind, size }
  var class = SizeClass(Shape(50, extent))
  List.filled_by(count, _ => class.allocate(edit pages, 50, extent) else panic("there's room"))
}

fn any_field(pages: PageTable, cells: [Address], edit rng: random.Rng) -> Address {
  cell = cells[rng.below(cells.size)]
  cell.with_offset(rng.below(pages.page(cell.page()).room))
}

fn mark_random_graph(seed: u32, cells_per_size: Size, links: Size, method: Method) {
  var pages = PageTable(), rng = random.new(seed)
  var cells = [1, 3, 7].flat_map(size => allocate(edit pages, size, cells_per_size))

  // These are lone cells, and the second size is large too.
  for size in [26, 60] { cells.append(allocate(edit pages, size, cells_per_size / 8)) }

  holders = copy cells
  for size in [5, 500] {
    cells.append(allocate(edit pages, size, cells_per_size / 8, :bytes))
  }

  for _ in 0..links {
    (from, to) = (any_field(pages, holders, edit rng), any_field(pages, cells, edit rng))
    pages.write(from.page(), from.cell(), from.offset(), to.word())
  }

  expect_exact_marks(pages, cells, any_field(pages, holders, edit rng), method)
}

test "just what's reachable is marked, and no word changes" (seed: u32, links: u8, method: Method) {
  mark_random_graph(seed, 20, links, method)
}

test "a graph that overflows the stack is marked in full" {
  mark_random_graph(u32(each(0..4)), 2 * stack_size, 40 * stack_size, :stack_first)
}

test "a reversal stops at the lone cells, and lists each once" {
  var pages = PageTable(), backlog = Backlog()
  (hub, lone) = (allocate(edit pages, 4, 1)[0], allocate(edit pages, 26, 4))
  for field, at in [0, 1, 0, 2] {
    pages.write(hub.page(), 0, field, lone[at].with_offset(25).word())
  }

  pages.write(lone[0].page(), 0, 0, lone[3].word())

  for id in 0..pages.page_count { pages.unmark_all(id) }
  _ = pages.mark(hub)
  graph: ProofOnly<Graph> = proof_only(Graph { pages, roots: [hub.home()] })
  trace_by_reversal(edit pages, edit backlog, hub, graph)

  for at in [2, 1, 0] { expect backlog.pop(pages) == lone[at] }
  expect backlog.pop(pages) is none and not pages.has(lone[3])
}

test "reversal restores every way to link two cells of two words" {
  var pages = PageTable()
  cells = allocate(edit pages, 2, 2)
  slots = cells.flat_map(cell => [cell, cell.with_offset(1)])
  for slot in slots {
    stored = each(slots.map(to => to.word()) + [word.nil])
    pages.write(slot.page(), slot.cell(), slot.offset(), stored)
  }

  expect_exact_marks(pages, cells, slots[1], :reversal_only)
}
