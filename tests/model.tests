// A plain model of a heap, in which cells have numbers and never move, and a World that takes each
// step in both it and the real heap. The model calls nothing of the package's.

import random
import twofingers { Heap, Kind, Link, Number, Report, Value, WordCount }

pub type Content = nil | number(Number) | link(Int, Int)  // A link has a cell and an offset.

pub type World {
  pub readonly heap: Heap,

  // A cell of bytes has a number for each.
  cells: Map<Int, List<Content>> = Map(),
  kinds: List<Kind> = [],

  // The start of each cell in the real heap.
  links: Map<Int, Link> = Map(),
}

pub fn World.new(page_words: WordCount) -> World { World { heap: Heap(page_words) } }

pub fn World.ids(self) -> List<Int> { @cells.keys() }
pub fn World.cell_size(self, id: Int) -> Size { @cells[id].size }
pub fn World.kind_of(self, id: Int) -> Kind { @kinds[id] }

pub fn World.any_id(self, edit rng: random.Rng) -> Int { @ids()[rng.below(@cells.size)] }

pub fn World.any_offset(self, id: Int, edit rng: random.Rng) -> Int {
  rng.below(max(@cell_size(id), 1))
}

pub fn World.any_link(self, edit rng: random.Rng) -> Content {
  id = @any_id(edit rng)
  :link(id, @any_offset(id, edit rng))
}

// Cells share pages if they're of one kind, and take equally many words.
data Class { kind: Kind, words: Size }

fn class_of(kind: Kind, size: Size) -> Class {
  Class { kind, words: if kind == :words { size } else { size / 8 + 1 } }
}

// A cell that doesn't fit on a page has one of its own.
fn World.page_length(self, class: Class) -> Size { max(@heap.page_words, class.words) }

fn World.ids_in(self, class: Class) -> List<Int> {
  @ids().filter(id => class_of(@kinds[id], @cell_size(id)) == class)
}

fn World.fullness(self, class: Class) -> List<Size> {
  if class.kind == :words {
    @heap.fullness(class.words)
  } else {
    @heap.byte_fullness(8 * class.words - 1)
  }
}

pub fn World.allocate(edit self, size: Size, kind: Kind = :words) -> Int {
  class = class_of(kind, size)
  has_hole = @ids_in(class).size % (@page_length(class) / class.words) != 0
  (pages_before, words_before) = (@heap.page_count(), @heap.word_count())
  link = if kind == :words { @heap.allocate(size) } else { @heap.allocate_bytes(size) }

  // A size's holes are all filled before it gets a new page.
  expect @heap.page_count() == pages_before + if has_hole { 0 } else { 1 }
  expect @heap.word_count() == words_before + if has_hole { 0 } else { @page_length(class) }
  expect @links.all((_, other) => other.place() != link.place())

  id = @kinds.size
  @kinds.push(kind)
  @cells[id] = List.filled(size, if kind == :words { Content.nil } else { :number(0) })
  @links[id] = link
  id
}

pub fn World.set_bytes(edit self, id: Int, start: Int, bytes: [u8]) {
  for at, byte in bytes { @cells[id][start + at] = :number(byte) }
  @heap.set_bytes(@links[id], start, bytes)
}

pub fn World.set(edit self, id: Int, field: Int, content: Content) {
  @cells[id][field] = content
  @heap.set(@links[id], field, @value_of(content))
}

// A place in a cell, and how far into that cell the link points that's used to reach it.
pub data Spot { id: Int, start: Int, link_offset: Int }

pub fn World.run_at(self, spot: Spot, count: Int) -> List<Content> {
  copy @cells[spot.id][spot.start..spot.start + count]
}

pub fn World.copy_run(edit self, source: Spot, target: Spot, count: Int) {
  for at, content in @run_at(source, count) { @cells[target.id][target.start + at] = content }
  ((source_link, from), (target_link, to)) = (@way_to(source), @way_to(target))
  @heap.copy_run(source_link, from, target_link, to, count)
}

pub fn World.copy_run_from(edit self, origin: World, source: Spot, target: Spot, count: Int) {
  for at, content in origin.run_at(source, count) { @cells[target.id][target.start + at] = content }
  ((source_link, from), (target_link, to)) = (origin.way_to(source), @way_to(target))
  @heap.copy_run_from(origin.heap, source_link, from, target_link, to, count)
}

// Returns a link and a position.
fn World.way_to(self, spot: Spot) -> (Link, Int) {
  (@moved_by(@links[spot.id], spot.link_offset), spot.start - spot.link_offset)
}

// What a World had before a collection.
data Snapshot { cells: Map<Int, List<Content>>, links: Map<Int, Link>, page_count: Size }

// Collects both heaps, and expects the real one to have kept every rule.
pub fn World.collect(edit self, roots: [Content]) -> ignorable Report {
  before = Snapshot { cells: @cells, links: @links, page_count: @heap.page_count() }
  var values = roots.map(root => @value_of(root))
  report = @heap.collect(edit values)
  @find_survivors(roots, values)

  expect values == roots.map(root => @value_of(root))
  @expect_same_contents()
  expect report.survivors == @cells.size and report.freed == before.cells.size - @cells.size
  expect report.pages_returned == before.page_count - @heap.page_count()

  var displaced = 0, pages = 0, length = 0
  for class in Set.of(before.cells.map((id, items) => class_of(@kinds[id], items.size))) {
    displaced += @expect_best_packing(before, class)
    pages += @fullness(class).size
    length += @fullness(class).size * @page_length(class)
  }

  expect report.moved == displaced
  expect @heap.page_count() == pages and @heap.word_count() == length
  report
}

// Returns how many survivors of this size are in a new place.
fn World.expect_best_packing(self, before: Snapshot, class: Class) -> Int {
  survivors = @ids_in(class)
  var on_page = Map<Int, Int>()
  for id in survivors { on_page.increment(before.links[id].place().page) }

  (pages, moves) = best_packing(on_page.values(), @page_length(class) / class.words)
  expect @fullness(class).size == pages
  expect @fullness(class).sum() == survivors.size
  expect survivors.count(id => @links[id].place() != before.links[id].place()) == moves
  moves
}

// Returns the fewest pages, and the fewest moves for that many. It considers keeping or emptying
// each page in turn, so it doesn't assume that the fullest are the ones to keep.
fn best_packing(counts: [Int], capacity: Int) -> (Int, Int) {
  var outcomes = Set.of([(0, 0)])
  for count in counts {
    for (pages, moves) in replace(edit outcomes, Set()) {
      outcomes.add((pages + 1, moves))
      outcomes.add((pages, moves + count))
    }
  }

  roomy = outcomes.keys().filter(((pages, _)) => pages * capacity >= counts.sum())
  roomy.min() else panic("there's room if every page is kept")
}

pub fn World.expect_same_contents(self) {
  for id, items in @cells {
    link = @links[id]
    expect @heap.cell_kind(link) == @kinds[id] and @heap.cell_size(link) == items.size
    if @kinds[id] == :bytes {
      expect @heap.get_bytes(link, 0, items.size).map(byte => Content.number(byte)) == items
    } else {
      for field, content in items { expect @heap.get(link, field) == @value_of(content) }
    }
  }
}

fn World.value_of(self, content: Content) -> Value {
  match content {
    :nil => :nil
    :number(number) => :number(number)
    :link(id, offset) => :link(@moved_by(@links[id], offset))
  }
}

// An empty cell has no byte to ask for a link to.
fn World.moved_by(self, link: Link, distance: Int) -> Link {
  if @heap.cell_size(link) == 0 and distance == 0 {
    link
  } else {
    @heap.link_to_field(link, distance)
  }
}

// Walks both heaps from their roots, to learn where each reachable cell is now, and drops the rest.
fn World.find_survivors(edit self, roots: [Content], values: [Value]) {
  @links = Map()
  var pending = List.filled_by(roots.size, at => (roots[at], values[at]))
  while pending.pop() is some((content, value)) {
    :link(id, offset) = content else continue
    :link(link) = value else panic("a link has turned into something else")
    expect link.offset() == offset
    if @links.has(id) { continue }

    start = @moved_by(link, -offset)
    @links[id] = start
    if @kinds[id] == :bytes { continue }
    for field, inner in @cells[id] { pending.push((inner, @heap.get(start, field))) }
  }

  @cells.retain((id, _) => @links.has(id))
}
